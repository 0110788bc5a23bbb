import random

test "in every grid of 12 cells, each dim cell is in one region, and no other cell is in any" {
  across = each(1, 3, 4, 12)
  for pattern in 0..4096 {
    is_dim = List.filled_by(12, cell => ((pattern >> cell) & 1) == 1)
    covered = find(is_dim, 12 / across, across).flat_map(region => region.cells(across))
    expect covered.sorted() == List.filled_by(12, cell => cell).filter(cell => is_dim[cell])
  }
}

type Side = Int where 1 <= it <= 40
type Tenths = Int where 0 <= it <= 10

test "in a larger grid too, each dim cell is in just one region" (
  along: Side,
  across: Side,
  tenths_dim: Tenths,
  seed: u32,
) {
  // Most cells are like the one a slice before, so that regions go on for a while.
  var rng = random.new(seed), is_dim = List<Bool>()
  for cell in 0..along * across {
    is_like_before = cell >= across and rng.chance(0.9)
    is_dim.push(if is_like_before { is_dim[cell - across] } else { rng.below(10) < tenths_dim })
  }

  covered = find(is_dim, along, across).flat_map(region => region.cells(across))
  expect covered.sorted() == List.filled_by(is_dim.size, cell => cell).filter(cell => is_dim[cell])
}

test "two dark corners and a dim far end are three regions" {
  is_dim = ["#.#", "...", "###", "###"].flat_map(slice => slice.bytes.map(cell => cell == '#'))
  expect find(is_dim, 4, 3) == [
    Region { along: Run { from: 0, to: 1 }, across: Run { from: 0, to: 1 } },
    Region { along: Run { from: 0, to: 1 }, across: Run { from: 2, to: 3 } },
    Region { along: Run { from: 2, to: 4 }, across: Run { from: 0, to: 3 } },
  ]
}

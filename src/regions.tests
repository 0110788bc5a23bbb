test "in every grid of 12 cells, each dim cell is in one region, and no other cell is in any" {
  across = each(1, 3, 4, 12)
  for pattern in 0..4096 {
    is_dim = List.filled_by(12, cell => ((pattern >> cell) & 1) == 1)
    covered = find(is_dim, across).flat_map(region => region.cells(across))
    expect covered.sorted() == List.filled_by(12, cell => cell).filter(cell => is_dim[cell])
  }
}

test "two dark corners and a dim far end are three regions" {
  is_dim = ["#.#", "...", "###", "###"].flat_map(slice => slice.bytes.map(cell => cell == '#'))
  expect find(is_dim, 3) == [
    Region { along: Run { from: 0, to: 1 }, across: Run { from: 0, to: 1 } },
    Region { along: Run { from: 0, to: 1 }, across: Run { from: 2, to: 3 } },
    Region { along: Run { from: 2, to: 4 }, across: Run { from: 0, to: 3 } },
  ]
}

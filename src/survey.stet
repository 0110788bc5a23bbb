// The tallies of a flash at each position of a grid that covers the bar.
import parallel
import ./grid { Grid }
import ./plan { PhotonCount }
import ./setup { Setup }
import ./tally { Tally, combined, is_total }

pub type Survey {
  pub readonly grid: Grid,
  pub readonly photons: PhotonCount,
  pub readonly cells: List<Tally>,
}
  // No position is skipped, and none of its photons is dropped or counted twice.
  claim @cells.size == @grid.along.steps * @grid.across.steps
  claim every cell in @cells { cell.launched == @photons }

pub fn Survey.new(setup: Setup, take cells: List<Tally>) -> Survey {
  proved require cells.size == setup.plan.positions()
  proved require every cell in cells { cell.launched == setup.plan.photons }

  Survey { grid: setup.grid, photons: setup.plan.photons, cells }
}

// This keeps no photon's time, so it can take all of the positions at once.
pub fn run(setup: Setup) -> Survey {
  claim result.photons == setup.plan.photons and result.grid == setup.grid
  claim every at, cell in result.cells { setup.gives(cell, at, wiring: none) }

  cells = parallel.filled_by(setup.plan.positions(), cell => setup.flash(cell, wiring: none).tally)
  Survey(setup, cells)
}

pub fn Survey.total(self) -> Tally {
  claim is_total(result, @cells)
  claim result.launched == @photons * @cells.size

  combined(@cells)
}

pub fn Survey.slice(self, slice: Int) -> [Tally] {
  @cells[slice * @grid.across.steps..(slice + 1) * @grid.across.steps]
}

pub fn Survey.slice_total(self, slice: Int) -> Tally { combined(@slice(slice)) }

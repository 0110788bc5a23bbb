// Joins neighboring dim cells into rectangles, so that a report can name a few regions.

// The steps of the grid from `from` up to, but not including, `to`.
pub data Run { from: Int, to: Int }
pub data Region { along: Run, across: Run }

fn dim_runs(slice: [Bool]) -> List<Run> {
  var runs = List<Run>()
  for at, is_dim in slice {
    if not is_dim { continue }
    if at > 0 and slice[at - 1] {
      runs[runs.size - 1].to += 1
    } else {
      runs.push(Run { from: at, to: at + 1 })
    }
  }

  runs
}

// `is_dim` lists the cells slice by slice, `across` to a slice. A region goes on along the bar for
// as long as its slices have just the same run of dim cells.
pub fn find(is_dim: [Bool], across: Size) -> List<Region> {
  slices = is_dim.chunks(across).map(dim_runs)
  var regions = List<Region>()
  for from, runs in slices {
    for run in runs {
      if from > 0 and slices[from - 1].has(run) { continue }
      var to = from + 1
      while to < slices.size and slices[to].has(run) { to += 1 }
      regions.push(Region { along: Run { from, to }, across: run })
    }
  }

  regions
}

pub fn Region.cells(self, across: Size) -> List<Int> {
  var cells = List<Int>()
  for slice in @along.from..@along.to {
    for step in @across.from..@across.to { cells.push(slice * across + step) }
  }

  cells
}

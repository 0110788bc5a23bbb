// Joins neighboring dim cells into rectangles, so that a report can name a few regions.

// The steps of the grid from `from` up to, but not including, `to`.
pub data Run { from: Int, to: Int }
pub data Region { along: Run, across: Run }

pub spec fn Run.has(self, step: Int) -> Bool { @from <= step < @to }

pub spec fn Run.fits(self, steps: Int) -> Bool { 0 <= @from < @to <= steps }

pub spec fn Region.has(self, slice: Int, step: Int) -> Bool {
  @along.has(slice) and @across.has(step)
}

fn dim_runs(slice: [Bool]) -> List<Run> {
  claim every run in result { run.fits(slice.size) }
  claim every step, is_dim in slice {
    is_dim == any run in result { run.has(step) }
  }

  var runs = List<Run>()
  for at, is_dim in slice {
    invariant if at > 0 and slice[at - 1] { runs.size > 0 and runs[runs.size - 1].to == at }

    if not is_dim { continue }
    if at > 0 and slice[at - 1] {
      runs[runs.size - 1].to += 1
    } else {
      runs.push(Run { from: at, to: at + 1 })
    }
  }

  runs
}

// The region goes on for just as long as the slices have its run.
spec fn follows(region: Region, slices: [List<Run>]) -> Bool {
  region.along.fits(slices.size)
    and (every slice in region.along.from..region.along.to { slices[slice].has(region.across) })
    and (region.along.to == slices.size or not slices[region.along.to].has(region.across))
}

spec fn is_covered(regions: [Region], slice: Int, run: Run) -> Bool {
  any region in regions { region.along.has(slice) and region.across == run }
}

// A region goes on along the bar for as long as its slices have just the same run of dim cells.
fn join(slices: [List<Run>]) -> List<Region> {
  claim every region in result { follows(region, slices) }
  claim every slice, runs in slices {
    every run in runs { is_covered(result, slice, run) }
  }

  var regions = List<Region>()
  for from, runs in slices {
    for run in runs {
      // This is why a run that the slice before has too can be skipped: its region goes on here.
      invariant every slice in 0..from {
        every other in slices[slice] { is_covered(regions, slice, other) }
      }

      if from > 0 and slices[from - 1].has(run) { continue }
      var to = from + 1
      while to < slices.size and slices[to].has(run) {
        invariant from < to <= slices.size and every slice in from..to { slices[slice].has(run) }

        to += 1
      }

      regions.push(Region { along: Run { from, to }, across: run })
    }
  }

  regions
}

// `is_dim` lists the cells slice by slice, `across` to a slice.
pub fn find(is_dim: [Bool], along: Size, across: Size) -> List<Region> {
  require is_dim.size == along * across
  claim every region in result { region.along.fits(along) and region.across.fits(across) }

  // A cell is in a region exactly when it's dim.
  claim every slice in 0..along {
    every step in 0..across {
      is_dim[slice * across + step] == any region in result { region.has(slice, step) }
    }
  }

  claim result.is_empty() == not is_dim.has(true)

  slices = List.filled_by(along, slice => dim_runs(is_dim[slice * across..(slice + 1) * across]))
  regions = join(slices)
  prove every cell in 0..is_dim.size {
    if is_dim[cell] { not regions.is_empty() }
  } by {
    spec slice = cell / across
    spec step = cell % across
    prove is_dim[slice * across..(slice + 1) * across][step]
    prove not slices[slice].is_empty()
  }

  prove every region in regions { is_dim.has(true) } by {
    spec slice = region.along.from
    prove slices[slice].has(region.across) and region.across.has(region.across.from)
  }

  regions
}

pub fn Region.cells(self, across: Size) -> List<Int> {
  var cells = List<Int>()
  for slice in @along.from..@along.to {
    for step in @across.from..@across.to { cells.push(slice * across + step) }
  }

  cells
}

// Shows that wiring changes no tally, by following a wired run and a plain one side by side.
part of survey

pub proof fn timing_changes_no_tally(
  detector: Detector,
  plan: Plan,
  target: Target,
  readout: Readout,
) {
  claim if run_timed(detector, plan, target, readout) returns timed
      and run(detector, plan) returns plain {
    identical(timed.light.cells, plain.cells)
  }

  if run_timed(detector, plan, target, readout) returns timed
      and run(detector, plan) returns plain {
    prove every cell in 0..plain.cells.size {
      identical(timed.light.cells[cell], plain.cells[cell])
    } by {
      flashes_agree(detector, plan, plain.grid, cell, readout.wiring)
    }
  }
}

proof fn flashes_agree(detector: Detector, plan: Plan, grid: Grid, cell: Int, wiring: Wiring?) {
  require flash(detector, plan, grid, cell, wiring) returns _
  require flash(detector, plan, grid, cell, none) returns _
  claim identical(
    flash(detector, plan, grid, cell, wiring).tally,
    flash(detector, plan, grid, cell, none).tally,
  )

  wired = batches(detector, plan, grid, cell, wiring)
  plain = batches(detector, plan, grid, cell, none)
  prove every batch in 0..batch_count { identical(wired[batch].tally, plain[batch].tally) } by {
    batches_agree(detector, plan, grid, cell, batch, wiring)
  }

  pools_agree(wired, plain, detector, wiring, batch_count)
}

proof fn batches_agree(
  detector: Detector,
  plan: Plan,
  grid: Grid,
  cell: Int,
  batch: Int,
  wiring: Wiring?,
) {
  claim if run_batch(detector, plan, grid, cell, batch, wiring) returns wired
      and run_batch(detector, plan, grid, cell, batch, none) returns plain {
    identical(wired.tally, plain.tally)
  }

  prove every done in 0..plan.photons + 1 {
    if run_batch.given(detector, plan, grid, cell, batch, wiring).reaches(done)
        and run_batch.given(detector, plan, grid, cell, batch, none).reaches(done) {
      identical(
        run_batch.given(detector, plan, grid, cell, batch, wiring).after(done).sample.tally,
        run_batch.given(detector, plan, grid, cell, batch, none).after(done).sample.tally,
      )
    }
  }
}

proof fn pools_agree(
  wired: List<Sample>,
  plain: List<Sample>,
  detector: Detector,
  wiring: Wiring?,
  done: Int,
) {
  require 0 <= done <= wired.size, wired.size == plain.size
  require every at in 0..done { identical(wired[at].tally, plain[at].tally) }
  require pooled.given(wired, detector, wiring).reaches(done)
  require pooled.given(plain, detector, none).reaches(done)
  claim identical(
    pooled.given(wired, detector, wiring).after(done).total.tally,
    pooled.given(plain, detector, none).after(done).total.tally,
  )
  decreases done

  if done > 0 {
    pools_agree(wired, plain, detector, wiring, done - 1)
    prove identical(wired[done - 1].tally, plain[done - 1].tally)
  }
}

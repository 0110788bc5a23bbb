// Shows that wiring changes no tally, by following a wired flash and a plain one side by side.
part of setup

pub proof fn flashes_agree(setup: Setup, cell: Int, wiring: Wiring?) {
  require setup.flash(cell, wiring) returns _
  require setup.flash(cell, none) returns _
  claim identical(setup.flash(cell, wiring).tally, setup.flash(cell, none).tally)

  wired = setup.batches(cell, wiring)
  plain = setup.batches(cell, none)
  prove every batch in 0..batch_count { identical(wired[batch].tally, plain[batch].tally) } by {
    batches_agree(setup, cell, batch, wiring)
  }

  pools_agree(wired, plain, setup.detector, wiring, batch_count)
}

proof fn batches_agree(setup: Setup, cell: Int, batch: Int, wiring: Wiring?) {
  claim if setup.run_batch(cell, batch, wiring) returns wired
      and setup.run_batch(cell, batch, none) returns plain {
    identical(wired.tally, plain.tally)
  }

  prove every done in 0..setup.plan.photons + 1 {
    if Setup.run_batch.given(setup, cell, batch, wiring).reaches(done)
        and Setup.run_batch.given(setup, cell, batch, none).reaches(done) {
      identical(
        Setup.run_batch.given(setup, cell, batch, wiring).after(done).sample.tally,
        Setup.run_batch.given(setup, cell, batch, none).after(done).sample.tally,
      )
    }
  }
}

proof fn pools_agree(
  wired: List<Sample>,
  plain: List<Sample>,
  detector: Detector,
  wiring: Wiring?,
  done: Int,
) {
  require 0 <= done <= wired.size, wired.size == plain.size
  require every at in 0..done { identical(wired[at].tally, plain[at].tally) }
  require pooled.given(wired, detector, wiring).reaches(done)
  require pooled.given(plain, detector, none).reaches(done)
  claim identical(
    pooled.given(wired, detector, wiring).after(done).total.tally,
    pooled.given(plain, detector, none).after(done).total.tally,
  )
  decreases done

  if done > 0 {
    pools_agree(wired, plain, detector, wiring, done - 1)
    prove identical(wired[done - 1].tally, plain[done - 1].tally)
  }
}

// Surveys a timed design, and works out how its ends fire at each position.
import parallel
import ./detection { Target }
import ./firing { Firing }
import ./readout { Readout }
import ./sample { detected_at }
import ./setup { Setup, flashes_agree }
import ./survey { Survey }
import ./tally { Tally, detections }

pub data TimedSurvey {
  light: Survey,
  firings: List<List<Firing>>,  // for each cell, one for each end
}

// This takes the slices in turn, so that it only ever holds one slice's arrival times.
pub fn run(setup: Setup, target: Target, readout: Readout) -> TimedSurvey {
  claim result.light.photons == setup.plan.photons and result.light.grid == setup.grid
  claim every at, cell in result.light.cells { setup.gives(cell, at, readout.wiring) }
  claim result.firings.size == result.light.cells.size
  claim every at, ends in result.firings {
    fire_by_own_light(ends, result.light.cells[at], target, readout)
  }

  var cells = List<Tally>(), firings = List<List<Firing>>()
  for slice in 0..setup.plan.along {
    flashes = parallel.filled_by(setup.plan.across, step => {
      timed_flash(setup, slice * setup.plan.across + step, target, readout)
    })

    cells += flashes.map(flash => flash.tally)
    firings += flashes.map(flash => flash.ends)
  }

  TimedSurvey { light: Survey(setup, cells), firings }
}

data TimedFlash { tally: Tally, ends: List<Firing> }

fn timed_flash(setup: Setup, cell: Int, target: Target, readout: Readout) -> TimedFlash {
  claim result.tally.launched == setup.plan.photons
  claim setup.gives(result.tally, cell, readout.wiring)
  claim fire_by_own_light(result.ends, result.tally, target, readout)

  sample = setup.flash(cell, readout.wiring)
  TimedFlash { tally: sample.tally, ends: sample.firings(target, readout) }
}

// Each end goes by as many photons as its own sensors detected from the position, and so together
// they go by no more than were detected from there. Its chance of firing comes from that count.
pub spec fn fire_by_own_light(
  ends: [Firing],
  cell: Tally,
  target: Target,
  readout: Readout,
) -> Bool {
  ends.size == readout.wiring.end_count
    and (every at, end in ends { end.photon_count == detected_at(at, readout.wiring, cell) })
    and ends.sum(end => end.photon_count) <= detections(cell)
    and every end in ends {
      end.has_poisson_chance(cell.launched, target, readout.trigger_photoelectrons)
    }
}

pub proof fn timing_changes_no_tally(setup: Setup, target: Target, readout: Readout) {
  claim if run(setup, target, readout) returns timed and survey.run(setup) returns plain {
    identical(timed.light.cells, plain.cells)
  }

  if run(setup, target, readout) returns timed and survey.run(setup) returns plain {
    prove every cell in 0..plain.cells.size {
      identical(timed.light.cells[cell], plain.cells[cell])
    } by {
      flashes_agree(setup, cell, readout.wiring)
    }
  }
}

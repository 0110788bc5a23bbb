// A design, with its survey and the verdict on that survey.
part proofs/study

import ./design { Design }
import ./detection { Target }
import ./firing { Firing }
import ./readout { Readout }
import ./regions { Region }
import ./sample { detected_at }
import ./survey { PhotonCount, Plan, Survey, fire_by_own_light }
import ./tally { Tally }
import ./timing { EventTiming, percent_all_fire }
import ./verdict { Verdict }

pub type Study {
  pub readonly design: Design,
  pub readonly plan: Plan,
  pub readonly survey: Survey,
  pub readonly timings: List<EventTiming>,  // for each slice, if the design is timed
  pub readonly verdict: Verdict,
}
  // The survey is the one that the plan asks for, and it spans the design's bar.
  claim @survey.photons == @plan.photons
  claim @survey.grid.along.steps == @plan.along and @survey.grid.across.steps == @plan.across
  claim @survey.grid.along.extent == @design.detector.layout.bar.length_mm
  claim @survey.grid.across.extent == @design.detector.layout.bar.width_mm

  // A design passes exactly when every position that was surveyed meets its target, and no slice
  // is poorly timed.
  claim @verdict.has_enough_light() == every cell in @survey.cells { meets(@design.target, cell) }
  claim @verdict.passes == (@verdict.has_enough_light() and not @verdict.is_poorly_timed.has(true))

  // A position is marked as dim exactly when its own photons miss the target.
  claim @verdict.is_dim.size == @survey.cells.size
  claim every at, cell in @survey.cells { @verdict.is_dim[at] == not meets(@design.target, cell) }

  // Every slice of a timed design is judged, and is marked exactly when its own figures fall short.
  claim @timings.size == if @design.timing is none { 0 } else { @plan.along }
  claim @verdict.is_poorly_timed.size == @timings.size
  claim if @design.timing is some(readout) {
    every at, slice in @timings {
      @verdict.is_poorly_timed[at] == not is_well_timed(slice, readout, @design.target)
    }
  }

  // A timed design never passes while any position's own light times too few of its events.
  claim if @verdict.passes and @design.timing is some(readout) {
    every cell in @survey.cells { times_enough(cell, readout, @design.target) }
  }

  // No position is dimmer than the one that's named, and none before it is as dim.
  claim @verdict.dimmest < @survey.cells.size
  claim every at, cell in @survey.cells {
    @survey.cells[@verdict.dimmest].detected() + Int(at < @verdict.dimmest) <= cell.detected()
  }

// Whether enough of the events at a position are detected.
spec fn meets(target: Target, cell: Tally) -> Bool {
  target.percent_detected_at(target.signal(cell.detected(), cell.launched))
    >= target.detected_percent
}

spec fn is_well_timed(slice: EventTiming, readout: Readout, target: Target) -> Bool {
  resolution = slice.time?.deviation_ns else return false
  resolution <= F64(readout.resolution_ns) and slice.percent_timed >= target.detected_percent
}

spec fn times_enough(cell: Tally, readout: Readout, target: Target) -> Bool {
  percent_firing(readout.wiring.end_count, cell, readout, target) >= target.detected_percent
}

// The share of a position's events in which each of the first `ends` reaches the trigger.
spec fn percent_firing(ends: Int, cell: Tally, readout: Readout, target: Target) -> F64 {
  if ends <= 0 { return 100.0 }
  photons = Size.of(detected_at(ends - 1, readout.wiring, cell)) else return 0.0
  percent_firing(ends - 1, cell, readout, target) * detection.chance_of_reaching(
    readout.trigger_photoelectrons,
    target.signal(photons, cell.launched),
  )
}

// The least `--photons` that a design can be run with. In a timed design, a position has to launch
// a whole event's photons, or each one that's detected would stand for several photoelectrons.
pub fn least_photons(design: Design) -> PhotonCount {
  claim every photons: PhotonCount {
    (photons < result) == (design.timing is not none and photons < design.target.photons_per_event)
  }

  if design.timing is none { 1 } else { design.target.photons_per_event }
}

pub fn Study.run(design: Design, plan: Plan) -> Study uses nothing {
  claim identical(result.design, design) and result.plan == plan

  surveyed = match design.timing {
    some(readout) => survey.run_timed(design.detector, plan, design.target, readout)
    none => survey.run(design.detector, plan)
  }

  var timings = List<EventTiming>(), is_poorly_timed = List<Bool>()
  if design.timing is some(readout) {
    timings = List.filled_by(plan.along, slice => {
      time_slice(surveyed, slice, plan, readout, design.target)
    })

    is_poorly_timed =
      timings.map(slice => not slice.meets(readout.resolution_ns, design.target.detected_percent))
    prove every at, cell in surveyed.cells {
      is_poorly_timed[at / plan.across] or times_enough(cell, readout, design.target)
    } by {
      percent_is_from_tally(
        surveyed.firings[at],
        readout.wiring.end_count,
        cell,
        readout,
        design.target,
      )
      prove 0 <= at / plan.across < plan.along
    }
  }

  detected = surveyed.cells.map(cell => cell.detected())
  Study {
    design,
    plan,
    survey: surveyed,
    timings,
    verdict: verdict.judge(detected, plan.photons, design.target, is_poorly_timed),
  }
}

fn time_slice(
  surveyed: Survey,
  slice: Int,
  plan: Plan,
  readout: Readout,
  target: Target,
) -> EventTiming {
  claim if result.percent_timed >= target.detected_percent {
    every cell in slice * plan.across..(slice + 1) * plan.across {
      percent_all_fire(surveyed.firings[cell]) >= target.detected_percent
    }
  }

  firings = surveyed.firings[slice * plan.across..(slice + 1) * plan.across]
  positions = firings.map(ends => EventTiming.of_position(ends, readout.jitter_ns))
  EventTiming.of_slice(positions, plan.events(target))
}

// Adding `timing` changes nothing that the light figures, arrival tables and dim regions come from.
pub proof fn timing_changes_no_light(design: Design, plan: Plan) {
  claim if Study.run(design, plan) returns timed
      and Study.run(Design { ..design, timing: none }, plan) returns plain {
    identical(timed.survey.cells, plain.survey.cells)
      and timed.verdict.is_dim == plain.verdict.is_dim
      and timed.verdict.dimmest == plain.verdict.dimmest
  }

  if design.timing is some(readout) {
    survey.timing_changes_no_tally(design.detector, plan, design.target, readout)
  }
}

// The mean photoelectrons of an event, at the positions that this tally covers.
pub fn Study.signal(self, tally: Tally) -> F64 {
  @design.target.signal(tally.detected(), tally.launched)
}

pub fn Study.percent_detected(self, cell: Tally) -> F64 {
  @design.target.percent_detected_at(@signal(cell))
}

pub fn Study.dimmest(self) -> read Tally {
  claim identical(result, @survey.cells[@verdict.dimmest])

  @survey.cells[@verdict.dimmest]
}

// Returns none if any slice has no resolution, or the design isn't timed.
pub fn Study.worst_resolution(self) -> F64? {
  resolutions = @timings.filter_map(slice => slice.resolution_ns())
  if resolutions.size == @timings.size { resolutions.max() } else { none }
}

pub fn Study.dim_regions(self) -> List<Region> {
  claim every region in result {
    region.along.fits(@plan.along) and region.across.fits(@plan.across)
  }

  // A position is in a dim region exactly when too many of its events would be missed.
  claim every slice in 0..@plan.along {
    every step in 0..@plan.across {
      (any region in result { region.has(slice, step) })
        == not meets(@design.target, @survey.cells[slice * @plan.across + step])
    }
  }

  // A builder is never told that a design fails without being told where.
  claim result.is_empty() == @verdict.has_enough_light()
  claim @verdict.passes == (result.is_empty() and not @verdict.is_poorly_timed.has(true))

  regions.find(@verdict.is_dim, @plan.along, @plan.across)
}

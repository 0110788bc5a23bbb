// A design, with its survey and the verdict on that survey.
part proofs/study

import ./design { Design }
import ./detection { Target }
import ./firing { Firing }
import ./plan { PhotonCount, Plan }
import ./readout { Readout }
import ./regions { Region }
import ./sample { detected_at }
import ./setup { Setup }
import ./survey { Survey }
import ./tally { Tally }
import ./timed_survey { TimedSurvey, fire_by_own_light }
import ./timing { EventTiming, percent_all_fire }
import ./verdict { TimingVerdict, Verdict }

pub type Study {
  pub readonly design: Design,
  pub readonly plan: Plan,
  pub readonly survey: Survey,
  pub readonly verdict: Verdict,
}
  // The survey is the one that the plan asks for, and it spans the design's bar.
  claim @survey.photons == @plan.photons
  claim @survey.grid.along.steps == @plan.along and @survey.grid.across.steps == @plan.across
  claim @survey.grid.along.extent == @design.detector.layout.bar.length_mm
  claim @survey.grid.across.extent == @design.detector.layout.bar.width_mm

  // A design has enough light exactly when every position that was surveyed meets its target.
  claim @verdict.light.passes() == every cell in @survey.cells { meets(@design.target, cell) }

  // A position is marked as dim exactly when its own photons miss the target.
  claim @verdict.light.is_dim.size == @survey.cells.size
  claim every at, cell in @survey.cells {
    @verdict.light.is_dim[at] == not meets(@design.target, cell)
  }

  // Every slice of a timed design is judged, and is marked exactly when its own figures fall short.
  claim (@verdict.timing is none) == (@design.timing is none)
  claim if @design.timing is some(readout) and @verdict.timing is some(judged) {
    identical(judged.readout, readout)
      and judged.slices.size == @plan.along
      and every slice in judged.slices {
        slice.is_poor == not is_well_timed(slice.figures, readout, @design.target)
      }
  }

  // A timed design never passes while any position's own light times too few of its events.
  claim if @verdict.passes and @design.timing is some(readout) {
    every cell in @survey.cells { times_enough(cell, readout, @design.target) }
  }

  // No position is dimmer than the one that's named, and none before it is as dim.
  claim @verdict.light.dimmest < @survey.cells.size
  claim every at, cell in @survey.cells {
    @survey.cells[@verdict.light.dimmest].detected() + Int(at < @verdict.light.dimmest)
      <= cell.detected()
  }

// Whether enough of the events at a position are detected.
spec fn meets(target: Target, cell: Tally) -> Bool {
  target.percent_detected_at(target.signal(cell.detected(), cell.launched))
    >= target.detected_percent
}

spec fn is_well_timed(slice: EventTiming, readout: Readout, target: Target) -> Bool {
  resolution = slice.time?.deviation_ns else return false
  resolution <= F64(readout.resolution_ns) and slice.percent_timed >= target.detected_percent
}

spec fn times_enough(cell: Tally, readout: Readout, target: Target) -> Bool {
  percent_firing(readout.wiring.end_count, cell, readout, target) >= target.detected_percent
}

// The share of a position's events in which each of the first `ends` reaches the trigger.
spec fn percent_firing(ends: Int, cell: Tally, readout: Readout, target: Target) -> F64 {
  if ends <= 0 { return 100.0 }
  photons = Size.of(detected_at(ends - 1, readout.wiring, cell)) else return 0.0
  percent_firing(ends - 1, cell, readout, target) * detection.chance_of_reaching(
    readout.trigger_photoelectrons,
    target.signal(photons, cell.launched),
  )
}

// The least `--photons` that a design can be run with. In a timed design, a position has to launch
// a whole event's photons, or each one that's detected would stand for several photoelectrons.
pub fn least_photons(design: Design) -> PhotonCount {
  claim every photons: PhotonCount {
    (photons < result) == (design.timing is not none and photons < design.target.photons_per_event)
  }

  if design.timing is none { 1 } else { design.target.photons_per_event }
}

pub fn Study.run(design: Design, plan: Plan) -> Study uses nothing {
  claim identical(result.design, design) and result.plan == plan

  setup = Setup(design.detector, plan)
  (surveyed, timing_verdict): (Survey, TimingVerdict?) = match design.timing {
    none => (survey.run(setup), none)
    some(readout) => {
      timed = timed_survey.run(setup, design.target, readout)
      judged = judge_slices(timed, plan, readout, design.target)
      (take timed.light, judged)
    }
  }

  detected = surveyed.cells.map(cell => cell.detected())
  light_verdict = verdict.judge_light(detected, plan.photons, design.target)
  Study { design, plan, survey: surveyed, verdict: Verdict(light_verdict, timing_verdict) }
}

fn judge_slices(timed: TimedSurvey, plan: Plan, readout: Readout, target: Target) -> TimingVerdict {
  proved require timed.firings.size == timed.light.cells.size == plan.along * plan.across
  proved require every at, ends in timed.firings {
    fire_by_own_light(ends, timed.light.cells[at], target, readout)
  }

  claim if result.passes() {
    every cell in timed.light.cells { times_enough(cell, readout, target) }
  }

  slices = List.filled_by(plan.along, slice => time_slice(timed, slice, plan, readout, target))
  judged = verdict.judge_timing(slices, readout, target)
  prove every at, cell in timed.light.cells {
    judged.slices[at / plan.across].is_poor or times_enough(cell, readout, target)
  } by {
    percent_is_from_tally(timed.firings[at], readout.wiring.end_count, cell, readout, target)
    prove 0 <= at / plan.across < plan.along
  }

  judged
}

fn time_slice(
  timed: TimedSurvey,
  slice: Int,
  plan: Plan,
  readout: Readout,
  target: Target,
) -> EventTiming {
  claim if result.percent_timed >= target.detected_percent {
    every cell in slice * plan.across..(slice + 1) * plan.across {
      percent_all_fire(timed.firings[cell]) >= target.detected_percent
    }
  }

  firings = timed.firings[slice * plan.across..(slice + 1) * plan.across]
  positions = firings.map(ends => EventTiming.of_position(ends, readout.jitter_ns))
  EventTiming.of_slice(positions, plan.events(target))
}

// Adding `timing` changes nothing that the light figures, arrival tables and dim regions come from.
pub proof fn timing_changes_no_light(design: Design, plan: Plan) {
  claim if Study.run(design, plan) returns timed
      and Study.run(Design { ..design, timing: none }, plan) returns plain {
    identical(timed.survey.cells, plain.survey.cells)
      and timed.verdict.light.is_dim == plain.verdict.light.is_dim
      and timed.verdict.light.dimmest == plain.verdict.light.dimmest
  }

  if design.timing is some(readout) {
    timed_survey.timing_changes_no_tally(Setup(design.detector, plan), design.target, readout)
  }
}

// The mean photoelectrons of an event, at the positions that this tally covers.
pub fn Study.signal(self, tally: Tally) -> F64 {
  @design.target.signal(tally.detected(), tally.launched)
}

pub fn Study.signal_at(self, sensor: Size, tally: Tally) -> F64 {
  @design.target.signal(tally.by_sensor[sensor].count, tally.launched)
}

pub fn Study.percent_detected(self, cell: Tally) -> F64 {
  @design.target.percent_detected_at(@signal(cell))
}

pub fn Study.dimmest(self) -> read Tally {
  claim identical(result, @survey.cells[@verdict.light.dimmest])

  @survey.cells[@verdict.light.dimmest]
}

pub fn Study.dim_regions(self) -> List<Region> {
  claim every region in result {
    region.along.fits(@plan.along) and region.across.fits(@plan.across)
  }

  // A position is in a dim region exactly when too many of its events would be missed.
  claim every slice in 0..@plan.along {
    every step in 0..@plan.across {
      (any region in result { region.has(slice, step) })
        == not meets(@design.target, @survey.cells[slice * @plan.across + step])
    }
  }

  // A builder is never told that a design fails without being told where.
  claim result.is_empty() == @verdict.light.passes()
  claim @verdict.passes == (result.is_empty() and not @verdict.has_poor_slice())

  regions.find(@verdict.light.is_dim, @plan.along, @plan.across)
}

pub fn Study.dimmest_in(self, region: Region) -> read Tally {
  cell = region.cells(@plan.across).min_by(at => @survey.cells[at].detected())
    else panic("a region has a cell")
  @survey.cells[cell]
}

// How well each slice's difference locates a particle, in millimeters.
pub fn Study.position_errors(self, judged: TimingVerdict) -> List<F64?> {
  timing.position_errors(
    judged.slices.map(slice => slice.figures),
    @survey.grid.along,
    judged.readout.wiring.x_edges(@design.detector.layout),
  )
}

// Sets off flashes on a grid of positions that covers the bar, and tallies each one's photons.
part proofs/survey

import parallel
import random
import ./detection { Target }
import ./detector { Detector }
import ./firing { Firing }
import ./grid { Grid }
import ./photon { Tracer }
import ./plan { PhotonCount, Plan }
import ./readout { Readout, Wiring }
import ./sample { Sample, detected_at }
import ./tally { Tally, combined, detections, is_total }

pub type Survey {
  pub readonly grid: Grid,
  pub readonly photons: PhotonCount,
  pub readonly cells: List<Tally>,
}
  // No position is skipped, and none of its photons is dropped or counted twice.
  claim @cells.size == @grid.along.steps * @grid.across.steps
  claim every cell in @cells { cell.launched == @photons }

pub fn run(detector: Detector, plan: Plan) -> Survey {
  claim result.photons == plan.photons and result.cells.size == plan.along * plan.across
  claim are_flashes(result.cells, 0, detector, plan, result.grid, none)

  grid = Grid(detector.layout.bar, plan)
  cells = parallel.filled_by(plan.positions(), cell => {
    flash(detector, plan, grid, cell, wiring: none).tally
  })

  Survey { grid, photons: plan.photons, cells }
}

// The same survey as an untimed design's, with how each cell's ends fire.
pub data TimedSurvey { light: Survey, firings: List<List<Firing>> }

// This takes the slices in turn, so that it only ever holds one slice's arrival times.
pub fn run_timed(detector: Detector, plan: Plan, target: Target, readout: Readout) -> TimedSurvey {
  claim result.light.photons == plan.photons
    and result.light.grid == Grid(detector.layout.bar, plan)
  claim are_flashes(result.light.cells, 0, detector, plan, result.light.grid, readout.wiring)
  claim result.firings.size == result.light.cells.size
  claim every cell, ends in result.firings {
    fire_by_own_light(ends, result.light.cells[cell], target, readout)
  }

  grid = Grid(detector.layout.bar, plan)
  var cells = List<Tally>(), firings = List<List<Firing>>()
  for slice in 0..plan.along {
    invariant cells.size == slice * plan.across and firings.size == cells.size

    (tallies, ends) = flash_slice(detector, plan, grid, slice, target, readout)
    cells += tallies
    firings += ends
  }

  TimedSurvey { light: Survey { grid, photons: plan.photons, cells }, firings }
}

fn flash_slice(
  detector: Detector,
  plan: Plan,
  grid: Grid,
  slice: Int,
  target: Target,
  readout: Readout,
) -> (List<Tally>, List<List<Firing>>) {
  claim result.0.size == plan.across and every cell in result.0 { cell.launched == plan.photons }
  claim are_flashes(result.0, slice * plan.across, detector, plan, grid, readout.wiring)
  claim result.1.size == plan.across
  claim every step, ends in result.1 { fire_by_own_light(ends, result.0[step], target, readout) }

  positions = parallel.filled_by(plan.across, step => {
    sample = flash(detector, plan, grid, slice * plan.across + step, readout.wiring)
    (sample.tally, sample.firings(target, readout))
  })

  (positions.map(position => position.0), positions.map(position => position.1))
}

// These are the tallies of the flashes at cell `first` and those after it.
spec fn are_flashes(
  tallies: [Tally],
  first: Int,
  detector: Detector,
  plan: Plan,
  grid: Grid,
  wiring: Wiring?,
) -> Bool {
  every at, tally in tallies {
    flash(detector, plan, grid, first + at, wiring) returns _
      and identical(flash(detector, plan, grid, first + at, wiring).tally, tally)
  }
}

// Each end goes by as many photons as its own sensors detected from the position, and so together
// they go by no more than were detected from there. Its chance of firing comes from that count.
pub spec fn fire_by_own_light(
  ends: [Firing],
  cell: Tally,
  target: Target,
  readout: Readout,
) -> Bool {
  ends.size == readout.wiring.end_count
    and (every at, end in ends { end.photon_count == detected_at(at, readout.wiring, cell) })
    and ends.sum(end => end.photon_count) <= detections(cell)
    and every end in ends {
      end.has_poisson_chance(cell.launched, target, readout.trigger_photoelectrons)
    }
}

// This mustn't depend on the number of cores, or sums of floats would differ between machines.
const batch_count = 16

fn batch_start(photons: PhotonCount, batch: Int) -> Int { photons * batch / batch_count }

fn flash(detector: Detector, plan: Plan, grid: Grid, cell: Int, wiring: Wiring?) -> Sample {
  claim result.tally.launched == plan.photons
  claim result.follows(wiring)

  pooled(batches(detector, plan, grid, cell, wiring), detector, wiring)
}

fn batches(detector: Detector, plan: Plan, grid: Grid, cell: Int, wiring: Wiring?) -> List<Sample> {
  parallel.filled_by(batch_count, batch => run_batch(detector, plan, grid, cell, batch, wiring))
}

spec fn is_pool(pool: Sample, parts: [Sample]) -> Bool {
  pool.tally.launched == parts.sum(part => part.tally.launched)
    and detections(pool.tally) == parts.sum(part => detections(part.tally))
    and every end, times in pool.times_by_end {
      times.size == parts.sum(part => part.times_by_end.get(end)?.size else 0)
    }
}

fn pooled(take samples: List<Sample>, detector: Detector, wiring: Wiring?) -> Sample {
  proved require every sample in samples { sample.follows(wiring) }
  claim result.follows(wiring) and is_pool(result, old samples)

  var total = Sample(detector.layout.sensors.size, wiring)
  for done, sample in take samples {
    invariant total.follows(wiring)
    invariant is_pool(total, (old samples)[..done])

    total.merge(sample)
  }

  total
}

fn run_batch(
  detector: Detector,
  plan: Plan,
  grid: Grid,
  cell: Int,
  batch: Int,
  wiring: Wiring?,
) -> Sample {
  claim result.tally.launched
    == batch_start(plan.photons, batch + 1) - batch_start(plan.photons, batch)
  claim result.follows(wiring)

  tracer = Tracer(detector)
  (x, y) = grid.position(cell)
  var sample = Sample(detector.layout.sensors.size, wiring)
  for number in batch_start(plan.photons, batch)..batch_start(plan.photons, batch + 1) {
    // With a stream for each photon, designs that are compared start from the same photons.
    var rng = random.stream(plan.seed, cell * plan.photons + number)
    sample.record(tracer.trace(x, y, plan.bounce_limit, edit rng), wiring)
  }

  sample
}

pub fn Survey.total(self) -> Tally {
  claim is_total(result, @cells)
  claim result.launched == @photons * @cells.size

  combined(@cells)
}

pub fn Survey.slice(self, slice: Int) -> [Tally] {
  @cells[slice * @grid.across.steps..(slice + 1) * @grid.across.steps]
}

pub fn Survey.slice_total(self, slice: Int) -> Tally { combined(@slice(slice)) }

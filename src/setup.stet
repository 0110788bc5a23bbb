// Sets off a flash at one tested position, and follows its photons in batches on all cores.
part proofs/setup

import parallel
import random
import ./detector { Detector }
import ./grid { Grid }
import ./photon { Tracer }
import ./plan { PhotonCount, Plan }
import ./readout { Wiring }
import ./sample { Sample }
import ./tally { Tally, detections }

// All that decides the fate of each photon in a run.
pub type Setup { pub readonly detector: Detector, pub readonly plan: Plan, pub readonly grid: Grid }
  claim @grid == Grid(@detector.layout.bar, @plan)

pub fn Setup.new(detector: Detector, plan: Plan) -> Setup {
  Setup { detector, plan, grid: Grid(detector.layout.bar, plan) }
}

// With wiring, the sample also keeps the arrival times at each end.
pub fn Setup.flash(self, cell: Int, wiring: Wiring?) -> Sample {
  claim result.tally.launched == @plan.photons
  claim result.follows(wiring)

  pooled(@batches(cell, wiring), @detector, wiring)
}

pub spec fn Setup.gives(self, tally: Tally, cell: Int, wiring: Wiring?) -> Bool {
  @flash(cell, wiring) returns _ and identical(@flash(cell, wiring).tally, tally)
}

// This mustn't depend on the number of cores, or sums of floats would differ between machines.
const batch_count = 16

fn batch_start(photons: PhotonCount, batch: Int) -> Int { photons * batch / batch_count }

fn Setup.batches(self, cell: Int, wiring: Wiring?) -> List<Sample> {
  parallel.filled_by(batch_count, batch => @run_batch(cell, batch, wiring))
}

fn Setup.run_batch(self, cell: Int, batch: Int, wiring: Wiring?) -> Sample {
  claim result.tally.launched
    == batch_start(@plan.photons, batch + 1) - batch_start(@plan.photons, batch)
  claim result.follows(wiring)

  tracer = Tracer(@detector)
  (x, y) = @grid.position(cell)
  var sample = Sample(@detector.layout.sensors.size, wiring)
  for number in batch_start(@plan.photons, batch)..batch_start(@plan.photons, batch + 1) {
    // With a stream for each photon, designs that are compared start from the same photons.
    var rng = random.stream(@plan.seed, cell * @plan.photons + number)
    sample.record(tracer.trace(x, y, @plan.bounce_limit, edit rng), wiring)
  }

  sample
}

spec fn is_pool(pool: Sample, parts: [Sample]) -> Bool {
  pool.tally.launched == parts.sum(part => part.tally.launched)
    and detections(pool.tally) == parts.sum(part => detections(part.tally))
    and every end, times in pool.times_by_end {
      times.size == parts.sum(part => part.times_by_end.get(end)?.size else 0)
    }
}

fn pooled(take samples: List<Sample>, detector: Detector, wiring: Wiring?) -> Sample {
  proved require every sample in samples { sample.follows(wiring) }
  claim result.follows(wiring) and is_pool(result, old samples)

  var total = Sample(detector.layout.sensors.size, wiring)
  for done, sample in take samples {
    invariant total.follows(wiring)
    invariant is_pool(total, (old samples)[..done])

    total.merge(sample)
  }

  total
}

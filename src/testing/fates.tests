// A slow model of a survey, which keeps a plain list of every photon's fate.
import random
import /src/detector { Detector }
import /src/photon { Fate, Tracer }
import /src/plan { Plan }

pub data Flash { x: F64, y: F64, fates: List<Fate> }

// One for each position, in the order of x and then of y.
pub fn traced(detector: Detector, plan: Plan) -> List<Flash> {
  tracer = Tracer(detector)
  bar = detector.layout.bar
  var flashes = List<Flash>()
  for slice in 0..plan.along {
    for lane in 0..plan.across {
      x = F64(bar.length_mm) * (F64(slice) + 0.5) / F64(plan.along)
      y = F64(bar.width_mm) * (F64(lane) + 0.5) / F64(plan.across)
      fates = List.filled_by(plan.photons, number => {
        var rng = random.stream(plan.seed, flashes.size * plan.photons + number)
        tracer.trace(x, y, plan.bounce_limit, edit rng)
      })

      flashes.push(Flash { x, y, fates })
    }
  }

  flashes
}

pub fn all_fates(flashes: [Flash]) -> List<Fate> { flashes.flat_map(flash => flash.fates) }

pub fn count_of(fates: [Fate], wanted: Fate) -> Int { fates.count(fate => fate == wanted) }

pub fn hits(fates: [Fate]) -> Int { fates.count(fate => fate is :detected(_, _)) }

// The arrival times at these sensors, in the order that the photons were launched.
pub fn times_at(sensors: [Int], fates: [Fate]) -> List<F64> {
  fates.filter_map(fate => {
    if fate is :detected(sensor, time) and sensors.has(sensor) { time } else { none }
  })
}

// Works out how often and when an end fires, from the photons that it detected from one position.
import parallel
import ./detection { Count, Target }

// An end that fires in a smaller share of events than this has no time.
const least_timed_chance = 0.01

// In nanoseconds, among the events where the end fires.
pub data FiringTime { mean: F64, variance: F64 }

pub data Firing {
  photon_count: Size,  // the photons that this was worked out from
  chance: F64,
  time: FiringTime?,
}

// Its chance is that of its own photons' signal reaching the trigger.
pub spec fn Firing.has_poisson_chance(
  self,
  launched: Size,
  target: Target,
  trigger: Count,
) -> Bool {
  signal = target.signal(@photon_count, launched)
  detection.chance_of_reaching(trigger, signal) returns _
    and identical(@chance, detection.chance_of_reaching(trigger, signal))
}

// `arrivals` are the times of the end's detected photons, of the `launched` from the position.
//
// In an event, the photoelectrons that take their times from the n earliest photons are themselves
// a Poisson number, whose mean is those photons' signal. The end has fired by the nth time just
// when they reach the trigger, and that gives the firing time's whole distribution.
pub fn Firing.new(
  take arrivals: List<F64>,
  launched: Size,
  target: Target,
  trigger: Count,
) -> Firing {
  claim result.photon_count == old arrivals.size
  claim result.has_poisson_chance(launched, target, trigger)

  photon_count = arrivals.size
  counter = Counter { launched, target, trigger }
  chance = counter.chance_by(photon_count)
  if photon_count < 2 or chance < least_timed_chance {
    return Firing { photon_count, chance, time: none }
  }

  // A bright signal's chance is slow to add up, so this skips the photons that can't change it.
  from = photon_count.partition_point(at => counter.chance_by(at + 1) == 0.0)
  to = photon_count.partition_point(count => counter.chance_by(count) < 1.0)
  parallel.sort_with(edit arrivals, (one, other) => one < other)
  fired = parallel.filled_by(to - from + 1, at => counter.chance_by(from + at) / chance)

  times = arrivals[from..to]
  mean = times[0] + average(times, fired, time => time - times[0])
  variance = average(times, fired, time => (time - mean).powi(2))
  Firing { photon_count, chance, time: FiringTime { mean, variance } }
}

data Counter { launched: Size, target: Target, trigger: Count }

// The chance that the signal of this many photons reaches the trigger.
fn Counter.chance_by(self, photons: Size) -> F64 {
  detection.chance_of_reaching(@trigger, @target.signal(photons, @launched))
}

// `fired` is the share of firings that come before each of the times, and then 1.
fn average(times: [F64], fired: [F64], value: fn(F64) -> F64) -> F64 {
  var total = 0.0
  for at, time in times { total += (fired[at + 1] - fired[at]) * value(time) }
  total
}

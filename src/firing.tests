import math
import random
import ./optics

fn firing(arrivals: [F64], photons_per_event: Count, launched: Size, trigger: Count) -> Firing {
  target = Target { photons_per_event, threshold_photoelectrons: 1, detected_percent: 50.0 }
  Firing(arrivals, launched, target, trigger)
}

fn Firing.known_time(self) -> FiringTime { @time else panic("this end has a time") }

test "at a trigger of 1, the later of two photons only counts if the earlier gave nothing" {
  found = firing([5.0, 3.0], 10, 10, 1)
  missed = (-1.0).exp()
  late = missed / (1.0 + missed)
  expect found.photon_count == 2 and found.chance.is_near(1.0 - missed * missed, 1e-15)
  expect found.known_time().mean.is_near(3.0 + 2.0 * late, 1e-14)
  expect found.known_time().variance.is_near(4.0 * late * (1.0 - late), 1e-14)
}

test "an end with under two photons has a chance of firing, but no time" {
  expect firing([], 10, 10, 1) == Firing { photon_count: 0, chance: 0.0, time: none }
  lone = firing([3.0], 10, 10, 1)
  expect lone.chance.is_near(0.632, 0.001) and lone.time is none
}

test "an end that fires in under 1% of events has no time" {
  // 1% takes a signal of 0.0100503.
  expect firing([1.0, 2.0], 5025, 1_000_000, 1).time is none
  expect firing([1.0, 2.0], 5026, 1_000_000, 1).time is not none
  expect firing([1.0, 2.0], 10, 10, 1_000_000_000)
    == Firing { photon_count: 2, chance: 0.0, time: none }
}

test "photons that all arrive together fire the end just then" {
  expect firing(List.filled(90, 0.1), 10, 30, each(1, 7, 30)).time
    == FiringTime { mean: 0.1, variance: 0.0 }
}

test "in steady light, the wait for the trigger has a gamma distribution" {
  // One photoelectron comes each nanosecond, from photons that are half a nanosecond apart.
  trigger = each(10, 800, 5000)
  time = firing(List.filled_by(20_000, at => (F64(at) + 0.5) / 2.0), 1, 2, trigger).known_time()
  expect time.mean.is_near(F64(trigger), 1e-7)
  expect time.variance.is_near(F64(trigger) + 0.25 / 12.0, 1e-7)
}

// Draws one event as NOTES.md describes it, and returns when the end fires.
fn drawn_event(arrivals: [F64], signal: F64, trigger: Count, edit rng: random.Rng) -> F64? {
  var photoelectrons = List<F64>(), used = optics.exponential(1.0, edit rng)
  while used < signal {
    photoelectrons.push(arrivals[rng.below(arrivals.size)])
    used += optics.exponential(1.0, edit rng)
  }

  photoelectrons.sorted().get(trigger - 1)
}

test "the figures match events that are drawn one by one" {
  (arrivals, trigger) = ([4.0, 0.5, 9.0, 2.0, 2.0, 1.0, 3.5, 2.0], each(1, 3, 6))
  var rng = random.new(1), times = List<F64>()
  for _ in 0..40_000 {
    if drawn_event(arrivals, 6.0, trigger, edit rng) is some(time) { times.push(time) }
  }

  mean = math.sum(times) / F64(times.size)
  variance = math.sum_of(times, time => (time - mean).powi(2)) / F64(times.size)
  found = firing(arrivals, 30, 40, trigger)
  expect found.chance.is_near(F64(times.size) / 40_000.0, 0.01)
  expect found.known_time().mean.is_near(mean, 4.0 * (variance / F64(times.size)).sqrt())
  expect found.known_time().variance.is_near(variance, 0.08 * variance)
}

// Turns the share of photons that were detected into the chance of detecting a whole event.

pub type Count = Int where 1 <= it <= 1_000_000_000

// No amount of light detects every event, so a target of 100 could never be met.
pub type Percent = F64 where 0.0 < it < 100.0, "must be above 0 and below 100"

pub data Target {
  photons_per_event: Count,         // the mean number that one particle makes
  threshold_photoelectrons: Count,  // an event is detected if the sensors' sum is at least this
  detected_percent: Percent,
}

// The mean photoelectrons in an event, if `detected` photons of every `launched` make one.
pub fn Target.signal(self, detected: Size, launched: Size) -> F64 {
  F64(@photons_per_event) * F64(detected) / F64(launched)
}

pub fn Target.is_met(self, signal: F64) -> Bool {
  @percent_detected_at(signal) >= @detected_percent
}

pub fn Target.percent_detected_at(self, signal: F64) -> F64 {
  100.0 * chance_of_reaching(@threshold_photoelectrons, signal)
}

// An event's photoelectrons follow a Poisson distribution. Its terms are summed outward from the
// largest, and relative to it, because exp(-signal) underflows for a bright event.
pub fn chance_of_reaching(threshold: Count, signal: F64) -> F64 {
  if signal == 0.0 { return 0.0 }
  negligible = 1e-30
  peak = signal.floor().to_int() else panic("a signal is a finite count")
  var all = 0.0, detected = 0.0

  var count = peak, weight = 1.0
  while weight > negligible {
    all += weight
    if count >= threshold { detected += weight }
    count += 1
    weight *= signal / F64(count)
  }

  (count, weight) = (peak, 1.0)
  while count > 0 and weight > negligible {
    weight *= F64(count) / signal
    count -= 1
    all += weight
    if count >= threshold { detected += weight }
  }

  detected / all
}

// The least signal that meets the target, found by bisection.
pub fn Target.needed_signal(self) -> F64 {
  var low = 0.0, high = F64(@threshold_photoelectrons)
  while not @is_met(high) { high *= 2.0 }
  for _ in 0..50 {
    middle = (low + high) / 2.0
    if @is_met(middle) { high = middle } else { low = middle }
  }

  high
}

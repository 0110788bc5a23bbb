fn target(threshold: Count, percent: Percent = 99.0) -> Target {
  Target {
    photons_per_event: 10_000,
    threshold_photoelectrons: threshold,
    detected_percent: percent,
  }
}

expect target(1).signal(30, 2000) == 150.0

test "the chance of detection matches the plain Poisson sum" (threshold: u8, quarters: u8) {
  signal = F64(quarters) / 4.0
  var missed = 0.0, term = (-signal).exp()
  for count in 0..=Int(threshold) {
    missed += term
    term *= signal / F64(count + 1)
  }

  percent = target(Int(threshold) + 1).percent_detected_at(signal)
  expect percent.is_near(100.0 * (1.0 - missed), 1e-9) and 0.0 <= percent <= 100.0
}

test "the brightest event is at its threshold half of the time" {
  expect target(1_000_000_000).percent_detected_at(1e9).is_near(50.0, 0.01)
}

test "the needed signal matches the published Poisson limits" {
  expect target(1, 90.0).needed_signal().is_near(2.303, 0.001)
  expect target(1, 95.0).needed_signal().is_near(2.996, 0.001)
  expect target(11, 95.0).needed_signal().is_near(16.962, 0.001)
}

test "a lax target needs little signal" {
  expect target(1, 1.0).needed_signal().is_near(-(0.99.ln()), 1e-9)
}

test "more light never turns a pass into a failure" (
  threshold: u8,
  percent: u8,
  tenths: u16,
  more: u8,
) {
  wanted = target(Int(threshold) + 1, (F64(percent) + 0.5) / 2.56)
  signal = F64(tenths) / 10.0
  if wanted.is_met(signal) { expect wanted.is_met(signal + F64(more) / 10.0) }
}

test "every target has a signal that meets it" (threshold: u8, percent: Percent) {
  wanted = target(Int(threshold) + 1, percent)
  expect wanted.is_met(wanted.needed_signal()) and not wanted.is_met(0.0)
}

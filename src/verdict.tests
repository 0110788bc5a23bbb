// This needs a signal of 2.996, which is 300 photons of 10,000.
const target = Target {
  photons_per_event: 100,
  threshold_photoelectrons: 1,
  detected_percent: 95.0,
}

test "one photon at the dimmest position decides, however bright the rest are" {
  expect judge([9000, 300, 9000], 10_000, target)
    == Verdict { is_dim: [false, false, false], dimmest: 1, passes: true }
  expect judge([9000, 9000, 299], 10_000, target)
    == Verdict { is_dim: [false, false, true], dimmest: 2, passes: false }
}

test "the first of equally dim positions is named" {
  expect judge([400, 0, 0], 10_000, target).dimmest == 1
}

fn brightness(detected: Size, photons_per_event: Count) -> Brightness {
  Brightness { detected, photons_per_event }
}

test "the largest counts are compared without overflow" {
  (most, positions) = (1_000_000_000, 1_000_000)
  expect not is_too_close(brightness(most, most), brightness(0, each(1, most)), positions)
  expect is_too_close(brightness(most, most), brightness(most - 251_503, most), positions)
  expect not is_too_close(brightness(most, most), brightness(most - 251_504, most), positions)
}

test "with one position, a gap that's right at the limit is too close, however large the numbers" {
  // These counts differ by 40,000, which is just twice the square root of their sum.
  per_event = each(999_999_980..=1_000_000_000)
  lower = brightness(199_980_000, per_event)
  expect is_too_close(brightness(200_020_000, per_event), lower, 1)
  expect not is_too_close(brightness(200_020_001, per_event), lower, 1)
}

test "one poorly timed slice fails a design that has enough light, and good timing saves no other" {
  expect judge([9000], 10_000, target, [false, false]).passes
  late = judge([9000], 10_000, target, [false, true])
  expect late.has_enough_light() and not late.passes
  expect not judge([299], 10_000, target, [false, false]).passes
}

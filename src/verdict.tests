// This needs a signal of 2.996, which is 300 photons of 10,000.
const target = Target {
  photons_per_event: 100,
  threshold_photoelectrons: 1,
  detected_percent: 95.0,
}

test "one photon at the dimmest position decides, however bright the rest are" {
  expect judge([9000, 300, 9000], 10_000, target)
    == Verdict { is_dim: [false, false, false], dimmest: 1, passes: true }
  expect judge([9000, 9000, 299], 10_000, target)
    == Verdict { is_dim: [false, false, true], dimmest: 2, passes: false }
}

test "the first of equally dim positions is named" {
  expect judge([400, 0, 0], 10_000, target).dimmest == 1
}

test "one poorly timed slice fails a design that has enough light, and good timing saves no other" {
  expect judge([9000], 10_000, target, [false, false]).passes
  late = judge([9000], 10_000, target, [false, true])
  expect late.has_enough_light() and not late.passes
  expect not judge([299], 10_000, target, [false, false]).passes
}

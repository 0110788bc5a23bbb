// This needs a signal of 2.996, which is 300 photons of 10,000.
const target = Target {
  photons_per_event: 100,
  threshold_photoelectrons: 1,
  detected_percent: 95.0,
}

test "one photon at the dimmest position decides, however bright the rest are" {
  expect judge([9000, 300, 9000], 10_000, target)
    == Verdict { is_dim: [false, false, false], dimmest: 1, passes: true }
  expect judge([9000, 9000, 299], 10_000, target)
    == Verdict { is_dim: [false, false, true], dimmest: 2, passes: false }
}

test "the first of equally dim positions is named" {
  expect judge([400, 0, 0], 10_000, target).dimmest == 1
}

test "a call is close near the target, or when there are too few photons to tell" {
  expect is_close_call(each(265, 300, 336), 10_000, target)
  expect not is_close_call(each(0, 264, 337), 10_000, target)
  expect is_close_call(each(0, 1), 1, target)
}

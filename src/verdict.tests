// This needs a signal of 2.996, which is 300 photons of 10,000.
const target = Target {
  photons_per_event: 100,
  threshold_photoelectrons: 1,
  detected_percent: 95.0,
}

test "one photon at the dimmest position decides, however bright the rest are" {
  expect judge([9000, 300, 9000], 10_000, target)
    == Verdict { is_dim: [false, false, false], dimmest: 1, passes: true }
  expect judge([9000, 9000, 299], 10_000, target)
    == Verdict { is_dim: [false, false, true], dimmest: 2, passes: false }
}

test "the first of equally dim positions is named" {
  expect judge([400, 0, 0], 10_000, target).dimmest == 1
}

test "a call is close near the target, or when there are too few photons to tell" {
  expect is_close_call(each(265, 300, 336), 1, 10_000, target)
  expect not is_close_call(each(0, 264, 337), 1, 10_000, target)
  expect is_close_call(each(0, 1), 1, 1, target)
}

test "among more positions, a larger shortfall is a close call, but not a larger surplus" {
  expect is_close_call(each(240, 336), 60, 10_000, target)
  expect not is_close_call(each(239, 337), 60, 10_000, target)
}

type Hundreds = Int where 1 <= it <= 2000

test "the exact chance of a wrong verdict that isn't a close call is under 1 in 40" (
  photons: Hundreds,
) {
  // The hardest design to judge is right at the target everywhere. Its counts are binomial.
  positions = each(1, 60, 1_000_000)
  share = 20.0.ln() / 100.0
  var chance = (1.0 - share).powi(photons), sure_failure = 0.0, sure_pass = 0.0
  for count in 0..=photons {
    if chance > 1e-30 and not is_close_call(count, positions, photons, target) {
      if judge([count], photons, target).passes {
        sure_pass += chance
      } else {
        sure_failure += chance
      }
    }

    chance *= F64(photons - count) / F64(count + 1) * share / (1.0 - share)
  }

  expect sure_pass < 0.025 and F64(positions) * sure_failure < 0.025
}

fn brightness(detected: Size, photons_per_event: Count) -> Brightness {
  Brightness { detected, photons_per_event }
}

test "the largest counts are compared without overflow" {
  (most, positions) = (1_000_000_000, 1_000_000)
  expect not is_too_close(brightness(most, most), brightness(0, each(1, most)), positions)
  expect is_too_close(brightness(most, most), brightness(most - 251_503, most), positions)
  expect not is_too_close(brightness(most, most), brightness(most - 251_504, most), positions)
}

test "with one position, a gap that's right at the limit is too close, however large the numbers" {
  // These counts differ by 40,000, which is just twice the square root of their sum.
  per_event = each(999_999_980..=1_000_000_000)
  lower = brightness(199_980_000, per_event)
  expect is_too_close(brightness(200_020_000, per_event), lower, 1)
  expect not is_too_close(brightness(200_020_001, per_event), lower, 1)
}

test "one poorly timed slice fails a design that has enough light, and good timing saves no other" {
  expect judge([9000], 10_000, target, [false, false]).passes
  late = judge([9000], 10_000, target, [false, true])
  expect late.has_enough_light() and not late.passes
  expect not judge([299], 10_000, target, [false, false]).passes
}

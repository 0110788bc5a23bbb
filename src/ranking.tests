fn brightness(detected: Size, photons_per_event: Count) -> Brightness {
  Brightness { detected, photons_per_event }
}

test "the largest counts are compared without overflow" {
  (most, positions) = (1_000_000_000, 1_000_000)
  expect not is_gap_within_luck(brightness(most, most), brightness(0, each(1, most)), positions)
  expect is_gap_within_luck(brightness(most, most), brightness(most - 251_503, most), positions)
  expect not is_gap_within_luck(brightness(most, most), brightness(most - 251_504, most), positions)
}

test "with one position, a gap that's right at the limit is too close, however large the numbers" {
  // These counts differ by 40,000, which is just twice the square root of their sum.
  per_event = each(999_999_980..=1_000_000_000)
  lower = brightness(199_980_000, per_event)
  expect is_gap_within_luck(brightness(200_020_000, per_event), lower, 1)
  expect not is_gap_within_luck(brightness(200_020_001, per_event), lower, 1)
}

import ./testing/drafts { timed_bar }
import ./timing { Scatter }

// This needs a signal of 2.996, which is 300 photons of 10,000.
const target = Target {
  photons_per_event: 100,
  threshold_photoelectrons: 1,
  detected_percent: 95.0,
}

test "one photon at the dimmest position decides, however bright the rest are" {
  enough = judge_light([9000, 300, 9000], 10_000, target)
  expect enough == LightVerdict { is_dim: [false, false, false], dimmest: 1 }
  expect Verdict(enough, none).passes

  short = judge_light([9000, 9000, 299], 10_000, target)
  expect short == LightVerdict { is_dim: [false, false, true], dimmest: 2 }
  expect not Verdict(short, none).passes
}

test "the first of equally dim positions is named" {
  expect judge_light([400, 0, 0], 10_000, target).dimmest == 1
}

// The verdict on one position's count, and on slices with these resolutions, where 0.25 ns will do.
fn timed_verdict(detected: Size, resolutions: [F64]) -> Verdict {
  readout = timed_bar().design().timing else panic("it has timing")
  slices = resolutions.map(deviation_ns => EventTiming {
    percent_timed: 100.0,
    time: Scatter { mean_ns: 1.0, deviation_ns },
  })

  Verdict(judge_light([detected], 10_000, target), judge_timing(slices, readout, target))
}

test "one poorly timed slice fails a design that has enough light, and good timing saves no other" {
  expect timed_verdict(9000, [0.2, 0.2]).passes
  late = timed_verdict(9000, [0.2, 0.3])
  expect late.light.passes() and not late.passes
  expect not timed_verdict(299, [0.2, 0.2]).passes
}

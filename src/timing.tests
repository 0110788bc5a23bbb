import ./firing { FiringTime }

fn end(chance: F64, mean: F64, variance: F64) -> Firing {
  Firing { sample: 100, chance, time: FiringTime { mean, variance } }
}

test "a lone end gives its own time and resolution, and no difference" {
  expect SliceTiming([end(0.5, 7.0, 16.0)], 3)
    == SliceTiming { percent_timed: 50.0, time_ns: 7.0, resolution_ns: 5.0 }
}

test "two ends both have to fire, and each has its own jitter" {
  // Their resolutions are 3 and 4.
  expect SliceTiming([end(0.5, 2.0, 5.0), end(0.25, 7.0, 12.0)], 2)
    == SliceTiming { percent_timed: 12.5, time_ns: 4.5, resolution_ns: 2.5, difference_ns: -5.0 }
}

test "if any end has no time, the slice only has its share of events" {
  (dark, lit) = (Firing { sample: 1, chance: 0.5, time: none }, end(1.0, 2.0, 1.0))
  for ends in [[dark, lit], [lit, dark]] {
    expect SliceTiming(ends, 1) == SliceTiming { percent_timed: 50.0 }
  }

  expect SliceTiming([dark], 1) == SliceTiming { percent_timed: 50.0 }
}

// The slices are 8 mm apart, and each difference varies by 1 ns.
fn errors(differences: [F64?]) -> List<F64?> {
  slices = differences.map(difference_ns => SliceTiming {
    percent_timed: 100.0,
    resolution_ns: difference_ns.map(_ => 0.5),
    difference_ns,
  })

  position_errors(slices, Ruler { extent: 80, steps: 10 })
}

test "the slope is fitted to the slices that have a difference, at their own places" {
  expect errors([0.0, none, none, 3.0]) == [8.0, none, none, 8.0]
  expect errors([none, 4.0, 0.0]) == [none, 2.0, 2.0]

  // The line from the first to the last would be level.
  expect errors([0.0, -5.0, 5.0, 0.0]) == [8.0, 8.0, 8.0, 8.0]
}

test "a position needs two differences, and a slope" {
  expect errors([]) == [] and errors([1.0]) == [none] and errors([none, 1.0]) == [none, none]
  expect errors([0.1, 0.7, 0.1]) == [none, none, none]
  expect errors([0.1, 0.1, none, 0.1, none, none, 0.1, 0.1]).all(error => error is none)
}

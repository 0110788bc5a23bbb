import ./firing { FiringTime }

fn end(chance: F64, mean: F64, variance: F64) -> Firing {
  Firing { photon_count: 100, chance, time: FiringTime { mean, variance } }
}

fn scatter(mean_ns: F64, deviation_ns: F64) -> Scatter { Scatter { mean_ns, deviation_ns } }

test "a lone end gives its own time and resolution, and no difference" {
  expect EventTiming.of_position([end(0.5, 7.0, 16.0)], 3)
    == EventTiming { percent_timed: 50.0, time: scatter(7.0, 5.0) }
}

test "two ends both have to fire, and each has its own jitter" {
  // Their resolutions are 3 and 4.
  expect EventTiming.of_position([end(0.5, 2.0, 5.0), end(0.25, 7.0, 12.0)], 2)
    == EventTiming { percent_timed: 12.5, time: scatter(4.5, 2.5), difference: scatter(-5.0, 5.0) }
}

test "if any end has no time, the position only has its share of events" {
  (dark, lit) = (Firing { photon_count: 1, chance: 0.5, time: none }, end(1.0, 2.0, 1.0))
  for ends in [[dark, lit], [lit, dark]] {
    expect EventTiming.of_position(ends, 1) == EventTiming { percent_timed: 50.0 }
  }

  expect EventTiming.of_position([dark], 1) == EventTiming { percent_timed: 50.0 }
}

test "a slice's events spread by as much of the gap between its positions as luck can't explain" {
  positions = [
    EventTiming { percent_timed: 90.0, time: scatter(1.0, 1.0), difference: scatter(-3.0, 2.0) },
    EventTiming { percent_timed: 80.0, time: scatter(9.0, 7.0), difference: scatter(5.0, 14.0) },
  ]

  // W is 25, and both the times and the differences have a variance of 16.
  expect EventTiming.of_slice(positions, 10.0)
    == EventTiming { percent_timed: 80.0, time: scatter(5.0, 6.0), difference: scatter(1.0, 10.0) }
}

test "a slice lacks a figure if any of its positions does" {
  dark = EventTiming { percent_timed: 50.0 }
  lit = EventTiming { percent_timed: 90.0, time: scatter(1.0, 1.0), difference: scatter(0.0, 2.0) }
  expect EventTiming.of_slice(each([dark, lit], [lit, dark]), 10.0) == dark
}

test "rounding can't give a slice other figures than those that all of its positions have" {
  alike = EventTiming {
    percent_timed: 99.0,
    time: scatter(0.1, 0.1),
    difference: scatter(0.7, 0.2),
  }

  expect EventTiming.of_slice(List.filled(each(1..30), alike), 1.0) == alike
}

// The slices are 8 mm apart, and each difference varies by 1 ns.
fn errors(differences: [F64?], sensors_x: (Millimeters, Millimeters) = (0, 80)) -> List<F64?> {
  slices = differences.map(difference => EventTiming {
    percent_timed: 100.0,
    difference: difference.map(mean_ns => scatter(mean_ns, 1.0)),
  })

  position_errors(slices, Ruler { extent: 80, steps: 10 }, sensors_x)
}

test "the slope is fitted to the slices that have a difference, at their own places" {
  expect errors([0.0, none, none, 3.0]) == [8.0, none, none, 8.0]
  expect errors([none, 4.0, 0.0]) == [none, 2.0, 2.0]

  // The line from the first to the last would be level.
  expect errors([0.0, -5.0, 5.0, 0.0]) == [8.0, 8.0, 8.0, 8.0]
}

test "a position needs two differences, and a slope" {
  expect errors([]) == [] and errors([1.0]) == [none] and errors([none, 1.0]) == [none, none]
  expect errors([0.1, 0.7, 0.1]) == [none, none, none]
  expect errors([0.1, 0.1, none, 0.1, none, none, 0.1, 0.1]).all(error => error is none)
}

test "a slice right at the sensors' edge counts, and one a micrometer beyond is left out" {
  differences: List<F64?> = [9.0, 0.0, 1.0, 2.0, -9.0]
  expect errors(differences, (12, 28)) == [none, 8.0, 8.0, 8.0, none]
  expect errors(differences, (12.001, 28)) == [none, none, 8.0, 8.0, none]
  expect errors(differences, (12, 27.999)) == [none, 8.0, 8.0, none, none]
  expect errors(differences, (12.001, 27.999)).all(error => error is none)
}

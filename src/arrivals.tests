import math

fn summary(times: [F64]) -> Arrivals {
  var arrivals = Arrivals()
  for time in times { arrivals.add(time) }
  arrivals
}

test "merged summaries match the statistics of the whole list" (early: List<u8>, late: List<u8>) {
  // The offset would swamp a sum of squares.
  times = (early + late).map(time => 1e9 + F64(time))
  var arrivals = summary(times[..early.size])
  arrivals.merge(summary(times[early.size..]))
  expect arrivals.count == times.size
  expect (arrivals.statistics() is none) == (times.size < 2)

  found = arrivals.statistics() else return
  mean = math.sum(times) / F64(times.size)
  variance = math.sum_of(times, time => (time - mean).powi(2)) / F64(times.size - 1)
  expect times.has(found.first) and times.all(time => time >= found.first)
  expect found.mean.is_near(mean, 1e-4) and found.spread.is_near(variance.sqrt(), 1e-4)
}

// Combines the ends' firings into the figures that say how well each slice's events are timed.
import math
import ./detection { Percent }
import ./firing { Firing }
import ./geometry { Millimeters }
import ./grid { Ruler }
import ./readout { Jitter, Resolution }

// A figure's mean and standard deviation, among the events that are timed.
pub data Scatter { mean_ns: F64, deviation_ns: F64 }

// How well the events at a position, or in a slice, are timed. A figure is none if it lacks
// something that it needs.
pub data EventTiming { percent_timed: F64, time: Scatter? = none, difference: Scatter? = none }

pub fn EventTiming.of_position(ends: [Firing], jitter_ns: Jitter) -> EventTiming {
  claim identical(result.percent_timed, percent_all_fire(ends))

  var percent_timed = 100.0
  for end in ends { percent_timed *= end.chance }

  times = ends.filter_map(end => end.time)
  if times.size < ends.size { return EventTiming { percent_timed } }

  count = F64(times.size)
  deviation_ns = math.sum_of(times, time => time.variance + F64(jitter_ns).powi(2)).sqrt()
  time = Scatter {
    mean_ns: math.sum_of(times, end => end.mean) / count,
    deviation_ns: deviation_ns / count,
  }

  [first, second] = times else return EventTiming { percent_timed, time }
  difference = Scatter { mean_ns: first.mean - second.mean, deviation_ns }
  EventTiming { percent_timed, time, difference }
}

pub spec fn percent_all_fire(ends: [Firing]) -> F64 {
  last = ends.last() else return 100.0
  percent_all_fire(ends[..ends.size - 1]) * last.chance
}

// `events` is the number of events whose photons each position launched.
pub fn EventTiming.of_slice(positions: [EventTiming], events: F64) -> EventTiming {
  claim every percent: Percent {
    (result.percent_timed >= percent)
      == every position in positions { position.percent_timed >= percent }
  }

  EventTiming {
    percent_timed: positions.map(position => position.percent_timed).min()
      else panic("a slice has a position"),
    time: combined(positions.map(position => position.time), events),
    difference: combined(positions.map(position => position.difference), events),
  }
}

fn combined(positions: [Scatter?], events: F64) -> Scatter? {
  known = positions.filter_map(position => position)
  if known.size < positions.size { return none }

  mean_ns = mean(known.map(position => position.mean_ns))
  within = mean(known.map(position => position.deviation_ns.powi(2)))
  between = mean(known.map(position => (position.mean_ns - mean_ns).powi(2)))

  // Luck alone sets the positions' means apart, and would otherwise fail narrow bars.
  luck = 2.0 * within / events
  Scatter { mean_ns, deviation_ns: (within + max(0.0, between - luck)).sqrt() }
}

// This goes by the offsets from the first, so that equal figures have exactly that mean.
fn mean(figures: [F64]) -> F64 {
  figures[0] + math.sum_of(figures, figure => figure - figures[0]) / F64(figures.size)
}

pub fn EventTiming.resolution_ns(self) -> F64? { @time?.deviation_ns }

pub fn EventTiming.meets(self, resolution_ns: Resolution, percent: Percent) -> Bool {
  @resolution_ns() is some(reached) and reached <= F64(resolution_ns) and @percent_timed >= percent
}

// How well each slice's difference locates a particle, in millimeters. It only can within the x of
// the ends' sensors, since beyond them both ends' times grow alike.
pub fn position_errors(
  slices: [EventTiming],
  along: Ruler,
  sensors_x: (Millimeters, Millimeters),
) -> List<F64?> {
  differences = List.filled_by(slices.size, at => {
    if along.is_middle_within(at, sensors_x.0, sensors_x.1) { slices[at].difference } else { none }
  })

  slope = ns_per_mm(differences, along)
  differences.map(difference => {
    if slope == 0.0 { return none }
    (try difference).deviation_ns / (try slope).abs()
  })
}

// The least-squares slope of the difference against x, over the slices that have one.
//
// Slices are evenly spaced, so their offsets from the middle are whole numbers once they're
// multiplied by the count. With exact sums, rounding can't then give a level line a slope.
fn ns_per_mm(by_slice: [Scatter?], along: Ruler) -> F64? {
  var places = List<Int>(), differences = List<F64>()
  for place, difference in by_slice {
    differences.push(difference?.mean_ns else continue)
    places.push(place)
  }

  if places.size < 2 { return none }
  total = places.sum()
  offsets = places.map(place => F64(places.size * place - total))
  per_slice =
    F64(places.size) * math.exact_dot(offsets, differences) / math.exact_dot(offsets, offsets)
  per_slice / along.edge(1)
}

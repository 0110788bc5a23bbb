// Combines the ends' firings into the figures that say how well each slice's events are timed.
import math
import ./detection { Percent }
import ./firing { Firing }
import ./readout { Jitter, Resolution }
import ./survey { Ruler }

// A figure is none if it lacks something that it needs.
pub data SliceTiming {
  percent_timed: F64,
  time_ns: F64? = none,
  resolution_ns: F64? = none,
  difference_ns: F64? = none,
}

pub fn SliceTiming.new(ends: [Firing], jitter_ns: Jitter) -> SliceTiming {
  var percent_timed = 100.0
  for end in ends { percent_timed *= end.chance }

  times = ends.filter_map(end => end.time)
  if times.size < ends.size { return SliceTiming { percent_timed } }

  count = F64(times.size)
  SliceTiming {
    percent_timed,
    time_ns: math.sum_of(times, time => time.mean) / count,
    resolution_ns: math.sum_of(times, time => time.variance + F64(jitter_ns).powi(2)).sqrt()
      / count,
    difference_ns: if times is [first, second] { first.mean - second.mean } else { none },
  }
}

pub fn SliceTiming.meets(self, resolution_ns: Resolution, percent: Percent) -> Bool {
  @resolution_ns is some(reached) and reached <= F64(resolution_ns) and @percent_timed >= percent
}

// How well each slice's difference locates a particle, in millimeters.
pub fn position_errors(slices: [SliceTiming], along: Ruler) -> List<F64?> {
  slope = ns_per_mm(slices, along)
  slices.map(slice => {
    if slope == 0.0 { return none }

    // The difference of two times varies twice as much as their mean.
    2.0 * (try slice.resolution_ns) / (try slope).abs()
  })
}

// The least-squares slope of the difference against x, over the slices that have one.
//
// Slices are evenly spaced, so their offsets from the middle are whole numbers once they're
// multiplied by the count. With exact sums, rounding can't then give a level line a slope.
fn ns_per_mm(slices: [SliceTiming], along: Ruler) -> F64? {
  var places = List<Int>(), differences = List<F64>()
  for place, slice in slices {
    differences.push(slice.difference_ns else continue)
    places.push(place)
  }

  if places.size < 2 { return none }
  total = places.sum()
  offsets = places.map(place => F64(places.size * place - total))
  per_slice =
    F64(places.size) * math.exact_dot(offsets, differences) / math.exact_dot(offsets, offsets)
  per_slice / along.edge(1)
}

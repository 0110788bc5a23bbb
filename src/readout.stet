// How a timed design's sensors are wired and triggered, and the resolution that it has to reach.
import ./detection { Count }
import ./detector { Nanoseconds }

pub type Resolution = Nanoseconds where it > 0, "must be above 0"
pub type Jitter = Nanoseconds where it >= 0, "can't be negative"

pub data Readout {
  wiring: Wiring,
  trigger_photoelectrons: Count,
  resolution_ns: Resolution,
  jitter_ns: Jitter,
}

// Each sensor leads to at most one end, so a photon has no way to count twice.
pub type Wiring {
  pub readonly end_count: Size,
  pub readonly end_of: List<Int?>,  // in the order of the layout's sensors
}

pub type Miswired = unknown(name: Text) | listed_twice(name: Text)

pub fn Wiring.new(sensors: [Text], ends: [List<Text>]) -> Wiring {
  listed = ends.flat_map(end => end)
  for at, name in listed {
    if not sensors.has(name) { fail Miswired.unknown(name) }
    if listed[..at].has(name) { fail Miswired.listed_twice(name) }
  }

  Wiring {
    end_count: ends.size,
    end_of: sensors.map(name => ends.find_where(end => end.has(name))),
  }
}

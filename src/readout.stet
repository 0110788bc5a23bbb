// How a timed design's sensors are wired and triggered, and the resolution that it has to reach.
import ./detection { Count }
import ./detector { Nanoseconds }

pub type Resolution = Nanoseconds where it > 0, "must be above 0"
pub type Jitter = Nanoseconds where it >= 0, "can't be negative"

pub data Readout {
  wiring: Wiring,
  trigger_photoelectrons: Count,
  resolution_ns: Resolution,
  jitter_ns: Jitter,
}

// Each sensor leads to at most one end, so a photon has no way to count twice.
pub type Wiring {
  pub readonly end_count: Size,
  pub readonly end_of: List<Int?>,  // in the order of the layout's sensors
}

pub type Miswired = unknown(name: Text) | listed_twice(name: Text)

pub fn Wiring.new(sensors: [Text], ends: [List<Text>]) -> Wiring {
  // Ends are accepted exactly when each name in them is a sensor's, and is listed just once.
  claim succeeds == every name in ends.flat_map(end => end) {
    sensors.has(name) and ends.flat_map(end => end).count(other => other == name) == 1
  }

  // A sensor leads to an end exactly when that end lists it.
  claim if succeeds {
    result.end_count == ends.size and every sensor, name in sensors {
      every end, names in ends { result.leads(sensor, end) == names.has(name) }
    }
  }

  listed = ends.flat_map(end => end)
  for at, name in listed {
    if not sensors.has(name) { fail Miswired.unknown(name) }
    if listed[..at].has(name) { fail Miswired.listed_twice(name) }
  }

  prove every name in sensors { ends.count(end => end.has(name)) <= 1 } by {
    listings_add_up(ends, name)
  }

  Wiring {
    end_count: ends.size,
    end_of: sensors.map(name => ends.find_where(end => end.has(name))),
  }
}

pub spec fn Wiring.leads(self, sensor: Int, end: Int) -> Bool {
  @end_of.get(sensor) is some(some(wired)) and wired == end
}

proof fn listings_add_up(ends: [List<Text>], name: Text) {
  claim ends.count(end => end.has(name)) <= ends.flat_map(end => end).count(other => other == name)

  if not ends.is_empty() { listings_add_up(ends[..ends.size - 1], name) }
}

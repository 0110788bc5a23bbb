// How a timed design's sensors are wired and triggered, and the resolution that it has to reach.
import ./detection { Count }
import ./detector { Nanoseconds }
import ./geometry { Millimeters }
import ./layout { Layout, Sensor }

pub type Resolution = Nanoseconds where it > 0, "must be above 0"
pub type Jitter = Nanoseconds where it >= 0, "can't be negative"

pub data Readout {
  wiring: Wiring,
  trigger_photoelectrons: Count,
  resolution_ns: Resolution,
  jitter_ns: Jitter,
}

// Each sensor leads to at most one end, so a photon has no way to count twice.
pub type Wiring {
  pub readonly end_count: Size,
  pub readonly end_of: List<Int?>,  // in the order of the layout's sensors
}

pub type Miswired = unknown(name: Text) | listed_twice(name: Text)

pub fn Wiring.new(sensors: [Sensor], ends: [List<Text>]) -> Wiring {
  // Ends are accepted exactly when each name in them is a sensor's or a row's, and no sensor is
  // listed twice, by either name.
  claim succeeds
    == ((every name in ends.flat_map(end => end) { sensors.any(sensor => sensor.is_called(name)) })
      and every sensor in sensors { listings(sensor, ends.flat_map(end => end)) <= 1 })

  // A sensor leads to an end exactly when that end lists it or its row.
  claim if succeeds {
    result.end_count == ends.size and every at, sensor in sensors {
      every end, names in ends {
        result.leads(at, end)
          == (names.has(sensor.name) or (sensor.row is some(row) and names.has(row)))
      }
    }
  }

  listed = ends.flat_map(end => end)
  for at, name in listed {
    if not sensors.any(sensor => sensor.answers_to(name)) { fail Miswired.unknown(name) }
    again = sensors.first_where(sensor => sensor.answers_to(name) and lists(listed[..at], sensor))
    if again is some(sensor) {
      prove listings(sensor, listed[..at]) >= 1
      prove listings(sensor, listed[..at + 1]) >= 2
      fail Miswired.listed_twice(sensor.name)
    }
  }

  prove every sensor in sensors { ends.count(end => listings(sensor, end) > 0) <= 1 } by {
    listings_add_up(ends, sensor)
  }

  Wiring {
    end_count: ends.size,
    end_of: sensors.map(sensor => ends.find_where(end => lists(end, sensor))),
  }
}

// The least and greatest x of the patches that lead to an end.
pub fn Wiring.x_edges(self, layout: Layout) -> (Millimeters, Millimeters) {
  var edges = List<Millimeters>()
  for at, sensor in layout.sensors {
    if @end_of[at] is none { continue }
    (from, to) = sensor.patch.x_edges(layout.bar)
    edges += [from, to]
  }

  [least, .., greatest] = edges.sorted() else panic("an end has a sensor")
  (least, greatest)
}

fn lists(names: [Text], sensor: Sensor) -> Bool {
  claim result == (listings(sensor, names) > 0)
  claim result == (names.has(sensor.name) or (sensor.row is some(row) and names.has(row)))

  names.any(name => sensor.answers_to(name))
}

spec fn listings(sensor: Sensor, names: [Text]) -> Int {
  names.count(name => sensor.is_called(name))
}

pub spec fn Wiring.leads(self, sensor: Int, end: Int) -> Bool {
  @end_of.get(sensor) is some(some(wired)) and wired == end
}

proof fn listings_add_up(ends: [List<Text>], sensor: Sensor) {
  claim ends.count(end => listings(sensor, end) > 0) <= listings(sensor, ends.flat_map(end => end))

  if not ends.is_empty() { listings_add_up(ends[..ends.size - 1], sensor) }
}

// A row of like sensors, evenly spaced along one axis of their face.
import vectors { Axis }
import ./geometry { Extent }
import ./layout { Misplaced, Sensor }

pub type RowSize = Int where 1 <= it <= 100

pub table Direction | axis: Axis {
  x                 | 0
  y                 | 1
  z                 | 2
}

pub data Row { count: RowSize, along: Direction, pitch_mm: Extent }

// `entry` has the row's own name, and the patch of its first sensor.
pub fn Row.sensors(self, entry: Sensor) -> List<Sensor> {
  require @along.axis != entry.patch.face.axis

  var sensors = List<Sensor>(), patch = entry.patch
  for at in 0..@count {
    name = "{entry.name}.{at + 1}"
    if at > 0 {
      // No bar reaches as far as a length that's too large to hold.
      patch = patch.moved(@along.axis, @pitch_mm) else fail Misplaced.overhang(name, patch.face)
    }

    sensors.push(Sensor { ..entry, name, patch, row: entry.name })
  }

  sensors
}

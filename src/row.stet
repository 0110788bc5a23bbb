// A row of like sensors, evenly spaced along one axis of their face.
import vectors { Axis }
import ./geometry { Extent, Patch, Span }
import ./layout { Misplaced, Sensor }

pub type RowSize = Int where 1 <= it <= 100

pub table Direction | axis: Axis {
  x                 | 0
  y                 | 1
  z                 | 2
}

pub data Row { count: RowSize, along: Direction, pitch_mm: Extent }

// `entry` has the row's own name, and the patch of its first sensor.
pub fn Row.sensors(self, entry: Sensor) -> List<Sensor> {
  require @along.axis != entry.patch.face.axis
  claim if succeeds { @is_laid_out(result, entry) }

  // It's refused exactly when it would end past the greatest length that a bar can have.
  claim fails
    == (far_edge(entry.patch, @along.axis) + (@count - 1) * @pitch_mm.units > Int.max_value())

  var sensors = List<Sensor>(), patch = entry.patch
  for at in 0..@count {
    invariant sensors.size == at
      and patch == if at == 0 { entry.patch } else { sensors[at - 1].patch }
    invariant if at > 0 { sensors[0].patch == entry.patch }
    invariant every done in 1..at { @is_next(sensors[done].patch, sensors[done - 1].patch) }
    invariant patch.face == entry.patch.face
    invariant far_edge(patch, @along.axis)
      == far_edge(entry.patch, @along.axis) + max(at - 1, 0) * @pitch_mm.units

    name = "{entry.name}.{at + 1}"
    if at > 0 {
      // No bar reaches as far as a length that's too large to hold.
      patch = patch.moved(@along.axis, @pitch_mm) else fail Misplaced.overhang(name, patch.face)
    }

    sensors.push(Sensor { ..entry, name, patch, row: entry.name })
  }

  sensors
}

// There are `count` sensors, which differ only in name and place. The first has the entry's patch,
// and each of the others is one pitch beyond the last.
pub spec fn Row.is_laid_out(self, sensors: [Sensor], entry: Sensor) -> Bool {
  sensors.size == @count
    and (every sensor in sensors {
      identical(sensor, Sensor { ..entry, name: sensor.name, patch: sensor.patch, row: entry.name })
    })
    and sensors[0].patch == entry.patch
    and every at in 1..sensors.size { @is_next(sensors[at].patch, sensors[at - 1].patch) }
}

spec fn Row.is_next(self, patch: Patch, last: Patch) -> Bool {
  patch.face == last.face
    and @is_moved(patch.u, last.u, last.face.u_axis)
    and @is_moved(patch.v, last.v, last.face.v_axis)
}

// Both edges go one pitch up the row's axis, and stay where they are on any other.
spec fn Row.is_moved(self, span: Span, last: Span, axis: Axis) -> Bool {
  step = if axis == @along.axis { @pitch_mm.units } else { 0 }
  span.from.units == last.from.units + step and span.to.units == last.to.units + step
}

spec fn far_edge(patch: Patch, axis: Axis) -> Int {
  if axis == patch.face.u_axis { patch.u.to.units } else { patch.v.to.units }
}

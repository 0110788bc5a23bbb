// A bar with its sensors in place. A Layout can only be made here, so no other code can simulate
// patches that overlap or overhang.
import ./geometry { Bar, Face, Patch }

pub type Fraction = F64 where 0.0 <= it <= 1.0, "must be from 0 to 1"
pub type RefractiveIndex = F64 where 1.0 <= it <= 10.0, "must be from 1 to 10"

pub data Sensor {
  name: Text,
  patch: Patch,
  efficiency: Fraction,             // the chance that a photon which enters makes a photoelectron
  coupling_index: RefractiveIndex,  // of the grease or glue under it
  row: Text? = none,                // the name of the row that it's in
}

// Being in a row doesn't go by spelling, so "near" doesn't take in a lone "near.spare" or "near.7".
pub fn Sensor.answers_to(self, name: Text) -> Bool {
  claim result == @is_called(name)

  @name == name or @row == name
}

pub spec fn Sensor.is_called(self, name: Text) -> Bool {
  @name == name or (@row is some(row) and row == name)
}

pub type Layout { pub readonly bar: Bar, pub readonly sensors: List<Sensor> }
  claim all_fit(@bar, @sensors)
  claim all_apart(@sensors)

spec fn all_fit(bar: Bar, sensors: [Sensor]) -> Bool {
  every sensor in sensors { not sensor.patch.overhangs(bar) }
}

spec fn all_apart(sensors: [Sensor]) -> Bool {
  every later in 0..sensors.size {
    every earlier in 0..later { not sensors[earlier].patch.overlaps(sensors[later].patch) }
  }
}

pub type Misplaced =
  | overhang(name: Text, face: Face)
  | overlap(first: Text, second: Text, face: Face)

pub fn Layout.new(bar: Bar, sensors: [Sensor]) -> Layout {
  claim succeeds == (all_fit(bar, sensors) and all_apart(sensors))
  claim if succeeds { result.bar == bar and identical(result.sensors, sensors) }

  for at, sensor in sensors {
    face = sensor.patch.face
    if sensor.patch.overhangs(bar) { fail Misplaced.overhang(sensor.name, face) }
    if sensors[..at].first_where(other => other.patch.overlaps(sensor.patch)) is some(earlier) {
      fail Misplaced.overlap(earlier.name, sensor.name, face)
    }
  }

  Layout { bar, sensors }
}

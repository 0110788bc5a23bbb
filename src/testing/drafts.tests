// Designs for tests, with the fields of a design file. Each goes through the real reader as JSON.
import json { Json }
import /src/design { Design }
import /src/detection { Count, Percent, Target }
import /src/detector { DecayTime, Nanoseconds, Plastic, Surface, Wrap }
import /src/geometry { Bar, Extent, Face, Millimeters }

pub data Draft {
  bar: Bar,
  plastic: Plastic,
  finish: FinishDraft,
  faces: Map<Text, FinishDraft> = Map(),
  sensors: List<SensorDraft>,
  target: Target,
  timing: TimingDraft? = none,
}

pub Draft is Json

pub data FinishDraft { surface: Surface, wrap: Wrap, roughness_deg: F64? = none }

pub data SensorDraft {
  name: Text,
  face: Face,
  x_mm: List<Millimeters>? = none,
  y_mm: List<Millimeters>? = none,
  z_mm: List<Millimeters>? = none,
  efficiency: F64,
  coupling_index: F64? = none,
  row: RowDraft? = none,
}

pub data RowDraft { count: Int, along: Text, pitch_mm: Millimeters }

pub data TimingDraft {
  ends: List<List<Text>>,
  trigger_photoelectrons: Int,
  resolution_ns: Nanoseconds,
  jitter_ns: Nanoseconds? = none,
}

pub fn Draft.text(self) -> Text { json.encode(self) }

pub fn Draft.design(self) -> Design { design.read(@text()) }

pub fn Draft.timed(
  self,
  ends: List<List<Text>>,
  trigger: Int,
  resolution_ns: Nanoseconds,
  jitter_ns: Nanoseconds? = none,
) -> Draft {
  timing = TimingDraft { ends, trigger_photoelectrons: trigger, resolution_ns, jitter_ns }
  Draft { ..self, timing }
}

pub fn target(photons_per_event: Count, threshold: Count, percent: Percent) -> Target {
  Target { photons_per_event, threshold_photoelectrons: threshold, detected_percent: percent }
}

pub fn finish(surface: Surface, wrap: Wrap) -> FinishDraft { FinishDraft { surface, wrap } }

pub fn edges_mm(from: Int, to: Int) -> List<Millimeters> { [Millimeters(from), Millimeters(to)] }

// Sensors "near" and "far", which cover the bar's two ends.
pub fn end_sensors(efficiency: F64) -> List<SensorDraft> {
  [
    SensorDraft { name: "near", face: :left, efficiency },
    SensorDraft { name: "far", face: :right, efficiency },
  ]
}

pub const both_ends: List<List<Text>> = [["near"], ["far"]]

// A clear cube that's covered in sensors, so that every photon enters one, and its figures can be
// worked out by hand. Each sensor is named for its face.
pub fn cube(
  wanted: Target,
  efficiency: F64 = 1.0,
  side_mm: Extent = 10,
  decay_time_ns: DecayTime = 2.1,
) -> Draft {
  Draft {
    bar: Bar { length_mm: side_mm, width_mm: side_mm, thickness_mm: side_mm },
    plastic: Plastic { absorption_length_mm: 1_000_000_000_000, decay_time_ns },
    finish: finish(:polished, :bare),
    sensors: Face.all.map(face => SensorDraft {
      name: face.name,
      face,
      efficiency,
      coupling_index: 1.58,
    }),
    target: wanted,
  }
}

// All of a cube's sensors, wired as one end.
pub const whole_cube: List<List<Text>> = [["left", "right", "front", "back", "bottom", "top"]]

// It gives 3 photoelectrons everywhere, and so detects 95.02% of events.
pub fn ideal() -> Draft {
  cube(target(photons_per_event: 3, threshold: 1, percent: 90.0))
}

pub fn blind() -> Draft { cube(ideal().target, efficiency: 0.0) }

// A bare, ground bar, which is only bright enough within about 200 mm of its sensor.
pub fn leaky() -> Draft {
  Draft {
    bar: Bar { length_mm: 600, width_mm: 20, thickness_mm: 20 },
    plastic: Plastic { absorption_length_mm: 2000 },
    finish: finish(:ground, :bare),
    faces: Map.of_pairs([("bottom", finish(:ground, :black_paper))]),
    sensors: [SensorDraft { name: "tube", face: :left, efficiency: 0.25 }],
    target: target(photons_per_event: 2000, threshold: 20, percent: 99.0),
  }
}

// In foil, it has ample light.
pub fn two_ended(surface: Surface = :polished, wrap: Wrap = :foil) -> Draft {
  Draft {
    bar: Bar { length_mm: 600, width_mm: 20, thickness_mm: 10 },
    plastic: Plastic { absorption_length_mm: 2100 },
    finish: finish(surface, wrap),
    sensors: end_sensors(efficiency: 0.4),
    target: target(photons_per_event: 500, threshold: 10, percent: 99.0),
  }
}

// It meets its timing target too.
pub fn timed_bar() -> Draft {
  two_ended().timed(both_ends, trigger: 3, resolution_ns: 0.25, jitter_ns: 0.05)
}

// A short bar whose photons meet every fate, and whose sensors leave part of each end bare.
pub fn lossy() -> Draft {
  Draft {
    bar: Bar { length_mm: 120, width_mm: 60, thickness_mm: 10 },
    plastic: Plastic { absorption_length_mm: 500 },
    finish: finish(:polished, :foil),
    faces: Map.of_pairs([("back", finish(:polished, :bare))]),
    sensors: end_sensors(efficiency: 0.7).map(sensor => SensorDraft { ..sensor, y_mm: [0, 40] }),
    target: target(photons_per_event: 20, threshold: 1, percent: 50.0),
  }
}

// Its sensors are unlike each other and off center, so that no two columns or tables agree. About a
// quarter of its photons are detected, which is close to the target.
pub fn lopsided() -> Draft {
  Draft {
    bar: Bar { length_mm: 120, width_mm: 48, thickness_mm: 10.5 },
    plastic: Plastic { absorption_length_mm: 500 },
    finish: finish(:polished, :foil),
    faces: Map.of_pairs([("back", finish(:cast, :bare))]),
    sensors: [
      SensorDraft { name: "end", face: :left, y_mm: [0, 30], efficiency: 0.8 },
      SensorDraft { name: "lid", face: :top, x_mm: [90, 120], y_mm: [0, 24], efficiency: 0.6 },
    ],
    target: target(photons_per_event: 10, threshold: 1, percent: 90.0),
  }
}

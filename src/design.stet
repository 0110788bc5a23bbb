// Reads a builder's design from JSON, and refuses one that couldn't be built.
import json { Json }
import vectors { Axis }
import ./detection { Count, Target }
import ./detector { Detector, Finish, Plastic, Roughness, Surface, Wrap }
import ./geometry { Bar, Face, Millimeters, Patch, Span }
import ./layout { Fraction, Layout, Misplaced, RefractiveIndex, Sensor }
import ./readout { Jitter, Miswired, Readout, Resolution, Wiring }
import ./row { Row }

pub data Design { detector: Detector, target: Target, timing: Readout? = none }

pub data Refusal { reason: Text }

data DesignFile is Json {
  bar: Bar,
  plastic: Plastic,
  finish: FinishEntry,
  faces: Map<Text, FinishEntry> = Map(),
  sensors: SensorEntries,
  target: Target,
  timing: TimingEntry??,  // This tells a null from a field that's left out.
}

data FinishEntry {
  surface: Surface,
  wrap: Wrap,
  roughness_deg: Roughness?,
  reflectivity: Fraction?,
} where wrap is not :bare or reflectivity is none, "a bare face has no reflectivity"

data SensorEntry {
  name: Name,
  face: Face,
  x_mm: Edges?,
  y_mm: Edges?,
  z_mm: Edges?,
  efficiency: Fraction,
  coupling_index: RefractiveIndex = 1.465,  // silicone grease
  row: Row??,                               // This tells a null from a field that's left out.
}

data TimingEntry {
  ends: Ends,
  trigger_photoelectrons: Count,
  resolution_ns: Resolution,
  jitter_ns: Jitter = 0,
}

type Ends = List<End> where 1 <= it.size <= 2, "must list one or two ends"
type End = List<Text> where not it.is_empty(), "must list at least one sensor"
type SensorEntries = List<SensorEntry> where not it.is_empty(), "must list at least one sensor"
type Name = Text where not it.is_blank(), "can't be blank"
type Edges = [Millimeters; 2] where it[0] < it[1], "must be [from, to], with from below to"

pub fn read(source: Str) -> Design {
  file = json.decode_strict<DesignFile>(source) catch e { fail unreadable(e) }
  sensors = sensors_of(file.sensors, file.bar)
  layout = Layout(file.bar, sensors) catch e { fail misplaced(e, file.bar) }
  detector = Detector { layout, plastic: file.plastic, finishes: file.finishes() }
  Design { detector, target: file.target, timing: file.readout(sensors) }
}

// Rows and sensors share one set of names, so that a name never means two things.
fn sensors_of(entries: [SensorEntry], bar: Bar) -> List<Sensor> {
  // Each entry's name is answered by all of the sensors that it stands for, and by no other.
  claim if succeeds {
    every entry in entries { entry.stands_for(called(entry.name, result), bar) }
  }

  var names = Set<Text>()
  for at, entry in entries {
    invariant every done in 0..at { names.has(entries[done].name) }
    invariant every later in 0..at {
      every earlier in 0..later { entries[earlier].name != entries[later].name }
    }

    if names.has(entry.name) { fail name_clash(entry.name, entries) }
    names.add(entry.name)
  }

  var sensors = List<Sensor>()
  for at, entry in entries {
    invariant every done in 0..at {
      entries[done].stands_for(called(entries[done].name, sensors), bar)
    }

    invariant every later in at..entries.size { called(entries[later].name, sensors).is_empty() }

    own = entry.sensors(bar)
    if entry.row is not none and own.first_where(sensor => names.has(sensor.name)) is some(taken) {
      fail name_clash(taken.name, entries)
    }

    prove every other in 0..entries.size {
      if other != at { called(entries[other].name, own).is_empty() }
    }

    prove identical(called(entry.name, own), own)
    sensors += own
  }

  sensors
}

spec fn called(name: Text, sensors: [Sensor]) -> [Sensor] {
  sensors.filter(sensor => sensor.is_called(name))
}

spec fn SensorEntry.stands_for(self, sensors: [Sensor], bar: Bar) -> Bool {
  @sensor(bar) returns first and match @row {
    some(some(row)) => row.is_laid_out(sensors, first)
    else => sensors.size == 1 and identical(sensors[0], first)
  }
}

fn DesignFile.readout(self, sensors: [Sensor]) -> Readout? {
  given = try @timing
  entry = given else fail Refusal { reason: "timing: can't be null" }
  Readout {
    wiring: Wiring(sensors, entry.ends) catch e { fail miswired(e) },
    trigger_photoelectrons: entry.trigger_photoelectrons,
    resolution_ns: entry.resolution_ns,
    jitter_ns: entry.jitter_ns,
  }
}

fn DesignFile.finishes(self) -> [Finish; 6] {
  var finishes = [@finish.resolved(); 6]
  for name, entry in @faces {
    face = Face.from_name(name) else {
      choices = Face.all.map(each_face => each_face.name).join(", ")
      fail Refusal { reason: "\"{name}\" isn't one of the faces: {choices}" }
    }

    finishes[Int(face)] = entry.resolved()
  }

  finishes
}

fn FinishEntry.resolved(self) -> Finish {
  Finish {
    roughness_deg: @roughness_deg else @surface.roughness_deg,
    covering: @wrap.covering,
    reflectivity: @reflectivity else @wrap.reflectivity,
  }
}

fn SensorEntry.sensors(self, bar: Bar) -> List<Sensor> {
  claim if succeeds { @stands_for(result, bar) }
  claim if succeeds {
    every sensor in result {
      if @row is none { sensor.name == @name and sensor.row is none } else { sensor.row == @name }
    }
  }

  first = @sensor(bar)
  given = @row else return [first]
  row = given else fail Refusal { reason: "sensor \"{@name}\": row can't be null" }
  if row.along.axis == @face.axis {
    choices = "{axis_name(@face.u_axis)} or {axis_name(@face.v_axis)}"
    fail Refusal {
      reason: "sensor \"{@name}\": row.along must be {choices} on the {@face.name} face",
    }
  }

  row.sensors(first) catch e { fail misplaced(e, bar) }
}

fn SensorEntry.sensor(self, bar: Bar) -> Sensor {
  edges = [@x_mm, @y_mm, @z_mm]
  if edges[@face.axis] is not none {
    fail Refusal {
      reason: "sensor \"{@name}\" can't have {axis_name(@face.axis)}_mm on {describe(@face, bar)}",
    }
  }

  u = span(edges[@face.u_axis] else [0, bar.extent(@face.u_axis)])
  v = span(edges[@face.v_axis] else [0, bar.extent(@face.v_axis)])
  patch = Patch { face: @face, u, v }
  Sensor { name: @name, patch, efficiency: @efficiency, coupling_index: @coupling_index }
}

fn span(edges: [Millimeters; 2]) -> Span { Span { from: edges[0], to: edges[1] } }

fn unreadable(error: json.Error) -> Refusal {
  subject = if error.path.is_empty() { "the design" } else { "{error.path}:" }
  Refusal { reason: "{subject} {error.reason}" }
}

fn name_clash(name: Str, entries: [SensorEntry]) -> Refusal {
  if entries.any(entry => entry.name == name and entry.row is not none) {
    Refusal { reason: "row \"{name}\" has the same name as another row or a sensor" }
  } else {
    Refusal { reason: "two sensors are named \"{name}\"" }
  }
}

fn misplaced(problem: Misplaced, bar: Bar) -> Refusal {
  reason = match problem {
    :overhang(name, face) => "sensor \"{name}\" overhangs {describe(face, bar)}"
    :overlap(first, second, face) =>
      "sensors \"{first}\" and \"{second}\" overlap on the {face.name} face"
  }

  Refusal { reason }
}

fn miswired(problem: Miswired) -> Refusal {
  reason = match problem {
    :unknown(name) => "there's no sensor named \"{name}\""
    :listed_twice(name) => "sensor \"{name}\" is listed twice"
  }

  Refusal { reason: "timing.ends: {reason}" }
}

fn describe(face: Face, bar: Bar) -> Text {
  ranges = [face.u_axis, face.v_axis].map(axis => {
    "{axis_name(axis)} is 0 to {bar.extent(axis).text().without_trailing_zeros()} mm"
  })

  "the {face.name} face, where {ranges.join(" and ")}"
}

table axis_name(axis: Axis) -> Str {
  0 => "x"
  1 => "y"
  2 => "z"
}

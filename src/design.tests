// These tests read a sample design, with a field or two changed.
import json { Tree }
import ./detector { Covering }

const sample = `
  {
    "bar": {"length_mm": 500, "width_mm": 50, "thickness_mm": 12.7},
    "plastic": {"absorption_length_mm": 2000},
    "finish": {"surface": "polished", "wrap": "foil"},
    "faces": {"right": {"surface": "cast", "roughness_deg": 3, "wrap": "ptfe", "reflectivity": 0.5}},
    "sensors": [
      {"name": "a", "face": "left", "y_mm": [0, 25], "efficiency": 0.25},
      {"name": "b", "face": "left", "y_mm": [25, 31], "z_mm": [2, 8], "efficiency": 0.4}
    ],
    "target": {"photons_per_event": 20000, "threshold_photoelectrons": 10, "detected_percent": 99}
  }
  `

const left_face = "the left face, where y is 0 to 50 mm and z is 0 to 12.7 mm"

// A design's JSON. A path such as "sensors.1.z_mm" names one of its fields, and a value is JSON
// too. A change that can't be made fails the test.
data Source { tree: Tree }

fn Source.new(text: Str) -> Source { Source { tree: parsed(text) } }

fn parsed(text: Str) -> Tree { Tree.read_json(text) else panic("a test's JSON is valid") }

fn Source.set(self, path: Str, value: Str) -> Source {
  steps = path.split('.').list()
  var tree = @tree
  expect tree.edit_at(steps[..steps.size - 1], _ => true) is not none
  expect tree.put_at(steps, parsed(value))
  Source { tree }
}

fn Source.without(self, path: Str) -> Source {
  var tree = @tree
  expect tree.remove_at(path.split('.').list()) is not none
  Source { tree }
}

// Puts one more entry in `sensors`, at this place in the list.
fn Source.with_sensor(self, place: Int, entry: Str) -> Source {
  var entries = copy (@tree.list_at("sensors") else panic("a design has sensors"))
  entries.insert(place, parsed(entry))
  @set("sensors", Tree.list(entries).json())
}

fn Source.design(self) -> Design { read(@tree.json()) }

fn Source.sensors(self) -> List<Sensor> { @design().detector.layout.sensors }

fn Source.readout(self) -> Readout { @design().timing else panic("it has timing") }

fn Source.refusal(self) -> Text { refusal(@tree.json()) }

fn refusal(text: Str) -> Text {
  _ = read(text) catch e { return e.reason }
  "accepted"
}

fn plain() -> Source { Source(sample) }

fn timed() -> Source {
  plain().set(
    "timing",
    `{"ends": [["b"], ["a"]], "trigger_photoelectrons": 7, "resolution_ns": 0.15, "jitter_ns": 0.05}`,
  )
}

// Sensor "b" becomes a row, which ends at the very edge of its face.
fn with_row(source: Source) -> Source {
  source.set("sensors.1.row", `{"count": 3, "along": "y", "pitch_mm": 9.5}`)
}

// The design as a whole

test "what a design leaves out is filled in" {
  detector = read(sample).detector
  expect detector.plastic
    == Plastic { absorption_length_mm: 2000, refractive_index: 1.58, decay_time_ns: 2.1 }
  expect detector.layout.sensors.map(sensor => sensor.patch) == [
    Patch { face: :left, u: span([0, 25]), v: span([0, 12.7]) },
    Patch { face: :left, u: span([25, 31]), v: span([2, 8]) },
  ]
  expect detector.layout.sensors.map(sensor => sensor.coupling_index) == [1.465, 1.465]
}

test "what a design gives is kept" {
  Design { detector, target, .. } = plain()
    .set("plastic.refractive_index", "1.49")
    .set("plastic.decay_time_ns", "0.7")
    .set("sensors.1.coupling_index", "1")
    .design()
  expect detector.layout.bar == Bar { length_mm: 500, width_mm: 50, thickness_mm: 12.7 }
  expect detector.plastic
    == Plastic { absorption_length_mm: 2000, refractive_index: 1.49, decay_time_ns: 0.7 }
  expect detector.layout.sensors.map(each_one => (each_one.efficiency, each_one.coupling_index))
    == [(0.25, 1.465), (0.4, 1.0)]
  expect target
    == Target { photons_per_event: 20_000, threshold_photoelectrons: 10, detected_percent: 99.0 }
}

test "a damaged design is read or refused, and never panics" (position: u16, new_byte: u8?) {
  var source = copy sample.bytes
  index = Int(position) % source.size
  if new_byte is some(byte) { source[index] = byte } else { source.truncate(index) }
  expect not refusal(source.utf8_lossy()).is_empty()
}

test "a refusal of text that isn't JSON gives the line" {
  no_colon = `
    {
      "bar": {"length_mm": 500, "width_mm": 50, "thickness_mm": 12.7},
      "plastic": {"absorption_length_mm": 2000},
      "finish" {"surface": "polished", "wrap": "foil"}
    }
    `
  expect refusal(no_colon).contains("syntax error at line 4")
}

test "a refusal names the value that's wrong" {
  expect plain().set("sensors.1.z_mm", "[8, 8]").refusal()
    == "sensors[1].z_mm: must be [from, to], with from below to"
  expect plain().set("bar.thickness_mm", each("0", "-1")).refusal()
    == "bar.thickness_mm: must be above 0"
  expect plain().set("bar.thickness_mm", "12.7001").refusal()
    == "bar.thickness_mm: must have at most 3 digits after the point"
  expect plain().set("sensors.1.efficiency", each("40", `"NaN"`)).refusal()
    == "sensors[1].efficiency: must be from 0 to 1"
  expect plain().without("sensors.1.efficiency").refusal() == "sensors[1].efficiency: is needed"
  expect plain().set("target.detected_percent", each("0", "100")).refusal()
    == "target.detected_percent: must be above 0 and below 100"
}

test "a value is accepted up to its limit, and refused past it" {
  (path, accepted, refused) = each(
    ("faces.right.roughness_deg", ["0", "45"], ["-0.001", "45.001"]),
    ("faces.right.reflectivity", ["0", "1"], ["-0.001", "1.001"]),
    ("sensors.1.coupling_index", ["1", "10"], ["0.999", "10.001"]),
    ("plastic.refractive_index", ["1", "10"], ["0.999", "10.001"]),
    ("plastic.decay_time_ns", ["0", "1000"], ["-0.001", "-1"]),
    ("target.detected_percent", ["0.001", "99.999"], ["0", "100"]),
    ("target.photons_per_event", ["1", "1000000000"], ["0", "1000000001"]),
    ("target.threshold_photoelectrons", ["1", "1000000000"], ["0", "1000000001"]),
  )
  for value in accepted { expect plain().set(path, value).refusal() == "accepted" }
  for value in refused { expect plain().set(path, value).refusal() != "accepted" }
}

// Finishes

fn preset(surface: Str, wrap: Str) -> Finish {
  source = plain().set("finish.surface", json.quote(surface)).set("finish.wrap", json.quote(wrap))
  source.design().detector.finishes[0]
}

test "each surface is as rough as README.md says" {
  listed = [("cast", 0.2), ("polished", 1.3), ("sanded", 6.0), ("ground", 12.0)]
  expect listed.size == Surface.all.size
  for (surface, degrees) in listed { expect preset(surface, "foil").roughness_deg == degrees }
}

test "each wrap acts and reflects as README.md says" {
  listed: List<(Str, Covering, Fraction)> = [
    ("bare", :nothing, 0.0),
    ("foil", :shiny_sheet, 0.85),
    ("mirror_film", :shiny_sheet, 0.98),
    ("black_paper", :matte_sheet, 0.05),
    ("white_paper", :matte_sheet, 0.9),
    ("ptfe", :matte_sheet, 0.98),
    ("black_paint", :paint, 0.02),
    ("white_paint", :paint, 0.95),
  ]
  expect listed.size == Wrap.all.size
  for (wrap, covering, reflectivity) in listed {
    expect preset("cast", wrap) == Finish { roughness_deg: 0.2, covering, reflectivity }
  }
}

test "a face may have a finish of its own" {
  foil = Finish { roughness_deg: 1.3, covering: :shiny_sheet, reflectivity: 0.85 }
  own = Finish { roughness_deg: 3.0, covering: :matte_sheet, reflectivity: 0.5 }
  expect read(sample).detector.finishes == [foil, own, foil, foil, foil, foil]
}

const matte = `{"surface": "cast", "wrap": "ptfe"}`

test "a face's own finish goes to that face alone" {
  face = each(Face.all)
  finishes = plain().set("faces", "\{\"{face.name}\": {matte}}").design().detector.finishes
  expect Face.all.filter(other => finishes[Int(other)].covering is :matte_sheet) == [face]
}

test "a finish that can't be used is refused" {
  expect plain().set("faces.right.wrap", `"bare"`).refusal()
    == "faces.right: a bare face has no reflectivity"
  expect plain()
    .set("finish.wrap", `"tin"`)
    .refusal()
    .starts_with("finish.wrap: must be bare, black_paper,")
  expect plain().set("faces.rear", matte).refusal().starts_with(`"rear" isn't one of the faces`)
  expect plain()
    .set("faces.right.reflectance", "0.5")
    .refusal()
    .starts_with("faces.right.reflectance:")
}

test "a face can't be given two finishes" {
  // A Source can't hold a field twice, so this is written out.
  start = `
    {
      "bar": {"length_mm": 500, "width_mm": 50, "thickness_mm": 12.7},
      "plastic": {"absorption_length_mm": 2000},
      "finish": {"surface": "polished", "wrap": "foil"},
      "sensors": [{"name": "a", "face": "left", "efficiency": 0.25}],
      "target": {"photons_per_event": 20000, "threshold_photoelectrons": 10, "detected_percent": 99},
      "faces": {
        "right": {"surface": "cast", "wrap": "bare"},
    `
  expect refusal(start + `"top": {"surface": "cast", "wrap": "ptfe"}}}`) == "accepted"
  expect refusal(start + `"right": {"surface": "cast", "wrap": "ptfe"}}}`) != "accepted"
}

// Sensors

test "a design needs a sensor, and each sensor a name of its own" {
  expect plain().set("sensors", "[]").refusal() == "sensors: must list at least one sensor"
  expect plain().set("sensors.1.name", `" "`).refusal() == "sensors[1].name: can't be blank"
  expect plain().set("sensors.1.name", `"a"`).refusal() == `two sensors are named "a"`
}

// The first sensor, moved to this face and with no edges.
fn filling(face: Str) -> Source {
  plain().without("sensors.0.y_mm").set("sensors.0.face", json.quote(face))
}

test "a sensor with no edges fills its face" {
  expect filling("top").sensors()[0].patch
    == Patch { face: :top, u: span([0, 500]), v: span([0, 50]) }
}

test "on every face, a sensor's edges are read along the axes that they name" {
  (face, first, second, width, height) = each(
    (Face.left, "y", "z", "50", "12.7"),
    (Face.right, "y", "z", "50", "12.7"),
    (Face.front, "x", "z", "500", "12.7"),
    (Face.back, "x", "z", "500", "12.7"),
    (Face.bottom, "x", "y", "500", "50"),
    (Face.top, "x", "y", "500", "50"),
  )
  moved = plain()
    .set("sensors.1", `{"name": "b", "efficiency": 0.4}`)
    .set("sensors.1.face", json.quote(face.name))
    .set("sensors.1.{first}_mm", "[25, 31]")
    .set("sensors.1.{second}_mm", "[2, 8]")
  expect moved.sensors()[1].patch == Patch { face, u: span([25, 31]), v: span([2, 8]) }
  expect moved.set("sensors.1.{first}_mm", "[25, 501]").refusal()
    == "sensor \"b\" overhangs the {face.name} face,"
      + " where {first} is 0 to {width} mm and {second} is 0 to {height} mm"
}

test "misplaced sensors are refused" {
  expect plain().set("sensors.1.y_mm", "[24.999, 31]").refusal()
    == `sensors "a" and "b" overlap on the left face`
  expect plain().set("sensors.1.z_mm", each("[2, 12.701]", "[-1, 8]")).refusal()
    == "sensor \"b\" overhangs {left_face}"
  expect plain().without("sensors.1.z_mm").set("sensors.1.x_mm", "[2, 8]").refusal()
    == "sensor \"b\" can't have x_mm on {left_face}"
}

// Rows

test "a row's sensors take its entry's place, in order" {
  sensors =
    with_row(plain()).with_sensor(2, `{"name": "c", "face": "top", "efficiency": 1}`).sensors()
  expect sensors.map(sensor => sensor.name) == ["a", "b.1", "b.2", "b.3", "c"]
  expect sensors[3].patch == Patch { face: :left, u: span([44, 50]), v: span([2, 8]) }
}

test "a row's value is accepted up to its limit, and refused past it" {
  longest = filling("top")
    .set("sensors.0.x_mm", "[0, 0.001]")
    .set("sensors.0.row", `{"count": 100, "along": "x", "pitch_mm": 0.001}`)
  (field, accepted, refused) = each(
    ("count", ["1", "100"], ["0", "101", "-1", "1.5", "null", `"6"`]),
    ("pitch_mm", ["0.001", "5.05"], ["0", "-1", "1.0001", "1e30", "null"]),
    ("along", [`"x"`], [`"w"`, `"X"`, `""`, "0", "null"]),
  )
  path = "sensors.0.row.{field}"
  for value in accepted { expect longest.set(path, value).refusal() == "accepted" }
  for value in refused {
    expect longest.set(path, value).refusal().starts_with("sensors[0].row.{field}:")
  }
}

test "a row that's null, incomplete or misspelled is refused" {
  expect plain().set("sensors.1.row", "null").refusal() == `sensor "b": row can't be null`
  expect plain()
    .set("sensors.1.row", each("3", `[3, "y", 9.5]`))
    .refusal()
    .starts_with("sensors[1].row:")
  for field in ["count", "along", "pitch_mm"] {
    expect with_row(plain()).without("sensors.1.row.{field}").refusal()
      == "sensors[1].row.{field}: is needed"
  }

  expect with_row(plain())
    .set("sensors.1.row.gap_mm", "1")
    .refusal()
    .starts_with("sensors[1].row.gap_mm:")
}

test "a row can't run out of its face's plane, even if it's a row of one" {
  (face, along, choices) = each(
    ("left", "x", "y or z"),
    ("right", "x", "y or z"),
    ("front", "y", "x or z"),
    ("back", "y", "x or z"),
    ("bottom", "z", "x or y"),
    ("top", "z", "x or y"),
  )
  row = "\{\"count\": {each(1, 2)}, \"along\": \"{along}\", \"pitch_mm\": 1}"
  expect filling(face).set("sensors.0.row", row).refusal()
    == "sensor \"a\": row.along must be {choices} on the {face} face"
}

test "a row's sensors may touch, but not overlap or overhang" {
  pitch = "sensors.1.row.pitch_mm"
  expect with_row(plain()).set(pitch, each("6", "9.5")).refusal() == "accepted"
  expect with_row(plain()).set(pitch, "5.999").refusal()
    == `sensors "b.1" and "b.2" overlap on the left face`
  expect with_row(plain()).set("sensors.0.y_mm", "[49, 50]").refusal()
    == `sensors "a" and "b.3" overlap on the left face`
  expect with_row(plain()).set(pitch, each("9.501", "9000000000000000")).refusal()
    == "sensor \"b.3\" overhangs {left_face}"
  expect with_row(plain()).set(pitch, "9223372036854775.807").refusal()
    == "sensor \"b.2\" overhangs {left_face}"
}

// Adds a small entry on the top face, and tries it both before and after the others.
fn with_extra(name: Str, is_row: Bool) -> Source {
  place = each(0, 2)
  source = with_row(plain())
    .with_sensor(place, `{"face": "top", "y_mm": [0, 1], "efficiency": 1}`)
    .set("sensors.{place}.name", json.quote(name))
  if not is_row { return source }
  source.set("sensors.{place}.row", `{"count": 3, "along": "y", "pitch_mm": 9.5}`)
}

test "a row's name can't be another row's or any sensor's, whichever comes first" {
  (name, is_row) = each(("b", true), ("b", false), ("a", true), ("b.2", true))
  expect with_extra(name, is_row).refusal()
    == "row \"{name}\" has the same name as another row or a sensor"
}

test "a lone sensor can't have the name of a row's sensor, but may have one like it" {
  expect with_extra("b.3", false).refusal() == `two sensors are named "b.3"`
  expect with_extra(each("b.0", "b.4", "b.01", "a.1"), each(false, true)).refusal() == "accepted"
}

// Timing

test "timing is optional, and so is its jitter" {
  expect read(sample).timing is none
  given = timed().readout()
  expect given.trigger_photoelectrons == 7 and given.resolution_ns == 0.15
  expect given.jitter_ns == 0.05
  expect timed().without("timing.jitter_ns").readout().jitter_ns == 0
}

test "a timing value is accepted up to its limit, and refused past it" {
  (path, accepted, refused) = each(
    ("timing.trigger_photoelectrons", ["1", "1000000000"], ["0", "1000000001", "1.5"]),
    ("timing.resolution_ns", ["0.001", "1000000"], ["0", "-0.1", "0.1501"]),
    ("timing.jitter_ns", ["0", "1000000.001"], ["-0.001", "0.0501", "null"]),
  )
  for value in accepted { expect timed().set(path, value).refusal() == "accepted" }
  for value in refused {
    expect timed().set(path, value).refusal().starts_with("{path}:")
  }
}

test "timing that's null, incomplete or misspelled is refused" {
  expect plain().set("timing", "null").refusal() == "timing: can't be null"
  expect timed().without("timing.resolution_ns").refusal() == "timing.resolution_ns: is needed"
  expect timed().set("timing.jitter", "0.05").refusal().starts_with("timing.jitter:")
}

fn wired(ends: Str) -> Source { timed().set("timing.ends", ends) }

test "each sensor is wired to the end that lists it" {
  cases: List<(Str, Size, List<Int?>)> = [
    (`[["b"], ["a"]]`, 2, [1, 0]),
    (`[["b", "a"]]`, 1, [0, 0]),
    (`[["b"]]`, 1, [none, 0]),
  ]
  for (ends, end_count, end_of) in cases {
    wiring = wired(ends).readout().wiring
    expect wiring.end_count == end_count and wiring.end_of == end_of
  }
}

test "ends that can't be wired are refused" {
  expect wired(each("[]", `[["a"], ["b"], ["c"]]`)).refusal()
    == "timing.ends: must list one or two ends"
  expect wired(`[["a"], []]`).refusal() == "timing.ends[1]: must list at least one sensor"
  expect wired(`[["a"], ["B"]]`).refusal() == `timing.ends: there's no sensor named "B"`
  expect wired(each(`[["a", "a"]]`, `[["a"], ["b", "a"]]`, `[["a", "b", "a"]]`)).refusal()
    == `timing.ends: sensor "a" is listed twice`
  expect wired(`["a", "b"]`).refusal().starts_with("timing.ends[0]:")
}

// The sensors are "b.4", the row's three, and the one sensor of a row that's named "b.spare".
fn wired_rows(ends: Str) -> Source {
  with_row(wired(ends))
    .set("sensors.0.name", `"b.4"`)
    .with_sensor(2, `{"name": "b.spare", "face": "top", "efficiency": 1}`)
    .set("sensors.2.row", `{"count": 1, "along": "x", "pitch_mm": 1}`)
}

test "a row's name wires all of its sensors, and none that's only named like them" {
  expect wired_rows(`[["b"]]`).readout().wiring.end_of == [none, 0, 0, 0, none]
  expect wired_rows(`[["b.spare", "b.4"], ["b"]]`).readout().wiring.end_of == [0, 1, 1, 1, 0]
}

test "a row's sensors can be wired by their own names" {
  expect wired_rows(`[["b.3", "b.spare.1"], ["b.1"]]`).readout().wiring.end_of
    == [none, 1, none, 0, 0]
  expect wired_rows(`[["b.5"]]`).refusal() == `timing.ends: there's no sensor named "b.5"`
}

test "a row's sensor can't be listed twice, by either of its names" {
  (ends, name) = each(
    (`[["b"], ["b"]]`, "b.1"),
    (`[["b", "b"]]`, "b.1"),
    (`[["b"], ["b.2"]]`, "b.2"),
    (`[["b.3"], ["b"]]`, "b.3"),
    (`[["b", "b.2"]]`, "b.2"),
    (`[["b.spare.1", "b.spare"]]`, "b.spare.1"),
  )
  expect wired_rows(ends).refusal() == "timing.ends: sensor \"{name}\" is listed twice"
}

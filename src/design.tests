import ./detector { Covering }

const sample = `
  {
    "bar": {"length_mm": 500, "width_mm": 50, "thickness_mm": 12.7},
    "plastic": {"absorption_length_mm": 2000},
    "finish": {"surface": "polished", "wrap": "foil"},
    "faces": {"right": {"surface": "cast", "roughness_deg": 3, "wrap": "ptfe", "reflectivity": 0.5}},
    "sensors": [
      {"name": "a", "face": "left", "y_mm": [0, 25], "efficiency": 0.25},
      {"name": "b", "face": "left", "y_mm": [25, 31], "z_mm": [2, 8], "efficiency": 0.4}
    ],
    "target": {"photons_per_event": 20000, "threshold_photoelectrons": 10, "detected_percent": 99}
  }
  `

test "what a design leaves out is filled in" {
  detector = read(sample).detector
  expect detector.plastic
    == Plastic { absorption_length_mm: 2000, refractive_index: 1.58, decay_time_ns: 2.1 }
  expect detector.layout.sensors.map(sensor => sensor.patch) == [
    Patch { face: :left, u: span([0, 25]), v: span([0, 12.7]) },
    Patch { face: :left, u: span([25, 31]), v: span([2, 8]) },
  ]
  expect detector.layout.sensors.map(sensor => sensor.coupling_index) == [1.465, 1.465]
}

test "what a design gives is kept" {
  source = sample
    .replace("2000}", `2000, "refractive_index": 1.49, "decay_time_ns": 0.7}`)
    .replace("0.4}", `0.4, "coupling_index": 1}`)
  Design { detector, target, .. } = read(source)
  expect detector.layout.bar == Bar { length_mm: 500, width_mm: 50, thickness_mm: 12.7 }
  expect detector.plastic
    == Plastic { absorption_length_mm: 2000, refractive_index: 1.49, decay_time_ns: 0.7 }
  expect detector.layout.sensors.map(each_one => (each_one.efficiency, each_one.coupling_index))
    == [(0.25, 1.465), (0.4, 1.0)]
  expect target
    == Target { photons_per_event: 20_000, threshold_photoelectrons: 10, detected_percent: 99.0 }
}

fn preset(surface: Str, wrap: Str) -> Finish {
  read(sample.replace("polished", surface).replace("foil", wrap)).detector.finishes[0]
}

test "each surface is as rough as README.md says" {
  listed = [("cast", 0.2), ("polished", 1.3), ("sanded", 6.0), ("ground", 12.0)]
  expect listed.size == Surface.all.size
  for (surface, degrees) in listed { expect preset(surface, "foil").roughness_deg == degrees }
}

test "each wrap acts and reflects as README.md says" {
  listed: List<(Str, Covering, Fraction)> = [
    ("bare", :nothing, 0.0),
    ("foil", :shiny_sheet, 0.85),
    ("mirror_film", :shiny_sheet, 0.98),
    ("black_paper", :matte_sheet, 0.05),
    ("white_paper", :matte_sheet, 0.9),
    ("ptfe", :matte_sheet, 0.98),
    ("black_paint", :paint, 0.02),
    ("white_paint", :paint, 0.95),
  ]
  expect listed.size == Wrap.all.size
  for (wrap, covering, reflectivity) in listed {
    expect preset("cast", wrap) == Finish { roughness_deg: 0.2, covering, reflectivity }
  }
}

test "a face may have a finish of its own" {
  foil = Finish { roughness_deg: 1.3, covering: :shiny_sheet, reflectivity: 0.85 }
  own = Finish { roughness_deg: 3.0, covering: :matte_sheet, reflectivity: 0.5 }
  expect read(sample).detector.finishes == [foil, own, foil, foil, foil, foil]
}

test "a sensor with no edges fills its face" {
  patch = read(sample.replace(`"left", "y_mm": [0, 25]`, `"top"`)).detector.layout.sensors[0].patch
  expect patch == Patch { face: :top, u: span([0, 500]), v: span([0, 50]) }
}

test "a face's own finish goes to that face alone" {
  face = each(Face.all)
  finishes = read(sample.replace("right", face.name)).detector.finishes
  expect Face.all.filter(other => finishes[Int(other)].covering is :matte_sheet) == [face]
}

fn refusal(original: Str, replacement: Str) -> Text {
  _ = read(sample.replace(original, replacement)) catch e { return e.reason }
  "accepted"
}

test "misplaced sensors are refused" {
  end = "the left face, where y is 0 to 50 mm and z is 0 to 12.7 mm"
  expect refusal("[25, 31]", "[24.999, 31]") == `sensors "a" and "b" overlap on the left face`
  expect refusal("[2, 8]", each("[2, 12.701]", "[-1, 8]")) == "sensor \"b\" overhangs {end}"
  expect refusal("z_mm", "x_mm") == "sensor \"b\" can't have x_mm on {end}"
  expect refusal(`"b"`, `"a"`) == `two sensors are named "a"`
}

test "a damaged design is read or refused, and never panics" (position: u16, new_byte: u8?) {
  var source = copy sample.bytes
  index = Int(position) % source.size
  if new_byte is some(byte) { source[index] = byte } else { source.truncate(index) }
  _ = read(source.utf8_lossy()) catch e { expect not e.reason.is_empty() }
}

test "a refusal names the value that's wrong" {
  expect refusal("[2, 8]", "[8, 8]") == "sensors[1].z_mm: must be [from, to], with from below to"
  expect refusal("12.7", each("0", "-1")) == "bar.thickness_mm: must be above 0"
  expect refusal("12.7", "12.7001")
    == "bar.thickness_mm: must have at most 3 digits after the point"
  expect refusal("0.4", each("40", `"NaN"`)) == "sensors[1].efficiency: must be from 0 to 1"
  expect refusal(`, "efficiency": 0.4`, "") == "sensors[1].efficiency: is needed"
  expect refusal("99", each("0", "100")) == "target.detected_percent: must be above 0 and below 100"
  expect refusal("ptfe", "bare") == "faces.right: a bare face has no reflectivity"
  expect refusal("foil", "tin").starts_with("finish.wrap: must be bare, black_paper,")
  expect refusal("right", "rear").starts_with(`"rear" isn't one of the faces`)
  expect refusal("reflectivity", "reflectance").starts_with("faces.right.reflectance:")
  expect refusal(`"finish":`, `"finish"`).contains("syntax error at line 4")
}

test "a value is accepted up to its limit, and refused past it" {
  (original, template, accepted, refused) = each(
    (`"roughness_deg": 3`, `"roughness_deg": #`, ["0", "45"], ["-0.001", "45.001"]),
    ("0.5", "#", ["0", "1"], ["-0.001", "1.001"]),
    ("0.4", `0.4, "coupling_index": #`, ["1", "10"], ["0.999", "10.001"]),
    ("2000}", `2000, "refractive_index": #}`, ["1", "10"], ["0.999", "10.001"]),
    ("2000}", `2000, "decay_time_ns": #}`, ["0", "1000"], ["-0.001", "-1"]),
    ("99", "#", ["0.001", "99.999"], ["0", "100"]),
    ("20000", "#", ["1", "1000000000"], ["0", "1000000001"]),
    (": 10,", ": #,", ["1", "1000000000"], ["0", "1000000001"]),
  )
  for value in accepted {
    expect refusal(original, template.replace("#", value)) == "accepted"
  }

  for value in refused {
    expect refusal(original, template.replace("#", value)) != "accepted"
  }
}

test "a design needs a sensor, and each sensor a name" {
  sensors = sample.lines().filter(line => line.contains("efficiency")).join("\n")
  expect refusal(sensors, "") == "sensors: must list at least one sensor"
  expect refusal(`"b"`, `" "`) == "sensors[1].name: can't be blank"
}

test "a face can't be given two finishes" {
  second = `"faces": {"right": {"surface": "cast", "wrap": "bare"}, `
  expect refusal(`"faces": {`, second) != "accepted"
}

test "on every face, a sensor's edges are read along the axes that they name" {
  (face, first, second, width, height) = each(
    (Face.left, "y", "z", "50", "12.7"),
    (Face.right, "y", "z", "50", "12.7"),
    (Face.front, "x", "z", "500", "12.7"),
    (Face.back, "x", "z", "500", "12.7"),
    (Face.bottom, "x", "y", "500", "50"),
    (Face.top, "x", "y", "500", "50"),
  )
  place = `"face": "left", "y_mm": [25, 31], "z_mm": [2, 8]`
  moved = "\"face\": \"{face.name}\", \"{first}_mm\": [25, 31], \"{second}_mm\": [2, 8]"
  expect read(sample.replace(place, moved)).detector.layout.sensors[1].patch
    == Patch { face, u: span([25, 31]), v: span([2, 8]) }
  expect refusal(place, moved.replace("31", "501"))
    == "sensor \"b\" overhangs the {face.name} face,"
      + " where {first} is 0 to {width} mm and {second} is 0 to {height} mm"
}

const sample_timing =
  `{"ends": [["b"], ["a"]], "trigger_photoelectrons": 7, "resolution_ns": 0.15, "jitter_ns": 0.05}`

fn timed(timing: Str) -> Text {
  sample.replace(`"target"`, "\"timing\": {timing}, \"target\"")
}

fn readout_with(original: Str, replacement: Str) -> Readout {
  read(timed(sample_timing.replace(original, replacement))).timing else panic("it has timing")
}

fn timing_refusal(original: Str, replacement: Str) -> Text {
  _ = readout_with(original, replacement) catch e { return e.reason }
  "accepted"
}

test "timing is optional, and so is its jitter" {
  expect read(sample).timing is none
  given = readout_with("7", "8")
  expect given.trigger_photoelectrons == 8 and given.resolution_ns == 0.15
  expect given.jitter_ns == 0.05
  expect readout_with(`, "jitter_ns": 0.05`, "").jitter_ns == 0
}

test "each sensor is wired to the end that lists it" {
  cases: List<(Str, Size, List<Int?>)> = [
    (`["b"], ["a"]`, 2, [1, 0]),
    (`["b", "a"]`, 1, [0, 0]),
    (`["b"]`, 1, [none, 0]),
  ]
  for (ends, end_count, end_of) in cases {
    wiring = readout_with(`["b"], ["a"]`, ends).wiring
    expect wiring.end_count == end_count and wiring.end_of == end_of
  }
}

test "ends that can't be wired are refused" {
  ends = `["b"], ["a"]`
  expect timing_refusal(ends, each("", `["a"], ["b"], ["c"]`))
    == "timing.ends: must list one or two ends"
  expect timing_refusal(ends, `["a"], []`) == "timing.ends[1]: must list at least one sensor"
  expect timing_refusal(ends, `["a"], ["B"]`) == `timing.ends: there's no sensor named "B"`
  expect timing_refusal(ends, each(`["a", "a"]`, `["a"], ["b", "a"]`, `["a", "b", "a"]`))
    == `timing.ends: sensor "a" is listed twice`
  expect timing_refusal(ends, `"a", "b"`).starts_with("timing.ends[0]:")
}

test "a timing value is accepted up to its limit, and refused past it" {
  (original, field, accepted, refused) = each(
    ("7", "trigger_photoelectrons", ["1", "1000000000"], ["0", "1000000001", "1.5"]),
    ("0.15", "resolution_ns", ["0.001", "1000000"], ["0", "-0.1", "0.1501"]),
    ("0.05", "jitter_ns", ["0", "1000000.001"], ["-0.001", "0.0501", "null"]),
  )
  for value in accepted { expect timing_refusal(original, value) == "accepted" }
  for value in refused {
    expect timing_refusal(original, value).starts_with("timing.{field}:")
  }
}

test "timing that's null, incomplete or misspelled is refused" {
  expect timing_refusal(sample_timing, "null") == "timing: can't be null"
  expect timing_refusal(`, "resolution_ns": 0.15`, "") == "timing.resolution_ns: is needed"
  expect timing_refusal("jitter_ns", "jitter").starts_with("timing.jitter:")
}

const sample_row = `{"count": 3, "along": "y", "pitch_mm": 9.5}`

// Sensor "b" becomes a row, which ends at the very edge of its face.
fn with_row(source: Str) -> Text { source.replace("0.4}", "0.4, \"row\": {sample_row}}") }

fn row_refusal(original: Str, replacement: Str) -> Text {
  _ = read(with_row(sample).replace(original, replacement)) catch e { return e.reason }
  "accepted"
}

// Adds a small entry on the top face, and tries it both before and after the others.
fn extra_refusal(name: Str, is_row: Bool) -> Text {
  var fields = "\"name\": \"{name}\", " + `"face": "top", "y_mm": [0, 1], "efficiency": 1`
  if is_row { fields += ", \"row\": {sample_row}" }
  (original, replacement) =
    each((`"sensors": [`, `"sensors": [{` + fields + "},"), ("9.5}}", "9.5}}, \{" + fields + "}"))
  row_refusal(original, replacement)
}

test "a row's sensors take its entry's place, in order" {
  source = with_row(sample).replace("9.5}}", `9.5}}, {"name": "c", "face": "top", "efficiency": 1}`)
  sensors = read(source).detector.layout.sensors
  expect sensors.map(sensor => sensor.name) == ["a", "b.1", "b.2", "b.3", "c"]
  expect sensors[3].patch == Patch { face: :left, u: span([44, 50]), v: span([2, 8]) }
}

test "a row's value is accepted up to its limit, and refused past it" {
  longest = `"top", "x_mm": [0, 0.001], "efficiency": 1, "row": `
    + `{"count": 100, "along": "x", "pitch_mm": 0.001}`
  (original, field, accepted, refused) = each(
    ("100", "count", ["1", "100"], ["0", "101", "-1", "1.5", "null", `"6"`]),
    ("0.001}", "pitch_mm", ["0.001}", "5.05}"], ["0}", "-1}", "1.0001}", "1e30}", "null}"]),
    (`"x",`, "along", [`"x",`], [`"w",`, `"X",`, `"",`, "0,", "null,"]),
  )
  entry = `"left", "y_mm": [0, 25], "efficiency": 0.25`
  for value in accepted {
    expect refusal(entry, longest.replace(original, value)) == "accepted"
  }

  for value in refused {
    expect refusal(entry, longest.replace(original, value)).starts_with("sensors[0].row.{field}:")
  }
}

test "a row that's null, incomplete or misspelled is refused" {
  expect row_refusal(sample_row, "null") == `sensor "b": row can't be null`
  expect row_refusal(sample_row, each("3", `[3, "y", 9.5]`)).starts_with("sensors[1].row:")
  expect row_refusal(`"count": 3, `, "") == "sensors[1].row.count: is needed"
  expect row_refusal(`"along": "y", `, "") == "sensors[1].row.along: is needed"
  expect row_refusal(`, "pitch_mm": 9.5`, "") == "sensors[1].row.pitch_mm: is needed"
  expect row_refusal("9.5", `9.5, "gap_mm": 1`).starts_with("sensors[1].row.gap_mm:")
}

test "a row can't run out of its face's plane, even if it's a row of one" {
  (face, along, choices) = each(
    ("left", "x", "y or z"),
    ("right", "x", "y or z"),
    ("front", "y", "x or z"),
    ("back", "y", "x or z"),
    ("bottom", "z", "x or y"),
    ("top", "z", "x or y"),
  )
  row = "\{\"count\": {each(1, 2)}, \"along\": \"{along}\", \"pitch_mm\": 1}"
  expect refusal(`"left", "y_mm": [0, 25]`, "\"{face}\", \"row\": {row}")
    == "sensor \"a\": row.along must be {choices} on the {face} face"
}

test "a row's sensors may touch, but not overlap or overhang" {
  end = "the left face, where y is 0 to 50 mm and z is 0 to 12.7 mm"
  expect row_refusal("9.5", each("6", "9.5")) == "accepted"
  expect row_refusal("9.5", "5.999") == `sensors "b.1" and "b.2" overlap on the left face`
  expect row_refusal("[0, 25]", "[49, 50]") == `sensors "a" and "b.3" overlap on the left face`
  expect row_refusal("9.5", each("9.501", "9000000000000000")) == "sensor \"b.3\" overhangs {end}"
  expect row_refusal("9.5", "9223372036854775.807") == "sensor \"b.2\" overhangs {end}"
}

test "a row's name can't be another row's or any sensor's, whichever comes first" {
  (name, is_row) = each(("b", true), ("b", false), ("a", true), ("b.2", true))
  expect extra_refusal(name, is_row)
    == "row \"{name}\" has the same name as another row or a sensor"
}

test "a lone sensor can't have the name of a row's sensor, but may have one like it" {
  expect extra_refusal("b.3", false) == `two sensors are named "b.3"`
  expect extra_refusal(each("b.0", "b.4", "b.01", "a.1"), each(false, true)) == "accepted"
}

// The sensors are "b.4", the row's three, and the one sensor of a row that's named "b.spare".
fn row_wiring(ends: Str) -> List<Int?> {
  spare = `{"name": "b.spare", "face": "top", "efficiency": 1,`
    + ` "row": {"count": 1, "along": "x", "pitch_mm": 1}}`
  source = with_row(timed(sample_timing.replace(`["b"], ["a"]`, ends)))
    .replace(`"a"`, `"b.4"`)
    .replace("9.5}}", "9.5}}, {spare}")
  (read(source).timing else panic("it has timing")).wiring.end_of
}

fn wiring_refusal(ends: Str) -> Text {
  _ = row_wiring(ends) catch e { return e.reason }
  "accepted"
}

test "a row's name wires all of its sensors, and none that's only named like them" {
  expect row_wiring(`["b"]`) == [none, 0, 0, 0, none]
  expect row_wiring(`["b.spare", "b.4"], ["b"]`) == [0, 1, 1, 1, 0]
}

test "a row's sensors can be wired by their own names" {
  expect row_wiring(`["b.3", "b.spare.1"], ["b.1"]`) == [none, 1, none, 0, 0]
  expect wiring_refusal(`["b.5"]`) == `timing.ends: there's no sensor named "b.5"`
}

test "a row's sensor can't be listed twice, by either of its names" {
  (ends, name) = each(
    (`["b"], ["b"]`, "b.1"),
    (`["b", "b"]`, "b.1"),
    (`["b"], ["b.2"]`, "b.2"),
    (`["b.3"], ["b"]`, "b.3"),
    (`["b", "b.2"]`, "b.2"),
    (`["b.spare.1", "b.spare"]`, "b.spare.1"),
  )
  expect wiring_refusal(ends) == "timing.ends: sensor \"{name}\" is listed twice"
}

const sample = `
  {
    "bar": {"length_mm": 500, "width_mm": 50, "thickness_mm": 12.7},
    "plastic": {"absorption_length_mm": 2000},
    "finish": {"surface": "polished", "wrap": "foil"},
    "faces": {"right": {"surface": "cast", "roughness_deg": 3, "wrap": "ptfe", "reflectivity": 0.5}},
    "sensors": [
      {"name": "a", "face": "left", "y_mm": [0, 25], "efficiency": 0.25},
      {"name": "b", "face": "left", "y_mm": [25, 31], "z_mm": [2, 8], "efficiency": 0.4}
    ],
    "target": {"photons_per_event": 20000, "threshold_photoelectrons": 10, "detected_percent": 99}
  }
  `

test "what a design leaves out is filled in" {
  detector = read(sample).detector
  expect detector.plastic
    == Plastic { absorption_length_mm: 2000, refractive_index: 1.58, decay_time_ns: 2.1 }
  expect detector.layout.sensors.map(sensor => sensor.patch) == [
    Patch { face: :left, u: span([0, 25]), v: span([0, 12.7]) },
    Patch { face: :left, u: span([25, 31]), v: span([2, 8]) },
  ]
}

test "a face may have a finish of its own" {
  foil = Finish { roughness_deg: 1.3, covering: :shiny_sheet, reflectivity: 0.85 }
  own = Finish { roughness_deg: 3.0, covering: :matte_sheet, reflectivity: 0.5 }
  expect read(sample).detector.finishes == [foil, own, foil, foil, foil, foil]
}

fn refusal(original: Str, replacement: Str) -> Text {
  _ = read(sample.replace(original, replacement)) catch e { return e.reason }
  "accepted"
}

test "misplaced sensors are refused" {
  end = "the left face, where y is 0 to 50 mm and z is 0 to 12.7 mm"
  expect refusal("[25, 31]", "[24.999, 31]") == `sensors "a" and "b" overlap on the left face`
  expect refusal("[2, 8]", each("[2, 12.701]", "[-1, 8]")) == "sensor \"b\" overhangs {end}"
  expect refusal("z_mm", "x_mm") == "sensor \"b\" can't have x_mm on {end}"
  expect refusal(`"b"`, `"a"`) == `two sensors are named "a"`
}

test "a damaged design is read or refused, and never panics" (position: u16, new_byte: u8?) {
  var source = copy sample.bytes
  index = Int(position) % source.size
  if new_byte is some(byte) { source[index] = byte } else { source.truncate(index) }
  _ = read(source.utf8_lossy()) catch e { expect not e.reason.is_empty() }
}

test "a refusal names the value that's wrong" {
  expect refusal("[2, 8]", "[8, 8]") == "sensors[1].z_mm: must be [from, to], with from below to"
  expect refusal("12.7", each("0", "-1")) == "bar.thickness_mm: must be above 0"
  expect refusal("12.7", "12.7001")
    == "bar.thickness_mm: must have at most 3 digits after the point"
  expect refusal("0.4", each("40", `"NaN"`)) == "sensors[1].efficiency: must be from 0 to 1"
  expect refusal(`, "efficiency": 0.4`, "") == "sensors[1].efficiency: is needed"
  expect refusal("99", each("0", "100")) == "target.detected_percent: must be above 0 and below 100"
  expect refusal("ptfe", "bare") == "faces.right: a bare face has no reflectivity"
  expect refusal("foil", "tin").starts_with("finish.wrap: must be bare, black_paper,")
  expect refusal("right", "rear").starts_with(`"rear" isn't one of the faces`)
  expect refusal("reflectivity", "reflectance").starts_with("faces.right.reflectance:")
  expect refusal(`"finish":`, `"finish"`).contains("syntax error at line 4")
}

import ./design
import ./geometry { Face }

// A clear cube that's covered in sensors, so a tenth of the photons from any position are detected.
// It meets its target by this margin in percent, or misses it if the margin is negative.
fn even_cube(margin: F64) -> Design {
  sensor = `{"name": "FACE", "face": "FACE", "efficiency": 0.1, "coupling_index": 1.58}`
  template = `
    {
      "bar": {"length_mm": 10, "width_mm": 10, "thickness_mm": 10},
      "plastic": {"absorption_length_mm": 1000000000000},
      "finish": {"surface": "polished", "wrap": "bare"},
      "sensors": [SENSORS],
      "target": {"photons_per_event": 20, "threshold_photoelectrons": 1, "detected_percent": GOAL}
    }
    `
  sensors = Face.all.map(face => sensor.replace("FACE", face.name)).join(",")

  // An event makes 2 photoelectrons on average, and is only missed if it makes none.
  percent_seen = 100.0 * (1.0 - (-2.0).exp())
  design.read(template.replace("SENSORS", sensors).replace("GOAL", "{percent_seen - margin}"))
}

test "on any grid, at most 1 seed in 20 gives the wrong verdict with no warning" {
  (along, across) = each((1, 1), (4, 2), (20, 3))
  should_pass = each(true, false)
  cube = even_cube(if should_pass { 0.001 } else { -0.001 })
  var misleading = 0
  for seed in 0..100 {
    study = Study.run(cube, Plan { photons: 300, along, across, seed })
    misleading += Int(study.verdict.passes != should_pass and study.doubts().is_empty())
  }

  expect misleading <= 5
}

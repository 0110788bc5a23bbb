// These designs are simple enough that their true verdicts are known.
import ./design
import ./detector { Nanoseconds }
import ./geometry { Face }
import ./ranking
import ./readout { Resolution, Wiring }
import ./warnings

// A clear, smooth, bare bar with a sensor all over each of `faces`. `share` is the true chance that
// a photon from its dimmest position is detected.
data KnownBar { length_mm: Int, faces: List<Face>, efficiency: F64, share: F64 }

// Gives the bar a target that it only just meets, or only just misses.
fn KnownBar.borderline(self, should_pass: Bool) -> Design {
  sensor = `{"name": "FACE", "face": "FACE", "efficiency": EFFICIENCY, "coupling_index": 1.5}`
  template = `
    {
      "bar": {"length_mm": LENGTH, "width_mm": 10, "thickness_mm": 10},
      "plastic": {"absorption_length_mm": 1000000000000, "refractive_index": 1.5},
      "finish": {"surface": "cast", "roughness_deg": 0, "wrap": "bare"},
      "sensors": [SENSORS],
      "target": {"photons_per_event": 20, "threshold_photoelectrons": 1, "detected_percent": GOAL}
    }
    `

  // An event is only missed if it makes no photoelectron.
  needed_signal = 20.0 * @share * if should_pass { 0.99999 } else { 1.00001 }
  design.read(
    template
      .replace("LENGTH", "{@length_mm}")
      .replace("SENSORS", @faces.map(face => sensor.replace("FACE", face.name)).join(","))
      .replace("EFFICIENCY", "{@efficiency}")
      .replace("GOAL", "{100.0 * (1.0 - (-needed_signal).exp())}")
  )
}

// How many seeds of 100 give the wrong verdict with no warning about that verdict.
fn KnownBar.misleading_seeds(self, should_pass: Bool, plan: Plan) -> Int {
  borderline = @borderline(should_pass)
  var misleading = 0
  for seed in 0..100 {
    study = Study.run(borderline, Plan { ..plan, seed })
    is_warned = warnings.of(study).any(warning => warning is :close_call | :shortfall_at_limit)
    misleading += Int(study.verdict.passes != should_pass and not is_warned)
  }

  misleading
}

test "on any grid, at most 1 seed in 20 gives the wrong verdict with no warning" {
  (along, across) = each((1, 1), (4, 2), (20, 3))
  cube = KnownBar { length_mm: 10, faces: Face.all, efficiency: 0.1, share: 0.1 }
  expect cube.misleading_seeds(each(true, false), Plan { photons: 300, along, across }) <= 5
}

test "at any bounce limit, at most 1 seed in 20 gives the wrong verdict with no warning" {
  // From its middle, a rod guides all the light that's outside the escape cones of its four sides.
  rod = KnownBar { length_mm: 200, faces: [:left, :right], efficiency: 1.0, share: 0.490712 }
  plan = Plan {
    photons: 300,
    along: 1,
    across: each(1, 8),
    bounce_limit: each(1, 10, 30, 100, 10_000),
  }

  expect rod.misleading_seeds(each(true, false), plan) <= 5
}

// A cube whose one end detects every photon, at the time of the plastic's decay.
fn timed_cube(trigger_photoelectrons: Int, resolution_ns: Resolution) -> Design {
  cube = KnownBar { length_mm: 10, faces: Face.all, efficiency: 1.0, share: 0.1 }.borderline(true)
  wiring = Wiring(cube.detector.layout.sensors, [Face.all.map(face => "{face.name}")])
  Design { ..cube, timing: Readout { wiring, trigger_photoelectrons, resolution_ns, jitter_ns: 0 } }
}

// How many seeds of 100 give the wrong verdict with no warning, if the target is 2% from the truth.
fn mistimed_seeds(trigger: Int, should_pass: Bool, plan: Plan) -> Int {
  long_run = Study.run(timed_cube(trigger, 1), Plan { photons: 200_000, along: 1, across: 1 })
  truth = long_run.timings[0].resolution_ns() else panic("the cube has a resolution")
  target = Nanoseconds.from_float(truth * if should_pass { 1.02 } else { 0.98 }, :half_even)
    else panic("a resolution is small")

  var misleading = 0
  for seed in 0..100 {
    study = Study.run(timed_cube(trigger, target), Plan { ..plan, seed })
    misleading += Int(study.verdict.passes != should_pass and warnings.of(study).is_empty())
  }

  misleading
}

test "on a few slices, at most 1 seed in 20 gives the wrong verdict on timing with no warning" {
  // These launch just enough photons for the figures not to be rough.
  (along, across, photons) = each((1, 1, 600), (1, 3, 200), (4, 3, 200))
  expect mistimed_seeds(each(1, 5), each(true, false), Plan { photons, along, across }) <= 5
}

// A cube that truly gives 10 photoelectrons everywhere, which is far more than its target needs.
fn even_cube(photons_per_event: Int) -> Design {
  efficiency = 10.0 / F64(photons_per_event)
  Design {
    detector: KnownBar { length_mm: 10, faces: Face.all, efficiency, share: efficiency }.borderline(
      true
    ).detector,
    target: Target { photons_per_event, threshold_photoelectrons: 1, detected_percent: 1.0 },
  }
}

test "on any grid, at most 1 seed in 20 parts two designs that are truly equal" {
  (along, across) = each((1, 1), (4, 2), (20, 3))
  (one, other) = (even_cube(100), even_cube(each(20, 100, 400)))
  var parted = 0
  for seed in 0..100 {
    // Different seeds stand for designs that are too unlike to share their luck.
    plan = Plan { photons: 600, along, across, seed }
    rival = Study.run(other, Plan { ..plan, seed: seed + 100 })
    parted += Int(not ranking.are_too_close(Study.run(one, plan), rival))
  }

  expect parted <= 5
}

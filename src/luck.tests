// These tests count how often luck misleads the builder, on designs whose true answers are known.
import ./design { Design }
import ./detection { Target }
import ./detector { Nanoseconds, Plastic }
import ./geometry { Bar }
import ./plan { Plan }
import ./ranking
import ./study { Study }
import ./testing/drafts { Draft, FinishDraft, SensorDraft, cube, target, whole_cube }
import ./warnings

// The target that a bar only just meets, or only just misses. `share` is the true chance that a
// photon from its dimmest position is detected.
fn borderline(share: F64, should_pass: Bool) -> Target {
  // An event is only missed if it makes no photoelectron.
  needed_signal = 20.0 * share * if should_pass { 0.99999 } else { 1.00001 }
  target(photons_per_event: 20, threshold: 1, percent: 100.0 * (1.0 - (-needed_signal).exp()))
}

// How many seeds of 100 give the wrong verdict with no warning about that verdict.
fn misleading_seeds(draft: Draft, should_pass: Bool, plan: Plan) -> Int {
  design = draft.design()
  var misleading = 0
  for seed in 0..100 {
    study = Study.run(design, Plan { ..plan, seed })
    is_warned = warnings.of(study).any(warning => warning is :close_call | :shortfall_at_limit)
    misleading += Int(study.verdict.passes != should_pass and not is_warned)
  }

  misleading
}

test "on any grid, at most 1 seed in 20 gives the wrong verdict with no warning" {
  (along, across) = each((1, 1), (4, 2), (20, 3))
  should_pass = each(true, false)
  draft = cube(borderline(0.1, should_pass), efficiency: 0.1)
  expect misleading_seeds(draft, should_pass, Plan { photons: 300, along, across }) <= 5
}

test "at any bounce limit, at most 1 seed in 20 gives the wrong verdict with no warning" {
  // From its middle, a rod guides all the light that's outside the escape cones of its four sides.
  should_pass = each(true, false)
  rod = Draft {
    bar: Bar { length_mm: 200, width_mm: 10, thickness_mm: 10 },
    plastic: Plastic { absorption_length_mm: 1_000_000_000_000, refractive_index: 1.5 },
    finish: FinishDraft { surface: :cast, wrap: :bare, roughness_deg: 0.0 },
    sensors: [
      SensorDraft { name: "near", face: :left, efficiency: 1.0, coupling_index: 1.5 },
      SensorDraft { name: "far", face: :right, efficiency: 1.0, coupling_index: 1.5 },
    ],
    target: borderline(0.490712, should_pass),
  }

  plan = Plan {
    photons: 300,
    along: 1,
    across: each(1, 8),
    bounce_limit: each(1, 10, 30, 100, 10_000),
  }

  expect misleading_seeds(rod, should_pass, plan) <= 5
}

// A cube whose one end detects every photon, at the time of the plastic's decay.
fn timed_cube(trigger: Int, resolution_ns: Nanoseconds) -> Design {
  cube(borderline(0.1, should_pass: true)).timed(whole_cube, trigger, resolution_ns).design()
}

// How many seeds of 100 give the wrong verdict with no warning, if the target is 2% from the truth.
fn mistimed_seeds(trigger: Int, should_pass: Bool, plan: Plan) -> Int {
  long_run = Study.run(timed_cube(trigger, 1), Plan { photons: 200_000, along: 1, across: 1 })
  truth = long_run.verdict.timing?.worst_resolution() else panic("the cube has a resolution")
  resolution_ns = Nanoseconds.from_float(truth * if should_pass { 1.02 } else { 0.98 }, :half_even)
    else panic("a resolution is small")

  design = timed_cube(trigger, resolution_ns)
  var misleading = 0
  for seed in 0..100 {
    study = Study.run(design, Plan { ..plan, seed })
    misleading += Int(study.verdict.passes != should_pass and warnings.of(study).is_empty())
  }

  misleading
}

test "on a few slices, at most 1 seed in 20 gives the wrong verdict on timing with no warning" {
  // These launch just enough photons for the figures not to be rough.
  (along, across, photons) = each((1, 1, 600), (1, 3, 200), (4, 3, 200))
  expect mistimed_seeds(each(1, 5), each(true, false), Plan { photons, along, across }) <= 5
}

// A cube that truly gives 10 photoelectrons everywhere, which is far more than its target needs.
fn even_cube(photons_per_event: Int) -> Design {
  efficiency = 10.0 / F64(photons_per_event)
  cube(target(photons_per_event, threshold: 1, percent: 1.0), efficiency).design()
}

test "on any grid, at most 1 seed in 20 parts two designs that are truly equal" {
  (along, across) = each((1, 1), (4, 2), (20, 3))
  (one, other) = (even_cube(100), even_cube(each(20, 100, 400)))
  var parted = 0
  for seed in 0..100 {
    // Different seeds stand for designs that are too unlike to share their luck.
    plan = Plan { photons: 600, along, across, seed }
    rival = Study.run(other, Plan { ..plan, seed: seed + 100 })
    parted += Int(not ranking.are_too_close(Study.run(one, plan), rival))
  }

  expect parted <= 5
}

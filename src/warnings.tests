// These tests draw designs and runs, and check which warnings both commands print for them.
import ./design { Design }
import ./detector { Nanoseconds, Plastic }
import ./geometry { Bar, Face }
import ./testing/printed
import ./ranking { Candidate }
import ./report
import ./testing/drafts { Draft, SensorDraft, both_ends, edges_mm, end_sensors, finish, target }
import ./testing/sizes { Dozen, Dozens, Few }
import ./verdict

// A report ends with its warnings, and a comparison has to give the same ones in the same order.
fn printed_warnings(study: Study) -> List<Text> {
  verdict = if study.verdict.passes { "PASS" } else { "FAIL" }
  lines = printed.section(report.full(study), verdict).filter(line => line.contains("Raise --"))
  compared = report.comparison([Candidate { name: "bar", study }], study.plan)
  expect printed.section(compared, "Designs")[2..] == lines.map(line => "bar: {line}")
  lines
}

// This needs a signal of 2.996, which is 300 photons of 10,000.
const modest_target = Target {
  photons_per_event: 100,
  threshold_photoelectrons: 1,
  detected_percent: 95.0,
}

test "a call is close near the target, or when there are too few photons to tell" {
  plan = Plan { photons: 10_000, along: 1, across: 1 }
  expect is_close_call(each(265, 300, 336), plan, modest_target)
  expect not is_close_call(each(0, 264, 337), plan, modest_target)
  expect is_close_call(each(0, 1), Plan { ..plan, photons: 1 }, modest_target)
}

test "among more positions, a larger shortfall is a close call, but not a larger surplus" {
  plan = Plan { photons: 10_000, along: 20, across: 3 }
  expect is_close_call(each(240, 336), plan, modest_target)
  expect not is_close_call(each(239, 337), plan, modest_target)
}

type Hundreds = Int where 1 <= it <= 2000

test "the exact chance of a wrong verdict that isn't a close call is under 1 in 40" (
  photons: Hundreds,
) {
  // The hardest design to judge is right at the target everywhere. Its counts are binomial.
  (along, across) = each((1, 1), (20, 3), (1000, 1000))
  plan = Plan { photons, along, across }
  share = 20.0.ln() / 100.0
  var chance = (1.0 - share).powi(photons), sure_failure = 0.0, sure_pass = 0.0
  for count in 0..=photons {
    if chance > 1e-30 and not is_close_call(count, plan, modest_target) {
      if verdict.judge([count], photons, modest_target).passes {
        sure_pass += chance
      } else {
        sure_failure += chance
      }
    }

    chance *= F64(photons - count) / F64(count + 1) * share / (1.0 - share)
  }

  expect sure_pass < 0.025 and F64(along * across) * sure_failure < 0.025
}

// A patch that starts and ends on a multiple of 5 mm, unless it's on an end, where it has no x.
data Placed { face: Face, start: Dozen, size: Dozen }
type Placings = List<Placed> where 1 <= it.size <= 6

fn Placed.edges(self) -> (Int, Int) {
  match @face {
    :left => (0, 0)
    :right => (120, 120)
    else => (5 * @start, 5 * (@start + @size))
  }
}

fn Placed.middle(self) -> F64 { F64(@edges().0 + @edges().1) / 2.0 }

// Each sensor has a lane of its own, so that none overlap.
fn Placed.sensor(self, lane: Int) -> SensorDraft {
  sensor = SensorDraft { name: "s{lane}", face: @face, efficiency: 1.0 }
  (x_mm, across) = (edges_mm(@edges().0, @edges().1), edges_mm(lane, lane + 1))
  match @face {
    :left | :right => SensorDraft { ..sensor, y_mm: across }
    :front | :back => SensorDraft { ..sensor, x_mm, z_mm: across }
    :bottom | :top => SensorDraft { ..sensor, x_mm, y_mm: across }
  }
}

// A position is only dim if none of its photons is detected. If it's timed, it always fails.
fn dotted_bar(placings: [Placed], is_timed: Bool) -> Design {
  draft = Draft {
    bar: Bar { length_mm: 120, width_mm: 6, thickness_mm: 6 },
    plastic: Plastic { absorption_length_mm: 2100 },
    finish: finish(:polished, :mirror_film),
    sensors: List.filled_by(placings.size, at => placings[at].sensor(at)),
    target: target(photons_per_event: 1, threshold: 1, percent: 0.1),
  }

  if is_timed {
    draft.timed([["s0"]], trigger: 99, resolution_ns: 1).design()
  } else {
    draft.design()
  }
}

const grid_warning = "The grid may miss dim spots between sensors. Raise --along to be sure."

test "a bar with no dim position is warned of any two sensors that the grid can't look between" (
  placings: Placings,
  is_timed: Bool,
  along: Dozen,
  across: Few,
  photons: Dozens,
) {
  study = Study.run(dotted_bar(placings, is_timed), Plan { photons, along, across })
  is_crowded = placings.any(one => placings.any(other => {
    one.face == other.face and 0.0 < one.middle() - other.middle() < 240.0 / F64(along)
  }))

  is_lit = study.survey.cells.all(cell => cell.detected() > 0)
  expect printed_warnings(study).has(grid_warning) == (is_lit and is_crowded)
}

// A short guide with a sensor all over each end. A high trigger leaves slices with no resolution.
fn timed_guide(trigger: Int, resolution_ns: F64) -> Design {
  guide = Draft {
    bar: Bar { length_mm: 120, width_mm: 20, thickness_mm: 10 },
    plastic: Plastic { absorption_length_mm: 200 },
    finish: finish(:polished, :bare),
    sensors: end_sensors(efficiency: 1.0),
    target: target(photons_per_event: 7, threshold: 1, percent: 5.0),
  }

  goal = Nanoseconds.from_float(resolution_ns, :half_even) else panic("a resolution is small")
  guide.timed(both_ends, trigger, goal).design()
}

const rough_warning = "The timing figures are rough. Raise --photons to be sure."

const timing_warning =
  "The resolution is within sampling error of its target. Raise --photons to be sure."

test "timing is called rough, or else close if the worst resolution is near its target" (
  trigger: Few,
  along: Few,
  across: Few,
  dozens: Dozens,
  seed: Int,
) {
  plan = Plan { photons: 12 * dozens, along, across, seed }
  reached = Study.run(timed_guide(trigger, 1.0), plan).timings.map(slice => slice.resolution_ns())
  worst = reached.filter_map(figure => figure).max() else 1.0
  error = 1.0 / (F64(plan.photons) / 7.0 * F64(across)).sqrt()

  // The targets are at the figure, and just within and beyond the margin on each side of it.
  for errors in [-1.05, -0.95, 0.0, 0.95, 1.05] {
    goal = max((worst / (1.0 + errors * error)).round_to(3), 0.001)
    expected: List<Text> = if plan.photons * across < 30 * 7 {
      [rough_warning]
    } else if not reached.has(none) and (worst - goal).abs() < goal * error {
      [timing_warning]
    } else {
      []
    }

    given = printed_warnings(Study.run(timed_guide(trigger, goal), plan))
    expect given.filter(line => line == rough_warning or line == timing_warning) == expected
  }
}

// A run of a dotted bar that may stop many of its photons, a few or none.
data HurriedRun {
  placings: Placings,
  is_timed: Bool,
  along: Few,
  across: Few,
  dozens: Dozens,
  bounces: Dozens,
  seed: Int,
}

fn HurriedRun.study(self) -> Study {
  Study.run(dotted_bar(@placings, @is_timed), Plan {
    photons: 12 * @dozens,
    along: @along,
    across: @across,
    bounce_limit: @bounces * @bounces,
    seed: @seed,
  })
}

test "with no word of the bounce limit, lifting it adds at most 1% to any signal" (
  run: HurriedRun,
) {
  hurried = run.study()
  if printed_warnings(hurried).any(line => line.ends_with("Raise --bounce-limit.")) { return }

  patient = Study.run(hurried.design, Plan { ..hurried.plan, bounce_limit: 1_000_000_000 })
  for at, cell in patient.survey.cells {
    expect 100 * cell.detected() <= 101 * hurried.survey.cells[at].detected()
  }
}

const luck_warning = "This is within sampling error of the target. Raise --photons to be sure."

const shortfall_warning =
  "The photons at the bounce limit could make up the shortfall. Raise --bounce-limit."

const limit_warning = "The bounce limit may have changed these figures. Raise --bounce-limit."

test "photons at the limit get one warning, if they're over 1% of any position's signal" (
  run: HurriedRun,
) {
  study = run.study()
  is_cut_short =
    study.survey.cells.any(cell => F64(cell.at_bounce_limit) > F64(cell.detected()) / 100.0)
  given = printed_warnings(study)
  expect given.has(limit_warning) == (is_cut_short and not given.has(shortfall_warning))
}

test "one photon at the limit is over 1% of 99 that are detected, but not of 100" {
  (photons, detected) = each((332, 99), (333, 100))
  study = Study.run(timed_guide(1, 1.0), Plan { photons, along: 1, across: 1, bounce_limit: 40 })
  expect study.dimmest().detected() == detected and study.dimmest().at_bounce_limit == 1
  expect printed_warnings(study).has(limit_warning) == (detected == 99)
}

test "warnings come in the order of light, the bounce limit, the grid and timing" (
  run: HurriedRun,
) {
  given = printed_warnings(run.study())
  order: List<Text> = [
    luck_warning,
    shortfall_warning,
    limit_warning,
    grid_warning,
    rough_warning,
    timing_warning,
  ]
  expect given == order.filter(line => given.has(line))
}

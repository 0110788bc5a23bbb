// These tests check which warnings a design gets, and that both commands print them.
import server/scenarios { CommandResult, run_command }
import ./comparison
import ./design { Design }
import ./detector { Nanoseconds, Plastic }
import ./geometry { Bar, Face }
import ./main { with_tool, write_design }
import ./ranking { Candidate }
import ./report
import ./testing/drafts {
  Draft, RowDraft, SensorDraft, both_ends, cube, edges_mm, end_sensors, finish, ideal, leaky,
  lopsided, target,
}
import ./testing/fates { count_of, hits }
import ./testing/printed { section }
import ./testing/sizes { Dozen, Dozens, Few }
import ./testing/small_runs { SmallRun, darkest }
import ./testing/words {
  grid_warning, limit_warning, luck_warning, resolution_warning, rough_warning, shortfall_warning,
}
import ./verdict

// A report ends with its warnings, and a comparison has to give the same ones in the same order.
fn printed_warnings(study: Study) -> List<Text> {
  verdict = if study.verdict.passes { "PASS" } else { "FAIL" }
  lines = section(report.text(study), verdict).filter(line => line.contains("Raise --"))
  compared = comparison.text([Candidate { name: "bar", study }], study.plan)
  expect section(compared, "Designs")[2..] == lines.map(line => "bar: {line}")
  lines
}

// A patch that starts and ends on a multiple of 5 mm, unless it's on an end, where it has no x.
data Placed { face: Face, start: Dozen, size: Dozen }
type Placings = List<Placed> where 1 <= it.size <= 6

fn Placed.edges(self) -> (Int, Int) {
  match @face {
    :left => (0, 0)
    :right => (120, 120)
    else => (5 * @start, 5 * (@start + @size))
  }
}

fn Placed.middle(self) -> F64 { F64(@edges().0 + @edges().1) / 2.0 }

// Each sensor has a lane of its own, so that none overlap.
fn Placed.sensor(self, lane: Int) -> SensorDraft {
  sensor = SensorDraft { name: "s{lane}", face: @face, efficiency: 1.0 }
  (x_mm, across) = (edges_mm(@edges().0, @edges().1), edges_mm(lane, lane + 1))
  match @face {
    :left | :right => SensorDraft { ..sensor, y_mm: across }
    :front | :back => SensorDraft { ..sensor, x_mm, z_mm: across }
    :bottom | :top => SensorDraft { ..sensor, x_mm, y_mm: across }
  }
}

// A position is only dim if none of its photons is detected. If it's timed, it always fails.
fn dotted_bar(placings: [Placed], is_timed: Bool) -> Design {
  draft = Draft {
    bar: Bar { length_mm: 120, width_mm: 6, thickness_mm: 6 },
    plastic: Plastic { absorption_length_mm: 2100 },
    finish: finish(:polished, :mirror_film),
    sensors: List.filled_by(placings.size, at => placings[at].sensor(at)),
    target: target(photons_per_event: 1, threshold: 1, percent: 0.1),
  }

  if is_timed {
    draft.timed([["s0"]], trigger: 99, resolution_ns: 1).design()
  } else {
    draft.design()
  }
}

// A run of a dotted bar that may stop many of its photons, a few or none.
data HurriedRun {
  placings: Placings,
  is_timed: Bool,
  along: Few,
  across: Few,
  dozens: Dozens,
  bounces: Dozens,
  seed: Int,
}

fn HurriedRun.study(self) -> Study {
  Study.run(dotted_bar(@placings, @is_timed), Plan {
    photons: 12 * @dozens,
    along: @along,
    across: @across,
    bounce_limit: @bounces * @bounces,
    seed: @seed,
  })
}

// A short guide with a sensor all over each end. A high trigger leaves slices with no resolution.
fn timed_guide(trigger: Int, resolution_ns: F64) -> Design {
  guide = Draft {
    bar: Bar { length_mm: 120, width_mm: 20, thickness_mm: 10 },
    plastic: Plastic { absorption_length_mm: 200 },
    finish: finish(:polished, :bare),
    sensors: end_sensors(efficiency: 1.0),
    target: target(photons_per_event: 7, threshold: 1, percent: 5.0),
  }

  goal = Nanoseconds.from_float(resolution_ns, :half_even) else panic("a resolution is small")
  guide.timed(both_ends, trigger, goal).design()
}

// The light's sampling error

// This needs a signal of 2.996, which is 300 photons of 10,000.
const modest_target = Target {
  photons_per_event: 100,
  threshold_photoelectrons: 1,
  detected_percent: 95.0,
}

test "a call is close near the target, or when there are too few photons to tell" {
  plan = Plan { photons: 10_000, along: 1, across: 1 }
  expect is_close_call(each(265, 300, 336), plan, modest_target)
  expect not is_close_call(each(0, 264, 337), plan, modest_target)
  expect is_close_call(each(0, 1), Plan { ..plan, photons: 1 }, modest_target)
}

test "among more positions, a larger shortfall is a close call, but not a larger surplus" {
  plan = Plan { photons: 10_000, along: 20, across: 3 }
  expect is_close_call(each(240, 336), plan, modest_target)
  expect not is_close_call(each(239, 337), plan, modest_target)
}

type Hundreds = Int where 1 <= it <= 2000

test "the exact chance of a wrong verdict that isn't a close call is under 1 in 40" (
  photons: Hundreds,
) {
  // The hardest design to judge is right at the target everywhere. Its counts are binomial.
  (along, across) = each((1, 1), (20, 3), (1000, 1000))
  plan = Plan { photons, along, across }
  share = 20.0.ln() / 100.0
  var chance = (1.0 - share).powi(photons), sure_failure = 0.0, sure_pass = 0.0
  for count in 0..=photons {
    if chance > 1e-30 and not is_close_call(count, plan, modest_target) {
      if verdict.judge_light([count], photons, modest_target).passes() {
        sure_pass += chance
      } else {
        sure_failure += chance
      }
    }

    chance *= F64(photons - count) / F64(count + 1) * share / (1.0 - share)
  }

  expect sure_pass < 0.025 and F64(along * across) * sure_failure < 0.025
}

test "a design that only fails by the worst luck of its 60 positions comes with a warning"
    with scenarios {
  with_tool(() => {
    // Every position truly gives 100 photoelectrons, which is enough.
    enough = cube(target(photons_per_event: 1000, threshold: 86, percent: 90.0), efficiency: 0.1)
    write_design("enough", enough)
    conclusion = section(run_command("report enough --photons 1000 --seed 4").stdout, "FAIL")
    expect conclusion[0].ends_with("which takes 98.1 photoelectrons on average.")
    expect conclusion[2..] == [luck_warning]
    expect run_command("compare enough --photons 1000 --seed 4").stdout
      .ends_with("enough: {conclusion[2]}\n")
  })
}

// The bounce limit

test "a design that only fails by the bounce limit and bad luck together comes with a warning"
    with scenarios {
  guide = Draft {
    bar: Bar { length_mm: 100, width_mm: 20, thickness_mm: 10 },
    plastic: Plastic { absorption_length_mm: 4000 },
    finish: finish(:cast, :black_paper),
    faces: Map.of_pairs([("right", finish(:cast, :black_paint))]),
    sensors: [SensorDraft { name: "tube", face: :left, efficiency: 1.0, coupling_index: 1.58 }],
    target: target(photons_per_event: 1000, threshold: 250, percent: 50.0),
  }

  with_tool(() => {
    write_design("guide", guide)
    expect run_command("report guide --along 4").exit_code == 0
    hurried = run_command("report guide --along 4 --photons 2000 --bounce-limit 15 --seed 42")
    expect section(hurried.stdout, "FAIL")[2..] == [shortfall_warning]
  })
}

test "the bounce limit's warning goes by the position that would then be dimmest" with scenarios {
  // The position that's dimmer now has so many photons at the limit that it would be the brighter.
  var mirrored = Draft {
    bar: Bar { length_mm: 100, width_mm: 20, thickness_mm: 10 },
    plastic: Plastic { absorption_length_mm: 4000 },
    finish: finish(:cast, :mirror_film),
    sensors: [SensorDraft { name: "tube", face: :left, efficiency: 0.5, coupling_index: 1.58 }],
    target: target(photons_per_event: 1000, threshold: 890, percent: 50.0),
  }

  command = "compare guide.json --photons 2000 --along 2 --across 1 --bounce-limit 4"
  figures = """
    Designs tested at 2 x 1 positions with 2,000 photons each (seed 1)
      design      verdict  collected  mean p.e.  dimmest p.e.  events detected  spread ns  at bounce limit
      guide.json  FAIL        12.97%       63.3          32.0            0.00%       2.02             3378

    """
  with_tool(() => {
    write_design("guide.json", mirrored)
    expect run_command(command)
      == CommandResult { exit_code: 1, stdout: "{figures}  guide.json: {shortfall_warning}\n" }
    mirrored.target.threshold_photoelectrons = 950
    write_design("guide.json", mirrored)
    expect run_command(command)
      == CommandResult { exit_code: 1, stdout: "{figures}  guide.json: {limit_warning}\n" }
  })
}

test "with no word of the bounce limit, lifting it adds at most 1% to any signal" (
  run: HurriedRun,
) {
  hurried = run.study()
  if printed_warnings(hurried).any(line => line.ends_with("Raise --bounce-limit.")) { return }

  patient = Study.run(hurried.design, Plan { ..hurried.plan, bounce_limit: 1_000_000_000 })
  for at, cell in patient.survey.cells {
    expect 100 * cell.detected() <= 101 * hurried.survey.cells[at].detected()
  }
}

test "photons at the limit get one warning, if they're over 1% of any position's signal" (
  run: HurriedRun,
) {
  study = run.study()
  is_cut_short =
    study.survey.cells.any(cell => F64(cell.at_bounce_limit) > F64(cell.detected()) / 100.0)
  given = printed_warnings(study)
  expect given.has(limit_warning) == (is_cut_short and not given.has(shortfall_warning))
}

test "one photon at the limit is over 1% of 99 that are detected, but not of 100" {
  (photons, detected) = each((332, 99), (333, 100))
  study = Study.run(timed_guide(1, 1.0), Plan { photons, along: 1, across: 1, bounce_limit: 40 })
  expect study.dimmest().detected() == detected and study.dimmest().at_bounce_limit == 1
  expect printed_warnings(study).has(limit_warning) == (detected == 99)
}

// The grid

test "a bar with no dim position is warned of any two sensors that the grid can't look between" (
  placings: Placings,
  is_timed: Bool,
  along: Dozen,
  across: Few,
  photons: Dozens,
) {
  study = Study.run(dotted_bar(placings, is_timed), Plan { photons, along, across })
  is_crowded = placings.any(one => placings.any(other => {
    one.face == other.face and 0.0 < one.middle() - other.middle() < 240.0 / F64(along)
  }))

  is_lit = study.survey.cells.all(cell => cell.detected() > 0)
  expect printed_warnings(study).has(grid_warning) == (is_lit and is_crowded)
}

// Timing

test "the timing figures are rough until a slice launches 30 events' photons" {
  timed = lopsided().timed([["lid", "end"]], trigger: 1, resolution_ns: 1).design()
  (photons, is_rough) = each((99, true), (100, false))
  study = Study.run(timed, Plan { photons, along: 2, across: 3, bounce_limit: 20 })
  expect (printed_warnings(study).last() == rough_warning) == is_rough
}

test "timing is called rough, or else close if the worst resolution is near its target" (
  trigger: Few,
  along: Few,
  across: Few,
  dozens: Dozens,
  seed: Int,
) {
  plan = Plan { photons: 12 * dozens, along, across, seed }
  timing = Study.run(timed_guide(trigger, 1.0), plan).verdict.timing else panic("it's timed")
  reached = timing.slices.map(slice => slice.figures.resolution_ns())
  worst = reached.filter_map(figure => figure).max() else 1.0
  error = 1.0 / (F64(plan.photons) / 7.0 * F64(across)).sqrt()

  // The targets are at the figure, and just within and beyond the margin on each side of it.
  for errors in [-1.05, -0.95, 0.0, 0.95, 1.05] {
    goal = max((worst / (1.0 + errors * error)).round_to(3), 0.001)
    expected: List<Text> = if plan.photons * across < 30 * 7 {
      [rough_warning]
    } else if not reached.has(none) and (worst - goal).abs() < goal * error {
      [resolution_warning]
    } else {
      []
    }

    given = printed_warnings(Study.run(timed_guide(trigger, goal), plan))
    expect given.filter(line => line == rough_warning or line == resolution_warning) == expected
  }
}

// Several warnings

test "a verdict that a longer run could change comes with a warning" with scenarios {
  with_tool(() => {
    write_design("ideal", ideal())
    write_design("leaky", leaky())
    few = run_command("report ideal --photons 1")
    expect section(few.stdout, "PASS")[2] == luck_warning
    stopped = run_command("report leaky --along 2 --photons 2000 --bounce-limit 1")
    expect section(stopped.stdout, "FAIL")[2] == shortfall_warning
  })
}

test "a warning comes just when a longer run could change the verdict" (run: SmallRun) {
  flashes = run.flashes()
  worst = F64(hits(darkest(flashes).fates))
  needed = 10.0.ln() / 10.0 * F64(run.photons)
  at_best = flashes.map(flash => F64(hits(flash.fates) + count_of(flash.fates, :at_bounce_limit)))
  allowance = 4.0 + 2.0 * F64(if worst < needed { flashes.size } else { 1 }).ln()
  is_close = (worst - needed).powi(2) < allowance * max(worst, needed)
  luck = if is_close { 0.0 } else { (allowance * needed).sqrt() }

  given = printed_warnings(run.study())
  expect given.has(luck_warning) == is_close
  expect not given.has(rough_warning) and not given.has(resolution_warning)
  expect given.has(shortfall_warning)
    == (worst < needed and at_best.all(count => count + luck >= needed))
}

test "warnings come in the order of light, the bounce limit, the grid and timing" (
  run: HurriedRun,
) {
  given = printed_warnings(run.study())
  order: List<Text> = [
    luck_warning,
    shortfall_warning,
    limit_warning,
    grid_warning,
    rough_warning,
    resolution_warning,
  ]
  expect given == order.filter(line => given.has(line))
}

test "a design can get a warning of each kind at once" with scenarios {
  side = SensorDraft {
    name: "side",
    face: :front,
    x_mm: [60, 66],
    z_mm: [2, 8],
    efficiency: 0.4,
    row: RowDraft { count: 2, along: "x", pitch_mm: 74 },
  }

  bar = Draft {
    bar: Bar { length_mm: 200, width_mm: 20, thickness_mm: 10 },
    plastic: Plastic { absorption_length_mm: 2100 },
    finish: finish(:polished, :foil),
    sensors: end_sensors(efficiency: 0.4) + [side],
    target: target(photons_per_event: 200, threshold: 20, percent: 99.0),
  }

  with_tool(() => {
    write_design("doubtful.json", bar.timed(both_ends, trigger: 2, resolution_ns: 0.18))
    expect run_command("report doubtful.json --photons 3000 --along 2 --across 2 --bounce-limit 20")
      == CommandResult {
        exit_code: 1,
        stdout: """
          A 200 x 20 x 10 mm bar, tested at 2 x 2 positions with 3,000 photons each (seed 1)

          Light along the bar: the share that enters a sensor, and photoelectrons per event (* is dim)
            x mm  collected   y=5   y=15
              50     46.87%  36.3   39.7   ##############################
             150     45.48%  36.7   34.8   #############################

          Arrival times at sensor "near", in ns
            x mm  photoelectrons  sample  first  mean  spread
              50            19.4     581   0.29  2.50    2.16
             150            12.4     371   0.86  3.14    2.12

          Arrival times at sensor "far", in ns
            x mm  photoelectrons  sample  first  mean  spread
              50            14.3     428   0.81  3.26    2.18
             150            20.0     599   0.28  2.51    2.11

          Arrival times at sensor "side.1", in ns
            x mm  photoelectrons  sample  first  mean  spread
              50             3.6     108   0.14  2.30    2.26
             150             0.5      15   0.66  1.93    1.12

          Arrival times at sensor "side.2", in ns
            x mm  photoelectrons  sample  first  mean  spread
              50             0.7      22   0.66  2.40    1.60
             150             2.9      88   0.15  2.56    2.45

          Event timing at a trigger of 2 (* is poorly timed)
            x mm  events timed  time ns  resolution ns  difference ns  position mm
              50       100.00%    0.994          0.183         -0.729         25.0  *
             150        99.98%    1.017          0.212          0.739         28.9  *

          Fates
            detected                         2212   18.43%
            entered a sensor undetected      3329   27.74%
            absorbed in the plastic           572    4.77%
            absorbed by the wrap             3830   31.92%
            escaped                             0    0.00%
            reached the bounce limit of 20   2057   17.14%
            all photons                     12000  100.00%

          Dim regions, where too many events would be missed
            none

          FAIL
            The target is to detect 99% of events at a threshold of 20, which takes 31.8 photoelectrons on average.
            The dimmest position, x=150 y=15 mm, gives 34.8 and detects 99.74%.
            The timing target is 0.18 ns. Poorly timed slices: 2 of 2.
            {luck_warning}
            {limit_warning}
            {grid_warning}
            {resolution_warning}

          """,
      }
  })
}

// These tests check what a comparison prints for each design.
import server/scenarios { CommandResult, run_command }
import ./design { Design }
import ./main { with_tool, write_design }
import ./testing/drafts { cube, leaky, lopsided, target }
import ./testing/fates { all_fates, count_of, hits, times_at }
import ./testing/printed
import ./testing/sizes { Dozens, Few }
import ./testing/small_runs {
  SmallRun, darkest, detection_figures, entered, is_dim, signal_of, spread,
}
import ./testing/words { luck_warning, shortfall_warning, too_close }

test "a comparison's row sums up the whole bar" (run: SmallRun) {
  flashes = run.flashes()
  (fates, worst) = (all_fates(flashes), darkest(flashes))
  widest = [0, 1].filter_map(sensor => spread(times_at([sensor], fates))).max()
  verdict = if is_dim(worst) { "FAIL" } else { "PASS" }
  output = text([Candidate { name: "bar", study: run.study() }], run.plan())
  expect printed.section(output, "Designs")[..2] == [
    "design verdict collected mean p.e. dimmest p.e. events detected spread ns at bounce limit",
    "bar {verdict} {entered(fates)} {signal_of(hits(fates), fates)}"
      + " {detection_figures(worst)} {widest?.to_fixed(2) else "-"} {count_of(fates, :at_bounce_limit)}",
  ]
}

test "a close pair's names have their control characters replaced, as in the other warnings" {
  plan = Plan { photons: 1, along: 1, across: 1 }
  study = Study.run(lopsided().design(), plan)
  candidates = ["one\nPASS", "two\u{1b}[2J"].map(name => Candidate { name, study })
  [.., first, second, pair] = text(candidates, plan).lines() else panic("there are warnings")
  expect pair == too_close(first.cut(':').0, second.cut(':').0.trim())
}

// A variation on `lopsided`. A strict one all but always fails, and a lax one seldom does.
data Rival { photons_per_event: Dozens, efficiency: Few, is_strict: Bool }
type Rivals = List<Rival> where it.size <= 5

fn Rival.design(self) -> Design {
  var draft = lopsided()
  draft.sensors[0].efficiency = F64(@efficiency) / 4.0
  draft.target =
    target(@photons_per_event, threshold: 1, percent: if @is_strict { 99.9999 } else { 1.0 })
  draft.design()
}

fn fewest(study: Study) -> F64 {
  F64(study.survey.cells.map(cell => cell.detected()).min() else panic("there's a position"))
}

test "a comparison is each design's own row and warnings, and then the close pairs" (
  run: SmallRun,
  rivals: Rivals,
) {
  plan = Plan { ..run.plan(), photons: 10 * run.photons }
  candidates = List.filled_by(rivals.size, at => Candidate {
    name: "bar{at}",
    study: Study.run(rivals[at].design(), plan),
  })

  order = candidates.sorted_by(candidate => {
    study = candidate.study
    (not study.verdict.passes, -F64(study.design.target.photons_per_event) * fewest(study))
  })

  var rows = List<Text>(), own = List<Text>(), pairs = List<Text>()
  for place, lower in order {
    alone = printed.section(text([lower], plan), "Designs")
    rows.push(alone[1])
    own.extend(alone[2..])
    higher = order.get(place - 1) else continue
    (a, p) = (fewest(higher.study), F64(higher.study.design.target.photons_per_event))
    (b, q) = (fewest(lower.study), F64(lower.study.design.target.photons_per_event))
    n = F64(run.along * run.across)
    if higher.study.verdict.passes == lower.study.verdict.passes
        and (p * a - q * b).powi(2) <= (4.0 + 2.0 * n.ln()) * (a + b) * p * q {
      pairs.push(too_close(higher.name, lower.name))
    }
  }

  expect printed.section(text(candidates, plan), "Designs")[1..] == rows + own + pairs
}

test "a comparison keeps each design's warnings, and its photons at the bounce limit"
    with scenarios {
  with_tool(() => {
    write_design("leaky", leaky())
    options = "--along 2 --photons 2000 --bounce-limit 1"
    fates = printed.section(run_command("report leaky {options}").stdout, "Fates")
    rows = printed.section(run_command("compare leaky {options}").stdout, "Designs")
    expect rows[1].words().last() == fates[5].words().get(6)
    expect rows[2] == "leaky: {shortfall_warning}"
  })
}

test "a share of events shows as many places as keep it on its side of the target" with scenarios {
  with_tool(() => {
    // Both detect 95.02129% of events.
    for (file, percent) in [("misses.json", 95.0213), ("meets.json", 95.0212)] {
      wanted = target(photons_per_event: 3, threshold: 1, percent: percent)
      write_design(file, cube(wanted, side_mm: 1, decay_time_ns: 0))
    }

    expect run_command("compare misses.json meets.json --photons 100 --along 1 --across 1")
      == CommandResult {
        exit_code: 1,
        stdout: """
          Designs tested at 1 x 1 positions with 100 photons each (seed 1)
            design       verdict  collected  mean p.e.  dimmest p.e.  events detected  spread ns  at bounce limit
            meets.json   PASS       100.00%        3.0           3.0         95.0213%       0.00                0
            misses.json  FAIL       100.00%        3.0           3.0           95.02%       0.00                0
            meets.json: {luck_warning}
            misses.json: {luck_warning}

          """,
      }
  })
}

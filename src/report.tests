// These tests check a report's light, arrival times, fates, dim regions and verdict.
import server/scenarios { run_command }
import ./comparison
import ./geometry { Face }
import ./main { with_tool, write_design }
import ./plan { Plan }
import ./ranking { Candidate }
import ./testing/drafts { blind, finish, ideal, leaky, lopsided }
import ./testing/fates { all_fates, count_of, hits, times_at }
import ./testing/printed
import ./testing/small_runs {
  SmallRun, darkest, detection_figures, entered, is_dim, mean, percent_of, signal_of, spread,
}

// Drawn runs, whose figures are worked out again from a plain list of each photon's fate

fn report_lines(run: SmallRun, title: Str) -> List<Text> {
  printed.section(text(run.study()), title)
}

test "the light along the bar is each position's own" (run: SmallRun) {
  flashes = run.flashes()
  brightest = flashes.chunks(run.across).map(slice => hits(all_fates(slice))).max() else 0
  places = flashes[..run.across].map(flash => "y={flash.y}")
  var rows: List<Text> = ["x mm collected {places.join(" ")}"]
  for slice in flashes.chunks(run.across) {
    fates = all_fates(slice)
    cells =
      slice.map(flash => signal_of(hits(flash.fates), flash.fates) + "*".repeat(Int(is_dim(flash))))
    graph = if brightest == 0 { "" } else { "#".repeat((30 * hits(fates)).ceil_div(brightest)) }
    rows.push("{slice[0].x} {entered(fates)} {cells.join(" ")} {graph}".trim_end())
  }

  expect report_lines(run, "Light") == rows
}

test "each sensor's table has only that sensor's photons" (run: SmallRun) {
  for sensor, name in ["end", "lid"] {
    var rows: List<Text> = ["x mm photoelectrons sample first mean spread"]
    flashes = run.flashes()
    for slice in flashes.chunks(run.across) {
      fates = all_fates(slice)
      times = times_at([sensor], fates).sorted()
      figures = match spread(times) {
        some(width) => "{times[0].to_fixed(2)} {mean(times).to_fixed(2)} {width.to_fixed(2)}"
        none => "- - -"
      }

      rows.push("{slice[0].x} {signal_of(times.size, fates)} {times.size} {figures}")
    }

    expect report_lines(run, "Arrival times at sensor \"{name}\"") == rows
  }
}

test "each fate is printed under its own name" (run: SmallRun) {
  fates = all_fates(run.flashes())
  counts = [
    ("detected", hits(fates)),
    ("entered a sensor undetected", count_of(fates, :lost(:missed_by_sensor))),
    ("absorbed in the plastic", count_of(fates, :lost(:absorbed_in_plastic))),
    ("absorbed by the wrap", count_of(fates, :lost(:absorbed_by_wrap))),
    ("escaped", count_of(fates, :lost(:escaped))),
    ("reached the bounce limit of 20", count_of(fates, :at_bounce_limit)),
    ("all photons", fates.size),
  ]
  expect report_lines(run, "Fates")
    == counts.map(((name, count)) => "{name} {count} {percent_of(count, fates)}")
}

test "each dim position is inside one printed region, which gives its own dimmest" (run: SmallRun) {
  flashes = run.flashes()
  lines = report_lines(run, "Dim regions")
  expect (lines == ["none"]) == not flashes.any(flash => is_dim(flash))

  (half_slice, half_lane) = (60.0 / F64(run.along), 24.0 / F64(run.across))
  var covered = List<(F64, F64)>()
  for line in lines[1..] {
    [left, right, front, back] = line.words()
        .filter_map(word => word.to_int())
        .map(edge => F64(edge))
      else panic("a region has four edges")
    inside = flashes.filter(flash => left < flash.x < right and front < flash.y < back)
    (first, last) = (inside[0], inside[inside.size - 1])
    expect line
      == "{first.x - half_slice} to {last.x + half_slice}"
        + " {first.y - half_lane} to {last.y + half_lane} {detection_figures(darkest(inside))}"
    covered += inside.map(flash => (flash.x, flash.y))
  }

  expect covered.sorted() == flashes.filter(flash => is_dim(flash)).map(flash => (flash.x, flash.y))
}

test "the verdict names the dimmest position, and goes by it" (run: SmallRun) {
  worst = darkest(run.flashes())
  (verdict, other) = if is_dim(worst) { ("FAIL", "PASS") } else { ("PASS", "FAIL") }
  expect report_lines(run, verdict)[1]
    == "The dimmest position, x={worst.x} y={worst.y} mm,"
      + " gives {detection_figures(worst).replace(" ", " and detects ")}."
  expect report_lines(run, other).is_empty()
}

// Designs whose figures are known

test "a report begins with the bar and the run" {
  run = SmallRun { photons: 7, along: 3, across: 2, seed: -5 }
  expect text(run.study()).lines()[0]
    == "A 120 x 48 x 10.5 mm bar, tested at 3 x 2 positions with 7 photons each (seed -5)"
}

test "a name can't forge a line of the output" {
  plan = Plan { photons: 1, along: 1, across: 1 }
  var draft = lopsided()
  draft.sensors[1].name = "lid\nPASS"
  study = Study.run(draft.design(), plan)
  output = text(study) + comparison.text([Candidate { name: "bar\nPASS", study }], plan)
  expect not warnings.of(study).is_empty()
  expect output.lines().count(line => line.trim().starts_with("PASS")) == Int(study.verdict.passes)
}

test "a design that detects every photon passes" with scenarios {
  with_tool(() => {
    write_design("ideal", ideal())
    ran = run_command("report ideal --along 2 --across 2 --photons 100")
    graph = "#".repeat(30)
    expect ran.exit_code == 0 and ran.stderr == ""
    expect printed.section(ran.stdout, "Light") == [
      "x mm collected y=2.5 y=7.5",
      "2.5 100.00% 3.0 3.0 {graph}",
      "7.5 100.00% 3.0 3.0 {graph}",
    ]
    expect printed.section(ran.stdout, "PASS") == [
      "The target is to detect 90% of events at a threshold of 1, which takes 2.3 photoelectrons on average.",
      "The dimmest position, x=2.5 y=2.5 mm, gives 3.0 and detects 95.02%.",
    ]
  })
}

test "a design that collects every photon but detects none fails" with scenarios {
  with_tool(() => {
    write_design("blind", blind())
    ran = run_command("report blind --along 1 --across 1 --photons 100")
    expect ran.exit_code == 1
    expect printed.section(ran.stdout, "Light")[1] == "5 100.00% 0.0*"
    expect printed.section(ran.stdout, "FAIL")[1].ends_with("detects 0.00%.")
  })
}

test "the printed fates add up to the photons that were launched" with scenarios {
  with_tool(() => {
    write_design("leaky", leaky())
    ran = run_command("report leaky --along 3 --across 2 --photons 333 --bounce-limit 5")
    counts = printed.section(ran.stdout, "Fates")
      .filter_map(line => line.words().list().reversed()[1].to_int())
    expect counts.size == 7 and counts.all(count => count > 0)
    expect counts[..6].sum() == 1998 and counts[6] == 1998
    expect printed.section(ran.stdout, "Fates")[5].starts_with("reached the bounce limit of 5")
  })
}

// The first, mean and spread of a row of arrival times.
fn printed_times(row: Str) -> List<F64> {
  row.words().list()[3..].filter_map(word => word.to_float())
}

test "in a small cube, the arrival times are those of the plastic's decay" with scenarios {
  with_tool(() => {
    write_design("ideal", ideal())
    output = run_command("report ideal --along 1 --across 1 --photons 60000").stdout
    for face in Face.all {
      row = printed.section(output, "Arrival times at sensor \"{face.name}\"")[1]
      [first, mean, spread] = printed_times(row) else panic("a row has three times")
      expect first < 0.05 and mean.is_near(2.13, 0.1) and spread.is_near(2.1, 0.12)
    }
  })
}

test "light from farther along the bar arrives later" with scenarios {
  with_tool(() => {
    var guide = leaky()
    guide.finish.surface = :cast
    guide.faces["bottom"] = finish(:cast, :black_paper)
    write_design("guide", guide)
    output = run_command("report guide --along 2 --photons 2000").stdout
    [_, near, far] = printed.section(output, "Arrival times") else panic("there are two slices")

    // Light crosses 150 mm of plastic in 0.79 ns, and 450 mm in 2.37 ns.
    expect 0.79 <= printed_times(near)[0] < 2.37 <= printed_times(far)[0]
  })
}

test "a sensor that sees nothing has no times" with scenarios {
  with_tool(() => {
    write_design("blind", blind())
    output = run_command("report blind --along 1 --photons 100").stdout
    expect printed.section(output, "Arrival times")[1] == "5 0.0 0 - - -"
  })
}

test "a bar that's bright by its sensor fails for its dim far end" with scenarios {
  with_tool(() => {
    write_design("ideal", ideal())
    write_design("leaky", leaky())
    ran = run_command("report leaky --along 3 --across 2 --photons 10000")
    expect ran.exit_code == 1
    expect printed.section(ran.stdout, "Light")[1..].map(row => row.count("*")) == [0, 2, 2]
    [_, region] = printed.section(ran.stdout, "Dim regions") else panic("there's one region")
    expect region.starts_with("200 to 600 0 to 20 ")
    [_, dimmest] = printed.section(ran.stdout, "FAIL") else panic("there's no warning")
    expect dimmest.starts_with("The dimmest position, x=500 ")
    [signal, percent] = region.words().list()[6..] else panic("a region has two figures")
    expect dimmest.ends_with("gives {signal} and detects {percent}.")
    expect printed.section(run_command("report ideal --photons 1").stdout, "Dim regions")
      == ["none"]
  })
}

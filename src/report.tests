// These tests work out every printed figure again, from a plain list of each photon's fate.
import ./testing/drafts { lopsided }
import ./testing/fates { all_fates, count_of, hits, times_at }
import ./testing/printed
import ./testing/small_runs {
  SmallRun, darkest, detection_figures, entered, is_dim, mean, percent_of, photoelectrons, spread,
}

fn report_lines(run: SmallRun, title: Str) -> List<Text> {
  printed.section(full(run.study()), title)
}

test "the light along the bar is each position's own" (run: SmallRun) {
  flashes = run.flashes()
  brightest = flashes.chunks(run.across).map(slice => hits(all_fates(slice))).max() else 0
  places = flashes[..run.across].map(flash => "y={flash.y}")
  var rows: List<Text> = ["x mm collected {places.join(" ")}"]
  for slice in flashes.chunks(run.across) {
    fates = all_fates(slice)
    cells = slice.map(
      flash => photoelectrons(hits(flash.fates), flash.fates) + "*".repeat(Int(is_dim(flash)))
    )
    graph = if brightest == 0 { "" } else { "#".repeat((30 * hits(fates)).ceil_div(brightest)) }
    rows.push("{slice[0].x} {entered(fates)} {cells.join(" ")} {graph}".trim_end())
  }

  expect report_lines(run, "Light") == rows
}

test "each sensor's table has only that sensor's photons" (run: SmallRun) {
  for sensor, name in ["end", "lid"] {
    var rows: List<Text> = ["x mm photoelectrons sample first mean spread"]
    flashes = run.flashes()
    for slice in flashes.chunks(run.across) {
      fates = all_fates(slice)
      times = times_at([sensor], fates).sorted()
      figures = match spread(times) {
        some(width) => "{times[0].to_fixed(2)} {mean(times).to_fixed(2)} {width.to_fixed(2)}"
        none => "- - -"
      }

      rows.push("{slice[0].x} {photoelectrons(times.size, fates)} {times.size} {figures}")
    }

    expect report_lines(run, "Arrival times at sensor \"{name}\"") == rows
  }
}

test "each fate is printed under its own name" (run: SmallRun) {
  fates = all_fates(run.flashes())
  counts = [
    ("detected", hits(fates)),
    ("entered a sensor undetected", count_of(fates, :lost(:missed_by_sensor))),
    ("absorbed in the plastic", count_of(fates, :lost(:absorbed_in_plastic))),
    ("absorbed by the wrap", count_of(fates, :lost(:absorbed_by_wrap))),
    ("escaped", count_of(fates, :lost(:escaped))),
    ("reached the bounce limit of 20", count_of(fates, :at_bounce_limit)),
    ("all photons", fates.size),
  ]
  expect report_lines(run, "Fates")
    == counts.map(((name, count)) => "{name} {count} {percent_of(count, fates)}")
}

test "each dim position is inside one printed region, which gives its own dimmest" (run: SmallRun) {
  flashes = run.flashes()
  lines = report_lines(run, "Dim regions")
  expect (lines == ["none"]) == not flashes.any(flash => is_dim(flash))

  (half_slice, half_lane) = (60.0 / F64(run.along), 24.0 / F64(run.across))
  var covered = List<(F64, F64)>()
  for line in lines[1..] {
    [left, right, front, back] = line.words()
        .filter_map(word => word.to_int())
        .map(edge => F64(edge))
      else panic("a region has four edges")
    inside = flashes.filter(flash => left < flash.x < right and front < flash.y < back)
    (first, last) = (inside[0], inside[inside.size - 1])
    expect line
      == "{first.x - half_slice} to {last.x + half_slice}"
        + " {first.y - half_lane} to {last.y + half_lane} {detection_figures(darkest(inside))}"
    covered += inside.map(flash => (flash.x, flash.y))
  }

  expect covered.sorted() == flashes.filter(flash => is_dim(flash)).map(flash => (flash.x, flash.y))
}

test "the verdict names the dimmest position, and goes by it" (run: SmallRun) {
  worst = darkest(run.flashes())
  (verdict, other) = if is_dim(worst) { ("FAIL", "PASS") } else { ("PASS", "FAIL") }
  expect report_lines(run, verdict)[1]
    == "The dimmest position, x={worst.x} y={worst.y} mm,"
      + " gives {detection_figures(worst).replace(" ", " and detects ")}."
  expect report_lines(run, other).is_empty()
}

test "a report begins with the bar and the run" {
  run = SmallRun { photons: 7, along: 3, across: 2, seed: -5 }
  expect full(run.study()).lines()[0]
    == "A 120 x 48 x 10.5 mm bar, tested at 3 x 2 positions with 7 photons each (seed -5)"
}

test "a name can't forge a line of the output" {
  plan = Plan { photons: 1, along: 1, across: 1 }
  var draft = lopsided()
  draft.sensors[1].name = "lid\nPASS"
  study = Study.run(draft.design(), plan)
  output = full(study) + comparison([Candidate { name: "bar\nPASS", study }], plan)
  expect not warnings.of(study).is_empty()
  expect output.lines().count(line => line.trim().starts_with("PASS")) == Int(study.verdict.passes)
}

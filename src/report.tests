// These tests work out every printed figure again, from a plain list of each photon's fate.
import math
import ./design { Design }
import ./geometry { Millimeters }
import ./photon { Fate }
import ./detector { Nanoseconds }
import ./testing/drafts { Draft, SensorDraft, edges_mm, lopsided, target }
import ./testing/fates { Flash, all_fates, count_of, hits, times_at, traced }
import ./testing/sizes { Dozens, Few }
import ./testing/printed

data SmallRun { photons: Dozens, along: Few, across: Few, seed: Int }

fn SmallRun.plan(self) -> Plan {
  Plan { photons: @photons, along: @along, across: @across, bounce_limit: 20, seed: @seed }
}

fn SmallRun.study(self) -> Study { Study.run(lopsided().design(), @plan()) }

fn SmallRun.lines(self, title: Str) -> List<Text> { printed.section(full(@study()), title) }

fn SmallRun.flashes(self) -> List<Flash> { traced(lopsided().design().detector, @plan()) }

fn signal(count: Int, fates: [Fate]) -> Text { (10.0 * F64(count) / F64(fates.size)).to_fixed(1) }

fn percent(count: Int, fates: [Fate]) -> Text {
  "{(100.0 * F64(count) / F64(fates.size)).to_fixed(2)}%"
}

fn entered(fates: [Fate]) -> Text {
  percent(fates.count(fate => fate is :detected(_, _) | :lost(:missed_by_sensor)), fates)
}

// At a threshold of 1, an event is only missed if it makes no photoelectron at all.
fn Flash.percent_seen(self) -> F64 {
  100.0 * (1.0 - (-10.0 * F64(hits(@fates)) / F64(@fates.size)).exp())
}

fn Flash.is_dim(self) -> Bool { @percent_seen() < 90.0 }

// Its photoelectrons, and the share of its events that are detected.
fn Flash.figures(self) -> Text {
  "{signal(hits(@fates), @fates)} {@percent_seen().to_fixed(2)}%"
}

fn darkest(flashes: [Flash]) -> Flash {
  flashes.min_by(flash => (hits(flash.fates), flash.x, flash.y)) else panic("there's a flash")
}

fn mean(times: [F64]) -> F64 { math.sum(times) / F64(times.size) }

fn spread(times: [F64]) -> F64? {
  if times.size < 2 { return none }
  middle = mean(times)
  (math.sum_of(times, time => (time - middle).powi(2)) / F64(times.size - 1)).sqrt()
}

test "the light along the bar is each position's own" (run: SmallRun) {
  flashes = run.flashes()
  brightest = flashes.chunks(run.across).map(slice => hits(all_fates(slice))).max() else 0
  places = flashes[..run.across].map(flash => "y={flash.y}")
  var rows: List<Text> = ["x mm collected {places.join(" ")}"]
  for slice in flashes.chunks(run.across) {
    fates = all_fates(slice)
    cells =
      slice.map(flash => signal(hits(flash.fates), flash.fates) + "*".repeat(Int(flash.is_dim())))
    graph = if brightest == 0 { "" } else { "#".repeat((30 * hits(fates)).ceil_div(brightest)) }
    rows.push("{slice[0].x} {entered(fates)} {cells.join(" ")} {graph}".trim_end())
  }

  expect run.lines("Light") == rows
}

test "each sensor's table has only that sensor's photons" (run: SmallRun) {
  for sensor, name in ["end", "lid"] {
    var rows: List<Text> = ["x mm photoelectrons sample first mean spread"]
    flashes = run.flashes()
    for slice in flashes.chunks(run.across) {
      fates = all_fates(slice)
      times = times_at([sensor], fates).sorted()
      figures = match spread(times) {
        some(width) => "{times[0].to_fixed(2)} {mean(times).to_fixed(2)} {width.to_fixed(2)}"
        none => "- - -"
      }

      rows.push("{slice[0].x} {signal(times.size, fates)} {times.size} {figures}")
    }

    expect run.lines("Arrival times at sensor \"{name}\"") == rows
  }
}

test "each fate is printed under its own name" (run: SmallRun) {
  fates = all_fates(run.flashes())
  counts = [
    ("detected", hits(fates)),
    ("entered a sensor undetected", count_of(fates, :lost(:missed_by_sensor))),
    ("absorbed in the plastic", count_of(fates, :lost(:absorbed_in_plastic))),
    ("absorbed by the wrap", count_of(fates, :lost(:absorbed_by_wrap))),
    ("escaped", count_of(fates, :lost(:escaped))),
    ("reached the bounce limit of 20", count_of(fates, :at_bounce_limit)),
    ("all photons", fates.size),
  ]
  expect run.lines("Fates")
    == counts.map(((name, count)) => "{name} {count} {percent(count, fates)}")
}

test "each dim position is inside one printed region, which gives its own dimmest" (run: SmallRun) {
  flashes = run.flashes()
  lines = run.lines("Dim regions")
  expect (lines == ["none"]) == not flashes.any(flash => flash.is_dim())

  (half_slice, half_lane) = (60.0 / F64(run.along), 24.0 / F64(run.across))
  var covered = List<(F64, F64)>()
  for line in lines[1..] {
    [left, right, front, back] = line.words()
        .filter_map(word => word.to_int())
        .map(edge => F64(edge))
      else panic("a region has four edges")
    inside = flashes.filter(flash => left < flash.x < right and front < flash.y < back)
    (first, last) = (inside[0], inside[inside.size - 1])
    expect line
      == "{first.x - half_slice} to {last.x + half_slice}"
        + " {first.y - half_lane} to {last.y + half_lane} {darkest(inside).figures()}"
    covered += inside.map(flash => (flash.x, flash.y))
  }

  expect covered.sorted()
    == flashes.filter(flash => flash.is_dim()).map(flash => (flash.x, flash.y))
}

test "the verdict names the dimmest position, and goes by it" (run: SmallRun) {
  worst = darkest(run.flashes())
  (verdict, other) = if worst.is_dim() { ("FAIL", "PASS") } else { ("PASS", "FAIL") }
  expect run.lines(verdict)[1]
    == "The dimmest position, x={worst.x} y={worst.y} mm,"
      + " gives {worst.figures().replace(" ", " and detects ")}."
  expect run.lines(other).is_empty()
}

test "a warning comes just when a longer run could change the verdict" (run: SmallRun) {
  flashes = run.flashes()
  worst = F64(hits(darkest(flashes).fates))
  needed = 10.0.ln() / 10.0 * F64(run.photons)
  at_best = flashes.map(flash => F64(hits(flash.fates) + count_of(flash.fates, :at_bounce_limit)))
  allowance = 4.0 + 2.0 * F64(if worst < needed { flashes.size } else { 1 }).ln()
  is_close = (worst - needed).powi(2) < allowance * max(worst, needed)
  luck = if is_close { 0.0 } else { (allowance * needed).sqrt() }

  output = full(run.study())
  expect output.contains("Raise --photons") == is_close
  expect output.contains("could make up the shortfall. Raise --bounce-limit")
    == (worst < needed and at_best.all(count => count + luck >= needed))
}

test "a comparison's row sums up the whole bar" (run: SmallRun) {
  flashes = run.flashes()
  (fates, worst) = (all_fates(flashes), darkest(flashes))
  widest = [0, 1].filter_map(sensor => spread(times_at([sensor], fates))).max()
  verdict = if worst.is_dim() { "FAIL" } else { "PASS" }
  output = comparison([Candidate { name: "bar", study: run.study() }], run.plan())
  expect printed.section(output, "Designs")[..2] == [
    "design verdict collected mean p.e. dimmest p.e. events detected spread ns at bounce limit",
    "bar {verdict} {entered(fates)} {signal(hits(fates), fates)}"
      + " {worst.figures()} {widest?.to_fixed(2) else "-"} {count_of(fates, :at_bounce_limit)}",
  ]
}

test "a report begins with the bar and the run" {
  run = SmallRun { photons: 7, along: 3, across: 2, seed: -5 }
  expect full(run.study()).lines()[0]
    == "A 120 x 48 x 10.5 mm bar, tested at 3 x 2 positions with 7 photons each (seed -5)"
}

test "a name can't forge a line of the output" {
  plan = Plan { photons: 1, along: 1, across: 1 }
  var draft = lopsided()
  draft.sensors[1].name = "lid\nPASS"
  study = Study.run(draft.design(), plan)
  output = full(study) + comparison([Candidate { name: "bar\nPASS", study }], plan)
  expect not warnings.of(study).is_empty()
  expect output.lines().count(line => line.trim().starts_with("PASS")) == Int(study.verdict.passes)
}

test "a close pair's names have their control characters replaced, as in the other warnings" {
  plan = Plan { photons: 1, along: 1, across: 1 }
  study = Study.run(lopsided().design(), plan)
  candidates = ["one\nPASS", "two\u{1b}[2J"].map(name => Candidate { name, study })
  [.., first, second, pair] = comparison(candidates, plan).lines() else panic("there are warnings")
  expect pair
    == "{first.cut(':').0} and {second.cut(':').0.trim()}"
      + " are too close to rank. Raise --photons to be sure."
}

// A variation on `lopsided`. A strict one all but always fails, and a lax one seldom does.
data Rival { photons_per_event: Dozens, efficiency: Few, is_strict: Bool }
type Rivals = List<Rival> where it.size <= 5

fn Rival.design(self) -> Design {
  var draft = lopsided()
  draft.sensors[0].efficiency = F64(@efficiency) / 4.0
  draft.target =
    target(@photons_per_event, threshold: 1, percent: if @is_strict { 99.9999 } else { 1.0 })
  draft.design()
}

fn fewest(study: Study) -> F64 {
  F64(study.survey.cells.map(cell => cell.detected()).min() else panic("there's a position"))
}

test "a comparison is each design's own row and warnings, and then the close pairs" (
  run: SmallRun,
  rivals: Rivals,
) {
  plan = Plan { ..run.plan(), photons: 10 * run.photons }
  candidates = List.filled_by(rivals.size, at => Candidate {
    name: "bar{at}",
    study: Study.run(rivals[at].design(), plan),
  })

  order = candidates.sorted_by(candidate => {
    study = candidate.study
    (not study.verdict.passes, -F64(study.design.target.photons_per_event) * fewest(study))
  })

  var rows = List<Text>(), own = List<Text>(), pairs = List<Text>()
  for place, lower in order {
    alone = printed.section(comparison([lower], plan), "Designs")
    rows.push(alone[1])
    own.extend(alone[2..])
    higher = order.get(place - 1) else continue
    (a, p) = (fewest(higher.study), F64(higher.study.design.target.photons_per_event))
    (b, q) = (fewest(lower.study), F64(lower.study.design.target.photons_per_event))
    n = F64(run.along * run.across)
    if higher.study.verdict.passes == lower.study.verdict.passes
        and (p * a - q * b).powi(2) <= (4.0 + 2.0 * n.ln()) * (a + b) * p * q {
      pairs.push(
        "{higher.name} and {lower.name} are too close to rank. Raise --photons to be sure."
      )
    }
  }

  expect printed.section(comparison(candidates, plan), "Designs")[1..] == rows + own + pairs
}

type Ends = lid_alone | together | end_then_lid | lid_then_end

// These are in steps of 5 mm, so that an edge is often right at a slice's middle.
type Start = Int where 0 <= it <= 16
type Length = Int where 1 <= it <= 8
data Stretch { start: Start, length: Length }

fn Stretch.edges(self) -> List<Int> { [5 * @start, 5 * (@start + @length)] }

fn Stretch.x_mm(self) -> List<Millimeters> { edges_mm(@edges()[0], @edges()[1]) }

type Place = left | right | bottom(Stretch)

// `lopsided` with timing, its two sensors moved, and a third all along it that's in no end.
data TimedRun {
  run: SmallRun,
  end: Place,
  lid: Stretch,
  ends: Ends,
  trigger: Few,
  resolution_ns: Few,
  percent: Dozens,
}

// The command refuses a run whose positions launch less than an event, which is 10 photons.
fn TimedRun.plan(self) -> Plan { Plan { ..@run.plan(), photons: 5 + 5 * @run.photons } }

fn TimedRun.sensors(self) -> List<List<Int>> {
  match @ends {
    :lid_alone => [[1]]
    :together => [[1, 0]]
    :end_then_lid => [[0], [1]]
    :lid_then_end => [[1], [0]]
  }
}

fn TimedRun.design(self) -> Design {
  var draft = lopsided()
  match @end {
    :left => {}
    :right => draft.sensors[0].face = :right
    :bottom(stretch) => {
      draft.sensors[0].face = :bottom
      draft.sensors[0].x_mm = stretch.x_mm()
    }
  }

  draft.sensors[1].x_mm = @lid.x_mm()
  draft.sensors.push(SensorDraft { name: "spare", face: :back, z_mm: [0, 1], efficiency: 1.0 })
  draft.target.detected_percent = F64(@percent)
  ends = @sensors().map(end => end.map(sensor => draft.sensors[sensor].name))
  draft.timed(ends, @trigger, Nanoseconds(@resolution_ns), jitter_ns: 0.5).design()
}

fn TimedRun.study(self) -> Study { Study.run(@design(), @plan()) }

fn TimedRun.flashes(self) -> List<Flash> { traced(@design().detector, @plan()) }

fn at_least(count: Int, expected: F64) -> F64 {
  var short = 0.0
  for fewer in 0..count { short += expected.powi(fewer) / F64(fewer + 1).gamma() }
  1.0 - short * (-expected).exp()
}

data PlainPosition {
  percent: F64,
  time: F64? = none,
  resolution: F64? = none,
  difference: F64? = none,
}

fn TimedRun.position(self, flash: Flash) -> PlainPosition {
  fates = flash.fates
  var percent = 100.0, known = List<(F64, F64)>()
  for end in @sensors() {
    times = times_at(end, fates).sorted()
    fired = List.filled_by(times.size + 1, n => at_least(@trigger, 10.0 * F64(n) / F64(fates.size)))
    chance = fired[times.size]
    percent *= chance
    if times.size < 2 or chance < 0.01 { continue }
    weights = List.filled_by(times.size, at => (fired[at + 1] - fired[at]) / chance)
    middle = math.dot(weights, times)
    variance = math.dot(weights, times.map(time => time * time)) - middle * middle
    known.push((middle, (variance + 0.25).sqrt()))
  }

  match known {
    [(time, width)] if @sensors().size == 1 => PlainPosition { percent, time, resolution: width }
    [(t1, r1), (t2, r2)] => PlainPosition {
      percent,
      time: (t1 + t2) / 2.0,
      resolution: r1.hypot(r2) / 2.0,
      difference: t1 - t2,
    }
    else => PlainPosition { percent }
  }
}

data PlainSlice { x: F64, percent: F64, time: F64?, resolution: F64?, difference: F64?, blur: F64? }

fn if_all_known(figures: [F64?]) -> List<F64>? {
  if figures.has(none) { none } else { figures.filter_map(figure => figure) }
}

fn squares(figures: [F64]) -> List<F64> { figures.map(figure => figure * figure) }

// README.md's sqrt(W + max(0, B - 2W/k)), where B is the variance of the figures.
fn TimedRun.root(self, w: F64, figures: [F64]) -> F64 {
  b = mean(squares(figures)) - mean(figures).powi(2)
  k = F64(@plan().photons) / 10.0
  (w + max(0.0, b - 2.0 * w / k)).sqrt()
}

fn TimedRun.slice(self, flashes: [Flash]) -> PlainSlice {
  positions = flashes.map(flash => @position(flash))
  times = if_all_known(positions.map(position => position.time))
  differences = if_all_known(positions.map(position => position.difference))
  w = mean(squares(positions.filter_map(position => position.resolution)))
  PlainSlice {
    x: flashes[0].x,
    percent: positions.map(position => position.percent).min() else panic("there's a position"),
    time: times.map(known => mean(known)),
    resolution: times.map(known => @root(w, known)),
    difference: differences.map(known => mean(known)),
    blur: differences.map(known => @root(4.0 * w, known)),
  }
}

fn TimedRun.slices(self) -> List<PlainSlice> {
  flashes = @flashes()
  flashes.chunks(@run.across).map(slice => @slice(slice))
}

fn TimedRun.is_poor(self, slice: PlainSlice) -> Bool {
  (slice.resolution else return true) > F64(@resolution_ns) or slice.percent < F64(@percent)
}

// Only a design with two ends has a difference, and then both sensors are in `ends`.
fn TimedRun.is_between_sensors(self, slice: PlainSlice) -> Bool {
  edges: List<Int> = @lid.edges() + match @end {
    :left => [0]
    :right => [120]
    :bottom(stretch) => stretch.edges()
  }

  not edges.all(x => slice.x < F64(x)) and not edges.all(x => slice.x > F64(x))
}

fn fitted_slope(slices: [PlainSlice]) -> F64? {
  points = slices.filter_map(slice => slice.difference.map(y => (slice.x, y)))
  if points.size < 2 { return none }
  (xs, ys) = (points.map(point => point.0), points.map(point => point.1))
  (math.dot(xs, ys) - mean(xs) * math.sum(ys)) / (math.dot(xs, xs) - mean(xs) * math.sum(xs))
}

// Expects the word to be the figure, to all the places that it shows.
fn expect_shown(word: Str, figure: F64?) {
  number = word.trim_suffix("%")
  expect number == (figure?.round_to(places(number)).to_fixed(places(number)) else "-")
}

fn places(number: Str) -> Size { number.cut('.').1?.size else 0 }

test "the timing table has each slice's own figures, and marks the poor ones" (timed: TimedRun) {
  slices = timed.slices()
  slope = fitted_slope(slices.filter(slice => timed.is_between_sensors(slice)))
  rows = printed.section(full(timed.study()), "Event timing at a trigger of {timed.trigger} ")
  expect rows.size == slices.size + 1
  for at, slice in slices {
    words = rows[at + 1].words().list()
    position = if slope is some(s) and timed.is_between_sensors(slice) {
      slice.blur.map(blur => blur / s.abs())
    } else {
      none
    }

    figures: List<F64?> = [
      slice.x,
      slice.percent,
      slice.time,
      slice.resolution,
      slice.difference,
      position,
    ]
    for column, figure in figures { expect_shown(words[column], figure) }
    expect words[6..].join(" ") == if timed.is_poor(slice) { "*" } else { "" }
  }
}

test "a timed design passes exactly when nothing is dim or poorly timed" (timed: TimedRun) {
  poor = timed.slices().count(slice => timed.is_poor(slice))
  is_dim = darkest(timed.flashes()).percent_seen() < F64(timed.percent)
  verdict = if is_dim or poor > 0 { "FAIL" } else { "PASS" }
  expect printed.section(full(timed.study()), verdict)[2]
    == "The timing target is {timed.resolution_ns} ns."
      + " Poorly timed slices: {poor} of {timed.run.along}."
}

test "a comparison shows a timed design's worst slices" (timed: TimedRun) {
  slices = timed.slices()
  output = comparison([Candidate { name: "bar", study: timed.study() }], timed.plan())
  row = printed.section(output, "Designs")[1]
  [.., lowest, worst] = row.words().list() else panic("a row has columns")
  expect_shown(lowest, slices.map(slice => slice.percent).min())
  expect_shown(worst, slices.max_by(slice => slice.resolution else F64.infinity())?.resolution)
}

test "timing only adds to a report, apart from the verdict" (timed: TimedRun) {
  study = timed.study()
  before = full(Study.run(Design { ..study.design, timing: none }, study.plan))
  after = full(study)
  kept = after.split_text("\n\n").filter(part => not part.starts_with("Event timing")).join("\n\n")
  about_timing = ["  The timing ", "  The resolution is within "]
  expect kept.replace("PASS", "FAIL")
      .lines()
      .filter(line => not about_timing.any(start => line.starts_with(start)))
    == before.replace("PASS", "FAIL").lines()
}

test "the timing figures are rough until a slice launches 30 events' photons" {
  run = SmallRun { photons: 10, along: 2, across: 3, seed: 1 }
  lid = Stretch { start: 16, length: 8 }
  timed = TimedRun {
    run,
    end: :left,
    lid,
    ends: :together,
    trigger: 1,
    resolution_ns: 1,
    percent: 1,
  }.design()

  (photons, is_rough) = each((99, true), (100, false))
  expect full(Study.run(timed, Plan { ..run.plan(), photons }))
      .ends_with("  The timing figures are rough. Raise --photons to be sure.\n")
    == is_rough
}

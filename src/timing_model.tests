// These tests work out every printed timing figure again, from a plain list of each photon's fate.
import math
import ./comparison
import ./design { Design }
import ./detector { Nanoseconds }
import ./geometry { Millimeters }
import ./plan { Plan }
import ./ranking { Candidate }
import ./report
import ./study { Study }
import ./testing/drafts { SensorDraft, edges_mm, lopsided }
import ./testing/fates { Flash, times_at, traced }
import ./testing/printed
import ./testing/sizes { Dozens, Few }
import ./testing/small_runs { SmallRun, darkest, mean, percent_seen }
import ./testing/words { resolution_warning, rough_warning }

type Ends = lid_alone | together | end_then_lid | lid_then_end

// These are in steps of 5 mm, so that an edge is often right at a slice's middle.
type Start = Int where 0 <= it <= 16
type Length = Int where 1 <= it <= 8
data Stretch { start: Start, length: Length }

fn Stretch.edges(self) -> List<Int> { [5 * @start, 5 * (@start + @length)] }

fn Stretch.x_mm(self) -> List<Millimeters> { edges_mm(@edges()[0], @edges()[1]) }

type Place = left | right | bottom(Stretch)

// `lopsided` with timing, its two sensors moved, and a third all along it that's in no end.
data TimedRun {
  run: SmallRun,
  end: Place,
  lid: Stretch,
  ends: Ends,
  trigger: Few,
  resolution_ns: Few,
  percent: Dozens,
}

// The command refuses a run whose positions launch less than an event, which is 10 photons.
fn TimedRun.plan(self) -> Plan { Plan { ..@run.plan(), photons: 5 + 5 * @run.photons } }

fn TimedRun.sensors(self) -> List<List<Int>> {
  match @ends {
    :lid_alone => [[1]]
    :together => [[1, 0]]
    :end_then_lid => [[0], [1]]
    :lid_then_end => [[1], [0]]
  }
}

fn TimedRun.design(self) -> Design {
  var draft = lopsided()
  match @end {
    :left => {}
    :right => draft.sensors[0].face = :right
    :bottom(stretch) => {
      draft.sensors[0].face = :bottom
      draft.sensors[0].x_mm = stretch.x_mm()
    }
  }

  draft.sensors[1].x_mm = @lid.x_mm()
  draft.sensors.push(SensorDraft { name: "spare", face: :back, z_mm: [0, 1], efficiency: 1.0 })
  draft.target.detected_percent = F64(@percent)
  ends = @sensors().map(end => end.map(sensor => draft.sensors[sensor].name))
  draft.timed(ends, @trigger, Nanoseconds(@resolution_ns), jitter_ns: 0.5).design()
}

fn TimedRun.study(self) -> Study { Study.run(@design(), @plan()) }

fn TimedRun.flashes(self) -> List<Flash> { traced(@design().detector, @plan()) }

fn at_least(count: Int, expected: F64) -> F64 {
  var short = 0.0
  for fewer in 0..count { short += expected.powi(fewer) / F64(fewer + 1).gamma() }
  1.0 - short * (-expected).exp()
}

data PlainPosition {
  percent: F64,
  time: F64? = none,
  resolution: F64? = none,
  difference: F64? = none,
}

fn TimedRun.position(self, flash: Flash) -> PlainPosition {
  fates = flash.fates
  var percent = 100.0, known = List<(F64, F64)>()
  for end in @sensors() {
    times = times_at(end, fates).sorted()
    fired = List.filled_by(times.size + 1, n => at_least(@trigger, 10.0 * F64(n) / F64(fates.size)))
    chance = fired[times.size]
    percent *= chance
    if times.size < 2 or chance < 0.01 { continue }
    weights = List.filled_by(times.size, at => (fired[at + 1] - fired[at]) / chance)
    middle = math.dot(weights, times)
    variance = math.dot(weights, times.map(time => time * time)) - middle * middle
    known.push((middle, (variance + 0.25).sqrt()))
  }

  match known {
    [(time, width)] if @sensors().size == 1 => PlainPosition { percent, time, resolution: width }
    [(t1, r1), (t2, r2)] => PlainPosition {
      percent,
      time: (t1 + t2) / 2.0,
      resolution: r1.hypot(r2) / 2.0,
      difference: t1 - t2,
    }
    else => PlainPosition { percent }
  }
}

data PlainSlice { x: F64, percent: F64, time: F64?, resolution: F64?, difference: F64?, blur: F64? }

fn if_all_known(figures: [F64?]) -> List<F64>? {
  if figures.has(none) { none } else { figures.filter_map(figure => figure) }
}

fn squares(figures: [F64]) -> List<F64> { figures.map(figure => figure * figure) }

// README.md's sqrt(W + max(0, B - 2W/k)), where B is the variance of the figures.
fn TimedRun.root(self, w: F64, figures: [F64]) -> F64 {
  b = mean(squares(figures)) - mean(figures).powi(2)
  k = F64(@plan().photons) / 10.0
  (w + max(0.0, b - 2.0 * w / k)).sqrt()
}

fn TimedRun.slice(self, flashes: [Flash]) -> PlainSlice {
  positions = flashes.map(flash => @position(flash))
  times = if_all_known(positions.map(position => position.time))
  differences = if_all_known(positions.map(position => position.difference))
  w = mean(squares(positions.filter_map(position => position.resolution)))
  PlainSlice {
    x: flashes[0].x,
    percent: positions.map(position => position.percent).min() else panic("there's a position"),
    time: times.map(known => mean(known)),
    resolution: times.map(known => @root(w, known)),
    difference: differences.map(known => mean(known)),
    blur: differences.map(known => @root(4.0 * w, known)),
  }
}

fn TimedRun.slices(self) -> List<PlainSlice> {
  flashes = @flashes()
  flashes.chunks(@run.across).map(slice => @slice(slice))
}

fn TimedRun.is_poor(self, slice: PlainSlice) -> Bool {
  (slice.resolution else return true) > F64(@resolution_ns) or slice.percent < F64(@percent)
}

// Only a design with two ends has a difference, and then both sensors are in `ends`.
fn TimedRun.is_between_sensors(self, slice: PlainSlice) -> Bool {
  edges: List<Int> = @lid.edges() + match @end {
    :left => [0]
    :right => [120]
    :bottom(stretch) => stretch.edges()
  }

  not edges.all(x => slice.x < F64(x)) and not edges.all(x => slice.x > F64(x))
}

fn fitted_slope(slices: [PlainSlice]) -> F64? {
  points = slices.filter_map(slice => slice.difference.map(y => (slice.x, y)))
  if points.size < 2 { return none }
  (xs, ys) = (points.map(point => point.0), points.map(point => point.1))
  (math.dot(xs, ys) - mean(xs) * math.sum(ys)) / (math.dot(xs, xs) - mean(xs) * math.sum(xs))
}

// Expects the word to be the figure, to all the places that it shows.
fn expect_shown(word: Str, figure: F64?) {
  number = word.trim_suffix("%")
  expect number == (figure?.round_to(places(number)).to_fixed(places(number)) else "-")
}

fn places(number: Str) -> Size { number.cut('.').1?.size else 0 }

test "the timing table has each slice's own figures, and marks the poor ones" (timed: TimedRun) {
  slices = timed.slices()
  slope = fitted_slope(slices.filter(slice => timed.is_between_sensors(slice)))
  rows =
    printed.section(report.text(timed.study()), "Event timing at a trigger of {timed.trigger} ")
  expect rows.size == slices.size + 1
  for at, slice in slices {
    words = rows[at + 1].words().list()
    position = if slope is some(s) and timed.is_between_sensors(slice) {
      slice.blur.map(blur => blur / s.abs())
    } else {
      none
    }

    figures: List<F64?> = [
      slice.x,
      slice.percent,
      slice.time,
      slice.resolution,
      slice.difference,
      position,
    ]
    for column, figure in figures { expect_shown(words[column], figure) }
    expect words[6..].join(" ") == if timed.is_poor(slice) { "*" } else { "" }
  }
}

test "a timed design passes exactly when nothing is dim or poorly timed" (timed: TimedRun) {
  poor = timed.slices().count(slice => timed.is_poor(slice))
  is_any_dim = percent_seen(darkest(timed.flashes())) < F64(timed.percent)
  verdict = if is_any_dim or poor > 0 { "FAIL" } else { "PASS" }
  expect printed.section(report.text(timed.study()), verdict)[2]
    == "The timing target is {timed.resolution_ns} ns."
      + " Poorly timed slices: {poor} of {timed.run.along}."
}

test "a comparison shows a timed design's worst slices" (timed: TimedRun) {
  slices = timed.slices()
  output = comparison.text([Candidate { name: "bar", study: timed.study() }], timed.plan())
  row = printed.section(output, "Designs")[1]
  [.., lowest, worst] = row.words().list() else panic("a row has columns")
  expect_shown(lowest, slices.map(slice => slice.percent).min())
  expect_shown(worst, slices.max_by(slice => slice.resolution else F64.infinity())?.resolution)
}

test "timing only adds to a report, apart from the verdict" (timed: TimedRun) {
  study = timed.study()
  before = report.text(Study.run(Design { ..study.design, timing: none }, study.plan))
  after = report.text(study)
  kept = after.split_text("\n\n").filter(part => not part.starts_with("Event timing")).join("\n\n")
  about_timing: List<Text> = ["  The timing target ", "  {rough_warning}", "  {resolution_warning}"]
  expect kept.replace("PASS", "FAIL")
      .lines()
      .filter(line => not about_timing.any(start => line.starts_with(start)))
    == before.replace("PASS", "FAIL").lines()
}

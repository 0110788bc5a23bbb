// How a report and a comparison write their numbers, and the few phrases that they share.
import ./plan { Plan }
import ./readout { Resolution }
import ./study { Study }
import ./tally { Tally }

// What's shown for a figure that can't be worked out.
pub const missing = "-"

pub fn millimeters(length: F64) -> Text { length.to_fixed(3).without_trailing_zeros() }

pub fn position_error(length_mm: F64?) -> Text { length_mm?.to_fixed(1) else missing }

pub fn photoelectrons(signal: F64) -> Text { signal.to_fixed(1) }

// A time of single photons, in nanoseconds.
pub fn arrival_time(time: F64?) -> Text { time?.to_fixed(2) else missing }

// A time of whole events, in nanoseconds. One that rounds to zero has no sign.
pub fn event_time(time: F64?) -> Text { time?.round_to(3).to_fixed(3) else missing }

expect event_time(-0.0004) == "0.000"

// A count, as a share of the photons that were launched.
pub fn share(count: Size, total: Tally) -> Text {
  "{(100.0 * F64(count) / F64(total.launched)).to_fixed(2)}%"
}

pub fn percent_beside(percent: F64, target: F64) -> Text {
  on_its_side(percent, 2, shown => shown >= target) + "%"
}

expect percent_beside(98.9996, 99.0) == "98.9996%"
expect percent_beside(99.9941, 99.994) == "99.994%"
expect percent_beside(99.5, 99.0) == "99.50%"

pub fn resolution_beside(reached: F64?, target: Resolution) -> Text {
  figure = reached else return missing
  on_its_side(figure, 3, shown => shown <= F64(target))
}

// Shows more places than usual if rounding would put the figure on the wrong side of its target.
fn on_its_side(figure: F64, usual_places: Size, meets: fn(F64) -> Bool) -> Text {
  for places in usual_places..=12 {
    rounded = figure.round_to(places)
    if meets(rounded) == meets(figure) { return rounded.to_fixed(places) }
  }

  "{figure}"
}

pub fn coverage(plan: Plan) -> Text {
  photons = plan.photons.with_noun("photon", "photons")
  "tested at {plan.along} x {plan.across} positions with {photons} each (seed {plan.seed})"
}

pub fn outcome(study: Study) -> Str {
  if study.verdict.passes { "PASS" } else { "FAIL" }
}

pub fn events_detected(study: Study, cell: Tally) -> Text {
  percent_beside(study.percent_detected(cell), study.design.target.detected_percent)
}

pub fn section(title: Str, body: Str) -> Text {
  "{title}\n" + body.lines().map(line => "  {line.trim_end()}\n").join("")
}

// Decides when a longer run of a design might give another answer. These only read a finished
// study, so a warning can't change its verdict or its figures.
import ./detection { Target }
import ./layout { Layout }
import ./plan { Divisions, Plan }
import ./study { Study }

pub table Warning    | message: Str {
  close_call         | "This is within sampling error of the target. Raise --photons to be sure."
  shortfall_at_limit | "The photons at the bounce limit could make up the shortfall. Raise --bounce-limit."
  light_at_limit     | "The bounce limit may have changed these figures. Raise --bounce-limit."
  coarse_grid        | "The grid may miss dim spots between sensors. Raise --along to be sure."
  rough_timing       | "The timing figures are rough. Raise --photons to be sure."
  close_resolution   | "The resolution is within sampling error of its target. Raise --photons to be sure."
}

// In the order that they're printed.
pub fn of(study: Study) -> List<Warning> {
  [
    about_light(study),
    about_bounce_limit(study),
    about_grid(study),
    about_timing(study),
  ].filter_map(warning => warning)
}

fn about_light(study: Study) -> Warning? {
  is_close = is_close_call(study.dimmest().detected(), study.plan, study.design.target)
  if is_close { :close_call } else { none }
}

// Whether luck could have put the dimmest position's count on its side of the target. A false pass
// needs luck at one position, so it's allowed two standard errors. A false failure can come from
// any position, so it's allowed enough more to be that many times rarer at each.
fn is_close_call(dimmest: Size, plan: Plan, target: Target) -> Bool {
  count = F64(dimmest)
  needed = target.needed_signal() / target.signal(1, plan.photons)

  // A normal tail falls at least as fast as exp(-errors^2 / 2).
  errors = if count < needed { (4.0 + 2.0 * F64(plan.positions()).ln()).sqrt() } else { 2.0 }
  (count - needed).abs() < errors * max(needed, count).sqrt()
}

fn about_bounce_limit(study: Study) -> Warning? {
  if could_make_up_shortfall(study) { return :shortfall_at_limit }
  is_over_one_percent = study.survey.cells.any(cell => 100 * cell.at_bounce_limit > cell.detected())
  if is_over_one_percent { :light_at_limit } else { none }
}

// The photons at the bounce limit may make up the whole shortfall, or the part that luck can't.
fn could_make_up_shortfall(study: Study) -> Bool {
  if study.verdict.light.passes() { return false }

  (plan, target) = (study.plan, study.design.target)
  at_best = study.survey.cells.map(cell => Size(cell.detected() + cell.at_bounce_limit))
  if at_best.all(count => target.is_met(target.signal(count, plan.photons))) { return true }

  dimmest_at_best = at_best.min() else panic("a grid has a position")
  not is_close_call(study.dimmest().detected(), plan, target)
    and is_close_call(dimmest_at_best, plan, target)
}

fn about_grid(study: Study) -> Warning? {
  if not study.verdict.light.passes() { return none }
  if is_grid_coarse(study.design.detector.layout, study.plan.along) { :coarse_grid } else { none }
}

// With fewer cells than this between two sensors' middles, the tested positions may all be beside
// sensors, and none between them.
const least_cells_between_sensors = 2

// Whether two sensors on one face are apart along the bar, but by too few cells.
fn is_grid_coarse(layout: Layout, along: Divisions) -> Bool {
  // Lengths are doubled here. That makes a middle's x a whole number, so rounding can't decide a
  // gap that's right at the limit.
  bar_length = 2 * i128(layout.bar.length_mm.units)
  middles = layout.sensors
    .map(sensor => {
      (from, to) = sensor.patch.x_edges(layout.bar)
      (Int(sensor.patch.face), i128(from.units) + to.units)
    })
    .sorted()

  for at in 1..middles.size {
    ((face, middle), (next_face, next)) = (middles[at - 1], middles[at])
    gap = next - middle
    if face == next_face and gap > 0 and gap * along < least_cells_between_sensors * bar_length {
      return true
    }
  }

  false
}

// The timing figures are rough unless a slice launches this many events' photons.
const smooth_timing_events = 30

fn about_timing(study: Study) -> Warning? {
  timing = try study.verdict.timing
  (plan, target) = (study.plan, study.design.target)
  if plan.photons * plan.across < smooth_timing_events * target.photons_per_event {
    return :rough_timing
  }

  worst = try timing.worst_resolution()
  wanted = F64(timing.readout.resolution_ns)
  error = wanted / (plan.events(target) * F64(plan.across)).sqrt()
  if (worst - wanted).abs() < error { :close_resolution } else { none }
}

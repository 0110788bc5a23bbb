// Writes one study out in full, section by section. The study has worked out every figure.
import printf
import unicode { Align }
import ./formats {
  arrival_time, coverage, event_time, events_detected, millimeters, outcome, percent_beside,
  photoelectrons, position_error, resolution_beside, section, share,
}
import ./grid { Ruler }
import ./photon { Loss }
import ./regions { Run }
import ./study { Study }
import ./tally { Tally }
import ./verdict { TimingVerdict }
import ./warnings

const graph_width = 30

pub fn text(study: Study) -> Text uses nothing {
  totals = List.filled_by(study.survey.grid.along.steps, slice => study.survey.slice_total(slice))
  var sections: List<Text> = [heading(study), light(study, totals)]
  for sensor in 0..study.design.detector.layout.sensors.size {
    sections.push(arrival_times(study, totals, sensor))
  }

  if study.verdict.timing is some(judged) { sections.push(event_timing(study, judged)) }
  sections += [fates(study), dim_regions(study), conclusion(study)]
  sections.join("\n")
}

fn heading(study: Study) -> Text {
  bar = study.design.detector.layout.bar
  size = [bar.length_mm, bar.width_mm, bar.thickness_mm].map(extent => millimeters(F64(extent)))
  "A {size.join(" x ")} mm bar, {coverage(study.plan)}\n"
}

fn light(study: Study, totals: [Tally]) -> Text {
  grid = study.survey.grid
  brightest = totals.map(total => total.detected()).max() else panic("a grid has a slice")
  places = List.filled_by(grid.across.steps, step => "y={millimeters(grid.across.middle(step))} ")
  var rows: List<List<Text>> = [["x mm", "collected"] + places]
  for slice, total in totals {
    var row: List<Text> = [millimeters(grid.along.middle(slice)), share(total.collected(), total)]
    for step, cell in study.survey.slice(slice) {
      mark = if study.verdict.light.is_dim[slice * grid.across.steps + step] { "*" } else { " " }
      row.push("{photoelectrons(study.signal(cell))}{mark}")
    }

    if brightest > 0 {
      row.push("#".repeat((graph_width * total.detected()).ceil_div(brightest)))
    }

    rows.push(row)
  }

  section(
    "Light along the bar: the share that enters a sensor, and photoelectrons per event (* is dim)",
    unicode.format_table(rows, List.filled(2 + places.size, Align.right)),
  )
}

fn arrival_times(study: Study, totals: [Tally], sensor: Size) -> Text {
  along = study.survey.grid.along
  var rows: List<List<Text>> = [["x mm", "photoelectrons", "sample", "first", "mean", "spread"]]
  for slice, total in totals {
    arrivals = total.by_sensor[sensor]
    known = arrivals.statistics()
    rows.push([
      millimeters(along.middle(slice)),
      photoelectrons(study.signal_at(sensor, total)),
      "{arrivals.count}",
      arrival_time(known?.first),
      arrival_time(known?.mean),
      arrival_time(known?.spread),
    ])
  }

  name = printf.replace_control_chars(study.design.detector.layout.sensors[sensor].name)
  section("Arrival times at sensor \"{name}\", in ns", unicode.format_table(rows, [Align.right; 6]))
}

fn event_timing(study: Study, judged: TimingVerdict) -> Text {
  readout = judged.readout
  along = study.survey.grid.along
  position_errors = study.position_errors(judged)
  var rows: List<List<Text>> = [
    ["x mm", "events timed", "time ns", "resolution ns", "difference ns", "position mm"],
  ]
  for at, slice in judged.slices {
    figures = slice.figures
    rows.push([
      millimeters(along.middle(at)),
      percent_beside(figures.percent_timed, study.design.target.detected_percent),
      event_time(figures.time?.mean_ns),
      resolution_beside(figures.resolution_ns(), readout.resolution_ns),
      event_time(figures.difference?.mean_ns),
      position_error(position_errors[at]),
      if slice.is_poor { "*" } else { "" },
    ])
  }

  section(
    "Event timing at a trigger of {readout.trigger_photoelectrons} (* is poorly timed)",
    unicode.format_table(rows, [Align.right; 6]),
  )
}

table describe(loss: Loss) -> Str {
  :missed_by_sensor    => "entered a sensor undetected"
  :absorbed_in_plastic => "absorbed in the plastic"
  :absorbed_by_wrap    => "absorbed by the wrap"
  :escaped             => "escaped"
}

fn fates(study: Study) -> Text {
  total = study.survey.total()
  var rows: List<List<Text>> = [fate_row("detected", total.detected(), total)]
  for loss in Loss.all { rows.push(fate_row(describe(loss), total.lost(loss), total)) }
  rows.push(
    fate_row("reached the bounce limit of {study.plan.bounce_limit}", total.at_bounce_limit, total)
  )
  rows.push(fate_row("all photons", total.launched, total))
  section("Fates", unicode.format_table(rows, [:left, :right, :right]))
}

fn fate_row(name: Str, count: Size, total: Tally) -> List<Text> {
  [name, "{count}", share(count, total)]
}

fn dim_regions(study: Study) -> Text {
  title = "Dim regions, where too many events would be missed"
  grid = study.survey.grid
  found = study.dim_regions()
  if found.is_empty() { return section(title, "none") }

  var rows: List<List<Text>> = [["x mm", "y mm", "fewest photoelectrons", "events detected"]]
  for region in found {
    dimmest = study.dimmest_in(region)
    rows.push([
      stretch(region.along, grid.along),
      stretch(region.across, grid.across),
      photoelectrons(study.signal(dimmest)),
      events_detected(study, dimmest),
    ])
  }

  section(title, unicode.format_table(rows, [:left, :left, :right, :right]))
}

fn stretch(run: Run, ruler: Ruler) -> Text {
  "{millimeters(ruler.edge(run.from))} to {millimeters(ruler.edge(run.to))}"
}

fn conclusion(study: Study) -> Text {
  target = study.design.target
  (x, y) = study.survey.grid.position(study.verdict.light.dimmest)
  dimmest = study.dimmest()
  section(
    outcome(study),
    "The target is to detect {target.detected_percent}% of events at a threshold of"
      + " {target.threshold_photoelectrons}, which takes {photoelectrons(target.needed_signal())} photoelectrons on average.\n"
      + "The dimmest position, x={millimeters(x)} y={millimeters(y)} mm,"
      + " gives {photoelectrons(study.signal(dimmest))} and detects {events_detected(study, dimmest)}.\n"
      + timing_conclusion(study)
      + warnings.of(study).map(warning => warning.message).join("\n"),
  )
}

fn timing_conclusion(study: Study) -> Text {
  judged = study.verdict.timing else return ""
  "The timing target is {judged.readout.resolution_ns.text().without_trailing_zeros()} ns."
    + " Poorly timed slices: {judged.poor_count()} of {judged.slices.size}.\n"
}

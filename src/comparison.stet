// Writes several studies out side by side: a row for each, and then the warnings.
import printf
import unicode { Align }
import ./formats {
  arrival_time, coverage, events_detected, missing, outcome, percent_beside, photoelectrons,
  resolution_beside, section, share,
}
import ./plan { Plan }
import ./ranking { Candidate }
import ./study { Study }
import ./warnings

pub fn text(candidates: [Candidate], plan: Plan) -> Text uses nothing {
  order = ranking.ranked(candidates, plan)
  section("Designs {coverage(plan)}", figures(order) + own_warnings(order) + close_pairs(order))
}

fn figures(order: [Candidate]) -> Text {
  var titles: List<Text> = [
    "design", "verdict", "collected", "mean p.e.", "dimmest p.e.", "events detected", "spread ns",
    "at bounce limit",
  ]
  is_any_timed = order.any(candidate => candidate.study.verdict.timing is not none)
  if is_any_timed { titles += ["events timed", "resolution ns"] }

  alignments: List<Align> = [:left, :left] + List.filled(titles.size - 2, Align.right)
  var rows: List<List<Text>> = [titles]
  for candidate in order {
    var row: List<Text> = [candidate.name, outcome(candidate.study)]
    row += light_columns(candidate.study)
    if is_any_timed { row += timing_columns(candidate.study) }
    rows.push(row)
  }

  unicode.format_table(rows, alignments)
}

fn light_columns(study: Study) -> List<Text> {
  total = study.survey.total()
  [
    share(total.collected(), total),
    photoelectrons(study.signal(total)),
    photoelectrons(study.signal(study.dimmest())),
    events_detected(study, study.dimmest()),
    arrival_time(total.widest_spread()),
    "{total.at_bounce_limit}",
  ]
}

fn timing_columns(study: Study) -> List<Text> {
  judged = study.verdict.timing else return [missing, missing]
  [
    percent_beside(judged.lowest_percent_timed(), study.design.target.detected_percent),
    resolution_beside(judged.worst_resolution(), judged.readout.resolution_ns),
  ]
}

fn own_warnings(order: [Candidate]) -> Text {
  var lines = ""
  for candidate in order {
    for warning in warnings.of(candidate.study) {
      lines += "{shown_name(candidate)}: {warning.message}\n"
    }
  }

  lines
}

fn close_pairs(order: [Candidate]) -> Text {
  var lines = ""
  for place in ranking.close_places(order) {
    lines += "{shown_name(order[place - 1])} and {shown_name(order[place])}"
      + " are too close to rank. Raise --photons to be sure.\n"
  }

  lines
}

fn shown_name(candidate: Candidate) -> Text { printf.replace_control_chars(candidate.name) }

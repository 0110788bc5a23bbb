// These tests draw designs and runs, and check which warnings both commands print for them.
import ./design
import ./geometry { Face }
import ./printed
import ./report { Candidate }
import ./study { Study }
import ./survey { Plan }

type Few = Int where 1 <= it <= 4
type Dozen = Int where 1 <= it <= 12
type Dozens = Int where 1 <= it <= 40

// A report ends with its warnings, and a comparison has to give the same ones in the same order.
fn warnings(study: Study) -> List<Text> {
  verdict = if study.verdict.passes { "PASS" } else { "FAIL" }
  lines = printed.section(report.full(study), verdict).filter(line => line.contains("Raise --"))
  compared = report.comparison([Candidate { name: "bar", study }], study.plan)
  expect printed.section(compared, "Designs")[2..] == lines.map(line => "bar: {line}")
  lines
}

// A patch that starts and ends on a multiple of 5 mm, unless it's on an end, where it has no x.
data Placed { face: Face, start: Dozen, size: Dozen }
type Placings = List<Placed> where 1 <= it.size <= 6

fn Placed.edges(self) -> (Int, Int) {
  match @face {
    :left => (0, 0)
    :right => (120, 120)
    else => (5 * @start, 5 * (@start + @size))
  }
}

fn Placed.middle(self) -> F64 { F64(@edges().0 + @edges().1) / 2.0 }

// Each sensor has a lane of its own, so that none overlap.
fn Placed.entry(self, lane: Int) -> Text {
  x = if @face is :left | :right { "" } else { "\"x_mm\": [{@edges().0}, {@edges().1}]," }
  axis = if @face is :front | :back { "z" } else { "y" }
  "\{\"name\": \"s{lane}\", \"face\": \"{@face.name}\", {x}"
    + " \"{axis}_mm\": [{lane}, {lane + 1}], \"efficiency\": 1}"
}

// A position is only dim if none of its photons is detected. If it's timed, it always fails.
fn dotted_bar(placings: [Placed], is_timed: Bool) -> Text {
  template = `
    {
      "bar": {"length_mm": 120, "width_mm": 6, "thickness_mm": 6},
      "plastic": {"absorption_length_mm": 2100},
      "finish": {"surface": "polished", "wrap": "mirror_film"},
      "sensors": [SENSORS], TIMING
      "target": {"photons_per_event": 1, "threshold_photoelectrons": 1, "detected_percent": 0.1}
    }
    `
  timing = `"timing": {"ends": [["s0"]], "trigger_photoelectrons": 99, "resolution_ns": 1},`
  template
    .replace("SENSORS", List.filled_by(placings.size, at => placings[at].entry(at)).join(","))
    .replace("TIMING", if is_timed { timing } else { "" })
}

const grid_warning = "The grid may miss dim spots between sensors. Raise --along to be sure."

test "a bar with no dim position is warned of any two sensors that the grid can't look between" (
  placings: Placings,
  is_timed: Bool,
  along: Dozen,
  across: Few,
  photons: Dozens,
) {
  study = Study.run(design.read(dotted_bar(placings, is_timed)), Plan { photons, along, across })
  is_crowded = placings.any(one => placings.any(other => {
    one.face == other.face and 0.0 < one.middle() - other.middle() < 240.0 / F64(along)
  }))

  is_lit = study.survey.cells.all(cell => cell.detected() > 0)
  expect warnings(study).has(grid_warning) == (is_lit and is_crowded)
}

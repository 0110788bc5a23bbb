import ./plan { Plan }
import ./testing/drafts { lossy }
import ./testing/fates { times_at, traced }
import ./testing/sizes { Dozens, Few }

fn any_ends() -> List<List<Text>> {
  choices: List<List<List<Text>>> = [
    [["near"], ["far"]],
    [["far"], ["near"]],
    [["far", "near"]],
    [["far"]],
  ]
  each(choices)
}

fn surveyed(ends: List<List<Text>>, plan: Plan) -> TimedSurvey {
  design = lossy().timed(ends, trigger: 2, resolution_ns: 1).design()
  run(Setup(design.detector, plan), design.target, design.timing else panic("it has timing"))
}

test "timing changes no position's tally" (photons: Dozens, along: Few, across: Few, seed: Int) {
  plan = Plan { photons: 4 * photons, along, across, bounce_limit: 20, seed }
  expect surveyed(any_ends(), plan).light == survey.run(Setup(lossy().design().detector, plan))
}

test "an end fires by its own sensors' photons from the position, each taken once" (
  photons: Dozens,
  along: Few,
  across: Few,
  seed: Int,
) {
  (ends, plan) = (any_ends(), Plan { photons, along, across, seed })
  untimed = lossy().design()
  expected = traced(untimed.detector, plan).map(flash => ends.map(names => {
    sensors = names.map(name => Int(name == "far"))
    Firing(times_at(sensors, flash.fates), photons, untimed.target, 2)
  }))

  expect surveyed(ends, plan).firings == expected
}

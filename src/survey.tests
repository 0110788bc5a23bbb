import ./photon { Loss }
import ./plan { Plan }
import ./testing/drafts { lossy }
import ./testing/fates { count_of, times_at, traced }
import ./testing/sizes { Dozens, Few }

fn surveyed(plan: Plan) -> Survey { run(Setup(lossy().design().detector, plan)) }

test "a survey matches a plain list of every photon's fate" (
  photons: Dozens,
  along: Few,
  across: Few,
  bounce_limit: Dozens,
  seed: Int,
) {
  plan = Plan { photons, along, across, bounce_limit, seed }
  survey = surveyed(plan)
  flashes = traced(lossy().design().detector, plan)
  for slice in 0..along {
    for lane, tally in survey.slice(slice) {
      fates = flashes[slice * across + lane].fates
      expect tally.at_bounce_limit == count_of(fates, :at_bounce_limit)
      for loss in Loss.all { expect tally.lost(loss) == count_of(fates, :lost(loss)) }
      for at, sensor in tally.by_sensor { expect sensor.count == times_at([at], fates).size }
    }

    expect survey.slice_total(slice).launched == photons * across
  }

  expect survey.total().launched == photons * along * across
}

test "the seed decides the result" {
  plan = Plan { photons: 100, along: 2 }
  expect surveyed(plan) == surveyed(plan)
  expect surveyed(plan) != surveyed(Plan { ..plan, seed: 2 })
}

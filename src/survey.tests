import ./detector { Finish, Plastic }
import ./geometry { Bar, Face, Patch, Span }
import ./layout { Layout, Sensor }
import ./photon { Loss }
import ./testing/fates { count_of, times_at, traced }
import ./testing/sizes { Dozens, Few }

fn two_ended() -> Detector {
  sensors = [Face.left, Face.right].map(face => Sensor {
    name: face.name,
    patch: Patch { face, u: Span { from: 0, to: 40 }, v: Span { from: 0, to: 10 } },
    efficiency: 0.7,
    coupling_index: 1.5,
  })

  var finishes = [Finish { roughness_deg: 2.0, covering: :shiny_sheet, reflectivity: 0.8 }; 6]
  finishes[Int(Face.back)].covering = :nothing
  Detector {
    layout: Layout(Bar { length_mm: 120, width_mm: 60, thickness_mm: 10 }, sensors),
    plastic: Plastic { absorption_length_mm: 500 },
    finishes,
  }
}

test "a survey matches a plain list of every photon's fate" (
  photons: Dozens,
  along: Few,
  across: Few,
  bounce_limit: Dozens,
  seed: Int,
) {
  plan = Plan { photons, along, across, bounce_limit, seed }
  survey = run(two_ended(), plan)
  flashes = traced(two_ended(), plan)
  for slice in 0..along {
    for lane, tally in survey.slice(slice) {
      fates = flashes[slice * across + lane].fates
      expect tally.at_bounce_limit == count_of(fates, :at_bounce_limit)
      for loss in Loss.all { expect tally.lost(loss) == count_of(fates, :lost(loss)) }
      for at, sensor in tally.by_sensor { expect sensor.count == times_at([at], fates).size }
    }

    expect survey.slice_total(slice).launched == photons * across
  }

  expect survey.total().launched == photons * along * across
}

test "the seed decides the result" {
  plan = Plan { photons: 100, along: 2 }
  expect run(two_ended(), plan) == run(two_ended(), plan)
  expect run(two_ended(), plan) != run(two_ended(), Plan { ..plan, seed: 2 })
}

const target = Target { photons_per_event: 20, threshold_photoelectrons: 1, detected_percent: 50.0 }

fn any_ends() -> List<List<Text>> {
  choices: List<List<List<Text>>> = [
    [["left"], ["right"]],
    [["right"], ["left"]],
    [["right", "left"]],
    [["right"]],
  ]
  each(choices)
}

fn readout(ends: [List<Text>]) -> Readout {
  wiring = Wiring(two_ended().layout.sensors, ends)
  Readout { wiring, trigger_photoelectrons: 2, resolution_ns: 1, jitter_ns: 0 }
}

test "timing changes no position's tally" (photons: Dozens, along: Few, across: Few, seed: Int) {
  plan = Plan { photons: 4 * photons, along, across, bounce_limit: 20, seed }
  timed = run_timed(two_ended(), plan, target, readout(any_ends()))
  expect timed.light == run(two_ended(), plan)
}

test "an end fires by its own sensors' photons from the position, each taken once" (
  photons: Dozens,
  along: Few,
  across: Few,
  seed: Int,
) {
  ends = any_ends()
  plan = Plan { photons, along, across, seed }
  expected = traced(two_ended(), plan).map(flash => ends.map(names => {
    sensors = names.map(name => Int(name == "right"))
    Firing(times_at(sensors, flash.fates), photons, target, 2)
  }))

  expect run_timed(two_ended(), plan, target, readout(ends)).firings == expected
}

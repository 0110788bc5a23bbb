import ./detector { Finish, Plastic }
import ./geometry { Bar, Face, Patch, Span }
import ./layout { Layout, Sensor }

type Few = Int where 1 <= it <= 3
type Dozens = Int where 1 <= it <= 50

fn two_ended() -> Detector {
  sensors = [Face.left, Face.right].map(face => Sensor {
    name: face.name,
    patch: Patch { face, u: Span { from: 0, to: 40 }, v: Span { from: 0, to: 10 } },
    efficiency: 0.7,
    coupling_index: 1.5,
  })

  var finishes = [Finish { roughness_deg: 2.0, covering: :shiny_sheet, reflectivity: 0.8 }; 6]
  finishes[Int(Face.back)].covering = :nothing
  Detector {
    layout: Layout(Bar { length_mm: 120, width_mm: 60, thickness_mm: 10 }, sensors),
    plastic: Plastic { absorption_length_mm: 500 },
    finishes,
  }
}

test "a survey matches a plain list of every photon's fate" (
  photons: Dozens,
  along: Few,
  across: Few,
  bounce_limit: Dozens,
  seed: Int,
) {
  survey = run(two_ended(), Plan { photons, along, across, bounce_limit, seed })
  tracer = Tracer(two_ended())
  for slice in 0..along {
    for lane, tally in survey.slice(slice) {
      (x, y) = (F64((120 * slice + 60) / along), F64((60 * lane + 30) / across))
      fates = List.filled_by(photons, number => {
        var rng = random.stream(seed, (slice * across + lane) * photons + number)
        tracer.trace(x, y, bounce_limit, edit rng)
      })

      expect tally.at_bounce_limit == fates.count(fate => fate is :at_bounce_limit)
      for loss in Loss.all {
        expect tally.lost(loss) == fates.count(fate => fate == :lost(loss))
      }

      for at, sensor in tally.by_sensor {
        expect sensor.count == fates.count(fate => fate is :detected(index, _) and index == at)
      }
    }

    expect survey.slice_total(slice).launched == photons * across
  }

  expect survey.total().launched == photons * along * across
}

expect Plan {} == Plan { photons: 20_000, along: 20, across: 3, bounce_limit: 10_000, seed: 1 }

test "the seed decides the result" {
  plan = Plan { photons: 100, along: 2 }
  expect run(two_ended(), plan) == run(two_ended(), plan)
  expect run(two_ended(), plan) != run(two_ended(), Plan { ..plan, seed: 2 })
}

const target = Target { photons_per_event: 20, threshold_photoelectrons: 1, detected_percent: 50.0 }

fn any_ends() -> List<List<Text>> {
  choices: List<List<List<Text>>> = [
    [["left"], ["right"]],
    [["right"], ["left"]],
    [["right", "left"]],
    [["right"]],
  ]
  each(choices)
}

fn readout(ends: [List<Text>]) -> Readout {
  wiring = Wiring(two_ended().layout.sensors, ends)
  Readout { wiring, trigger_photoelectrons: 2, resolution_ns: 1, jitter_ns: 0 }
}

test "timing changes no position's tally" (photons: Dozens, along: Few, across: Few, seed: Int) {
  plan = Plan { photons: 4 * photons, along, across, bounce_limit: 20, seed }
  timed = run_timed(two_ended(), plan, target, readout(any_ends()))
  expect Survey { ..timed, firings: [] } == run(two_ended(), plan)
}

test "an end fires by its own sensors' photons from the position, each taken once" (
  photons: Dozens,
  along: Few,
  across: Few,
  seed: Int,
) {
  ends = any_ends()
  survey = run_timed(two_ended(), Plan { photons, along, across, seed }, target, readout(ends))
  tracer = Tracer(two_ended())
  expected = List.filled_by(along * across, cell => {
    (x, y) = ((120 * (cell / across) + 60) / along, (60 * (cell % across) + 30) / across)
    fates = List.filled_by(photons, number => {
      var rng = random.stream(seed, cell * photons + number)
      tracer.trace(F64(x), F64(y), 10_000, edit rng)
    })

    ends.map(names => {
      times = fates.filter_map(fate => {
        :detected(sensor, time) = fate else return none
        if names.has(["left", "right"][sensor]) { time } else { none }
      })

      Firing(times, fates.size, target, 2)
    })
  })

  expect survey.firings == expected
}

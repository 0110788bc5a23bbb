// These tests run the real main on a simulated machine, and check its exit codes and refusals.
import json
import server/scenarios { CommandResult, run_command, start_command, write_file }
import ./detector { Plastic }
import ./geometry { Bar, Face }
import ./testing/drafts {
  Draft, RowDraft, SensorDraft, blind, finish, ideal, leaky, target, timed_bar, two_ended,
}

// Other modules' tests use these two to run the command.
pub fn with_tool(scene: fn()) { scenarios.run(main, autostart: false, () => scene()) }

pub fn write_design(name: Str, draft: Draft) { write_file(name, draft.text()) }

// Its "top" sensor is on the left face too.
fn crowded() -> Draft {
  var draft = ideal()
  draft.sensors[Int(Face.top)].face = :left
  draft
}

test "a comparison passes if every design does, and is refused if any is" with scenarios {
  with_tool(() => {
    write_design("ideal", ideal())
    write_design("blind", blind())
    write_design("crowded", crowded())
    expect run_command("compare ideal ideal --photons 1").exit_code == 0
    expect run_command("compare ideal blind ideal --photons 1").exit_code == 1
    for arguments in ["compare", "compare ideal crowded"] {
      ran = run_command(arguments)
      expect ran.exit_code == 2 and ran.stdout == ""
    }
  })
}

test "a report that can't be written exits with 3" with scenarios {
  with_tool(() => {
    write_design("ideal", ideal())
    process = start_command("report ideal --photons 1")
    process.close_output()
    expect process.wait_for_exit(1m) == 3
  })
}

test "a design or an option that can't be used exits with 2, and prints no report" with scenarios {
  with_tool(() => {
    write_design("ideal", ideal())
    write_design("crowded", crowded())
    expect run_command("report crowded") == CommandResult {
      exit_code: 2,
      stderr: "scintillator: crowded: sensors \"left\" and \"top\" overlap on the left face\n",
    }

    expect run_command("report missing")
      == CommandResult { exit_code: 2, stderr: "scintillator: missing: no such file or folder\n" }
    for option in ["--photons", "--along", "--across", "--bounce-limit"] {
      ran = run_command("report ideal {option} 0")
      expect ran.exit_code == 2 and ran.stdout == "" and ran.stderr.contains(option)
    }
  })
}

test "an option past its limit is refused" with scenarios {
  with_tool(() => {
    write_design("ideal", ideal())
    for option in [
      "--along 1001",
      "--across 1001",
      "--photons 1000000001",
      "--bounce-limit 1000000001",
    ] {
      ran = run_command("report ideal {option}")
      expect ran.exit_code == 2 and ran.stdout == ""
    }
  })
}

test "a patch that overhangs its face is refused" with scenarios {
  with_tool(() => {
    var wide = leaky()
    wide.sensors[0].y_mm = [0, 20.001]
    write_design("wide", wide)
    expect run_command("report wide") == CommandResult {
      exit_code: 2,
      stderr: "scintillator: wide: sensor \"tube\" overhangs the left face,"
        + " where y is 0 to 20 mm and z is 0 to 20 mm\n",
    }
  })
}

// The bar of examples/two-ended.json.
fn long_bar() -> Draft {
  Draft {
    bar: Bar { length_mm: 1000, width_mm: 60, thickness_mm: 10 },
    plastic: Plastic { absorption_length_mm: 2100 },
    finish: finish(:polished, :foil),
    sensors: [
      SensorDraft { name: "near", face: :left, y_mm: [27, 33], z_mm: [2, 8], efficiency: 0.4 },
      SensorDraft { name: "far", face: :right, y_mm: [27, 33], z_mm: [2, 8], efficiency: 0.4 },
    ],
    target: target(photons_per_event: 20_000, threshold: 40, percent: 99.0),
  }
}

test "patches that overlap by a micrometer are refused" with scenarios {
  var draft = long_bar()
  draft.sensors.push(SensorDraft {
    name: "extra",
    face: :left,
    y_mm: [32.999, 39],
    z_mm: [2, 8],
    efficiency: 0.4,
  })

  with_tool(() => {
    write_design("d.json", draft)
    expect run_command("report d.json --photons 100 --along 1 --across 1") == CommandResult {
      exit_code: 2,
      stderr: "scintillator: d.json: sensors \"near\" and \"extra\" overlap on the left face\n",
    }
  })
}

test "a comparison is refused if a row's last sensor overhangs in its last design" with scenarios {
  var draft = long_bar()
  draft.sensors[1].y_mm = [3, 9]
  draft.sensors[1].row = RowDraft { count: 4, along: "y", pitch_mm: 17.001 }
  with_tool(() => {
    write_design("good.json", long_bar())
    write_design("d.json", draft)
    expect run_command("compare good.json d.json --photons 100 --along 1 --across 1")
      == CommandResult {
        exit_code: 2,
        stderr: "scintillator: d.json: sensor \"far.4\" overhangs the right face,"
          + " where y is 0 to 60 mm and z is 0 to 10 mm\n",
      }
  })
}

test "timing that's null is refused, and isn't taken to mean none" with scenarios {
  var tree = json.Tree.read_json(long_bar().text()) else panic("a draft is JSON")
  expect tree.put("timing", :null)
  with_tool(() => {
    write_file("d.json", tree.json())
    expect run_command("report d.json --photons 100 --along 1 --across 1")
      == CommandResult { exit_code: 2, stderr: "scintillator: d.json: timing: can't be null\n" }
  })
}

test "a sensor that's wired to both ends is refused by name" with scenarios {
  with_tool(() => {
    twice = two_ended()
      .timed([["near"], ["far", "near"]], trigger: 3, resolution_ns: 0.25, jitter_ns: 0.05)
    write_design("twice.json", twice)
    expect run_command("report twice.json --photons 500 --along 1 --across 1") == CommandResult {
      exit_code: 2,
      stderr: "scintillator: twice.json: timing.ends: sensor \"near\" is listed twice\n",
    }
  })
}

test "a timed design with too few photons is refused, with the least that would do" with scenarios {
  command = each("report bar.json", "compare untimed.json bar.json")
  across = each(3, 2)
  with_tool(() => {
    write_design("untimed.json", two_ended())
    write_design("bar.json", timed_bar())
    grid = "--along 2 --across {across}"
    expect run_command("{command} --photons {each(166, 499)} {grid}") == CommandResult {
      exit_code: 2,
      stderr: "scintillator: bar.json: timing needs each position to launch a whole event's photons."
        + " Raise --photons to at least 500.\n",
    }

    expect run_command("{command} --photons 500 {grid}").stderr == ""
  })
}

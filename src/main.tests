// These tests run the real main on a simulated machine, and check its exit codes and refusals.
import server/scenarios { CommandResult, run_command, start_command, write_file }
import ./geometry { Face }
import ./testing/drafts { Draft, blind, ideal, leaky, timed_bar, two_ended }

// Other modules' tests use these two to run the command.
pub fn with_tool(scene: fn()) { scenarios.run(main, autostart: false, () => scene()) }

pub fn write_design(name: Str, draft: Draft) { write_file(name, draft.text()) }

// Its "top" sensor is on the left face too.
fn crowded() -> Draft {
  var draft = ideal()
  draft.sensors[Int(Face.top)].face = :left
  draft
}

test "a comparison passes if every design does, and is refused if any is" with scenarios {
  with_tool(() => {
    write_design("ideal", ideal())
    write_design("blind", blind())
    write_design("crowded", crowded())
    expect run_command("compare ideal ideal --photons 1").exit_code == 0
    expect run_command("compare ideal blind ideal --photons 1").exit_code == 1
    for arguments in ["compare", "compare ideal crowded"] {
      ran = run_command(arguments)
      expect ran.exit_code == 2 and ran.stdout == ""
    }
  })
}

test "a report that can't be written exits with 3" with scenarios {
  with_tool(() => {
    write_design("ideal", ideal())
    process = start_command("report ideal --photons 1")
    process.close_output()
    expect process.wait_for_exit(1m) == 3
  })
}

test "a design or an option that can't be used exits with 2, and prints no report" with scenarios {
  with_tool(() => {
    write_design("ideal", ideal())
    write_design("crowded", crowded())
    expect run_command("report crowded") == CommandResult {
      exit_code: 2,
      stderr: "scintillator: crowded: sensors \"left\" and \"top\" overlap on the left face\n",
    }

    expect run_command("report missing")
      == CommandResult { exit_code: 2, stderr: "scintillator: missing: no such file or folder\n" }
    for option in ["--photons", "--along", "--across", "--bounce-limit"] {
      ran = run_command("report ideal {option} 0")
      expect ran.exit_code == 2 and ran.stdout == "" and ran.stderr.contains(option)
    }
  })
}

test "an option past its limit is refused" with scenarios {
  with_tool(() => {
    write_design("ideal", ideal())
    for option in [
      "--along 1001",
      "--across 1001",
      "--photons 1000000001",
      "--bounce-limit 1000000001",
    ] {
      ran = run_command("report ideal {option}")
      expect ran.exit_code == 2 and ran.stdout == ""
    }
  })
}

test "a patch that overhangs its face is refused" with scenarios {
  with_tool(() => {
    var wide = leaky()
    wide.sensors[0].y_mm = [0, 20.001]
    write_design("wide", wide)
    expect run_command("report wide") == CommandResult {
      exit_code: 2,
      stderr: "scintillator: wide: sensor \"tube\" overhangs the left face,"
        + " where y is 0 to 20 mm and z is 0 to 20 mm\n",
    }
  })
}

test "a sensor that's wired to both ends is refused by name" with scenarios {
  with_tool(() => {
    twice = two_ended()
      .timed([["near"], ["far", "near"]], trigger: 3, resolution_ns: 0.25, jitter_ns: 0.05)
    write_design("twice.json", twice)
    expect run_command("report twice.json --photons 500 --along 1 --across 1") == CommandResult {
      exit_code: 2,
      stderr: "scintillator: twice.json: timing.ends: sensor \"near\" is listed twice\n",
    }
  })
}

test "a timed design with too few photons is refused, with the least that would do" with scenarios {
  command = each("report bar.json", "compare untimed.json bar.json")
  across = each(3, 2)
  with_tool(() => {
    write_design("untimed.json", two_ended())
    write_design("bar.json", timed_bar())
    grid = "--along 2 --across {across}"
    expect run_command("{command} --photons {each(166, 499)} {grid}") == CommandResult {
      exit_code: 2,
      stderr: "scintillator: bar.json: timing needs each position to launch a whole event's photons."
        + " Raise --photons to at least 500.\n",
    }

    expect run_command("{command} --photons 500 {grid}").stderr == ""
  })
}

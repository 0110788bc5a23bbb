// These tests run the real main on a simulated machine.
import server/scenarios { CommandResult, run_command, start_command, write_file }
import ./geometry { Face }
import ./testing/drafts { Draft, blind, finish, ideal, leaky, timed_bar, two_ended }
import ./testing/printed { section }

// Other modules' tests use these two to run the command.
pub fn with_tool(scene: fn()) { scenarios.run(main, autostart: false, () => scene()) }

pub fn write_design(name: Str, draft: Draft) { write_file(name, draft.text()) }

// Its "top" sensor is on the left face too.
fn crowded() -> Draft {
  var draft = ideal()
  draft.sensors[Int(Face.top)].face = :left
  draft
}

test "a design that detects every photon passes" with scenarios {
  with_tool(() => {
    write_design("ideal", ideal())
    ran = run_command("report ideal --along 2 --across 2 --photons 100")
    graph = "#".repeat(30)
    expect ran.exit_code == 0 and ran.stderr == ""
    expect section(ran.stdout, "Light") == [
      "x mm collected y=2.5 y=7.5",
      "2.5 100.00% 3.0 3.0 {graph}",
      "7.5 100.00% 3.0 3.0 {graph}",
    ]
    expect section(ran.stdout, "PASS") == [
      "The target is to detect 90% of events at a threshold of 1, which takes 2.3 photoelectrons on average.",
      "The dimmest position, x=2.5 y=2.5 mm, gives 3.0 and detects 95.02%.",
    ]
  })
}

test "a design that collects every photon but detects none fails" with scenarios {
  with_tool(() => {
    write_design("blind", blind())
    ran = run_command("report blind --along 1 --across 1 --photons 100")
    expect ran.exit_code == 1
    expect section(ran.stdout, "Light")[1] == "5 100.00% 0.0*"
    expect section(ran.stdout, "FAIL")[1].ends_with("detects 0.00%.")
  })
}

test "the printed fates add up to the photons that were launched" with scenarios {
  with_tool(() => {
    write_design("leaky", leaky())
    ran = run_command("report leaky --along 3 --across 2 --photons 333 --bounce-limit 5")
    counts =
      section(ran.stdout, "Fates").filter_map(line => line.words().list().reversed()[1].to_int())
    expect counts.size == 7 and counts.all(count => count > 0)
    expect counts[..6].sum() == 1998 and counts[6] == 1998
    expect section(ran.stdout, "Fates")[5].starts_with("reached the bounce limit of 5")
  })
}

test "a design or an option that can't be used exits with 2, and prints no report" with scenarios {
  with_tool(() => {
    write_design("ideal", ideal())
    write_design("crowded", crowded())
    expect run_command("report crowded") == CommandResult {
      exit_code: 2,
      stderr: "scintillator: crowded: sensors \"left\" and \"top\" overlap on the left face\n",
    }

    expect run_command("report missing")
      == CommandResult { exit_code: 2, stderr: "scintillator: missing: no such file or folder\n" }
    for option in ["--photons", "--along", "--across", "--bounce-limit"] {
      ran = run_command("report ideal {option} 0")
      expect ran.exit_code == 2 and ran.stdout == "" and ran.stderr.contains(option)
    }
  })
}

test "an option past its limit is refused" with scenarios {
  with_tool(() => {
    write_design("ideal", ideal())
    for option in [
      "--along 1001",
      "--across 1001",
      "--photons 1000000001",
      "--bounce-limit 1000000001",
    ] {
      ran = run_command("report ideal {option}")
      expect ran.exit_code == 2 and ran.stdout == ""
    }
  })
}

test "a patch that overhangs its face is refused" with scenarios {
  with_tool(() => {
    var wide = leaky()
    wide.sensors[0].y_mm = [0, 20.001]
    write_design("wide", wide)
    expect run_command("report wide") == CommandResult {
      exit_code: 2,
      stderr: "scintillator: wide: sensor \"tube\" overhangs the left face,"
        + " where y is 0 to 20 mm and z is 0 to 20 mm\n",
    }
  })
}

test "a report that can't be written exits with 3" with scenarios {
  with_tool(() => {
    write_design("ideal", ideal())
    process = start_command("report ideal --photons 1")
    process.close_output()
    expect process.wait_for_exit(1m) == 3
  })
}

// The first, mean and spread of a row of arrival times.
fn times(row: Str) -> List<F64> { row.words().list()[3..].filter_map(word => word.to_float()) }

test "in a small cube, the arrival times are those of the plastic's decay" with scenarios {
  with_tool(() => {
    write_design("ideal", ideal())
    output = run_command("report ideal --along 1 --across 1 --photons 60000").stdout
    for face in Face.all {
      row = section(output, "Arrival times at sensor \"{face.name}\"")[1]
      [first, mean, spread] = times(row) else panic("a row has three times")
      expect first < 0.05 and mean.is_near(2.13, 0.1) and spread.is_near(2.1, 0.12)
    }
  })
}

test "light from farther along the bar arrives later" with scenarios {
  with_tool(() => {
    var guide = leaky()
    guide.finish.surface = :cast
    guide.faces["bottom"] = finish(:cast, :black_paper)
    write_design("guide", guide)
    output = run_command("report guide --along 2 --photons 2000").stdout
    [_, near, far] = section(output, "Arrival times") else panic("there are two slices")

    // Light crosses 150 mm of plastic in 0.79 ns, and 450 mm in 2.37 ns.
    expect 0.79 <= times(near)[0] < 2.37 <= times(far)[0]
  })
}

test "a sensor that sees nothing has no times" with scenarios {
  with_tool(() => {
    write_design("blind", blind())
    output = run_command("report blind --along 1 --photons 100").stdout
    expect section(output, "Arrival times")[1] == "5 0.0 0 - - -"
  })
}

test "a bar that's bright by its sensor fails for its dim far end" with scenarios {
  with_tool(() => {
    write_design("ideal", ideal())
    write_design("leaky", leaky())
    ran = run_command("report leaky --along 3 --across 2 --photons 10000")
    expect ran.exit_code == 1
    expect section(ran.stdout, "Light")[1..].map(row => row.count("*")) == [0, 2, 2]
    [_, region] = section(ran.stdout, "Dim regions") else panic("there's one region")
    expect region.starts_with("200 to 600 0 to 20 ")
    [_, dimmest] = section(ran.stdout, "FAIL") else panic("there's no warning")
    expect dimmest.starts_with("The dimmest position, x=500 ")
    [signal, percent] = region.words().list()[6..] else panic("a region has two figures")
    expect dimmest.ends_with("gives {signal} and detects {percent}.")
    expect section(run_command("report ideal --photons 1").stdout, "Dim regions") == ["none"]
  })
}

test "a comparison passes if every design does, and is refused if any is" with scenarios {
  with_tool(() => {
    write_design("ideal", ideal())
    write_design("blind", blind())
    write_design("crowded", crowded())
    expect run_command("compare ideal ideal --photons 1").exit_code == 0
    expect run_command("compare ideal blind ideal --photons 1").exit_code == 1
    for arguments in ["compare", "compare ideal crowded"] {
      ran = run_command(arguments)
      expect ran.exit_code == 2 and ran.stdout == ""
    }
  })
}

test "a sensor that's wired to both ends is refused by name" with scenarios {
  with_tool(() => {
    twice = two_ended()
      .timed([["near"], ["far", "near"]], trigger: 3, resolution_ns: 0.25, jitter_ns: 0.05)
    write_design("twice.json", twice)
    expect run_command("report twice.json --photons 500 --along 1 --across 1") == CommandResult {
      exit_code: 2,
      stderr: "scintillator: twice.json: timing.ends: sensor \"near\" is listed twice\n",
    }
  })
}

test "a timed design with too few photons is refused, with the least that would do" with scenarios {
  command = each("report bar.json", "compare untimed.json bar.json")
  across = each(3, 2)
  with_tool(() => {
    write_design("untimed.json", two_ended())
    write_design("bar.json", timed_bar())
    grid = "--along 2 --across {across}"
    expect run_command("{command} --photons {each(166, 499)} {grid}") == CommandResult {
      exit_code: 2,
      stderr: "scintillator: bar.json: timing needs each position to launch a whole event's photons."
        + " Raise --photons to at least 500.\n",
    }

    expect run_command("{command} --photons 500 {grid}").stderr == ""
  })
}

// The command line. Only this module reads files and prints.
import cli
import io
import system
import ./comparison
import ./design { Design }
import ./plan { Plan }
import ./ranking { Candidate }
import ./report
import ./study { Study, least_photons }

// Follows light through a wrapped scintillator bar, and says whether a design meets its target.
type Command =
  | report(design: cli.File, Plan)   // report on one design
  | compare(designs: Designs, Plan)  // rank several designs

type Designs = List<cli.File> where it.size > 0

Command is cli.Cli

spec fn Command.design_count(self) -> Int {
  if self is :compare(designs, _) { designs.size } else { 1 }
}

const exit_failed = 1
const exit_refused = 2
const exit_output_lost = 3

data Unusable { message: Text }

fn load(file: cli.File, plan: Plan) -> Design {
  source = io.read_text(file.path()) catch e { fail Unusable { message: "{e.unquoted()}" } }
  loaded = design.read(source) catch e { fail Unusable { message: "{file}: {e.reason}" } }
  least = least_photons(loaded)
  if plan.photons < least {
    fail Unusable {
      message: "{file}: timing needs each position to launch a whole event's photons."
        + " Raise --photons to at least {least}.",
    }
  }

  loaded
}

// Returns the output, and whether every design passed.
fn run(command: Command) -> (Text, Bool) {
  claim if succeeds {
    result.1 == every Study.run(_, _) returned study { study.verdict.passes }
  }

  // A pass can't come from running fewer designs than were named.
  claim if succeeds { Study.run.calls.size == command.design_count() }

  // No timed design is run with less than an event's photons from each position.
  claim before Study.run(tried, plan) {
    tried.timing is none or plan.photons >= tried.target.photons_per_event
  }

  match command {
    :report(file, plan) => {
      study = Study.run(load(file, plan), plan)
      (report.text(study), study.verdict.passes)
    }
    :compare(files, plan) => {
      // All are read first, so that a mistake in the last is found without a wait.
      designs = files.map(file => load(file, plan))
      candidates = List.filled_by(files.size, at => Candidate {
        name: "{files[at]}",
        study: Study.run(designs[at], plan),
      })

      passes = candidates.all(candidate => candidate.study.verdict.passes)
      (comparison.text(candidates, plan), passes)
    }
  }
}

fn main() -> u8 {
  // A script that goes by the exit code is never told that a failing design passed.
  claim if result == 0 {
    every Study.run(_, _) returned study { study.verdict.passes }
  }

  command = cli.read<Command>("scintillator") catch e { return cli.report(e) }
  (output, passes) = run(command) catch e {
    return io.report(exit_refused, "scintillator: {system.unquoted_line(e.message)}")
  }

  io.write_stdout(output) catch e {
    return io.report(exit_output_lost, "scintillator: the output is incomplete: {e}")
  }

  if passes { 0 } else { exit_failed }
}

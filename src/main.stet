// county-stitch --adjacency FILE --plan FILE [OPTION...] CHECKER [ARGUMENT...]
import cli
import cores
import exec
import io
import logging
import system
import tasks
import ./backlog { Backlog }
import ./checks
import ./findings { Findings }
import ./inputs { Inputs }
import ./mistakes { InvalidInput }
import ./plan_file
import ./state_map { StateMap }
import ./stitch
import ./summary

// Runs CHECKER on each county, and reports each district as contiguous, split or unknown.
data Options {
  adjacency: cli.File,     // lines of PRECINCT COUNTY NEIGHBOR...
  plan: cli.File,          // lines of PRECINCT DISTRICT
  csv: Bool,               // read the plan as CSV, with or without a header
  allow: cli.File?,        // lines of PRECINCT PRECINCT REASON..., such as bridges and ferries
  water: Text?,            // the district that is unassigned water, and gets no verdict
  jobs: Jobs?,             // how many counties to check at once (default: one for each CPU)
  timeout: Timeout = 60s,  // the deadline for each county
  checker: cli.Setting,    // the program that checks one county
  arguments: cli.Rest,     // its arguments
}

Options is cli.Cli {
  adjacency as "--adjacency FILE"
  plan as "--plan FILE"
  allow as "--allow FILE"
  water as "--water NAME"
  timeout as "--timeout DURATION"
  checker as "CHECKER"
  arguments as "ARGUMENT"
}

type Jobs = Int where it >= 1, "has to be at least 1"
type Timeout = Duration where it > 0s, "has to be more than 0s"

fn read_inputs(options: Options) -> Inputs {
  files = inputs.Files {
    adjacency: options.adjacency.path(),
    plan: options.plan.path(),
    format: if options.csv { :csv } else { :words },
    allow: options.allow?.path(),
  }

  inputs.read(files, options.water.map(name => system.raw_name_bytes(name)))
}

fn report_invalid(options: Options, mistake: InvalidInput) -> u8 {
  file = match mistake.source {
    :adjacency => options.adjacency.text()
    :plan => options.plan.text()
    :allowances => options.allow?.text() else panic("only a file that was named has mistakes")
  }

  place: LogLine = if mistake.line is some(line) { "{file}, line {line}" } else { "{file}" }
  io.report(2, "county-stitch: {place}: {mistake.message}")
}

fn log_header(header: plan_file.Row) {
  logging.info("header skipped", [("first", "{header.precinct}"), ("second", "{header.district}")])

  // This lets the backlog write it before the first check starts, without waiting for a reader.
  _ = tasks.sleep(0s)
}

// Also returns any lines that are left to log. The real Log and Stdout have to stay off this list,
// since they block until their reader is ready, and meanwhile no check would be read or stopped.
fn run_checks(
  map: StateMap,
  header: plan_file.Row?,
  options: checks.Options,
) -> (Findings, List<LogLine>) uses programs, tasks, Clock, Exec.standard_stream, Log.implement {
  with Backlog = backlog.new() {
    tasks.all(
      () => {
        found = with Log = backlog.Logger {} {
          if header is some(skipped) { log_header(skipped) }
          checks.check_counties(map, options)
        }

        backlog.close()
        found
      },
      () => backlog.write_out(),
    )
  }
}

fn main() -> u8 {
  // What's printed, and the exit code, come from the verdicts on what the checks reported.
  claim before io.write_stdout(output) {
    last checks.check_counties returned found
      and last read_inputs returned given
      and output == summary.text(found, stitch.verdicts(found, given.exceptions))
  }

  claim not (checks.check_counties called and io.write_stdout never failed)
    or (last checks.check_counties returned found
      and last read_inputs returned given
      and result == summary.exit_code(stitch.verdicts(found, given.exceptions)))

  // No check starts, and so no verdict is given, on a map with an illegible name.
  claim before checks.check_counties(checked, _) { inputs.has_legible_names(checked) }

  options = cli.read<Options>("county-stitch") catch e { return cli.report(e) }
  given = read_inputs(options) catch e {
    return match e {
      io.Error(reason) => io.report(2, "county-stitch: {reason}")
      InvalidInput(mistake) => report_invalid(options, mistake)
    }
  }

  (found, unlogged) = run_checks(given.map, given.header, checks.Options {
    checker: exec.any_program(options.checker.setting(), options.arguments.texts()),
    jobs: options.jobs else cores.count(),
    timeout: options.timeout,
  })

  for line in unlogged { Log.line(line) }
  verdicts = stitch.verdicts(found, given.exceptions)
  io.write_stdout(summary.text(found, verdicts)) catch e {
    return io.report(4, "county-stitch: the results weren't all written: {e}")
  }

  summary.exit_code(verdicts)
}

// Helpers for the tests in end_to_end/, which run the real main on a simulated machine, with fake
// checkers.
import exec { Script }
import server/scenarios { CommandResult, run_command }

pub const files = "--adjacency map --plan plan"

// Precinct b lies between a and c.
pub const row = "a X b\nb X c\nc X\n"

pub fn with_state(adjacency: Str, plan: Str, scene: fn()) {
  scenarios.run(main, autostart: false, files: [("map", adjacency), ("plan", plan)], scene)
}

// Runs the tool on the files map and plan, with these options.
pub fn output_and_code(options: Str) -> (Text, Int) {
  ran = run_command("{files} {options} check")
  (ran.stdout, ran.exit_code)
}

pub fn refusal(message: Str) -> CommandResult {
  CommandResult { exit_code: 2, stderr: "county-stitch: {message}\n" }
}

pub fn character_refusal(file: Str, line: Int, kind: Str, code: Str) -> CommandResult {
  refusal("\"{file}\", line {line}: it has the {kind} character U+{code}")
}

// What a fake checker does. Each one prints a correct report first, unless it's cut short.
pub table Behavior | problem: Str? {
  quick            | none
  slow             | none
  fails_late       | "failed"
  hangs            | "timed out"
  trespasses       | "sent output that can't be read"
  cut_short        | "sent output that can't be read"
}

pub fn script(behavior: Behavior, report: Str) -> Script {
  match behavior {
    :quick => Script { steps: [:stdout(report)] }
    :slow => Script { steps: [:stdout(report[..5]), :sleep(9s), :stdout(report[5..])] }
    :fails_late => Script { code: 1, steps: [:stdout(report)] }
    :hangs => Script { steps: [:stdout(report), :sleep(11s)] }
    :trespasses => Script { steps: [:stdout(report + "fragment d0 elsewhere\n")] }
    :cut_short => Script { steps: [:stdout(report[..5])] }
  }
}

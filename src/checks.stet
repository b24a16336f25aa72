// Runs one check for each county, several at a time, and logs what becomes of each.
import children { Children }
import exec
import logging
import streams
import tasks
import ./findings { Ending, Findings, Omission, Rejection, Status }
import ./protocol
import ./state_map { CountyId, StateMap }

pub data Options { checker: Command, jobs: Int, timeout: Duration } where jobs > 0

// One rejected line settles a county, but the next few help whoever has to mend the checker.
const max_rejected_lines = 20

// No report line needs to be longer than the check's input. This is room for extra spaces.
const line_slack_bytes = 1 << 16

// How much of the end of a check's standard error is logged.
const error_tail_bytes = 500

// A checker's helpers, such as a `tee` or Python's resource tracker, end only once it has exited.
const helper_exit_time = 2s

// A check that's running.
type Check {
  lines: streams.LineReader,
  is_stopped: Bool = false,
  rejected_lines: Size = 0,
  error_tail: List<u8> = [],
}

type Run { found: Findings, processes: Children<CountyId>, checks: Map<CountyId, Check> }

// Whether the process exited with 0, in time and leaving nothing behind.
spec fn is_clean(outcome: exec.RunResult) -> Bool {
  outcome.status == :exited(0) and outcome.complete
}

spec fn has_exited_cleanly(county: Int) -> Bool {
  any Children<CountyId>.next(_) returned some(:exited(key, outcome)) {
    key == county and is_clean(outcome)
  }
}

// Whether each county that has sent a line that's too long, or was rejected, is unreadable.
spec fn are_bad_lines_marked(statuses: [Status]) -> Bool {
  (every Run.next_line(_, county, _, _) failed _ { statuses.get(county) == some(:unreadable) })
    and every Findings.accept(_, county, _) failed _ { statuses.get(county) == some(:unreadable) }
}

spec fn has_started(run: Run, county: CountyId) -> Bool {
  run.checks.has(county) or run.found.statuses.get(county) != some(:pending)
}

// What every step of a run keeps: no county is forgotten, and no bad line is forgiven.
spec fn follows(was: Run, now: Run) -> Bool {
  identical(now.found.map, was.found.map) and every county, status in was.found.statuses {
    (status != :unreadable or now.found.statuses[county] == :unreadable)
      and (not has_started(was, county) or has_started(now, county))
  }
}

// What's known of a run once it has started the counties before `next`.
spec fn has_reached(run: Run, map: StateMap, next: CountyId) -> Bool {
  identical(run.found.map, map)
    and are_bad_lines_marked(run.found.statuses)
    and (every county in 0..next { has_started(run, county) })
    and every county, status in run.found.statuses {
      status != :finished or has_exited_cleanly(county)
    }
}

pub fn check_counties(map: StateMap, options: Options) -> Findings {
  // Every county's check is run to its end.
  claim identical(result.map, map)
  claim every status in result.statuses { status != :pending }

  // A county whose check failed, timed out or sent a bad line never counts as finished.
  claim every county, status in result.statuses {
    status != :finished or has_exited_cleanly(county)
  }

  claim are_bad_lines_marked(result.statuses)

  // Each check gets the deadline, and is started so that its own children are killed with it.
  claim before exec.start(_, start) { start.group == :tree(helper_exit_time) }
  claim before Children<CountyId>.add(_, _, _, timeout, stop) {
    timeout == options.timeout and stop == exec.StopOptions {}
  }

  claim never uses Children.set_time_limit
  claim never uses exec.start except [Run.start]
  claim before Run.start(run, _, _) { run.checks.size < options.jobs }

  // Each check's input is sent whole, and a first send needs no room in the queue.
  var run = Run { found: Findings.new(map), processes: Children<CountyId>.new(0), checks: Map() }
  var county = 0, jobs = options.jobs
  while county < map.counties.size {
    invariant has_reached(run, map, county) and 0 < jobs <= options.jobs

    if run.checks.size >= jobs {
      run.handle_events(forever)
      continue
    }

    if not run.start(county, options) {
      jobs = run.checks.size
      logging.warn("the system has no room for more checks", [("jobs", "{jobs}")])
      continue
    }

    county += 1

    // Starting hundreds of checks takes a while, and the first ones mustn't spend their time
    // waiting for their input.
    run.handle_events(0s)
  }

  while not run.checks.is_empty() { run.handle_events(forever) }
  take run.found
}

// Returns false if the county has to wait for a running check to free some files or processes.
fn Run.start(edit self, county: CountyId, options: Options) -> Bool {
  claim identical(@found, old @found) and follows(old self, self)
  claim if result { @checks.has(county) } else { 0 < @checks.size == (old @checks).size }
  claim before exec.start(_, given) {
    given.env is [variable]
      and variable.name == "COUNTY"
      and variable.value == (old @found).map.counties[county].name
  }

  name = @found.map.counties[county].name
  start = exec.Start {
    input: :pipe,
    output: :pipe,
    error: :pipe,
    group: :tree(helper_exit_time),  // A checker's own children have to stop with it.
    env: [exec.Variable { name: "COUNTY", value: name }],
  }

  input = protocol.county_input(@found.map, county)
  started = exec.start(options.checker, start)
  if started is :failed(:too_many | :busy) and not @checks.is_empty() { return false }

  logging.info("check started", [("county", "{name}")])
  is_new = @processes.add(county, started, timeout: options.timeout)
  if not is_new { panic("each county is started once") }

  // If the check didn't start, this is refused, and its `exited` event says why.
  _ = @processes.send(county, input)
  @processes.close(county)
  @checks[county] = Check { lines: streams.LineReader.new_fail_fast(input.size + line_slack_bytes) }
  true
}

fn Run.handle_events(edit self, max_wait: Duration) {
  claim follows(old self, self) and are_bad_lines_marked(@found.statuses)
  claim every id, status in @found.statuses {
    status != :finished or (old @found.statuses)[id] == :finished or has_exited_cleanly(id)
  }

  tasks.limit_waits(max_wait, () => @processes.wait())
  while @processes.next() is some(event) {
    match take event {
      :output(county, bytes) => @read_report(county, bytes, has_ended: false)
      :error(county, bytes) => {
        edit check = @checks[county]
        check.error_tail = copy (check.error_tail + bytes).last_items(error_tail_bytes)
      }
      :exited(county, outcome) => @finish(county, outcome)
      :writable(_) => {}
    }
  }
}

fn Run.read_report(edit self, county: CountyId, take bytes: List<u8>, has_ended: Bool) {
  require county < @found.statuses.size
  claim follows(old self, self) and are_bad_lines_marked(@found.statuses)
  claim @found.statuses == old @found.statuses
    or @found.statuses == (old @found.statuses).with_item_at(county, :unreadable)

  name = @found.map.counties[county].name
  while not @checks[county].is_stopped {
    invariant follows(old self, self) and are_bad_lines_marked(@found.statuses)

    has_line = @next_line(county, edit bytes, has_ended) catch too_long {
      @found.reject(county)
      log_rejection(name, too_long.number, "it's too long")
      @checks[county].is_stopped = true
      break
    }

    if not has_line { return }
    edit check = @checks[county]
    @found.accept(county, protocol.parse_line(check.lines.line())) catch rejection {
      log_rejection(name, check.lines.number, describe_rejection(rejection))
      check.rejected_lines += 1
      check.is_stopped = check.rejected_lines == max_rejected_lines
    }
  }

  @processes.stop(county)
}

// Moves on to the county's next whole line, if it has one. This fails if that line is too long.
fn Run.next_line(edit self, county: CountyId, edit bytes: List<u8>, has_ended: Bool) -> Bool {
  @checks[county].lines.next_from_buffer(edit bytes, has_ended)
}

fn Run.finish(edit self, county: CountyId, outcome: exec.RunResult) {
  claim follows(old self, self) and are_bad_lines_marked(@found.statuses)
  claim every id, status in @found.statuses {
    status != :finished
      or (old @found.statuses)[id] == :finished
      or id == county and is_clean(outcome)
  }

  ending = ending_of(outcome)

  // Only a check that succeeded can be trusted to have finished a line that has no line ending.
  if ending == :succeeded { @read_report(county, [], has_ended: true) }

  check = @checks.swap_remove(county) else panic("a check ends once")
  log_exit(@found.map.counties[county].name, outcome, check.error_tail)
  if @found.end(county, ending) is some(omission) { log_omission(@found.map, county, omission) }
}

fn ending_of(outcome: exec.RunResult) -> Ending {
  claim (result == :succeeded) == is_clean(outcome)
  claim (result == :timed_out) == (outcome.status == :timed_out)

  match outcome.status {
    :exited(0) if outcome.complete => :succeeded
    :timed_out => :timed_out
    else => :failed
  }
}

fn log_exit(county: Str, outcome: exec.RunResult, error_tail: [u8]) {
  var fields: List<(LogLine, LogLine)> = [("county", "{county}")]
  if outcome.status is not :timed_out { fields.push(("status", "{describe_exit(outcome)}")) }
  errors = error_tail.trim().utf8_lossy()
  if not errors.is_empty() { fields.push(("stderr", "{errors}")) }

  match ending_of(outcome) {
    :succeeded => logging.info("check exited", fields)
    :failed => logging.warn("check failed", fields)
    :timed_out => logging.warn("check timed out", fields)
  }
}

fn describe_exit(outcome: exec.RunResult) -> Text {
  match outcome.status {
    :exited(0) if not outcome.complete => "exit code 0, but it left a process running"
    :exited(code) => "exit code {code}"
    :killed(signal) => "killed by signal {signal}"
    :not_runnable => "the checker isn't a program that can be run"
    :failed(cause) => "the checker didn't start: {cause}"
    :timed_out => "timed out"
    :needs_terminal => "it tried to use the terminal"
    :too_large | :canceled => "stopped for its output"
  }
}

fn log_rejection(county: Str, line_number: Int, reason: Str) {
  logging.warn("line rejected", [
    ("county", "{county}"),
    ("line", "{line_number}"),
    ("reason", "{reason}"),
  ])
}

fn describe_rejection(rejection: Rejection) -> Text {
  match rejection {
    :malformed => "expected fragment DISTRICT PRECINCT... or link PRECINCT COUNTY, in UTF-8"
    :not_in_county(name) => "precinct {name} isn't in this county"
    :other_district(name) => "precinct {name} is in another district"
    :repeated(name) => "precinct {name} is already in a fragment"
    :cut_off(name) => "precinct {name} isn't connected to the first one in its fragment"
    :no_such_link => "the adjacency file has no such link"
  }
}

fn log_omission(map: StateMap, county: CountyId, omission: Omission) {
  reason = match omission {
    :fragment(id) => "precinct {map.precincts[id].name} is in no fragment"
    :link(id, far) =>
      "the link from {map.precincts[id].name} to {map.counties[far].name} is missing"
    :border(a, b) =>
      "{map.precincts[a].name} and {map.precincts[b].name} touch, but are in different fragments"
  }

  logging.warn("report incomplete", [
    ("county", "{map.counties[county].name}"),
    ("reason", "{reason}"),
  ])
}

// These tests use fake checkers and simulated time.
import exec { FakeExec, FakeStreams, Script, Scripts }
import sim
import system { FakeLog, FsError }
import tasks
import ./findings { Status }
import ./samples { map_of }

with Exec, Scripts = FakeExec.new(), Net = FakeStreams.new(), Log = FakeLog.new()

const ash_report = "fragment 1 a\nlink a Birch\n"

fn prints(report: Str, delay: Duration = 0s) -> Script {
  Script { steps: [:read_to_end, :sleep(delay), :stdout(report)] }
}

// Checks the counties Ash, Birch and Cedar. Unless `others_take` is too long, the last two finish.
fn check_three(ash: Script, jobs: Size = 3, others_take: Duration = 1s) -> List<Status> {
  map = map_of("a Ash b\nb Birch\nc Cedar\n", "a 1\nb 1\nc 2\n")
  Exec.register_once("check", ash)
  Exec.register_once("check", prints("fragment 1 b\nlink b Ash\n", others_take))
  Exec.register_once("check", prints("fragment 2 c\n", others_take))
  check_counties(map, Options { checker: exec.any_program("check"), jobs, timeout: 10s }).statuses
}

fn ash_log() -> List<Text> { Log.lines.filter(line => line.contains("county=\"Ash\"")) }

test "each county gets its own process, its name and its part of the map" {
  expect check_three(prints(ash_report)) == [:finished, :finished, :finished]
  expect Exec.start_settings.map(start => start.env[0].value) == ["Ash", "Birch", "Cedar"]
  expect Exec.stdin_of(0) == "precinct a 1\ncrossing a b Birch\n"
  expect ash_log()
    == [`info: check started county="Ash"`, `info: check exited county="Ash" status="exit code 0"`]
}

test "checks run side by side up to the limit, and each has its own deadline" {
  (jobs, seconds) = each((1, 24), (2, 16), (3, 8), (99, 8))
  began = Clock.monotonic()
  expect check_three(prints(ash_report, 8s), jobs, others_take: 8s)
    == [:finished, :finished, :finished]
  expect (Clock.monotonic() - began).seconds() == seconds
}

test "a report can arrive in pieces, among other reports, with no last line ending" {
  pieces = Script {
    steps: [
      :stdout("fragm"),
      :sleep(2s),
      :stdout("ent 1 a\r\nlink a"),
      :sleep(2s),
      :stdout(" Birch"),
    ],
  }

  expect check_three(pieces) == [:finished, :finished, :finished]
}

test "a slow check is stopped at its deadline, even if it has reported and ignores signals" {
  began = Clock.monotonic()
  stuck = Script { steps: [:stdout(ash_report + "fragm"), :sleep(1h)], ignores_signals: true }
  expect check_three(stuck) == [:timed_out, :finished, :finished]
  expect (Clock.monotonic() - began).seconds() == 10
  expect ash_log()[1..] == [`warn: check timed out county="Ash"`]
}

test "a check that exits with an error fails, and the end of its errors is logged" {
  broken = Script {
    code: 7,
    steps: [:stdout(ash_report), :stderr(" ".repeat(900) + "no\nmemory\n")],
  }

  expect check_three(broken) == [:failed, :finished, :finished]
  expect ash_log()[1..]
    == [`warn: check failed county="Ash" status="exit code 7" stderr="no\x0amemory"`]
}

test "a check that can't start fails" {
  expect check_three(Script { runnable: false }) == [:failed, :finished, :finished]
}

test "a county that the system has no room for waits, unless there's nothing to wait for" {
  shortage = each(FsError.too_many, FsError.busy)
  (jobs, refusals, cedar) = each(
    (2, 1, Status.finished),  // Ash is still running, and Cedar starts when it ends.
    (2, 2, Status.failed),
    (1, 1, Status.failed),
  )
  refuse_cedar = if jobs == 1 { 8.5s } else { 0.5s }  // This is while Birch runs.
  (statuses, _) = tasks.all(
    () => check_three(prints(ash_report, 8s), jobs),
    () => {
      _ = tasks.sleep(refuse_cedar)
      for _ in 0..refusals { Exec.spawn.answer_next(:failed(shortage)) }
    },
  )

  expect statuses == [:finished, :finished, cedar]
}

test "each rejected line is logged, and spoils only the county that sent it" {
  expect check_three(prints(ash_report + "fragment 2 c\nfragment 1 a\n"))
    == [:unreadable, :finished, :finished]
  expect ash_log()[1..3] == [
    `warn: line rejected county="Ash" line=3 reason="precinct c isn't in this county"`,
    `warn: line rejected county="Ash" line=4 reason="precinct a is already in a fragment"`,
  ]
}

test "the log says why a line was rejected" {
  (line, reason) = each(
    ("fragment 2 a", "precinct a is in another district"),
    ("link a Cedar", "the adjacency file has no such link"),
  )
  expect check_three(prints(line)) == [:unreadable, :finished, :finished]
  expect ash_log()[1] == "warn: line rejected county=\"Ash\" line=1 reason=\"{reason}\""
}

test "a bad last line counts, even with no line ending" {
  expect check_three(prints(ash_report + "oops")) == [:unreadable, :finished, :finished]
}

test "what a report leaves out is logged" {
  expect check_three(prints("fragment 1 a\n")) == [:unreadable, :finished, :finished]
  expect ash_log().last()
    == `warn: report incomplete county="Ash" reason="the link from a to Birch is missing"`
}

test "a check that floods its output is stopped early" {
  (flood, rejections) = each(("y\n".repeat(100), 20), ("y".repeat(100_000), 1))
  began = Clock.monotonic()
  expect check_three(Script { steps: [:stdout(ash_report + flood), :sleep(1h)] })
    == [:unreadable, :finished, :finished]
  expect ash_log().count(line => line.contains("line rejected")) == rejections
  expect (Clock.monotonic() - began).seconds() == 1
}

test "a line that's too long spoils a whole report, even if it's blank and the check exits with 0" {
  ending = each("\n", "")
  expect check_three(prints(ash_report + " ".repeat(60_000) + ending))
    == [:finished, :finished, :finished]
  expect check_three(prints(ash_report + " ".repeat(70_000) + ending))
    == [:unreadable, :finished, :finished]
}

test "running checks are attended to between starts" {
  sim.set_max_delay(0ms)  // A poll between starts only finds what is ready at that instant.
  _ = check_three(Script { steps: [:stdout("oops\n"), :sleep(1s)] })
  rejected = Log.lines.find_where(line => line.contains("line rejected"))
  last_started = Log.lines.find(`info: check started county="Cedar"`)
  expect rejected is some(earlier) and last_started is some(later) and earlier < later
}

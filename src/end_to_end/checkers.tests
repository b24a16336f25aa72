// Running the checks, and printing the results and the log.
import exec { Script }
import server/scenarios { CommandResult, run_command, start_command }
import ../main { files, output_and_code, row, script, with_state }

with scenarios

const reports = ["fragment 1 a\nlink a Birch\n", "fragment 1 b\nlink b Ash\n"]

fn with_two_counties(scene: fn()) { with_state("a Ash b\nb Birch\n", "a 1\nb 1\n", scene) }

test "the results go to standard output, and the log to standard error" {
  with_two_counties(() => {
    for report in reports { Exec.register_once("check", script(:quick, report)) }
    expect run_command("{files} --jobs 1 check --jobs 'two words'") == CommandResult {
      stdout: "district 1: contiguous\n",
      stderr: """
        info: check started county="Ash"
        info: check exited county="Ash" status="exit code 0"
        info: check started county="Birch"
        info: check exited county="Birch" status="exit code 0"

        """,
    }

    expect Exec.calls[0] == ["check", "--jobs", "two words"]
  })
}

test "each check is sent its own county, and may report in any order" {
  with_state(
    "a1 Ash a2 b1\na2 Ash a3\na3 Ash b1 a3\nb1 Birch\n",
    "a1 1\na2 2\na3 1\nb1 1\n",
    () => {
      for report in [
        "link a3 Birch\nfragment 1 a1\nfragment 2 a2\nfragment 1 a3\nlink a1 Birch\n",
        "fragment 1 b1\nlink b1 Ash\nlink b1 Ash",
      ] {
        Exec.register_once("check", Script { steps: [:read_to_end, :stdout(report)] })
      }

      expect output_and_code("") == ("district 1: contiguous\ndistrict 2: contiguous\n", 0)
      expect Exec.stdin_of(0) == """
        precinct a1 1
        precinct a2 2
        precinct a3 1
        border a1 a2
        crossing a1 b1 Birch
        border a2 a3
        crossing a3 b1 Birch

        """
      expect Exec.stdin_of(1) == "precinct b1 1\ncrossing b1 a1 Ash\ncrossing b1 a3 Ash\n"
    },
  )
}

test "there's no upper limit on jobs" {
  with_two_counties(() => {
    for report in reports { Exec.register_once("check", script(:quick, report)) }
    expect run_command("{files} --jobs 92337203685477580 check").exit_code == 0
  })
}

test "a missing checker leaves every district unknown" {
  with_two_counties(() => {
    Exec.only_scripts = true
    ran = run_command("{files} check")
    expect ran.stdout == "district 1: unknown\n  county Ash failed\n  county Birch failed\n"
    expect ran.exit_code == 3 and ran.stderr.contains("the checker didn't start")
  })
}

test "a check that hangs or fails costs only its own county's districts" {
  with_state("a X\nb X\nc Slow\nd Broken\ne X\n", "a 1\nb 1\nc 2\nd 2\ne 3\n", () => {
    Exec.register_once("check", script(:quick, "fragment 1 a\nfragment 1 b\nfragment 3 e\n"))
    Exec.register_once("check", script(:hangs, "fragment 2 c\n"))
    Exec.register_once("check", script(:fails_late, "fragment 2 d\n"))
    ran = run_command("{files} --jobs 1 --timeout 2s check")
    expect ran.exit_code == 3 and ran.stderr.contains("check timed out")
    expect ran.stdout == """
      district 1: split into 2 pieces
        piece 1: a
        piece 2: b
      district 2: unknown
        county Slow timed out
        county Broken failed
      district 3: contiguous

      """
  })
}

test "a check that trespasses or omits a link costs only its own districts" {
  with_state("a X b\nb Y c\nc Z\n", "a 1\nb 2\nc 3\n", () => {
    Exec.register_once("check", script(:quick, "fragment 1 a\nlink a Y\nfragment 2 b\n"))
    Exec.register_once("check", script(:quick, "fragment 2 b\nlink b X\nlink b Z\n"))
    Exec.register_once("check", script(:quick, "fragment 3 c\n"))
    ran = run_command("{files} check")
    expect ran.exit_code == 3 and ran.stderr.contains("precinct b isn't in this county")
    expect ran.stdout == """
      district 1: unknown
        county X sent output that can't be read
      district 2: contiguous
      district 3: unknown
        county Z sent output that can't be read

      """
  })
}

test "a checker isn't believed against the adjacency file" {
  with_state(row, "a 1\nb 2\nc 1\n", () => {
    Exec.register("check", script(:quick, "fragment 1 a c\nfragment 2 b\n"))
    ran = run_command("{files} check")
    unknown = "unknown\n  county X sent output that can't be read\n"
    expect ran.exit_code == 3 and ran.stdout == "district 1: {unknown}district 2: {unknown}"
  })
}

test "a name that a checker makes up is escaped in the log" {
  control = each('\u{0}', '\u{8}', '\u{1b}', '\u{7f}', '\u{9b}', '\u{202e}')
  with_state("a Ash\n", "a 1\n", () => {
    report = "fragment 1 a{control}\n"
    Exec.register("check", Script { steps: [:stdout(report), :stderr(report)] })
    ran = run_command("{files} check")
    expect ran.stdout == "district 1: unknown\n  county Ash sent output that can't be read\n"
    expect ran.stderr.contains("isn't in this county") and ran.stderr.contains("stderr=")
    expect not ran.stderr.chars.has(control)
  })
}

test "results that can't be written don't pass for success" {
  with_two_counties(() => {
    for report in reports { Exec.register_once("check", script(:quick, report)) }
    process = start_command("{files} check")
    process.close_output()
    expect process.wait_for_exit(1m) == 4
  })
}

// These tests run the real main on a simulated machine, with fake checkers.
import exec { Script }
import server/scenarios { CommandResult, run_command, start_command, write_file }
import ./grids { Ferry, Grid }

const files = "--adjacency map --plan plan"

fn with_state(adjacency: Str, plan: Str, scene: fn()) {
  scenarios.run(main, autostart: false, files: [("map", adjacency), ("plan", plan)], scene)
}

fn with_two_counties(scene: fn()) { with_state("a Ash b\nb Birch\n", "a 1\nb 1\n", scene) }

const reports = ["fragment 1 a\nlink a Birch\n", "fragment 1 b\nlink b Ash\n"]

test "the results go to standard output, and the log to standard error" with scenarios {
  with_two_counties(() => {
    for report in reports { Exec.register_once("check", script(:quick, report)) }
    expect run_command("{files} --jobs 1 check --jobs 'two words'") == CommandResult {
      stdout: "district 1: contiguous\n",
      stderr: """
        info: check started county="Ash"
        info: check exited county="Ash" status="exit code 0"
        info: check started county="Birch"
        info: check exited county="Birch" status="exit code 0"

        """,
    }

    expect Exec.calls[0] == ["check", "--jobs", "two words"]
  })
}

test "each check is sent its own county, and may report in any order" with scenarios {
  with_state(
    "a1 Ash a2 b1\na2 Ash a3\na3 Ash b1 a3\nb1 Birch\n",
    "a1 1\na2 2\na3 1\nb1 1\n",
    () => {
      for report in [
        "link a3 Birch\nfragment 1 a1\nfragment 2 a2\nfragment 1 a3\nlink a1 Birch\n",
        "fragment 1 b1\nlink b1 Ash\nlink b1 Ash",
      ] {
        Exec.register_once("check", Script { steps: [:read_to_end, :stdout(report)] })
      }

      expect output_and_code("") == ("district 1: contiguous\ndistrict 2: contiguous\n", 0)
      expect Exec.stdin_of(0) == """
        precinct a1 1
        precinct a2 2
        precinct a3 1
        border a1 a2
        crossing a1 b1 Birch
        border a2 a3
        crossing a3 b1 Birch

        """
      expect Exec.stdin_of(1) == "precinct b1 1\ncrossing b1 a1 Ash\ncrossing b1 a3 Ash\n"
    },
  )
}

test "a check that hangs or fails costs only its own county's districts" with scenarios {
  with_state("a X\nb X\nc Slow\nd Broken\ne X\n", "a 1\nb 1\nc 2\nd 2\ne 3\n", () => {
    Exec.register_once("check", script(:quick, "fragment 1 a\nfragment 1 b\nfragment 3 e\n"))
    Exec.register_once("check", script(:hangs, "fragment 2 c\n"))
    Exec.register_once("check", script(:fails_late, "fragment 2 d\n"))
    ran = run_command("{files} --jobs 1 --timeout 2s check")
    expect ran.exit_code == 3 and ran.stderr.contains("check timed out")
    expect ran.stdout == """
      district 1: split into 2 pieces
        piece 1: a
        piece 2: b
      district 2: unknown
        county Slow timed out
        county Broken failed
      district 3: contiguous

      """
  })
}

test "a check that trespasses or omits a link costs only its own districts" with scenarios {
  with_state("a X b\nb Y c\nc Z\n", "a 1\nb 2\nc 3\n", () => {
    Exec.register_once("check", script(:quick, "fragment 1 a\nlink a Y\nfragment 2 b\n"))
    Exec.register_once("check", script(:quick, "fragment 2 b\nlink b X\nlink b Z\n"))
    Exec.register_once("check", script(:quick, "fragment 3 c\n"))
    ran = run_command("{files} check")
    expect ran.exit_code == 3 and ran.stderr.contains("precinct b isn't in this county")
    expect ran.stdout == """
      district 1: unknown
        county X sent output that can't be read
      district 2: contiguous
      district 3: unknown
        county Z sent output that can't be read

      """
  })
}

test "there's no upper limit on jobs" with scenarios {
  with_two_counties(() => {
    for report in reports { Exec.register_once("check", script(:quick, report)) }
    expect run_command("{files} --jobs 92337203685477580 check").exit_code == 0
  })
}

test "a missing checker leaves every district unknown" with scenarios {
  with_two_counties(() => {
    Exec.only_scripts = true
    ran = run_command("{files} check")
    expect ran.stdout == "district 1: unknown\n  county Ash failed\n  county Birch failed\n"
    expect ran.exit_code == 3 and ran.stderr.contains("the checker didn't start")
  })
}

test "a name can't send escape codes to the terminal" with scenarios {
  with_state("a Ash\n", "a 1\u{1b}[8m\n", () => {
    Exec.register("check", script(:quick, "fragment 1\u{1b}[8m a\n"))
    expect run_command("{files} check") == invisible_refusal("plan", 1, "001B")
  })
}

test "a name that a checker makes up is escaped in the log" with scenarios {
  control = each('\u{0}', '\u{8}', '\u{1b}', '\u{7f}', '\u{9b}', '\u{202e}')
  with_state("a Ash\n", "a 1\n", () => {
    report = "fragment 1 a{control}\n"
    Exec.register("check", Script { steps: [:stdout(report), :stderr(report)] })
    ran = run_command("{files} check")
    expect ran.stdout == "district 1: unknown\n  county Ash sent output that can't be read\n"
    expect ran.stderr.contains("isn't in this county") and ran.stderr.contains("stderr=")
    expect not ran.stderr.chars.has(control)
  })
}

test "a private-use character that stands for an invalid byte is refused" with scenarios {
  with_state("a Ash\n", "a 1\u{10fe9b}\n", () => {
    Exec.register("check", script(:quick, "fragment 1\u{10fe9b} a\n"))
    expect run_command("{files} check") == reserved_refusal("plan", 1, "10FE9B")
  })
}

fn refusal(message: Str) -> CommandResult {
  CommandResult { exit_code: 2, stderr: "county-stitch: {message}\n" }
}

test "a bad file or option is refused before any check starts" with scenarios {
  with_state("a Ash b\nb Birch\n", "a 1\n", () => {
    expect run_command("{files} check") == refusal(`"plan": precinct b has no district`)
    expect run_command("--adjacency plan --plan map check")
      == refusal(`"map", line 1: expected a precinct and its district`)
    write_file("typo", "a Ash\nb Birch z\n")
    expect run_command("--adjacency typo --plan plan check")
      == refusal(`"typo", line 2: neighbor z has no line of its own`)
    expect run_command("--adjacency x --plan plan check")
      == refusal("\"x\": no such file or folder")
    for (options, message) in [
      ("", "CHECKER"),
      ("--jobs 0 check", "--jobs"),
      ("--timeout 0s check", "--timeout"),
    ] {
      ran = run_command("{files} {options}")
      expect ran.exit_code == 2 and ran.stderr.contains(message)
    }

    expect Exec.calls.is_empty()
  })
}

test "a county with a space in its name can't invent a border" with scenarios {
  with_state("1\tWard 3\t2\n2\tWard 3\t1\t3\n3\tWard 3\t2\n", "1 A\n2 B\n3 A\n", () => {
    Exec.register("check", script(:quick, "fragment A 1 3\nfragment B 2\n"))
    expect run_command("{files} check")
      == refusal(`"map", line 1: a county's name can't have a space`)
    expect Exec.calls.is_empty()
  })
}

test "spaces are fine around a county's cell, and between neighbors" with scenarios {
  adjacency = "a\t X \tb c\r\nb\t\tX\ta\r\nc X d\te\r\nd\tX \r\ne\tX\t\r\n"
  with_state(adjacency, "a 1\nb 2\nc 1\nd 1\ne 2\n", () => {
    Exec.register("check", script(:quick, "fragment 1 a c d\nfragment 2 b\nfragment 2 e\n"))
    expected = """
      district 1: contiguous
      district 2: split into 2 pieces
        piece 1: b
        piece 2: e

      """
    expect output_and_code("") == (expected, 1)
  })
}

// Precinct b lies between a and c.
const row = "a X b\nb X c\nc X\n"

fn invisible_refusal(file: Str, line: Int, code: Str) -> CommandResult {
  refusal("\"{file}\", line {line}: it has the invisible character U+{code}")
}

test "an invisible character can't pass one district off as two" with scenarios {
  (mark, code) = each(("\u{a0}", "00A0"), ("\u{200b}", "200B"), ("\u{e0100}", "E0100"))
  with_state(row, "a 1\nb 2\nc 1{mark}\n", () => {
    Exec.register("check", script(:quick, "fragment 1 a\nfragment 2 b\nfragment 1{mark} c\n"))
    expect run_command("{files} check") == invisible_refusal("plan", 3, code)
    expect Exec.calls.is_empty()
  })
}

fn reserved_refusal(file: Str, line: Int, code: Str) -> CommandResult {
  refusal("\"{file}\", line {line}: it has the reserved character U+{code}")
}

test "a county whose name can't be passed to a checker is refused" with scenarios {
  with_state("a X\u{10fe7f} b\nb X\u{10ff00} c\nc X\u{10fe9b}\n", "a 1\nb 1\nc 1\n", () => {
    Exec.register("check", script(:quick, ""))
    expect run_command("{files} check") == reserved_refusal("map", 3, "10FE9B")
    expect Exec.calls.is_empty()
  })
}

test "the first invisible character is reported, ahead of any other mistake" with scenarios {
  (adjacency, plan, expected) = each(
    ("a X b\nb X c\nc X\u{0}\n", "a 1\u{a0}\nb 2\nc 1\n", invisible_refusal("map", 3, "0000")),
    (
      "a X z\nb X c\nc X\n",
      "\u{feff}a 1\nb 2\n\u{feff}c 1\n",
      invisible_refusal("plan", 3, "FEFF"),
    ),
    (row, "oops\na\u{ad} 1\u{a0}\n\u{7f}", invisible_refusal("plan", 2, "00AD")),
    (row, "oops\na\u{10fe9b} 1\u{a0}", reserved_refusal("plan", 2, "10FE9B")),
    (row, "oops\na\u{a0} 1\u{10fe9b}", invisible_refusal("plan", 2, "00A0")),
    ("a X z\nb X\u{10fe9b}\n", "\u{a0}", reserved_refusal("map", 2, "10FE9B")),
    ("", "\u{3000}", invisible_refusal("plan", 1, "3000")),
  )
  with_state(adjacency, plan, () => {
    Exec.register("check", script(:quick, "fragment 1 a\nfragment 2 b\nfragment 1 c\n"))
    expect run_command("{files} check") == expected
  })
}

test "a plan that can't be read as text comes ahead of an invisible character" with scenarios {
  with_state("a\u{a0} X\n", "", () => {
    expect run_command("--adjacency map --plan x check") == refusal(`"x": no such file or folder`)
    write_file("plan", [u8(0xa0)])
    expect run_command("{files} check") == refusal(`"plan": it isn't UTF-8 text`)
  })
}

test "other names are accepted, and compared exactly" with scenarios {
  adjacency = "\u{feff}a\tDoña\tb\r\nb Doña c\r\n\r\nc Doña é\r\né Doña\r\n"
  with_state(adjacency, "\u{feff}a 1\r\nb Mayagüez\r\nc 01\r\né 1\r\n", () => {
    report = "fragment 1 a\nfragment Mayagüez b\nfragment 01 c\nfragment 1 é\n"
    Exec.register("check", script(:quick, report))
    ran = run_command("{files} check")
    expect ran.exit_code == 1
    expect ran.stdout == """
      district 1: split into 2 pieces
        piece 1: a
        piece 2: é
      district Mayagüez: contiguous
      district 01: contiguous

      """
  })
}

test "a checker isn't believed against the adjacency file" with scenarios {
  with_state(row, "a 1\nb 2\nc 1\n", () => {
    Exec.register("check", script(:quick, "fragment 1 a c\nfragment 2 b\n"))
    ran = run_command("{files} check")
    unknown = "unknown\n  county X sent output that can't be read\n"
    expect ran.exit_code == 3 and ran.stdout == "district 1: {unknown}district 2: {unknown}"
  })
}

test "results that can't be written don't pass for success" with scenarios {
  with_two_counties(() => {
    for report in reports { Exec.register_once("check", script(:quick, report)) }
    process = start_command("{files} check")
    process.close_output()
    expect process.wait_for_exit(1m) == 4
  })
}

fn output_and_code(options: Str) -> (Text, Int) {
  ran = run_command("{files} {options} check")
  (ran.stdout, ran.exit_code)
}

test "water gets no verdict, even if its county doesn't finish" with scenarios {
  with_state("a X w\nw Lake v\nv Lake\n", "w ZZZ\na 1\nv ZZZ\n", () => {
    Exec.register_once("check", script(:quick, "fragment 1 a\nlink a Lake\n"))
    Exec.register_once("check", script(:fails_late, ""))
    expect output_and_code("--water ZZZ")
      == ("district ZZZ: water, 2 precincts\ndistrict 1: contiguous\n", 0)
    expect Exec.calls.size == 2
  })
}

test "a report that leaves out the water can't be read" with scenarios {
  with_state("a X w\nw X\n", "a 1\nw ZZZ\n", () => {
    unknown = "unknown\n  county X sent output that can't be read\n"
    Exec.register("check", script(:quick, "fragment 1 a\n"))
    expect output_and_code("--water ZZZ")
      == ("district 1: {unknown}district ZZZ: water, 1 precinct\n", 3)
  })
}

test "a plan that's all water is refused before any check starts" with scenarios {
  with_state("v X w\nw X\n", "v ZZZ\nw ZZZ\n", () => {
    expect run_command("{files} --water ZZZ check") == refusal(`"plan": it has only water`)
    expect Exec.calls.is_empty()
  })
}

test "only the district of exactly that name is water" with scenarios {
  name = each("zzz", "ZZ", "ZZZZ", "'ZZZ '", "''", "v", "X")
  with_state("v X w\nw X\n", "v ZZZ\nw ZZZ\n", () => {
    Exec.register("check", script(:quick, "fragment ZZZ v w\n"))
    expect output_and_code("--water {name}") == ("district ZZZ: contiguous\n", 0)
  })
}

test "a bad allowance is refused before any check starts" with scenarios {
  with_state("a X\ni X\n", "a 1\ni 1\n", () => {
    write_file("allow", "a i ferry\n\na nowhere bridge\n")
    expect run_command("{files} --allow allow check")
      == refusal(`"allow", line 3: precinct nowhere isn't in the adjacency file`)
    expect Exec.calls.is_empty()
  })
}

test "allowances whose lines end in a lone carriage return don't go missing" with scenarios {
  with_state("a X\nb X\ni Y\nj Y\n", "a 1\nb 2\ni 1\nj 2\n", () => {
    Exec.register_once("check", script(:quick, "fragment 1 a\nfragment 2 b\n"))
    Exec.register_once("check", script(:quick, "fragment 1 i\nfragment 2 j\n"))
    write_file("allow", "a i ferry\rb j bridge\r")
    expect run_command("{files} --allow allow check")
      == refusal(`"allow", line 1: lines must end in LF or CRLF`)
    expect Exec.calls.is_empty()

    // One that's before a line's first word or after its last is harmless.
    write_file("allow", "a i ferry\r\r\n\rb j bridge\r")
    expected = """
      district 1: joined by 1 allowance
        allowance a i: ferry
      district 2: joined by 1 allowance
        allowance b j: bridge

      """
    expect output_and_code("--allow allow") == (expected, 0)
  })
}

test "mistakes in the three files are reported in order, and a plan of water last" with scenarios {
  pasted = "a i night\u{a0}ferry\n"
  (adjacency, plan, allow, expected) = each(
    ("a X\ni X\n", "a 1\ni 1\u{ad}\n", pasted, invisible_refusal("plan", 2, "00AD")),
    ("a X\ni X\n", "a 1\n", pasted, invisible_refusal("allow", 1, "00A0")),
    ("", "a 1\n", "oops\n{pasted}", invisible_refusal("allow", 2, "00A0")),
    (
      "a X z\ni X\n",
      "a 1\ni 1\n",
      "oops\na i ferry\u{10feff}\n",
      reserved_refusal("allow", 2, "10FEFF"),
    ),
    ("", "a 1\n", "oops\n", refusal(`"map": it has no precincts`)),
    ("a X\ni X\n", "a 1\n", "oops\n", refusal(`"plan": precinct i has no district`)),
    ("a X\n", "a 1\n", "oops\n", refusal(`"allow", line 1: expected two precincts and a reason`)),
    ("a X\n", "a 1\n", "", refusal(`"plan": it has only water`)),
  )
  with_state(adjacency, plan, () => {
    write_file("allow", allow)
    expect run_command("{files} --allow allow --water 1 check") == expected
  })
}

test "allowances that can't be read come after the other files' mistakes" with scenarios {
  (file, problem) = each(("missing", "no such file or folder"), ("latin", "it isn't UTF-8 text"))
  (plan, expected) = each(
    ("a 1\u{ad}\n", invisible_refusal("plan", 1, "00AD")),
    ("", refusal(`"plan": precinct a has no district`)),
    ("a 1\n", refusal(`"plan": precinct b has no district`)),
    ("a 1\nb 1\n", refusal("\"{file}\": {problem}")),
  )
  with_state("a X b\nb X\n", plan, () => {
    write_file("latin", [u8(0xe9)])
    expect run_command("{files} --allow {file} --water 1 check") == expected
  })
}

test "an allowance is used only if it joins what earlier ones leave apart" with scenarios {
  adjacency = "a X a2\na2 X b\nb X c\nc Y d\nd Y\ni Y\nj Z\n"
  with_state(adjacency, "a 1\na2 1\nb 2\nc 2\nd 2\ni 1\nj 1\n", () => {
    write_file(
      "allow",
      """
        b d tunnel
        a a2 footbridge
        a\ti  ferry from\tPort Ash \r

        i a ferry back
        j i causeway
        a2 j mail boat

        """,
    )
    for report in [
      "fragment 1 a a2\nfragment 2 b\nlink b Y\n",
      "fragment 2 c d\nfragment 1 i\nlink c X\n",
      "fragment 1 j\n",
    ] {
      Exec.register_once("check", script(:quick, report))
    }

    expected = """
      district 1: joined by 2 allowances
        allowance a i: ferry from Port Ash
        allowance j i: causeway
      district 2: contiguous

      """
    expect output_and_code("--allow allow") == (expected, 0)
  })
}

test "a district that's still split lists its joined pieces, then its allowances" with scenarios {
  with_state("b X a\na X m\nm X\nk Y\nn Y\n", "a 1\nb 2\nm 2\nk 2\nn 2\n", () => {
    write_file("allow", "b a bridge\na m bridge\nn m ferry\nk b causeway\n")
    Exec.register_once("check", script(:quick, "fragment 2 b\nfragment 1 a\nfragment 2 m\n"))
    Exec.register_once("check", script(:quick, "fragment 2 k\nfragment 2 n\n"))
    expected = """
      district 1: contiguous
      district 2: split into 2 pieces
        piece 1: b k
        piece 2: m n
        allowance n m: ferry
        allowance k b: causeway

      """
    expect output_and_code("--allow allow") == (expected, 1)
  })
}

test "water joins nothing, by its borders or by allowances" with scenarios {
  adjacency = "a X w\nw X i\ni X\nb X a v\nv X u\nu X\n"
  with_state(adjacency, "a 1\nw ZZZ\ni 1\nb 2\nv ZZZ\nu ZZZ\n", () => {
    write_file("allow", "a w pier\nw i pier\nw v canal\n")
    report = "fragment 1 a\nfragment ZZZ w\nfragment 1 i\nfragment 2 b\nfragment ZZZ v u\n"
    Exec.register("check", script(:quick, report))
    expected = """
      district 1: split into 2 pieces
        piece 1: a
        piece 2: i
      district ZZZ: water, 3 precincts
      district 2: contiguous

      """
    expect output_and_code("--allow allow --water ZZZ") == (expected, 1)
  })
}

test "a ferry can cross a lake whose own check doesn't finish" with scenarios {
  with_state("a X w\nw Lake i\ni Y\n", "w ZZZ\na 1\ni 1\n", () => {
    write_file("allow", "i a ferry\n")
    Exec.register_once("check", script(:quick, "fragment 1 a\nlink a Lake\n"))
    Exec.register_once("check", script(:fails_late, ""))
    Exec.register_once("check", script(:quick, "fragment 1 i\nlink i Lake\n"))
    expected = """
      district ZZZ: water, 1 precinct
      district 1: joined by 1 allowance
        allowance i a: ferry

      """
    expect output_and_code("--allow allow --water ZZZ") == (expected, 0)
  })
}

test "an allowance doesn't excuse a fragment that borders don't connect" with scenarios {
  with_state("a X b\ni X\nb Y\nk Y\n", "a 1\ni 1\nb 2\nk 2\n", () => {
    write_file("allow", "a i ferry\nb k bridge\n")
    Exec.register_once("check", script(:quick, "fragment 1 a i\nlink a Y\n"))
    Exec.register_once("check", script(:quick, "fragment 2 b\nfragment 2 k\nlink b X\n"))
    expected = """
      district 1: unknown
        county X sent output that can't be read
      district 2: joined by 1 allowance
        allowance b k: bridge

      """
    expect output_and_code("--allow allow --water ZZZ") == (expected, 3)
  })
}

test "a private-use character that stands for an invalid byte is refused in a reason"
    with scenarios {
  with_state("a X\ni X\n", "a 1\ni 1\n", () => {
    write_file("allow", "a i ferry\u{10fe9b}\n")
    Exec.register("check", script(:quick, "fragment 1 a\nfragment 1 i\n"))
    expect run_command("{files} --allow allow check") == reserved_refusal("allow", 1, "10FE9B")
  })
}

test "if --water or --allow is given twice, the last counts" with scenarios {
  (first, pair) = each(("bridges", "a i"), ("missing", "i a"))
  with_state(
    each("a X\ni X\nv X\nw X\n", "a X v\ni X w\nv X\nw X\n"),
    "a 1\ni 1\nv Lake\nw Sea\n",
    () => {
      write_file("bridges", "a i bridge\n")
      write_file("ferries", "{pair} ferry\n")
      report = "fragment 1 a\nfragment 1 i\nfragment Lake v\nfragment Sea w\n"
      Exec.register("check", script(:quick, report))
      expected = """
        district 1: joined by 1 allowance
          allowance {pair}: ferry
        district Lake: contiguous
        district Sea: water, 1 precinct

        """
      expect output_and_code("--water Lake --allow {first} --water Sea --allow ferries")
        == (expected, 0)
    },
  )
}

const strip = "a Ash b\nb Ash c\nc Birch d\nd Birch\n"

test "--csv reads the plan as CSV, with or without a header" with scenarios {
  (plan, ash, birch, expected) = each(
    (
      "GEOID20,District\na,1\nb,2\nc,2\nd,1\n",
      "fragment 1 a\nfragment 2 b\n",
      "fragment 2 c\nfragment 1 d\n",
      ("district 1: split into 2 pieces\n  piece 1: a\n  piece 2: d\ndistrict 2: contiguous\n", 1),
    ),
    (
      "\"d\",2\nc,2\nb,1\na,1",
      "fragment 1 a b\n",
      "fragment 2 c d\n",
      ("district 2: contiguous\ndistrict 1: contiguous\n", 0),
    ),
    (
      "\u{feff}\r\n\"Precinct ID\",\"District\"\r\n\"a\",\"1\"\r\n\r\nb,01\r\nc,1\r\nd,\"1\"\r\n",
      "fragment 1 a\nfragment 01 b\n",
      "fragment 1 c d\n",
      (
        "district 1: split into 2 pieces\n  piece 1: a\n  piece 2: c d\ndistrict 01: contiguous\n",
        1,
      ),
    ),
  )
  with_state(strip, plan, () => {
    Exec.register_once("check", script(:quick, "{ash}link b Birch\n"))
    Exec.register_once("check", script(:quick, "{birch}link c Ash\n"))
    expect output_and_code("--csv") == expected
  })
}

test "the checkers, the water and the other files use a CSV field's text" with scenarios {
  plan = "Id,District\n\"a,1\",\"1,A\"\nw,\"ZZZ\"\ni,\"1,A\"\nj,\"2\"\"B\"\"\"\n"
  with_state("a,1 Ash w\nw Ash i\ni Birch j\nj Birch\n", plan, () => {
    write_file("allow", "a,1 i ferry, summer only\n")
    Exec.register_once("check", script(:quick, "fragment 1,A a,1\nfragment ZZZ w\nlink w Birch\n"))
    Exec.register_once("check", script(:quick, "fragment 1,A i\nfragment 2\"B\" j\nlink i Ash\n"))
    expected = """
      district 1,A: joined by 1 allowance
        allowance a,1 i: ferry, summer only
      district ZZZ: water, 1 precinct
      district 2"B": contiguous

      """
    expect output_and_code("--csv --allow allow --water ZZZ") == (expected, 0)
  })
}

test "a bad CSV row is refused before any check starts" with scenarios {
  (plan, message) = each(
    (
      "GEOID20,District\na,1\n\nb,1,2\nc,2\nd,2\n",
      "line 4: expected two fields, a precinct and its district",
    ),
    ("GEOID20,District\na,1\nb,\nc,2\nd,2\n", "line 3: precinct b has no district"),
    ("a,1\nb,\"1\nc,2\nd,2\n", "line 2: a quote isn't closed"),
    ("a,1\nb,2\nc,2\nd,1 \n", `line 4: district "1 " has white space in its name`),
  )
  with_state(strip, plan, () => {
    expect run_command("{files} --csv check") == refusal("\"plan\", {message}")
    expect Exec.calls.is_empty()
  })
}

test "a first row that shares its district isn't skipped as a header" with scenarios {
  (adjacency, plan, report, line) = each(
    ("a X b\nb X\n", "i,1\na,1\nb,1\n", "fragment 1 a b\n", 1),
    (
      "a X b\nb X c\nc X\n",
      "\r\n\"i\",\"2\"\r\na,1\r\nb,1\r\nc,2\r\n",
      "fragment 1 a b\nfragment 2 c\n",
      2,
    ),
  )
  with_state(adjacency, plan, () => {
    Exec.register("check", script(:quick, report))
    expect run_command("{files} --csv check")
      == refusal("\"plan\", line {line}: precinct i isn't in the adjacency file")
    expect Exec.calls.is_empty()
  })
}

test "a later line that isn't a row has no say in whether the first is a header" with scenarios {
  (plan, message) = each(
    ("z,1\nb,\"2\na,1\n", "line 1: precinct z isn't in the adjacency file"),
    ("z,1\nb,2\na,1,x\n", "line 3: expected two fields, a precinct and its district"),
  )
  with_state("a X b\nb X\n", plan, () => {
    expect run_command("{files} --csv check") == refusal("\"plan\", {message}")
  })
}

test "both fields of a skipped header are logged, before any check starts" with scenarios {
  (header, logged) = each(
    ("", ""),
    ("GEOID20,01\n", "info: header skipped first=\"GEOID20\" second=\"01\"\n"),
    ("\n,\"Plan 2, final\"\n", "info: header skipped first=\"\" second=\"Plan 2, final\"\n"),
    ("I\td,\u{c}\r\r\n", "info: header skipped first=\"I\\x09d\" second=\"\\x0c \"\n"),
  )
  with_state("a X b\nb X\n", "{header}a,1\nb,\"1\"\n", () => {
    Exec.register("check", script(:quick, "fragment 1 a b\n"))
    ran = run_command("{files} --csv check")
    expect ran.exit_code == 0 and ran.stdout == "district 1: contiguous\n"
    expect ran.stderr.starts_with("{logged}info: check started")
  })
}

test "a CSV field can't send a control character to the terminal" with scenarios {
  control = each('\t', '\r', '\u{c}', '\u{1b}')
  with_state("a X\nb X\n", each("a,1\nb,1{control}2\n", "a,1\nb{control}c,2\n"), () => {
    ran = run_command("{files} --csv check")
    expect ran.exit_code == 2 and ran.stderr.starts_with(`county-stitch: "plan", line 2: `)
    expect not ran.stderr.chars.has(control)
  })
}

test "allowances that can't be read come after a CSV plan's own mistakes" with scenarios {
  (plan, expected) = each(
    ("a,1\n", `"missing": no such file or folder`),
    ("a 1\n", `"plan", line 1: expected two fields, a precinct and its district`),
  )
  with_state("a X\n", plan, () => {
    expect run_command("{files} --csv --allow missing check") == refusal(expected)
  })
}

test "without --csv a plan is words, whatever it's called" with scenarios {
  with_state("a,1 Ash b\nb Ash\n", "", () => {
    write_file("plan.csv", "a,1 \"1\"\nb 1\n")
    Exec.register("check", script(:quick, "fragment \"1\" a,1\nfragment 1 b\n"))
    ran = run_command("--adjacency map --plan plan.csv check")
    expect ran.exit_code == 0
    expect ran.stdout == "district \"1\": contiguous\ndistrict 1: contiguous\n"
    write_file("plan.csv", "\"a,1\",1\nb,1\n")
    expect run_command("--adjacency map --plan plan.csv check")
      == refusal(`"plan.csv", line 1: expected a precinct and its district`)
  })
}

// What a fake checker does. Each one prints a correct report first, unless it's cut short.
table Behavior | problem: Str? {
  quick        | none
  slow         | none
  fails_late   | "failed"
  hangs        | "timed out"
  trespasses   | "sent output that can't be read"
  cut_short    | "sent output that can't be read"
}

fn script(behavior: Behavior, report: Str) -> Script {
  match behavior {
    :quick => Script { steps: [:stdout(report)] }
    :slow => Script { steps: [:stdout(report[..5]), :sleep(9s), :stdout(report[5..])] }
    :fails_late => Script { code: 1, steps: [:stdout(report)] }
    :hangs => Script { steps: [:stdout(report), :sleep(11s)] }
    :trespasses => Script { steps: [:stdout(report + "fragment d0 elsewhere\n")] }
    :cut_short => Script { steps: [:stdout(report[..5])] }
  }
}

// The output and the exit code that the spec calls for.
fn expected_result(
  grid: Grid,
  behaviors: [Behavior; 3],
  ferries: [Ferry],
  water: grids.Label?,
) -> (Text, Int) {
  if grid.cells.all(cell => water == cell.district) { return ("", 2) }
  var output = "", code = 0
  for district in grid.districts() {
    members = grid.members(district)
    used = grids.used_ferries(members, ferries)
    used_lines = used.map(ferry => "  allowance p{ferry.from} p{ferry.to}: a ferry\n").join("")
    areas = grids.areas(members, used)
    var problems = ""
    for county in Set.of(members.map(n => grid.cells[n].county)) {
      if behaviors[county].problem is some(problem) {
        problems.add("  county c{county} {problem}\n")
      }
    }

    if water == district {
      noun = if members.size == 1 { "precinct" } else { "precincts" }
      output.add("district d{district}: water, {members.size} {noun}\n")
    } else if not problems.is_empty() {
      output.add("district d{district}: unknown\n{problems}")
      code = 3
    } else if grids.areas(members).size == 1 {
      output.add("district d{district}: contiguous\n")
    } else if areas.size == 1 {
      noun = if used.size == 1 { "allowance" } else { "allowances" }
      output.add("district d{district}: joined by {used.size} {noun}\n{used_lines}")
    } else {
      output.add("district d{district}: split into {areas.size} pieces\n")
      for index, area in areas { output.add("  piece {index + 1}: {grids.names(area)}\n") }
      output.add(used_lines)
      code = max(code, 1)
    }
  }

  (output, code)
}

test "the whole output matches the model, whatever the checkers do" (
  grid: Grid,
  behaviors: [Behavior; 3],
  jobs: grids.Label,
  water: grids.Label?,
) with scenarios {
  with_state(grid.adjacency(), grid.plan(), () => {
    for county in grid.counties() {
      Exec.register_once("check", script(behaviors[county], grid.report(county)))
    }

    var options = "--jobs {jobs + 1} --timeout 10s"
    if water is some(district) { options.add(" --water d{district}") }
    expect output_and_code(options) == expected_result(grid, behaviors, [], water)
  })
}

test "the whole output matches the model, whatever is allowed" (
  grid: Grid,
  routes: [Ferry; 16],
  water: grids.Label?,
  failing: grids.Label?,
) with scenarios {
  // A line that names one precinct twice is refused, which other tests cover.
  ferries = routes.filter(ferry => ferry.from != ferry.to)
  var behaviors = [Behavior.quick; 3]
  if failing is some(county) { behaviors[county] = :fails_late }
  with_state(grid.adjacency(), grid.plan(), () => {
    write_file("allow", ferries.map(ferry => "p{ferry.from} p{ferry.to} a ferry\n").join(""))
    for county in grid.counties() {
      Exec.register_once("check", script(behaviors[county], grid.report(county)))
    }

    var options = "--allow allow"
    if water is some(district) { options.add(" --water d{district}") }
    expect output_and_code(options) == expected_result(grid, behaviors, ferries, water)
  })
}

test "the whole output matches the model, however the plan is written in CSV" (
  grid: Grid,
  header: grids.RowStyle?,
  styles: [grids.RowStyle; 12],
  behaviors: [Behavior; 3],
  water: grids.Label?,
) with scenarios {
  with_state(grid.adjacency(), grid.csv_plan(header, styles), () => {
    for county in grid.counties() {
      Exec.register_once("check", script(behaviors[county], grid.report(county)))
    }

    var options = "--csv --timeout 10s"
    if water is some(district) { options.add(" --water d{district}") }
    expect output_and_code(options) == expected_result(grid, behaviors, [], water)
  })
}

// What --csv does.
import exec
import server/scenarios { run_command, write_file }
import ../main { files, output_and_code, refusal, script, with_state }

with scenarios

const strip = "a Ash b\nb Ash c\nc Birch d\nd Birch\n"

// Rows

test "--csv reads the plan as CSV, with or without a header" {
  (plan, ash, birch, expected) = each(
    (
      "GEOID20,District\na,1\nb,2\nc,2\nd,1\n",
      "fragment 1 a\nfragment 2 b\n",
      "fragment 2 c\nfragment 1 d\n",
      ("district 1: split into 2 pieces\n  piece 1: a\n  piece 2: d\ndistrict 2: contiguous\n", 1),
    ),
    (
      "\"d\",2\nc,2\nb,1\na,1",
      "fragment 1 a b\n",
      "fragment 2 c d\n",
      ("district 2: contiguous\ndistrict 1: contiguous\n", 0),
    ),
    (
      "\u{feff}\r\n\"Precinct ID\",\"District\"\r\n\"a\",\"1\"\r\n\r\nb,01\r\nc,1\r\nd,\"1\"\r\n",
      "fragment 1 a\nfragment 01 b\n",
      "fragment 1 c d\n",
      (
        "district 1: split into 2 pieces\n  piece 1: a\n  piece 2: c d\ndistrict 01: contiguous\n",
        1,
      ),
    ),
  )
  with_state(strip, plan, () => {
    Exec.register_once("check", script(:quick, "{ash}link b Birch\n"))
    Exec.register_once("check", script(:quick, "{birch}link c Ash\n"))
    expect output_and_code("--csv") == expected
  })
}

test "without --csv a plan is words, whatever it's called" {
  with_state("a,1 Ash b\nb Ash\n", "", () => {
    write_file("plan.csv", "a,1 \"1\"\nb 1\n")
    Exec.register("check", script(:quick, "fragment \"1\" a,1\nfragment 1 b\n"))
    ran = run_command("--adjacency map --plan plan.csv check")
    expect ran.exit_code == 0
    expect ran.stdout == "district \"1\": contiguous\ndistrict 1: contiguous\n"
    write_file("plan.csv", "\"a,1\",1\nb,1\n")
    expect run_command("--adjacency map --plan plan.csv check")
      == refusal(`"plan.csv", line 1: expected a precinct and its district`)
  })
}

test "the checkers, the water and the other files use a CSV field's text" {
  plan = "Id,District\n\"a,1\",\"1,A\"\nw,\"ZZZ\"\ni,\"1,A\"\nj,\"2\"\"B\"\"\"\n"
  with_state("a,1 Ash w\nw Ash i\ni Birch j\nj Birch\n", plan, () => {
    write_file("allow", "a,1 i ferry, summer only\n")
    Exec.register_once("check", script(:quick, "fragment 1,A a,1\nfragment ZZZ w\nlink w Birch\n"))
    Exec.register_once("check", script(:quick, "fragment 1,A i\nfragment 2\"B\" j\nlink i Ash\n"))
    expected = """
      district 1,A: joined by 1 allowance
        allowance a,1 i: ferry, summer only
      district ZZZ: water, 1 precinct
      district 2"B": contiguous

      """
    expect output_and_code("--csv --allow allow --water ZZZ") == (expected, 0)
  })
}

test "a bad CSV row is refused before any check starts" {
  (plan, message) = each(
    (
      "GEOID20,District\na,1\n\nb,1,2\nc,2\nd,2\n",
      "line 4: expected two fields, a precinct and its district",
    ),
    ("GEOID20,District\na,1\nb,\nc,2\nd,2\n", "line 3: precinct b has no district"),
    ("a,1\nb,\"1\nc,2\nd,2\n", "line 2: a quote isn't closed"),
    ("a,1\nb,2\nc,2\nd,1 \n", `line 4: district "1 " has white space in its name`),
  )
  with_state(strip, plan, () => {
    expect run_command("{files} --csv check") == refusal("\"plan\", {message}")
    expect Exec.calls.is_empty()
  })
}

test "a control character in a CSV field is refused, and isn't shown" {
  control = each('\t', '\r', '\u{c}', '\u{1b}')
  with_state("a X\nb X\n", each("a,1\nb,1{control}2\n", "a,1\nb{control}c,2\n"), () => {
    ran = run_command("{files} --csv check")
    expect ran.exit_code == 2 and ran.stderr.starts_with(`county-stitch: "plan", line 2: `)
    expect not ran.stderr.chars.has(control)
  })
}

// Headers

test "a first row that shares its district isn't skipped as a header" {
  (adjacency, plan, report, line) = each(
    ("a X b\nb X\n", "i,1\na,1\nb,1\n", "fragment 1 a b\n", 1),
    (
      "a X b\nb X c\nc X\n",
      "\r\n\"i\",\"2\"\r\na,1\r\nb,1\r\nc,2\r\n",
      "fragment 1 a b\nfragment 2 c\n",
      2,
    ),
  )
  with_state(adjacency, plan, () => {
    Exec.register("check", script(:quick, report))
    expect run_command("{files} --csv check")
      == refusal("\"plan\", line {line}: precinct i isn't in the adjacency file")
    expect Exec.calls.is_empty()
  })
}

test "a later line that isn't a row has no say in whether the first is a header" {
  (plan, message) = each(
    ("z,1\nb,\"2\na,1\n", "line 1: precinct z isn't in the adjacency file"),
    ("z,1\nb,2\na,1,x\n", "line 3: expected two fields, a precinct and its district"),
  )
  with_state("a X b\nb X\n", plan, () => {
    expect run_command("{files} --csv check") == refusal("\"plan\", {message}")
  })
}

test "both fields of a skipped header are logged, before any check starts" {
  (header, logged) = each(
    ("", ""),
    ("GEOID20,01\n", "info: header skipped first=\"GEOID20\" second=\"01\"\n"),
    ("\n,\"Plan 2, final\"\n", "info: header skipped first=\"\" second=\"Plan 2, final\"\n"),
    ("I\td,\u{c}\r\r\n", "info: header skipped first=\"I\\x09d\" second=\"\\x0c \"\n"),
  )
  with_state("a X b\nb X\n", "{header}a,1\nb,\"1\"\n", () => {
    Exec.register("check", script(:quick, "fragment 1 a b\n"))
    ran = run_command("{files} --csv check")
    expect ran.exit_code == 0 and ran.stdout == "district 1: contiguous\n"
    expect ran.stderr.starts_with("{logged}info: check started")
  })
}

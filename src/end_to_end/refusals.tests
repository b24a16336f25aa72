// Which inputs are refused, and which mistake is reported.
import exec
import server/scenarios { run_command, write_file }
import ../main { character_refusal, files, output_and_code, refusal, row, script, with_state }

with scenarios

// Files and options

test "a bad file or option is refused before any check starts" {
  with_state("a Ash b\nb Birch\n", "a 1\n", () => {
    expect run_command("{files} check") == refusal(`"plan": precinct b has no district`)
    expect run_command("--adjacency plan --plan map check")
      == refusal(`"map", line 1: expected a precinct and its district`)
    write_file("typo", "a Ash\nb Birch z\n")
    expect run_command("--adjacency typo --plan plan check")
      == refusal(`"typo", line 2: neighbor z has no line of its own`)
    expect run_command("--adjacency x --plan plan check")
      == refusal("\"x\": no such file or folder")
    for (options, message) in [
      ("", "CHECKER"),
      ("--jobs 0 check", "--jobs"),
      ("--timeout 0s check", "--timeout"),
    ] {
      ran = run_command("{files} {options}")
      expect ran.exit_code == 2 and ran.stderr.contains(message)
    }

    expect Exec.calls.is_empty()
  })
}

test "a county with a space in its name can't invent a border" {
  with_state("1\tWard 3\t2\n2\tWard 3\t1\t3\n3\tWard 3\t2\n", "1 A\n2 B\n3 A\n", () => {
    Exec.register("check", script(:quick, "fragment A 1 3\nfragment B 2\n"))
    expect run_command("{files} check")
      == refusal(`"map", line 1: a county's name can't have a space`)
    expect Exec.calls.is_empty()
  })
}

test "spaces are fine around a county's cell, and between neighbors" {
  adjacency = "a\t X \tb c\r\nb\t\tX\ta\r\nc X d\te\r\nd\tX \r\ne\tX\t\r\n"
  with_state(adjacency, "a 1\nb 2\nc 1\nd 1\ne 2\n", () => {
    Exec.register("check", script(:quick, "fragment 1 a c d\nfragment 2 b\nfragment 2 e\n"))
    expected = """
      district 1: contiguous
      district 2: split into 2 pieces
        piece 1: b
        piece 2: e

      """
    expect output_and_code("") == (expected, 1)
  })
}

test "a bad allowance is refused before any check starts" {
  with_state("a X\ni X\n", "a 1\ni 1\n", () => {
    write_file("allow", "a i ferry\n\na nowhere bridge\n")
    expect run_command("{files} --allow allow check")
      == refusal(`"allow", line 3: precinct nowhere isn't in the adjacency file`)
    expect Exec.calls.is_empty()
  })
}

test "allowances whose lines end in a lone carriage return don't go missing" {
  with_state("a X\nb X\ni Y\nj Y\n", "a 1\nb 2\ni 1\nj 2\n", () => {
    Exec.register_once("check", script(:quick, "fragment 1 a\nfragment 2 b\n"))
    Exec.register_once("check", script(:quick, "fragment 1 i\nfragment 2 j\n"))
    write_file("allow", "a i ferry\rb j bridge\r")
    expect run_command("{files} --allow allow check")
      == refusal(`"allow", line 1: lines must end in LF or CRLF`)
    expect Exec.calls.is_empty()

    // One that's before a line's first word or after its last is harmless.
    write_file("allow", "a i ferry\r\r\n\rb j bridge\r")
    expected = """
      district 1: joined by 1 allowance
        allowance a i: ferry
      district 2: joined by 1 allowance
        allowance b j: bridge

      """
    expect output_and_code("--allow allow") == (expected, 0)
  })
}

// Invisible and reserved characters

test "an invisible character can't pass one district off as two" {
  (mark, code) = each(("\u{a0}", "00A0"), ("\u{200b}", "200B"), ("\u{e0100}", "E0100"))
  with_state(row, "a 1\nb 2\nc 1{mark}\n", () => {
    Exec.register("check", script(:quick, "fragment 1 a\nfragment 2 b\nfragment 1{mark} c\n"))
    expect run_command("{files} check") == character_refusal("plan", 3, "invisible", code)
    expect Exec.calls.is_empty()
  })
}

test "a name with an escape code is refused" {
  with_state("a Ash\n", "a 1\u{1b}[8m\n", () => {
    Exec.register("check", script(:quick, "fragment 1\u{1b}[8m a\n"))
    expect run_command("{files} check") == character_refusal("plan", 1, "invisible", "001B")
  })
}

test "a reserved character is refused in a district" {
  with_state("a Ash\n", "a 1\u{10fe9b}\n", () => {
    Exec.register("check", script(:quick, "fragment 1\u{10fe9b} a\n"))
    expect run_command("{files} check") == character_refusal("plan", 1, "reserved", "10FE9B")
  })
}

test "a reserved character is refused in a county, but those on either side aren't" {
  with_state("a X\u{10fe7f} b\nb X\u{10ff00} c\nc X\u{10fe9b}\n", "a 1\nb 1\nc 1\n", () => {
    Exec.register("check", script(:quick, ""))
    expect run_command("{files} check") == character_refusal("map", 3, "reserved", "10FE9B")
    expect Exec.calls.is_empty()
  })
}

test "a reserved character is refused in a reason" {
  with_state("a X\ni X\n", "a 1\ni 1\n", () => {
    write_file("allow", "a i ferry\u{10fe9b}\n")
    Exec.register("check", script(:quick, "fragment 1 a\nfragment 1 i\n"))
    expect run_command("{files} --allow allow check")
      == character_refusal("allow", 1, "reserved", "10FE9B")
  })
}

test "other names are accepted, and compared exactly" {
  adjacency = "\u{feff}a\tDoña\tb\r\nb Doña c\r\n\r\nc Doña é\r\né Doña\r\n"
  with_state(adjacency, "\u{feff}a 1\r\nb Mayagüez\r\nc 01\r\né 1\r\n", () => {
    report = "fragment 1 a\nfragment Mayagüez b\nfragment 01 c\nfragment 1 é\n"
    Exec.register("check", script(:quick, report))
    ran = run_command("{files} check")
    expect ran.exit_code == 1
    expect ran.stdout == """
      district 1: split into 2 pieces
        piece 1: a
        piece 2: é
      district Mayagüez: contiguous
      district 01: contiguous

      """
  })
}

// The order of mistakes

test "a plan that can't be read as text comes ahead of an invisible character" {
  with_state("a\u{a0} X\n", "", () => {
    expect run_command("--adjacency map --plan x check") == refusal(`"x": no such file or folder`)
    write_file("plan", [u8(0xa0)])
    expect run_command("{files} check") == refusal(`"plan": it isn't UTF-8 text`)
  })
}

test "the first invisible or reserved character is reported, ahead of other mistakes" {
  (adjacency, plan, expected) = each(
    (
      "a X b\nb X c\nc X\u{0}\n",
      "a 1\u{a0}\nb 2\nc 1\n",
      character_refusal("map", 3, "invisible", "0000"),
    ),
    (
      "a X z\nb X c\nc X\n",
      "\u{feff}a 1\nb 2\n\u{feff}c 1\n",
      character_refusal("plan", 3, "invisible", "FEFF"),
    ),
    (row, "oops\na\u{ad} 1\u{a0}\n\u{7f}", character_refusal("plan", 2, "invisible", "00AD")),
    (row, "oops\na\u{10fe9b} 1\u{a0}", character_refusal("plan", 2, "reserved", "10FE9B")),
    (row, "oops\na\u{a0} 1\u{10fe9b}", character_refusal("plan", 2, "invisible", "00A0")),
    ("a X z\nb X\u{10fe9b}\n", "\u{a0}", character_refusal("map", 2, "reserved", "10FE9B")),
    ("", "\u{3000}", character_refusal("plan", 1, "invisible", "3000")),
  )
  with_state(adjacency, plan, () => {
    Exec.register("check", script(:quick, "fragment 1 a\nfragment 2 b\nfragment 1 c\n"))
    expect run_command("{files} check") == expected
  })
}

test "mistakes in the three files are reported in order, and a plan of water last" {
  pasted = "a i night\u{a0}ferry\n"
  (adjacency, plan, allow, expected) = each(
    ("a X\ni X\n", "a 1\ni 1\u{ad}\n", pasted, character_refusal("plan", 2, "invisible", "00AD")),
    ("a X\ni X\n", "a 1\n", pasted, character_refusal("allow", 1, "invisible", "00A0")),
    ("", "a 1\n", "oops\n{pasted}", character_refusal("allow", 2, "invisible", "00A0")),
    (
      "a X z\ni X\n",
      "a 1\ni 1\n",
      "oops\na i ferry\u{10feff}\n",
      character_refusal("allow", 2, "reserved", "10FEFF"),
    ),
    ("", "a 1\n", "oops\n", refusal(`"map": it has no precincts`)),
    ("a X\ni X\n", "a 1\n", "oops\n", refusal(`"plan": precinct i has no district`)),
    ("a X\n", "a 1\n", "oops\n", refusal(`"allow", line 1: expected two precincts and a reason`)),
    ("a X\n", "a 1\n", "", refusal(`"plan": it has only water`)),
  )
  with_state(adjacency, plan, () => {
    write_file("allow", allow)
    expect run_command("{files} --allow allow --water 1 check") == expected
  })
}

test "allowances that can't be read come after the other files' mistakes" {
  (file, problem) = each(("missing", "no such file or folder"), ("latin", "it isn't UTF-8 text"))
  (plan, expected) = each(
    ("a 1\u{ad}\n", character_refusal("plan", 1, "invisible", "00AD")),
    ("", refusal(`"plan": precinct a has no district`)),
    ("a 1\n", refusal(`"plan": precinct b has no district`)),
    ("a 1\nb 1\n", refusal("\"{file}\": {problem}")),
  )
  with_state("a X b\nb X\n", plan, () => {
    write_file("latin", [u8(0xe9)])
    expect run_command("{files} --allow {file} --water 1 check") == expected
  })
}

test "allowances that can't be read come after a CSV plan's own mistakes" {
  (plan, expected) = each(
    ("a,1\n", `"missing": no such file or folder`),
    ("a 1\n", `"plan", line 1: expected two fields, a precinct and its district`),
  )
  with_state("a X\n", plan, () => {
    expect run_command("{files} --csv --allow missing check") == refusal(expected)
  })
}

// What --allow and --water do to the verdicts.
import exec
import server/scenarios { run_command, write_file }
import ../main { files, output_and_code, refusal, script, with_state }

with scenarios

// Allowances

test "an allowance is used only if it joins what earlier ones leave apart" {
  adjacency = "a X a2\na2 X b\nb X c\nc Y d\nd Y\ni Y\nj Z\n"
  with_state(adjacency, "a 1\na2 1\nb 2\nc 2\nd 2\ni 1\nj 1\n", () => {
    write_file(
      "allow",
      """
        b d tunnel
        a a2 footbridge
        a\ti  ferry from\tPort Ash \r

        i a ferry back
        j i causeway
        a2 j mail boat

        """,
    )
    for report in [
      "fragment 1 a a2\nfragment 2 b\nlink b Y\n",
      "fragment 2 c d\nfragment 1 i\nlink c X\n",
      "fragment 1 j\n",
    ] {
      Exec.register_once("check", script(:quick, report))
    }

    expected = """
      district 1: joined by 2 allowances
        allowance a i: ferry from Port Ash
        allowance j i: causeway
      district 2: contiguous

      """
    expect output_and_code("--allow allow") == (expected, 0)
  })
}

test "a district that's still split lists its joined pieces, then its allowances" {
  with_state("b X a\na X m\nm X\nk Y\nn Y\n", "a 1\nb 2\nm 2\nk 2\nn 2\n", () => {
    write_file("allow", "b a bridge\na m bridge\nn m ferry\nk b causeway\n")
    Exec.register_once("check", script(:quick, "fragment 2 b\nfragment 1 a\nfragment 2 m\n"))
    Exec.register_once("check", script(:quick, "fragment 2 k\nfragment 2 n\n"))
    expected = """
      district 1: contiguous
      district 2: split into 2 pieces
        piece 1: b k
        piece 2: m n
        allowance n m: ferry
        allowance k b: causeway

      """
    expect output_and_code("--allow allow") == (expected, 1)
  })
}

test "an allowance doesn't excuse a fragment that borders don't connect" {
  with_state("a X b\ni X\nb Y\nk Y\n", "a 1\ni 1\nb 2\nk 2\n", () => {
    write_file("allow", "a i ferry\nb k bridge\n")
    Exec.register_once("check", script(:quick, "fragment 1 a i\nlink a Y\n"))
    Exec.register_once("check", script(:quick, "fragment 2 b\nfragment 2 k\nlink b X\n"))
    expected = """
      district 1: unknown
        county X sent output that can't be read
      district 2: joined by 1 allowance
        allowance b k: bridge

      """
    expect output_and_code("--allow allow --water ZZZ") == (expected, 3)
  })
}

// Water

test "water gets no verdict, even if its county doesn't finish" {
  with_state("a X w\nw Lake v\nv Lake\n", "w ZZZ\na 1\nv ZZZ\n", () => {
    Exec.register_once("check", script(:quick, "fragment 1 a\nlink a Lake\n"))
    Exec.register_once("check", script(:fails_late, ""))
    expect output_and_code("--water ZZZ")
      == ("district ZZZ: water, 2 precincts\ndistrict 1: contiguous\n", 0)
    expect Exec.calls.size == 2
  })
}

test "a report that leaves out the water can't be read" {
  with_state("a X w\nw X\n", "a 1\nw ZZZ\n", () => {
    unknown = "unknown\n  county X sent output that can't be read\n"
    Exec.register("check", script(:quick, "fragment 1 a\n"))
    expect output_and_code("--water ZZZ")
      == ("district 1: {unknown}district ZZZ: water, 1 precinct\n", 3)
  })
}

test "a plan that's all water is refused before any check starts" {
  with_state("v X w\nw X\n", "v ZZZ\nw ZZZ\n", () => {
    expect run_command("{files} --water ZZZ check") == refusal(`"plan": it has only water`)
    expect Exec.calls.is_empty()
  })
}

test "only the district of exactly that name is water" {
  name = each("zzz", "ZZ", "ZZZZ", "'ZZZ '", "''", "v", "X")
  with_state("v X w\nw X\n", "v ZZZ\nw ZZZ\n", () => {
    Exec.register("check", script(:quick, "fragment ZZZ v w\n"))
    expect output_and_code("--water {name}") == ("district ZZZ: contiguous\n", 0)
  })
}

// Both

test "water joins nothing, by its borders or by allowances" {
  adjacency = "a X w\nw X i\ni X\nb X a v\nv X u\nu X\n"
  with_state(adjacency, "a 1\nw ZZZ\ni 1\nb 2\nv ZZZ\nu ZZZ\n", () => {
    write_file("allow", "a w pier\nw i pier\nw v canal\n")
    report = "fragment 1 a\nfragment ZZZ w\nfragment 1 i\nfragment 2 b\nfragment ZZZ v u\n"
    Exec.register("check", script(:quick, report))
    expected = """
      district 1: split into 2 pieces
        piece 1: a
        piece 2: i
      district ZZZ: water, 3 precincts
      district 2: contiguous

      """
    expect output_and_code("--allow allow --water ZZZ") == (expected, 1)
  })
}

test "a ferry can cross a lake whose own check doesn't finish" {
  with_state("a X w\nw Lake i\ni Y\n", "w ZZZ\na 1\ni 1\n", () => {
    write_file("allow", "i a ferry\n")
    Exec.register_once("check", script(:quick, "fragment 1 a\nlink a Lake\n"))
    Exec.register_once("check", script(:fails_late, ""))
    Exec.register_once("check", script(:quick, "fragment 1 i\nlink i Lake\n"))
    expected = """
      district ZZZ: water, 1 precinct
      district 1: joined by 1 allowance
        allowance i a: ferry

      """
    expect output_and_code("--allow allow --water ZZZ") == (expected, 0)
  })
}

test "if --water or --allow is given twice, the last counts" {
  (first, pair) = each(("bridges", "a i"), ("missing", "i a"))
  with_state(
    each("a X\ni X\nv X\nw X\n", "a X v\ni X w\nv X\nw X\n"),
    "a 1\ni 1\nv Lake\nw Sea\n",
    () => {
      write_file("bridges", "a i bridge\n")
      write_file("ferries", "{pair} ferry\n")
      report = "fragment 1 a\nfragment 1 i\nfragment Lake v\nfragment Sea w\n"
      Exec.register("check", script(:quick, report))
      expected = """
        district 1: joined by 1 allowance
          allowance {pair}: ferry
        district Lake: contiguous
        district Sea: water, 1 precinct

        """
      expect output_and_code("--water Lake --allow {first} --water Sea --allow ferries")
        == (expected, 0)
    },
  )
}

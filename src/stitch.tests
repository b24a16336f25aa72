import ./grids { Grid }
import ./samples { map_of }
import ./protocol

// Judges a state whose checks print these reports, and all succeed but for `failing`. If the
// reports `are_correct`, no line may be rejected and nothing found missing.
fn judge_reports(
  adjacency: Str,
  plan: Str,
  reports: [Text],
  failing: CountyId? = none,
  are_correct: Bool = false,
) -> List<Verdict> {
  map = map_of(adjacency, plan)
  var found = Findings.new(map)
  for county, report in reports {
    for line in report.lines() {
      found.accept(county, protocol.parse_line(line)) catch _ { expect not are_correct }
    }

    omission = found.end(county, if failing == county { :failed } else { :succeeded })
    expect omission is none or not are_correct
  }

  verdicts(found)
}

test "two fragments of one county can be joined through another county" {
  reports: List<Text> = [
    "fragment 1 a1\nfragment 1 a2\nlink a1 B\nlink a2 B",
    "fragment 1 b\nlink b A",
  ]
  expect judge_reports("a1 A b\na2 A b\nb B", "a1 1\na2 1\nb 1", reports) == [:contiguous]
}

test "a link through another district joins nothing" {
  reports: List<Text> = [
    "fragment 1 a1\nfragment 1 a2\nlink a1 B\nlink a2 B",
    "fragment 2 b\nlink b A",
  ]
  expect judge_reports("a1 A b\na2 A b\nb B", "a1 1\na2 1\nb 2", reports)
    == [:split([[0], [1]], []), :contiguous]
}

test "a link joins only the precincts that it touches in the far county" {
  reports: List<Text> = [
    "fragment 1 a1\nfragment 1 a2\nlink a1 B\nlink a2 B",
    "fragment 1 b1\nfragment 1 b2\nlink b1 A\nlink b2 A",
  ]
  expect judge_reports("a1 A b1\na2 A b2\nb1 B\nb2 B", "a1 1\na2 1\nb1 1\nb2 1", reports)
    == [:split([[0, 2], [1, 3]], [])]
}

test "a check that parts two touching precincts can't get a district called split" {
  expect judge_reports("a1 A a2\na2 A", "a1 1\na2 1", ["fragment 1 a1\nfragment 1 a2"])
    == [:unknown([0])]
  expect judge_reports("a X b\nb X c\nc X", "a 1\nb 1\nc 1", ["fragment 1 a b\nfragment 1 c"])
    == [:unknown([0])]
}

test "a check that lumps separate areas together can't get a district called contiguous" {
  expect judge_reports("a1 A\na2 A", "a1 1\na2 1", ["fragment 1 a1 a2"]) == [:unknown([0])]
  expect judge_reports("a X b\nb X c\nc X", "a 1\nb 2\nc 1", ["fragment 1 a c\nfragment 2 b"])
    == [:unknown([0]), :unknown([0])]
}

test "a county that was never checked leaves its districts unknown" {
  expect judge_reports("a A\nb B", "a 1\nb 2", ["fragment 1 a"]) == [:contiguous, :unknown([1])]
}

test "an unknown district lists each of its unfinished counties once, and no others" {
  adjacency = "a A\nb1 B\nc C\nd D\nb2 B"
  expect judge_reports(adjacency, "a 1\nb1 1\nc 2\nd 1\nb2 1", ["fragment 1 a"])
    == [:unknown([1, 3]), :unknown([2])]
}

test "stitching agrees with a flood fill of the whole state" (grid: Grid, broken: grids.Label?) {
  reports = grid.counties().map(county => grid.report(county))
  failing = grid.counties().find_where(county => broken == county)
  actual = judge_reports(grid.adjacency(), grid.plan(), reports, failing, are_correct: true)
  expect actual.size == grid.districts().size
  for id, district in grid.districts() {
    members = grid.members(district)
    areas = grids.areas(members)
    if broken is some(county) and members.any(n => grid.cells[n].county == county) {
      expect actual[id] is :unknown([unfinished]) and grid.counties()[unfinished] == county
    } else if areas.size == 1 {
      expect actual[id] == :contiguous
    } else {
      expect actual[id] is :split(pieces, []) and "{pieces}" == "{areas}"
    }
  }
}

test "whatever fragments the checks make up, a district gets the right answer or none" (
  grid: Grid,
  labels: [Bool; 12],
) {
  reports = grid.counties().map(county => grid.made_up_report(county, labels))
  for id, verdict in judge_reports(grid.adjacency(), grid.plan(), reports) {
    members = grid.members(grid.districts()[id])
    areas = grids.areas(members)
    if members.any(n => not grid.has_true_fragments(grid.cells[n].county, labels)) {
      expect verdict is :unknown(_)
    } else if areas.size == 1 {
      expect verdict == :contiguous
    } else {
      expect verdict is :split(pieces, []) and "{pieces}" == "{areas}"
    }
  }
}

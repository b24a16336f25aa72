import ./samples { map_of }
import ./protocol

const ash = 0
const birch = 1

// a1 - a2 - a3 - b1, where a1 is in district 1 and the rest are in district 2.
fn sample_map() -> StateMap {
  map_of("a1 Ash a2\na2 Ash a3\na3 Ash b1\nb1 Birch\n", "a1 1\na2 2\na3 2\nb1 2\n")
}

fn Findings.send(edit self, county: CountyId, lines: Str) {
  for line in lines.lines() { @accept(county, protocol.parse_line(line)) }
}

const whole_report = "fragment 1 a1\n\nfragment 2 a3 a2\nlink a3 Birch\nlink a3 Birch"

test "a whole report from a check that succeeds finishes its county" {
  map = sample_map()
  var findings = Findings.new(map)
  findings.send(ash, whole_report)
  expect findings.end(ash, :succeeded) is none
  expect findings.statuses == [:finished, :pending]
  expect findings.fragment_of == [0, 2, 2, none]
  expect findings.links.keys() == [(2, birch)]
}

test "a whole report doesn't count if the check then fails or times out" {
  (ending, status) = each((Ending.failed, Status.failed), (Ending.timed_out, Status.timed_out))
  map = sample_map()
  var findings = Findings.new(map)
  findings.send(ash, whole_report)
  expect findings.end(ash, ending) is none and findings.statuses == [status, :pending]
}

fn rejection_of(lines: Str) -> Rejection? {
  map = sample_map()
  var findings = Findings.new(map)
  findings.send(ash, lines) catch rejection { return rejection }
  none
}

test "a line that disagrees with the map is rejected" {
  expect rejection_of("all good") == :malformed
  expect rejection_of("fragment 2 a3 b1") == :not_in_county("b1")
  expect rejection_of("fragment 2 nowhere") == :not_in_county("nowhere")
  expect rejection_of("link b1 Ash") == :not_in_county("b1")
  expect rejection_of("fragment 1 a1 a2") == :other_district("a2")
  expect rejection_of("fragment 9 a1") == :other_district("a1")
  expect rejection_of("fragment 2 a2 a2") == :repeated("a2")
  expect rejection_of("fragment 2 a2\nfragment 2 a3 a2") == :repeated("a2")
  expect rejection_of(each("link a1 Birch", "link a3 Ash", "link a3 Cedar", "link a3 b1"))
    == :no_such_link
}

test "a fragment has to be connected by borders between its own precincts" {
  // a1 - a2 - a3 - b1 - a4, all in one district.
  map = map_of(
    "a1 Ash a2\na2 Ash a3\na3 Ash b1\nb1 Birch a4\na4 Ash\n",
    "a1 1\na2 1\na3 1\nb1 1\na4 1\n",
  )
  var findings = Findings.new(map)
  expect findings.send(ash, "fragment 1 a1 a3") fails :cut_off("a3")
  expect findings.send(ash, "fragment 1 a3 a2 a4 a1") fails :cut_off("a4")
  findings.send(ash, "fragment 1 a1 a3 a2")
}

test "a rejected line spoils its county, even if the rest of the report is whole" {
  map = sample_map()
  var findings = Findings.new(map)
  expect findings.send(ash, "fragment 2 a3 b1") fails :not_in_county(_)
  findings.send(ash, whole_report)
  expect findings.end(ash, :succeeded) is none and findings.statuses == [:unreadable, :pending]
}

test "a report that leaves out a precinct, a link or a border can't be read" {
  (lines, omission) = each(
    ("", Omission.fragment(0)),
    ("fragment 1 a1\nfragment 2 a3\nlink a3 Birch", Omission.fragment(1)),
    ("fragment 1 a1\nfragment 2 a2 a3", Omission.link(2, birch)),
    ("fragment 1 a1\nfragment 2 a2\nfragment 2 a3\nlink a3 Birch", Omission.border(1, 2)),
  )
  map = sample_map()
  var findings = Findings.new(map)
  findings.send(ash, lines)
  expect findings.end(ash, :succeeded) == omission and findings.statuses[ash] == :unreadable
}

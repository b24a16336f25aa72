// Compares the whole output with the model, on generated states.
import exec
import server/scenarios { write_file }
import ../grids { Ferry, Grid }
import ../main { Behavior, output_and_code, script, with_state }

with scenarios

// The output and the exit code that the spec calls for.
fn expected_result(
  grid: Grid,
  behaviors: [Behavior; 3],
  ferries: [Ferry],
  water: grids.Label?,
) -> (Text, Int) {
  if grid.cells.all(cell => water == cell.district) { return ("", 2) }
  var output = "", code = 0
  for district in grid.districts() {
    members = grid.members(district)
    used = grids.used_ferries(members, ferries)
    used_lines = used.map(ferry => "  allowance p{ferry.from} p{ferry.to}: a ferry\n").join("")
    areas = grids.areas(members, used)
    var problems = ""
    for county in Set.of(members.map(n => grid.cells[n].county)) {
      if behaviors[county].problem is some(problem) {
        problems.add("  county c{county} {problem}\n")
      }
    }

    if water == district {
      noun = if members.size == 1 { "precinct" } else { "precincts" }
      output.add("district d{district}: water, {members.size} {noun}\n")
    } else if not problems.is_empty() {
      output.add("district d{district}: unknown\n{problems}")
      code = 3
    } else if grids.areas(members).size == 1 {
      output.add("district d{district}: contiguous\n")
    } else if areas.size == 1 {
      noun = if used.size == 1 { "allowance" } else { "allowances" }
      output.add("district d{district}: joined by {used.size} {noun}\n{used_lines}")
    } else {
      output.add("district d{district}: split into {areas.size} pieces\n")
      for index, area in areas { output.add("  piece {index + 1}: {grids.names(area)}\n") }
      output.add(used_lines)
      code = max(code, 1)
    }
  }

  (output, code)
}

// The ferries are written to the file allow, for `options` to name.
fn expect_model(
  grid: Grid,
  plan: Str,
  options: Str,
  behaviors: [Behavior; 3],
  water: grids.Label?,
  ferries: [Ferry] = [],
) {
  with_state(grid.adjacency(), plan, () => {
    write_file("allow", ferries.map(ferry => "p{ferry.from} p{ferry.to} a ferry\n").join(""))
    for county in grid.counties() {
      Exec.register_once("check", script(behaviors[county], grid.report(county)))
    }

    water_option = if water is some(district) { "--water d{district}" } else { "" }
    expect output_and_code("{options} {water_option}")
      == expected_result(grid, behaviors, ferries, water)
  })
}

test "the whole output matches the model, whatever the checkers do" (
  grid: Grid,
  behaviors: [Behavior; 3],
  jobs: grids.Label,
  water: grids.Label?,
) {
  expect_model(grid, grid.plan(), "--jobs {jobs + 1} --timeout 10s", behaviors, water)
}

test "the whole output matches the model, whatever is allowed" (
  grid: Grid,
  routes: [Ferry; 16],
  water: grids.Label?,
  failing: grids.Label?,
) {
  // A line that names one precinct twice is refused, which other tests cover.
  ferries = routes.filter(ferry => ferry.from != ferry.to)
  var behaviors = [Behavior.quick; 3]
  if failing is some(county) { behaviors[county] = :fails_late }
  expect_model(grid, grid.plan(), "--allow allow", behaviors, water, ferries)
}

test "the whole output matches the model, however the plan is written in CSV" (
  grid: Grid,
  header: grids.RowStyle?,
  styles: [grids.RowStyle; 12],
  behaviors: [Behavior; 3],
  water: grids.Label?,
) {
  expect_model(grid, grid.csv_plan(header, styles), "--csv --timeout 10s", behaviors, water)
}

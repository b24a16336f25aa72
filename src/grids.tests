// Small generated states, with a slow and plain model of what should be said of them.

pub type Label = Int where 0 <= it <= 2
pub data Cell { county: Label, district: Label }

// Precinct n is named pn, and the rows are three cells wide.
pub data Grid { cells: [Cell; 12] }

pub type Spot = Int where 0 <= it < 12

// An allowance.
pub data Ferry { from: Spot, to: Spot }

fn touches(a: Int, b: Int) -> Bool { (a / 3 - b / 3).abs() + (a % 3 - b % 3).abs() == 1 }

fn Grid.all(self) -> List<Int> { List.filled_by(@cells.size, n => n) }

pub fn names(ids: [Int]) -> Text { ids.map(n => "p{n}").join(" ") }

pub fn Grid.adjacency(self) -> Text {
  @all()
    .map(n => "p{n} c{@cells[n].county} {names(@all().filter(other => touches(n, other)))}\n")
    .join("")
}

pub fn Grid.plan(self) -> Text { @all().map(n => "p{n} d{@cells[n].district}\n").join("") }

// How a mapping program writes one row of CSV.
pub data RowStyle { quotes_precinct: Bool, quotes_district: Bool, ends_in_crlf: Bool }

// A name that has a comma or a quote is always wrapped in quotes.
fn csv_field(name: Str, is_quoted: Bool) -> Text {
  if is_quoted or name.has(',') or name.has('"') {
    "\"" + name.replace("\"", "\"\"") + "\""
  } else {
    name
  }
}

pub fn csv_row(precinct: Str, district: Str, style: RowStyle) -> Text {
  end = if style.ends_in_crlf { "\r\n" } else { "\n" }
  "{csv_field(precinct, style.quotes_precinct)},{csv_field(district, style.quotes_district)}{end}"
}

pub fn Grid.csv_plan(self, header: RowStyle?, styles: [RowStyle]) -> Text {
  start = if header is some(style) { csv_row("Precinct ID", "District", style) } else { "" }
  start + @all().map(n => csv_row("p{n}", "d{@cells[n].district}", styles[n])).join("")
}

// These two are in the order that they first appear.
pub fn Grid.counties(self) -> List<Label> { Set.of(@cells.map(cell => cell.county)).keys() }
pub fn Grid.districts(self) -> List<Label> { Set.of(@cells.map(cell => cell.district)).keys() }

pub fn Grid.members(self, district: Label) -> List<Int> {
  @all().filter(n => @cells[n].district == district)
}

fn is_one_step(a: Int, b: Int, ferries: [Ferry]) -> Bool {
  touches(a, b) or ferries.any(f => f.from == a and f.to == b or f.from == b and f.to == a)
}

// Splits some precincts into connected areas, by a flood fill that knows nothing of counties.
pub fn areas(ids: [Int], ferries: [Ferry] = []) -> List<List<Int>> {
  var found = List<List<Int>>()
  for start in ids {
    if found.any(area => area.has(start)) { continue }
    var area: List<Int> = [start]
    for _ in ids {
      area = ids.filter(n => area.any(inside => n == inside or is_one_step(n, inside, ferries)))
    }

    found.push(area)
  }

  found
}

// Taken in order, a ferry is used if it leaves the precincts in fewer areas.
pub fn used_ferries(ids: [Int], ferries: [Ferry]) -> List<Ferry> {
  var used = List<Ferry>()
  for ferry in ferries {
    if not ids.has(ferry.from) or not ids.has(ferry.to) { continue }
    if areas(ids, used + [ferry]).size < areas(ids, used).size { used.push(ferry) }
  }

  used
}

// What a correct check prints.
pub fn Grid.report(self, county: Label) -> Text {
  var report = ""
  for district in @districts() {
    for area in areas(@members(district).filter(n => @cells[n].county == county)) {
      report.add("fragment d{district} {names(area)}\n")
    }
  }

  report + @links(county)
}

// A careless check sorts a district's precincts by their labels, and not by their borders.
fn Grid.made_up_fragments(self, county: Label, labels: [Bool]) -> List<List<Int>> {
  own = @all().filter(n => @cells[n].county == county)
  own.group_by(n => (@cells[n].district, labels[n])).values()
}

pub fn Grid.made_up_report(self, county: Label, labels: [Bool]) -> Text {
  var report = ""
  for ids in @made_up_fragments(county, labels) {
    report.add("fragment d{@cells[ids[0]].district} {names(ids)}\n")
  }

  report + @links(county)
}

// Whether that report happens to be right.
pub fn Grid.has_true_fragments(self, county: Label, labels: [Bool]) -> Bool {
  @made_up_fragments(county, labels)
    .all(ids => areas(@all().filter(n => @cells[n] == @cells[ids[0]])).has(ids))
}

fn Grid.links(self, county: Label) -> Text {
  var report = ""
  for near, cell in @cells {
    for far, other in @cells {
      if cell.county == county and other.county != county and touches(near, far) {
        report.add("link p{near} c{other.county}\n")
      }
    }
  }

  report
}

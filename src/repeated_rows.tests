// Writes files in which a few sidewalks are listed again and again, from either end and in any
// spelling, and compares what's loaded with a model that checks each row against every earlier one.
import sim
import ./city { City }
import ./city_rows { city_of }
import ./town_files { respelled }

const columns: List<Text> = ["length_m", "slope_percent", "surface", "curb_up_cm", "curb_down_cm"]

// What each of those columns may hold. No two values are the same to a tenth.
const values: List<List<Text>> = [
  ["100", "100.1", "0"],
  ["8", "-8", "8.1", "-8.1", "0", ""],
  ["paving", "asphalt", ""],
  ["0", "2", "2.1", ""],
  ["0", "2", "2.1", ""],
]

const unnamed = "Unnamed sidewalk"

type Row { name: Text, from: Text, to: Text, cells: List<Text> }

fn Row.turned(self) -> Row {
  [length, slope, surface, up, down] = @cells else panic("a row has five figures")
  opposite = if slope is "" | "0" { slope } else { Text(slope.strip_prefix("-") else "-{slope}") }
  Row { name: @name, from: @to, to: @from, cells: [length, opposite, surface, down, up] }
}

// The other row's cells, read in this row's direction. There are none if it's another sidewalk, and
// two readings if it ends where it begins.
fn Row.readings_of(self, other: Row) -> List<List<Text>> {
  [other, other.turned()]
    .filter(row => (row.name, row.from, row.to) == (@name, @from, @to))
    .map(row => row.cells)
}

fn Row.is_same_sidewalk(self, other: Row) -> Bool { not @readings_of(other).is_empty() }

fn Row.contradicts(self, other: Row) -> Bool {
  @is_same_sidewalk(other) and not @readings_of(other).has(@cells)
}

// Most rows repeat an earlier one, and some of those have a slip.
fn any_row(earlier: [Row]) -> Row {
  names: List<Text> = ["Rua do Teatro", "Rua do Teatro east", unnamed]
  junctions: List<Text> = ["Home", "Top", "top"]
  var row = Row {
    name: sim.one_of(names),
    from: sim.one_of(junctions),
    to: sim.one_of(junctions),
    cells: values.map(choices => sim.one_of(choices)),
  }

  if earlier.is_empty() or Sim.below(4) == 3 { return row }
  row = sim.one_of(earlier)
  if Sim.below(2) == 1 { row = row.turned() }
  column = Sim.below(columns.size)
  match Sim.below(8) {
    4 | 5 => row.cells[column] = sim.one_of(values[column])
    6 => (row.from, row.to) = (row.to, row.from)
    7 => row.name = sim.one_of(names)
    else => {}
  }

  row
}

// The row as someone might type it.
fn Row.line(self) -> Text {
  name = if @name == unnamed and Sim.below(2) == 1 {
    Text(sim.one_of(["", " ", "\u{200b}"]))
  } else {
    respelled(@name)
  }

  cells = @cells.map(cell => {
    if Sim.below(2) == 0 { return cell }
    match cell {
      "" => " "
      "0" => "-0.0"
      "paving" => "Paving"
      else => cell.replace(".1", ".01").replace("2", "+2")
    }
  })

  "{name},{@from},{@to},{cells.join(",")}"
}

fn load(lines: [Text]) -> City { city_of(lines.map(line => line[..])) }

test "a file is refused at its first contradiction, or else gives each sidewalk once" (_run: u8) {
  for _ in 0..20 {
    var rows = List<Row>()
    for _ in 0..sim.one_of([2, 3, 5, 8]) { rows.push(any_row(rows)) }
    check(rows)
  }
}

fn check(rows: [Row]) {
  lines = rows.map(row => row.line())
  var first_lines = List<Text>()
  for at, row in rows {
    first = rows.find_where(other => row.is_same_sidewalk(other)) else panic("it's its own")
    if first == at { first_lines.push(lines[at]) }
    if not rows[..at].any(earlier => row.contradicts(earlier)) { continue }

    _ = load(lines) catch e {
      expect (e.file, e.line) == ("segments.csv", at + 2)
      expect e.message.contains("line {first + 2},")
      column = columns.find_where(name => e.message.contains(name)) else panic("it names no column")
      expect row.readings_of(rows[first]).any(cells => cells[column] != row.cells[column])
      return
    }

    panic("these were loaded:\n{lines.join("\n")}")
  }

  loaded = load(lines)
  expect loaded.legs.size == 2 * first_lines.size
  expect loaded == load(first_lines)
}

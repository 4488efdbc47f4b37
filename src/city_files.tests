import ./city_rows { city_of, places_header, segments_header }
import ./model
import ./town_files
import ./towns { Link, link, town }
import ./ways { Amount, Tenths }

fn mistake_in(segments: [Str], elevators: [Str] = [], places: [Str] = []) -> Text {
  _ = city_of(segments, elevators, places) catch e { return "{e.file}:{e.line}: {e.message}" }
  "none"
}

const street = "Rua,A,B,100,-4.5,Calçada,1,3"

test "a segment can be traveled both ways, with its slope and its curbs turned around" {
  loaded = city_of([street])
  down = Sidewalk { length: 100, slope: -4.5, surface: :calcada, curb_up: 1, curb_down: 3 }
  up = Sidewalk { ..down, slope: 4.5, curb_up: 3, curb_down: 1 }
  expect loaded.legs.map(leg => leg.way) == [:sidewalk(down), :sidewalk(up)]
  expect loaded.network.edges.map(edge => loaded.junctions[edge.from]) == ["A", "B"]
}

test "an empty cell stays unknown, and doesn't become 0" {
  unknown = Sidewalk { length: 9, slope: none, surface: none, curb_up: none, curb_down: none }
  expect city_of([",A,B,9,,,,"]).legs[0]
    == Leg { name: "Unnamed sidewalk", way: :sidewalk(unknown) }
}

test "rows with one elevator's name are one elevator" {
  loaded = city_of([street], ["Metro,A,C,10", "Torre,A,B,-4", "METRO,C,D,5"])
  expect loaded.elevators == ["Metro", "Torre"]
  expect loaded.legs.count(leg => leg.way.rides(0)) == 4
}

test "a sign or a digit tells elevators apart, but a space doesn't" {
  names: List<Text> = ["Metro 1", "Metro -1", "Metro 11", "Metro 1 1"]
  rows = names.map(name => "{name},A,B,5")
  expect city_of([street], rows.map(row => row[..])).elevators == names[..3]
}

test "a junction is the same however its accent is encoded, but not in another case" {
  loaded = city_of(["Rua,S\u{e9},se,1,0,asphalt,0,0"], places: ["Bar,cafe, Se\u{301} "])
  expect loaded.junctions.size == 2
    and loaded.places == [Place { name: "Bar", kind: "cafe", junction: 0 }]
}

test "a mistake is refused, with its file and line" {
  expect mistake_in([]) == "segments.csv:1: there are no segments"
  expect mistake_in(["Rua,A,,1,0,asphalt,0,0"]) == "segments.csv:2: to is empty"
  expect mistake_in(["Rua,A,B,,0,asphalt,0,0"]) == "segments.csv:2: length_m is empty"
  expect mistake_in(["Rua,A,B,1,0,asphalt,-9,0"]) == "segments.csv:2: curb_up_cm can't be negative"
  expect mistake_in([street, "Rua,A,B,1,0,ice,0,0"])
    .starts_with("segments.csv:3: surface should be one of asphalt,")
  expect mistake_in([street], ["Metro,A,B,"]) == "elevators.csv:2: rise_m is empty"
  expect mistake_in([street], places: ["Bar,cafe,Z"])
    == "places.csv:2: no segment or elevator touches \"Z\""
}

// How `mistake_in` begins if a row disagrees with its sidewalk's first row.
fn disagreement(line: Size, first_line: Size, column: Str) -> Text {
  "segments.csv:{line}: this sidewalk is also on line {first_line}, and {column} differs"
}

test "a new survey's row isn't hidden by the old one" {
  rows = [
    "Rua Alta,Home,Top,100,2,paving,0,0",
    "Rua Baixa,Home,Quay,50,0,paving,0,0",
    "rua  álta,Home,Top,100,12,paving,0,0",
  ]
  expect mistake_in(rows).starts_with(disagreement(4, 2, "slope_percent"))
}

test "a missing space doesn't let a sidewalk be downhill both ways" {
  (name, other) = each(("Rua D. Pedro V", "Rua D.Pedro V"), ("Baixa-Chiado", "Baixa - Chiado"))
  rows = ["{name},Home,Top,100,-8,paving,0,0", "{other},Top,Home,100,-8,paving,0,0"]
  expect mistake_in(rows).starts_with(disagreement(3, 2, "slope_percent"))
}

test "a row from the other end has to turn the curbs around" {
  rows = ["Rua Alta,Home,Top,100,4,paving,2,1", "Rua Alta,Top,Home,100.0,-3.91,paving,2,1"]
  expect mistake_in(rows).starts_with(disagreement(3, 2, "curb_up_cm"))
}

test "rows with no name are one sidewalk, and an empty cell doesn't agree with a figure" {
  rows = [",Home,Top,100,2,paving,0,0", ",Home,Top,100,,paving,0,0"]
  expect mistake_in(rows).starts_with(disagreement(3, 2, "slope_percent"))
}

test "a row has to agree with a chain of earlier ones, and one that goes nowhere can't rise" {
  (row, rise) = each(("Foot,Top,21", 20), ("Top,Top,0.01", 0), ("Roof,Roof,-3", 0))
  mistake = mistake_in([street], ["Lift,Foot,Mid,10", "Lift,Mid,Top,10", "LIFT,{row}"])
  expect mistake.starts_with("elevators.csv:4: ")
  expect mistake.contains("for Lift, which give a rise of {rise} from")
}

// Describes each leg by names alone, since numbers depend on the order of the rows.
fn described(city: City) -> List<Text> {
  var lines = List<Text>()
  for id, edge in city.network.edges {
    leg = city.legs[id]
    way = match leg.way {
      :sidewalk(sidewalk) => "{leg.name}: {sidewalk}"
      :ride(ride) => "{city.elevators[ride.elevator]}: {ride.rise}"
    }

    lines.push("{city.junctions[edge.from]} to {city.junctions[edge.to]} by {way}")
  }

  lines.sorted()
}

test "any town that's written to files is read back as the same town" (others: List<Link>) {
  rows = [link(0, 1, :flat)] + model.corrected(others)  // A city has to have a segment.
  expect described(town_files.load(rows)) == described(town(model.as_loaded(rows)))
}

test "a segment counts as unrecorded if it lacks any one figure" {
  rows = [
    "1,,asphalt,0,0", "1,0,,0,0", "1,0,asphalt,,0", "1,0,asphalt,0,", "1,,,,", "1,0,steps,0,0",
  ]
  expect rows.map(row => city_of(["Rua,A,B,{row}"]).unrecorded_count()) == [1, 1, 1, 1, 1, 0]
}

test "a slope can't be taken from the wrong cell" {
  expect mistake_in(["Rua,A,B,1,asphalt,0,0"])
    == "segments.csv:2: a row has a different number of cells than the header"
  twice = segments_header.replace("\n", ",Slope_Percent\nRua,A,B,1,9,asphalt,0,0,0\n")
  expect parse(twice, none, places_header) fails sheets.Mistake {
    line: 1,
    message: "two columns have the same name",
    ..,
  }
}

// The length of each segment, in a file with this separator. The rows are written with bars.
fn lengths_in(separator: Str, rows: Str) -> List<Amount> {
  segments = segments_header.replace(",", separator) + rows.replace("|", separator)
  parse(segments, none, places_header).legs.chunks(2).map(pair => pair[0].way.length())
}

test "an avenue of 1,200 m isn't taken for one of 1.2 m" {
  expect lengths_in(";", "Avenida|A|B|1.200|4,5|paving|0|0\n") fails sheets.Mistake { line: 2, .. }
  expect lengths_in("\t", "Avenue|A|B|1,200|4.5|paving|0|0\n") fails sheets.Mistake { line: 2, .. }
}

test "the file's other figures say whether a length has three decimals, even in later rows" {
  doubtful = "Rua|A|B|1,200|4|paving|0|0\n"
  (comma, point) = ("Rua|B|C|7|0,5|paving|0|0\n", "Rua|B|C|7|0.5|paving|0|0\n")
  expect lengths_in(";", doubtful + comma) == [1.2, 7]
  expect lengths_in(";", comma + doubtful + point) fails sheets.Mistake {
    line: 3,
    message: `length_m "1,200" could have thousands or decimals, so write it another way`,
    ..,
  }

  expect lengths_in(",", "Rua|A|B|1.200|4|paving|0|0\n") == [1.2]
}

// Whole meters, and thousandths of one.
type Measured = (u16, Thousandths)
type Thousandths = Int where 0 <= it < 1000

test "however a spreadsheet writes a length, it's read as that length or refused" (
  first: Measured,
  others: List<Measured>,
  groups_thousands: Bool,
  has_decimal_slopes: Bool,
) {
  (point, grouping) = each((".", ","), (",", "."))
  var rows = "", expected = List<Amount>()
  for number, (meters, thousandths) in [first] + others.first_items(3) {
    whole = if groups_thousands {
      Int(meters).with_commas().replace(",", grouping)
    } else {
      "{meters}"
    }

    fraction = if thousandths == 0 { "" } else { "{point}{Int(thousandths).zero_pad(3)}" }
    slope = if has_decimal_slopes { "4{point}5" } else { "4" }
    rows.add("Rua {number}|A|B|{whole}{fraction}|{slope}|paving|0|0\n")
    expected.push(Amount(Tenths.units(Int(meters) * 10 + Int(thousandths).ceil_div(100))))
  }

  lengths = lengths_in(each(";", "\t"), rows) catch _ {
    // Only a file that leaves room for doubt may be refused.
    expect groups_thousands or not has_decimal_slopes
    return
  }

  expect lengths == expected
}

test "the sample city loads" {
  sample = towns.lisbon()
  expect sample.legs.size == 2 * (41 + 5)
    and sample.elevators.size == 5
    and sample.places.size == 29
}

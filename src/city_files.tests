import ./towns

const segment_header = "name,from,to,length_m,slope_percent,surface,curb_up_cm,curb_down_cm\n"

fn city_of(segments: Str, elevators: Str = "", places: Str = "") -> City {
  parse(
    segment_header + segments,
    "name,from,to,rise_m\n{elevators}",
    "name,kind,junction\n{places}",
  )
}

fn mistake_in(segments: Str, elevators: Str = "", places: Str = "") -> Text {
  _ = city_of(segments, elevators, places) catch e { return "{e.file}:{e.line}: {e.message}" }
  "none"
}

const street = "Rua,A,B,100,-4.5,Calçada,1,3\n"

test "a segment can be traveled both ways, with its slope and its curbs turned around" {
  loaded = city_of(street)
  down = Sidewalk { length: 100, slope: -4.5, surface: :calcada, curb_up: 1, curb_down: 3 }
  up = Sidewalk { ..down, slope: 4.5, curb_up: 3, curb_down: 1 }
  expect loaded.legs.map(leg => leg.way) == [:sidewalk(down), :sidewalk(up)]
  expect loaded.network.edges.map(edge => loaded.junctions[edge.from]) == ["A", "B"]
}

test "an empty cell stays unknown, and doesn't become 0" {
  unknown = Sidewalk { length: 9, slope: none, surface: none, curb_up: none, curb_down: none }
  expect city_of(",A,B,9,,,,\n").legs[0]
    == Leg { name: "Unnamed sidewalk", way: :sidewalk(unknown) }
}

test "rows with one elevator's name are one elevator" {
  loaded = city_of(street, "Metro,A,C,10\nTorre,A,B,-4\nMETRO,C,D,5\n")
  expect loaded.elevators == ["Metro", "Torre"]
  expect loaded.legs.count(leg => leg.way.rides(0)) == 4
}

test "a junction is the same however its accent is encoded, but not in another case" {
  loaded = city_of("Rua,S\u{e9},se,1,0,asphalt,0,0\n", places: "Bar,cafe, Se\u{301} \n")
  expect loaded.junctions.size == 2
    and loaded.places == [Place { name: "Bar", kind: "cafe", junction: 0 }]
}

test "a mistake is refused, with its file and line" {
  expect mistake_in("") == "segments.csv:1: there are no segments"
  expect mistake_in("Rua,A,,1,0,asphalt,0,0\n") == "segments.csv:2: to is empty"
  expect mistake_in("Rua,A,B,,0,asphalt,0,0\n") == "segments.csv:2: length_m is empty"
  expect mistake_in("Rua,A,B,1,0,asphalt,-9,0\n") == "segments.csv:2: curb_up_cm can't be negative"
  expect mistake_in(street + "Rua,A,B,1,0,ice,0,0\n")
    .starts_with("segments.csv:3: surface should be one of asphalt,")
  expect mistake_in(street, "Metro,A,B,\n") == "elevators.csv:2: rise_m is empty"
  expect mistake_in(street, places: "Bar,cafe,Z\n")
    == "places.csv:2: no segment or elevator touches \"Z\""
}

test "the sample city loads" {
  sample = towns.lisbon()
  expect sample.legs.size == 2 * (41 + 5)
    and sample.elevators.size == 5
    and sample.places.size == 29
}

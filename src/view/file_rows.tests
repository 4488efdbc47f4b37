// What she's shown when several rows of a file describe one elevator or one street.
import ../city_files
import ../city_rows { city_of, elevators_header, paved_city, places_header }
import ../towns
import ./user { User, at_home, line_with, panel_rows }

test "an elevator that's spelled in two ways isn't its own spare" {
  respelled = each("Elevador da Gloria", "Elevador  da Glória", "Elevador\u{a0}da Glória")
  city = city_files.parse(
    towns.lisbon_segments,
    "{elevators_header}Elevador da Glória,Rossio,Top,9\n{respelled},Top,Rossio,-9\n",
    "{places_header}Mirante,cafe,Top\n",
  )
  shown = User.new(city: city).types("rossio\r\r")
  expect line_with(shown, "Mirante") == "Mirante cafe 9 m 9 m ! elevator risk"
}

test "an elevator's rows need only agree to a tenth" {
  back = "Lift,Top,Foot,{each("-10", "-9.91")}"
  city = paved_city(["Rua,Home,Foot,100,0"], ["Lift,Foot,Top,10", back])
  expect line_with(at_home(city).types(""), "View") == "View cafe 110 m 110 m ! elevator risk"
}

// She starts at Home, and these segments lead to a cafe at Top. Returns the list and the trip.
fn trip_to_top(segments: [Str]) -> (Text, Text) {
  var her = at_home(city_of(segments, places: ["Cafe,cafe,Top"]))
  (her.types(""), her.types("\r"))
}

test "rows that agree to a tenth show what one row would" {
  row = "Rua Alta,Home,Top,100,4,paving,2,1"
  (list, trip) = trip_to_top([row, "Rua Alta,Top,Home,100.0,-3.91,paving,1,2"])
  expect line_with(list, "Cafe") == "Cafe cafe 100 m 100 m"
  expect line_with(trip, "Rua Alta") == "Rua Alta 100 m ↑4% Rua Alta 100 m ↓4%"
  expect (list, trip) == trip_to_top([row])
}

test "the two sides of a street are two sidewalks if each has its own name" {
  (list, trip) = trip_to_top([
    "Rua Alta east,Home,Top,100,12,paving,0,0",
    "Rua Alta west,Home,Top,120,2,paving,0,0",
  ])
  expect line_with(list, "Cafe") == "Cafe cafe 120 m 120 m"
  expect line_with(trip, "Rua Alta") == "Rua Alta west 120 m ↑2% Rua Alta west 120 m ↓2%"
}

test "a street's rows needn't agree if they join different junctions" {
  (list, _) =
    trip_to_top(["Rua Alta,Home,Mid,100,2,paving,0,0", "Rua Alta,Mid,Top,60,4,asphalt,1,1"])
  expect line_with(list, "Cafe") == "Cafe cafe 160 m 160 m"
}

test "the second sidewalk between two junctions may be repeated, but not contradicted" {
  rows: List<Str> = ["East,Home,Top,100,2", "West,Home,Top,120,2", "WEST,Top,Home,120,-2"]
  var her = at_home(paved_city(rows))
  expect line_with(her.types(""), "View") == "View cafe 100 m 100 m"
  expect line_with(her.types("\r"), "East") == "East 100 m ↑2% East 100 m ↓2%"

  _ = paved_city(rows + ["we st,Home,Top,121,2"]) catch mistake {
    expect mistake.line == 5 and mistake.message.contains("on line 3, and length_m differs")
    return
  }

  panic("the last row was accepted")
}

test "an elevator whose only row goes nowhere loads, and closing it drops no place" {
  var her = at_home(paved_city(["Rua,Home,Foot,100,0"], ["Lift,Top,Top,0"]))
  expect her.types("").contains("Left out: 1 with no way there.")
  _ = her.turn_to(:elevators)
  shown = her.types(" ")
  expect panel_rows(shown) == ["Lift CLOSED"] and shown.contains(" 0 places off your list ")
}

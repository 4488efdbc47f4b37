// She limits her climbing by keys, in the sample and in towns that have one cafe.
import ../city_rows { paved_city }
import ../limits { Conditions, Limits }
import ../ways { Tenths }
import ./user { User, at_home, at_rossio, down, left, line_with, panel_rows, right }

// She starts at Home, and the one place is Bica, at Cafe.
fn bound_for_bica(sidewalks: [Str], elevators: [Str] = []) -> User {
  at_home(paved_city(sidewalks, elevators, ["Bica,cafe,Cafe"]))
}

// Presses the keys on the limit's row, and returns what that then reads.
fn User.on_the_row(edit self, keys: Str) -> Text {
  _ = @turn_to(:limits)
  @choose_row("Most climbing")
  line_with(@types(keys), "Most climbing").trim_prefix("Most climbing in a trip ")
}

fn User.set_limit(edit self, meters: Tenths) {
  if @on_the_row("") == "no limit" { _ = @on_the_row(" ") }
  keys = left.repeat(30) + right.repeat(meters.units / 10) + "+".repeat(meters.units % 10)
  expect @on_the_row(keys) == "{meters} m"
}

// The cafe's row of the list, or else why it's left out.
fn User.cafe(edit self) -> Text { panel_rows(@turn_to(:places))[2] }

// Opens the selected place, and returns all that's above its routes.
fn User.opens(edit self) -> Text {
  _ = @turn_to(:places)
  panel_rows(@types("\r")).join(" ").cut_text(" There: ").0
}

const no_way_back = "Left out: 1 with no way back."
const no_way_there = "Left out: 1 with no way there."
const safe = "You'd have a way back if any one elevator failed."

fn warning(total: Str, elevator: Str = "Lift", junction: Str = "Cafe") -> Text {
  "! If {elevator} fails, getting back from {junction} would bring the trip's climbing to {total} m, over your limit."
}

test "from Rossio, 20 m drops three places and flags the Museu dos Relicários" {
  climbing = "Climbing: 16.9 m there, 3.1 m back, 19.9 m in all"
  var her = at_rossio(Conditions {})
  expect her.types("").contains("21 places")
  expect line_with(her.types("relic"), "Museu") == "Museu dos Relicários museum 795 m 795 m"
  expect her.opens() == "{safe} {climbing}"

  expect her.on_the_row(" ") == "20.0 m"
  expect line_with(her.turn_to(:places), "Museu")
    == "Museu dos Relicários museum 795 m 795 m ! elevator risk"
  expect her.opens() == "{warning("22.9", "Elevador de Santa Justa", "Largo do Carmo")} {climbing}"
  expect her.turn_to(:elevators).contains(" 5 of those with elevator risk")
}

fn limited_from(start: Str) -> User {
  var her = User.new(Conditions {})
  _ = her.types("{start}\r")
  _ = her.on_the_row(" ")
  _ = her.turn_to(:places)
  her
}

test "a way there of 20.02 m is over a limit of 20" {
  var her = limited_from("rossio")
  expect her.types("").contains("18 places")
  expect line_with(her.types(""), "Left out") == "Left out: 11 with no way there."
  expect her.types("discos").contains(no_way_there)
}

test "from Príncipe Real, she can't climb back from the Cantina do Cais" {
  var her = limited_from("principe real")
  expect her.types("").contains(" 3 places")
  expect her.types("").contains("Left out: 17 with no way back, 9 with no way there.")
  expect her.types("cantina").contains(no_way_back)
}

test "the climb back counts too, and the figure stays put while the limit is off" {
  var her = bound_for_bica(["Up,Home,Top,200,5", "Down,Top,Cafe,100,-4"])
  her.set_limit(14)
  expect her.cafe() == "Bica cafe 300 m 300 m"
  expect her.opens() == "{safe} Climbing: 10.0 m there, 4.0 m back, 14.0 m in all"
  her.set_limit(each(13.9, 10.0))
  expect her.cafe() == no_way_back
  her.set_limit(9.9)
  expect her.cafe() == no_way_there
  expect her.on_the_row(" {right}") == "no limit"
  expect her.cafe() == "Bica cafe 300 m 300 m"
  expect her.on_the_row(" ") == "9.9 m"
}

test "sidewalks aren't rounded before they're added up" {
  var her = bound_for_bica(["Rua,Home,A,33,1", "Beco,A,B,33,1", "Largo,B,Cafe,34,1"])
  her.set_limit(1)
  expect her.opens().ends_with(" 1.0 m in all")

  her = bound_for_bica(["Rua,Home,A,33,1", "Beco,A,B,33,1", "Largo,B,Cafe,35,1"])
  her.set_limit(1)
  expect her.cafe() == no_way_there
  her.set_limit(1.1)
  expect her.opens().ends_with(" 1.1 m in all")
}

test "she goes around a hill once she can't go over it" {
  var her = bound_for_bica(["Up,Home,Top,100,5", "Down,Top,Cafe,100,-5", "Around,Home,Cafe,600,0"])
  if each(true, false) { her.set_limit(10) }
  expect her.cafe() == "Bica cafe 200 m 200 m"
  expect her.opens().ends_with(" 10.0 m in all")
  her.set_limit(each(4.9, 0))
  expect her.cafe() == "Bica cafe 600 m 600 m"
  expect her.opens().ends_with(" 0.0 m in all")
}

fn above_the_lift() -> User {
  bound_for_bica(["Up,Home,Top,160,5", "Down,Top,Cafe,400,-5"], ["Lift,Top,Cafe,-20"])
}

test "a way home that she hasn't the strength left for is no way home" {
  climbing = "Climbing: 8.0 m there, 0.0 m back, 8.0 m in all"
  var her = above_the_lift()
  her.set_limit(28)
  expect her.cafe() == "Bica cafe 180 m 180 m"
  expect her.opens() == "{safe} {climbing}"
  her.set_limit(each(27.9, 8.0))
  expect her.cafe() == "Bica cafe 180 m 180 m ! elevator risk"
  expect her.opens() == "{warning("28.0")} {climbing}"
}

test "a closure drops a place if the way around climbs too much" {
  var her = above_the_lift()
  her.set_limit(27.9)
  _ = her.turn_to(:elevators)
  expect panel_rows(her.types(" "), 1)[0] == "• Bica no way back"
  her.set_limit(28)
  expect her.cafe() == "Bica cafe 560 m 560 m"
}

test "her routes change with the limit, to stay safe for as long as any are" {
  var her = bound_for_bica(["Rua,Home,Cafe,250,-4", "Beco,Cafe,Foot,100,-5"], ["Lift,Foot,Home,15"])
  cases: List<(Tenths, Str, Text, Str)> = [
    (20, "115 m 115 m", safe, "5.0"),
    (10, "250 m 250 m", safe, "10.0"),
    (9.9, "115 m 115 m ! elevator risk", warning("15.0"), "5.0"),
    (4.9, "250 m 115 m ! elevator risk", warning("10.0"), "0.0"),
  ]
  for (limit, row, verdict, in_all) in cases {
    her.set_limit(limit)
    expect her.cafe() == "Bica cafe {row}"
    trip = her.opens()
    expect trip.starts_with("{verdict} Climbing:") and trip.ends_with(" {in_all} m in all")
  }
}

test "at 30x12 she can switch the limit on, and read it and a trip's climbing" {
  var her = User.new(Conditions {})
  her.session.resize((30, 12))
  _ = her.types("rossio\r")
  expect panel_rows(her.types(down.repeat(4)))
    .join(" ")
    .contains("Most climbing in a trip no limit")
  shown = her.types(" ")
  expect panel_rows(shown).join(" ").contains("Most climbing in a trip 20.0 m")
  expect shown.contains("Climb 20 m")

  _ = her.types("\rrelic\r")
  expect panel_rows(her.types(down.repeat(6)))
    .join(" ")
    .contains("Climbing: 16.9 m there, 3.1 m back, 19.9 m in all")
}

// She rolls down to Pit and rides up to View, from which there's a long way home that climbs 25 m.
fn above_the_pit(others: [Str] = []) -> User {
  sidewalks: List<Str> = [
    "Drop,Home,Pit,100,-7", "Exit,Mid,Home,100,-7", "Long,Top,Dip,500,-7", "Rise,Dip,Home,500,5",
  ]
  city = paved_city(sidewalks + others, ["Lift,Pit,Mid,14", "Lift,Mid,Top,3"])
  at_home(city, Conditions { limits: Limits { slope_down: 7 } })
}

test "a warning about climbing doesn't hide that she could be trapped on the way" {
  var her = above_the_pit()
  if each(false, true) { her.set_limit(20) }
  expect her.cafe() == "View cafe 117 m 103 m ! elevator risk"
  expect her.opens().starts_with("! If Lift fails, there's no way back from Pit. Climbing:")
}

test "if she couldn't be trapped anywhere, the warning is about climbing from the place" {
  var her = above_the_pit(["Out,Pit,Home,140,5"])
  her.set_limit(20)
  expect her.opens().starts_with("{warning("25.0", junction: "Top")} Climbing:")
}

// She rides an elevator that has several stops.
import ../city_rows { paved_city }
import ../limits { Conditions, Limits }
import ./user { at_home, line_with, panel_rows }

test "a stop that she rides past is flagged, whichever pairs the rows give" {
  (lower, upper, whole) = ("Lift,Foot,Mid,10", "Lift,Mid,Top,10", "Lift,Foot,Top,20")
  rows: List<Str> = each([lower, whole], [lower, whole, upper], [upper, whole], [lower, upper])
  city = paved_city(["Rua,Home,Foot,100,0", "Ramp,Top,Home,400,-5"], rows)
  var her = at_home(city, Conditions { limits: Limits { slope_up: 4.5 } })
  expect line_with(her.types(""), "View") == "View cafe 120 m 400 m ! elevator risk"
  expect her.types("\r").contains("! If Lift fails, there's no way back from Mid.")
}

test "a ride between two upper stops doesn't go by way of the bottom" {
  city = paved_city(
    ["Rua,Home,Mid,100,0", "Ramp,Mid,Top,60,5"],
    ["Lift,Foot,Mid,30", "Lift,Foot,Top,33"],
  )
  var her = at_home(city, Conditions { limits: Limits { slope_up: each(4.5, 5) } })
  expect line_with(her.types(""), "View") == "View cafe 103 m 103 m"
  shown = her.types("\r")
  [.., last_of_profiles, first_steps, second_steps] = panel_rows(shown) else panic("{shown}")
  expect last_of_profiles.starts_with("0 m ") and last_of_profiles.contains(" 0 m ")
  expect first_steps == "Rua 100 m 0% Lift down 3 m" and second_steps == "Lift up 3 m Rua 100 m 0%"
}

test "stops that no rows link have no ride between them, but close together" {
  (street, rows) = ("Rua,Home,A,100,0", ["Lift,A,B,10", "Lift,C,Top,10"])
  expect at_home(paved_city([street], rows)).types("").contains("Left out: 1 with no way there.")

  var her = at_home(paved_city([street, "Ponte,B,C,50,0"], rows))
  expect line_with(her.types(""), "View") == "View cafe 170 m 170 m ! elevator risk"
  expect panel_rows(her.types("\r")).last_items(4) == [
    "Rua 100 m 0% Lift down 10 m",
    "Lift up 10 m Ponte 50 m 0%",
    "Ponte 50 m 0% Lift down 10 m",
    "Lift up 10 m Rua 100 m 0%",
  ]
  expect panel_rows(her.types("\t\t ")) == ["Lift CLOSED"]
}

test "stops at one height are stacked by name, and she can ride to each" {
  (other, flag) = each(("Terrace", " ! elevator risk"), ("Tower", ""))
  rows = ["Lift,Foot,Top,20", "Lift,Foot,{other},20"]
  city = paved_city(
    ["Rua,Home,Foot,100,0", "Ramp,Top,Home,100,-5"],
    [each(rows.join("\n"), rows.reversed().join("\n"))],
  )
  var her = at_home(city, Conditions { limits: Limits { slope_up: 4.5 } })
  expect line_with(her.types(""), "View") == "View cafe 120 m 100 m{flag}"
}

test "the order of the rows doesn't decide a tie between routes, and so her distances" {
  // East and West both make it 130 m, but Steep is over her limit, and would have her sent by Long.
  sidewalks = ["Steep,Home,A,100,5", "Gentle,Home,B,100,2", "Long,Home,C,500,0"]
  rows = ["East,A,X,10", "East,X,C,10", "West,B,Y,10", "West,Y,C,10", "Tower,C,Top,10"]
  conditions = Conditions { limits: Limits { max_climbing: 3, has_climbing_limit: true } }
  expect at_home(paved_city(sidewalks, rows), conditions).types("")
    == at_home(paved_city(sidewalks, rows.reversed()), conditions).types("")
}

test "a ride down passes a level stop only if its name comes later" {
  (other, is_passed) = each(("Tower", true), ("Terrace", false))
  city = paved_city(
    ["Rua,Home,Roof,100,0", "Ramp,Top,Home,100,5"],
    ["Lift,Roof,Top,-5", "Lift,Roof,{other},-5"],
  )
  var her = at_home(city, Conditions { limits: Limits { slope_down: 4.5 } })
  flag = if is_passed { " ! elevator risk" } else { "" }
  expect line_with(her.types(""), "View") == "View cafe 105 m 100 m{flag}"
  expect her.types("\r").contains("! If Lift fails, there's no way back from {other}.") == is_passed
}

test "two elevators in a row each have a warning, a step and a column of the profile" {
  var her = at_home(paved_city(["Rua,Home,Foot,100,0"], ["Lower,Foot,Mid,10", "Upper,Mid,Top,5"]))
  expect line_with(her.types(""), "View") == "View cafe 115 m 115 m ! elevator risk"
  shown = her.types("\r")
  expect panel_rows(shown)[..2] == [
    "! If Lower fails, there's no way back from Top.",
    "! If Upper fails, there's no way back from Top.",
  ]
  expect panel_rows(shown).last_items(3)
    == ["Rua 100 m 0% Upper down 5 m", "Lower up 10 m Lower down 10 m", "Upper up 5 m Rua 100 m 0%"]
  expect shown.lines().map(line => Text(line))[9..13] == [
    "│ +15 m                              ↑   +15 m ↓                               │",
    "│                                    ↑         ↓                               │",
    "│                                   ↑↑         ↓↓                              │",
    "│                                   ↑│         │↓                              │",
  ]
}

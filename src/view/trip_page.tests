import extra/tui { Color }
import ../city { Place }
import ../city_files
import ../city_rows { elevators_header, places_header }
import ../limits { Conditions }
import ../towns { Street, link, town }
import ./user { User, at_rossio, down, escape, line_with, right }

test "opening a place shows both routes, which needn't be the same" {
  shown = at_rossio().types("guitarra\r")
  expect line_with(shown, "There:") == "There: 1,246 m Back: 1,480 m"
  expect line_with(shown, "Steepest")
    == "Steepest ↑3.3% ↓8.7%, curbs 2 cm Steepest ↑1.7% ↓0.4%, curbs 2 cm"
  expect line_with(shown, "Elevador da Baixa") == "Elevador da Baixa up 15 m Rua Áurea 650 m ↑1.7%"
  expect shown.contains("You'd have a way back if any one elevator failed.")
}

test "a trip's climbing is added up exactly, and only then rounded up" {
  expect line_with(at_rossio(Conditions {}).types("relic\r"), "Climbing:")
    == "Climbing: 16.9 m there, 3.1 m back, 19.9 m in all"
}

test "a flagged trip names each elevator that could strand her" {
  shown = at_rossio(Conditions {}).types("muralhas\r")
  expect shown.contains("! If Elevador da Baixa fails, there's no way back from Castelo.")
  expect shown.contains("! If Elevador do Castelo fails, there's no way back from Castelo.")
  expect not shown.contains("You'd have a way back")
}

test "many warnings don't push the routes out of her reach" {
  var elevators = Text(elevators_header), below = "Rossio"
  for floor in 1..=9 {
    elevators.add("Elevador da Estação Baixa-Chiado {floor},{below},Estação piso {floor},5\n")
    below = "Estação piso {floor}"
  }

  places = "{places_header}Mirante,cafe,{below}\n"
  var her = User.new(city: city_files.parse(towns.lisbon_segments, elevators, places))
  _ = her.types("rossio\r\r\r")
  expect her.types(down.repeat(8)).contains("There: 45 m")
}

test "Esc goes back to the list as she left it" {
  var her = at_rossio()
  before = her.types("museum")
  expect her.types("\r") != before and her.types(escape) == before
}

test "a place at the start has no routes" {
  expect at_rossio().types("chapelaria\r").contains("It's right where you start.")
}

test "a place that she couldn't get back from can't be opened" {
  expect at_rossio().types("tasca\r").contains("0 places")
}

test "both routes have a height profile, on one scale, with each elevator in it" {
  lines = at_rossio(Conditions {}).types("muralhas\r").lines().map(line => Text(line))
  expect lines[9..15] == [
    "│ +59 m                     ↑▂▂▃▄▅▅▆▇█   +59 m █▇▆▅▅▄▃▂▂↓                    ┃ │",
    "│                           ↑█████████         █████████↓                    ┃ │",
    "│                           ↑█████████         █████████↓                    ┃ │",
    "│                           ↑█████████         █████████↓                    ┃ │",
    "│                      ↑▄▅▆▆↑█████████         █████████↓▆▆▅▄↓               ┃ │",
    "│  -3 m ▃▃▂▂▂▁▁▁▁▁▁▁▁▁▁↑████│█████████    -3 m █████████│████↓▁▁▁▁▁▁▁▁▁▁▂▂▂▃▃┃ │",
  ]
}

// She can only go around this town one way: over a hill to the cafe, and through a dip to the shop.
fn around_the_hill(keys: Str) -> User {
  var city = town([
    link(0, 1, :street(Street { slope: 45 }), 200),
    link(1, 2, :street(Street { slope: -80 }), 200),
    link(2, 3, :street(Street { slope: -70 }), 100),
    link(3, 0, :street(Street { slope: 56 }), 250),
  ])
  city.add_place(Place { name: "Shop", kind: "shop", junction: 0 })
  city.add_place(Place { name: "Cafe", kind: "cafe", junction: 2 })
  var her = User.new(city: city)
  _ = her.types(keys)
  her
}

test "each route has its own profile, on a scale that holds both" {
  lines = around_the_hill("shop\r\rcafe\r").types("").lines().map(line => Text(line))
  expect lines[8..14] == [
    "│  +9 m          ▁▂▄▅▆▇▇▅▃                +9 m                                 │",
    "│         ▁▂▃▄▆▇███████████▆▄▂                                                 │",
    "│       ▆▇█████████████████████▅▃▁                                       ▁▂▄▅  │",
    "│       ██████████████████████████▇▅▃                              ▁▂▄▅▆█████  │",
    "│       ██████████████████████████████         ▆▅▃▁          ▁▂▄▅▆███████████  │",
    "│ -14 m ██████████████████████████████   -14 m █████▆▄▃▁▂▄▅▆█████████████████  │",
  ]

  // From the cafe, it's the way back that goes highest.
  shown = around_the_hill("cafe\r\rshop\r").types("")
  expect line_with(shown, "+16 m").count("+16 m") == 2
    and line_with(shown, "-7 m").count("-7 m") == 2
}

test "the profiles are colored by the limits that she has now" {
  var her = around_the_hill("shop\r\rcafe\r")
  expect her.ground_colors() == [:green, :yellow, :green, :yellow]

  // Her limit for descending goes from 9% to 10%.
  _ = her.types("\t{down}{right}{right}\r\r")
  expect her.ground_colors() == [:green, :yellow]
}

// The colors along the bottom of both profiles, from left to right, without repeats.
fn User.ground_colors(edit self) -> List<Color> {
  bottom = @frame().runs().first_where(row => row.any(run => run.text.contains("-14 m")))
    else panic("there's no profile")
  var colors = bottom.map(run => run.style.color).filter(color => color is :green | :yellow)
  colors.dedup()
  colors
}

test "a nearly level trip is drawn on a scale of 10 m" {
  shown = at_rossio().types("figueira\r")
  expect shown.contains("+9 m") and shown.contains("-1 m")
}

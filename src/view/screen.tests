import ../city { Place }
import ../city_files
import ../city_rows { paved_city }
import ../limits { Conditions }
import ../model { Plan }
import ../towns { Elevator, Link, Traveler, junction_count, town }
import ./user {
  User, at_home, at_rossio, down, escape, left, line_with, panel_rows, right, shift_tab, up,
}

test "no place is listed until she has picked a start" {
  var her = User.new()
  expect her.types("").contains("Where do you start?")
  expect her.types("atlantis\r").contains("No junction or place matches.")
  expect her.app.stage is :choosing(_)
}

test "she can start from a junction, or from a place" {
  expect at_rossio().types("").contains("from Rossio")
  expect User.new().types("cantina\r").contains("from Cais do Sodré")
  expect User.new().types("{down}\r").contains("from Restauradores")
  expect User.new().types("castelo\r").contains("from Castelo")
}

test "junctions that only elevators touch come after the others, by name, and then places" {
  elevators = ["Lift,Foot,Top,20", "Lift,Foot,Água,5", "Lift,Foot,Mid,10"]
  var her = User.new(Conditions {}, paved_city(["Rua,Home,Foot,100,0"], elevators))
  expect panel_rows(her.types(""))[1..]
    == ["Home", "Foot", "Mid", "Top", "Água", "View cafe at Top"]
}

test "typing a junction's whole name starts there, and not at one with the same words" {
  segments = "{towns.lisbon_segments}Park,5 Av & 6 St,6 Av & 5 St,90,0,paving,0,0\n"
  var her = User.new(city: city_files.parse(segments, none, towns.lisbon_places))
  expect line_with(her.types("6 Av & 5 St\r"), "Slopes").ends_with("from 6 Av & 5 St")
}

test "the list has each place's distances, and flags a trip that an elevator could spoil" {
  expect line_with(at_rossio().types("guit"), "Museu") == "Museu da Guitarra museum 1,246 m 1,480 m"
  expect line_with(at_rossio().types("mura"), "Museu") == "Museu das Muralhas museum 780 m 780 m"

  // The spare way down from the castle is a street of 8.7%.
  shown = at_rossio(Conditions {}).types("mura")
  expect line_with(shown, "Museu") == "Museu das Muralhas museum 780 m 780 m ! elevator risk"
}

test "a narrow screen keeps the name and the flag" {
  var her = at_rossio(Conditions {})
  her.session.resize((44, 16))
  expect line_with(her.types("mura"), "Museu") == "Museu das Muralhas 780 m ! risk"

  var other = at_rossio()
  other.session.resize((44, 16))
  expect line_with(other.types("guit"), "Museu") == "Museu da Guitarra 1,246 m"
}

test "a small screen has room for a place" {
  var her = at_rossio()
  her.session.resize((30, 12))
  expect her.types("").contains("Chapelaria")
}

test "the columns' titles are in the order of their figures" {
  expect line_with(at_rossio().types(""), "Kind") == "Place Kind There Back"
}

test "after she types, Enter takes the first match, whichever row she was on" {
  expect User.new().types("{down}{down}castelo\r").contains("from Castelo")
  expect at_rossio().types("{down}{down}museu\r").contains("Museu das Ruínas · museum")
}

test "starting from any place starts from its own junction" {
  city = towns.lisbon()
  place = city.places[each(0..29)]
  expect line_with(User.new().types("{place.name}\r"), "Slopes")
    .ends_with("from {city.junctions[place.junction]}")
}

test "the arrows choose which place Enter opens" {
  expect at_rossio().types("cafe{down}{down}{up}\r").contains("Café da Estação · cafe")
}

test "each key narrows the list, and Esc brings it back" {
  var her = at_rossio()
  expect her.types("").contains("21 places")
  expect her.types("muse").contains("5 places")
  expect her.types("u guit").contains("1 place ")
  expect her.types(escape).contains("21 places")
}

test "it says why a place that she typed isn't listed" {
  shown = at_rossio().types("tasca")
  expect shown.contains("Left out: 1 with no way back.") and not shown.contains("Flores")
  expect at_rossio().types("padaria").contains("Left out: 1 with no way there.")
  expect at_rossio().types("zoo").contains("No place matches.")
}

test "in a city with no places, the list says so and Enter does nothing" {
  var her = at_home(paved_city(["Rua,Home,Foot,100,0"], ["Lift,Top,Top,0"], places: []))
  shown = her.types("")
  expect shown.contains("No place matches.") and her.types("\r") == shown
}

test "Tab and Shift-Tab go around the pages, once she has a start" {
  expect User.new().types("\t").contains("Where do you start?")
  expect at_rossio().types("\t").contains("Set your limits")
  expect at_rossio().types(shift_tab).contains("Where do you start?")
}

test "she can change her start, and keeps her limits" {
  shown = at_rossio().types("{shift_tab}cais do\r")
  expect shown.contains("Slopes ↑6% ↓9% · curbs ↑2 ↓2 cm · from Cais do Sodré")
  expect line_with(shown, "Cantina") == "Cantina do Cais cafe 0 m 0 m"
}

test "the screen lists and flags just what the model does" (
  links: List<Link>,
  toggles: List<Elevator>,
) {
  var city = town(links)
  for junction in 0..junction_count {
    city.add_place(Place { name: "Shop {junction}", kind: "shop", junction })
  }

  var her = User.new(city: city), closed = List<Elevator>()
  _ = her.types("\r\t")
  for elevator in toggles.first_items(6) {
    _ = her.types("{up}{up}{down.repeat(elevator)} ")
    if closed.has(elevator) {
      closed.retain(other => other != elevator)
    } else {
      closed.push(elevator)
    }
  }

  dropped = her.types("")
  listed = her.types("\t\t")
  plan = Plan(links, Traveler { closed })
  for junction in 0..junction_count {
    name = "Shop {junction}"
    can_visit = model.reach(links, Traveler { closed }, junction) == :there_and_back
    could_visit = model.reach(links, Traveler {}, junction) == :there_and_back
    expect listed.contains(name) == can_visit
    expect dropped.contains(name) == (could_visit and not can_visit)
    if can_visit {
      expect line_with(listed, name).ends_with("! elevator risk") == plan.is_flagged(junction)
    }
  }
}

test "after a change, what she sees doesn't depend on how far she had scrolled" {
  // The keys that lead to each thing that scrolls, and those that then change what's in it.
  choice = down.repeat(each(0..5))
  (opening, change) = each(
    ("castelo\r\t{down}{down} {up}{up}{right}", "{left}{choice} "),
    ("rossio\r\rmuseu\r", "{escape}{choice}\r"),
    ("rossio\r\r", "a{choice}"),
    ("", "a{choice}"),
  )
  shown = [0, each(1, 20)].map(scrolled => {
    var her = User.new()
    her.session.resize((80, 14))
    _ = her.types(opening)
    _ = her.types(down.repeat(scrolled))
    her.session.send_keys(change, uses_alt: false)
    her.frame().text()
  })

  expect shown[0] == shown[1]
}

test "no keys or clicks upset it, on a screen of any size" (
  choices: List<u8>,
  columns: u8,
  rows: u8,
) {
  set_time_limit(120s)
  var her = at_rossio()
  her.session.resize((columns, rows / 4))
  _ = her.frame()
  for choice in choices.first_items(30) {
    events = her.session.active_events()
      + [:key(:tab, :plain), :key(:enter, :plain), :key(:char('a'), :plain)]
    her.session.send_event(events[choice % events.size])
    _ = her.frame()
  }
}

test "a click on a page's name turns to it" {
  // This presses and releases the mouse at column 56 of the first row.
  expect at_rossio().types("\x1b[<0;56;1M\x1b[<0;56;1m").contains("Set your limits")
}

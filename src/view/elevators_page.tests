import ../city_files
import ../city_rows { elevators_header, paved_city }
import ../limits { Conditions }
import ../towns
import ./user {
  User, at_home, at_rossio, down, left, line_with, page_up, panel_rows, right, up, wheel_up,
}

const to_elevators = "\t\t"
const to_places = "\t\t"

test "closing an elevator shows which places drop off, and reopening it brings them back" {
  var her = at_rossio()
  shown = her.types("{to_elevators}{down}{down} ")
  expect line_with(shown, "da Baixa").starts_with("Elevador da Baixa CLOSED")
  expect shown.contains("1 elevator closed") and shown.contains("4 places off your list")
  for name in ["Esplanada do Sol", "Retrosaria Madalena", "Museu das Muralhas", "Casa do Azulejo"] {
    expect line_with(shown, name).ends_with("• {name} no way there")
  }

  expect her.types("{to_places}muralhas").contains("0 places")
  expect her.types("{to_elevators} ").contains("0 places off your list")
  expect her.types(to_places).contains("Museu das Muralhas")
}

test "a place that she can still roll down to drops off for want of a way back" {
  var her = User.new()
  shown = her.types("castelo\r\r{to_elevators}{down}{down} ")
  expect line_with(shown, "Chapelaria").ends_with("• Chapelaria do Rossio no way back")
}

test "the places that the latest closure cost her come first" {
  var her = at_rossio()
  shown = her.types("{to_elevators}{down}{down}{down} {up} ")
  expect line_with(shown, "Santa Justa").ends_with("• Retrosaria Madalena no way there")
  expect line_with(shown, "do Chiado").ends_with("open Esplanada do Sol no way there")
}

test "the places that just dropped off are in sight, though she had scrolled past the top" {
  var her = User.new()
  her.session.resize((80, 14))
  _ = her.types("castelo\r\r{to_elevators}{down}{down} {right}{down.repeat(20)}{left}")
  expect line_with(her.types("{down} "), "Retrosaria")
    .ends_with("• Retrosaria Madalena no way there")
}

test "closing an elevator flags the trips for which it was the spare" {
  var her = at_rossio(Conditions {})
  expect not her.types("ruinas").contains("elevator risk")
  expect her.types(to_elevators).contains("4 of those with elevator risk")
  shown = her.types("{down} ")
  expect shown.contains("21 places still on it")
    and shown.contains("10 of those with elevator risk")
  expect her.types(to_places).contains("! elevator risk")
  expect her.types("\r").contains("! If Elevador de Santa Justa fails")
}

test "an elevator isn't its own spare for want of a space, and closes as one" {
  (name, other) = each(("Elevador S. Justa", "Elevador S.Justa"), ("Lift 1", "Lift1"))
  var her =
    at_home(paved_city(["Rua,Home,Foot,100,0"], ["{name},Foot,Top,30", "{other},Top,Foot,-30"]))
  expect line_with(her.types(""), "View") == "View cafe 130 m 130 m ! elevator risk"
  expect her.types("\r").contains("! If {name} fails, there's no way back from Top.")
  shown = her.types("{to_elevators} ")
  expect panel_rows(shown) == ["{name} CLOSED"] and panel_rows(shown, 1)[0] == "• View no way there"
}

test "elevators with different numbers are each other's spares" {
  city = paved_city(["Rua,Home,Foot,100,0"], ["Lift 1,Foot,Top,30", "Lift 2,Top,Foot,-30"])
  expect line_with(at_home(city).types(""), "View") == "View cafe 130 m 130 m"
}

test "Enter closes an elevator too, but no key does while she's among the dropped places" {
  var her = at_rossio()
  expect her.types("{to_elevators}{down}{down}\r").contains("1 elevator closed")
  expect her.types("{right}{down} \r{down} ").contains("1 elevator closed")
  expect not her.types("{left} ").contains("CLOSED")
}

test "she can tell apart two elevators whose long names differ at the end" {
  name = "Elevador da Estação Baixa-Chiado"
  elevators = "{elevators_header}{name} Norte,Rossio,Sé,9\n{name} Sul,Rossio,Graça,9\n"
  var her = User.new(city: city_files.parse(towns.lisbon_segments, elevators, towns.lisbon_places))
  shown = her.types("rossio\r\r{to_elevators}")
  expect shown.contains("Norte") and shown.contains("Sul")
}

test "at 30x12, she can read which of those she has closed" {
  name = "Elevador da Estação Baixa-Chiado"
  var her = at_home(paved_city(["Rua,Home,A,10,0"], ["{name} Norte,A,Top,9", "{name} Sul,A,C,9"]))
  her.session.resize((30, 12))
  expect panel_rows(her.types("{to_elevators}{down} "))
    == ["Elevador da Estação CLOSED", "Baixa-Chiado Sul"]
  expect panel_rows(her.types("{up} "))
    == ["Elevador da Estação CLOSED", "Baixa-Chiado Norte", "• View no way there"]
}

test "a long name scrolls back up too, but not while she's among the dropped places" {
  name = "Elevador da Estação Baixa-Chiado, junto à Rua do Crucifixo"
  var her = at_home(paved_city(["Rua,Home,A,10,0"], ["Lift,A,C,9", "\"{name}\",A,Top,9"]))
  her.session.resize((30, 12))
  beginning = her.types("{to_elevators}{down} ")
  expect panel_rows(beginning)[..2] == ["Elevador da Estação CLOSED", "Baixa-Chiado, junto … ↓"]
  expect panel_rows(her.types(down))[..2]
    == ["Baixa-Chiado, junto CLOSED", "à Rua do Crucifixo … ↑"]
  expect her.types(each(up, page_up, wheel_up)) == beginning
  expect her.types("{right}{down}") == beginning
  expect panel_rows(her.types("{left}{up}"))[0] == "Lift open"
}

test "a city with no elevators says so" {
  var her = User.new(city: city_files.parse(towns.lisbon_segments, none, towns.lisbon_places))
  expect her.types("\r\r{to_elevators} ").contains("This city has none.")
}

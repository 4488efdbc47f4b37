import ../limits { Conditions }
import ./user { User, at_rossio, down, escape, line_with, shift_tab }

test "no place is listed until she has picked a start" {
  var her = User.new()
  expect her.types("").contains("Where do you start?")
  expect her.types("atlantis\r").contains("No junction or place matches.")
  expect her.app.stage is :choosing(_)
}

test "she can start from a junction, or from a place" {
  expect at_rossio().types("").contains("from Rossio")
  expect User.new().types("cantina\r").contains("from Cais do Sodré")
  expect User.new().types("{down}\r").contains("from Restauradores")
  expect User.new().types("castelo\r").contains("from Castelo")
}

test "the list has each place's distances, and flags a trip that an elevator could spoil" {
  expect line_with(at_rossio().types("guit"), "Museu") == "Museu da Guitarra museum 1,246 m 1,480 m"
  expect line_with(at_rossio().types("mura"), "Museu") == "Museu das Muralhas museum 780 m 780 m"

  // The spare way down from the castle is a street of 8.7%.
  shown = at_rossio(Conditions {}).types("mura")
  expect line_with(shown, "Museu") == "Museu das Muralhas museum 780 m 780 m ! elevator risk"
}

test "each key narrows the list, and Esc brings it back" {
  var her = at_rossio()
  expect her.types("").contains("21 places")
  expect her.types("muse").contains("5 places")
  expect her.types("u guit").contains("1 place ")
  expect her.types(escape).contains("21 places")
}

test "it says why a place that she typed isn't listed" {
  shown = at_rossio().types("tasca")
  expect shown.contains("Left out: 1 with no way back.") and not shown.contains("Flores")
  expect at_rossio().types("padaria").contains("Left out: 1 with no way there.")
  expect at_rossio().types("zoo").contains("No place matches.")
}

test "Tab and Shift-Tab go around the pages, once she has a start" {
  expect User.new().types("\t").contains("Where do you start?")
  expect at_rossio().types("\t").contains("Set your limits")
  expect at_rossio().types(shift_tab).contains("Where do you start?")
}

test "she can change her start, and keeps her limits" {
  shown = at_rossio().types("{shift_tab}cais do\r")
  expect shown.contains("Slopes ↑6% ↓9% · curbs ↑2 ↓2 cm · from Cais do Sodré")
  expect line_with(shown, "Cantina") == "Cantina do Cais cafe 0 m 0 m"
}

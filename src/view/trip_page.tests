import ../limits { Conditions }
import ./user { at_rossio, escape, line_with }

test "opening a place shows both routes, which needn't be the same" {
  shown = at_rossio().types("guitarra\r")
  expect line_with(shown, "There:") == "There: 1,246 m Back: 1,480 m"
  expect line_with(shown, "Steepest")
    == "Steepest ↑3.3% ↓8.7%, curbs 2 cm Steepest ↑1.7% ↓0.4%, curbs 2 cm"
  expect line_with(shown, "Elevador da Baixa") == "Elevador da Baixa up 15 m Rua Áurea 650 m ↑1.7%"
  expect shown.contains("You'd have a way back if any one elevator failed.")
}

test "a flagged trip names each elevator that could strand her" {
  shown = at_rossio(Conditions {}).types("muralhas\r")
  expect shown.contains("! If Elevador da Baixa fails, there's no way back from Castelo.")
  expect shown.contains("! If Elevador do Castelo fails, there's no way back from Castelo.")
  expect not shown.contains("You'd have a way back")
}

test "Esc goes back to the list as she left it" {
  var her = at_rossio()
  before = her.types("museum")
  expect her.types("\r") != before and her.types(escape) == before
}

test "a place at the start has no routes" {
  expect at_rossio().types("chapelaria\r").contains("It's right where you start.")
}

test "a place that she couldn't get back from can't be opened" {
  expect at_rossio().types("tasca\r").contains("0 places")
}

test "both routes have a height profile, on one scale, with each elevator in it" {
  lines = at_rossio(Conditions {}).types("muralhas\r").lines().map(line => Text(line))
  expect lines[8..14] == [
    "│ +59 m                     ↑▂▂▃▄▅▅▆▇█   +59 m █▇▆▅▅▄▃▃▂▁↓                     │",
    "│                           ↑█████████         ██████████↓                     │",
    "│                           ↑█████████         ██████████↓                     │",
    "│                           ↑█████████         ██████████↓                     │",
    "│                      ↑▄▅▆▆↑█████████         ██████████↓▆▅▅↓                 │",
    "│  -3 m ▃▃▂▂▂▁▁▁▁▁▁▁▁▁▁↑████│█████████    -3 m ██████████│███↓▁▁▁▁▁▁▁▁▁▁▂▂▂▃▃▃ │",
  ]
}

import ../limits { Conditions, Limits }
import ./user { User, at_rossio, down, left, line_with, right, shift_tab }

fn User.limits(self) -> Limits {
  :guiding(outing) = @app.stage else panic("she has no start")
  outing.guide.conditions().limits
}

test "she's shown her limits before any place" {
  var her = User.new(Conditions {})
  shown = her.types("rossio\r")
  expect line_with(shown, "Steepest slope down") == "Steepest slope down 5.0%"
  expect shown.contains("This city has 3") and not shown.contains("Pastelaria")
  expect her.types("\r").contains("Pastelaria")
}

test "each row changes its own limit" {
  var her = at_rossio(Conditions {})
  _ = her.types(
    "\t{right}{down}{left}-{down}+{down}{right}{right}{down} {left}+{down} {down}{down}{down} "
  )
  expect her.limits() == Limits {
    slope_up: 5.5,
    slope_down: 4.4,
    curb_up: 2.1,
    curb_down: 3,
    max_climbing: 19.1,
    has_climbing_limit: true,
    surfaces: [:concrete, :paving, :calcada],
  }
}

test "each limit is shown under its own name, on the page and in the heading" {
  shown = User.new(Conditions {
    limits: Limits { slope_up: 6, slope_down: 9.5, curb_up: 1, curb_down: 4 },
  }).types("rossio\r")

  expect line_with(shown, "Slopes") == "Slopes ↑6% ↓9.5% · curbs ↑1 ↓4 cm · from Rossio"
  expect line_with(shown, "slope up") == "Steepest slope up 6.0%"
  expect line_with(shown, "slope down") == "Steepest slope down 9.5%"
  expect line_with(shown, "curb up") == "Highest curb up 1.0 cm"
  expect line_with(shown, "curb down") == "Highest curb down 4.0 cm"
}

test "a curb that she can drop off is listed once she raises the limit called curb up" {
  // Santos is down a curb of 4 cm.
  var her = at_rossio(Conditions {})
  expect her.types("santos").contains("Left out: 1 with no way there.")
  _ = her.types("\t")
  her.choose_row("Highest curb down")
  expect her.types("{right.repeat(4)}\r").contains("Left out: 1 with no way back.")
  _ = her.types("\t")
  her.choose_row("Highest curb up")
  expect her.types("{right.repeat(4)}\r").contains("Chá de Santos")
}

test "a limit stops at zero" {
  var her = at_rossio()
  _ = her.types("\t{left.repeat(20)}")
  expect her.limits().slope_up == 0
}

test "the limit on climbing begins off, comes on at 20 m, and keeps its figure while it's off" {
  var her = User.new(Conditions {})
  _ = her.types("rossio\r")
  her.choose_row("Most climbing")
  for (keys, figure, heading) in [
    ("{right}+", "no limit", "Slopes"),
    (" ", "20.0 m", "Climb 20 m · Slopes"),
    ("{right}{right}-", "21.9 m", "Climb 21.9 m · Slopes"),
    (" {left}-", "no limit", "Slopes"),
    (" ", "21.9 m", "Climb 21.9 m · Slopes"),
    ("{left.repeat(22)}-", "0.0 m", "Climb 0 m · Slopes"),
  ] {
    shown = her.types(keys)
    expect line_with(shown, "Most climbing") == "Most climbing in a trip {figure}"
    expect line_with(shown, "Slopes") == "{heading} ↑5% ↓5% · curbs ↑2 ↓2 cm · from Rossio"
  }
}

test "a place is listed from the very tenth at which she could climb back" {
  var her = at_rossio()
  expect her.types("tasca").contains("0 places")
  expect her.types("\t{right.repeat(3)}+++\r").contains("0 places")
  expect her.types("\t+\r").contains("Tasca das Flores")
}

test "routes that were open aren't shown again under other limits" {
  var her = at_rossio()
  expect her.types("guitarra\r").contains("There: 1,246 m")
  expect not her.types("\t{down}{left}\r").contains("There:")
  expect her.types("\r").contains("There: 1,480 m")
}

test "changing a limit keeps her start and her closures" {
  var her = User.new()
  _ = her.types("castelo\r\t {shift_tab}")
  expect line_with(her.types(right), "Slopes")
    == "Slopes ↑6.5% ↓9% · curbs ↑2 ↓2 cm · from Castelo 1 elevator closed"
}

// She presses r in an opened trip, in the sample and in towns that have one place.
import ../city_rows { paved_city }
import ../limits { Conditions, Limits }
import ../towns { Traveler }
import ./user { User, at_home, at_rossio, down, escape, line_with, panel_rows, right }

const words = "Back the way you came"
const safe = "You'd have a way back if any one elevator failed."
const cut_off = "! If Lift fails, there's no way back from Terrace."

// She starts at Home, and has opened the one place, at that junction. Her limit on climbing is in
// tenths.
fn opened(
  sidewalks: [Str],
  elevators: [Str] = [],
  junction: Str = "Cafe",
  max_climbing: Int? = none,
) -> User {
  conditions = Traveler { slope_up: 50, slope_down: 70, max_climbing }.conditions()
  var her = at_home(paved_city(sidewalks, elevators, ["Bica,cafe,{junction}"]), conditions)
  _ = her.types("\r")
  her
}

const hill = "Hill,Home,Cafe,100,7"
const uphill = ["Ramp,Home,Bend,100,3", "Lane,Bend,Cafe,100,4", hill]
const over_the_top = ["Ramp,Home,Bend,200,5", "Lane,Bend,Cafe,100,-3", hill]

// The rows of a trip, apart from its profiles, whose only letter is the m of their heights.
fn figures(shown: Str) -> List<Text> {
  panel_rows(shown).filter(row => row.bytes.any(byte => byte.is_letter() and byte != 'm'))
}

test "r brings her back the way she went, and r again brings back her usual way" {
  var her = opened(uphill)
  before = her.types("")
  expect line_with(before, "scroll").contains(" r retrace ")
  expect figures(before) == [
    safe,
    "Climbing: 7.0 m there, 0.0 m back, 7.0 m in all",
    "There: 200 m Back: 100 m",
    "Steepest ↑4%, curbs 0 cm Steepest ↓7%, curbs 0 cm",
    "Ramp 100 m ↑3% Hill 100 m ↓7%",
    "Lane 100 m ↑4%",
  ]
  expect figures(her.types("r")) == [
    safe,
    words,
    "Climbing: 7.0 m there, 0.0 m back, 7.0 m in all",
    "There: 200 m Back: 200 m",
    "Steepest ↑4%, curbs 0 cm Steepest ↓4%, curbs 0 cm",
    "Ramp 100 m ↑3% Lane 100 m ↓4%",
    "Lane 100 m ↑4% Ramp 100 m ↓3%",
  ]
  expect her.types("r") == before
}

test "the choice lasts while the trip is open, and leaves the list as it was" {
  var her = opened(uphill)
  (usual, retraced) = (her.types(""), her.types("r"))
  expect her.types("\t\t\t\t") == retraced
  list = her.types(escape)
  expect line_with(list, "Find:") == "Find: a name, or cafe, shop or museum"
  expect line_with(list, "Bica") == "Bica cafe 200 m 100 m"
  expect her.types("\r") == usual
}

test "a change of limits closes a retraced trip, and it opens again with its usual way back" {
  var her = opened(uphill)
  usual = figures(her.types(""))
  expect figures(her.types("r\t{right}\r\r")) == usual
}

test "r is a letter in the list, and on the Start page while a trip is open" {
  var her = opened(uphill)
  usual = her.types("")
  _ = her.turn_to(:start)
  expect line_with(her.types("r"), "Find:") == "Find: r"
  expect her.turn_to(:places) == usual
  _ = her.types(escape)
  expect line_with(her.types("r"), "Find:") == "Find: r"
}

test "the climbing and the profile are those of the way she came" {
  var her = opened(over_the_top)
  expect figures(her.types(""))[1..3]
    == ["Climbing: 10.0 m there, 0.0 m back, 10.0 m in all", "There: 300 m Back: 100 m"]
  shown = her.types("r")
  expect figures(shown)[1..] == [
    words,
    "Climbing: 10.0 m there, 3.0 m back, 13.0 m in all",
    "There: 300 m Back: 300 m",
    "Steepest ↑5% ↓3%, curbs 0 cm Steepest ↑3% ↓5%, curbs 0 cm",
    "Ramp 200 m ↑5% Lane 100 m ↑3%",
    "Lane 100 m ↓3% Ramp 200 m ↓5%",
  ]
  expect shown.lines().map(line => Text(line))[9..12] == [
    "│ +10 m                  ▂▄▇▇▆▄▃▂        +10 m      ▂▃▄▆▇▇▄▂                   │",
    "│                    ▁▃▅██████████▇▅▄▃         ▃▄▅▇██████████▅▃▁               │",
    "│                 ▂▄▆█████████████████         █████████████████▆▄▂            │",
  ]
}

test "she rides back down the elevator that she rode up, and is warned of it as before" {
  var her = opened(uphill, ["Lift,Cafe,Terrace,10"], "Terrace")
  before = figures(her.types(""))
  expect before[0] == cut_off and before[2] == "There: 210 m Back: 110 m"
  after = figures(her.types("r"))
  expect after[..2] == [cut_off, words] and after[3] == "There: 210 m Back: 210 m"
  expect after[5..] == [
    "Ramp 100 m ↑3% Lift down 10 m",
    "Lane 100 m ↑4% Lane 100 m ↓4%",
    "Lift up 10 m Ramp 100 m ↓3%",
  ]
}

test "a warning that only the usual way back called for goes with it" {
  sidewalks = [uphill[0], uphill[1], "Chute,Cafe,Pit,100,-7"]
  var her = opened(sidewalks, ["Lift,Cafe,Terrace,10", "Hoist,Pit,Home,1"], "Terrace")
  expect figures(her.types(""))[..2] == [cut_off, "! If Hoist fails, there's no way back from Pit."]
  expect figures(her.types("r"))[..2] == [cut_off, words]
}

test "a flagged trip is retraced, with any new warning that it calls for" {
  elevators = ["Lift,Cafe,Terrace,10", "Hoist,Home,Bend,3"]
  var her = opened([uphill[1], hill], elevators, "Terrace", max_climbing: 79)
  expect not her.types("").contains("If Hoist")
  expect figures(her.types("r"))
    .join(" ")
    .starts_with(
      "{cut_off} ! If Hoist fails, getting back from Bend would bring the trip's climbing to 8.0 m, over your limit. {words}"
    )
}

test "a warning about a stop that she rides past stays when she passes it twice" {
  city = paved_city(
    ["Rua,Home,Foot,100,0", "Ramp,Top,Home,60,-5"],
    ["Lift,Foot,Mid,1", "Lift,Foot,Top,3"],
  )
  var her = at_home(city, Conditions { limits: Limits { slope_up: 4.5 } })
  warning = "! If Lift fails, there's no way back from Mid."
  before = figures(her.types("\r"))
  expect before[0] == warning and before[2] == "There: 103 m Back: 60 m"
  after = figures(her.types("r"))
  expect after[..2] == [warning, words] and after[3] == "There: 103 m Back: 103 m"
  expect after[5..] == ["Rua 100 m 0% Lift down 3 m", "Lift up 3 m Rua 100 m 0%"]
}

test "at 30x12 she can scroll to the words, and to both steps of the way back" {
  var her = opened(uphill)
  her.session.resize((30, 12))
  var seen = panel_rows(her.types("r"))
  for _ in 0..40 { seen.append(panel_rows(her.types(down))) }
  expect seen.has(words) and seen.has("Lane 100 m ↓4%") and seen.has("Ramp 100 m ↓3%")
}

test "if the usual way back is the way she came, only the words appear" {
  var her = at_rossio(Conditions {})
  her.session.resize((80, 40))
  before = her.types("ruinas\r")
  expect before.contains("Museu das Ruínas")
  after = her.types("r")
  expect panel_rows(after) == [Text(safe), Text(words)] + panel_rows(before)[1..]
  expect line_with(after, "There:") == "There: 215 m Back: 215 m"
  expect line_with(after, "Climbing:").ends_with(" 3.1 m in all")
}

test "r changes nothing at a place that's right at the start" {
  var her = at_rossio(Conditions {})
  before = her.types("chapelaria\r")
  expect her.types("r") == before
}

// She's told why, and the rest of the trip stays as it was.
fn expect_refusal(take her: User, reason: Str) {
  before = her.types("")
  expect figures(her.types("r")).join(" ")
    == "You can't retrace the way there: {reason}. {figures(before).join(" ")}"
  expect her.types("r") == before
}

const downhill = ["Ramp,Home,Bend,100,-3", "Lane,Bend,Cafe,100,-4", "Hill,Home,Cafe,100,-7"]

test "she isn't sent back up a hill that she can only roll down" {
  expect_refusal(opened(downhill), "Hill is outside your limits in the other direction")
}

test "she isn't sent back the way she came if that climbs more than her limit" {
  expect opened(over_the_top, max_climbing: 130).types("r").contains(words)
  expect_refusal(
    opened(over_the_top, max_climbing: 129),
    "that would bring the trip's climbing to 13.0 m, over your limit",
  )
}

test "she isn't sent back to an elevator that could strand her, on a trip with no flag" {
  (sidewalks, elevators) = (["Lane,Bend,Cafe,100,4", hill], ["Lift,Home,Bend,3"])
  expect opened(sidewalks, elevators, max_climbing: 80).types("r").contains(words)
  expect_refusal(
    opened(sidewalks, elevators, max_climbing: 79),
    "if you do and Lift fails, getting back from Bend would bring the trip's climbing to 8.0 m, over your limit",
  )
}

test "she sees a refusal, however far she had scrolled" {
  var her = opened(downhill)
  her.session.resize((30, 12))
  expect panel_rows(her.types("{down.repeat(each(0, 3, 40))}r"))
    .join(" ")
    .starts_with(
      "You can't retrace the way there: Hill is outside your limits in the other direction."
    )
}

test "a refusal, a warning, a cut name and the climbing come in that order, with rules between" {
  city = paved_city(
    ["Hill,Home,Foot,100,-7", "Ramp,Foot,Home,200,3.5"],
    ["Lift,Foot,Top,10"],
    ["Pastelaria e Confeitaria Nacional do Cais,cafe,Top"],
  )
  var her = at_home(city, Conditions { limits: Limits { slope_down: 7 } })
  her.session.resize((40, 40))
  before = her.types("\r")
  parts = parts_between_rules(her.types("r"))
  expect parts[..4] == [
    "You can't retrace the way there: Hill is outside your limits in the other direction.",
    "! If Lift fails, there's no way back from Top.",
    "Pastelaria e Confeitaria Nacional do Cais",
    "Climbing: 0.0 m there, 7.0 m back, 7.0 m in all",
  ]
  expect her.types("r") == before
}

// The words of each part of the panel.
fn parts_between_rules(shown: Str) -> List<Text> {
  lines = shown.lines()
  lines
    .split_where(line => line.starts_with("│ ─"))
    .map(part => panel_rows(part.join("\n")).join(" "))
}

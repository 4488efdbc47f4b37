// Someone who needs large type has few rows and columns. She has to scroll more, but can still read
// her trips and her choices.
import extra/term_ui as ui
import ../city_rows { paved_city }
import ../limits { Conditions }
import ./user { User, at_home, down, line_with, right }

fn any_size() -> (Int, Int) { (each(30, 44, 69, 74, 80), each(12, 16, 24)) }

// Nothing is cut off or scrolls on this.
const huge = (200, 100)

fn after(keys: Str, size: (Int, Int)) -> User {
  var her = User.new(Conditions {})
  her.session.resize(size)
  _ = her.types(keys)
  her
}

// The names and the figures, without the drawings.
fn words_in(shown: Str) -> List<Text> {
  shown
    .replace("│", " ")
    .replace("┃", " ")
    .words()
    .filter(word => word.bytes.any(byte => byte.is_letter() or byte.is_digit()))
    .map(word => Text(word))
}

// The words inside the panels.
fn words_of_page(edit her: User) -> List<Text> {
  her.types("").lines().filter(line => line.starts_with("│")).flat_map(line => words_in(line))
}

// Once she has a start, the page's name is highlighted too.
fn chosen_row(edit her: User) -> Text {
  highlighted = ui.highlighted_text(her.frame())
  highlighted.lines()[if her.app.stage is :guiding(_) { 1 } else { 0 }..].join(" ")
}

test "she can read all of a trip, on a screen of any size" {
  keys = "rossio\r\r{each("muralhas", "miradouro")}\r"
  var her = after(keys, any_size()), other = after(keys, huge)
  expect her.unseen_by_scrolling(words_of_page(edit other), down, words_of_page) == []
}

test "she can read the name of each place that drops off" {
  var her = after("rossio\r\t{down}{down} {right}", any_size())
  wanted = words_in("Esplanada do Sol Retrosaria Madalena Museu das Muralhas Casa do Azulejo")
  expect her.unseen_by_scrolling(wanted, down, words_of_page) == []
}

test "she can read all of the start, the limit or the elevator that she has chosen" {
  (keys, rows) =
    each(("", 5), ("rossio\r", 11), ("rossio\r{down.repeat(4)} ", 2), ("rossio\r\t ", 5))
  var her = after(keys, any_size()), other = after(keys, huge)
  for _ in 0..rows {
    expect words_in(chosen_row(edit her)).sorted() == words_in(chosen_row(edit other)).sorted()
    _ = (her.types(down), other.types(down))
  }
}

test "she can see which place she has chosen, and its flag" {
  var her = after("rossio\r\r", any_size()), other = after("rossio\r\r", huge)
  for _ in 0..21 {
    (chosen, whole) = (chosen_row(edit her), chosen_row(edit other))
    expect chosen.starts_with(whole.first_bytes(12))
    expect chosen.contains("risk") == whole.contains("risk")
    _ = (her.types(down), other.types(down))
  }
}

fn below_the_lift(columns: Int) -> User {
  var her = at_home(paved_city(["Rua,Home,Foot,100,0"], ["Lift,Foot,Top,10"]))
  her.session.resize((columns, 24))
  her
}

test "the list has a distance from 40 columns up" {
  expect line_with(below_the_lift(40).types(""), "View") == "View 110 m ! risk"
  expect line_with(below_the_lift(39).types(""), "View") == "View ! risk"
}

// The column in which the text first ends.
fn end_of(shown: Str, text: Str) -> Int {
  (before, some(_)) = shown.cut_text(text) else panic("no {text} in:\n{shown}")
  (before.lines().last() else "").char_count() + text.char_count()
}

test "the limits' figures line up from 40 columns up" {
  (wider, narrower) = (below_the_lift(40).turn_to(:limits), below_the_lift(39).turn_to(:limits))
  expect end_of(wider, "5.0%") == end_of(wider, "no limit") - 2
  expect end_of(narrower, "5.0%") == end_of(wider, "5.0%") - 5
}

test "the list of elevators has a margin from 36 columns up" {
  expect below_the_lift(36).turn_to(:elevators).contains("│ Lift ")
  expect below_the_lift(35).turn_to(:elevators).contains("│Lift ")
}

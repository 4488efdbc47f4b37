// Someone who needs large type has few rows and columns. She has to scroll more, but can still read
// her trips and her choices.
import extra/term_ui as ui
import ../limits { Conditions }
import ./user { User, down, right }

fn any_size() -> (Int, Int) { (each(30, 44, 69, 74, 80), each(12, 16, 24)) }

// Nothing is cut off or scrolls on this.
const huge = (200, 100)

fn after(keys: Str, size: (Int, Int)) -> User {
  var her = User.new(Conditions {})
  her.session.resize(size)
  _ = her.types(keys)
  her
}

// The names and the figures, without the drawings.
fn words_in(shown: Str) -> List<Text> {
  shown
    .replace("│", " ")
    .replace("┃", " ")
    .words()
    .filter(word => word.bytes.any(byte => byte.is_letter() or byte.is_digit()))
    .map(word => Text(word))
}

// The words inside the panels.
fn words_of_page(edit her: User) -> List<Text> {
  her.types("").lines().filter(line => line.starts_with("│")).flat_map(line => words_in(line))
}

// Once she has a start, the page's name is highlighted too.
fn chosen_row(edit her: User) -> Text {
  highlighted = ui.highlighted_text(her.frame())
  highlighted.lines()[if her.app.stage is :guiding(_) { 1 } else { 0 }..].join(" ")
}

test "she can read all of a trip, on a screen of any size" {
  keys = "rossio\r\r{each("muralhas", "miradouro")}\r"
  var her = after(keys, any_size()), other = after(keys, huge)
  expect her.unseen_by_scrolling(words_of_page(edit other), down, words_of_page) == []
}

test "she can read the name of each place that drops off" {
  var her = after("rossio\r\t{down}{down} {right}", any_size())
  wanted = words_in("Esplanada do Sol Retrosaria Madalena Museu das Muralhas Casa do Azulejo")
  expect her.unseen_by_scrolling(wanted, down, words_of_page) == []
}

test "she can read all of the start, the limit or the elevator that she has chosen" {
  (keys, rows) =
    each(("", 5), ("rossio\r", 11), ("rossio\r{down.repeat(4)} ", 2), ("rossio\r\t ", 5))
  var her = after(keys, any_size()), other = after(keys, huge)
  for _ in 0..rows {
    expect words_in(chosen_row(edit her)).sorted() == words_in(chosen_row(edit other)).sorted()
    _ = (her.types(down), other.types(down))
  }
}

test "she can see which place she has chosen, and its flag" {
  var her = after("rossio\r\r", any_size()), other = after("rossio\r\r", huge)
  for _ in 0..21 {
    (chosen, whole) = (chosen_row(edit her), chosen_row(edit other))
    expect chosen.starts_with(whole.first_bytes(12))
    expect chosen.contains("risk") == whole.contains("risk")
    _ = (her.types(down), other.types(down))
  }
}

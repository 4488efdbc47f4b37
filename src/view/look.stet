// The styles, wording and small widgets that the pages share. No meaning rests on color alone.
import extra/term_ui as ui
import extra/tui { Run, Style }
import ../ways { Climbing, Tenths }

pub const plain = Style {}
pub const strong = Style { bold: true }
pub const current = Style { bold: true, reverse: true }
pub const muted = Style { dim: true }
pub const warning = Style { color: :yellow, bold: true }
pub const elevator = Style { color: :cyan }

pub fn meters(length: Tenths) -> Text { "{length.to_int(:half_up).with_commas()} m" }

expect meters(1_249.5) == "1,250 m" and meters(0.4) == "0 m"

// Rounds up to a tenth, so that nothing looks easier than it is.
pub fn climbed(climbing: Climbing) -> Text {
  "{Tenths.units(climbing.ceil_div(ways.climbing_per_tenth)).text().with_commas()} m"
}

expect climbed(0) == "0.0 m" and climbed(10_000) == "1.0 m" and climbed(10_001) == "1.1 m"

pub fn places(count: Size) -> Text { count.with_noun("place", "places") }

// Leaves out a zero after the point.
pub fn figure(value: Tenths) -> Text { value.text().trim_suffix(".0") }

// With large type, there are too few columns to put things side by side.
pub fn is_wide(width: Size) -> Bool { width >= 70 }

// Goes under a list, and takes at most half of the rows that they share, so that the list has some.
pub fn notes(shared_rows: Size, children: fn()) {
  ui.column(height: :at_most(shared_rows / 2), () => {
    ui.separator()
    children()
  })
}

// A line of keys, each with what it does.
pub fn key_line(keys: [(Str, Str)], has_pages: Bool = true) {
  everywhere: List<(Str, Str)> = if has_pages {
    [("Tab", "next page"), ("Ctrl-Q", "quit")]
  } else {
    [("Ctrl-Q", "quit")]
  }

  var runs = List<Run>()
  for (key, action) in keys + everywhere {
    runs.push(Run { text: " {key}", style: strong })
    runs.push(Run { text: " {action} ", style: muted })
  }

  ui.styled_text(runs)
}

// Calls `narrow` when she changes the text, and returns true at Enter. Esc clears it.
pub fn find_box(query: Str, placeholder: Str, narrow: fn(Str)) -> Bool {
  var typed = Text(query), is_entered = false
  ui.row(gap: 1, () => {
    ui.label("Find:", style: strong)
    is_entered = ui.text_input("find", edit typed, placeholder: placeholder)
  })

  if ui.is_pressed(:escape) { typed.clear() }
  if typed != query { narrow(typed) }
  is_entered
}

// Two long names may differ only at the end, so she has to be able to read all of one. A name that
// doesn't fit is wrapped in its row, repeated under its title, or scrolled inside its item.
import unicode
import extra/term_ui as ui
import extra/tui { Run, Style }
import ../city { Place }

// Calls `one_row` to draw a name, unless that would cut it and it may have more rows. Then it
// wraps.
pub fn wrap_if_cut(parts: [Run], max_rows: Size, one_row: fn()) {
  if max_rows <= 1 { return one_row() }
  ui.with_size(height: :fit, (width, _) => {
    if tui.row_width(parts) <= width { return one_row() }
    ui.column(height: :at_most(max_rows), () => {
      ui.styled_text(parts.map(part => Run { ..part, text: one_line(part.text) }))
    })
  })
}

// A cell of a file may have tabs and line breaks, which would take rows that the letters need. A
// soft hyphen is drawn in a column that wrapping doesn't allow for, and would push a letter out.
fn one_line(text: Str) -> Text {
  unicode.split_where(text, letter => letter.is_space()).join(" ").replace("\u{ad}", "")
}

// A tab's width depends on where it's drawn, so it could push the title over the panel's edge.
pub fn title_of(place: Place) -> Text { "{place.name} · {place.kind}".replace("\t", " ") }

// The panel's title has as many columns as what's inside the panel.
pub fn is_cut_in_title(place: Place, width: Size) -> Bool {
  not tui.truncate(title_of(place), width).starts_with(place.name.replace("\t", " "))
}

pub fn show_whole(name: Str, style: Style) { ui.text(one_line(name), style: style) }

// A list only moves by whole items, so a name that's taller than it scrolls inside its item. The
// status stays in sight beside it.
pub fn scrolling_item(name: Str, status: Str, style: Style, takes_keys: Bool, max_rows: Size) {
  ui.with_size(height: :fit, (width, _) => ui.row(gap: 1, () => {
    lines = tui.wrap([Run { text: one_line(name), style }], max(width - status.size - 1, 1))
    rows = min(lines.size, max_rows)
    hidden = lines.size - rows
    first = if takes_keys { scrolled_past(hidden, rows) } else { 0 }
    ui.column(width: :fill, () => {
      for line in lines[first..first + rows] { name_line(line) }
    })

    ui.column(() => {
      ui.label(status, style: style)
      if hidden > 0 {
        ui.label(if first < hidden { "… ↓" } else { "… ↑" }, align: :right)
      }
    })
  }))
}

fn name_line(take line: List<Run>) {
  tui.trim_row_end(edit line)
  ui.styled_text(line, wraps: false)
}

// Returns how many of a name's hidden lines she has scrolled past. At either end of the name, a key
// goes on to the list.
fn scrolled_past(hidden: Size, page: Size) -> Int {
  var first = 0
  ui.with_state("scroll", "name", 0, kept => kept.to_int(), keep_count, (edit skipped) => {
    skipped = min(skipped, hidden)  // The name has fewer lines if its room has grown.
    ui.intercept_keys(event => scroll(edit skipped, lines_moved(event, page), hidden))
    ui.on_event(
      event => event is :mouse(_) and scroll(edit skipped, lines_moved(event, page), hidden)
    )
    first = skipped
  })

  first
}

fn keep_count(count: Int, edit kept: List<u8>) { kept.extend("{count}") }

// Returns false if there's no further to go.
fn scroll(edit skipped: Int, lines: Int, hidden: Size) -> Bool {
  before = skipped
  skipped = (before + lines).clamp(0, hidden)
  skipped != before
}

fn lines_moved(event: tui.Event, page: Size) -> Int {
  match event {
    :key(:down, :plain) | :mouse(tui.MouseEvent { act: :scroll_down, .. }) => 1
    :key(:up, :plain) | :mouse(tui.MouseEvent { act: :scroll_up, .. }) => -1
    :key(:page_down, :plain) => page
    :key(:page_up, :plain) => -page
    else => 0
  }
}

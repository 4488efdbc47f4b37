// The page on which she marks elevators as closed, and sees what drops off her list.
import extra/term_ui as ui
import ../outing { Outing }
import ./long_names
import ./look

// On a narrower screen, the names need the margins' columns.
const screen_width_for_margins = 36

pub fn show(edit outing: Outing) {
  if outing.guide.planner.survey.city.elevators.is_empty() {
    ui.panel("Elevators", height: :fill, padding: (1, 0), () => ui.text("This city has none."))
    return look.key_line([])
  }

  ui.with_size((screen_width, height) => if look.is_wide(screen_width) {
    ui.row(height: :fill, () => panels(edit outing, :percent(45), :fill, margin: 1))
  } else {
    margin = if screen_width >= screen_width_for_margins { 1 } else { 0 }
    panels(edit outing, :fill, :fixed(height.ceil_div(2)), margin)
  })

  look.key_line([("↑↓", "choose"), ("Space", "close or reopen"), ("←→", "side")])
  if ui.is_pressed(:left) { ui.focus("elevators") }
  if ui.is_pressed(:right) { ui.focus("dropped") }
}

// The size and the margin are those of the elevators' panel. The other one has the rest.
fn panels(edit outing: Outing, width: ui.Length, height: ui.Length, margin: Size) {
  ui.panel(
    "Elevators",
    width: width,
    height: height,
    padding: (margin, 0),
    () => ui.with_size((_, rows) => elevator_list(edit outing, rows)),
  )
  title = "{look.places(outing.dropped.size)} off your list"
  ui.panel(title, width: :fill, padding: (1, 0), () => ui.with_size((_, rows) => {
    dropped_list(outing)
    look.notes(rows, () => totals(outing))
  }))
}

fn elevator_list(edit outing: Outing, rows: Size) {
  names = outing.guide.planner.survey.city.elevators
  has_focus = ui.has_focus("elevators")
  row = ui.list("elevators", names.size, outing.elevator_row, elevator => {
    is_closed = outing.guide.conditions().closed.has(elevator)
    (status, style) = if is_closed { ("CLOSED", look.warning) } else { ("open", look.plain) }
    takes_keys = has_focus and elevator == outing.elevator_row
    long_names.scrolling_item(names[elevator], status, style, takes_keys, rows)
  })

  outing.elevator_row = row
  if ui.is_pressed(:char(' ')) or ui.is_pressed(:enter) { outing.toggle_elevator(row) }
}

fn dropped_list(outing: Outing) {
  if outing.guide.conditions().closed.is_empty() {
    ui.text(
      "Mark an elevator as closed, and the places that you lose will be here.",
      style: look.muted,
    )
  }

  // The places that a closure has just cost her are at the top.
  if ui.has_changed("closed", "{outing.guide.conditions().closed}") { ui.scroll_to("dropped", 0) }
  ui.scroll_list("dropped", outing.dropped.size, row => ui.row(gap: 1, () => {
    place = outing.dropped[row]
    is_new = row < outing.just_dropped
    style = if is_new { look.warning } else { look.plain }
    ui.label(if is_new { "•" } else { " " }, style: style)
    ui.text(outing.guide.place(place).name, style: style, width: :fill)
    ui.label(if outing.guide.reach(place) == :no_way_back { "no way back" } else { "no way there" })
  }))
}

fn totals(outing: Outing) {
  if outing.just_dropped > 0 { ui.text("• dropped off just now", style: look.warning) }
  ui.text("{look.places(outing.guide.reachable_count())} still on it")
  ui.text("{outing.guide.flagged_count().with_commas()} of those with elevator risk")
}

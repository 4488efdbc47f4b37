// The page on which she marks elevators as closed, and sees what drops off her list.
import extra/term_ui as ui
import ../outing { Outing }
import ./look

pub fn show(edit trips: Outing) {
  if trips.guide.planner.survey.city.elevators.is_empty() {
    ui.panel("Elevators", height: :fill, padding: (1, 0), () => ui.text("This city has none."))
    return look.key_line([])
  }

  ui.with_size((width, height) => if look.is_wide(width) {
    ui.row(height: :fill, () => panels(edit trips, :percent(45), :fill))
  } else {
    panels(edit trips, :fill, :fixed(height.ceil_div(2)))
  })

  look.key_line([("↑↓", "choose"), ("Space", "close or reopen"), ("←→", "side")])
  if ui.is_pressed(:left) { ui.focus("elevators") }
  if ui.is_pressed(:right) { ui.focus("dropped") }
}

// The size is that of the elevators' panel. The other one has the rest.
fn panels(edit trips: Outing, width: ui.Length, height: ui.Length) {
  ui.panel(
    "Elevators",
    width: width,
    height: height,
    padding: (1, 0),
    () => elevator_list(edit trips),
  )
  title = "{look.places(trips.dropped.size)} off your list"
  ui.panel(title, width: :fill, padding: (1, 0), () => ui.with_size((_, rows) => {
    dropped_list(trips)
    look.notes(rows, () => totals(trips))
  }))
}

fn elevator_list(edit trips: Outing) {
  names = trips.guide.planner.survey.city.elevators
  row = ui.list("elevators", names.size, trips.elevator_row, elevator => ui.row(gap: 1, () => {
    is_closed = trips.guide.conditions().closed.has(elevator)
    style = if is_closed { look.warning } else { look.plain }
    ui.text(names[elevator], style: style, width: :fill)
    ui.label(if is_closed { "CLOSED" } else { "open" }, style: style)
  }))

  trips.elevator_row = row
  if ui.is_pressed(:char(' ')) or ui.is_pressed(:enter) { trips.toggle_elevator(row) }
}

fn dropped_list(trips: Outing) {
  if trips.guide.conditions().closed.is_empty() {
    ui.text(
      "Mark an elevator as closed, and the places that you lose will be here.",
      style: look.muted,
    )
  }

  // The places that a closure has just cost her are at the top.
  if ui.has_changed("closed", "{trips.guide.conditions().closed}") { ui.scroll_to("dropped", 0) }
  ui.scroll_list("dropped", trips.dropped.size, row => ui.row(gap: 1, () => {
    place = trips.dropped[row]
    is_new = row < trips.just_dropped
    style = if is_new { look.warning } else { look.plain }
    ui.label(if is_new { "•" } else { " " }, style: style)
    ui.text(trips.guide.place(place).name, style: style, width: :fill)
    ui.label(if trips.guide.reach(place) == :no_way_back { "no way back" } else { "no way there" })
  }))
}

fn totals(trips: Outing) {
  if trips.just_dropped > 0 { ui.text("• dropped off just now", style: look.warning) }
  ui.text("{look.places(trips.guide.reachable_count())} still on it")
  ui.text("{trips.guide.flagged_count().with_commas()} of those with elevator risk")
}

// The page on which she picks where her trips begin and end.
import extra/term_ui as ui
import extra/tui { Run }
import ../app { App }
import ../starts { Starts }
import ./long_names
import ./look

pub fn show(edit app: App) {
  ui.panel("Where do you start?", height: :fill, padding: (1, 0), () => {
    query = app.starts.query
    is_entered = look.find_box(query, "a junction or a place", typed => app.starts.narrow(typed))
    ui.separator()
    if app.starts.count() == 0 { ui.text("No junction or place matches.") }
    ui.with_size((_, rows) => start_list(edit app.starts, rows))
    if is_entered { app.pick_start() }
  })

  look.key_line([("↑↓", "choose"), ("Enter", "start here")], has_pages: app.stage is :guiding(_))
}

fn start_list(edit starts: Starts, rows: Size) {
  starts.selected = ui.list("starts", starts.count(), starts.selected, takes_focus: false, row => {
    start = starts.get(row) else panic("the list only draws rows that it has")
    parts = [Run { text: "{start.name}  " }, Run { text: start.detail, style: look.muted }]
    long_names.wrap_if_cut(
      parts,
      if row == starts.selected { rows } else { 1 },
      () => ui.row(gap: 2, () => {
        ui.label(start.name)
        ui.label(start.detail, style: look.muted)
      }),
    )
  })
}

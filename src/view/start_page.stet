// The page on which she picks where her trips begin and end.
import extra/term_ui as ui
import ../app { App }
import ./look

pub fn show(edit state: App) {
  ui.panel("Where do you start?", height: :fill, padding: (1, 0), () => {
    query = state.starts.query
    is_entered = look.find_box(query, "a junction or a place", typed => state.starts.narrow(typed))
    ui.separator()
    if state.starts.count() == 0 { ui.text("No junction or place matches.") }
    state.starts.selected = ui.list(
      "starts",
      state.starts.count(),
      state.starts.selected,
      takes_focus: false,
      row => {
        start = state.starts.get(row) else panic("the list only draws rows that it has")
        ui.row(gap: 2, () => {
          ui.label(start.name)
          ui.label(start.detail, style: look.muted)
        })
      },
    )
    if is_entered { state.pick_start() }
  })

  look.key_line([("↑↓", "choose"), ("Enter", "start here")], has_pages: state.stage is :guiding(_))
}

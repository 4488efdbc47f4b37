// The whole screen: a heading, and under it the page that she's on.
import extra/term_ui as ui
import extra/tui { Run }
import ../app { App, Page }
import ../guide { Guide }
import ./elevators_page
import ./limits_page
import ./long_names
import ./look { figure }
import ./places_page
import ./start_page
import ./trip_page

// This runs again after every key, so the state only changes inside a handler.
pub fn show(edit app: App) {
  ui.intercept_keys(event => {
    match event {
      :key(:tab, :plain) => app.turn_by(1)
      :key(:tab, :shift) => app.turn_by(-1)
      :key(:char('q'), :ctrl) => ui.quit()
      else => return false
    }

    true
  })

  heading(edit app)
  match app.page {
    :start => start_page.show(edit app)
    :limits => limits_page.show(edit app)
    :elevators => if edit app.stage is :guiding(outing) { elevators_page.show(edit outing) }
    :places => if edit app.stage is :guiding(outing) {
      if outing.visit is none { places_page.show(edit outing) } else { trip_page.show(edit outing) }
    }
  }
}

fn heading(edit app: App) {
  ui.row(gap: 1, () => {
    ui.label(" There and Back Again", style: look.strong, width: :fill)
    if app.stage is :choosing(_) { return }
    for page in Page.all {
      ui.row(() => {
        ui.label(" {page.title} ", style: if page == app.page { look.current } else { look.plain })
        if ui.is_clicked() { app.turn_to(page) }
      })
    }
  })

  if app.stage is :guiding(outing) {
    ui.with_size(height: :fit, (width, _) => summary(outing.guide, width))
  }
}

// What the list rests on, so that it's in sight on every page.
fn summary(guide: Guide, width: Size) {
  limits = guide.conditions().limits
  start = guide.planner.survey.city.junctions[guide.start()]

  // This comes first, so that a narrow screen has room for it.
  climbing = if limits.has_climbing_limit { "Climb {figure(limits.max_climbing)} m · " } else { "" }
  slopes = "Slopes ↑{figure(limits.slope_up)}% ↓{figure(limits.slope_down)}%"
  curbs = "curbs ↑{figure(limits.curb_up)} ↓{figure(limits.curb_down)} cm"
  closed = guide.conditions().closed.size

  // The limit on climbing mustn't push her start out of sight. A narrow screen has no row to spare.
  max_rows = if limits.has_climbing_limit and look.is_wide(width) { 2 } else { 1 }
  ui.row(gap: 1, padding: (1, 0), () => {
    line = "{climbing}{slopes} · {curbs} · from {start}"
    ui.column(width: :fill, () => {
      long_names.wrap_if_cut(
        [Run { text: line, style: look.muted }],
        max_rows,
        () => ui.label(line, style: look.muted),
      )
    })

    if closed > 0 {
      ui.label("{closed.with_noun("elevator", "elevators")} closed", style: look.warning)
    }
  })
}

// The whole screen: a heading, and under it the page that she's on.
import extra/term_ui as ui
import ../app { App }
import ../guide { Guide }
import ./look { figure }
import ./places_page
import ./start_page
import ./trip_page

// This runs again after every key, so the state only changes inside a handler.
pub fn show(edit state: App) {
  ui.label(" There and Back Again", style: look.strong)
  if edit state.stage is :guiding(trips) {
    ui.label(summary(trips.guide), style: look.muted)
    if trips.visit is none { places_page.show(edit trips) } else { trip_page.show(edit trips) }
  } else {
    start_page.show(edit state)
  }

  if ui.is_pressed(:char('q'), mods: :ctrl) { ui.quit() }
}

// What the list rests on, so that it's in sight on every page.
fn summary(found: Guide) -> Text {
  limits = found.conditions().limits
  start = found.planner.survey.city.junctions[found.start()]
  " Up {figure(limits.climb)}% · down {figure(limits.descent)}% · from {start}"
}

// The page for one place: the route there and the route back, side by side.
import extra/term_ui as ui
import ../city { City }
import ../directions { Effort, Step }
import ../heights { Profile }
import ../outing { Outing }
import ../trips { Risk }
import ./chart { Scale }
import ./look { figure, meters }

pub fn show(edit state: Outing) {
  visit = state.visit else return
  streets = state.guide.planner.survey.city
  place = streets.places[visit.place]
  there = visit.trip.there.map(leg => streets.legs[leg])
  back = visit.trip.back.map(leg => streets.legs[leg])
  ui.panel("{place.name} · {place.kind}", height: :fill, padding: (1, 0), () => {
    if there.is_empty() { return ui.text("It's right where you start.") }
    warnings(streets.value, visit.trip.risks)
    ui.separator()
    ui.with_size((_, rows) => {
      (outward, homeward) = (Profile.leaving(there), Profile.returning(back))
      scale = Scale.new(outward, homeward)
      limits = state.guide.conditions().limits
      chart_rows = (rows / 3 + 1).clamp(2, 10)
      side_by_side(
        () => {
          heading("There", directions.effort(there))
          chart.show(outward, scale, limits, chart_rows)
        },
        () => {
          heading("Back", directions.effort(back))
          chart.show(homeward, scale, limits, chart_rows)
        },
      )
      ui.separator()
      step_list(directions.steps(there), directions.steps(back))
    })
  })

  look.key_line([("↑↓", "scroll"), ("Esc", "back to the list")])
  if ui.is_pressed(:escape) { state.close_visit() }
}

fn warnings(streets: City, risks: [Risk]) {
  if risks.is_empty() { ui.text("You'd have a way back if any one elevator failed.") }
  for risk in risks {
    (elevator, junction) = (streets.elevators[risk.elevator], streets.junctions[risk.junction])
    ui.text("! If {elevator} fails, there's no way back from {junction}.", style: look.warning)
  }
}

fn side_by_side(left: fn(), right: fn()) {
  ui.row(gap: 3, () => {
    ui.column(width: :fill, left)
    ui.column(width: :fill, right)
  })
}

fn heading(title: Str, effort: Effort) {
  ui.label("{title}: {meters(effort.length)}", style: look.strong)
  ui.text("Steepest {slopes(effort)}, curbs {figure(effort.curb)} cm")
}

fn step_list(there: [Step], back: [Step]) {
  ui.scroll_list(
    "steps",
    max(there.size, back.size),
    row => side_by_side(
      () => if there.get(row) is some(step) { step_line(step) },
      () => if back.get(row) is some(step) { step_line(step) },
    ),
  )
}

fn step_line(step: Step) {
  (name, figures, style) = match step {
    :roll(name, effort) =>
      (name, "{meters(effort.length)} {slopes(effort).pad_start(5)}", look.plain)
    :ride(name, rise) =>
      (name, "{if rise < 0 { "down" } else { "up" }} {meters(rise.abs())}", look.elevator)
  }

  ui.row(gap: 1, () => {
    ui.label(name, style: style, width: :fill)
    ui.label(figures, style: style)
  })
}

fn slopes(effort: Effort) -> Text {
  var parts = List<Text>()
  if effort.climb > 0 { parts.push("↑{figure(effort.climb)}%") }
  if effort.descent > 0 { parts.push("↓{figure(effort.descent)}%") }
  if parts.is_empty() { "0%" } else { parts.join(" ") }
}

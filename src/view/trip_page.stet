// The page for one place: the route there and the route back. It all scrolls together, so that no
// part can leave another without room.
import extra/term_ui as ui
import ../city { City, Leg, Place }
import ../directions { Effort, Step }
import ../heights { Profile }
import ../outing { Outing }
import ../trips { Obstacle }
import ../warnings { Warning }
import ../ways { Climbing }
import ./chart { Scale }
import ./long_names
import ./look { climbed, figure, meters }

type Part =
  | verdict
  | rule
  | climbing
  | heading(Text, Effort)
  | profile(Profile)
  | step(Step)
  | blank

pub fn show(edit outing: Outing) {
  visit = outing.visit else return
  city = outing.guide.planner.survey.city
  place = city.places[visit.place]
  there = visit.trip.there.map(leg => city.legs[leg])
  back = visit.trip.back.map(leg => city.legs[leg])
  ui.panel(long_names.title_of(place), height: :fill, padding: (1, 0), () => {
    if there.is_empty() { return ui.with_size((width, _) => no_routes(place, width)) }
    (outward, homeward) = (Profile.leaving(there), Profile.returning(back))
    scale = Scale.new(outward, homeward)
    limits = outing.guide.conditions().limits
    ui.with_size((width, height) => {
      rows = arrange(section("There", there, outward), section("Back", back, homeward), width)
      ui.scroll_list("trip", rows.size, row => ui.row(gap: 3, () => {
        for part in rows[row] {
          ui.column(width: :fill, () => match part {
            :verdict => {
              if visit.way_back is :refused(obstacle) { refusal(city.value, obstacle) }
              warning_lines(city.value, visit.trip.warnings)
              if long_names.is_cut_in_title(place, width) { whole_name(place) }
            }
            :rule => ui.separator()
            :climbing => {
              if visit.way_back is :retraced {
                ui.text("Back the way you came", style: look.strong)
              }

              climbing(there, back)
            }
            :heading(title, effort) => heading(title, effort)
            :profile(profile) => chart.show(profile, scale, limits, (height / 3).clamp(3, 10))
            :step(step) => step_line(step)
            :blank => {}
          })
        }
      }))
    })
  })

  look.key_line([("↑↓", "scroll"), ("r", "retrace"), ("Esc", "back to the list")])
  if ui.is_pressed(:char('r')) {
    outing.toggle_way_back()

    // If she missed a refusal, she'd take her usual way back for the way she came.
    if outing.visit?.way_back is some(:refused(_)) { ui.scroll_to("trip", 0) }
  }

  if ui.is_pressed(:escape) { outing.close_visit() }
}

// This goes under the verdict, so that a long name can't push a warning out of sight.
fn whole_name(place: Place) {
  ui.separator()
  long_names.show_whole(place.name, look.strong)
}

fn no_routes(place: Place, width: Size) {
  verdict = "It's right where you start."
  if not long_names.is_cut_in_title(place, width) { return ui.text(verdict) }
  ui.scroll("name", () => {
    ui.text(verdict)
    whole_name(place)
  })
}

// What's shown of one route.
type Section { heading: Part, profile: Part, steps: List<Part> }

fn section(title: Str, route: [Leg], profile: Profile) -> Section {
  Section {
    heading: :heading(title, directions.effort(route)),
    profile: :profile(profile),
    steps: directions.steps(route).map(step => Part.step(step)),
  }
}

// Returns the parts in each row. The routes are side by side if there's room.
fn arrange(there: Section, back: Section, width: Size) -> List<List<Part>> {
  var rows: List<List<Part>> = [[:verdict], [:rule], [:climbing]]
  if look.is_wide(width) {
    rows.extend([[there.heading, back.heading], [there.profile, back.profile], [:rule]])
    for at in 0..max(there.steps.size, back.steps.size) {
      rows.push([there.steps.get(at) else :blank, back.steps.get(at) else :blank])
    }
  } else {
    for route in [there, back] {
      rows.extend([[:rule], [route.heading], [route.profile]])
      for step in route.steps { rows.push([step]) }
    }
  }

  rows
}

fn warning_lines(city: City, warnings: [Warning]) {
  if warnings.is_empty() { ui.text("You'd have a way back if any one elevator failed.") }
  for warning in warnings {
    ui.text("! If {failure(city, warning)}.", style: look.warning)
  }
}

// Says which elevator fails, and what that does to her.
fn failure(city: City, warning: Warning) -> Text {
  (elevator, junction) = (city.elevators[warning.elevator], city.junctions[warning.junction])
  match warning.danger {
    :no_way_back => "{elevator} fails, there's no way back from {junction}"
    :over_limit(total) => "{elevator} fails, getting back from {junction} {too_much(total)}"
  }
}

fn too_much(total: Climbing) -> Text {
  "would bring the trip's climbing to {climbed(total)}, over your limit"
}

fn refusal(city: City, obstacle: Obstacle) {
  reason = match obstacle {
    :leg(leg) => "{city.legs[leg].name} is outside your limits in the other direction"
    :climbing(total) => "that {too_much(total)}"
    :stranding(warning) => "if you do and {failure(city, warning)}"
  }

  ui.text("You can't retrace the way there: {reason}.", style: look.warning)
  ui.separator()
}

fn climbing(there: [Leg], back: [Leg]) {
  (outward, homeward) = (directions.climbing(there), directions.climbing(back))
  in_all = climbed(outward + homeward)
  ui.text("Climbing: {climbed(outward)} there, {climbed(homeward)} back, {in_all} in all")
}

fn heading(title: Str, effort: Effort) {
  ui.label("{title}: {meters(effort.length)}", style: look.strong)
  ui.text("Steepest {slopes(effort)}, curbs {figure(effort.curb)} cm")
}

fn step_line(step: Step) {
  (name, figures, style) = match step {
    :roll(name, effort) =>
      (name, "{meters(effort.length)} {slopes(effort).pad_start(5)}", look.plain)
    :ride(name, rise) =>
      (name, "{if rise < 0 { "down" } else { "up" }} {meters(rise.abs())}", look.elevator)
  }

  ui.row(gap: 1, () => {
    ui.text(name, style: style, width: :fill)
    ui.label(figures, style: style)
  })
}

fn slopes(effort: Effort) -> Text {
  var parts = List<Text>()
  if effort.slope_up > 0 { parts.push("↑{figure(effort.slope_up)}%") }
  if effort.slope_down > 0 { parts.push("↓{figure(effort.slope_down)}%") }
  if parts.is_empty() { "0%" } else { parts.join(" ") }
}

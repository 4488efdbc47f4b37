// The page for one place: the route there and the route back. It all scrolls together, so that no
// part can leave another without room.
import extra/term_ui as ui
import ../city { City, Leg, Place }
import ../directions { Effort, Step }
import ../heights { Profile }
import ../limits { Limits }
import ../outing { Outing, Visit }
import ../trips { Obstacle, Trip }
import ../warnings { Warning }
import ../ways { Climbing }
import ./chart { Scale }
import ./long_names
import ./look { climbed, figure, meters }

type Part =
  | refusal(Obstacle)
  | verdict(List<Warning>)
  | whole_name(Text)
  | retraced
  | climbing(there: Climbing, back: Climbing)
  | heading(Text, Effort)
  | profile(Profile, Scale)
  | step(Step)
  | rule
  | blank

// One item of the scrolling list. The parts that r adds are stacked in items that are always there,
// so that the later items keep their numbers, and she keeps her place.
type Item = single(Part) | stacked(List<Part>) | side_by_side(Part, Part)

// What's shown of one route.
type Section { climbing: Climbing, heading: Part, profile: Part, steps: List<Part> }

pub fn show(edit outing: Outing) {
  visit = outing.visit else return
  draw(visit.value, outing.guide.planner.survey.city.value, outing.guide.conditions().limits)
  look.key_line([("↑↓", "scroll"), ("r", "retrace"), ("Esc", "back to the list")])
  handle_keys(edit outing)
}

fn handle_keys(edit outing: Outing) {
  if ui.is_pressed(:char('r')) {
    outing.toggle_way_back()

    // If she missed a refusal, she'd take her usual way back for the way she came.
    if outing.visit?.way_back is some(:refused(_)) { ui.scroll_to("trip", 0) }
  }

  if ui.is_pressed(:escape) { outing.close_visit() }
}

// Works out all that the page says. The routes are side by side if there's room.
fn items_of(visit: Visit, city: City, width: Size) -> List<Item> {
  (there, back) = sections_of(visit.trip, city)
  climbing = Part.climbing(there.climbing, back.climbing)
  var items: List<Item> = [
    :stacked(notices(visit, city.places[visit.place], width)),
    :single(:rule),
    :stacked(if visit.way_back is :retraced { [:retraced, climbing] } else { [climbing] }),
  ]
  if look.is_wide(width) {
    items.push(:side_by_side(there.heading, back.heading))
    items.push(:side_by_side(there.profile, back.profile))
    items.push(:single(:rule))
    for at in 0..max(there.steps.size, back.steps.size) {
      items.push(:side_by_side(there.steps.get(at) else :blank, back.steps.get(at) else :blank))
    }
  } else {
    for route in [there, back] {
      items.extend([:single(:rule), :single(route.heading), :single(route.profile)])
      for step in route.steps { items.push(:single(step)) }
    }
  }

  items
}

// What she reads first. A long name comes last, so that it can't push a warning out of sight.
fn notices(visit: Visit, place: Place, width: Size) -> List<Part> {
  var parts = List<Part>()
  if visit.way_back is :refused(obstacle) { parts.extend([:refusal(obstacle), :rule]) }
  parts.push(:verdict(visit.trip.warnings))
  if long_names.is_cut_in_title(place, width) { parts.extend([:rule, :whole_name(place.name)]) }
  parts
}

// Returns the way there and the way back.
fn sections_of(trip: Trip, city: City) -> (Section, Section) {
  there = trip.there.map(leg => city.legs[leg])
  back = trip.back.map(leg => city.legs[leg])
  (outward, homeward) = (Profile.leaving(there), Profile.returning(back))
  scale = Scale.new(outward, homeward)
  (section("There", there, outward, scale), section("Back", back, homeward, scale))
}

fn section(title: Str, route: [Leg], take profile: Profile, scale: Scale) -> Section {
  Section {
    climbing: directions.climbing(route),
    heading: :heading(title, directions.effort(route)),
    profile: :profile(profile, scale),
    steps: directions.steps(route).map(step => Part.step(step)),
  }
}

fn draw(visit: Visit, city: City, limits: Limits) {
  place = city.places[visit.place]
  ui.panel(long_names.title_of(place), height: :fill, padding: (1, 0), () => {
    ui.with_size((width, height) => {
      if visit.trip.there.is_empty() { return no_routes(place, width) }
      items = items_of(visit, city, width)
      chart_rows = (height / 3).clamp(3, 10)
      ui.scroll_list("trip", items.size, at => draw_item(items[at], city, limits, chart_rows))
    })
  })
}

fn no_routes(place: Place, width: Size) {
  message = "It's right where you start."
  if not long_names.is_cut_in_title(place, width) { return ui.text(message) }
  ui.scroll("name", () => {
    ui.text(message)
    ui.separator()
    long_names.show_whole(place.name, look.strong)
  })
}

fn draw_item(item: Item, city: City, limits: Limits, chart_rows: Size) {
  ui.row(gap: 3, () => match item {
    :single(part) => ui.column(width: :fill, () => draw_part(part, city, limits, chart_rows))
    :stacked(parts) => ui.column(width: :fill, () => {
      for part in parts { draw_part(part, city, limits, chart_rows) }
    })
    :side_by_side(left, right) => {
      ui.column(width: :fill, () => draw_part(left, city, limits, chart_rows))
      ui.column(width: :fill, () => draw_part(right, city, limits, chart_rows))
    }
  })
}

fn draw_part(part: Part, city: City, limits: Limits, chart_rows: Size) {
  match part {
    :refusal(obstacle) => refusal(city, obstacle)
    :verdict(warnings) => verdict(city, warnings)
    :whole_name(name) => long_names.show_whole(name, look.strong)
    :retraced => ui.text("Back the way you came", style: look.strong)
    :climbing(there, back) => climbing_line(there, back)
    :heading(title, effort) => heading(title, effort)
    :profile(profile, scale) => chart.show(profile, scale, limits, chart_rows)
    :step(step) => step_line(step)
    :rule => ui.separator()
    :blank => {}
  }
}

fn verdict(city: City, warnings: [Warning]) {
  if warnings.is_empty() { ui.text("You'd have a way back if any one elevator failed.") }
  for warning in warnings {
    ui.text("! If {failure(city, warning)}.", style: look.warning)
  }
}

// Says which elevator fails, and what that does to her.
fn failure(city: City, warning: Warning) -> Text {
  (elevator, junction) = (city.elevators[warning.elevator], city.junctions[warning.junction])
  match warning.danger {
    :no_way_back => "{elevator} fails, there's no way back from {junction}"
    :over_limit(total) => "{elevator} fails, getting back from {junction} {too_much(total)}"
  }
}

fn too_much(total: Climbing) -> Text {
  "would bring the trip's climbing to {climbed(total)}, over your limit"
}

fn refusal(city: City, obstacle: Obstacle) {
  reason = match obstacle {
    :leg(leg) => "{city.legs[leg].name} is outside your limits in the other direction"
    :climbing(total) => "that {too_much(total)}"
    :stranding(warning) => "if you do and {failure(city, warning)}"
  }

  ui.text("You can't retrace the way there: {reason}.", style: look.warning)
}

fn climbing_line(there: Climbing, back: Climbing) {
  ui.text("Climbing: {climbed(there)} there, {climbed(back)} back, {climbed(there + back)} in all")
}

fn heading(title: Str, effort: Effort) {
  ui.label("{title}: {meters(effort.length)}", style: look.strong)
  ui.text("Steepest {slopes(effort)}, curbs {figure(effort.curb)} cm")
}

fn step_line(step: Step) {
  (name, figures, style) = match step {
    :roll(name, effort) =>
      (name, "{meters(effort.length)} {slopes(effort).pad_start(5)}", look.plain)
    :ride(name, rise) =>
      (name, "{if rise < 0 { "down" } else { "up" }} {meters(rise.abs())}", look.elevator)
  }

  ui.row(gap: 1, () => {
    ui.text(name, style: style, width: :fill)
    ui.label(figures, style: style)
  })
}

fn slopes(effort: Effort) -> Text {
  var parts = List<Text>()
  if effort.slope_up > 0 { parts.push("↑{figure(effort.slope_up)}%") }
  if effort.slope_down > 0 { parts.push("↓{figure(effort.slope_down)}%") }
  if parts.is_empty() { "0%" } else { parts.join(" ") }
}

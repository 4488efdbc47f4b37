// The page on which she sets her limits.
import extra/term_ui as ui
import ../app { App }
import ../limits { Limits, Measure }
import ../outing { Outing }
import ../ways { Surface, Tenths }
import ./look

type Row = measure(Measure) | surface(Surface)

// Steps aren't offered.
const rows: List<Row> = Measure.all.map(measure => Row.measure(measure))
  + Surface.all.filter(surface => surface != :steps).map(surface => Row.surface(surface))

table wording(measure: Measure) -> (Str, Str) {
  :slope_up     => ("Steepest slope up", "%")
  :slope_down   => ("Steepest slope down", "%")
  :curb_up      => ("Highest curb up", " cm")
  :curb_down    => ("Highest curb down", " cm")
  :max_climbing => ("Most climbing in a trip", " m")
}

// With less room, lining the figures up after the longest title would make the rows wrap. This is
// the width inside the panel, on a screen of 40 columns.
const inner_width_to_line_up = 36

pub fn show(edit app: App) {
  :guiding(outing) = edit app.stage else return
  ui.panel("Set your limits", height: :fill, padding: (1, 0), () => {
    limits = outing.guide.conditions().limits
    ui.with_size((width, height) => {
      app.limit_row =
        ui.list("limits", rows.size, app.limit_row, at => line(rows[at], limits, width))
      look.notes(height, () => {
        count = outing.guide.reachable_count()
        ui.text("Within these you can get to {look.places(count)} and back.")
        ui.text(never_used(app.unrecorded), style: look.muted)
      })
    })

    handle_keys(edit outing, rows[app.limit_row])
  })

  changes = keys_for(rows[app.limit_row], outing.guide.conditions().limits)
  look.key_line([("↑↓", "choose")] + changes + [("Enter", "see places")])
  if ui.is_pressed(:enter) { app.turn_to(:places) }
}

fn keys_for(row: Row, limits: Limits) -> List<(Str, Str)> {
  match row {
    :measure(:max_climbing) if limits.has_climbing_limit => [("←→ - +", "set"), ("Space", "off")]
    :measure(:max_climbing) => [("Space", "on")]
    :measure(_) => [("←→ - +", "change")]
    :surface(_) => [("Space", "change")]
  }
}

fn line(row: Row, limits: Limits, width: Size) {
  (title, value, unit) = match row {
    :measure(measure) => {
      (title, unit) = wording(measure)
      is_off = measure == :max_climbing and not limits.has_climbing_limit
      if is_off {
        (Text(title), Text("no limit"), "")
      } else {
        (Text(title), limits.measure(measure).text(), unit)
      }
    }
    :surface(surface) =>
      ("Roll on {surface.name}", Text(if limits.surfaces.has(surface) { "yes" } else { "no" }), "")
  }

  column = if width >= inner_width_to_line_up { 24 } else { 19 }
  ui.text("{title.pad_end(column)} {value.pad_start(5)}{unit}")
}

fn handle_keys(edit outing: Outing, row: Row) {
  var limits = copy outing.guide.conditions().limits
  match row {
    :measure(measure) => {
      step: Tenths = if measure == :max_climbing { 1 } else { 0.5 }
      if ui.is_pressed(:right) { limits.adjust(measure, step) }
      if ui.is_pressed(:left) { limits.adjust(measure, -step) }
      if ui.is_pressed(:char('+')) { limits.adjust(measure, 0.1) }
      if ui.is_pressed(:char('-')) { limits.adjust(measure, -0.1) }
      if measure == :max_climbing and ui.is_pressed(:char(' ')) {
        limits.has_climbing_limit = not limits.has_climbing_limit
      }
    }
    :surface(surface) => if ui.is_pressed(:char(' '))
        or ui.is_pressed(:right)
        or ui.is_pressed(:left) {
      limits.toggle(surface)
    }
  }

  if limits != outing.guide.conditions().limits { outing.set_limits(limits) }
}

fn never_used(unrecorded: Size) -> Text {
  segments = unrecorded.with_noun("segment", "segments")
  "Steps are never used, nor is a segment whose slope, surface or curbs aren't recorded. This city has {segments} like that."
}

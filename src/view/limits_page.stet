// The page on which she sets her limits.
import extra/term_ui as ui
import ../app { App }
import ../limits { Limits, Measure }
import ../outing { Outing }
import ../ways { Surface, Tenths }
import ./look

type Row = measure(Measure) | surface(Surface)

// Steps aren't offered.
const rows: List<Row> = Measure.all.map(measure => Row.measure(measure))
  + Surface.all.filter(surface => surface != :steps).map(surface => Row.surface(surface))

table wording(measure: Measure) -> (Str, Str) {
  :climb     => ("Steepest slope up", "%")
  :descent   => ("Steepest slope down", "%")
  :curb_up   => ("Highest curb up", " cm")
  :curb_down => ("Highest curb down", " cm")
}

pub fn show(edit state: App) {
  :guiding(trips) = edit state.stage else return
  ui.panel("Set your limits", height: :fill, padding: (1, 0), () => {
    limits = trips.guide.conditions().limits
    ui.with_size((_, height) => {
      state.limit_row = ui.list("limits", rows.size, state.limit_row, at => line(rows[at], limits))
      look.notes(height, () => {
        count = trips.guide.reachable_count()
        ui.text("Within these you can get to {look.places(count)} and back.")
        ui.text(never_used(state.unrecorded), style: look.muted)
      })
    })

    handle_keys(edit trips, rows[state.limit_row])
  })

  change = if rows[state.limit_row] is :measure(_) {
    ("←→ - +", "change")
  } else {
    ("Space", "change")
  }

  look.key_line([("↑↓", "choose"), change, ("Enter", "see places")])
  if ui.is_pressed(:enter) { state.turn_to(:places) }
}

fn line(row: Row, limits: Limits) {
  match row {
    :measure(measure) => {
      (title, unit) = wording(measure)
      ui.text("{title.pad_end(20)}{limits.measure(measure).text().pad_start(5)}{unit}")
    }
    :surface(surface) => {
      answer = if limits.surfaces.has(surface) { "yes" } else { "no" }
      ui.text("{"Roll on {surface.name}".pad_end(20)}{answer.pad_start(5)}")
    }
  }
}

fn handle_keys(edit trips: Outing, row: Row) {
  var limits = copy trips.guide.conditions().limits
  match row {
    :measure(measure) => {
      if ui.is_pressed(:right) { limits.adjust(measure, 0.5) }
      if ui.is_pressed(:left) { limits.adjust(measure, -0.5) }
      if ui.is_pressed(:char('+')) { limits.adjust(measure, 0.1) }
      if ui.is_pressed(:char('-')) { limits.adjust(measure, -0.1) }
    }
    :surface(surface) => if ui.is_pressed(:char(' '))
        or ui.is_pressed(:right)
        or ui.is_pressed(:left) {
      limits.toggle(surface)
    }
  }

  if limits != trips.guide.conditions().limits { trips.set_limits(limits) }
}

fn never_used(unrecorded: Size) -> Text {
  segments = unrecorded.with_noun("segment", "segments")
  "Steps are never used, nor is a segment whose slope, surface or curbs aren't recorded. This city has {segments} like that."
}

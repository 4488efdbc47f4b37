// Draws a height profile in block characters.
import extra/term_ui as ui
import extra/tui { Frame, Style }
import ../heights { Column, Profile }
import ../limits { Limits }
import ../ways { Change }
import ./look

// The heights at the bottom and the top of a chart. Both routes of a trip share one scale.
pub data Scale { low: F64, high: F64 }

// A nearly level route shouldn't look like a mountain.
const least_span = 10.0

const blocks = [" ", "▁", "▂", "▃", "▄", "▅", "▆", "▇", "█"]

pub fn Scale.new(there: Profile, back: Profile) -> Scale {
  low = min(there.lowest(), back.lowest())
  Scale { low, high: max(max(there.highest(), back.highest()), low + least_span) }
}

// How many eighths of a row a height fills. The lowest fills one, so that the ground shows.
fn Scale.eighths(self, height: F64, rows: Size) -> Int {
  share = (height - @low) / (@high - @low)
  (1.0 + share * F64(rows * 8 - 1)).round().to_int_clamped(0, rows * 8)
}

pub fn show(profile: Profile, scale: Scale, limits: Limits, rows: Size) {
  (top, bottom) = (axis_label(scale.high), axis_label(scale.low))
  margin = max(top.size, bottom.size) + 1
  ui.canvas(height: :fixed(rows), (edit frame) => {
    frame.put(0, 0, top.pad_start(margin - 1), look.muted)
    frame.put(0, frame.rows - 1, bottom.pad_start(margin - 1), look.muted)
    for at, column in profile.columns(max(frame.columns - margin, 0)) {
      draw_column(edit frame, margin + at, column, scale, limits)
    }
  })
}

fn axis_label(height: F64) -> Text {
  // Adding zero turns -0 into 0.
  whole = height.round() + 0.0
  "{if whole > 0.0 { "+" } else { "" }}{whole.to_fixed(0)} m"
}

fn draw_column(edit frame: Frame, at: Int, column: Column, scale: Scale, limits: Limits) {
  rows = frame.rows
  for above in 0..rows {
    row = rows - 1 - above
    match column {
      :ground(height, slopes) => {
        filled = (scale.eighths(height, rows) - above * 8).clamp(0, 8)
        frame.put(at, row, blocks[filled], ground_style(slopes, limits))
      }
      :shaft(from, to) => if above * 8 < scale.eighths(max(from, to), rows) {
        is_ridden = (above + 1) * 8 >= scale.eighths(min(from, to), rows)
        arrow = if to < from { "↓" } else { "↑" }
        frame.put(at, row, if is_ridden { arrow } else { "│" }, look.elevator)
      }
    }
  }
}

fn ground_style(slopes: [Change], limits: Limits) -> Style {
  Style { color: if slopes.any(slope => is_near_limit(slope, limits)) { :yellow } else { :green } }
}

// Whether a slope is more than four fifths of her limit.
fn is_near_limit(slope: Change, limits: Limits) -> Bool {
  claim result == (slope * 5 > limits.slope_up * 4 or slope * -5 > limits.slope_down * 4)

  limit = if slope > 0 { limits.slope_up } else { limits.slope_down }
  slope.abs() * 5 > limit * 4
}

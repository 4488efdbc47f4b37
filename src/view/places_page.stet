// The page that lists the places she can visit.
import extra/term_ui as ui
import extra/tui { Run }
import ../city { Place }
import ../guide { Guide }
import ../outing { Outing }
import ./long_names
import ./look

type Column = name | kind | there | back | flag | short_flag

table heading(column: Column) -> ui.TableColumn {
  :name       => ui.TableColumn { title: "Place" }
  :kind       => ui.TableColumn { title: "Kind", width: :fixed(8) }
  :there      => ui.TableColumn { title: "There", width: :fixed(8), align: :right }
  :back       => ui.TableColumn { title: "Back", width: :fixed(8), align: :right }
  :flag       => ui.TableColumn { title: "", width: :fixed(17) }
  :short_flag => ui.TableColumn { title: "", width: :fixed(7) }
}

// This is the width inside the panel, on a screen of 40 columns.
const inner_width_for_distance = 36

// With large type there are few columns, and the name and the flag matter most.
fn columns_for(width: Size) -> List<Column> {
  if look.is_wide(width) { return [:name, :kind, :there, :back, :flag] }
  if width >= inner_width_for_distance {
    [:name, :there, :short_flag]
  } else {
    [:name, :short_flag]
  }
}

pub fn show(edit outing: Outing) {
  title = "{look.places(outing.guide.listed.size)} you can get to and back from"
  ui.panel(title, height: :fill, padding: (1, 0), () => {
    query = outing.guide.query
    is_entered =
      look.find_box(query, "a name, or cafe, shop or museum", typed => outing.narrow(typed))
    ui.separator()
    ui.with_size((width, height) => {
      ui.with_size((_, rows) => place_table(edit outing, width, rows))
      look.notes(height, () => ui.text(left_out(outing.guide), style: look.muted))
    })

    if is_entered { outing.open_selected() }
  })

  look.key_line([("↑↓", "choose"), ("Enter", "routes"), ("Esc", "clear")])
}

fn place_table(edit outing: Outing, width: Size, rows: Size) {
  columns = columns_for(width)

  // The selected name may take all the rows under the titles. In a narrow column it would crowd out
  // the other places, so there she opens the place to read it.
  selected_rows = if look.is_wide(width) { max(rows - 1, 1) } else { 1 }
  outing.selected = ui.table_list(
    "places",
    columns.map(column => heading(column)),
    outing.guide.listed.size,
    outing.selected,
    takes_focus: false,
    (row, column) => {
      name_rows = if row == outing.selected { selected_rows } else { 1 }
      cell(outing.guide, outing.guide.listed[row], columns[column], name_rows)
    },
  )
}

fn cell(guide: Guide, place: Size, column: Column, name_rows: Size) {
  Place { name, kind, junction } = guide.place(place)
  match column {
    :name => long_names.wrap_if_cut([Run { text: name }], name_rows, () => ui.label(name))
    :kind => ui.label(kind)
    :there => ui.label(look.meters(guide.planner.length(junction, :away)), align: :right)
    :back => ui.label(look.meters(guide.planner.length(junction, :toward)), align: :right)
    :flag => if guide.is_flagged(place) { ui.label(" ! elevator risk", style: look.warning) }
    :short_flag => if guide.is_flagged(place) { ui.label("! risk", style: look.warning) }
  }
}

// Says why a place that she's looking for isn't there.
fn left_out(guide: Guide) -> Text {
  if guide.matches.is_empty() { return "No place matches." }
  no_way_back = guide.matches.count(place => guide.reach(place) == :no_way_back)
  no_way_there = guide.matches.count(place => guide.reach(place) == :no_way_there)
  var reasons = List<Text>()
  if no_way_back > 0 { reasons.push("{no_way_back.with_commas()} with no way back") }
  if no_way_there > 0 {
    reasons.push("{no_way_there.with_commas()} with no way there")
  }

  if reasons.is_empty() { "None left out." } else { "Left out: {reasons.join(", ")}." }
}

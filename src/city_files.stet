// Builds a city from the text of its three files, which README.md describes.
import text_search
import ./city { City, Leg, Place }
import ./loose_names { loose_name }
import ./shafts { Shafts }
import ./sheets { Sheet }
import ./sidewalks { Row, Sidewalks, unnamed }
import ./ways { Ride, Sidewalk, Surface }

// The city so far. All that the three files share is the names of its junctions.
type Draft { city: City = City.new(), junctions: Map<Text, Size> = Map() }

// `elevators` is none for a city that has no such file.
pub fn parse(segments: Str, elevators: Str?, places: Str) -> City {
  var draft = Draft {}
  read_segments(edit draft, segments)
  if elevators is some(text) { read_elevators(edit draft, text) }
  read_places(edit draft, places)
  draft.city
}

// Returns the junction's number, and adds it if it's new.
fn Draft.junction(edit self, name: Str) -> Size {
  if @junctions.get(name) is some(known) { return known }
  added = @city.add_junction(name)
  @junctions[name] = added
  added
}

fn read_segments(edit draft: Draft, text: Str) {
  columns = [
    "name", "from", "to", "length_m", "slope_percent", "surface", "curb_up_cm", "curb_down_cm",
  ]
  var sheet = Sheet.new("segments.csv", text, columns)
  var sidewalks = Sidewalks.new()
  while sheet.next() {
    sidewalk = Sidewalk {
      length: sheet.length("length_m"),
      slope: sheet.change("slope_percent"),
      surface: surface_in(sheet),
      curb_up: sheet.amount("curb_up_cm"),
      curb_down: sheet.amount("curb_down_cm"),
    }

    name = sheet.optional_text("name") else unnamed
    (from, to) = (draft.junction(sheet.text("from")), draft.junction(sheet.text("to")))
    row = Row { line: sheet.line(), name, from, to, sidewalk }
    sidewalks.add_row(edit draft.city, row) catch e {
      fail sheet.mistake(
        "this sidewalk is also on line {e.first_line}, and {e.column} differs when they're read in "
          + "the same direction. Correct one row, or give each a name of its own if they're two "
          + "sidewalks"
      )
    }
  }

  if draft.city.legs.is_empty() { fail sheet.mistake("there are no segments") }
}

fn surface_in(sheet: Sheet) -> Surface? {
  name = try sheet.optional_text("surface")
  if Surface.from_name(text_search.fold(name)) is some(surface) { return surface }
  known = Surface.all.map(surface => surface.name).join(", ")
  fail sheet.mistake("surface should be one of {known}, not \"{name}\"")
}

fn read_elevators(edit draft: Draft, text: Str) {
  var sheet = Sheet.new("elevators.csv", text, ["name", "from", "to", "rise_m"])
  var shafts = Shafts.new()
  var numbers = Map<Text, Size>()  // each elevator's number, by its loose name
  while sheet.next() {
    name = sheet.text("name")
    rise = sheet.change("rise_m") else fail sheet.blank("rise_m")
    elevator = numbers.get_or_insert_by(loose_name(name), () => draft.city.add_elevator(name))
    (from, to) = (sheet.text("from"), sheet.text("to"))
    shafts.add_row(from, to, Ride { elevator, rise }) catch e {
      implied = e.implied.text().without_trailing_zeros()
      fail sheet.mistake(
        "rise_m disagrees with the heights known so far for {draft.city.elevators[elevator]}, "
          + "which give a rise of {implied} from \"{from}\" to \"{to}\""
      )
    }
  }

  add_rides(edit draft, shafts)
}

// Ties between routes go by the numbers of junctions and legs. So both are added in the order of
// the stops' names, which is the same however the rows were written.
fn add_rides(edit draft: Draft, shafts: Shafts) {
  for name in shafts.junctions().sorted() { _ = draft.junction(name) }
  var hops = shafts.hops()
  hops.sort_by(hop => (hop.from[..], hop.to[..], hop.ride.rise, hop.ride.elevator))
  for hop in hops {
    (from, to) = (draft.junction(hop.from), draft.junction(hop.to))
    draft.city.link(from, to, Leg {
      name: draft.city.elevators[hop.ride.elevator],
      way: :ride(hop.ride),
    })
  }
}

fn read_places(edit draft: Draft, text: Str) {
  var sheet = Sheet.new("places.csv", text, ["name", "kind", "junction"])
  while sheet.next() {
    at = sheet.text("junction")
    junction =
      draft.junctions.get(at) else fail sheet.mistake("no segment or elevator touches \"{at}\"")
    draft.city.add_place(Place { name: sheet.text("name"), kind: sheet.text("kind"), junction })
  }
}

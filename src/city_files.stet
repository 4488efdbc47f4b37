// Builds a city from the text of its three files, which README.md describes.
import text_search
import unicode
import ./city { City, Leg, Place }
import ./sheets { Sheet }
import ./ways { Ride, Sidewalk, Surface }

type Builder {
  city: City = City.new(),
  junctions: Map<Text, Size> = Map(),
  elevators: Map<Text, Size> = Map(),
}

// `elevators` is none for a city that has no such file.
pub fn parse(segments: Str, elevators: Str?, places: Str) -> City {
  var builder = Builder {}
  builder.add_segments(segments)
  if elevators is some(text) { builder.add_elevators(text) }
  builder.add_places(places)
  builder.city
}

fn Builder.junction(edit self, name: Str) -> Size {
  if @junctions.get(name) is some(known) { return known }
  added = @city.add_junction(name)
  @junctions[name] = added
  added
}

// An elevator with several stops has several rows. If a stray capital, accent or space made it two
// elevators, each would seem to be a spare for the other, so names are compared loosely.
fn elevator_key(name: Str) -> Text {
  visible = unicode.split_where(name, letter => unicode.is_default_ignorable(letter)).join("")
  unicode.words(text_search.fold(unicode.name_key(visible))).join(" ")
}

fn Builder.elevator(edit self, name: Str) -> Size {
  key = elevator_key(name)
  if @elevators.get(key) is some(known) { return known }
  added = @city.add_elevator(name)
  @elevators[key] = added
  added
}

fn Builder.link(edit self, sheet: Sheet, leg: Leg) {
  from = @junction(sheet.text("from"))
  to = @junction(sheet.text("to"))
  @city.link(from, to, leg)
}

fn Builder.add_segments(edit self, text: Str) {
  columns = [
    "name", "from", "to", "length_m", "slope_percent", "surface", "curb_up_cm", "curb_down_cm",
  ]
  var sheet = Sheet.new("segments.csv", text, columns)
  while sheet.next() {
    sidewalk = Sidewalk {
      length: sheet.length("length_m"),
      slope: sheet.change("slope_percent"),
      surface: surface_in(sheet),
      curb_up: sheet.amount("curb_up_cm"),
      curb_down: sheet.amount("curb_down_cm"),
    }

    name = sheet.optional_text("name") else "Unnamed sidewalk"
    @link(sheet, Leg { name, way: :sidewalk(sidewalk) })
  }

  if @city.legs.is_empty() { fail sheet.mistake("there are no segments") }
}

fn surface_in(sheet: Sheet) -> Surface? {
  name = try sheet.optional_text("surface")
  if Surface.from_name(text_search.fold(name)) is some(surface) { return surface }
  known = Surface.all.map(surface => surface.name).join(", ")
  fail sheet.mistake("surface should be one of {known}, not \"{name}\"")
}

fn Builder.add_elevators(edit self, text: Str) {
  var sheet = Sheet.new("elevators.csv", text, ["name", "from", "to", "rise_m"])
  while sheet.next() {
    name = sheet.text("name")
    rise = sheet.change("rise_m") else fail sheet.blank("rise_m")
    elevator = @elevator(name)
    @link(sheet, Leg { name: @city.elevators[elevator], way: :ride(Ride { elevator, rise }) })
  }
}

fn Builder.add_places(edit self, text: Str) {
  var sheet = Sheet.new("places.csv", text, ["name", "kind", "junction"])
  while sheet.next() {
    at = sheet.text("junction")
    junction = @junctions.get(at) else fail sheet.mistake("no segment or elevator touches \"{at}\"")
    @city.add_place(Place { name: sheet.text("name"), kind: sheet.text("kind"), junction })
  }
}

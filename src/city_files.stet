// Builds a city from the text of its three files, which README.md describes.
import text_search
import ./city { City, Leg, Place }
import ./loose_names { loose_name }
import ./shafts { Shafts }
import ./sheets { Sheet }
import ./sidewalks { Row, Sidewalks, unnamed }
import ./ways { Ride, Sidewalk, Surface }

type Builder {
  city: City = City.new(),
  junctions: Map<Text, Size> = Map(),
  elevators: Map<Text, Size> = Map(),
}

// `elevators` is none for a city that has no such file.
pub fn parse(segments: Str, elevators: Str?, places: Str) -> City {
  var builder = Builder {}
  builder.add_segments(segments)
  if elevators is some(text) { builder.add_elevators(text) }
  builder.add_places(places)
  builder.city
}

fn Builder.junction(edit self, name: Str) -> Size {
  if @junctions.get(name) is some(known) { return known }
  added = @city.add_junction(name)
  @junctions[name] = added
  added
}

fn Builder.elevator(edit self, name: Str) -> Size {
  key = loose_name(name)
  if @elevators.get(key) is some(known) { return known }
  added = @city.add_elevator(name)
  @elevators[key] = added
  added
}

fn Builder.add_segments(edit self, text: Str) {
  columns = [
    "name", "from", "to", "length_m", "slope_percent", "surface", "curb_up_cm", "curb_down_cm",
  ]
  var sheet = Sheet.new("segments.csv", text, columns)
  var sidewalks = Sidewalks.new()
  while sheet.next() {
    sidewalk = Sidewalk {
      length: sheet.length("length_m"),
      slope: sheet.change("slope_percent"),
      surface: surface_in(sheet),
      curb_up: sheet.amount("curb_up_cm"),
      curb_down: sheet.amount("curb_down_cm"),
    }

    name = sheet.optional_text("name") else unnamed
    (from, to) = (@junction(sheet.text("from")), @junction(sheet.text("to")))
    sidewalks.add_row(edit @city, Row { line: sheet.line(), name, from, to, sidewalk }) catch e {
      fail sheet.mistake(
        "this sidewalk is also on line {e.first_line}, and {e.column} differs when they're read in "
          + "the same direction. Correct one row, or give each a name of its own if they're two "
          + "sidewalks"
      )
    }
  }

  if @city.legs.is_empty() { fail sheet.mistake("there are no segments") }
}

fn surface_in(sheet: Sheet) -> Surface? {
  name = try sheet.optional_text("surface")
  if Surface.from_name(text_search.fold(name)) is some(surface) { return surface }
  known = Surface.all.map(surface => surface.name).join(", ")
  fail sheet.mistake("surface should be one of {known}, not \"{name}\"")
}

fn Builder.add_elevators(edit self, text: Str) {
  var sheet = Sheet.new("elevators.csv", text, ["name", "from", "to", "rise_m"])
  var stops = Shafts.new()
  while sheet.next() {
    name = sheet.text("name")
    rise = sheet.change("rise_m") else fail sheet.blank("rise_m")
    elevator = @elevator(name)
    (from, to) = (sheet.text("from"), sheet.text("to"))
    stops.add_row(from, to, Ride { elevator, rise }) catch e {
      implied = e.implied.text().without_trailing_zeros()
      fail sheet.mistake(
        "rise_m disagrees with the heights known so far for {@city.elevators[elevator]}, which "
          + "give a rise of {implied} from \"{from}\" to \"{to}\""
      )
    }
  }

  @add_rides(stops)
}

// Ties between routes go by the numbers of junctions and legs. So both are added in the order of
// the stops' names, which is the same however the rows were written.
fn Builder.add_rides(edit self, stops: Shafts) {
  for name in stops.junctions().sorted() { _ = @junction(name) }
  var hops = stops.hops()
  hops.sort_by(hop => (hop.from[..], hop.to[..], hop.ride.rise, hop.ride.elevator))
  for hop in hops {
    (from, to) = (@junction(hop.from), @junction(hop.to))
    @city.link(from, to, Leg { name: @city.elevators[hop.ride.elevator], way: :ride(hop.ride) })
  }
}

fn Builder.add_places(edit self, text: Str) {
  var sheet = Sheet.new("places.csv", text, ["name", "kind", "junction"])
  while sheet.next() {
    at = sheet.text("junction")
    junction = @junctions.get(at) else fail sheet.mistake("no segment or elevator touches \"{at}\"")
    @city.add_place(Place { name: sheet.text("name"), kind: sheet.text("kind"), junction })
  }
}

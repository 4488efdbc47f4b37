// Builds a city from the text of its three files, which README.md describes.
import text_search
import unicode
import ./city { City, Leg, Place }
import ./shafts { Shafts }
import ./sheets { Sheet }
import ./ways { Ride, Sidewalk, Surface }

type Builder {
  city: City = City.new(),
  junctions: Map<Text, Size> = Map(),
  elevators: Map<Text, Size> = Map(),
  // The first sidewalk between each two junctions, and then any others, by their loose names.
  // Working those out for every row would double the time that a large city takes to load.
  sidewalks: Map<Ends, Listing> = Map(),
  other_sidewalks: Map<(Ends, Text), Listing> = Map(),
  loose_names: Map<Text, Text> = Map(),
}

// Two junctions, with the lower number first.
type Ends = (Size, Size)

// The line of a sidewalk's first row, and the first of the two legs that it became.
type Listing { line: Size, leg: Size }

const unnamed = "Unnamed sidewalk"

// `elevators` is none for a city that has no such file.
pub fn parse(segments: Str, elevators: Str?, places: Str) -> City {
  var builder = Builder {}
  builder.add_segments(segments)
  if elevators is some(text) { builder.add_elevators(text) }
  builder.add_places(places)
  builder.city
}

fn Builder.junction(edit self, name: Str) -> Size {
  if @junctions.get(name) is some(known) { return known }
  added = @city.add_junction(name)
  @junctions[name] = added
  added
}

// Names are compared loosely. If a stray capital, accent or space made one elevator two, each would
// seem to be a spare for the other. If it made one sidewalk two, she'd be given the easier.
fn loose_name(name: Str) -> Text {
  visible = unicode.split_where(name, letter => unicode.is_default_ignorable(letter)).join("")
  unicode.words(text_search.fold(unicode.name_key(visible))).join("")
}

fn Builder.elevator(edit self, name: Str) -> Size {
  key = loose_name(name)
  if @elevators.get(key) is some(known) { return known }
  added = @city.add_elevator(name)
  @elevators[key] = added
  added
}

fn Builder.add_segments(edit self, text: Str) {
  columns = [
    "name", "from", "to", "length_m", "slope_percent", "surface", "curb_up_cm", "curb_down_cm",
  ]
  var sheet = Sheet.new("segments.csv", text, columns)
  while sheet.next() {
    sidewalk = Sidewalk {
      length: sheet.length("length_m"),
      slope: sheet.change("slope_percent"),
      surface: surface_in(sheet),
      curb_up: sheet.amount("curb_up_cm"),
      curb_down: sheet.amount("curb_down_cm"),
    }

    name = sheet.optional_text("name") else unnamed
    (from, to) = (@junction(sheet.text("from")), @junction(sheet.text("to")))
    row = Listing { line: sheet.line(), leg: @city.legs.size }
    first = @first_listing(name, (min(from, to), max(from, to)), row)
    if first == row {
      @city.link(from, to, Leg { name, way: :sidewalk(sidewalk) })
    } else if @disagreement(first, from, sidewalk) is some(column) {
      fail sheet.mistake(
        "this sidewalk is also on line {first.line}, and {column} differs when they're read in the "
          + "same direction. Correct one row, or give each a name of its own if they're two "
          + "sidewalks"
      )
    }
  }

  if @city.legs.is_empty() { fail sheet.mistake("there are no segments") }
}

// Returns `row` itself, and remembers it, if no earlier row has this sidewalk.
fn Builder.first_listing(edit self, name: Str, ends: Ends, row: Listing) -> Listing {
  first = @sidewalks.get_or_insert(ends, row)
  if first == row { return row }
  key = @sidewalk_key(name)
  if key == @sidewalk_key(@city.legs[first.leg].name) { return first }
  @other_sidewalks.get_or_insert((ends, key), row)
}

// A name with nothing visible in it counts as an empty one.
fn Builder.sidewalk_key(edit self, name: Str) -> Text {
  key = @loose_names.get_or_insert_by(name, () => loose_name(name))
  if key.is_empty() { loose_name(unnamed) } else { key }
}

// Returns a column in which a row that leaves `from` differs from its sidewalk's first row.
fn Builder.disagreement(self, first: Listing, from: Size, sidewalk: Sidewalk) -> Str? {
  // If the sidewalk ends where it begins, both of its legs leave from there, and either will do.
  ways = [first.leg, first.leg + 1]
    .filter(leg => @city.network.edges[leg].from == from)
    .map(leg => @city.legs[leg].way)
  if ways.has(:sidewalk(sidewalk)) { return none }
  [:sidewalk(listed), ..] = ways else panic("a sidewalk has a leg that leaves each of its ends")
  differing_column(listed, sidewalk)
}

fn differing_column(one: Sidewalk, other: Sidewalk) -> Str? {
  // A figure that's added to a Sidewalk has to be added here too.
  claim (result is none) == (one == other)

  if one.length != other.length { return "length_m" }
  if one.slope != other.slope { return "slope_percent" }
  if one.surface != other.surface { return "surface" }
  if one.curb_up != other.curb_up { return "curb_up_cm" }
  if one.curb_down != other.curb_down { return "curb_down_cm" }
  none
}

fn surface_in(sheet: Sheet) -> Surface? {
  name = try sheet.optional_text("surface")
  if Surface.from_name(text_search.fold(name)) is some(surface) { return surface }
  known = Surface.all.map(surface => surface.name).join(", ")
  fail sheet.mistake("surface should be one of {known}, not \"{name}\"")
}

fn Builder.add_elevators(edit self, text: Str) {
  var sheet = Sheet.new("elevators.csv", text, ["name", "from", "to", "rise_m"])
  var stops = Shafts.new()
  while sheet.next() {
    name = sheet.text("name")
    rise = sheet.change("rise_m") else fail sheet.blank("rise_m")
    elevator = @elevator(name)
    (from, to) = (sheet.text("from"), sheet.text("to"))
    stops.add_row(from, to, Ride { elevator, rise }) catch e {
      implied = e.implied.text().without_trailing_zeros()
      fail sheet.mistake(
        "rise_m disagrees with the heights known so far for {@city.elevators[elevator]}, which "
          + "give a rise of {implied} from \"{from}\" to \"{to}\""
      )
    }
  }

  @add_rides(stops)
}

// Ties between routes go by the numbers of junctions and legs. So both are added in the order of
// the stops' names, which is the same however the rows were written.
fn Builder.add_rides(edit self, stops: Shafts) {
  for name in stops.junctions().sorted() { _ = @junction(name) }
  var hops = stops.hops()
  hops.sort_by(hop => (hop.from[..], hop.to[..], hop.ride.rise, hop.ride.elevator))
  for hop in hops {
    (from, to) = (@junction(hop.from), @junction(hop.to))
    @city.link(from, to, Leg { name: @city.elevators[hop.ride.elevator], way: :ride(hop.ride) })
  }
}

fn Builder.add_places(edit self, text: Str) {
  var sheet = Sheet.new("places.csv", text, ["name", "kind", "junction"])
  while sheet.next() {
    at = sheet.text("junction")
    junction = @junctions.get(at) else fail sheet.mistake("no segment or elevator touches \"{at}\"")
    @city.add_place(Place { name: sheet.text("name"), kind: sheet.text("kind"), junction })
  }
}

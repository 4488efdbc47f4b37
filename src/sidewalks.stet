// Adds each sidewalk to a city once, however many rows list it, and catches rows that disagree.
import ./city { City, Leg, opposite }
import ./loose_names { loose_name }
import ./ways { Sidewalk }

pub const unnamed = "Unnamed sidewalk"

// `from` and `to` are the city's numbers for the row's junctions.
pub data Row { line: Size, name: Text, from: Size, to: Size, sidewalk: Sidewalk }

// Two junctions, with the lower number first.
type Ends = (Size, Size)

// The line of a sidewalk's first row, and the leg that goes in that row's direction.
type Listing { line: Size, leg: Size }

pub type Sidewalks {
  // The first sidewalk between each two junctions, and then any others, by their loose names.
  // Working those out for every row would double the time that a large city takes to load.
  firsts: Map<Ends, Listing> = Map(),
  others: Map<(Ends, Text), Listing> = Map(),
  // The loose form of each name that has needed one.
  loose_names: Map<Text, Text> = Map(),
}

// `first_line` is that of the sidewalk's first row, which has another value in that column.
pub data Contradiction { first_line: Size, column: Text }

pub fn Sidewalks.new() -> Sidewalks { Sidewalks {} }

// Adds the row's sidewalk to the city, unless an earlier row has. This fails with a Contradiction
// if the two disagree.
pub fn Sidewalks.add_row(edit self, edit city: City, take row: Row) {
  if @find_or_list(city, row) is some(earlier) { return check_agreement(city, earlier, row) }
  city.link(row.from, row.to, Leg { name: take row.name, way: :sidewalk(row.sidewalk) })
}

// Returns the sidewalk's earlier listing, if it has one. Otherwise it's listed as the next leg that
// the city gets.
fn Sidewalks.find_or_list(edit self, city: City, row: Row) -> Listing? {
  ends = (min(row.from, row.to), max(row.from, row.to))
  listing = Listing { line: row.line, leg: city.legs.size }
  first = @firsts.get(ends) else {
    @firsts[ends] = listing
    return none
  }

  key = @key_of(row.name)
  if key == @key_of(city.legs[first.leg].name) { return first }
  if @others.get((ends, key)) is some(other) { return other }
  @others[(ends, key)] = listing
  none
}

// A name with nothing visible in it counts as an empty one.
fn Sidewalks.key_of(edit self, name: Str) -> Text {
  key = @loose_names.get_or_insert_by(name, () => loose_name(name))
  if key.is_empty() { loose_name(unnamed) } else { key }
}

// Compares the row with its sidewalk's leg in the same direction.
fn check_agreement(city: City, earlier: Listing, row: Row) {
  // If the sidewalk ends where it begins, both of its legs leave from there, and either will do.
  ways = [earlier.leg, opposite(earlier.leg)]
    .filter(leg => city.network.edges[leg].from == row.from)
    .map(leg => city.legs[leg].way)
  if ways.has(:sidewalk(row.sidewalk)) { return }
  [:sidewalk(listed), ..] = ways else panic("a sidewalk has a leg that leaves each of its ends")
  if differing_column(listed, row.sidewalk) is some(column) {
    fail Contradiction { first_line: earlier.line, column }
  }
}

fn differing_column(one: Sidewalk, other: Sidewalk) -> Str? {
  // A figure that's added to a Sidewalk has to be added here too.
  claim (result is none) == (one == other)

  if one.length != other.length { return "length_m" }
  if one.slope != other.slope { return "slope_percent" }
  if one.surface != other.surface { return "surface" }
  if one.curb_up != other.curb_up { return "curb_up_cm" }
  if one.curb_down != other.curb_down { return "curb_down_cm" }
  none
}

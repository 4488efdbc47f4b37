// A route's height profile. Heights are in meters, and come from adding up slopes and rides.
import ./city { Leg }
import ./ways { Change, Way }

// One column of a drawing. Its slopes include those of nearby sidewalks that are too short to have
// a column, so that a steep ramp can't hide.
pub type Column = ground(height: F64, slopes: List<Change>) | shaft(from: F64, to: F64)

// `heights` has the height before each way, and after the last. A ride's first leg stands for all
// of it, however many stops she passes.
pub type Profile { ways: List<Way>, heights: List<F64> }
  claim @heights.size == @ways.size + 1

// The route's first junction is at height 0.
pub fn Profile.leaving(route: [Leg]) -> Profile {
  var ways = List<Way>(), heights: List<F64> = [0.0]
  for leg in route {
    height = heights[ways.size] + rise(leg.way)
    if ways.last() is some(:ride(ride)) and leg.way.rides(ride.elevator) {
      heights[ways.size] = height
    } else {
      ways.push(leg.way)
      heights.push(height)
    }
  }

  Profile { ways, heights }
}

// The route's last junction is at height 0, so that a way back lines up with the way there.
pub fn Profile.returning(route: [Leg]) -> Profile {
  Profile { ways, heights } = Profile.leaving(route)
  Profile { heights: heights.map(height => height - heights[ways.size]), ways }
}

fn to_float(tenths: ways.Tenths) -> F64 { F64(tenths.units) / 10.0 }

fn rise(way: Way) -> F64 {
  match way {
    :ride(ride) => to_float(ride.rise)
    :sidewalk(sidewalk) => to_float(sidewalk.length) * to_float(slope_of(sidewalk)) / 100.0
  }
}

fn slope_of(sidewalk: ways.Sidewalk) -> Change {
  sidewalk.slope else panic("a route has no sidewalk with an unrecorded slope")
}

pub fn Profile.lowest(self) -> F64 { @heights.min() else panic("there's a first height") }

pub fn Profile.highest(self) -> F64 { @heights.max() else panic("there's a first height") }

// A ride covers no ground, but gets a column to itself so that it shows. Positions are whole
// numbers, since a float's rounding can leave a ride between two columns.
pub fn Profile.columns(self, width: Size) -> List<Column> {
  rides = @ways.count(way => way is :ride(_))
  ground_columns = max(width - rides, 1)
  ride_span = max(@ways.sum(way => span(way, 1, 0)), 1)
  total = @ways.sum(way => span(way, ground_columns, ride_span))
  if total == 0 { return [] }

  var columns = List<Column>(), unshown = List<Change>(), begin = 0
  for at, way in @ways {
    (from, to) = (@heights[at], @heights[at + 1])
    end = begin + span(way, ground_columns, ride_span)

    // A column shows the way that's under its middle.
    end_column = end.mul_div(width, total, :half_down) else panic("that's at most the width")
    if columns.size == end_column and way is :sidewalk(short) { unshown.push(slope_of(short)) }
    while columns.size < end_column {
      middle = (F64(columns.size) + 0.5) * F64(total) / F64(width)
      share = (middle - F64(begin)) / F64(end - begin)
      columns.push(match way {
        :ride(_) => :shaft(from, to)
        :sidewalk(sidewalk) =>
          :ground(from + (to - from) * share, replace(edit unshown, []) + [slope_of(sidewalk)])
      })
    }

    begin = end
  }

  if edit columns.last_where(column => column is :ground(_, _)) is some(:ground(_, slopes)) {
    slopes.append(unshown)
  }

  columns
}

// The ground is stretched so that each of its columns spans as much as a ride does.
fn span(way: Way, ground_columns: Int, ride_span: Int) -> Int {
  if way is :sidewalk(sidewalk) { sidewalk.length.units * ground_columns } else { ride_span }
}

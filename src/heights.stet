// A route's height profile. Heights are in meters, and come from adding up slopes and rides.
import ./city { Leg }
import ./ways { Change, Way }

// One column of a drawing.
pub type Column = ground(height: F64, slope: Change) | shaft(from: F64, to: F64)

// `heights` has the height before each way, and after the last.
pub type Profile { ways: List<Way>, heights: List<F64> }
  claim @heights.size == @ways.size + 1

// The route's first junction is at height 0.
pub fn Profile.leaving(route: [Leg]) -> Profile {
  ways = route.map(leg => leg.way)
  var heights: List<F64> = [0.0]
  for at, way in ways { heights.push(heights[at] + rise(way)) }
  Profile { ways, heights }
}

// The route's last junction is at height 0, so that a way back lines up with the way there.
pub fn Profile.returning(route: [Leg]) -> Profile {
  Profile { ways, heights } = Profile.leaving(route)
  Profile { heights: heights.map(height => height - heights[ways.size]), ways }
}

fn to_float(tenths: ways.Tenths) -> F64 { F64(tenths.units) / 10.0 }

fn rise(way: Way) -> F64 {
  match way {
    :ride(ride) => to_float(ride.rise)
    :sidewalk(sidewalk) => to_float(sidewalk.length) * to_float(slope_of(sidewalk)) / 100.0
  }
}

fn slope_of(sidewalk: ways.Sidewalk) -> Change {
  sidewalk.slope else panic("a route has no sidewalk with an unrecorded slope")
}

pub fn Profile.lowest(self) -> F64 { @heights.min() else panic("there's a first height") }

pub fn Profile.highest(self) -> F64 { @heights.max() else panic("there's a first height") }

// A ride covers no ground, but gets a column to itself so that it shows.
pub fn Profile.columns(self, width: Size) -> List<Column> {
  rides = @ways.count(way => way is :ride(_))
  ground = @ways.sum(way => span(way, 0.0))
  ride_span = if ground > 0.0 { ground / F64(max(width - rides, 1)) } else { 1.0 }
  column_span = (ground + F64(rides) * ride_span) / F64(max(width, 1))
  var columns = List<Column>(), begin = 0.0
  for at, way in @ways {
    (from, to) = (@heights[at], @heights[at + 1])
    end = begin + span(way, ride_span)

    // A column shows the way that's under its middle.
    while columns.size < width {
      middle = (F64(columns.size) + 0.5) * column_span
      if middle >= end { break }
      columns.push(match way {
        :ride(_) => :shaft(from, to)
        :sidewalk(sidewalk) =>
          :ground(from + (to - from) * (middle - begin) / (end - begin), slope_of(sidewalk))
      })
    }

    begin = end
  }

  columns
}

fn span(way: Way, ride_span: F64) -> F64 {
  if way is :sidewalk(sidewalk) { to_float(sidewalk.length) } else { ride_span }
}

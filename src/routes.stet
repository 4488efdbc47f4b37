// The shortest routes between one start and every junction, in both directions.
import graph
import ./city { City }
import ./network { Direction }
import ./ways { Tenths }

pub type Routes {
  // The graph library only sees the open legs. This has the city's number for each.
  legs: List<Size>,
  away: graph.ShortestPaths,
  toward: graph.ShortestPaths,
}

pub fn Routes.new(city: City, open: [Bool], start: Size) -> Routes {
  var legs = List<Size>()
  for id, is_open in open {
    if is_open { legs.push(id) }
  }

  ends = legs.map(id => (Int(city.network.edges[id].from), Int(city.network.edges[id].to)))
  costs = legs.map(id => u32(city.legs[id].way.length().units))
  streets = graph.Network.from_edges(city.junctions.size, ends)
    else panic("a city that fits in memory has fewer than 2^30 legs")
  Routes {
    legs,
    // allow(slow-guard): the loop is over the starts, and there's only one.
    away: streets.shortest_paths([start], costs),
    toward: streets.reversed().shortest_paths([start], costs),
  }
}

// In meters, or none if there's no route.
pub fn Routes.length(self, junction: Size, direction: Direction) -> Tenths? {
  paths = if direction == :away { @away } else { @toward }
  Tenths.units(try paths.cost(junction))
}

// Returns the legs in the order that she travels them.
pub fn Routes.route(self, junction: Size, direction: Direction) -> List<Size>? {
  paths = if direction == :away { @away } else { @toward }
  var route = (try paths.path(junction)).edges.map(edge => @legs[edge])
  if direction == :toward { route.reverse() }
  route
}

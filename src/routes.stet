// The shortest routes between one start and every junction, in both directions.
import graph
import ./city { City }
import ./network { Direction }
import ./pricing { Cost, Search, Toll }
import ./ways { Tenths }

pub type Routes { away: Tree, toward: Tree }

// The graph library only sees the open legs. `legs` has the city's number for each.
type Tree { legs: Frozen<List<Size>>, paths: graph.ShortestPaths }

pub fn Routes.new(city: City, open: [Bool], start: Size) -> Routes {
  open_legs = OpenLegs.new(city, open)
  Routes { away: open_legs.tree(start, :away), toward: open_legs.tree(start, :toward) }
}

// Routes that have the least price in their direction, and are as short as those can be.
pub fn Routes.cheapest(
  city: City,
  open: [Bool],
  tolls: [Toll],
  start: Size,
  climbing_limit: Cost,
) -> Routes {
  Routes {
    away: cheapest_tree(city, open, tolls, Search {
      root: start,
      direction: :away,
      budget: climbing_limit,
    }),
    toward: cheapest_tree(city, open, tolls, Search {
      root: start,
      direction: :toward,
      budget: climbing_limit,
    }),
  }
}

fn cheapest_tree(city: City, open: [Bool], tolls: [Toll], search: Search) -> Tree {
  prices = search.prices(city.network, open, tolls)
  best = search.best_edges(city.network, open, tolls, prices)
  OpenLegs.new(city, best).tree(search.root, search.direction)
}

// The open legs, in the form that the graph library searches.
type OpenLegs { legs: Frozen<List<Size>>, lengths: List<u32>, network: graph.Network }

fn OpenLegs.new(city: City, open: [Bool]) -> OpenLegs {
  var legs = List<Size>()
  for id, is_open in open {
    if is_open { legs.push(id) }
  }

  ends = legs.map(id => (Int(city.network.edges[id].from), Int(city.network.edges[id].to)))
  OpenLegs {
    lengths: legs.map(id => u32(city.legs[id].way.length().units)),
    network: graph.Network.from_edges(city.junctions.size, ends)
      else panic("a city that fits in memory has fewer than 2^30 legs"),
    legs: Frozen.of(legs),
  }
}

fn OpenLegs.tree(self, start: Size, direction: Direction) -> Tree {
  network = if direction == :away { @network } else { @network.reversed() }

  // allow(slow-guard): the loop is over the starts, and there's only one.
  paths = network.shortest_paths([start], @lengths)
  Tree { legs: @legs, paths }
}

fn Routes.tree(self, direction: Direction) -> read Tree {
  if direction == :away { @away } else { @toward }
}

// In meters, or none if there's no route.
pub fn Routes.length(self, junction: Size, direction: Direction) -> Tenths? {
  Tenths.units(try @tree(direction).paths.cost(junction))
}

// Returns the legs in the order that she travels them.
pub fn Routes.route(self, junction: Size, direction: Direction) -> List<Size>? {
  tree = @tree(direction)
  var route = (try tree.paths.path(junction)).edges.map(edge => tree.legs[edge])
  if direction == :toward { route.reverse() }
  route
}

// The toll of each junction's whole route, or none if it has no route. Routes share their legs near
// the start, and each leg is only added once.
pub fn Routes.tolls(self, tolls: [Toll], start: Size, direction: Direction) -> List<Toll?> {
  tree = @tree(direction)
  var totals: List<Toll?> = List.filled(tree.paths.node_count, none)
  totals[start] = Toll { cost: 0, need: 0 }
  var pending = List<(Size, Toll)>()
  for junction in 0..totals.size {
    var at: Size = junction
    while totals[at] is none and tree.paths.last_step(at) is some((nearer, edge)) {
      pending.push((at, tolls[tree.legs[edge]]))
      at = nearer
    }

    var total = totals[at] else continue
    while pending.pop() is some((farther, toll)) {
      total = if direction == :away { total.then(toll) } else { toll.then(total) }
      totals[farther] = total
    }
  }

  totals
}

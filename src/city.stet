// A city's junctions, the legs that join them, and its places.
import ./network { Edge, Network, is_path }
import ./ways { Way }

// A sidewalk segment or an elevator ride, in one direction.
pub data Leg { name: Text, way: Way }

pub data Place { name: Text, kind: Text, junction: Size }

// Junctions are the network's nodes and legs are its edges, under the same numbers.
pub type City {
  pub readonly network: Network = Network.new(),
  pub readonly junctions: List<Text> = [],
  pub readonly legs: List<Leg> = [],
  pub readonly elevators: List<Text> = [],
  pub readonly places: List<Place> = [],
}
  claim @junctions.size == @network.node_count() and @legs.size == @network.edges.size
  claim every place in @places { place.junction < @junctions.size }
  claim every leg in @legs {
    if leg.way is :ride(ride) { ride.elevator < @elevators.size }
  }

  claim @legs.size % 2 == 0
  claim every id in 0..@legs.size { goes_back_along(@network.edges, @legs, opposite(id), id) }

pub fn City.new() -> City { City {} }

// Returns the new junction's number.
pub fn City.add_junction(edit self, name: Str) -> Size {
  @network.add_node()
  @junctions.push(name)
  @junctions.size - 1
}

// Returns the new elevator's number. Its rides are added by `link`.
pub fn City.add_elevator(edit self, name: Str) -> Size {
  @elevators.push(name)
  @elevators.size - 1
}

// Adds a leg, and the leg that goes back along it.
pub fn City.link(edit self, from: Size, to: Size, leg: Leg) {
  require from < @junctions.size, to < @junctions.size
  require leg.way is not :ride(ride) or ride.elevator < @elevators.size

  claim @network.edges == (old @network).edges + [Edge { from, to }, Edge { from: to, to: from }]
  claim @legs == old @legs + [leg, Leg { ..leg, way: leg.way.reversed() }]

  @network.add_edge(Edge { from, to })
  @network.add_edge(Edge { from: to, to: from })
  @legs.push(leg)
  @legs.push(Leg { ..leg, way: leg.way.reversed() })
}

// The leg that goes back along this one. `link` numbers the two together.
pub fn opposite(leg: Size) -> Size {
  if leg % 2 == 0 { leg + 1 } else { leg - 1 }
}

// The same sidewalks and rides, from the route's end to its beginning.
pub fn City.backwards(self, route: [Size]) -> List<Size> {
  require every leg in route { leg < @legs.size }

  claim retraces(self, result, route)

  route.reversed().map(leg => opposite(leg))
}

pub spec fn retraces(city: City, back: [Size], there: [Size]) -> Bool {
  back.size == there.size and every at, leg in back {
    goes_back_along(city.network.edges, city.legs, leg, there[there.size - 1 - at])
  }
}

// Whether two legs are one sidewalk or ride, met from its two ends.
spec fn goes_back_along(edges: [Edge], legs: [Leg], back: Size, there: Size) -> Bool {
  max(back, there) < min(edges.size, legs.size)
    and back != there
    and back / 2 == there / 2
    and edges[back].from == edges[there].to
    and edges[back].to == edges[there].from
    and legs[back].name == legs[there].name
    and legs[back].way == legs[there].way.reversed()
}

pub proof fn retracing_leads_back(
  city: City,
  open: [Bool],
  there: [Size],
  back: [Size],
  from: Int,
  to: Int,
) {
  require is_path(city.network.edges, open, there, from, to), retraces(city, back, there)
  require every leg in back { leg < open.size and open[leg] }

  claim is_path(city.network.edges, open, back, to, from)
}

pub fn City.add_place(edit self, take place: Place) {
  require place.junction < @junctions.size

  @places.push(place)
}

// The numbers of the legs that are rides.
pub fn City.rides(self) -> List<Size> {
  claim every id in result { id < @legs.size }
  claim every id, leg in @legs { result.has(id) or leg.way is not :ride(_) }

  var rides = List<Size>()
  for id, leg in @legs {
    if leg.way is :ride(_) { rides.push(id) }
  }

  rides
}

// Takes the rides of the elevators `first..end` out of the open legs. `rides` has every leg that's
// a ride, which saves looking through all the sidewalks.
pub fn City.without_elevators(
  self,
  open: [Bool],
  rides: [Size],
  first: Size,
  end: Size,
) -> List<Bool> {
  require open.size == @legs.size
  proved require every id in rides { id < @legs.size }
  proved require every id, leg in @legs { rides.has(id) or leg.way is not :ride(_) }

  claim result.size == open.size
  claim every id, is_open in result {
    is_open == (open[id] and not (@legs[id].way is :ride(ride) and first <= ride.elevator < end))
  }

  var remaining = copy open
  for id in rides {
    if @legs[id].way is :ride(ride) and first <= ride.elevator < end { remaining[id] = false }
  }

  remaining
}

// Counts the segments that lack a figure. Each is two legs.
pub fn City.unrecorded_count(self) -> Size { @legs.count(leg => leg.way.lacks_a_figure()) / 2 }

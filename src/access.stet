// Where she can go and come back from.
import ./city { City }
import ./limits { Conditions, fits, respects }
import ./network { AnyPath, Network, connects, is_path }
import ./pricing { Cost, Search, Toll, affords_path, affords_round_trip }

// A flag for each leg, which is set if it's within her limits.
pub spec fn usable(city: City, conditions: Conditions) -> [Bool] {
  city.legs.map(leg => respects(leg.way, conditions))
}

// The sum of length times slope over the route's uphill sidewalks.
pub spec fn climbing(city: City, route: [Size]) -> Int {
  claim result >= 0

  route.sum(leg => climbing_of(city, leg))
}

pub spec fn climbing_of(city: City, leg: Size) -> Int {
  claim result >= 0

  if leg < city.legs.size
      and city.legs[leg].way is :sidewalk(sidewalk)
      and sidewalk.slope is some(slope)
      and slope > 0 {
    sidewalk.length.units * slope.units
  } else {
    0
  }
}

// Whether there's any route between two junctions that by itself is within all her limits.
pub spec fn can_travel(city: City, conditions: Conditions, from: Int, to: Int) -> Bool {
  any route: AnyPath {
    is_path(city.network.edges, usable(city, conditions), route.ids, from, to)
      and fits(conditions.limits, climbing(city, route.ids))
  }
}

// Whether these routes lead to the junction and back, and together are within all her limits.
pub spec fn is_round_trip(
  city: City,
  conditions: Conditions,
  start: Int,
  junction: Int,
  there: [Size],
  back: [Size],
) -> Bool {
  is_path(city.network.edges, usable(city, conditions), there, start, junction)
    and is_path(city.network.edges, usable(city, conditions), back, junction, start)
    and fits(conditions.limits, climbing(city, there + back))
}

pub spec fn has_round_trip(city: City, conditions: Conditions, start: Int, junction: Int) -> Bool {
  any there: AnyPath {
    any back: AnyPath {
      is_round_trip(city, conditions, start, junction, there.ids, back.ids)
    }
  }
}

pub fn usable_legs(city: City, conditions: Conditions) -> List<Bool> {
  claim result == usable(city, conditions)

  city.legs.map(leg => conditions.allow(leg.way))
}

// Each leg's climbing, as a toll that asks for no more than it uses up. A leg with no recorded
// slope is never usable, so no search reads its toll.
pub fn climbing_tolls(city: City) -> List<Toll> {
  claim are_climbing_tolls(result, city)

  city.legs.map(leg => {
    cost = leg.way.climbing() else 0
    Toll { cost, need: cost }
  })
}

pub spec fn are_climbing_tolls(tolls: [Toll], city: City) -> Bool {
  tolls.size == city.legs.size and every leg, toll in tolls {
    toll.cost == climbing_of(city, leg) and toll.need == toll.cost
  }
}

pub type Reach = there_and_back | no_way_back | no_way_there

// Returns how far a trip from `start` to each junction would get.
pub fn reach_from(city: City, conditions: Conditions, start: Size) -> List<Reach> {
  require start < city.junctions.size

  claim result.size == city.junctions.size
  claim every junction, reach in result {
    (reach == :there_and_back) == has_round_trip(city, conditions, start, junction)
  }

  claim every junction, reach in result {
    (reach == :no_way_there) == not can_travel(city, conditions, start, junction)
  }

  open = usable_legs(city, conditions)
  if conditions.limits.climbing_limit() is some(climbing_limit) {
    tolls = climbing_tolls(city)
    proof affordable_is_within_limits(city, conditions, tolls, start, climbing_limit)
    return reach_within(city.network, open, tolls, start, climbing_limit)
  }

  reach_along(city.network, open, start)
}

// Like `reach_from`, along the open legs, with no limit on a whole trip.
pub fn reach_along(network: Network, open: [Bool], start: Size) -> List<Reach> {
  require open.size == network.edges.size, start < network.node_count()

  claim result.size == network.node_count()
  claim every junction, reach in result {
    (reach == :there_and_back)
      == (connects(network.edges, open, start, junction)
        and connects(network.edges, open, junction, start))
  }

  claim every junction, reach in result {
    (reach != :no_way_there) == connects(network.edges, open, start, junction)
  }

  there = network.reach(open, start, :away)
  back = network.reach(open, start, :toward)
  List.filled_by(there.size, junction => reach_of(there[junction], back[junction]))
}

// Like `reach_along`, when the tolls of the way there and the way back have to fit her limit
// together.
pub fn reach_within(
  network: Network,
  open: [Bool],
  tolls: [Toll],
  start: Size,
  climbing_limit: Cost,
) -> List<Reach> {
  require open.size == network.edges.size, tolls.size == open.size, start < network.node_count()

  claim result.size == network.node_count()
  claim every junction, reach in result {
    (reach == :there_and_back)
      == affords_round_trip(network.edges, open, tolls, start, junction, climbing_limit)
  }

  claim every junction, reach in result {
    (reach != :no_way_there)
      == affords_path(network.edges, open, tolls, start, junction, climbing_limit)
  }

  there =
    Search { root: start, direction: :away, budget: climbing_limit }.prices(network, open, tolls)
  back =
    Search { root: start, direction: :toward, budget: climbing_limit }.prices(network, open, tolls)
  List.filled_by(there.size, junction => {
    proof pricing.prices_add_up(
      network.edges, open, tolls, start, climbing_limit, there, back, junction,
    )
    spent = there[junction] else return Reach.no_way_there
    reach_of(true, back[junction] is some(needed) and needed <= climbing_limit - spent)
  })
}

table reach_of(can_get_there: Bool, can_get_back: Bool) -> Reach {
  true  | true  => :there_and_back
  true  | false => :no_way_back
  false | _     => :no_way_there
}

pub proof fn cost_is_climbing(city: City, tolls: [Toll], route: [Size]) {
  require tolls.size == city.legs.size,
    every leg, toll in tolls { toll.cost == climbing_of(city, leg) }

  claim pricing.cost(tolls, route) == climbing(city, route)
}

proof fn affordable_is_within_limits(
  city: City,
  conditions: Conditions,
  tolls: [Toll],
  start: Int,
  climbing_limit: Cost,
) {
  spec edges = city.network.edges
  spec open = usable(city, conditions)

  require are_climbing_tolls(tolls, city), conditions.limits.climbing_limit() == climbing_limit

  claim every junction in 0..city.junctions.size {
    affords_path(edges, open, tolls, start, junction, climbing_limit)
      == can_travel(city, conditions, start, junction)
  }

  claim every junction in 0..city.junctions.size {
    affords_round_trip(edges, open, tolls, start, junction, climbing_limit)
      == has_round_trip(city, conditions, start, junction)
  }

  prove every route: AnyPath { pricing.need(tolls, route.ids) == climbing(city, route.ids) }
}

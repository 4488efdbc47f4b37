// How much climbing she has to keep in hand at each junction, in case one elevator fails.
part proofs/reserves

import ./access { are_climbing_tolls, climbing, climbing_of, is_round_trip, usable }
import ./city { City }
import ./limits { Conditions, fits, respects }
import ./network { AnyPath, is_path }
import ./pricing { Cost, Search, Toll, affords_round_trip, are_least }
import ./safety { has_safe_trip, is_safe, is_stranded, strands_at, usable_without }

// What her limit on climbing asks of a trip.
pub data Reserves {
  climbing_limit: Cost,
  // For each elevator, the least climbing of a way back without it, from each junction.
  climbing_home: List<List<Cost?>>,
  // A trip fits and is safe just when her limit is enough for these.
  safe_tolls: List<Toll>,
}

pub fn Reserves.new(
  city: City,
  conditions: Conditions,
  start: Size,
  climbing_limit: Cost,
) -> Reserves {
  require start < city.junctions.size, conditions.limits.climbing_limit() == climbing_limit

  claim result.climbing_limit == climbing_limit
    and is_climbing_home(result.climbing_home, city, conditions, start)
  claim result.safe_tolls.size == city.legs.size
  claim every junction in 0..city.junctions.size {
    has_safe_trip(city, conditions, start, junction) == affords_round_trip(
      city.network.edges,
      usable(city, conditions),
      result.safe_tolls,
      start,
      junction,
      climbing_limit,
    )
  } by {
    affordable_trips_are_safe(
      city, conditions, start, result.climbing_home, climbing_limit, result.safe_tolls, junction,
    )
  }

  climbing_home = climbing_home_without_each(city, conditions, start)
  Reserves {
    climbing_limit,
    safe_tolls: safe_tolls_of(city, climbing_home, climbing_limit),
    climbing_home,
  }
}

// For each elevator, the least climbing of a way to the start without it, from each junction.
fn climbing_home_without_each(
  city: City,
  conditions: Conditions,
  start: Size,
) -> List<List<Cost?>> {
  require start < city.junctions.size

  claim is_climbing_home(result, city, conditions, start)

  if city.elevators.is_empty() { return [] }
  home = Homeward {
    city,
    conditions,
    search: Search { root: start, direction: :toward, budget: none },
    open: access.usable_legs(city, conditions),
    tolls: access.climbing_tolls(city),
    rides: city.rides(),
  }

  sidewalks = city.without_elevators(home.open, home.rides, 0, city.elevators.size)
  with_no_ride = home.search.prices(city.network, sidewalks, home.tolls)
  home.without_each(0, city.elevators.size, with_no_ride, sidewalks)
}

pub spec fn is_climbing_home(
  climbing_home: [List<Cost?>],
  city: City,
  conditions: Conditions,
  start: Int,
) -> Bool {
  climbing_home.size == city.elevators.size and every lost, without_one in climbing_home {
    is_climbing_home_without(without_one, city, conditions, start, lost)
  }
}

spec fn is_climbing_home_without(
  without_one: [Cost?],
  city: City,
  conditions: Conditions,
  start: Int,
  lost: Size,
) -> Bool {
  without_one.size == city.junctions.size and every junction, least in without_one {
    is_least_climbing(city, conditions, start, junction, lost, least)
  }
}

// Whether that's the least climbing of any way to the start without the elevator, or none if
// there's no such way.
pub spec fn is_least_climbing(
  city: City,
  conditions: Conditions,
  start: Int,
  junction: Int,
  lost: Size,
  amount: Int?,
) -> Bool {
  open = usable_without(city, conditions, lost)
  (amount is not some(least) or any route: AnyPath {
    is_path(city.network.edges, open, route.ids, junction, start)
      and climbing(city, route.ids) == least
  })
    and every route: AnyPath {
      if is_path(city.network.edges, open, route.ids, junction, start) {
        amount is some(least) and least <= climbing(city, route.ids)
      }
    }
}

// What all the searches for a way home share.
type Homeward {
  city: read City,
  conditions: read Conditions,
  search: Search,
  open: List<Bool>,
  tolls: List<Toll>,
  rides: List<Size>,
}
  claim @search.root < @city.junctions.size
    and @search.direction == :toward
    and @search.budget is none
  claim @open == usable(@city, @conditions) and are_climbing_tolls(@tolls, @city)
  claim every id in @rides { id < @city.legs.size }
  claim every id, leg in @city.legs { @rides.has(id) or leg.way is not :ride(_) }

// The usable legs, apart from the rides of the elevators `first..end`.
spec fn usable_except(city: City, conditions: Conditions, first: Int, end: Int) -> [Bool] {
  city.legs.map(
    leg => respects(leg.way, conditions)
      and not (leg.way is :ride(ride) and first <= ride.elevator < end)
  )
}

// Searches without each of the elevators `first..end`. `known` is what a search found along `fewer`
// legs, which have none of those elevators.
//
// One elevator may lower the climbing from most of a city. So they're put back half at a time, and
// each is put back about log n times, and not once for each of the others.
fn Homeward.without_each(
  self,
  first: Size,
  end: Size,
  known: [Cost?],
  fewer: [Bool],
) -> List<List<Cost?>> {
  require first < end, end <= @city.elevators.size
  require known.size == @city.junctions.size, fewer.size == @open.size
  proved require are_least(known, @city.network.edges, fewer, @tolls, @search)
  proved require every id, is_open in usable_except(@city, @conditions, first, end) {
    if fewer[id] { is_open } else { @rides.has(id) or not is_open }
  }

  claim result.size == end - first
  claim every at, without_one in result {
    is_climbing_home_without(without_one, @city, @conditions, @search.root, first + at)
  }

  open = @city.without_elevators(@open, @rides, first, end)
  least = @search.lower_prices(@city.network, open, @tolls, known, fewer, @rides)
  if end - first == 1 {
    proof least_prices_are_climbing(@city, @conditions, @search.root, first, @tolls, least)
    return [least]
  }

  middle = (first + end) / 2
  @without_each(first, middle, least, open) + @without_each(middle, end, least, open)
}

// Tolls by which she may only begin a leg with enough left to get home, whichever elevator is lost.
// Where a loss would leave no way home, that's more than her whole limit.
fn safe_tolls_of(city: City, climbing_home: [List<Cost?>], climbing_limit: Cost) -> List<Toll> {
  require climbing_home.all(without_one => without_one.size == city.junctions.size)

  claim are_safe_tolls(result, city, climbing_home, climbing_limit)

  var reserves: List<Cost> = List.filled(city.junctions.size, 0)
  for without_one in climbing_home {
    for junction, least in without_one {
      reserves[junction] = max(reserves[junction], least else (climbing_limit + 1))
    }
  }

  plain = access.climbing_tolls(city)
  List.filled_by(plain.size, id => {
    Toll { cost: plain[id].cost, need: reserves[city.network.edges[id].from] }
  })
}

spec fn are_safe_tolls(
  tolls: [Toll],
  city: City,
  climbing_home: [List<Cost?>],
  climbing_limit: Int,
) -> Bool {
  tolls.size == city.legs.size and every id, edge in city.network.edges {
    tolls[id].cost == climbing_of(city, id)
      and is_reserve(tolls[id].need, climbing_home, edge.from, climbing_limit)
  }
}

// Whether it's the most that any elevator's loss would ask of her at the junction.
spec fn is_reserve(
  reserve: Int,
  climbing_home: [List<Cost?>],
  junction: Int,
  climbing_limit: Int,
) -> Bool {
  (every without_one in climbing_home { asked(without_one, junction, climbing_limit) <= reserve })
    and (reserve == 0 or any without_one in climbing_home {
      asked(without_one, junction, climbing_limit) == reserve
    })
}

spec fn asked(without_one: [Cost?], junction: Int, climbing_limit: Int) -> Int {
  if without_one.get(junction) is some(some(least)) { least } else { climbing_limit + 1 }
}

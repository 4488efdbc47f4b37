// How much climbing she has to keep in hand at each junction, in case one elevator fails.
import ./access { climbing }
import ./city { City }
import ./limits { Conditions }
import ./network { AnyPath, is_path }
import ./survey { usable_without }
import ./tolls { Cost, Search, Toll }

// For each elevator, the least climbing of a way to the start without it, from each junction.
pub fn climbs_home(city: City, conditions: Conditions, start: Size) -> List<List<Cost?>> {
  require start < city.junctions.size

  claim are_climbs_home(result, city, conditions, start)

  if city.elevators.is_empty() { return [] }
  home = Homeward {
    city,
    search: Search { root: start, direction: :toward, budget: none },
    open: access.usable_legs(city, conditions),
    climbs: access.climbing_tolls(city),
    rides: city.rides(),
  }

  sidewalks = home.open_without(0, city.elevators.size)
  with_no_ride = home.search.prices(city.network, sidewalks, home.climbs)
  home.without_each(0, city.elevators.size, with_no_ride, sidewalks)
}

pub spec fn are_climbs_home(
  found: [List<Cost?>],
  city: City,
  conditions: Conditions,
  start: Int,
) -> Bool {
  found.size == city.elevators.size and every lost, climbs in found {
    climbs.size == city.junctions.size and every junction, climb in climbs {
      is_least_climb(city, conditions, start, junction, lost, climb)
    }
  }
}

// Whether that's the least climbing of any way to the start without the elevator, or none if
// there's no such way.
pub spec fn is_least_climb(
  city: City,
  conditions: Conditions,
  start: Int,
  junction: Int,
  lost: Size,
  climb: Int?,
) -> Bool {
  open = usable_without(city, conditions, lost)
  (climb is not some(least) or any route: AnyPath {
    is_path(city.network.edges, open, route.ids, junction, start)
      and climbing(city, route.ids) == least
  })
    and every route: AnyPath {
      if is_path(city.network.edges, open, route.ids, junction, start) {
        climb is some(least) and least <= climbing(city, route.ids)
      }
    }
}

// What all the searches for a way home share.
data Homeward {
  city: read City,
  search: Search,
  open: List<Bool>,
  climbs: List<Toll>,
  rides: List<Size>,
}

// Searches without each of the elevators `first..end`. `known` is what a search found along `fewer`
// legs, which have none of those elevators.
//
// One elevator may lower the climb from most of a city. So they're put back half at a time, and
// each is put back about log n times, and not once for each of the others.
fn Homeward.without_each(
  self,
  first: Size,
  end: Size,
  known: [Cost?],
  fewer: [Bool],
) -> List<List<Cost?>> {
  open = @open_without(first, end)
  least = @search.lower_prices(@city.network, open, @climbs, known, fewer, @rides)
  if end - first == 1 { return [least] }
  middle = (first + end) / 2
  @without_each(first, middle, least, open) + @without_each(middle, end, least, open)
}

fn Homeward.open_without(self, first: Size, end: Size) -> List<Bool> {
  var remaining = copy @open
  for id in @rides {
    if @city.legs[id].way is :ride(ride) and first <= ride.elevator < end { remaining[id] = false }
  }

  remaining
}

// Tolls by which she may only begin a leg with enough left to get home, whichever elevator is lost.
// Where a loss would leave no way home, that's more than her whole budget.
pub fn safe_tolls(city: City, climbs: [List<Cost?>], budget: Cost) -> List<Toll> {
  var reserves: List<Cost> = List.filled(city.junctions.size, 0)
  for without_one in climbs {
    for junction, climb in without_one {
      reserves[junction] = max(reserves[junction], climb else (budget + 1))
    }
  }

  plain = access.climbing_tolls(city)
  List.filled_by(plain.size, id => {
    Toll { cost: plain[id].cost, need: reserves[city.network.edges[id].from] }
  })
}

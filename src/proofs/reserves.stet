// Why a limit that's enough for the safe tolls is one that no elevator's loss would take her over.
part of reserves

proof fn least_prices_are_climbing(
  city: City,
  conditions: Conditions,
  start: Size,
  lost: Size,
  tolls: [Toll],
  prices: [Cost?],
) {
  spec edges = city.network.edges
  spec open = usable_without(city, conditions, lost)
  spec search = Search { root: start, direction: :toward, budget: none }

  require are_climbing_tolls(tolls, city), prices.size == city.junctions.size
  require are_least(prices, edges, open, tolls, search)

  claim is_climbing_home_without(prices, city, conditions, start, lost)

  prove every route: AnyPath {
    pricing.price(tolls, search, route.ids) == climbing(city, route.ids)
  }
}

proof fn reserve_is_enough(
  city: City,
  conditions: Conditions,
  start: Int,
  climbing_home: [List<Cost?>],
  climbing_limit: Cost,
  junction: Size,
  reserve: Int,
  climbed: Int,
) {
  require conditions.limits.climbing_limit() == climbing_limit,
    is_climbing_home(climbing_home, city, conditions, start)
  require junction < city.junctions.size,
    is_reserve(reserve, climbing_home, junction, climbing_limit),
    0 <= climbed <= climbing_limit

  claim (climbed + reserve <= climbing_limit) == every lost in 0..city.elevators.size {
    not is_stranded(city, conditions, start, junction, climbed, lost)
  }
}

proof fn need_is_safety(
  city: City,
  conditions: Conditions,
  start: Int,
  climbing_home: [List<Cost?>],
  climbing_limit: Cost,
  tolls: [Toll],
  legs: [Size],
) {
  spec edges = city.network.edges

  require conditions.limits.climbing_limit() == climbing_limit,
    is_climbing_home(climbing_home, city, conditions, start)
  require are_safe_tolls(tolls, city, climbing_home, climbing_limit),
    every leg in legs { leg < edges.size }

  claim (pricing.need(tolls, legs) <= climbing_limit)
    == (fits(conditions.limits, climbing(city, legs)) and is_safe(city, conditions, start, legs))

  pricing.need_by_edges(tolls, legs, climbing_limit)
  if climbing(city, legs) <= climbing_limit {
    prove every at, leg in legs {
      (pricing.cost(tolls, legs[..at]) + tolls[leg].need <= climbing_limit)
        == every lost in 0..city.elevators.size {
          not strands_at(city, conditions, start, legs, at, lost)
        }
    } by {
      access.cost_is_climbing(city, tolls, legs[..at])
      reserve_is_enough(
        city,
        conditions,
        start,
        climbing_home,
        climbing_limit,
        edges[leg].from,
        tolls[leg].need,
        climbing(city, legs[..at]),
      )
    }
  }
}

proof fn affordable_trips_are_safe(
  city: City,
  conditions: Conditions,
  start: Int,
  climbing_home: [List<Cost?>],
  climbing_limit: Cost,
  tolls: [Toll],
  junction: Int,
) {
  spec edges = city.network.edges
  spec open = usable(city, conditions)

  require conditions.limits.climbing_limit() == climbing_limit,
    is_climbing_home(climbing_home, city, conditions, start)
  require are_safe_tolls(tolls, city, climbing_home, climbing_limit)

  claim has_safe_trip(city, conditions, start, junction)
    == pricing.affords_round_trip(edges, open, tolls, start, junction, climbing_limit)

  prove every there: AnyPath {
    every back: AnyPath {
      if is_path(edges, open, there.ids, start, junction)
          and is_path(edges, open, back.ids, junction, start) {
        (pricing.need(tolls, there.ids + back.ids) <= climbing_limit)
          == (is_round_trip(city, conditions, start, junction, there.ids, back.ids)
            and is_safe(city, conditions, start, there.ids + back.ids))
      }
    }
  } by {
    need_is_safety(
      city,
      conditions,
      start,
      climbing_home,
      climbing_limit,
      tolls,
      there.ids + back.ids,
    )
  }
}

// Why a survey's searches find just the safe trips.
part of survey

// Whether each leg begins at a secure junction.
spec fn begin_secure(city: City, conditions: Conditions, start: Int, legs: [Size]) -> Bool {
  edges = city.network.edges
  every leg in legs {
    leg < edges.size and is_secure(city, conditions, start, edges[leg].from)
  }
}

proof fn safe_is_secure(city: City, conditions: Conditions, start: Int, legs: [Size]) {
  spec edges = city.network.edges

  require not conditions.limits.has_climbing_limit, every leg in legs { leg < edges.size }

  claim is_safe(city, conditions, start, legs) == begin_secure(city, conditions, start, legs)
}

// With no limit on climbing, the safe trips are those by secure junctions alone.
proof fn secure_trips_are_safe(
  city: City,
  conditions: Conditions,
  start: Int,
  secure_legs: [Bool],
  junction: Int,
) {
  spec edges = city.network.edges

  require not conditions.limits.has_climbing_limit,
    are_secure_legs(secure_legs, city, conditions, start)

  claim has_safe_trip(city, conditions, start, junction)
    == (connects(edges, secure_legs, start, junction)
      and connects(edges, secure_legs, junction, start))

  prove every there: AnyPath {
    every back: AnyPath {
      (is_round_trip(city, conditions, start, junction, there.ids, back.ids)
          and is_safe(city, conditions, start, there.ids + back.ids))
        == (is_path(edges, secure_legs, there.ids, start, junction)
          and is_path(edges, secure_legs, back.ids, junction, start))
    }
  } by {
    secure_trip_is_safe(city, conditions, start, secure_legs, junction, there.ids, back.ids)
  }
}

proof fn secure_trip_is_safe(
  city: City,
  conditions: Conditions,
  start: Int,
  secure_legs: [Bool],
  junction: Int,
  there: [Size],
  back: [Size],
) {
  spec edges = city.network.edges

  require not conditions.limits.has_climbing_limit,
    are_secure_legs(secure_legs, city, conditions, start)

  claim (is_round_trip(city, conditions, start, junction, there, back)
      and is_safe(city, conditions, start, there + back))
    == (is_path(edges, secure_legs, there, start, junction)
      and is_path(edges, secure_legs, back, junction, start))

  if is_round_trip(city, conditions, start, junction, there, back) {
    safe_is_secure(city, conditions, start, there + back)
  }
}

// A safe trip's place is one of its junctions, and she has climbed no less than nothing by then.
proof fn safe_at_the_place(
  city: City,
  conditions: Conditions,
  start: Int,
  junction: Int,
  lost: Size,
) {
  require has_safe_trip(city, conditions, start, junction), lost < city.elevators.size

  claim not is_stranded(city, conditions, start, junction, 0, lost)

  prove every there: AnyPath {
    every back: AnyPath {
      if is_round_trip(city, conditions, start, junction, there.ids, back.ids)
          and is_safe(city, conditions, start, there.ids + back.ids) {
        not is_stranded(city, conditions, start, junction, 0, lost)
      }
    }
  } by {
    legs = there.ids + back.ids
    if back.ids.size > 0 {
      prove not strands_at(city, conditions, start, legs, there.ids.size, lost)
    }
  }
}

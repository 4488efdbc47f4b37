// What losing one elevator can do to her. The claims about flags and warnings rest on these
// definitions, none of which runs.
//
// A trip is *safe* if no one elevator's loss would strand her at any junction of it, and a place is
// flagged if it has no safe trip. It isn't enough to look at the destination, since she may only
// learn that an elevator is broken after rolling down to it.
//
// A junction is *secure* if she'd have some way back from it, however much that climbs, whichever
// one elevator was lost. With no limit on climbing, the safe trips are those by secure junctions.
import ./access { climbing, is_round_trip }
import ./city { City }
import ./limits { Conditions, fits, respects }
import ./network { AnyPath, connects, is_path }

// A flag for each leg, which is set if it's within her limits and isn't a ride of that elevator.
pub spec fn usable_without(city: City, conditions: Conditions, lost: Size) -> [Bool] {
  city.legs.map(leg => respects(leg.way, conditions) and not leg.way.rides(lost))
}

// Whether she'd have no way at all back to `start` from this junction, if that elevator was lost.
pub spec fn is_cut_off(
  city: City,
  conditions: Conditions,
  start: Int,
  junction: Int,
  lost: Size,
) -> Bool {
  not connects(city.network.edges, usable_without(city, conditions, lost), junction, start)
}

pub spec fn is_secure(city: City, conditions: Conditions, start: Int, junction: Int) -> Bool {
  every lost in 0..city.elevators.size { not is_cut_off(city, conditions, start, junction, lost) }
}

// Whether she'd have no way back within her limits, after climbing that much to get there.
pub spec fn is_stranded(
  city: City,
  conditions: Conditions,
  start: Int,
  junction: Int,
  climbed: Int,
  lost: Size,
) -> Bool {
  not any route: AnyPath {
    is_path(city.network.edges, usable_without(city, conditions, lost), route.ids, junction, start)
      and fits(conditions.limits, climbed + climbing(city, route.ids))
  }
}

// Whether the loss would strand her just before the leg at that position of a round trip.
pub spec fn strands_at(
  city: City,
  conditions: Conditions,
  start: Int,
  legs: [Size],
  at: Int,
  lost: Size,
) -> Bool {
  edges = city.network.edges
  0 <= at < legs.size
    and legs[at] < edges.size
    and is_stranded(city, conditions, start, edges[legs[at]].from, climbing(city, legs[..at]), lost)
}

// Each junction of a round trip begins one of its legs.
pub spec fn is_safe(city: City, conditions: Conditions, start: Int, legs: [Size]) -> Bool {
  every lost in 0..city.elevators.size {
    every at in 0..legs.size { not strands_at(city, conditions, start, legs, at, lost) }
  }
}

pub spec fn has_safe_trip(city: City, conditions: Conditions, start: Int, junction: Int) -> Bool {
  any there: AnyPath {
    any back: AnyPath {
      is_round_trip(city, conditions, start, junction, there.ids, back.ids)
        and is_safe(city, conditions, start, there.ids + back.ids)
    }
  }
}

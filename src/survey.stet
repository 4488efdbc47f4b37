// Which trips she can make from one start, and which of them depend on a single elevator.
// safety.stet says what a safe trip and a secure junction are.
part proofs/survey

import ./access { Reach, can_travel, has_round_trip, is_round_trip, usable }
import ./city { City }
import ./limits { Conditions }
import ./network { AnyPath, connects, is_path }
import ./reserves { Reserves, is_climbing_home, is_least_climbing }
import ./safety { has_safe_trip, is_cut_off, is_safe, is_secure, is_stranded, strands_at }
import ./ways { Climbing }

pub type Survey {
  pub readonly city: Frozen<City>,
  pub readonly conditions: Conditions,
  pub readonly start: Size,
  pub readonly reach: List<Reach>,
  // The usable legs that have a secure junction at each end.
  pub readonly secure_legs: List<Bool>,
  has_safe_trip: List<Bool>,
  // For each elevator, the junctions that would have a way back without it.
  back_without: List<List<Bool>>,
  // This is none unless she limits her climbing.
  pub readonly reserves: Reserves?,
}
  claim @start < @city.junctions.size
  claim @reach.size == @city.junctions.size and @has_safe_trip.size == @city.junctions.size
  claim every junction, reach in @reach {
    (reach == :there_and_back) == has_round_trip(@city.value, @conditions, @start, junction)
  }

  claim every junction, reach in @reach {
    (reach == :no_way_there) == not can_travel(@city.value, @conditions, @start, junction)
  }

  claim are_ways_back(@back_without, @city.value, @conditions, @start)
  claim are_secure_legs(@secure_legs, @city.value, @conditions, @start)
  claim @reserves.map(reserves => reserves.climbing_limit) == @conditions.limits.climbing_limit()
  claim if @reserves is some(reserves) {
    is_climbing_home(reserves.climbing_home, @city.value, @conditions, @start)
  }
  claim every junction, has_trip in @has_safe_trip {
    has_trip == has_safe_trip(@city.value, @conditions, @start, junction)
  }

spec fn are_ways_back(
  back_without: [List<Bool>],
  city: City,
  conditions: Conditions,
  start: Int,
) -> Bool {
  back_without.size == city.elevators.size and every lost, flags in back_without {
    flags.size == city.junctions.size and every junction, has_way in flags {
      has_way != is_cut_off(city, conditions, start, junction, lost)
    }
  }
}

spec fn are_secure_legs(flags: [Bool], city: City, conditions: Conditions, start: Int) -> Bool {
  flags.size == city.legs.size and every id, edge in city.network.edges {
    flags[id]
      == (usable(city, conditions)[id]
        and is_secure(city, conditions, start, edge.from)
        and is_secure(city, conditions, start, edge.to))
  }
}

pub fn Survey.new(city: Frozen<City>, conditions: Conditions, start: Size) -> Survey {
  require start < city.junctions.size

  claim identical(result.city, city) and result.conditions == conditions and result.start == start

  open = access.usable_legs(city.value, conditions)
  back_without = ways_back_without_each(city.value, conditions, start)
  secure =
    List.filled_by(city.junctions.size, junction => back_without.all(flags => flags[junction]))
  edges = city.network.edges
  secure_legs =
    List.filled_by(edges.size, id => open[id] and secure[edges[id].from] and secure[edges[id].to])
  prove are_secure_legs(secure_legs, city.value, conditions, start)
  reserves = conditions.limits.climbing_limit()
    .map(climbing_limit => Reserves.new(city.value, conditions, start, climbing_limit))
  safely = if reserves is some(Reserves { climbing_limit, safe_tolls, .. }) {
    access.reach_within(city.network, open, safe_tolls, start, climbing_limit)
  } else {
    prove every junction in 0..city.junctions.size {
      has_safe_trip(city.value, conditions, start, junction)
        == (connects(edges, secure_legs, start, junction)
          and connects(edges, secure_legs, junction, start))
    } by {
      secure_trips_are_safe(city.value, conditions, start, secure_legs, junction)
    }

    access.reach_along(city.network, secure_legs, start)
  }

  Survey {
    city,
    conditions,
    start,
    reach: access.reach_from(city.value, conditions, start),
    secure_legs,
    has_safe_trip: safely.map(reach => reach == :there_and_back),
    back_without,
    reserves,
  }
}

// Most of a city usually has a way back with no elevator at all. That part is searched once, and
// the search for each elevator carries on from it.
fn ways_back_without_each(city: City, conditions: Conditions, start: Size) -> List<List<Bool>> {
  require start < city.junctions.size

  claim are_ways_back(result, city, conditions, start)

  rides = city.rides()
  open = access.usable_legs(city, conditions)
  sidewalks = city.without_elevators(open, rides, 0, city.elevators.size)
  with_no_ride = city.network.reach(sidewalks, start, :toward)
  List.filled_by(city.elevators.size, lost => {
    remaining = city.without_elevators(open, rides, lost, lost + 1)
    city.network.reach_further(remaining, start, :toward, with_no_ride, sidewalks, rides)
  })
}

pub fn Survey.is_reachable(self, junction: Size) -> Bool {
  require junction < @city.junctions.size

  claim result == has_round_trip(@city.value, @conditions, @start, junction)

  @reach[junction] == :there_and_back
}

pub fn Survey.is_flagged(self, junction: Size) -> Bool {
  require junction < @city.junctions.size

  claim result == not has_safe_trip(@city.value, @conditions, @start, junction)

  // With no flag, she can get back from there whichever elevator is lost.
  claim every lost in 0..@city.elevators.size {
    if not result {
      not is_stranded(@city.value, @conditions, @start, junction, 0, lost)
    }
  } by {
    safe_at_the_place(@city.value, @conditions, @start, junction, lost)
  }

  not @has_safe_trip[junction]
}

pub fn Survey.would_cut_off(self, junction: Size, lost: Size) -> Bool {
  require junction < @city.junctions.size, lost < @city.elevators.size

  claim result == is_cut_off(@city.value, @conditions, @start, junction, lost)

  not @back_without[lost][junction]
}

pub fn Survey.would_strand(self, junction: Size, climbed: Climbing, lost: Size) -> Bool {
  require junction < @city.junctions.size, lost < @city.elevators.size

  claim result == is_stranded(@city.value, @conditions, @start, junction, climbed, lost)

  reserves = @reserves else return @would_cut_off(junction, lost)
  reserves.climbing_home[lost][junction] is not some(least)
    or least > reserves.climbing_limit - climbed
}

// The least climbing of a way back without that elevator, if there is one and she limits her
// climbing.
pub fn Survey.climbing_home(self, junction: Size, lost: Size) -> Climbing? {
  require junction < @city.junctions.size, lost < @city.elevators.size

  claim if @conditions.limits.has_climbing_limit {
    is_least_climbing(@city.value, @conditions, @start, junction, lost, result)
  } else {
    result is none
  }

  (try @reserves).climbing_home[lost][junction]
}

// The routes to a place and back, and the elevators that could strand her on them.
import arrays
import ./access { usable }
import ./city { City }
import ./network { Direction, connects, is_path }
import ./routes { Routes }
import ./survey { Strength, Survey, has_safe_trip, is_secure, is_cut_off }
import ./ways { Tenths }

// Without this elevator, she'd have no way back from this junction of the trip.
pub data Risk { elevator: Size, junction: Size }

// A route is a list of the city's leg numbers.
pub data Trip { there: List<Size>, back: List<Size>, risks: List<Risk> }

// The *usual* routes are those that she's given with no limit on climbing.
pub type Planner {
  pub readonly survey: Survey,
  secure: Routes,
  shortest: Routes,
  detours: Detours?,
}

// The routes that climb least, for the junctions whose usual routes ask too much of her.
type Detours { is_needed: List<Bool>, safe: Routes, flagged: Routes }

pub fn Planner.new(take found: Survey) -> Planner {
  claim identical(result.survey, found)

  open = access.usable_legs(found.city.value, found.conditions)
  secure = Routes.new(found.city.value, found.secure_legs, found.start)
  shortest = Routes.new(found.city.value, open, found.start)
  detours = Detours.find(found, open, secure, shortest)
  Planner { survey: found, secure, shortest, detours }
}

fn Detours.find(found: Survey, open: [Bool], secure: Routes, shortest: Routes) -> Detours? {
  Strength { budget, safe_tolls, .. } = try found.strength
  [there, back] = arrays.map([Direction.away, :toward], direction => {
    preferred = secure.tolls(safe_tolls, found.start, direction)
    otherwise = shortest.tolls(safe_tolls, found.start, direction)
    List.filled_by(preferred.size, junction => preferred[junction] else otherwise[junction])
  })

  is_needed = List.filled_by(there.size, junction => {
    (some(outward), some(homeward)) = (there[junction], back[junction]) else return false
    usual = outward.then(homeward)
    usual.cost > budget or (usual.need > budget and not found.is_flagged(junction))
  })

  city = found.city.value
  Detours {
    is_needed,
    safe: Routes.cheapest(city, open, safe_tolls, found.start, budget),
    flagged: Routes.cheapest(city, open, access.climbing_tolls(city), found.start, budget),
  }
}

// Without a detour, a longer route that can't strand her is better than a shorter one that can.
fn Planner.routes_for(self, junction: Size, direction: Direction) -> read Routes {
  if @detours is some(detours) and detours.is_needed[junction] {
    return if @survey.is_flagged(junction) { detours.flagged } else { detours.safe }
  }

  if @secure.length(junction, direction) is none { @shortest } else { @secure }
}

// The length in meters of the route that `trip` gives, if the junction is reachable.
pub fn Planner.length(self, junction: Size, direction: Direction) -> Tenths {
  @routes_for(junction, direction).length(junction, direction)
    else panic("a reachable junction has a route")
}

fn Planner.route(self, junction: Size, direction: Direction) -> List<Size> {
  @routes_for(junction, direction).route(junction, direction)
    else panic("a reachable junction has a route")
}

pub fn Planner.trip(self, junction: Size) -> Trip {
  require junction < @survey.city.junctions.size, @survey.is_reachable(junction)

  claim leads_there_and_back(@survey, junction, result)
  claim has_right_warnings(@survey, result)

  // Neither route has a slope that nobody measured, or an elevator that she has marked as closed.
  claim every leg in result.there + result.back {
    match @survey.city.legs[leg].way {
      :sidewalk(sidewalk) => sidewalk.slope is not none
      :ride(ride) => not @survey.conditions.closed.has(ride.elevator)
    }
  }

  // A trip with no flag can't strand her anywhere, and one with a flag says why.
  claim @survey.is_flagged(junction) != result.risks.is_empty()

  there = @route(junction, :away)
  back = @route(junction, :toward)

  // The search for the shortest route isn't proved, so its answers are checked.
  open = if @survey.is_flagged(junction) {
    access.usable_legs(@survey.city.value, @survey.conditions)
  } else {
    @survey.secure_legs
  }

  streets = @survey.city.network
  if not streets.leads(open, there, @survey.start, junction)
      or not streets.leads(open, back, junction, @survey.start) {
    panic("the route that was found isn't one that she can use")
  }

  var risks = List<Risk>()
  for lost in 0..@survey.city.elevators.size {
    invariant every earlier in 0..@survey.city.elevators.size {
      risks.any(risk => risk.elevator == earlier)
        == (earlier < lost
          and (strands(@survey, there, earlier) or strands(@survey, back, earlier)))
    }

    // The way back begins at the place, so that's named if she'd be stranded there.
    stranded_at = first_stranding(@survey, back, lost) else first_stranding(@survey, there, lost)
    if stranded_at is some(at) { risks.push(Risk { elevator: lost, junction: at }) }
  }

  proof flag_has_a_reason(@survey, junction, there, back)
  Trip { there, back, risks }
}

pub spec fn leads_there_and_back(found: Survey, junction: Size, trip: Trip) -> Bool {
  edges = found.city.network.edges
  within_limits = usable(found.city.value, found.conditions)
  is_path(edges, within_limits, trip.there, found.start, junction)
    and is_path(edges, within_limits, trip.back, junction, found.start)
}

// She's warned of each elevator whose loss would strand her at some point of these routes, and each
// warning names such a point.
pub spec fn has_right_warnings(found: Survey, trip: Trip) -> Bool {
  (every lost in 0..found.city.elevators.size {
    trip.risks.any(risk => risk.elevator == lost)
      == (strands(found, trip.there, lost) or strands(found, trip.back, lost))
  })
    and every risk in trip.risks {
      is_real(found, trip.there, risk) or is_real(found, trip.back, risk)
    }
}

// Whether the route passes the risk's junction, and she really would be stranded there.
spec fn is_real(found: Survey, route: [Size], risk: Risk) -> Bool {
  edges = found.city.network.edges
  is_cut_off(found.city.value, found.conditions, found.start, risk.junction, risk.elevator)
    and any leg in route { leg < edges.size and edges[leg].from == risk.junction }
}

// Each junction of a round trip begins one of its legs.
spec fn strands(found: Survey, route: [Size], lost: Size) -> Bool {
  edges = found.city.network.edges
  any leg in route {
    leg < edges.size
      and is_cut_off(found.city.value, found.conditions, found.start, edges[leg].from, lost)
  }
}

// The route's first junction from which she'd have no way back without this elevator.
fn first_stranding(found: Survey, route: [Size], lost: Size) -> Size? {
  require lost < found.city.elevators.size, route.all(leg => leg < found.city.legs.size)

  claim (result is not none) == strands(found, route, lost)
  claim if result is some(junction) { is_real(found, route, Risk { elevator: lost, junction }) }

  for leg in route {
    junction = found.city.network.edges[leg].from
    if found.would_strand(junction, lost) { return junction }
  }

  none
}

// If no elevator could strand her on some round trip, that trip is by secure junctions alone.
proof fn flag_has_a_reason(found: Survey, junction: Size, there: [Size], back: [Size]) {
  spec edges = found.city.network.edges
  spec within_limits = usable(found.city.value, found.conditions)

  require is_path(edges, within_limits, there, found.start, junction)
  require is_path(edges, within_limits, back, junction, found.start)

  claim if never_strands(found, there) and never_strands(found, back) {
    has_safe_trip(found.city.value, found.conditions, found.start, junction)
  }

  if never_strands(found, there) and never_strands(found, back) {
    survey.start_is_secure(found)
    uses_secure_legs(found, back, junction, found.start)
    uses_secure_legs(found, there, found.start, junction)
  }
}

spec fn never_strands(found: Survey, route: [Size]) -> Bool {
  every lost in 0..found.city.elevators.size { not strands(found, route, lost) }
}

proof fn uses_secure_legs(found: Survey, route: [Size], from: Size, to: Size) {
  spec edges = found.city.network.edges

  require is_path(edges, usable(found.city.value, found.conditions), route, from, to)
  require never_strands(found, route),
    is_secure(found.city.value, found.conditions, found.start, to)

  claim is_secure(found.city.value, found.conditions, found.start, from)
  claim connects(edges, found.secure_legs, from, to)

  prove every leg in route {
    is_secure(found.city.value, found.conditions, found.start, edges[leg].from)
  }
}

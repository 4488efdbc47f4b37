// The routes to a place and back, and the elevators that could strand her on them.
import ./access { climbing, is_round_trip, usable }
import ./city { City, retracing_leads_back }
import ./network { Direction, is_path }
import ./pricing { Toll }
import ./reserves { Reserves, is_least_climbing }
import ./routes { Routes }
import ./safety { has_safe_trip, is_cut_off, is_safe, strands_at }
import ./survey { Survey }
import ./ways { Climbing, Tenths }

// Without this elevator, she'd be stranded at this junction of the trip. If only her limit on
// climbing bars the way back, `total` is the least that the trip's climbing would come to.
pub data Risk { elevator: Size, junction: Size, total: Climbing? = none }

// A route is a list of the city's leg numbers.
pub data Trip { there: List<Size>, back: List<Size>, risks: List<Risk> }

// The *usual* routes are those that she's given with no limit on climbing.
pub type Planner {
  pub readonly survey: Survey,
  secure: Routes,
  shortest: Routes,
  detours: Detours?,
}

// The routes that climb least, for the junctions whose usual routes ask too much of her.
type Detours { is_needed: List<Bool>, safe: Routes, flagged: Routes }

pub fn Planner.new(take survey: Survey) -> Planner {
  claim identical(result.survey, survey)

  open = access.usable_legs(survey.city.value, survey.conditions)
  secure = Routes.new(survey.city.value, survey.secure_legs, survey.start)
  shortest = Routes.new(survey.city.value, open, survey.start)
  detours = Detours.find(survey, open, secure, shortest)
  Planner { survey: survey, secure, shortest, detours }
}

fn Detours.find(survey: Survey, open: [Bool], secure: Routes, shortest: Routes) -> Detours? {
  Reserves { climbing_limit, safe_tolls, .. } = try survey.reserves
  there = usual_tolls(secure, shortest, safe_tolls, survey.start, :away)
  back = usual_tolls(secure, shortest, safe_tolls, survey.start, :toward)
  is_needed = List.filled_by(there.size, junction => {
    (some(outward), some(homeward)) = (there[junction], back[junction]) else return false
    usual = outward.then(homeward)
    usual.cost > climbing_limit or (usual.need > climbing_limit and not survey.is_flagged(junction))
  })

  city = survey.city.value
  Detours {
    is_needed,
    safe: Routes.cheapest(city, open, safe_tolls, survey.start, climbing_limit),
    flagged: Routes.cheapest(city, open, access.climbing_tolls(city), survey.start, climbing_limit),
  }
}

fn usual_tolls(
  secure: Routes,
  shortest: Routes,
  tolls: [Toll],
  start: Size,
  direction: Direction,
) -> List<Toll?> {
  preferred = secure.tolls(tolls, start, direction)
  otherwise = shortest.tolls(tolls, start, direction)
  List.filled_by(preferred.size, junction => preferred[junction] else otherwise[junction])
}

// Without a detour, a longer route that can't strand her is better than a shorter one that can.
fn Planner.routes_for(self, junction: Size, direction: Direction) -> read Routes {
  if @detours is some(detours) and detours.is_needed[junction] {
    return if @survey.is_flagged(junction) { detours.flagged } else { detours.safe }
  }

  if @secure.length(junction, direction) is none { @shortest } else { @secure }
}

// The length in meters of the route that `trip` gives, if the junction is reachable.
pub fn Planner.length(self, junction: Size, direction: Direction) -> Tenths {
  @routes_for(junction, direction).length(junction, direction)
    else panic("a reachable junction has a route")
}

fn Planner.route(self, junction: Size, direction: Direction) -> List<Size> {
  @routes_for(junction, direction).route(junction, direction)
    else panic("a reachable junction has a route")
}

pub fn Planner.trip(self, junction: Size) -> Trip {
  require junction < @survey.city.junctions.size, @survey.is_reachable(junction)

  claim leads_there_and_back(@survey, junction, result)
  claim has_right_warnings(@survey, result)

  // Neither route has a slope that nobody measured, or an elevator that she has marked as closed.
  claim every leg in result.there + result.back {
    match @survey.city.legs[leg].way {
      :sidewalk(sidewalk) => sidewalk.slope is not none
      :ride(ride) => not @survey.conditions.closed.has(ride.elevator)
    }
  }

  // She's never given a trip that climbs more than her limit.
  spec limits = @survey.conditions.limits
  claim if limits.has_climbing_limit {
    climbing(@survey.city.value, result.there) + climbing(@survey.city.value, result.back)
      <= limits.max_climbing.units * 1000
  }

  // With no flag, wherever one elevator fails, she can get home without going over that limit.
  claim @survey.is_flagged(junction)
    or is_safe(@survey.city.value, @survey.conditions, @survey.start, result.there + result.back)

  // A trip with no flag has no warning, and one with a flag says why.
  claim @survey.is_flagged(junction) != result.risks.is_empty()

  there = @route(junction, :away)
  back = @route(junction, :toward)

  // The choice of routes isn't proved, so its answers are checked.
  open = if @survey.is_flagged(junction) {
    access.usable_legs(@survey.city.value, @survey.conditions)
  } else {
    @survey.secure_legs
  }

  city = @survey.city.network
  if not city.leads(open, there, @survey.start, junction)
      or not city.leads(open, back, junction, @survey.start) {
    panic("the route that was found isn't one that she can use")
  }

  legs = there + back
  climbed = climbing_so_far(@survey.city.value, legs)
  if @survey.conditions.limits.climbing_limit() is some(climbing_limit)
      and climbed[legs.size] > climbing_limit {
    panic("the trip that was found climbs more than her limit")
  }

  risks = risks_of(@survey, legs, there.size, climbed)
  if not risks.is_empty() and not @survey.is_flagged(junction) {
    panic("the trip that was found could strand her, and has no flag")
  }

  Trip { there, back, risks }
}

// Why she can't come back the way she went.
pub type Obstacle =
  | leg(Size)           // the first leg of that way back that's outside her limits
  | climbing(Climbing)  // what the trip would climb, which is over her limit
  | risk(Risk)          // how she could be stranded, though the place has no flag

// The trip that goes to the junction by `there`, and comes back along it. This fails with an
// Obstacle if that isn't a trip that she may be given.
pub fn retrace(survey: Survey, junction: Size, there: [Size]) -> Trip {
  spec city = survey.city.value

  require junction < survey.city.junctions.size
  proved require is_path(
    city.network.edges,
    usable(city, survey.conditions),
    there,
    survey.start,
    junction,
  )

  claim succeeds == may_be_given(survey, junction, there, city.backwards(there))
  claim if succeeds {
    result.there == there and result.back == city.backwards(there)
  }

  claim if succeeds { has_right_warnings(survey, result) }
  claim if succeeds { survey.is_flagged(junction) != result.risks.is_empty() }

  back = survey.city.backwards(there)
  for leg in back {
    if not survey.conditions.allow(survey.city.legs[leg].way) { fail Obstacle.leg(leg) }
  }

  proof retracing_leads_back(
    city,
    usable(city, survey.conditions),
    there,
    back,
    survey.start,
    junction,
  )
  legs = there + back
  climbed = climbing_so_far(survey.city.value, legs)
  if survey.conditions.limits.climbing_limit() is some(climbing_limit)
      and climbed[legs.size] > climbing_limit {
    fail Obstacle.climbing(climbed[legs.size])
  }

  risks = risks_of(survey, legs, there.size, climbed)
  prove risks.is_empty() == is_safe(city, survey.conditions, survey.start, there + back)
  if risks.first() is some(risk) and not survey.is_flagged(junction) { fail Obstacle.risk(risk) }
  Trip { there, back, risks }
}

// Whether two routes are within all her limits, and are safe unless the place is flagged.
pub spec fn may_be_given(survey: Survey, junction: Size, there: [Size], back: [Size]) -> Bool {
  city = survey.city.value
  is_round_trip(city, survey.conditions, survey.start, junction, there, back)
    and (is_safe(city, survey.conditions, survey.start, there + back)
      or not has_safe_trip(city, survey.conditions, survey.start, junction))
}

pub spec fn leads_there_and_back(survey: Survey, junction: Size, trip: Trip) -> Bool {
  is_round_trip(survey.city.value, survey.conditions, survey.start, junction, trip.there, trip.back)
}

pub spec fn has_right_warnings(survey: Survey, trip: Trip) -> Bool {
  are_right_warnings(survey, trip.there + trip.back, trip.there.size, trip.risks)
}

// She's warned of each elevator whose loss would strand her at some point of these legs, and each
// warning is right. The way back begins at the position `turn`.
spec fn are_right_warnings(survey: Survey, legs: [Size], turn: Int, risks: [Risk]) -> Bool {
  (every lost in 0..survey.city.elevators.size {
    risks.any(risk => risk.elevator == lost) == strands(survey, legs, lost)
  }) and every risk in risks { is_right_warning(survey, legs, turn, risk) }
}

spec fn strands(survey: Survey, legs: [Size], lost: Size) -> Bool {
  any at in 0..legs.size {
    strands_at(survey.city.value, survey.conditions, survey.start, legs, at, lost)
  }
}

// It tells of the worst that the loss could do to her, and names a point at which that really would
// happen, which is the place if that's one.
spec fn is_right_warning(survey: Survey, legs: [Size], turn: Int, risk: Risk) -> Bool {
  could_be_cut_off = any at in 0..legs.size { cuts_off_at(survey, legs, at, risk.elevator) }
  is_worst_at_the_place = if could_be_cut_off {
    cuts_off_at(survey, legs, turn, risk.elevator)
  } else {
    strands_at(survey.city.value, survey.conditions, survey.start, legs, turn, risk.elevator)
  }

  (any at in 0..legs.size { is_real(survey, legs, at, risk) })
    and (risk.total is none) == could_be_cut_off
    and (not is_worst_at_the_place or survey.city.network.edges[legs[turn]].from == risk.junction)
}

// Whether the loss would leave her no way back at all, just before the leg at that position.
spec fn cuts_off_at(survey: Survey, legs: [Size], at: Int, lost: Size) -> Bool {
  edges = survey.city.network.edges
  0 <= at < legs.size
    and legs[at] < edges.size
    and is_cut_off(survey.city.value, survey.conditions, survey.start, edges[legs[at]].from, lost)
}

// Whether she'd be stranded at that position, for the reason that the risk gives.
spec fn is_real(survey: Survey, legs: [Size], at: Int, risk: Risk) -> Bool {
  city = survey.city.value
  strands_at(city, survey.conditions, survey.start, legs, at, risk.elevator)
    and city.network.edges[legs[at]].from == risk.junction
    and if risk.total is some(total) {
      rest = total - climbing(city, legs[..at])
      is_least_climbing(city, survey.conditions, survey.start, risk.junction, risk.elevator, rest)
    } else {
      is_cut_off(city, survey.conditions, survey.start, risk.junction, risk.elevator)
    }
}

// What she has climbed before each leg, and after the last.
fn climbing_so_far(city: City, legs: [Size]) -> List<Climbing> {
  claim is_climbing_so_far(result, city, legs)

  var climbed: List<Climbing> = [0]
  for at, leg in legs {
    more = city.legs[leg].way.climbing() else panic("a route has no unrecorded slope")
    climbed.push(climbed[at] + more)
  }

  climbed
}

spec fn is_climbing_so_far(climbed: [Climbing], city: City, legs: [Size]) -> Bool {
  climbed.size == legs.size + 1
    and every at, total in climbed { total == climbing(city, legs[..at]) }
}

fn risks_of(survey: Survey, legs: [Size], turn: Size, climbed: [Climbing]) -> List<Risk> {
  require turn <= legs.size
  proved require is_climbing_so_far(climbed, survey.city.value, legs)

  claim are_right_warnings(survey, legs, turn, result)

  var risks = List<Risk>()
  for lost in 0..survey.city.elevators.size {
    if risk_of(survey, legs, turn, climbed, lost) is some(risk) { risks.push(risk) }
  }

  risks
}

fn risk_of(survey: Survey, legs: [Size], turn: Size, climbed: [Climbing], lost: Size) -> Risk? {
  require turn <= legs.size, lost < survey.city.elevators.size
  proved require is_climbing_so_far(climbed, survey.city.value, legs)

  claim (result is not none) == strands(survey, legs, lost)
  claim if result is some(risk) {
    risk.elevator == lost and is_right_warning(survey, legs, turn, risk)
  }

  junctions = legs.map(leg => survey.city.network.edges[leg].from)

  // She might accept more climbing, so that mustn't hide a junction with no way back at all.
  cut_off = junctions.map(junction => survey.would_cut_off(junction, lost))
  if position_to_name(cut_off, turn) is some(trap) {
    return Risk { elevator: lost, junction: junctions[trap] }
  }

  stranded = List.filled_by(legs.size, at => survey.would_strand(junctions[at], climbed[at], lost))
  var at = try position_to_name(stranded, turn)
  junction = junctions[at]

  // If she'd be stranded at that junction on the way there too, she'd have climbed less by then.
  if junctions.find(junction) is some(first) and stranded[first] { at = first }
  total = survey.climbing_home(junction, lost).map(rest => climbed[at] + rest)
  Risk { elevator: lost, junction, total }
}

// The way back begins at the place, so that's named if it's one of the points at risk.
fn position_to_name(is_at_risk: [Bool], turn: Size) -> Size? {
  require turn <= is_at_risk.size

  is_at_risk[turn..].find(true).map(later => turn + later) else is_at_risk.find(true)
}

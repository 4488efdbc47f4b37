// Chooses the routes that each place opens with.
import ./access { climbing }
import ./network { Direction }
import ./pricing { Toll }
import ./reserves { Reserves }
import ./routes { Routes }
import ./safety { is_safe }
import ./survey { Survey }
import ./trips { Trip, has_right_warnings, leads_there_and_back }
import ./ways { Tenths }

// The *usual* routes are those that she's given with no limit on climbing.
pub type Planner {
  pub readonly survey: Survey,
  secure: Routes,
  shortest: Routes,
  detours: Detours?,
}

// The routes that climb least, for the junctions whose usual routes ask too much of her.
type Detours { is_needed: List<Bool>, safe: Routes, flagged: Routes }

pub fn Planner.new(take survey: Survey) -> Planner {
  claim identical(result.survey, survey)

  open = access.usable_legs(survey.city.value, survey.conditions)
  secure = Routes.new(survey.city.value, survey.secure_legs, survey.start)
  shortest = Routes.new(survey.city.value, open, survey.start)
  detours = Detours.find(survey, open, secure, shortest)
  Planner { survey, secure, shortest, detours }
}

fn Detours.find(survey: Survey, open: [Bool], secure: Routes, shortest: Routes) -> Detours? {
  Reserves { climbing_limit, safe_tolls, .. } = try survey.reserves
  there = usual_tolls(secure, shortest, safe_tolls, survey.start, :away)
  back = usual_tolls(secure, shortest, safe_tolls, survey.start, :toward)
  is_needed = List.filled_by(there.size, junction => {
    (some(outward), some(homeward)) = (there[junction], back[junction]) else return false
    usual = outward.then(homeward)
    usual.cost > climbing_limit or (usual.need > climbing_limit and not survey.is_flagged(junction))
  })

  city = survey.city.value
  Detours {
    is_needed,
    safe: Routes.cheapest(city, open, safe_tolls, survey.start, climbing_limit),
    flagged: Routes.cheapest(city, open, access.climbing_tolls(city), survey.start, climbing_limit),
  }
}

fn usual_tolls(
  secure: Routes,
  shortest: Routes,
  tolls: [Toll],
  start: Size,
  direction: Direction,
) -> List<Toll?> {
  preferred = secure.tolls(tolls, start, direction)
  otherwise = shortest.tolls(tolls, start, direction)
  List.filled_by(preferred.size, junction => preferred[junction] else otherwise[junction])
}

// Without a detour, a longer route that can't strand her is better than a shorter one that can.
fn Planner.routes_for(self, junction: Size, direction: Direction) -> read Routes {
  if @detours is some(detours) and detours.is_needed[junction] {
    return if @survey.is_flagged(junction) { detours.flagged } else { detours.safe }
  }

  if @secure.length(junction, direction) is none { @shortest } else { @secure }
}

// The length in meters of the route that `trip` gives, if the junction is reachable.
pub fn Planner.length(self, junction: Size, direction: Direction) -> Tenths {
  @routes_for(junction, direction).length(junction, direction)
    else panic("a reachable junction has a route")
}

fn Planner.route(self, junction: Size, direction: Direction) -> List<Size> {
  @routes_for(junction, direction).route(junction, direction)
    else panic("a reachable junction has a route")
}

pub fn Planner.trip(self, junction: Size) -> Trip {
  require junction < @survey.city.junctions.size, @survey.is_reachable(junction)

  claim leads_there_and_back(@survey, junction, result)
  claim has_right_warnings(@survey, result)

  // Neither route has a slope that nobody measured, or an elevator that she has marked as closed.
  claim every leg in result.there + result.back {
    match @survey.city.legs[leg].way {
      :sidewalk(sidewalk) => sidewalk.slope is not none
      :ride(ride) => not @survey.conditions.closed.has(ride.elevator)
    }
  }

  // She's never given a trip that climbs more than her limit.
  spec limits = @survey.conditions.limits
  claim if limits.has_climbing_limit {
    climbing(@survey.city.value, result.there) + climbing(@survey.city.value, result.back)
      <= limits.max_climbing.units * 1000
  }

  // With no flag, wherever one elevator fails, she can get home without going over that limit.
  claim @survey.is_flagged(junction)
    or is_safe(@survey.city.value, @survey.conditions, @survey.start, result.there + result.back)

  // A trip with no flag has no warning, and one with a flag says why.
  claim @survey.is_flagged(junction) != result.warnings.is_empty()

  there = @route(junction, :away)
  back = @route(junction, :toward)

  // The choice of routes isn't proved, so its answers are checked.
  open = if @survey.is_flagged(junction) {
    access.usable_legs(@survey.city.value, @survey.conditions)
  } else {
    @survey.secure_legs
  }

  network = @survey.city.network
  if not network.leads(open, there, @survey.start, junction)
      or not network.leads(open, back, junction, @survey.start) {
    panic("the route that was found isn't one that she can use")
  }

  Trip.new(@survey, junction, there, back) catch obstacle {
    panic("the trip that was found isn't one that she may be given: {obstacle}")
  }
}

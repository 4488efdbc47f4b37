// The routes to a place and back, and the elevators that could strand her on them.
import ./access { usable }
import ./city { City }
import ./network { Direction, is_path }
import ./routes { Routes }
import ./survey { Survey, is_stranded }
import ./ways { Tenths }

// Without this elevator, she'd have no way back from this junction of the trip.
pub data Risk { elevator: Size, junction: Size }

// A route is a list of the city's leg numbers.
pub data Trip { there: List<Size>, back: List<Size>, risks: List<Risk> }

pub type Planner { pub readonly survey: Survey, secure: Routes, shortest: Routes }

pub fn Planner.new(take found: Survey) -> Planner {
  claim identical(result.survey, found)

  open = access.usable_legs(found.city.value, found.conditions)
  secure = Routes.new(found.city.value, found.secure_legs, found.start)
  shortest = Routes.new(found.city.value, open, found.start)
  Planner { survey: found, secure, shortest }
}

// The length in meters of the route that `trip` gives, if the junction is reachable.
pub fn Planner.length(self, junction: Size, direction: Direction) -> Tenths {
  @secure.length(junction, direction)
    else @shortest.length(junction, direction)
    else panic("a reachable junction has a route")
}

// A longer route that can't strand her is better than a shorter one that can.
fn Planner.route(self, junction: Size, direction: Direction) -> List<Size> {
  @secure.route(junction, direction)
    else @shortest.route(junction, direction)
    else panic("a reachable junction has a route")
}

pub fn Planner.trip(self, junction: Size) -> Trip {
  require junction < @survey.city.junctions.size, @survey.is_reachable(junction)

  spec edges = @survey.city.network.edges
  spec within_limits = usable(@survey.city.value, @survey.conditions)
  claim is_path(edges, within_limits, result.there, @survey.start, junction)
  claim is_path(edges, within_limits, result.back, junction, @survey.start)

  // She's warned of each elevator whose loss would strand her at some point of these routes.
  claim every lost in 0..@survey.city.elevators.size {
    result.risks.any(risk => risk.elevator == lost)
      == (strands(@survey, result.there, lost) or strands(@survey, result.back, lost))
  }

  // No warning is false: she really would be stranded at the junction that it names.
  claim every risk in result.risks { is_real(@survey, risk) }

  // A trip with no flag can't strand her anywhere.
  claim @survey.is_flagged(junction) or result.risks.is_empty()

  there = @route(junction, :away)
  back = @route(junction, :toward)

  // The search for the shortest route isn't proved, so its answers are checked.
  open = if @survey.is_flagged(junction) {
    access.usable_legs(@survey.city.value, @survey.conditions)
  } else {
    @survey.secure_legs
  }

  streets = @survey.city.network
  if not streets.leads(open, there, @survey.start, junction)
      or not streets.leads(open, back, junction, @survey.start) {
    panic("the route that was found isn't one that she can use")
  }

  var risks = List<Risk>()
  for lost in 0..@survey.city.elevators.size {
    invariant every earlier in 0..@survey.city.elevators.size {
      risks.any(risk => risk.elevator == earlier)
        == (earlier < lost
          and (strands(@survey, there, earlier) or strands(@survey, back, earlier)))
    }

    // The way back begins at the place, so that's named if she'd be stranded there.
    stranded_at = first_stranding(@survey, back, lost) else first_stranding(@survey, there, lost)
    if stranded_at is some(at) { risks.push(Risk { elevator: lost, junction: at }) }
  }

  Trip { there, back, risks }
}

spec fn is_real(found: Survey, risk: Risk) -> Bool {
  is_stranded(found.city.value, found.conditions, found.start, risk.junction, risk.elevator)
}

// Each junction of a round trip begins one of its legs.
spec fn strands(found: Survey, route: [Size], lost: Size) -> Bool {
  edges = found.city.network.edges
  any leg in route {
    leg < edges.size
      and is_stranded(found.city.value, found.conditions, found.start, edges[leg].from, lost)
  }
}

// The route's first junction from which she'd have no way back without this elevator.
fn first_stranding(found: Survey, route: [Size], lost: Size) -> Size? {
  require lost < found.city.elevators.size, route.all(leg => leg < found.city.legs.size)

  claim (result is not none) == strands(found, route, lost)
  claim if result is some(junction) { is_real(found, Risk { elevator: lost, junction }) }

  for leg in route {
    junction = found.city.network.edges[leg].from
    if found.would_strand(junction, lost) { return junction }
  }

  none
}

// The routes to a place and back, with their warnings, and the rules for which she may be given.
import ./access { is_round_trip, usable }
import ./network { is_path }
import ./safety { has_safe_trip, is_safe }
import ./survey { Survey }
import ./warnings { Warning, are_right_warnings, climbing_so_far, warnings_for }
import ./ways { Climbing }

// A route is a list of the city's leg numbers.
pub data Trip { there: List<Size>, back: List<Size>, warnings: List<Warning> }

// Why she can't be given a trip.
pub type Obstacle =
  | leg(Size)           // the first leg of the way back that's outside her limits
  | climbing(Climbing)  // what the trip would climb, which is over her limit
  | stranding(Warning)  // how she could be stranded, though the place has no flag

// Makes a trip of two routes that she can use. This fails with an Obstacle if together they climb
// too much, or could strand her though the place has no flag.
pub fn Trip.new(
  survey: Survey,
  junction: Size,
  take there: List<Size>,
  take back: List<Size>,
) -> Trip {
  spec edges = survey.city.network.edges
  spec open = usable(survey.city.value, survey.conditions)

  require junction < survey.city.junctions.size
  proved require is_path(edges, open, there, survey.start, junction)
  proved require is_path(edges, open, back, junction, survey.start)

  claim succeeds == may_be_given(survey, junction, there, back)
  claim if succeeds { result.there == there and result.back == back }
  claim if succeeds { has_right_warnings(survey, result) }
  claim if succeeds { survey.is_flagged(junction) != result.warnings.is_empty() }

  legs = there + back
  climbed = climbing_so_far(survey.city.value, legs)
  if survey.conditions.limits.climbing_limit() is some(climbing_limit)
      and climbed[legs.size] > climbing_limit {
    fail Obstacle.climbing(climbed[legs.size])
  }

  warnings = warnings_for(survey, legs, there.size, climbed)
  prove warnings.is_empty() == is_safe(survey.city.value, survey.conditions, survey.start, legs)
  if warnings.first() is some(warning) and not survey.is_flagged(junction) {
    fail Obstacle.stranding(warning)
  }

  Trip { there, back, warnings }
}

// Whether two routes are within all her limits, and are safe unless the place is flagged.
pub spec fn may_be_given(survey: Survey, junction: Size, there: [Size], back: [Size]) -> Bool {
  city = survey.city.value
  is_round_trip(city, survey.conditions, survey.start, junction, there, back)
    and (is_safe(city, survey.conditions, survey.start, there + back)
      or not has_safe_trip(city, survey.conditions, survey.start, junction))
}

pub spec fn leads_there_and_back(survey: Survey, junction: Size, trip: Trip) -> Bool {
  is_round_trip(survey.city.value, survey.conditions, survey.start, junction, trip.there, trip.back)
}

pub spec fn has_right_warnings(survey: Survey, trip: Trip) -> Bool {
  are_right_warnings(survey, trip.there + trip.back, trip.there.size, trip.warnings)
}

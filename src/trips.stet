// The routes to a place and back, with their warnings, and the rules for which she may be given.
import ./access { is_round_trip }
import ./safety { has_safe_trip, is_safe }
import ./survey { Survey }
import ./warnings { Risk, are_right_warnings }
import ./ways { Climbing }

// A route is a list of the city's leg numbers.
pub data Trip { there: List<Size>, back: List<Size>, risks: List<Risk> }

// Why she can't come back the way she went.
pub type Obstacle =
  | leg(Size)           // the first leg of that way back that's outside her limits
  | climbing(Climbing)  // what the trip would climb, which is over her limit
  | risk(Risk)          // how she could be stranded, though the place has no flag

// Whether two routes are within all her limits, and are safe unless the place is flagged.
pub spec fn may_be_given(survey: Survey, junction: Size, there: [Size], back: [Size]) -> Bool {
  city = survey.city.value
  is_round_trip(city, survey.conditions, survey.start, junction, there, back)
    and (is_safe(city, survey.conditions, survey.start, there + back)
      or not has_safe_trip(city, survey.conditions, survey.start, junction))
}

pub spec fn leads_there_and_back(survey: Survey, junction: Size, trip: Trip) -> Bool {
  is_round_trip(survey.city.value, survey.conditions, survey.start, junction, trip.there, trip.back)
}

pub spec fn has_right_warnings(survey: Survey, trip: Trip) -> Bool {
  are_right_warnings(survey, trip.there + trip.back, trip.there.size, trip.risks)
}

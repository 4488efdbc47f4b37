// What the closed elevators cost her.
import ./access { has_round_trip }
import ./guide { can_visit }
import ./limits { Conditions }
import ./survey { Survey }

// Whether she can't visit the place, but could if every elevator was open.
pub spec fn is_dropped(survey: Survey, place: Size) -> Bool {
  if place >= survey.city.places.size { return false }
  junction = survey.city.places[place].junction
  all_open = Conditions { limits: survey.conditions.limits, closed: [] }
  has_round_trip(survey.city.value, all_open, survey.start, junction)
    and not can_visit(survey, place)
}

pub fn dropped(survey: Survey) -> List<Size> {
  claim every place: Size { result.has(place) == is_dropped(survey, place) }

  all_open = Conditions { limits: survey.conditions.limits, closed: [] }
  otherwise = access.reach_from(survey.city.value, all_open, survey.start)
  var lost = List<Size>()
  for at, place in survey.city.places {
    if otherwise[place.junction] == :there_and_back and not survey.is_reachable(place.junction) {
      lost.push(at)
    }
  }

  lost
}

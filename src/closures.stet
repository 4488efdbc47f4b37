// What the closed elevators cost her.
import ./access { has_round_trip }
import ./guide { can_visit }
import ./limits { Conditions }
import ./survey { Survey }

// Whether she can't visit the place, but could if every elevator was open.
pub spec fn is_dropped(found: Survey, place: Size) -> Bool {
  if place >= found.city.places.size { return false }
  junction = found.city.places[place].junction
  all_open = Conditions { limits: found.conditions.limits, closed: [] }
  has_round_trip(found.city.value, all_open, found.start, junction) and not can_visit(found, place)
}

pub fn dropped(found: Survey) -> List<Size> {
  claim every place: Size { result.has(place) == is_dropped(found, place) }

  all_open = Conditions { limits: found.conditions.limits, closed: [] }
  otherwise = access.reach(found.city.value, all_open, found.start)
  var lost = List<Size>()
  for at, place in found.city.places {
    if otherwise[place.junction] == :there_and_back and not found.is_reachable(place.junction) {
      lost.push(at)
    }
  }

  lost
}

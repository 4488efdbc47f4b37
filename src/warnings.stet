// Works out which elevators could strand her on a trip, and what she's told of each.
import ./access { climbing }
import ./city { City }
import ./reserves { is_least_climbing }
import ./safety { is_cut_off, strands_at }
import ./survey { Survey }
import ./ways { Climbing }

// Without this elevator, she'd be stranded at this junction of the trip.
pub data Warning { elevator: Size, junction: Size, danger: Danger }

pub type Danger =
  | no_way_back                  // however much she climbed
  | over_limit(total: Climbing)  // the least that the trip's climbing would come to

// She's warned of each elevator whose loss would strand her at some point of these legs, and each
// warning is right. The way back begins at the position `turn`.
pub spec fn are_right_warnings(
  survey: Survey,
  legs: [Size],
  turn: Int,
  warnings: [Warning],
) -> Bool {
  (every lost in 0..survey.city.elevators.size {
    warnings.any(warning => warning.elevator == lost) == strands(survey, legs, lost)
  }) and every warning in warnings { is_right_warning(survey, legs, turn, warning) }
}

spec fn strands(survey: Survey, legs: [Size], lost: Size) -> Bool {
  any at in 0..legs.size {
    strands_at(survey.city.value, survey.conditions, survey.start, legs, at, lost)
  }
}

// It tells of the worst that the loss could do to her, and names a point at which that really would
// happen, which is the place if that's one.
spec fn is_right_warning(survey: Survey, legs: [Size], turn: Int, warning: Warning) -> Bool {
  could_be_cut_off = any at in 0..legs.size { cuts_off_at(survey, legs, at, warning.elevator) }
  is_worst_at_the_place = if could_be_cut_off {
    cuts_off_at(survey, legs, turn, warning.elevator)
  } else {
    strands_at(survey.city.value, survey.conditions, survey.start, legs, turn, warning.elevator)
  }

  (any at in 0..legs.size { is_real(survey, legs, at, warning) })
    and (warning.danger is :no_way_back) == could_be_cut_off
    and (not is_worst_at_the_place
      or survey.city.network.edges[legs[turn]].from == warning.junction)
}

// Whether the loss would leave her no way back at all, just before the leg at that position.
spec fn cuts_off_at(survey: Survey, legs: [Size], at: Int, lost: Size) -> Bool {
  edges = survey.city.network.edges
  0 <= at < legs.size
    and legs[at] < edges.size
    and is_cut_off(survey.city.value, survey.conditions, survey.start, edges[legs[at]].from, lost)
}

// Whether she'd be stranded at that position, for the reason that the warning gives.
spec fn is_real(survey: Survey, legs: [Size], at: Int, warning: Warning) -> Bool {
  city = survey.city.value
  strands_at(city, survey.conditions, survey.start, legs, at, warning.elevator)
    and city.network.edges[legs[at]].from == warning.junction
    and if warning.danger is :over_limit(total) {
      rest = total - climbing(city, legs[..at])
      is_least_climbing(
        city, survey.conditions, survey.start, warning.junction, warning.elevator, rest,
      )
    } else {
      is_cut_off(city, survey.conditions, survey.start, warning.junction, warning.elevator)
    }
}

// What she has climbed before each leg, and after the last.
pub fn climbing_so_far(city: City, legs: [Size]) -> List<Climbing> {
  claim is_climbing_so_far(result, city, legs)

  var climbed: List<Climbing> = [0]
  for at, leg in legs {
    more = city.legs[leg].way.climbing() else panic("a route has no unrecorded slope")
    climbed.push(climbed[at] + more)
  }

  climbed
}

spec fn is_climbing_so_far(climbed: [Climbing], city: City, legs: [Size]) -> Bool {
  climbed.size == legs.size + 1
    and every at, total in climbed { total == climbing(city, legs[..at]) }
}

pub fn warnings_for(
  survey: Survey,
  legs: [Size],
  turn: Size,
  climbed: [Climbing],
) -> List<Warning> {
  require turn <= legs.size
  proved require is_climbing_so_far(climbed, survey.city.value, legs)

  claim are_right_warnings(survey, legs, turn, result)

  var warnings = List<Warning>()
  for lost in 0..survey.city.elevators.size {
    if warning_about(survey, legs, turn, climbed, lost) is some(warning) { warnings.push(warning) }
  }

  warnings
}

fn warning_about(
  survey: Survey,
  legs: [Size],
  turn: Size,
  climbed: [Climbing],
  lost: Size,
) -> Warning? {
  require turn <= legs.size, lost < survey.city.elevators.size
  proved require is_climbing_so_far(climbed, survey.city.value, legs)

  claim (result is not none) == strands(survey, legs, lost)
  claim if result is some(warning) {
    warning.elevator == lost and is_right_warning(survey, legs, turn, warning)
  }

  junctions = legs.map(leg => survey.city.network.edges[leg].from)

  // She might accept more climbing, so that mustn't hide a junction with no way back at all.
  cut_off = junctions.map(junction => survey.would_cut_off(junction, lost))
  if junction_to_name(junctions, cut_off, turn) is some(junction) {
    return Warning { elevator: lost, junction, danger: :no_way_back }
  }

  stranded = List.filled_by(legs.size, at => survey.would_strand(junctions[at], climbed[at], lost))
  junction = try junction_to_name(junctions, stranded, turn)

  // She's stranded there but not cut off, so the first claim proves that neither of these is none.
  first = try first_stranding_at(junction, junctions, stranded)
  rest = try survey.climbing_home(junction, lost)
  Warning { elevator: lost, junction, danger: :over_limit(climbed[first] + rest) }
}

// The way back begins at the place, so that's named if it's one of the points at risk.
fn junction_to_name(junctions: [Size], is_at_risk: [Bool], turn: Size) -> Size? {
  require junctions.size == is_at_risk.size, turn <= junctions.size

  if is_at_risk[turn..].find(true) is some(later) { return junctions[turn + later] }
  junctions[try is_at_risk.find(true)]
}

// She may pass a junction on both routes, and has climbed less the first time.
fn first_stranding_at(junction: Size, junctions: [Size], stranded: [Bool]) -> Size? {
  require junctions.size == stranded.size

  for at, passed in junctions {
    if passed == junction and stranded[at] { return at }
  }

  none
}

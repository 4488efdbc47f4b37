// Works out which elevators could strand her on a trip, and what she's told of each.
import ./access { climbing }
import ./city { City }
import ./reserves { is_least_climbing }
import ./safety { is_cut_off, strands_at }
import ./survey { Survey }
import ./ways { Climbing }

// Without this elevator, she'd be stranded at this junction of the trip. If only her limit on
// climbing bars the way back, `total` is the least that the trip's climbing would come to.
pub data Risk { elevator: Size, junction: Size, total: Climbing? = none }

// She's warned of each elevator whose loss would strand her at some point of these legs, and each
// warning is right. The way back begins at the position `turn`.
pub spec fn are_right_warnings(survey: Survey, legs: [Size], turn: Int, risks: [Risk]) -> Bool {
  (every lost in 0..survey.city.elevators.size {
    risks.any(risk => risk.elevator == lost) == strands(survey, legs, lost)
  }) and every risk in risks { is_right_warning(survey, legs, turn, risk) }
}

spec fn strands(survey: Survey, legs: [Size], lost: Size) -> Bool {
  any at in 0..legs.size {
    strands_at(survey.city.value, survey.conditions, survey.start, legs, at, lost)
  }
}

// It tells of the worst that the loss could do to her, and names a point at which that really would
// happen, which is the place if that's one.
spec fn is_right_warning(survey: Survey, legs: [Size], turn: Int, risk: Risk) -> Bool {
  could_be_cut_off = any at in 0..legs.size { cuts_off_at(survey, legs, at, risk.elevator) }
  is_worst_at_the_place = if could_be_cut_off {
    cuts_off_at(survey, legs, turn, risk.elevator)
  } else {
    strands_at(survey.city.value, survey.conditions, survey.start, legs, turn, risk.elevator)
  }

  (any at in 0..legs.size { is_real(survey, legs, at, risk) })
    and (risk.total is none) == could_be_cut_off
    and (not is_worst_at_the_place or survey.city.network.edges[legs[turn]].from == risk.junction)
}

// Whether the loss would leave her no way back at all, just before the leg at that position.
spec fn cuts_off_at(survey: Survey, legs: [Size], at: Int, lost: Size) -> Bool {
  edges = survey.city.network.edges
  0 <= at < legs.size
    and legs[at] < edges.size
    and is_cut_off(survey.city.value, survey.conditions, survey.start, edges[legs[at]].from, lost)
}

// Whether she'd be stranded at that position, for the reason that the risk gives.
spec fn is_real(survey: Survey, legs: [Size], at: Int, risk: Risk) -> Bool {
  city = survey.city.value
  strands_at(city, survey.conditions, survey.start, legs, at, risk.elevator)
    and city.network.edges[legs[at]].from == risk.junction
    and if risk.total is some(total) {
      rest = total - climbing(city, legs[..at])
      is_least_climbing(city, survey.conditions, survey.start, risk.junction, risk.elevator, rest)
    } else {
      is_cut_off(city, survey.conditions, survey.start, risk.junction, risk.elevator)
    }
}

// What she has climbed before each leg, and after the last.
pub fn climbing_so_far(city: City, legs: [Size]) -> List<Climbing> {
  claim is_climbing_so_far(result, city, legs)

  var climbed: List<Climbing> = [0]
  for at, leg in legs {
    more = city.legs[leg].way.climbing() else panic("a route has no unrecorded slope")
    climbed.push(climbed[at] + more)
  }

  climbed
}

spec fn is_climbing_so_far(climbed: [Climbing], city: City, legs: [Size]) -> Bool {
  climbed.size == legs.size + 1
    and every at, total in climbed { total == climbing(city, legs[..at]) }
}

pub fn risks_of(survey: Survey, legs: [Size], turn: Size, climbed: [Climbing]) -> List<Risk> {
  require turn <= legs.size
  proved require is_climbing_so_far(climbed, survey.city.value, legs)

  claim are_right_warnings(survey, legs, turn, result)

  var risks = List<Risk>()
  for lost in 0..survey.city.elevators.size {
    if risk_of(survey, legs, turn, climbed, lost) is some(risk) { risks.push(risk) }
  }

  risks
}

fn risk_of(survey: Survey, legs: [Size], turn: Size, climbed: [Climbing], lost: Size) -> Risk? {
  require turn <= legs.size, lost < survey.city.elevators.size
  proved require is_climbing_so_far(climbed, survey.city.value, legs)

  claim (result is not none) == strands(survey, legs, lost)
  claim if result is some(risk) {
    risk.elevator == lost and is_right_warning(survey, legs, turn, risk)
  }

  junctions = legs.map(leg => survey.city.network.edges[leg].from)

  // She might accept more climbing, so that mustn't hide a junction with no way back at all.
  cut_off = junctions.map(junction => survey.would_cut_off(junction, lost))
  if position_to_name(cut_off, turn) is some(trap) {
    return Risk { elevator: lost, junction: junctions[trap] }
  }

  stranded = List.filled_by(legs.size, at => survey.would_strand(junctions[at], climbed[at], lost))
  var at = try position_to_name(stranded, turn)
  junction = junctions[at]

  // If she'd be stranded at that junction on the way there too, she'd have climbed less by then.
  if junctions.find(junction) is some(first) and stranded[first] { at = first }
  total = survey.climbing_home(junction, lost).map(rest => climbed[at] + rest)
  Risk { elevator: lost, junction, total }
}

// The way back begins at the place, so that's named if it's one of the points at risk.
fn position_to_name(is_at_risk: [Bool], turn: Size) -> Size? {
  require turn <= is_at_risk.size

  is_at_risk[turn..].find(true).map(later => turn + later) else is_at_risk.find(true)
}

// Coming back the way she went.
import ./access { usable }
import ./city { retracing_leads_back }
import ./network { is_path }
import ./survey { Survey }
import ./trips { Obstacle, Trip, has_right_warnings, may_be_given }

// The trip that goes to the junction by `there`, and comes back along it. This fails with an
// Obstacle if that isn't a trip that she may be given.
pub fn retrace(survey: Survey, junction: Size, there: [Size]) -> Trip {
  spec city = survey.city.value

  require junction < survey.city.junctions.size
  proved require is_path(
    city.network.edges,
    usable(city, survey.conditions),
    there,
    survey.start,
    junction,
  )

  claim succeeds == may_be_given(survey, junction, there, city.backwards(there))
  claim if succeeds {
    result.there == there and result.back == city.backwards(there)
  }

  claim if succeeds { has_right_warnings(survey, result) }
  claim if succeeds { survey.is_flagged(junction) != result.warnings.is_empty() }

  back = survey.city.backwards(there)
  for leg in back {
    if not survey.conditions.allow(survey.city.legs[leg].way) { fail Obstacle.leg(leg) }
  }

  proof retracing_leads_back(
    city,
    usable(city, survey.conditions),
    there,
    back,
    survey.start,
    junction,
  )
  Trip.new(survey, junction, there, back)
}

// Describes a route in steps: one for each street that she follows, and each elevator she rides.
import ./city { Leg }
import ./ways { Amount, Climbing, Tenths, Way }

// What some legs ask of her.
pub data Effort {
  length: Tenths = 0,
  slope_up: Amount = 0,    // the steepest
  slope_down: Amount = 0,  // the steepest
  curb: Amount = 0,        // the highest, up or down
}

pub type Step = roll(Text, Effort) | ride(Text, Tenths)

// A route only has sidewalks that are within her limits, so all their figures are recorded.
fn Effort.add(edit self, way: Way) {
  @length += way.length()
  :sidewalk(sidewalk) = way else return
  slope = sidewalk.slope else panic("a route has no sidewalk with an unrecorded slope")
  curb_up = sidewalk.curb_up else panic("a route has no sidewalk with an unrecorded curb")
  curb_down = sidewalk.curb_down else panic("a route has no sidewalk with an unrecorded curb")
  @slope_up = max(@slope_up, slope)
  @slope_down = max(@slope_down, -slope)
  @curb = max(@curb, max(curb_up, curb_down))
}

pub fn effort(route: [Leg]) -> Effort {
  var total = Effort {}
  for leg in route { total.add(leg.way) }
  total
}

pub fn climbing(route: [Leg]) -> Climbing {
  route.sum(
    leg => leg.way.climbing() else panic("a route has no sidewalk with an unrecorded slope")
  )
}

pub fn steps(route: [Leg]) -> List<Step> {
  route.chunks_by(leg => (leg.name[..], leg.way is :ride(_))).map(legs => {
    var rise: Tenths = 0
    for leg in legs {
      if leg.way is :ride(ride) { rise += ride.rise }
    }

    if legs[0].way is :ride(_) {
      :ride(legs[0].name, rise)
    } else {
      :roll(legs[0].name, effort(legs))
    }
  })
}

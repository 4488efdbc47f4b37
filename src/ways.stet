// What lies between two junctions, as someone who travels in one direction meets it.

pub type Tenths = Decimal(1)

// No real measurement comes near this. It keeps a route's sums far from overflowing.
pub const max_measure: Tenths = 1_000_000

// A length in meters, a curb's height in centimeters, or a steepness in percent.
pub type Amount = Tenths where 0 <= it <= max_measure

// A slope in percent or a rise in meters. It's negative on the way down.
pub type Change = Tenths where -max_measure <= it <= max_measure

// The height that she pushes herself up, in tenths of a millimeter. That's a tenth of a percent of
// a tenth of a meter, so sums of it are exact.
pub type Climbing = Int where it >= 0

pub const climbing_per_tenth = 1000

pub type Surface = asphalt | concrete | paving | calcada | cobbles | gravel | steps

// Whatever nobody has recorded is none.
pub data Sidewalk {
  length: Amount,
  slope: Change?,
  surface: Surface?,
  curb_up: Amount?,    // the highest curb to get up
  curb_down: Amount?,  // the highest curb to get down
}

// `elevator` is a position in the city's list of elevators.
pub data Ride { elevator: Size, rise: Change }

pub type Way = sidewalk(Sidewalk) | ride(Ride)

// The same way, traveled from its other end.
pub fn Way.reversed(self) -> Way {
  claim if self is :sidewalk(there) {
    result is :sidewalk(back)
      and back.slope == there.slope.map(slope => -slope)
      and back.curb_up == there.curb_down
      and back.curb_down == there.curb_up
      and back.surface == there.surface
      and back.length == there.length
  }

  claim if self is :ride(there) { result is :ride(back) and back.rise == -there.rise }

  claim every elevator: Size { result.rides(elevator) == @rides(elevator) }

  match self {
    :sidewalk(sidewalk) => :sidewalk(Sidewalk {
      ..sidewalk,
      slope: sidewalk.slope.map(slope => -slope),
      curb_up: sidewalk.curb_down,
      curb_down: sidewalk.curb_up,
    })
    :ride(ride) => :ride(Ride { ..ride, rise: -ride.rise })
  }
}

pub fn Way.rides(self, elevator: Size) -> Bool {
  // The claims about losing an elevator call this too, so a slip here would change what they say.
  claim match self {
    :ride(ride) => result == (ride.elevator == elevator)
    :sidewalk(_) => not result
  }

  self is :ride(ride) and ride.elevator == elevator
}

// In meters. A ride counts as the height that it covers.
pub fn Way.length(self) -> Amount {
  match self {
    :sidewalk(sidewalk) => sidewalk.length
    :ride(ride) => ride.rise.abs()
  }
}

// Going down gives nothing back, and a ride counts for nothing. This is none if nobody has measured
// the slope.
pub fn Way.climbing(self) -> Climbing? {
  match self {
    :sidewalk(sidewalk) => sidewalk.length.units * max((try sidewalk.slope).units, 0)
    :ride(_) => 0
  }
}

pub fn Way.lacks_a_figure(self) -> Bool {
  self is :sidewalk(sidewalk)
    and (sidewalk.slope is none
      or sidewalk.surface is none
      or sidewalk.curb_up is none
      or sidewalk.curb_down is none)
}

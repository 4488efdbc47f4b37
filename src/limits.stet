// Her limits, and the one rule that says whether she can use a way.
import ./ways { Amount, Climbing, Sidewalk, Surface, Tenths, Way }

// The defaults are cautious, and she's asked to review them before she sees any place.
pub data Limits {
  climb: Amount = 5,
  descent: Amount = 5,
  curb_up: Amount = 2,
  curb_down: Amount = 2,
  // The most climbing in a trip, in meters. The figure is kept while the limit is off.
  trip_climb: Amount = 20,
  is_trip_climb_on: Bool = false,
  surfaces: List<Surface> = [:asphalt, :concrete, :paving],
}

// All that decides where she can go. `closed` has positions in the city's list of elevators.
pub data Conditions { limits: Limits = Limits {}, closed: List<Size> = [] }

// The meaning of "within her limits" in every claim, for one way. `fits` has it for a whole trip.
pub spec fn respects(way: Way, conditions: Conditions) -> Bool {
  limits = conditions.limits
  match way {
    :ride(ride) => every closed in conditions.closed { closed != ride.elevator }
    :sidewalk(sidewalk) => sidewalk.slope is some(slope)
      and (if slope > 0 { slope <= limits.climb } else { -slope <= limits.descent })
      and sidewalk.curb_up is some(up)
      and up <= limits.curb_up
      and sidewalk.curb_down is some(down)
      and down <= limits.curb_down
      and sidewalk.surface is some(surface)
      and surface != :steps
      and limits.surfaces.has(surface)
  }
}

pub fn Conditions.allow(self, way: Way) -> Bool {
  claim result == respects(way, self)

  // No limits are generous enough for a slope that nobody has measured.
  claim if way is :sidewalk(sidewalk) and sidewalk.slope is none { not result }

  // She's never sent to an elevator that she has marked as closed.
  claim every elevator in @closed { not (result and way.rides(elevator)) }

  match way {
    :sidewalk(sidewalk) => @limits.allow(sidewalk)
    :ride(ride) => not @closed.has(ride.elevator)
  }
}

fn Limits.allow(self, sidewalk: Sidewalk) -> Bool {
  slope = sidewalk.slope else return false
  surface = sidewalk.surface else return false
  curb_up = sidewalk.curb_up else return false
  curb_down = sidewalk.curb_down else return false
  -@descent <= slope <= @climb
    and curb_up <= @curb_up
    and curb_down <= @curb_down
    and surface != :steps
    and @surfaces.has(surface)
}

// Whether a trip may climb this much. A meter is 10,000 of Climbing's units.
pub spec fn fits(limits: Limits, climbing: Int) -> Bool {
  not limits.is_trip_climb_on or climbing * 10 <= limits.trip_climb.units * 10_000
}

// The most that a trip may climb, or none if that limit is off.
pub fn Limits.budget(self) -> Climbing? {
  if @is_trip_climb_on { @trip_climb.units * ways.climbing_per_tenth } else { none }
}

// The limits that are numbers.
pub type Measure = climb | descent | curb_up | curb_down | trip_climb

pub fn Limits.measure(self, which: Measure) -> edit Amount {
  match which {
    :climb => @climb
    :descent => @descent
    :curb_up => @curb_up
    :curb_down => @curb_down
    :trip_climb => @trip_climb
  }
}

// A limit stops at zero, and at the largest figure that a city can have. One that's off keeps its
// figure.
pub fn Limits.adjust(edit self, which: Measure, change: Tenths) {
  spec before = old self
  claim @climb == adjusted(before.climb, which == :climb, change)
  claim @descent == adjusted(before.descent, which == :descent, change)
  claim @curb_up == adjusted(before.curb_up, which == :curb_up, change)
  claim @curb_down == adjusted(before.curb_down, which == :curb_down, change)
  claim @trip_climb
    == adjusted(before.trip_climb, which == :trip_climb and before.is_trip_climb_on, change)
  claim @surfaces == before.surfaces and @is_trip_climb_on == before.is_trip_climb_on

  if which == :trip_climb and not @is_trip_climb_on { return }
  edit amount = @measure(which)
  amount = (amount + change).clamp(0, ways.max_measure)
}

spec fn adjusted(amount: Amount, is_chosen: Bool, change: Tenths) -> Tenths {
  if is_chosen { min(max(amount + change, 0), ways.max_measure) } else { amount }
}

pub fn Limits.toggle(edit self, surface: Surface) {
  claim every other: Surface {
    @surfaces.has(other) == ((old @surfaces).has(other) != (other == surface))
  }

  claim self == Limits { ..old self, surfaces: @surfaces }

  if @surfaces.has(surface) {
    @surfaces.retain(other => other != surface)
  } else {
    @surfaces.push(surface)
  }
}

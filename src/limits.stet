// Her limits, and the one rule that says whether she can use a way.
import ./ways { Amount, Climbing, Sidewalk, Surface, Tenths, Way }

// The defaults are cautious, and she's asked to review them before she sees any place.
pub data Limits {
  // The steepest slopes are in percent, and the highest curbs in centimeters.
  slope_up: Amount = 5,
  slope_down: Amount = 5,
  curb_up: Amount = 2,
  curb_down: Amount = 2,
  // The most climbing in a trip, in meters. The figure is kept while the limit is off.
  max_climbing: Amount = 20,
  has_climbing_limit: Bool = false,
  surfaces: List<Surface> = [:asphalt, :concrete, :paving],
}

// All that decides where she can go. `closed` has positions in the city's list of elevators.
pub data Conditions { limits: Limits = Limits {}, closed: List<Size> = [] }

// The meaning of "within her limits" in every claim, for one way. `fits` has it for a whole trip.
pub spec fn respects(way: Way, conditions: Conditions) -> Bool {
  limits = conditions.limits
  match way {
    :ride(ride) => every closed in conditions.closed { closed != ride.elevator }
    :sidewalk(sidewalk) => sidewalk.slope is some(slope)
      and (if slope > 0 { slope <= limits.slope_up } else { -slope <= limits.slope_down })
      and sidewalk.curb_up is some(up)
      and up <= limits.curb_up
      and sidewalk.curb_down is some(down)
      and down <= limits.curb_down
      and sidewalk.surface is some(surface)
      and surface != :steps
      and limits.surfaces.has(surface)
  }
}

pub fn Conditions.allow(self, way: Way) -> Bool {
  claim result == respects(way, self)

  // No limits are generous enough for a slope that nobody has measured.
  claim if way is :sidewalk(sidewalk) and sidewalk.slope is none { not result }

  // She's never sent to an elevator that she has marked as closed.
  claim every elevator in @closed { not (result and way.rides(elevator)) }

  match way {
    :sidewalk(sidewalk) => @limits.allow(sidewalk)
    :ride(ride) => not @closed.has(ride.elevator)
  }
}

fn Limits.allow(self, sidewalk: Sidewalk) -> Bool {
  slope = sidewalk.slope else return false
  surface = sidewalk.surface else return false
  curb_up = sidewalk.curb_up else return false
  curb_down = sidewalk.curb_down else return false
  -@slope_down <= slope <= @slope_up
    and curb_up <= @curb_up
    and curb_down <= @curb_down
    and surface != :steps
    and @surfaces.has(surface)
}

// Whether a trip may climb this much. A meter is 10,000 of Climbing's units.
pub spec fn fits(limits: Limits, climbing: Int) -> Bool {
  not limits.has_climbing_limit or climbing * 10 <= limits.max_climbing.units * 10_000
}

// `max_climbing` in Climbing's units, or none if that limit is off.
pub fn Limits.climbing_limit(self) -> Climbing? {
  if @has_climbing_limit { @max_climbing.units * ways.climbing_per_tenth } else { none }
}

// The limits that are numbers.
pub type Measure = slope_up | slope_down | curb_up | curb_down | max_climbing

pub fn Limits.measure(self, which: Measure) -> edit Amount {
  match which {
    :slope_up => @slope_up
    :slope_down => @slope_down
    :curb_up => @curb_up
    :curb_down => @curb_down
    :max_climbing => @max_climbing
  }
}

// A limit stops at zero, and at the largest figure that a city can have. One that's off keeps its
// figure.
pub fn Limits.adjust(edit self, which: Measure, change: Tenths) {
  spec before = old self
  claim @slope_up == adjusted(before.slope_up, which == :slope_up, change)
  claim @slope_down == adjusted(before.slope_down, which == :slope_down, change)
  claim @curb_up == adjusted(before.curb_up, which == :curb_up, change)
  claim @curb_down == adjusted(before.curb_down, which == :curb_down, change)
  claim @max_climbing
    == adjusted(before.max_climbing, which == :max_climbing and before.has_climbing_limit, change)
  claim @surfaces == before.surfaces and @has_climbing_limit == before.has_climbing_limit

  if which == :max_climbing and not @has_climbing_limit { return }
  edit amount = @measure(which)
  amount = (amount + change).clamp(0, ways.max_measure)
}

spec fn adjusted(amount: Amount, is_chosen: Bool, change: Tenths) -> Tenths {
  if is_chosen { min(max(amount + change, 0), ways.max_measure) } else { amount }
}

pub fn Limits.toggle(edit self, surface: Surface) {
  claim every other: Surface {
    @surfaces.has(other) == ((old @surfaces).has(other) != (other == surface))
  }

  claim self == Limits { ..old self, surfaces: @surfaces }

  if @surfaces.has(surface) {
    @surfaces.retain(other => other != surface)
  } else {
    @surfaces.push(surface)
  }
}

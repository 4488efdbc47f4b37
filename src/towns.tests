// Cities for tests: the sample, and small towns of six junctions.
import sim
import ./city { City, Leg }
import ./city_files
import ./limits { Conditions, Limits }
import ./ways { Amount, Change, Ride, Sidewalk, Surface, Tenths, Way }

pub const junction_count = 6
pub const elevator_count = 3

pub type Junction = Int where 0 <= it < junction_count
pub type Elevator = Int where 0 <= it < elevator_count

// These are in tenths of a percent, and tenths of a centimeter.
pub type Slope = Int where -100 <= it <= 100
pub type Curb = Int where 0 <= it <= 40

pub data Street {
  slope: Slope? = 0,
  surface: Surface? = :asphalt,
  curb_up: Curb? = 0,
  curb_down: Curb? = 0,
}

// Under `hers` she can use a flat link both ways, a steep one only downhill, and an unmeasured one
// not at all. A lift goes up.
pub type Kind = flat | steep_down | unmeasured | lift(Elevator) | street(Street)

pub data Link { from: Junction, to: Junction, kind: Kind, length: u8 = 10 }

pub fn link(from: Junction, to: Junction, kind: Kind, length: u8 = 10) -> Link {
  Link { from, to, kind, length }
}

pub fn lift(elevator: Elevator, from: Junction, to: Junction, rise: Int) -> Link {
  (lower, upper) = if rise < 0 { (to, from) } else { (from, to) }
  link(lower, upper, :lift(elevator), u8(rise.abs()))
}

pub fn figures(kind: Kind) -> Street {
  match kind {
    :flat => Street {}
    :steep_down => Street { slope: -80 }
    :unmeasured => Street { slope: none }
    :street(given) => given
    :lift(_) => panic("a lift isn't a street")
  }
}

// All that she chooses. Her limits are in tenths.
pub data Traveler {
  start: Junction = 0,
  slope_up: Int = 60,
  slope_down: Int = 90,
  curb_up: Int = 20,
  curb_down: Int = 20,
  max_climbing: Int? = none,
  surfaces: List<Surface> = [:asphalt, :concrete, :paving],
  closed: List<Elevator> = [],
}

// Most are able enough to get somewhere, and can roll down more than they can climb.
pub fn any_traveler(closed: [Elevator] = []) -> Traveler {
  Traveler {
    start: sim.one_of([0, 1, 2, 3, 4, 5]),
    slope_up: sim.one_of([60, 50, 55, 0, 80]),
    slope_down: sim.one_of([90, 80, 100, 79, 50]),
    curb_up: sim.one_of([20, 15, 0, 40]),
    curb_down: sim.one_of([20, 25, 40, 10]),
    surfaces: Surface.all.filter(_ => Sim.below(8) < 7),
    closed,
  }
}

// A town in which a limit on climbing matters: most streets are usable both ways, and each climbs
// a few tenths of a meter, so that sums often equal a limit. Some climb a little more than that.
pub fn any_hills() -> List<Link> {
  List.filled_by(sim.one_of([8, 6, 10]), _ => {
    kind: Kind = match Sim.below(10) {
      0..=2 => :lift(sim.one_of([0, 1, 2]))
      3 => :steep_down
      else => :street(Street { slope: sim.one_of([0, 10, 20, 50, 51]) })
    }

    (from, to) = (Sim.below(junction_count), Sim.below(junction_count))
    link(from, to, kind, sim.one_of([10, 20, 30, 50, 0]))
  })
}

// She limits her climbing to about what a trip in such a town takes.
pub fn any_climber() -> Traveler {
  Traveler {
    start: Sim.below(junction_count),
    max_climbing: Sim.below(sim.one_of([12, 40])),
    closed: if Sim.below(3) == 2 { [0] } else { [] },
  }
}

pub fn hill(from: Junction, to: Junction, length: u8, tenths: Slope) -> Link {
  link(from, to, :street(Street { slope: tenths }), length)
}

pub fn Traveler.conditions(self) -> Conditions {
  Conditions {
    limits: Limits {
      slope_up: Tenths.units(@slope_up),
      slope_down: Tenths.units(@slope_down),
      curb_up: Tenths.units(@curb_up),
      curb_down: Tenths.units(@curb_down),
      max_climbing: Tenths.units(@max_climbing else 200),
      has_climbing_limit: @max_climbing is not none,
      surfaces: @surfaces,
    },
    closed: @closed.map(elevator => Size(elevator)),
  }
}

pub fn hers(closed: [Elevator] = []) -> Conditions { Traveler { closed }.conditions() }

pub fn town(links: [Link]) -> City {
  var city = City.new()
  for junction in 0..junction_count { _ = city.add_junction("Corner {junction}") }
  for elevator in 0..elevator_count { _ = city.add_elevator("Elevator {elevator}") }
  for at, each_link in links {
    city.link(each_link.from, each_link.to, Leg { name: "Link {at}", way: way_of(each_link) })
  }

  city
}

fn way_of(given: Link) -> Way {
  length = Tenths(given.length)
  if given.kind is :lift(elevator) { return :ride(Ride { elevator, rise: length }) }
  Street { slope, surface, curb_up, curb_down } = figures(given.kind)
  :sidewalk(Sidewalk {
    length,
    slope: slope.map(tenths => Change(Tenths.units(tenths))),
    surface,
    curb_up: curb_up.map(tenths => Amount(Tenths.units(tenths))),
    curb_down: curb_down.map(tenths => Amount(Tenths.units(tenths))),
  })
}

pub fn street(name: Str, length: Amount, slope: Change) -> Leg {
  Leg {
    name,
    way: :sidewalk(Sidewalk { length, slope, surface: :paving, curb_up: 1, curb_down: 2 }),
  }
}

pub fn ride(name: Str, rise: Change, elevator: Size = 0) -> Leg {
  Leg { name, way: :ride(Ride { elevator, rise }) }
}

pub const lisbon_segments: Str = embed "../lisbon/segments.csv"
pub const lisbon_elevators: Str = embed "../lisbon/elevators.csv"
pub const lisbon_places: Str = embed "../lisbon/places.csv"

pub fn lisbon() -> City {
  city_files.parse(lisbon_segments, lisbon_elevators, lisbon_places) catch e {
    panic("{e.message}")
  }
}

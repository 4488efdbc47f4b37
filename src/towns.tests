// Cities for tests: the sample, and small towns of six junctions, where she starts at the first.
import ./city { City, Leg }
import ./city_files
import ./limits { Conditions, Limits }
import ./ways { Amount, Change, Ride, Sidewalk, Way }

pub const junction_count = 6
pub const elevator_count = 3

pub type Junction = Int where 0 <= it < junction_count
pub type Elevator = Int where 0 <= it < elevator_count

// Under `hers` she can use a flat link both ways, a steep one only downhill, and an unmeasured one
// not at all.
pub type Kind = flat | steep_down | unmeasured | lift(Elevator)

pub data Link { from: Junction, to: Junction, kind: Kind, length: u8 = 10 }

pub fn link(from: Junction, to: Junction, kind: Kind, length: u8 = 10) -> Link {
  Link { from, to, kind, length }
}

pub fn hers(closed: [Elevator] = []) -> Conditions {
  Conditions {
    limits: Limits { climb: 6, descent: 9 },
    closed: closed.map(elevator => Size(elevator)),
  }
}

pub fn town(links: [Link]) -> City {
  var city = City.new()
  for junction in 0..junction_count { _ = city.add_junction("Corner {junction}") }
  for elevator in 0..elevator_count { _ = city.add_elevator("Elevator {elevator}") }
  for at, each_link in links {
    city.link(each_link.from, each_link.to, Leg { name: "Link {at}", way: way_of(each_link) })
  }

  city
}

fn way_of(given: Link) -> Way {
  length = ways.Tenths(given.length)
  level = Sidewalk { length, slope: 0, surface: :asphalt, curb_up: 0, curb_down: 0 }
  match given.kind {
    :flat => :sidewalk(level)
    :steep_down => :sidewalk(Sidewalk { ..level, slope: -8 })
    :unmeasured => :sidewalk(Sidewalk { ..level, slope: none })
    :lift(elevator) => :ride(Ride { elevator, rise: length })
  }
}

pub fn street(name: Str, length: Amount, slope: Change) -> Leg {
  Leg {
    name,
    way: :sidewalk(Sidewalk { length, slope, surface: :paving, curb_up: 1, curb_down: 2 }),
  }
}

pub fn ride(name: Str, rise: Change) -> Leg { Leg { name, way: :ride(Ride { elevator: 0, rise }) } }

// A model that shares nothing with the program. It returns the length of the shortest route that
// she can use, and only visits the junctions in `through`.
pub fn shortest(
  links: [Link],
  closed: [Elevator],
  from: Int,
  to: Int,
  through: [Int] = [0, 1, 2, 3, 4, 5],
) -> Int? {
  var best = Map<Int, Int>()
  if through.has(from) { best[from] = 0 }
  for _ in 0..junction_count {
    for given in links {
      (forward, backward) = match given.kind {
        :flat => (true, true)
        :steep_down => (true, false)
        :unmeasured => (false, false)
        :lift(elevator) => (not closed.has(elevator), not closed.has(elevator))
      }

      for (near, far, can_use) in [
        (given.from, given.to, forward),
        (given.to, given.from, backward),
      ] {
        if can_use and through.has(far) and best.get(near) is some(so_far) {
          total = so_far + given.length
          best[far] = min(total, best.get(far) else total)
        }
      }
    }
  }

  best.get(to)
}

// The junctions from which the model has a way to the first, whichever elevator is closed next.
pub fn secure_junctions(links: [Link], closed: [Elevator]) -> List<Int> {
  var secure = List<Int>()
  for corner in 0..junction_count {
    var has_way_back = true
    for lost in 0..elevator_count {
      if shortest(links, closed + [lost], corner, 0) is none { has_way_back = false }
    }

    if has_way_back { secure.push(corner) }
  }

  secure
}

pub const lisbon_segments: Str = embed "../lisbon/segments.csv"
pub const lisbon_elevators: Str = embed "../lisbon/elevators.csv"
pub const lisbon_places: Str = embed "../lisbon/places.csv"

pub fn lisbon() -> City {
  city_files.parse(lisbon_segments, lisbon_elevators, lisbon_places) catch e {
    panic("{e.message}")
  }
}

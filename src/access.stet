// Where she can go and come back from.
import ./city { City }
import ./limits { Conditions, respects }
import ./network { connects }

// A flag for each leg, which is set if it's within her limits.
pub spec fn usable(city: City, conditions: Conditions) -> [Bool] {
  city.legs.map(leg => respects(leg.way, conditions))
}

// Whether there's any route between two junctions whose legs are all within her limits.
pub spec fn can_travel(city: City, conditions: Conditions, from: Int, to: Int) -> Bool {
  connects(city.network.edges, usable(city, conditions), from, to)
}

pub fn usable_legs(city: City, conditions: Conditions) -> List<Bool> {
  claim result == usable(city, conditions)

  city.legs.map(leg => conditions.allow(leg.way))
}

pub type Reach = there_and_back | no_way_back | no_way_there

// Returns how far a trip from `start` to each junction would get.
pub fn reach(city: City, conditions: Conditions, start: Size) -> List<Reach> {
  require start < city.junctions.size

  claim result.size == city.junctions.size
  claim every junction, found in result {
    (found == :there_and_back)
      == (can_travel(city, conditions, start, junction)
        and can_travel(city, conditions, junction, start))
  }

  claim every junction, found in result {
    (found == :no_way_there) == not can_travel(city, conditions, start, junction)
  }

  open = usable_legs(city, conditions)
  there = city.network.reach(open, start, :away)
  back = city.network.reach(open, start, :toward)
  List.filled_by(there.size, junction => reach_of(there[junction], back[junction]))
}

table reach_of(can_get_there: Bool, can_get_back: Bool) -> Reach {
  true  | true  => :there_and_back
  true  | false => :no_way_back
  false | _     => :no_way_there
}

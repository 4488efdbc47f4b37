// Works out the elevators' rides from the heights of their stops. A *shaft* is the stops that a
// chain of one elevator's rows links, and heights can only be compared within one.
import ./ways { Ride, Tenths }

// Each stop begins in a shaft of its own, under the same number, at a height of 0.
type Stop { elevator: Size, junction: Text, shaft: Size, height: Tenths = 0 }

pub type Shafts {
  stops: List<Stop> = [],
  // Each stop's number, by its elevator and its junction's name.
  numbers: Map<(Size, Text), Size> = Map(),
  // The stops in each shaft. One that has been joined to another is left empty.
  members: List<List<Size>> = [],
}

// `implied` is the rise that the row should have had.
pub data Contradiction { implied: Tenths }

pub fn Shafts.new() -> Shafts { Shafts {} }

// This fails with a Contradiction if the stops are already linked, by another rise.
pub fn Shafts.add_row(edit self, from: Str, to: Str, ride: Ride) {
  (near, far) = (@stop(ride.elevator, from), @stop(ride.elevator, to))
  implied = far.height - near.height
  if near.shaft == far.shaft {
    if ride.rise != implied { fail Contradiction { implied } }
    return
  }

  // The smaller shaft moves, so that a long file is quick in any order.
  if @members[far.shaft].size <= @members[near.shaft].size {
    @join(far.shaft, near.shaft, ride.rise - implied)
  } else {
    @join(near.shaft, far.shaft, implied - ride.rise)
  }
}

fn Shafts.stop(edit self, elevator: Size, junction: Str) -> Stop {
  number = @numbers.get_or_insert((elevator, junction), @stops.size)
  if number == @stops.size {
    @stops.push(Stop { elevator, junction, shaft: number })
    @members.push([number])
  }

  @stops[number]
}

fn Shafts.join(edit self, moved: Size, kept: Size, raised_by: Tenths) {
  for number in replace(edit @members[moved], []) {
    @stops[number].shaft = kept
    @stops[number].height += raised_by
    @members[kept].push(number)
  }
}

// The name of each stop's junction.
pub fn Shafts.junctions(self) -> List<Text> { @stops.map(stop => stop.junction) }

// A ride from one stop to the next one up.
pub data Hop { from: Text, to: Text, ride: Ride }

// Any longer ride is made of these, so it passes just the stops between its ends. Stops at one
// height are stacked in the order of their names.
pub fn Shafts.hops(self) -> List<Hop> {
  var hops = List<Hop>()
  for numbers in @members {
    stack =
      numbers.map(number => @stops[number]).sorted_by(stop => (stop.height, stop.junction[..]))
    for at in 1..stack.size {
      (lower, upper) = (stack[at - 1], stack[at])

      // Some row spans this gap, so it's no larger than a rise may be.
      ride = Ride { elevator: lower.elevator, rise: upper.height - lower.height }
      hops.push(Hop { from: lower.junction, to: upper.junction, ride })
    }
  }

  hops
}

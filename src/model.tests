// The rules again, slowly and plainly, for the towns of towns.tests. It calls none of the program's
// code, so that a slip there can't be in here too.
import ./access { Reach }
import ./towns { Elevator, Junction, Link, Street, Traveler, elevator_count, junction_count }

const elevators: List<Elevator> = [0, 1, 2]

// How far one junction is above another, if any chain of the elevator's links joins them.
pub fn rise(links: [Link], elevator: Elevator, from: Junction, to: Junction) -> Int? {
  var heights: List<Int?> = List.filled(junction_count, none)
  heights[from] = 0
  rows = links.filter(row => row.kind == :lift(elevator))
  for _ in 1..junction_count {
    for row in rows {
      if heights[row.from] is some(lower) { heights[row.to] = lower + row.length }
      if heights[row.to] is some(upper) { heights[row.from] = upper - row.length }
    }
  }

  heights[to]
}

// Corrects each lift that disagrees with the earlier ones, so that the town's files would load. One
// that would then be too long for a Link is left out.
pub fn corrected(links: [Link]) -> List<Link> {
  var agreed = List<Link>()
  for row in links {
    if row.kind is :lift(elevator) and rise(agreed, elevator, row.from, row.to) is some(implied) {
      if implied.abs() <= 255 { agreed.push(towns.lift(elevator, row.from, row.to, implied)) }
    } else {
      agreed.push(row)
    }
  }

  agreed
}

// The town that files with these rows describe: its streets, and then a lift from each stop to the
// next one up. Stops at one height are in the order of their names, which is that of their numbers.
pub fn as_loaded(rows: [Link]) -> List<Link> {
  var links = rows.filter(row => row.kind is not :lift(_))
  for elevator in elevators {
    for stop in 0..junction_count {
      var above = List<(Int, Junction)>()
      for other in 0..junction_count {
        height = rise(rows, elevator, stop, other) else continue
        if height > 0 or (height == 0 and other > stop) { above.push((height, other)) }
      }

      if above.min() is some((height, next)) {
        links.push(towns.lift(elevator, stop, next, height))
      }
    }
  }

  links
}

// A link that she can use, as she meets it in one direction. `number` is its place among the links.
pub data Move { number: Size, from: Junction, to: Junction, length: Int, by: Means }

pub type Means = rolling(slope: Int, curb: Int) | riding(Elevator, is_up: Bool)

pub fn moves(links: [Link], her: Traveler) -> List<Move> {
  var usable = List<Move>()
  for number, given in links {
    for is_forward in [true, false] {
      (from, to) = if is_forward { (given.from, given.to) } else { (given.to, given.from) }
      by = if given.kind is :lift(elevator) {
        if her.closed.has(elevator) { continue }
        Means.riding(elevator, is_forward)
      } else {
        roll(towns.figures(given.kind), is_forward, her) else continue
      }

      usable.push(Move { number, from, to, length: given.length, by })
    }
  }

  usable
}

fn roll(street: Street, is_forward: Bool, her: Traveler) -> Means? {
  (slope, up, down) = if is_forward {
    (Int(try street.slope), try street.curb_up, try street.curb_down)
  } else {
    (-(try street.slope), try street.curb_down, try street.curb_up)
  }

  surface = try street.surface
  if slope > her.slope_up or -slope > her.slope_down { return none }
  if up > her.curb_up or down > her.curb_down { return none }
  if surface == :steps or not her.surfaces.has(surface) { return none }
  :rolling(slope, max(up, down))
}

// In tenths of a percent of a meter, which are millimeters.
pub fn climbing(route: [Move]) -> Int {
  route.sum(move => if move.by is :rolling(slope, _) and slope > 0 {
    move.length * slope
  } else {
    0
  })
}

fn shortest(usable: [Move], from: Junction, to: Junction) -> Int? {
  var best: List<Int?> = List.filled(junction_count, none)
  best[from] = 0
  for _ in 1..junction_count {
    for move in usable {
      total = (best[move.from] else continue) + move.length
      best[move.to] = min(total, best[move.to] else total)
    }
  }

  best[to]
}

fn fits(her: Traveler, millimeters: Int) -> Bool {
  her.max_climbing is not some(tenths) or millimeters <= tenths * 100
}

fn least_climbing(usable: [Move], from: Junction, to: Junction) -> Int? {
  shortest(usable.map(move => Move { ..move, length: climbing([move]) }), from, to)
}

pub fn reach(links: [Link], her: Traveler, junction: Junction) -> Reach {
  usable = moves(links, her)
  there = least_climbing(usable, her.start, junction) else return :no_way_there
  if not fits(her, there) { return :no_way_there }
  back = least_climbing(usable, junction, her.start) else return :no_way_back
  if fits(her, there + back) { :there_and_back } else { :no_way_back }
}

// Whether she'd have no way at all from the junction, if she had to close that elevator too.
fn is_cut_off(links: [Link], her: Traveler, junction: Junction, lost: Elevator) -> Bool {
  shortest(moves(links, Traveler { ..her, closed: her.closed + [lost] }), junction, her.start)
    is none
}

// The moves that never take her to a junction at which one elevator could cut her off.
fn secure_moves(links: [Link], her: Traveler) -> List<Move> {
  var secure = moves(links, her)
  for junction in 0..junction_count {
    for lost in 0..elevator_count {
      if is_cut_off(links, her, junction, lost) {
        secure.retain(move => move.from != junction and move.to != junction)
      }
    }
  }

  secure
}

// What she should be told about the trips from her start.
pub type Plan {
  her: Traveler,
  pub usable: List<Move>,
  secure: List<Move>,
  // For each elevator, the least climbing from each junction to the start without it.
  climbing_home: List<List<Int?>>,
}

pub fn Plan.new(links: [Link], her: Traveler) -> Plan {
  climbing_home = List.filled_by(elevator_count, lost => {
    remaining = moves(links, Traveler { ..her, closed: her.closed + [lost] })
    List.filled_by(junction_count, junction => least_climbing(remaining, junction, her.start))
  })

  Plan { her, usable: moves(links, her), secure: secure_moves(links, her), climbing_home }
}

pub fn Plan.is_flagged(self, junction: Junction) -> Bool {
  if @her.max_climbing is not none { return not @has_safe_trip(junction) }
  shortest(@secure, @her.start, junction) is none or shortest(@secure, junction, @her.start) is none
}

fn Plan.is_stranded(self, junction: Junction, climbed: Int, lost: Elevator) -> Bool {
  @climbing_home[lost][junction] is not some(home) or not fits(@her, climbed + home)
}

// Tries every trip, even one that goes around in circles. A state is where she is, what she has
// climbed, and whether she has been to the junction yet.
fn Plan.has_safe_trip(self, junction: Junction) -> Bool {
  var seen = Set<(Junction, Int, Bool)>()
  var waiting: List<(Junction, Int, Bool)> = [(@her.start, 0, @her.start == junction)]
  while waiting.pop() is some(state) {
    (at, climbed, has_been) = state
    if seen.has(state) or not fits(@her, climbed) { continue }
    seen.add(state)
    if elevators.any(lost => @is_stranded(at, climbed, lost)) { continue }
    if has_been and at == @her.start { return true }
    for move in @usable {
      if move.from == at {
        waiting.push((move.to, climbed + climbing([move]), has_been or move.to == junction))
      }
    }
  }

  false
}

// The length of the shortest route that can't cut her off, or else of the shortest of all.
pub fn Plan.length(self, from: Junction, to: Junction) -> Int {
  shortest(@secure, from, to) else shortest(@usable, from, to) else panic("she has no route")
}

// Each route that she might be given with no limit on climbing, since the rules don't say which.
fn Plan.routes(self, from: Junction, to: Junction) -> List<List<Move>> {
  allowed = if shortest(@secure, from, to) is none { @usable } else { @secure }
  routes_of(allowed, from, to).filter(route => length(route) == @length(from, to))
}

// The routes there and back that she may be given, among those of these lengths. She only gets
// other than her usual routes if those might not be allowed.
pub fn Plan.trips(self, junction: Junction, lengths: (Int, Int)) -> List<(List<Move>, List<Move>)> {
  usual = pairs(@routes(@her.start, junction), @routes(junction, @her.start))
  if usual.all(((there, back)) => @allows(junction, there + back)) {
    return usual.filter(((there, back)) => (length(there), length(back)) == lengths)
  }

  pairs(
    routes_of(@usable, @her.start, junction).filter(there => length(there) == lengths.0),
    routes_of(@usable, junction, @her.start).filter(back => length(back) == lengths.1),
  ).filter(((there, back)) => @allows(junction, there + back))
}

fn pairs(theres: [List<Move>], backs: [List<Move>]) -> List<(List<Move>, List<Move>)> {
  theres.flat_map(there => backs.map(back => (copy there, copy back)))
}

// Whether she may be given a trip of these moves: it fits, and it's safe unless there's a flag.
pub fn Plan.allows(self, junction: Junction, trip: [Move]) -> Bool {
  fits(@her, climbing(trip))
    and (elevators.all(lost => @strandings(trip, lost).is_empty()) or @is_flagged(junction))
}

// The move along the same link from its other end, if she can make it.
pub fn Plan.undo(self, move: Move) -> Move? {
  @usable.first_where(other => other.number == move.number and other.from == move.to)
}

// The same links in the opposite order, if she can use them all in that direction.
pub fn Plan.retraced(self, there: [Move]) -> List<Move>? {
  var back = List<Move>()
  for move in there { back.insert(0, try @undo(move)) }
  back
}

// The positions of the moves before which the loss of that elevator would strand her.
pub fn Plan.strandings(self, trip: [Move], lost: Elevator) -> List<Size> {
  List
    .filled_by(trip.size, at => Size(at))
    .filter(at => @is_stranded(trip[at].from, climbing(trip[..at]), lost))
}

// Each warning that she may be given about an elevator, as a junction and any total of climbing.
// Junctions with no way back at all come before the others, and then the place's own does. The
// total is the least for that junction.
pub fn Plan.warnings(self, there: [Move], back: [Move], lost: Elevator) -> List<(Junction, Int?)> {
  trip = there + back
  points = @strandings(trip, lost)
  traps = points.filter(at => @climbing_home[lost][trip[at].from] is none)
  worst = if traps.is_empty() { points } else { traps }
  named = if worst.has(there.size) { [there.size] } else { worst }
  named.map(at => {
    junction = trip[at].from
    totals = points
      .filter(other => trip[other].from == junction)
      .filter_map(
        other => @climbing_home[lost][junction].map(home => climbing(trip[..other]) + home)
      )
    (junction, totals.min())
  })
}

pub fn length(route: [Move]) -> Int { route.sum(move => move.length) }

// The routes that pass no junction twice.
pub fn routes_of(allowed: [Move], from: Junction, to: Junction) -> List<List<Move>> {
  if from == to { return [[]] }
  onward = allowed.filter(move => move.from != from and move.to != from)
  allowed
    .filter(move => move.from == from and move.to != from)
    .flat_map(first => routes_of(onward, first.to, to).map(rest => [first] + rest))
}

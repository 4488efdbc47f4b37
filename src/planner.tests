import ./model { Plan }
import ./town_trips { moves_of, planner_of }
import ./towns { Elevator, Link, Traveler, any_climber, any_hills, any_traveler, hill, link }

fn Planner.names(self, route: [Size]) -> List<Text> {
  route.map(leg => @survey.city.legs[leg].name)
}

test "she rolls down the short way, and climbs back the long way" {
  planner = planner_of([link(0, 1, :steep_down), link(0, 2, :flat, 50), link(2, 1, :flat, 60)])
  trip = planner.trip(1)
  expect planner.names(trip.there) == ["Link 0"]
    and planner.names(trip.back) == ["Link 2", "Link 1"]
  expect planner.length(1, :away) == 10 and planner.length(1, :toward) == 110
}

test "a shortcut that could strand her is passed over" {
  planner = planner_of([link(0, 1, :steep_down), link(1, 2, :lift(0)), link(0, 2, :flat, 200)])
  trip = planner.trip(2)
  expect planner.names(trip.there) == ["Link 2"] and trip.warnings.is_empty()
}

test "a place at the start needs no route" {
  expect planner_of([]).trip(0) == Trip { there: [], back: [], warnings: [] }
}

test "links of no length don't confuse the search" {
  planner = planner_of([
    link(0, 1, :flat, 0),
    link(1, 2, :flat, 0),
    link(2, 0, :flat, 0),
    link(2, 2, :flat, 0),
    link(2, 3, :flat),
  ])
  expect planner.trip(3).warnings.is_empty() and planner.length(3, :toward) == 10
}

test "each reachable junction has the model's shortest routes, and risks only if it's flagged" (
  links: List<Link>,
  closed: List<Elevator>,
) {
  her = any_traveler(closed)
  planner = planner_of(links, her)
  plan = Plan(links, her)
  for junction in 0..towns.junction_count {
    if not planner.survey.is_reachable(junction) { continue }
    trip = planner.trip(junction)
    expect trip.warnings.is_empty() != planner.survey.is_flagged(junction)
    for (route, direction, from, to) in [
      (trip.there, Direction.away, her.start, junction),
      (trip.back, Direction.toward, junction, her.start),
    ] {
      length = route.sum(leg => planner.survey.city.legs[leg].way.length().units)
      expect planner.length(junction, direction).units == length
      expect plan.length(from, to) * 10 == length
    }
  }
}

// The numbers of the links there, and of those back.
fn links_to(junction: Size, links: [Link], max_climbing: Int?) -> (List<Int>, List<Int>) {
  trip = planner_of(links, Traveler { max_climbing }).trip(junction)
  (trip.there.map(leg => Int(leg) / 2), trip.back.map(leg => Int(leg) / 2))
}

test "she keeps the short way while it fits, and then gets the shortest that climbs least" {
  links = [hill(0, 1, 50, 50), hill(1, 2, 50, -50), link(0, 2, :flat, 250), link(0, 2, :flat, 200)]
  expect links_to(2, links, each(none, 50)) == ([0, 1], [1, 0])
  expect links_to(2, links, each(49, 0)) == ([3], [3])
}

test "usual routes that fit are passed over if they aren't safe, but only if others are" {
  // From the elevator's foot it's 15 m up to the start, and from the cafe 10 m.
  links = [hill(0, 1, 250, -40), hill(1, 2, 100, -50), link(2, 0, :lift(0), 15)]
  expect links_to(1, links, each(200, 99)) == ([2, 1], [1, 2])
  expect links_to(1, links, each(199, 100)) == ([0], [0])
}

test "what she has climbed on the way to an elevator counts against the way home from it" {
  // She climbs 2.5 m, and then rolls down 5 m to the first elevator.
  links = [
    hill(0, 1, 50, 50),
    hill(1, 2, 100, -50),
    link(2, 3, :lift(0)),
    link(3, 0, :steep_down),
    link(0, 3, :lift(1), 255),
  ]
  expect links_to(3, links, 75) == ([0, 1, 2], [3])
  expect links_to(3, links, 74) == ([4], [3])
}

test "she keeps her usual routes just when the model allows them, and else gets two that it does" (
  _run: u64,
) {
  (links, her) = (any_hills(), any_climber())
  (planner, unlimited) =
    (planner_of(links, her), planner_of(links, Traveler { ..her, max_climbing: none }))
  plan = Plan(links, her)
  for junction in 0..towns.junction_count {
    if not planner.survey.is_reachable(junction) { continue }
    (trip, usual) = (planner.trip(junction), unlimited.trip(junction))
    (there, back) = (moves_of(trip.there, links, plan), moves_of(trip.back, links, plan))
    expect plan.allows(junction, there + back)
    expect model.routes_of(plan.usable, her.start, junction).has(there)
    expect model.routes_of(plan.usable, junction, her.start).has(back)
    expect planner.length(junction, :away) == Tenths(model.length(there))
    expect planner.length(junction, :toward) == Tenths(model.length(back))
    expect ((trip.there, trip.back) == (usual.there, usual.back))
      == plan.allows(junction, moves_of(usual.there + usual.back, links, plan))
  }
}

test "from anywhere in the sample, each trip passes its checks and passes no junction twice" {
  city = Frozen.of(towns.lisbon())
  conditions = Traveler { max_climbing: each(0, 50, 200, 400, 900) }.conditions()
  for start in 0..city.junctions.size {
    planner = Planner.new(Survey.new(city, conditions, start))
    for junction in 0..city.junctions.size {
      if not planner.survey.is_reachable(junction) { continue }
      trip = planner.trip(junction)
      for (route, from) in [(trip.there, Size(start)), (trip.back, Size(junction))] {
        passed = [from] + route.map(leg => city.network.edges[leg].to)
        expect Set.of(passed).size == passed.size
      }
    }
  }
}

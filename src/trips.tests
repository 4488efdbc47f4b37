import ./model { Plan }
import ./towns { Elevator, Link, Traveler, any_traveler, link, town }

fn planner_of(links: [Link], her: Traveler = Traveler {}) -> Planner {
  Planner.new(Survey.new(Frozen.of(town(links)), her.conditions(), her.start))
}

fn Planner.names(self, route: [Size]) -> List<Text> {
  route.map(leg => @survey.city.legs[leg].name)
}

test "she rolls down the short way, and climbs back the long way" {
  planner = planner_of([link(0, 1, :steep_down), link(0, 2, :flat, 50), link(2, 1, :flat, 60)])
  trip = planner.trip(1)
  expect planner.names(trip.there) == ["Link 0"]
    and planner.names(trip.back) == ["Link 2", "Link 1"]
  expect planner.length(1, :away) == 10 and planner.length(1, :toward) == 110
}

test "a shortcut that could strand her is passed over" {
  planner = planner_of([link(0, 1, :steep_down), link(1, 2, :lift(0)), link(0, 2, :flat, 200)])
  trip = planner.trip(2)
  expect planner.names(trip.there) == ["Link 2"] and trip.risks.is_empty()
}

test "a risk names the place if she'd be stranded there, and otherwise a point on the way" {
  deep = planner_of([link(0, 1, :lift(0)), link(1, 2, :lift(2))])
  expect deep.trip(2).risks
    == [Risk { elevator: 0, junction: 2 }, Risk { elevator: 2, junction: 2 }]

  valley = planner_of([link(0, 1, :steep_down), link(1, 2, :lift(0)), link(2, 0, :steep_down)])
  expect valley.trip(2).risks == [Risk { elevator: 0, junction: 1 }]
}

test "a place at the start needs no route" {
  expect planner_of([]).trip(0) == Trip { there: [], back: [], risks: [] }
}

test "links of no length don't confuse the search" {
  planner = planner_of([
    link(0, 1, :flat, 0),
    link(1, 2, :flat, 0),
    link(2, 0, :flat, 0),
    link(2, 2, :flat, 0),
    link(2, 3, :flat),
  ])
  expect planner.trip(3).risks.is_empty() and planner.length(3, :toward) == 10
}

test "each reachable junction has the model's shortest routes, and risks only if it's flagged" (
  links: List<Link>,
  closed: List<Elevator>,
) {
  her = any_traveler(closed)
  planner = planner_of(links, her)
  plan = Plan(links, her)
  for junction in 0..towns.junction_count {
    if not planner.survey.is_reachable(junction) { continue }
    trip = planner.trip(junction)
    expect trip.risks.is_empty() != planner.survey.is_flagged(junction)
    for (route, direction, from, to) in [
      (trip.there, Direction.away, her.start, junction),
      (trip.back, Direction.toward, junction, her.start),
    ] {
      length = route.sum(leg => planner.survey.city.legs[leg].way.length().units)
      expect planner.length(junction, direction).units == length
      expect plan.length(from, to) * 10 == length
    }
  }
}

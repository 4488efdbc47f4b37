import ./model { Plan }
import ./town_trips { check_warnings, moves_of, planner_of }
import ./towns { Link, Traveler, any_climber, any_hills, any_traveler, hill, link }
import ./warnings { Warning }

fn retrace_to(junction: Size, links: [Link], her: Traveler = Traveler {}) -> Trip {
  planner = planner_of(links, her)
  retrace(planner.survey, junction, planner.trip(junction).there)
}

test "she comes back along the very sidewalk that she took, and not one beside it" {
  links = [link(1, 0, :steep_down, 5), link(1, 0, :flat, 20), link(1, 2, :lift(0))]
  expect planner_of(links).trip(2).back == [5, 0]
  expect retrace_to(2, links) == Trip {
    there: [3, 4],
    back: [5, 2],
    warnings: [Warning { elevator: 0, junction: 2, danger: :no_way_back }],
  }
}

test "she isn't sent back up a slope or a curb that she could only get down" {
  one_way: towns.Kind = each(:steep_down, :street(towns.Street { curb_down: 21 }))
  links = [link(0, 1, one_way), link(1, 2, one_way), link(2, 0, :flat, 200)]
  expect retrace_to(2, links, Traveler { curb_down: 40 }) fails Obstacle.leg(3)
}

test "a retraced trip may climb as much as her limit, and no more" {
  links = [hill(0, 1, 200, 50), hill(1, 2, 100, -30), link(2, 0, :steep_down)]
  expect retrace_to(2, links, Traveler { max_climbing: 130 }).back == [3, 1]
  expect retrace_to(2, links, Traveler { max_climbing: 129 }) fails Obstacle.climbing(130_000)
}

test "a trip with no flag isn't retraced if an elevator could then strand her" {
  // If she rolls back down to the elevator and finds it broken, she has to climb the 3 m again.
  links = [link(0, 1, :lift(0)), hill(1, 2, 100, 30), link(2, 0, :steep_down)]
  expect retrace_to(2, links, Traveler { max_climbing: each(none, 60) }).warnings == []
  expect retrace_to(2, links, Traveler { max_climbing: 59 }) fails Obstacle.stranding(Warning {
    elevator: 0,
    junction: 1,
    danger: :over_limit(60_000),
  })
}

test "a trip is retraced just when the model allows it, with the model's warnings" (_run: u64) {
  (links, her) = (any_hills(), each(any_climber(), any_traveler()))
  (planner, plan) = (planner_of(links, her), Plan(links, her))
  for junction in 0..towns.junction_count {
    if not planner.survey.is_reachable(junction) { continue }
    usual = planner.trip(junction)
    there = moves_of(usual.there, links, plan)
    if plan.retraced(there) is some(back) and plan.allows(junction, there + back) {
      trip = retrace(planner.survey, junction, usual.there)
      expect trip.there == usual.there and moves_of(trip.back, links, plan) == back
      check_warnings(trip, links, plan)
    } else {
      expect retrace(planner.survey, junction, usual.there) fails _
    }
  }
}

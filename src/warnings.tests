import ./model { Plan }
import ./town_trips { check_warnings, planner_of }
import ./towns { Traveler, any_climber, any_hills, hill, link, town }

test "a warning names the place if she'd be stranded there, and otherwise a point on the way" {
  deep = planner_of([link(0, 1, :lift(0)), link(1, 2, :lift(2))])
  expect deep.trip(2).warnings == [
    Warning { elevator: 0, junction: 2, danger: :no_way_back },
    Warning { elevator: 2, junction: 2, danger: :no_way_back },
  ]

  valley = planner_of([link(0, 1, :steep_down), link(1, 2, :lift(0)), link(2, 0, :steep_down)])
  expect valley.trip(2).warnings == [Warning { elevator: 0, junction: 1, danger: :no_way_back }]
}

test "a warning gives what the climbing would come to, unless there'd be no way back at all" {
  links = [hill(0, 1, 160, 50), hill(1, 2, 200, -50), link(1, 2, :lift(0)), link(2, 3, :lift(1))]
  expect planner_of(links, Traveler { max_climbing: 179 }).trip(3).warnings == [
    Warning { elevator: 0, junction: 3, danger: :over_limit(180_000) },
    Warning { elevator: 1, junction: 3, danger: :no_way_back },
  ]
}

test "a junction that she passes twice has the total for the first time that she'd be stranded" {
  // She rides past junction 1 each way, and climbs 1 m in between. From that stop it's 10 m up to
  // the start. From the others, a second elevator would take her home.
  links = [
    hill(0, 1, 200, -50),
    link(1, 0, :lift(0)),
    link(1, 2, :lift(0)),
    hill(2, 3, 20, 50),
    link(3, 0, :lift(1), 255),
  ]
  (tenths, total) = each((99, 100_000), (100, 110_000))
  survey = Survey.new(Frozen.of(town(links)), Traveler { max_climbing: tenths }.conditions(), 0)
  legs: List<Size> = [3, 4, 6, 7, 5, 2]
  expect warnings_for(survey, legs, 3, climbing_so_far(survey.city.value, legs))
    == [Warning { elevator: 0, junction: 1, danger: :over_limit(total) }]
}

test "the warnings within a limit on climbing are the model's" (_run: u64) {
  (links, her) = (any_hills(), any_climber())
  (planner, plan) = (planner_of(links, her), Plan(links, her))
  for junction in 0..towns.junction_count {
    if not planner.survey.is_reachable(junction) { continue }
    check_warnings(planner.trip(junction), links, plan)
  }
}

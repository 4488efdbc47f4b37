import ./model { Plan }
import ./towns {
  Elevator, Link, Traveler, any_climber, any_hills, any_traveler, hers, hill, link, town,
}

fn survey_of(links: [Link], closed: [Elevator] = []) -> Survey {
  Survey.new(Frozen.of(town(links)), hers(closed), 0)
}

test "a trip is flagged if its only way back is one elevator" {
  survey = survey_of([link(0, 1, :steep_down), link(1, 0, :lift(0))])
  expect survey.is_reachable(1) and survey.is_flagged(1) and not survey.is_flagged(0)
  expect survey.would_strand(1, 0, 0) and not survey.would_strand(1, 0, 1)
}

test "a second elevator clears the flag, until it's closed" {
  links = [link(0, 1, :steep_down), link(1, 0, :lift(0)), link(1, 0, :lift(1))]
  expect not survey_of(links).is_flagged(1)
  expect survey_of(links, [1]).is_flagged(1)
}

test "two rides of one elevator are lost together" {
  expect survey_of([link(1, 0, :lift(0)), link(2, 0, :lift(0)), link(1, 2, :flat)]).is_flagged(1)
}

test "an elevator that she needs only to get there strands nobody" {
  survey = survey_of([link(0, 1, :lift(0)), link(1, 0, :steep_down)])
  expect survey.is_reachable(1) and not survey.is_flagged(1)
}

test "a trip is flagged if she could be stranded at an elevator on the way there" {
  survey = survey_of([link(0, 1, :steep_down), link(1, 2, :lift(0)), link(2, 0, :steep_down)])
  expect not survey.would_strand(2, 0, 0) and survey.would_strand(1, 0, 0) and survey.is_flagged(2)
}

test "a trip is flagged if she has to commit to one of two elevators on the way back" {
  survey = survey_of([
    link(0, 1, :steep_down),
    link(1, 2, :steep_down),
    link(1, 3, :steep_down),
    link(2, 0, :lift(0)),
    link(3, 0, :lift(1)),
  ])
  expect not survey.would_strand(1, 0, 0)
    and not survey.would_strand(1, 0, 1)
    and survey.is_flagged(1)
}

test "the flags agree with closing each elevator in the model" (
  links: List<Link>,
  closed: List<Elevator>,
) {
  her = any_traveler(closed)
  survey = Survey.new(Frozen.of(town(links)), her.conditions(), her.start)
  plan = Plan(links, her)
  for junction in 0..towns.junction_count {
    expect survey.is_flagged(junction) == plan.is_flagged(junction)
  }
}

fn is_flagged_at(links: [Link], max_climbing: Int, junction: Size) -> Bool {
  survey = Survey.new(Frozen.of(town(links)), Traveler { max_climbing }.conditions(), 0)
  expect survey.is_reachable(junction)
  survey.is_flagged(junction)
}

test "a spare way back only clears the flag if she'd have the strength left for it" {
  // She climbs 8 m to the elevator, and going around it would be 10 m more.
  links = [hill(0, 1, 160, 50), hill(1, 2, 200, -50), link(1, 2, :lift(0))]
  expect not is_flagged_at(links, 180, 2) and is_flagged_at(links, 179, 2)
}

test "a trip is flagged if she'd lack the strength at an elevator on the way" {
  // She rolls down 5 m to the elevator. From its top she rolls home, and can't come that way.
  links = [hill(0, 1, 100, -50), link(1, 2, :lift(0)), link(2, 0, :steep_down)]
  expect not is_flagged_at(links, 50, 2) and is_flagged_at(links, 49, 2)
}

test "the flags within a limit on climbing agree with trying every trip" (_run: u64) {
  (links, her) = (any_hills(), any_climber())
  survey = Survey.new(Frozen.of(town(links)), her.conditions(), her.start)
  plan = Plan(links, her)
  for junction in 0..towns.junction_count {
    expect survey.is_flagged(junction) == plan.is_flagged(junction)
  }
}

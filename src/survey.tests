import ./towns { Elevator, Junction, Link, hers, link, shortest, town }

fn survey_of(links: [Link], closed: [Elevator] = []) -> Survey {
  Survey.new(Frozen.of(town(links)), hers(closed), 0)
}

test "a trip is flagged if its only way back is one elevator" {
  found = survey_of([link(0, 1, :steep_down), link(1, 0, :lift(0))])
  expect found.is_reachable(1) and found.is_flagged(1) and not found.is_flagged(0)
  expect found.would_strand(1, 0) and not found.would_strand(1, 1)
}

test "a second elevator clears the flag, until it's closed" {
  links = [link(0, 1, :steep_down), link(1, 0, :lift(0)), link(1, 0, :lift(1))]
  expect not survey_of(links).is_flagged(1)
  expect survey_of(links, [1]).is_flagged(1)
}

test "two rides of one elevator are lost together" {
  expect survey_of([link(1, 0, :lift(0)), link(2, 0, :lift(0)), link(1, 2, :flat)]).is_flagged(1)
}

test "an elevator that she needs only to get there strands nobody" {
  found = survey_of([link(0, 1, :lift(0)), link(1, 0, :steep_down)])
  expect found.is_reachable(1) and not found.is_flagged(1)
}

test "a trip is flagged if she could be stranded at an elevator on the way there" {
  found = survey_of([link(0, 1, :steep_down), link(1, 2, :lift(0)), link(2, 0, :steep_down)])
  expect not found.would_strand(2, 0) and found.would_strand(1, 0) and found.is_flagged(2)
}

test "a trip is flagged if she has to commit to one of two elevators on the way back" {
  found = survey_of([
    link(0, 1, :steep_down),
    link(1, 2, :steep_down),
    link(1, 3, :steep_down),
    link(2, 0, :lift(0)),
    link(3, 0, :lift(1)),
  ])
  expect not found.would_strand(1, 0) and not found.would_strand(1, 1) and found.is_flagged(1)
}

test "the flags agree with closing each elevator in the model" (
  links: List<Link>,
  closed: List<Elevator>,
  junction: Junction,
) {
  secure = towns.secure_junctions(links, closed)
  has_secure_trip = shortest(links, closed, 0, junction, secure) is not none
    and shortest(links, closed, junction, 0, secure) is not none
  expect survey_of(links, closed).is_flagged(junction) == not has_secure_trip
}

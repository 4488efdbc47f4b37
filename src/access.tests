import ./model
import ./towns {
  Elevator, Link, Traveler, any_climber, any_hills, any_traveler, hers, hill, link, town,
}

test "an easy roll down isn't a trip if she can't climb back" {
  reaches = reach_from(
    town([link(0, 1, :flat), link(0, 2, :steep_down), link(3, 0, :steep_down)]),
    hers(),
    0,
  )
  expect reaches[..4] == [:there_and_back, :there_and_back, :no_way_back, :no_way_there]
}

test "the way back may be another way" {
  city = town([link(0, 1, :steep_down), link(1, 0, :lift(0))])
  expect reach_from(city, hers(), 0)[1] == :there_and_back
  expect reach_from(city, hers([0]), 0)[1] == :no_way_back
}

test "a segment with no slope isn't used, in either direction" {
  expect reach_from(town([link(0, 1, :unmeasured)]), hers(), 0)[1] == :no_way_there
  expect reach_from(town([link(0, 1, :steep_down), link(1, 0, :unmeasured)]), hers(), 0)[1]
    == :no_way_back
}

test "what she can reach agrees with the model" (links: List<Link>, closed: List<Elevator>) {
  her = any_traveler(closed)
  for junction, reach in reach_from(town(links), her.conditions(), her.start) {
    expect reach == model.reach(links, her, junction)
  }
}

fn reach_of_2(links: [Link], max_climbing: Int) -> Reach {
  reach_from(town(links), Traveler { max_climbing }.conditions(), 0)[2]
}

test "the way there and the way back share her limit on climbing, and may equal it" {
  (tenths, expected) =
    each((140, Reach.there_and_back), (139, :no_way_back), (100, :no_way_back), (99, :no_way_there))
  expect reach_of_2([hill(0, 1, 200, 50), hill(1, 2, 100, -40)], tenths) == expected
}

test "a long way round counts, if it climbs less" {
  over_the_top = [hill(0, 1, 100, 50), hill(1, 2, 100, -50)]
  expect reach_of_2(over_the_top, 0) == :no_way_there
  expect reach_of_2(over_the_top + [link(0, 2, :flat, 255)], 0) == :there_and_back
}

test "what she can reach within a limit on climbing agrees with the model" (_run: u64) {
  (links, her) = (any_hills(), any_climber())
  for junction, reach in reach_from(town(links), her.conditions(), her.start) {
    expect reach == model.reach(links, her, junction)
  }
}

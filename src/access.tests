import ./model
import ./towns { Elevator, Link, any_traveler, hers, link, town }

test "an easy roll down isn't a trip if she can't climb back" {
  found =
    reach(town([link(0, 1, :flat), link(0, 2, :steep_down), link(3, 0, :steep_down)]), hers(), 0)
  expect found[..4] == [:there_and_back, :there_and_back, :no_way_back, :no_way_there]
}

test "the way back may be another way" {
  city = town([link(0, 1, :steep_down), link(1, 0, :lift(0))])
  expect reach(city, hers(), 0)[1] == :there_and_back
  expect reach(city, hers([0]), 0)[1] == :no_way_back
}

test "a segment with no slope isn't used, in either direction" {
  expect reach(town([link(0, 1, :unmeasured)]), hers(), 0)[1] == :no_way_there
  expect reach(town([link(0, 1, :steep_down), link(1, 0, :unmeasured)]), hers(), 0)[1]
    == :no_way_back
}

test "what she can reach agrees with the model" (links: List<Link>, closed: List<Elevator>) {
  her = any_traveler(closed)
  for junction, found in reach(town(links), her.conditions(), her.start) {
    expect found == model.reach(links, her, junction)
  }
}

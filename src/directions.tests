import ./towns { ride, street }

test "a step has the whole length of a street, and its steepest parts" {
  route = [street("High St", 100, 2), street("High St", 50, -4.5), street("High St", 10, 3)]
  expect steps(route)
    == [:roll("High St", Effort { length: 160, slope_up: 3, slope_down: 4.5, curb: 2 })]
}

test "an elevator is one step, however many stops she passes" {
  route = [street("Tower", 20, 0), ride("Tower", 10), ride("Tower", 5), street("Quay", 30, -1)]
  expect steps(route) == [
    :roll("Tower", Effort { length: 20, curb: 2 }),
    :ride("Tower", 15),
    :roll("Quay", Effort { length: 30, slope_down: 1, curb: 2 }),
  ]
  expect effort(route) == Effort { length: 65, slope_down: 1, curb: 2 }
}

test "an empty route has no steps" { expect steps([]).is_empty() and effort([]) == Effort {} }

test "going down gives no climbing back, and a ride counts for nothing" {
  route = [
    street("Up", 200, 5),
    street("Down", 100, -4),
    ride("Lift", 30),
    street("Ramp", 0.1, 0.1),
  ]
  expect climbing(route) == 100_001 and climbing([]) == 0
}

import ./towns { ride, street }

fn over_the_hill() -> List<Leg> {
  [street("Up", 200, 5), ride("Lift", 30), street("Down", 100, -8)]
}

test "heights add up along the route, from its first junction or back from its last" {
  expect Profile.leaving(over_the_hill()).heights == [0.0, 10.0, 40.0, 32.0]
  expect Profile.returning(over_the_hill()).heights == [-32.0, -22.0, 8.0, 0.0]
}

test "sidewalks are drawn to scale, and a ride takes one column" {
  expect Profile.leaving(over_the_hill()).columns(4)
    == [:ground(2.5, [5]), :ground(7.5, [5]), :shaft(10.0, 40.0), :ground(36.0, [-8])]
}

test "a ride takes one column, however many stops she passes" {
  route = [
    street("Up", 200, 5),
    ride("Lift", 10),
    ride("Lift", 0),
    ride("Lift", 20),
    street("Down", 100, -8),
  ]
  expect Profile.leaving(route).columns(4) == Profile.leaving(over_the_hill()).columns(4)
}

test "a route that's only a ride, or has no length, still has a profile" {
  expect Profile.leaving([ride("Lift", -9)]).columns(2) == [:shaft(0.0, -9.0), :shaft(0.0, -9.0)]
  expect Profile.leaving([street("Door", 0, 3)]).columns(2).is_empty()
}

test "a profile fills its width, stays between its ends, and leaves nothing out" (
  parts: List<(u8, i8, Bool)>,
  width: u8,
) {
  route = [street("First", 1, 0)] + parts.map(((length, change, is_ride)) => {
    if is_ride {
      ride("Lift {length % 2}", ways.Tenths(change), elevator: length % 2)
    } else {
      street("Street", ways.Tenths(length), ways.Tenths(change))
    }
  })

  profile = Profile.leaving(route)
  columns = profile.columns(width)
  expect columns.size == width
  for column in columns {
    if column is :ground(height, _) { expect profile.lowest() <= height <= profile.highest() }
  }

  // Once there's room for any ground, every ride and every slope shows.
  rides = route.chunks_by(leg => leg.name[..]).count(legs => legs[0].way is :ride(_))
  if width <= rides { return }
  expect columns.count(column => column is :shaft(_, _)) == rides
  for leg in route {
    if leg.way is :sidewalk(sidewalk) {
      expect columns.any(column => column is :ground(_, slopes) and slopes.has(slope_of(sidewalk)))
    }
  }
}

test "a ride that begins at the very middle of a column isn't lost to rounding" {
  route = [street("Below", 250, 1), ride("Lift", 10), street("Above", 250, 1)]
  expect Profile.leaving(route).columns(20).count(column => column is :shaft(_, _)) == 1
}

test "each ride has one column, wherever it falls" {
  for width in 20..40 {
    for below in 1..30 {
      for above in 1..30 {
        route = [
          street("Below", ways.Tenths(below * 10), 1),
          ride("Lift", 10),
          street("Above", ways.Tenths(above * 10), 1),
          ride("Tower", -3, elevator: 1),
        ]
        shafts = Profile.leaving(route).columns(width).filter(column => column is :shaft(_, _))
        expect shafts.map(column => column is :shaft(from, to) and to > from) == [true, false]
      }
    }
  }
}

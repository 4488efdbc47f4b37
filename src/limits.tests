import ./ways { Change, Ride, max_measure }

const flat = Sidewalk { length: 10, slope: 0, surface: :asphalt, curb_up: 0, curb_down: 0 }
const hers = Limits { slope_up: 6, slope_down: 9, curb_up: 2, curb_down: 5 }

// Whether she can use it forward, and whether she can use it backward.
fn both_ways(sidewalk: Sidewalk, limits: Limits = hers) -> (Bool, Bool) {
  conditions = Conditions { limits }
  way = Way.sidewalk(sidewalk)
  (conditions.allow(way), conditions.allow(way.reversed()))
}

fn on_slope(slope: Change) -> (Bool, Bool) { both_ways(Sidewalk { ..flat, slope }) }

test on_slope {
  0    => (true, true)
  6    => (true, true)
  6.1  => (false, true)
  -6.1 => (true, false)
  -9   => (true, false)
  -9.1 => (false, false)
}

test "a curb that she can drop off may be too high to get back up" {
  expect both_ways(Sidewalk { ..flat, curb_down: 2 }) == (true, true)
  expect both_ways(Sidewalk { ..flat, curb_down: 5 }) == (true, false)
  expect both_ways(Sidewalk { ..flat, curb_down: 5.1 }) == (false, false)
  expect both_ways(Sidewalk { ..flat, curb_up: 2.1 }) == (false, true)
}

test "a surface has to be one that she accepts" {
  cobbled = Sidewalk { ..flat, surface: :cobbles }
  expect both_ways(cobbled) == (false, false)
  expect both_ways(cobbled, Limits { surfaces: [:cobbles] }) == (true, true)
}

test "no limits allow steps, or anything that isn't recorded" {
  boundless = Limits {
    slope_up: max_measure,
    slope_down: max_measure,
    curb_up: max_measure,
    curb_down: max_measure,
    surfaces: Surface.all,
  }

  sidewalk = each(
    Sidewalk { ..flat, slope: none },
    Sidewalk { ..flat, surface: none },
    Sidewalk { ..flat, curb_up: none },
    Sidewalk { ..flat, curb_down: none },
    Sidewalk { ..flat, surface: :steps },
  )
  expect both_ways(sidewalk, boundless) == (false, false)
}

test "closing one elevator leaves the others open" {
  conditions = Conditions { closed: [1] }
  expect conditions.allow(:ride(Ride { elevator: 0, rise: 30 }))
  expect not conditions.allow(:ride(Ride { elevator: 1, rise: 30 }))
}

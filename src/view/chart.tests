import extra/tui { Color }
import ../city { Leg }
import ../towns { ride, street }

const hers = Limits { slope_up: 5, slope_down: 10 }

// The colors along the bottom of a route's profile, from left to right, without repeats.
fn colors(route: [Leg]) -> List<Color> {
  profile = Profile.leaving(route)
  var session = ui.Session.new((40, 3))
  frame = session.render((edit provider) => with ui.View = edit provider {
    show(profile, Scale.new(profile, profile), hers, 3)
  })

  var along_the_bottom = frame.runs()[2]
    .filter(run => not run.style.dim and not run.text.is_blank())
    .map(run => run.style.color)
  along_the_bottom.dedup()
  along_the_bottom
}

fn color_of(slope: Change) -> List<Color> { colors([street("Rua", 100, slope)]) }

// Yellow begins past four fifths of her limit for the direction that she's going.
test color_of {
  0    => [:green]
  4    => [:green]
  4.1  => [:yellow]
  -4.1 => [:green]
  -8   => [:green]
  -8.1 => [:yellow]
}

test "each part of a route has its own color" {
  expect colors([street("Up", 100, 5), street("Down", 100, -5), street("Drop", 100, -9)])
    == [:yellow, :green, :yellow]
}

test "a steep ramp that's shorter than a column is still yellow" {
  (level, ramp) = (street("Quay", 500, 0), street("Ramp", 2, 5))
  expect colors([level, ramp, street("Square", 300, 0)]) == [:green, :yellow, :green]
  expect colors([ramp, level]) == [:yellow, :green]
  expect colors([level, ramp]) == [:green, :yellow]
  expect colors([level, ramp, ride("Lift", 9)]) == [:green, :yellow, :cyan]
}

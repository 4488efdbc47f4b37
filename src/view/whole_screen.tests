// Loads a random town from files, and changes everything that she can change, by keys. After each
// change, every page has to say just what the model does.
import sim
import ../limits { Conditions }
import ../model { Plan }
import ../town_files { Spot }
import ../towns { Elevator, Junction, Kind, Link, Street, Traveler, link }
import ../ways { Surface }
import ./user { User, escape, left, line_with, panel_rows, right }
import ../app

const corners: List<Junction> = [0, 1, 2, 3, 4, 5]

const spots: List<Spot> = [
  Spot { name: "Ana", kind: "cafe", junction: 4 },
  Spot { name: "Bia", kind: "shop", junction: 1 },
  Spot { name: "Eva", kind: "museum", junction: 5 },
  Spot { name: "Ivo", kind: "cafe", junction: 0 },
  Spot { name: "Rui", kind: "shop", junction: 3 },
  Spot { name: "Teo", kind: "museum", junction: 2 },
  Spot { name: "Zia", kind: "cafe", junction: 1 },
]

const offered: List<Surface> = [:asphalt, :concrete, :paving, :calcada, :cobbles, :gravel]

// The figures are near her first limits, so that a key or two changes where she can go.
fn any_links() -> List<Link> {
  // These steps make every junction exist, without joining any.
  var links = [link(0, 1, :street(Street { surface: :steps }))]
    + corners[2..].map(corner => link(0, corner, :street(Street { surface: :steps })))
  for _ in 0..sim.one_of([12, 8, 16]) {
    kind: Kind = if Sim.below(4) == 3 {
      :lift(sim.one_of([0, 1, 2]))
    } else {
      :street(Street {
        slope: rarely_unknown(sim.one_of([0, 30, 49, -50, 51, -55, 60, -80])),
        surface: rarely_unknown(sim.one_of([
          Surface.asphalt,
          :paving,
          :concrete,
          sim.one_of(offered),
        ])),
        curb_up: rarely_unknown(sim.one_of([0, 0, 10, 20, 21, 25])),
        curb_down: rarely_unknown(sim.one_of([0, 0, 10, 20, 21, 25])),
      })
    }

    links.push(link(sim.one_of(corners), sim.one_of(corners), kind, u8(Sim.below(100))))
  }

  links
}

fn rarely_unknown<T>(take figure: T) -> T? {
  if Sim.below(25) == 24 { none } else { figure }
}

// The program, beside what she believes that she has told it.
type Trial {
  links: List<Link>,
  user: User,
  her: Traveler = Traveler { climb: 50, descent: 50 },
  query: Text = "",
  // What she had chosen until her last change, if that was to an elevator.
  before_closure: Traveler? = none,
}

test "whatever she changes, every page says what the model does" (_run: u8) {
  set_time_limit(120s)
  links = any_links()
  var trial = Trial { links, user: User.new(Conditions {}, town_files.load(links, spots)) }
  trial.move_start()
  for _ in 0..10 {
    match Sim.below(8) {
      0..=2 => trial.change_figure()
      3 => trial.toggle_surface()
      4 | 5 => trial.toggle_elevator()
      6 => trial.move_start()
      else => trial.find()
    }

    trial.check_limits()
    trial.check_elevators()
    trial.check_places()
  }
}

fn Trial.move_start(edit self) {
  spot = sim.one_of(spots)
  _ = @user.turn_to(:start)
  _ = @user.types("{sim.one_of(["Corner {spot.junction}", spot.name])}\r")
  (@her.start, @before_closure) = (spot.junction, none)
}

fn Trial.change_figure(edit self) {
  (keys, tenths) = sim.one_of([(right, 5), (left, -5), ("+", 1), ("-", -1)])
  times = sim.one_of([1, 2, 6])
  label = sim.one_of(["slope up", "slope down", "curb up", "curb down"])
  _ = @user.turn_to(:limits)
  @user.choose_row(label)
  _ = @user.types(keys.repeat(times))

  edit limit = match label {
    "slope up" => @her.climb
    "slope down" => @her.descent
    "curb up" => @her.curb_up
    else => @her.curb_down
  }

  if limit == 0 and tenths < 0 { return }
  limit = max(limit + tenths * times, 0)
  @before_closure = none
}

fn Trial.toggle_surface(edit self) {
  surface = sim.one_of(offered)
  _ = @user.turn_to(:limits)
  @user.choose_row(surface.name)
  _ = @user.types(sim.one_of([" ", left, right]))
  (@her.surfaces, @before_closure) = (toggled(@her.surfaces, surface), none)
}

fn Trial.toggle_elevator(edit self) {
  if @elevators().is_empty() { return }
  elevator = sim.one_of(@elevators())
  _ = @user.turn_to(:elevators)
  @user.choose_row("Elevator {elevator}")
  _ = @user.types(" ")
  @before_closure = @her
  @her.closed = toggled(@her.closed, elevator)
}

fn toggled<T: Equal + Copy>(items: [T], item: T) -> List<T> {
  if items.has(item) { items.filter(other => other != item) } else { items + [item] }
}

fn Trial.find(edit self) {
  @query = sim.one_of(["", "cafe", "ia", "shop ia", "e"])
  _ = @user.turn_to(:places)
  _ = @user.types(escape)
  _ = @user.types(@query)
}

// In the order of the file.
fn Trial.elevators(self) -> List<Elevator> {
  var found = List<Elevator>()
  for given in @links {
    if given.kind is :lift(elevator) { found.push_unique(elevator) }
  }

  found
}

fn Trial.can_visit(self, her: Traveler, spot: Spot) -> Bool {
  model.reach(@links, her, spot.junction) == :there_and_back
}

fn Trial.why_not(self, spot: Spot) -> Text {
  if model.reach(@links, @her, spot.junction) == :no_way_back {
    "no way back"
  } else {
    "no way there"
  }
}

fn exact(tenths: Int) -> Text { "{tenths / 10}.{tenths % 10}" }

fn brief(tenths: Int) -> Text {
  if tenths % 10 == 0 { "{tenths / 10}" } else { exact(tenths) }
}

fn places(count: Size) -> Text {
  if count == 1 { "1 place" } else { "{count} places" }
}

// Turns to a page, and checks the heading that every page has.
fn Trial.look_at(edit self, page: app.Page) -> Text {
  shown = @user.turn_to(page)
  closed =
    ["", " 1 elevator closed", " 2 elevators closed", " 3 elevators closed"][@her.closed.size]
  slopes = "Slopes ↑{brief(@her.climb)}% ↓{brief(@her.descent)}%"
  curbs = "curbs ↑{brief(@her.curb_up)} ↓{brief(@her.curb_down)} cm"
  expect line_with(shown, "Slopes") == "{slopes} · {curbs} · from Corner {@her.start}{closed}"
  shown
}

fn Trial.check_limits(edit self) {
  var expected: List<Text> = [
    "Steepest slope up {exact(@her.climb)}%",
    "Steepest slope down {exact(@her.descent)}%",
    "Highest curb up {exact(@her.curb_up)} cm",
    "Highest curb down {exact(@her.curb_down)} cm",
  ]
  for surface in offered {
    expected.push("Roll on {surface.name} {if @her.surfaces.has(surface) { "yes" } else { "no" }}")
  }

  expected.push(
    "Within these you can get to {places(spots.count(spot => @can_visit(@her, spot)))} and back."
  )
  expect panel_rows(@look_at(:limits))[..expected.size] == expected
}

fn Trial.check_elevators(edit self) {
  shown = @look_at(:elevators)
  if @elevators().is_empty() { return }
  expect panel_rows(shown) == @elevators().map(elevator => {
    "Elevator {elevator} {if @her.closed.has(elevator) { "CLOSED" } else { "open" }}"
  })

  var just_now = List<Text>(), already = List<Text>()
  for spot in spots {
    if @can_visit(@her, spot) or not @can_visit(Traveler { ..@her, closed: [] }, spot) { continue }
    if @before_closure is some(earlier) and @can_visit(earlier, spot) {
      just_now.push("• {spot.name} {@why_not(spot)}")
    } else {
      already.push("{spot.name} {@why_not(spot)}")
    }
  }

  expect shown.contains(" {places(just_now.size + already.size)} off your list ")
  var expected = just_now + already
  if not just_now.is_empty() { expected.push("• dropped off just now") }
  plan = Plan(@links, @her)
  remaining = spots.filter(spot => @can_visit(@her, spot))
  expected.push("{places(remaining.size)} still on it")
  expected.push(
    "{remaining.count(spot => plan.is_flagged(spot.junction))} of those with elevator risk"
  )

  // With none closed, there's a hint of two lines first.
  expect panel_rows(shown, 1)[if @her.closed.is_empty() { 2 } else { 0 }..] == expected
}

fn Trial.check_places(edit self) {
  shown = @look_at(:places)
  plan = Plan(@links, @her)
  matches = spots.filter(
    spot => @query.words().all(word => "{spot.name} {spot.kind}".lower_ascii().contains(word))
  )
  listed = matches.filter(spot => @can_visit(@her, spot)).sorted_by(spot => {
    plan.length(@her.start, spot.junction) + plan.length(spot.junction, @her.start)
  })

  var expected = listed.map(spot => {
    (there, back) = (plan.length(@her.start, spot.junction), plan.length(spot.junction, @her.start))
    flag = if plan.is_flagged(spot.junction) { " ! elevator risk" } else { "" }
    "{spot.name} {spot.kind} {there} m {back} m{flag}"
  })

  var reasons = List<Text>()
  for reason in ["no way back", "no way there"] {
    count = matches.count(spot => not listed.has(spot) and @why_not(spot) == reason)
    if count > 0 { reasons.push("{count} with {reason}") }
  }

  expected.push(
    if reasons.is_empty() { "None left out." } else { "Left out: {reasons.join(", ")}." }
  )
  expect shown.contains(" {places(listed.size)} you can get to and back from ")

  // The first two rows are what she typed, and the titles of the columns.
  expect panel_rows(shown)[2..] == expected
}

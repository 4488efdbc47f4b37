// Loads a random town from files, and changes everything that she can change, by keys. After each
// change, every page has to say just what the model does.
import sim
import ../app
import ../limits { Conditions }
import ../model { Move, Plan, length }
import ../town_files { Spot }
import ../towns { Elevator, Junction, Kind, Link, Street, Traveler, link }
import ../ways { Surface }
import ./user { User, escape, left, line_with, panel_rows, right }

const corners: List<Junction> = [0, 1, 2, 3, 4, 5]

const spots: List<Spot> = [
  Spot { name: "Ana", kind: "cafe", junction: 4 },
  Spot { name: "Bia", kind: "shop", junction: 1 },
  Spot { name: "Eva", kind: "museum", junction: 5 },
  Spot { name: "Ivo", kind: "cafe", junction: 0 },
  Spot { name: "Rui", kind: "shop", junction: 3 },
  Spot { name: "Teo", kind: "museum", junction: 2 },
  Spot { name: "Zia", kind: "cafe", junction: 1 },
]

const offered: List<Surface> = [:asphalt, :concrete, :paving, :calcada, :cobbles, :gravel]

// The figures are near her first limits, so that a key or two changes where she can go.
fn any_links() -> List<Link> {
  // These steps make every junction exist, without joining any.
  var links = [link(0, 1, :street(Street { surface: :steps }))]
    + corners[2..].map(corner => link(0, corner, :street(Street { surface: :steps })))
  for _ in 0..sim.one_of([12, 8, 16]) {
    kind: Kind = if Sim.below(4) == 3 {
      :lift(sim.one_of([0, 1, 2]))
    } else {
      :street(Street {
        slope: rarely_unknown(sim.one_of([0, 30, 49, -50, 51, -55, 60, -80])),
        surface: rarely_unknown(sim.one_of([
          Surface.asphalt,
          :paving,
          :concrete,
          sim.one_of(offered),
        ])),
        curb_up: rarely_unknown(sim.one_of([0, 0, 10, 20, 21, 25])),
        curb_down: rarely_unknown(sim.one_of([0, 0, 10, 20, 21, 25])),
      })
    }

    links.push(link(sim.one_of(corners), sim.one_of(corners), kind, u8(Sim.below(100))))
  }

  model.corrected(links)
}

fn rarely_unknown<T>(take figure: T) -> T? {
  if Sim.below(25) == 24 { none } else { figure }
}

// A listed place, with the lengths there and back that the list gives.
data Entry { spot: Spot, lengths: (Int, Int) }

// The program, beside what she believes that she has told it.
type Trial {
  // What her files say, and the town that they describe.
  rows: List<Link>,
  links: List<Link>,
  user: User,
  her: Traveler = Traveler { slope_up: 50, slope_down: 50 },
  // The figure of her limit on climbing while that's off.
  kept_max_climbing: Int = 200,
  query: Text = "",
  // What she had chosen until her last change, if that was to an elevator.
  before_closure: Traveler? = none,
  // The place whose routes she left on the screen.
  opened: Entry? = none,
  // If she has asked to come back the way she went, the rows that the trip had before.
  before_r: List<Text>? = none,
}

test "whatever she changes, every page says what the model does" (_run: u8) {
  set_time_limit(120s)
  var trial = Trial.new()
  for _ in 0..10 {
    trial.change_something()
    trial.check_pages()
  }
}

test "with a limit on climbing too, every page says what the model does" (_run: u8) {
  set_time_limit(120s)
  var trial = Trial.new()
  trial.switch_climbing_limit()
  trial.change_climbing_limit(left, -10, sim.one_of([18, 16, 19, 13]))
  for _ in 0..8 {
    match Sim.below(8) {
      0..=3 => trial.change_something()
      4..=6 => {
        (keys, tenths) = sim.one_of([(right, 10), (left, -10), ("+", 1), ("-", -1)])
        trial.change_climbing_limit(keys, tenths, sim.one_of([1, 2]))
      }
      else => trial.switch_climbing_limit()
    }

    trial.check_pages()
  }
}

fn Trial.new() -> Trial {
  rows = any_links()
  var trial = Trial {
    rows,
    links: model.as_loaded(rows),
    user: User.new(Conditions {}, town_files.load(rows, spots)),
  }

  trial.user.session.resize((80, 40))  // The longest trip fits without scrolling.
  trial.move_start()
  trial
}

fn Trial.change_something(edit self) {
  match Sim.below(8) {
    0..=2 => @change_figure()
    3 => @toggle_surface()
    4 | 5 => @toggle_elevator()
    6 => @move_start()
    else => @find()
  }
}

fn Trial.check_pages(edit self) {
  @check_limits()
  @check_elevators()
  if @opened is some(entry) {
    @check_trip(entry)
  } else {
    listed = @check_places()
    @open_one_of(listed)
  }

  for _ in 0..sim.one_of([1, 2, 0]) { @press_r() }
}

fn Trial.move_start(edit self) {
  spot = sim.one_of(spots)
  _ = @user.turn_to(:start)
  _ = @user.types("{sim.one_of(["Corner {spot.junction}", spot.name])}\r")
  (@her.start, @before_closure, @opened) = (spot.junction, none, none)
}

fn Trial.change_figure(edit self) {
  (keys, tenths) = sim.one_of([(right, 5), (left, -5), ("+", 1), ("-", -1)])
  times = sim.one_of([1, 2, 6])
  label = sim.one_of(["slope up", "slope down", "curb up", "curb down"])
  _ = @user.turn_to(:limits)
  @user.choose_row(label)
  _ = @user.types(keys.repeat(times))

  edit limit = match label {
    "slope up" => @her.slope_up
    "slope down" => @her.slope_down
    "curb up" => @her.curb_up
    else => @her.curb_down
  }

  if limit == 0 and tenths < 0 { return }
  limit = max(limit + tenths * times, 0)
  (@before_closure, @opened) = (none, none)
}

fn Trial.switch_climbing_limit(edit self) {
  _ = @user.turn_to(:limits)
  @user.choose_row("Most climbing")
  _ = @user.types(" ")
  if @her.max_climbing.take() is some(tenths) {
    @kept_max_climbing = tenths
  } else {
    @her.max_climbing = @kept_max_climbing
  }

  (@before_closure, @opened) = (none, none)
}

fn Trial.change_climbing_limit(edit self, key: Str, tenths: Int, times: Size) {
  _ = @user.turn_to(:limits)
  @user.choose_row("Most climbing")
  _ = @user.types(key.repeat(times))
  limit = @her.max_climbing else return
  if limit == 0 and tenths < 0 { return }
  (@her.max_climbing, @before_closure, @opened) = (max(limit + tenths * times, 0), none, none)
}

fn Trial.toggle_surface(edit self) {
  surface = sim.one_of(offered)
  _ = @user.turn_to(:limits)
  @user.choose_row(surface.name)
  _ = @user.types(sim.one_of([" ", left, right]))
  (@her.surfaces, @before_closure, @opened) = (toggled(@her.surfaces, surface), none, none)
}

fn Trial.toggle_elevator(edit self) {
  if @elevators().is_empty() { return }
  elevator = sim.one_of(@elevators())
  _ = @user.turn_to(:elevators)
  @user.choose_row("Elevator {elevator}")
  _ = @user.types(" ")
  (@before_closure, @opened) = (@her, none)
  @her.closed = toggled(@her.closed, elevator)
}

fn toggled<T: Equal + Copy>(items: [T], item: T) -> List<T> {
  if items.has(item) { items.filter(other => other != item) } else { items + [item] }
}

fn Trial.find(edit self) {
  @query = sim.one_of(["", "cafe", "ia", "shop ia", "e"])
  _ = @user.turn_to(:places)
  if @opened.take() is not none { _ = @user.types(escape) }
  _ = @user.types(escape)
  _ = @user.types(@query)
}

// In the order of the file.
fn Trial.elevators(self) -> List<Elevator> {
  var named = List<Elevator>()
  for given in @rows {
    if given.kind is :lift(elevator) { named.push_unique(elevator) }
  }

  named
}

fn Trial.can_visit(self, her: Traveler, spot: Spot) -> Bool {
  model.reach(@links, her, spot.junction) == :there_and_back
}

fn Trial.why_not(self, spot: Spot) -> Text {
  if model.reach(@links, @her, spot.junction) == :no_way_back {
    "no way back"
  } else {
    "no way there"
  }
}

fn exact(tenths: Int) -> Text { "{tenths / 10}.{tenths % 10}" }

fn brief(tenths: Int) -> Text {
  if tenths % 10 == 0 { "{tenths / 10}" } else { exact(tenths) }
}

fn places(count: Size) -> Text {
  if count == 1 { "1 place" } else { "{count} places" }
}

// Turns to a page, and checks the heading that every page has.
fn Trial.look_at(edit self, page: app.Page) -> Text {
  shown = @user.turn_to(page)
  closed =
    ["", " 1 elevator closed", " 2 elevators closed", " 3 elevators closed"][@her.closed.size]
  slopes = "Slopes ↑{brief(@her.slope_up)}% ↓{brief(@her.slope_down)}%"
  curbs = "curbs ↑{brief(@her.curb_up)} ↓{brief(@her.curb_down)} cm"
  climbing = @her.max_climbing.map(tenths => "Climb {brief(tenths)} m · ") else ""

  // The count of closures is at the end of the first row, even if the rest takes two.
  expect line_with(shown, "Slopes").ends_with(closed)
  heading = shown.cut_text("╭").0.lines()[1..].join(" ").words().list().join(" ")
  (before, after) = if closed.is_empty() { (heading[..], none) } else { heading.cut_text(closed) }
  expect "{before}{after else ""}" == "{climbing}{slopes} · {curbs} · from Corner {@her.start}"
  shown
}

fn Trial.check_limits(edit self) {
  var expected: List<Text> = [
    "Steepest slope up {exact(@her.slope_up)}%",
    "Steepest slope down {exact(@her.slope_down)}%",
    "Highest curb up {exact(@her.curb_up)} cm",
    "Highest curb down {exact(@her.curb_down)} cm",
    "Most climbing in a trip {@her.max_climbing.map(tenths => "{exact(tenths)} m") else "no limit"}",
  ]
  for surface in offered {
    expected.push("Roll on {surface.name} {if @her.surfaces.has(surface) { "yes" } else { "no" }}")
  }

  expected.push(
    "Within these you can get to {places(spots.count(spot => @can_visit(@her, spot)))} and back."
  )
  expect panel_rows(@look_at(:limits))[..expected.size] == expected
}

fn Trial.check_elevators(edit self) {
  shown = @look_at(:elevators)
  if @elevators().is_empty() { return }
  expect panel_rows(shown) == @elevators().map(elevator => {
    "Elevator {elevator} {if @her.closed.has(elevator) { "CLOSED" } else { "open" }}"
  })

  var just_now = List<Text>(), already = List<Text>()
  for spot in spots {
    if @can_visit(@her, spot) or not @can_visit(Traveler { ..@her, closed: [] }, spot) { continue }
    if @before_closure is some(earlier) and @can_visit(earlier, spot) {
      just_now.push("• {spot.name} {@why_not(spot)}")
    } else {
      already.push("{spot.name} {@why_not(spot)}")
    }
  }

  expect shown.contains(" {places(just_now.size + already.size)} off your list ")
  var expected = just_now + already
  if not just_now.is_empty() { expected.push("• dropped off just now") }
  plan = Plan(@links, @her)
  remaining = spots.filter(spot => @can_visit(@her, spot))
  expected.push("{places(remaining.size)} still on it")
  expected.push(
    "{remaining.count(spot => plan.is_flagged(spot.junction))} of those with elevator risk"
  )

  // With none closed, there's a hint of two lines first.
  expect panel_rows(shown, 1)[if @her.closed.is_empty() { 2 } else { 0 }..] == expected
}

fn Trial.matches(self) -> List<Spot> {
  spots.filter(
    spot => @query.words().all(word => "{spot.name} {spot.kind}".lower_ascii().contains(word))
  )
}

// The rules leave some choice of routes, so their lengths are read from the screen, and then
// checked.
fn Trial.listed(self, plan: Plan, shown: Str) -> List<Entry> {
  entries = @matches().filter(spot => @can_visit(@her, spot)).map(spot => {
    [there, back] = line_with(shown, "{spot.name} ").words().filter_map(word => word.to_int())
      else panic("{spot.name} hasn't two distances in:\n{shown}")
    Entry { spot, lengths: (there, back) }
  })

  expect entries.all(entry => not plan.trips(entry.spot.junction, entry.lengths).is_empty())
  entries.sorted_by(entry => entry.lengths.0 + entry.lengths.1)
}

fn Trial.check_places(edit self) -> List<Entry> {
  shown = @look_at(:places)
  plan = Plan(@links, @her)
  listed = @listed(plan, shown)
  var expected = listed.map(entry => {
    Entry { spot, lengths: (there, back) } = entry
    flag = if plan.is_flagged(spot.junction) { " ! elevator risk" } else { "" }
    "{spot.name} {spot.kind} {there} m {back} m{flag}"
  })

  var reasons = List<Text>()
  for reason in ["no way back", "no way there"] {
    count = @matches().count(spot => not @can_visit(@her, spot) and @why_not(spot) == reason)
    if count > 0 { reasons.push("{count} with {reason}") }
  }

  expected.push(
    if reasons.is_empty() { "None left out." } else { "Left out: {reasons.join(", ")}." }
  )
  expect shown.contains(" {places(listed.size)} you can get to and back from ")

  // The first two rows are what she typed, and the titles of the columns.
  expect panel_rows(shown)[2..] == expected
  listed
}

// She leaves it open, so that the next change has to close it.
fn Trial.open_one_of(edit self, listed: [Entry]) {
  if listed.is_empty() { return }
  entry = sim.one_of(listed)
  @user.choose_row(entry.spot.name)
  _ = @user.types("\r")
  (@opened, @before_r) = (entry, none)
  @check_trip(entry)
}

fn Trial.press_r(edit self) {
  entry = @opened else return
  (before, after) = (panel_rows(@user.types("")), panel_rows(@user.types("r")))
  if @before_r.take() is some(usual) { expect after == usual } else { @before_r = before }
  @check_trip(entry)
}

fn Trial.check_trip(edit self, entry: Entry) {
  spot = entry.spot
  shown = @look_at(:places)
  expect shown.contains(" {spot.name} · {spot.kind} ")
  rows = panel_rows(shown)
  if spot.junction == @her.start {
    expect rows == ["It's right where you start."]
    return
  }

  plan = Plan(@links, @her)
  expect rows.any(row => row.starts_with("! If")) == plan.is_flagged(spot.junction)
  is_right = plan.trips(spot.junction, entry.lengths).any(((there, back)) => {
    usual = @before_r else return @describes(plan, rows, there, back)
    @describes(plan, usual, there, back) and @answers_r(plan, usual, rows, spot.junction, there)
  })

  if not is_right {
    panic("these aren't the model's routes and warnings:\n{shown}")
  }
}

// Whether the page retraces the way there if the model allows that, and otherwise only says why
// not.
fn Trial.answers_r(
  self,
  plan: Plan,
  usual: [Text],
  rows: [Text],
  junction: Junction,
  there: [Move],
) -> Bool {
  if plan.retraced(there) is some(back) and plan.allows(junction, there + back) {
    others = rows.filter(row => row != "Back the way you came")
    return others.size == rows.size - 1 and @describes(plan, others, there, back)
  }

  rows.last_items(usual.size) == usual and @reasons_against(plan, there).any(reason => {
    rows[..rows.size - usual.size].join(" ") == "You can't retrace the way there: {reason}"
  })
}

// Each reason that she may be given for not coming back along this route.
fn Trial.reasons_against(self, plan: Plan, there: [Move]) -> List<Text> {
  if there.last_where(move => plan.undo(move) is none) is some(barred) {
    return ["{name_of(barred)} is outside your limits in the other direction."]
  }

  back = plan.retraced(there) else panic("she can undo every move")
  if @her.max_climbing is some(tenths) and model.climbing(there + back) > tenths * 100 {
    return ["that would bring the trip's climbing to {climbed(there + back)}, over your limit."]
  }

  @elevators().flat_map(lost => plan.warnings(there, back, lost).map(((junction, total)) => {
    warning(lost, junction, total).replace("! If", "if you do and")
  }))
}

// Whether a trip's page has the warnings, the figures and the steps of these two routes.
fn Trial.describes(self, plan: Plan, rows: [Text], there: [Move], back: [Move]) -> Bool {
  var warnings = @elevators().map(lost => {
    plan.warnings(there, back, lost).map(((junction, total)) => warning(lost, junction, total))
  })

  warnings.retain(wordings => not wordings.is_empty())
  if warnings.is_empty() {
    warnings.push(["You'd have a way back if any one elevator failed."])
  }

  // A warning that gives a total takes two rows.
  var done = 0
  for wordings in warnings {
    if wordings.has(rows[done]) {
      done += 1
    } else if wordings.has("{rows[done]} {rows[done + 1]}") {
      done += 2
    } else {
      return false
    }
  }

  (outward, homeward) = (steps(there), steps(back))
  side_by_side = List.filled_by(max(outward.size, homeward.size), row => {
    Text("{outward.get(row) else ""} {homeward.get(row) else ""}".trim())
  })

  // The profiles are between the figures and the steps, and end with their lowest height.
  last_of_profiles = rows[rows.size - side_by_side.size - 1]
  climbing = "{climbed(there)} there, {climbed(back)} back, {climbed(there + back)} in all"
  rows[done] == "Climbing: {climbing}"
    and rows[done + 1] == "There: {length(there)} m Back: {length(back)} m"
    and rows[done + 2] == "{hardest(there)} {hardest(back)}"
    and rows.last_items(side_by_side.size) == side_by_side
    and not last_of_profiles.contains("Link")
    and not last_of_profiles.contains("Elevator")
}

fn warning(lost: Elevator, junction: Junction, total: Int?) -> Text {
  millimeters =
    total else return "! If Elevator {lost} fails, there's no way back from Corner {junction}."
  "! If Elevator {lost} fails, getting back from Corner {junction} would bring the trip's climbing to {rounded_up(millimeters)}, over your limit."
}

fn rounded_up(millimeters: Int) -> Text { "{exact((millimeters + 99) / 100)} m" }

fn climbed(route: [Move]) -> Text { rounded_up(model.climbing(route)) }

fn hardest(route: [Move]) -> Text {
  curb = route.map(move => if move.by is :rolling(_, height) { height } else { 0 }).max() else 0
  "Steepest {steepest(route)}, curbs {brief(curb)} cm"
}

fn steepest(route: [Move]) -> Text {
  slopes = route.map(move => if move.by is :rolling(slope, _) { slope } else { 0 })
  (slope_up, slope_down) = (slopes.max() else 0, -(slopes.min() else 0))
  if slope_up <= 0 and slope_down <= 0 { return "0%" }
  up = if slope_up > 0 { "↑{brief(slope_up)}%" } else { "" }
  down = if slope_down > 0 { "↓{brief(slope_down)}%" } else { "" }
  "{up} {down}".trim()
}

// Each street has a name of its own, but rides in one elevator are one step.
fn steps(route: [Move]) -> List<Text> {
  route.chunks_by(move => name_of(move)).map(moves => {
    name = name_of(moves[0])
    if moves[0].by is :rolling(_, _) { return "{name} {length(moves)} m {steepest(moves)}" }
    rise = moves.sum(move => if move.by is :riding(_, true) { move.length } else { -move.length })
    "{name} {if rise < 0 { "down" } else { "up" }} {rise.abs()} m"
  })
}

fn name_of(move: Move) -> Text {
  if move.by is :riding(elevator, _) { "Elevator {elevator}" } else { "Link {move.number}" }
}

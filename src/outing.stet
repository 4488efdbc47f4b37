// What she's looking at once she has picked a start. This knows nothing about the screen.
import ./closures { is_dropped }
import ./guide { Guide, can_visit, has_safe_trip }
import ./limits { Conditions, Limits }
import ./survey { Survey }
import ./trips { Obstacle, Planner, Trip, has_right_warnings, leads_there_and_back }

// A place that she has opened, and the trip that she's shown.
pub data Visit { place: Size, trip: Trip, way_back: WayBack = :usual }

// If she's refused the way she came, she keeps her usual way back.
pub type WayBack = usual | retraced | refused(Obstacle)

fn Visit.new(planner: Planner, place: Size) -> Visit {
  Visit { place, trip: planner.trip(planner.survey.city.places[place].junction) }
}

fn Visit.retraced(self, found: Survey) -> Visit {
  trip = trips.retrace(found, found.city.places[@place].junction, @trip.there) catch obstacle {
    return Visit { ..self, way_back: :refused(obstacle) }
  }

  Visit { ..self, trip, way_back: :retraced }
}

pub type Outing {
  pub readonly guide: Guide,
  pub readonly visit: Frozen<Visit>? = none,
  // The places that the closed elevators keep off her list. If her last change was to close one,
  // the first `just_dropped` of them are those that it cost her.
  pub readonly dropped: List<Size>,
  pub readonly just_dropped: Size = 0,
  // The selected rows of the guide's list, and of the city's elevators.
  pub selected: Size = 0,
  pub elevator_row: Size = 0,
}
  claim every place: Size {
    @dropped.has(place) == is_dropped(@guide.planner.survey, place)
  }

  // An opened trip is never left over from other limits, closures or another start. It's the one
  // that she'd get by opening the place again.
  claim if @visit is some(opened) {
    can_visit(@guide.planner.survey, opened.place)
      and opened.trip
        == @guide.planner.trip(@guide.planner.survey.city.places[opened.place].junction)
  }

  // So its routes, its warnings and its place's flag are right for what she has now.
  claim if @visit is some(opened) { is_right(opened.value, @guide.planner.survey) }
  claim every method {
    identical(@guide.planner.survey.city, (old @guide).planner.survey.city)
  }

spec fn is_right(opened: Visit, found: Survey) -> Bool {
  if opened.place >= found.city.places.size { return false }
  junction = found.city.places[opened.place].junction
  leads_there_and_back(found, junction, opened.trip)
    and has_right_warnings(found, opened.trip)
    and has_safe_trip(found, junction) == opened.trip.risks.is_empty()
}

pub fn Outing.new(take first: Guide) -> Outing {
  claim identical(result.guide, first)

  Outing { dropped: closures.dropped(first.planner.survey), guide: first }
}

pub fn Outing.narrow(edit self, query: Str) {
  claim identical(@guide.planner, (old @guide).planner) and @guide.query == query

  @guide.narrow(query)
  @selected = 0
}

pub fn Outing.open_selected(edit self) {
  claim identical(@guide, old @guide)
  claim if @guide.listed.get(old @selected) is some(place) {
    @visit is some(opened) and opened.place == place
  }

  place = @guide.listed.get(@selected) else return
  @visit = Frozen.of(Visit.new(@guide.planner.value, place))
}

// Asks to come back the way she went, or takes that back.
pub fn Outing.toggle_way_back(edit self) {
  opened = @visit else return
  if opened.trip.there.is_empty() { return }
  usual = Visit.new(@guide.planner.value, opened.place)
  @visit =
    Frozen.of(if opened.way_back is :usual { usual.retraced(@guide.planner.survey) } else { usual })
}

pub fn Outing.close_visit(edit self) {
  claim identical(@guide, old @guide) and @visit is none

  @visit = none
}

pub fn Outing.set_limits(edit self, limits: Limits) {
  claim @guide.conditions() == Conditions { ..(old @guide).conditions(), limits }
  claim @guide.start() == (old @guide).start()

  @replan(Conditions { ..@guide.conditions(), limits }, @guide.start())
}

pub fn Outing.set_start(edit self, start: Size) {
  require start < @guide.planner.survey.city.junctions.size

  claim @guide.start() == start and @guide.conditions() == (old @guide).conditions()

  @replan(copy @guide.conditions(), start)
}

pub fn Outing.toggle_elevator(edit self, elevator: Size) {
  spec before = (old @guide).conditions()
  claim every other: Size {
    @guide.conditions().closed.has(other) == (before.closed.has(other) != (other == elevator))
  }

  claim @guide.conditions().limits == before.limits and @guide.start() == (old @guide).start()

  // The places that are marked as just dropped are those that she could visit until now.
  claim every row, place in @dropped {
    (row < @just_dropped) == can_visit((old @guide).planner.survey, place)
  }

  earlier = @guide.planner
  closed = earlier.survey.conditions.closed
  toggled = if closed.has(elevator) {
    closed.filter(other => other != elevator)
  } else {
    closed + [elevator]
  }

  @replan(Conditions { ..earlier.survey.conditions, closed: toggled }, @guide.start())

  places = earlier.survey.city.places
  just_now = @dropped.filter(place => earlier.survey.is_reachable(places[place].junction))
  already = @dropped.filter(place => not earlier.survey.is_reachable(places[place].junction))
  (@dropped, @just_dropped) = (just_now + already, just_now.size)
}

fn Outing.replan(edit self, conditions: Conditions, start: Size) {
  require start < @guide.planner.survey.city.junctions.size

  claim @guide.conditions() == conditions and @guide.start() == start
  claim @just_dropped == 0

  @visit = none
  @guide.replan(conditions, start)
  @dropped = closures.dropped(@guide.planner.survey)
  (@just_dropped, @selected) = (0, 0)
}

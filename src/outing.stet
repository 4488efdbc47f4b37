// What she's looking at once she has picked a start. This knows nothing about the screen.
import ./city { City, retraces }
import ./closures { is_dropped }
import ./guide { Guide, can_visit, has_safe_trip }
import ./limits { Conditions, Limits }
import ./planner { Planner }
import ./retracing { retrace }
import ./safety { is_cut_off }
import ./survey { Survey }
import ./trips { Obstacle, Trip, has_right_warnings, may_be_given }

// A place that she has opened, and the trip that she's shown.
pub data Visit { place: Size, trip: Trip, way_back: WayBack = :usual }

// If she's refused the way she came, she keeps her usual way back.
pub type WayBack = usual | retraced | refused(Obstacle)

fn Visit.new(planner: Planner, place: Size) -> Visit {
  Visit { place, trip: planner.trip(planner.survey.city.places[place].junction) }
}

fn Visit.retraced(self, survey: Survey) -> Visit {
  proved require is_right(self, survey)

  trip = retrace(survey, survey.city.places[@place].junction, @trip.there) catch obstacle {
    return Visit { ..self, way_back: :refused(obstacle) }
  }

  Visit { ..self, trip, way_back: :retraced }
}

pub type Outing {
  pub readonly guide: Guide,
  pub readonly visit: Frozen<Visit>? = none,
  // The places that the closed elevators keep off her list. If her last change was to close one,
  // the first `just_dropped` of them are those that it cost her.
  pub readonly dropped: List<Size>,
  pub readonly just_dropped: Size = 0,
  // The selected rows of the guide's list, and of the city's elevators.
  pub selected: Size = 0,
  pub elevator_row: Size = 0,
}
  claim every place: Size {
    @dropped.has(place) == is_dropped(@guide.planner.survey, place)
  }

  // An opened trip is never left over from other limits, closures or another start. It's the one
  // that she'd get by opening the place again, apart from a way back that retraces the way there.
  claim if @visit is some(opened) {
    can_visit(@guide.planner.survey, opened.place)
      and follows(
        opened.value,
        @guide.planner.trip(@guide.planner.survey.city.places[opened.place].junction),
        @guide.planner.survey.city.value,
      )
  }

  // So its routes, its warnings and its place's flag are right for what she has now.
  claim if @visit is some(opened) { is_right(opened.value, @guide.planner.survey) }

  // If one failed elevator could trap her anywhere on its routes, it says so.
  claim if @visit is some(opened) { hides_no_trap(opened.trip, @guide.planner.survey) }

  // She's only refused a way back that she mustn't be given.
  claim if @visit is some(opened) and opened.way_back is :refused(_) {
    not may_retrace(opened.value, @guide.planner.survey)
  }
  claim every method {
    identical(@guide.planner.survey.city, (old @guide).planner.survey.city)
  }

spec fn follows(opened: Visit, usual: Trip, city: City) -> Bool {
  if opened.way_back is :retraced {
    opened.trip.there == usual.there and retraces(city, opened.trip.back, usual.there)
  } else {
    opened.trip == usual
  }
}

spec fn is_right(opened: Visit, survey: Survey) -> Bool {
  if opened.place >= survey.city.places.size { return false }
  junction = survey.city.places[opened.place].junction
  may_be_given(survey, junction, opened.trip.there, opened.trip.back)
    and has_right_warnings(survey, opened.trip)
    and has_safe_trip(survey, junction) == opened.trip.warnings.is_empty()
}

// Each junction of a round trip begins one of its legs.
spec fn hides_no_trap(trip: Trip, survey: Survey) -> Bool {
  claim if has_right_warnings(survey, trip) { result }

  every lost in 0..survey.city.elevators.size {
    every leg in trip.there + trip.back {
      if survey.city.network.edges.get(leg) is some(edge)
          and is_cut_off(survey.city.value, survey.conditions, survey.start, edge.from, lost) {
        trip.warnings.any(warning => warning.elevator == lost and warning.danger is :no_way_back)
      }
    }
  }
}

spec fn may_retrace(opened: Visit, survey: Survey) -> Bool {
  there = opened.trip.there
  may_be_given(
    survey,
    survey.city.places[opened.place].junction,
    there,
    survey.city.backwards(there),
  )
}

pub fn Outing.new(take guide: Guide) -> Outing {
  claim identical(result.guide, guide)

  Outing { dropped: closures.dropped(guide.planner.survey), guide }
}

pub fn Outing.narrow(edit self, query: Str) {
  claim identical(@guide.planner, (old @guide).planner) and @guide.query == query

  @guide.narrow(query)
  @selected = 0
}

pub fn Outing.open_selected(edit self) {
  claim identical(@guide, old @guide)
  claim if @guide.listed.get(old @selected) is some(place) {
    @visit is some(opened) and opened.place == place
  }

  place = @guide.listed.get(@selected) else return
  @visit = Frozen.of(Visit.new(@guide.planner.value, place))
}

// Asks to come back the way she went, or takes that back.
pub fn Outing.toggle_way_back(edit self) {
  claim identical(@guide, old @guide)
  claim if (old @visit) is some(before) {
    @visit is some(after) and is_toggled(before.value, after.value, @guide.planner.survey)
  } else {
    @visit is none
  }

  opened = @visit else return
  if opened.trip.there.is_empty() { return }
  usual = Visit.new(@guide.planner.value, opened.place)
  @visit =
    Frozen.of(if opened.way_back is :usual { usual.retraced(@guide.planner.survey) } else { usual })
}

// A place right at the start has no routes to change.
spec fn is_toggled(before: Visit, after: Visit, survey: Survey) -> Bool {
  there = before.trip.there
  if there.is_empty() { return after == before }
  if after.place != before.place or after.trip.there != there { return false }
  if before.way_back is not :usual { return after.way_back is :usual }
  if may_retrace(before, survey) {
    after.way_back is :retraced and after.trip.back == survey.city.backwards(there)
  } else {
    after.way_back is :refused(_) and after.trip == before.trip
  }
}

// Nothing calls this. It's here for its claim, which can't make calls that edit.
pub fn toggling_twice_restores_the_routes(take outing: Outing) -> Bool {
  claim result

  before = outing.visit else return true
  prove if before.way_back is :retraced {
    before.trip.back == outing.guide.planner.survey.city.backwards(before.trip.there)
  }

  outing.toggle_way_back()
  outing.toggle_way_back()
  prove if before.way_back is :retraced {
    outing.visit is some(last) and last.trip.back == before.trip.back
  }

  prove if before.way_back is :usual {
    outing.visit is some(last) and last.trip.back == before.trip.back
  }

  outing.visit is some(after)
    and after.trip.there == before.trip.there
    and after.trip.back == before.trip.back
}

pub fn Outing.close_visit(edit self) {
  claim identical(@guide, old @guide) and @visit is none

  @visit = none
}

pub fn Outing.set_limits(edit self, limits: Limits) {
  claim @guide.conditions() == Conditions { ..(old @guide).conditions(), limits }
  claim @guide.start() == (old @guide).start()

  @replan(Conditions { ..@guide.conditions(), limits }, @guide.start())
}

pub fn Outing.set_start(edit self, start: Size) {
  require start < @guide.planner.survey.city.junctions.size

  claim @guide.start() == start and @guide.conditions() == (old @guide).conditions()

  @replan(copy @guide.conditions(), start)
}

pub fn Outing.toggle_elevator(edit self, elevator: Size) {
  spec before = (old @guide).conditions()
  claim every other: Size {
    @guide.conditions().closed.has(other) == (before.closed.has(other) != (other == elevator))
  }

  claim @guide.conditions().limits == before.limits and @guide.start() == (old @guide).start()

  // The places that are marked as just dropped are those that she could visit until now.
  claim every row, place in @dropped {
    (row < @just_dropped) == can_visit((old @guide).planner.survey, place)
  }

  earlier = @guide.planner
  closed = earlier.survey.conditions.closed
  toggled = if closed.has(elevator) {
    closed.filter(other => other != elevator)
  } else {
    closed + [elevator]
  }

  @replan(Conditions { ..earlier.survey.conditions, closed: toggled }, @guide.start())

  places = earlier.survey.city.places
  just_now = @dropped.filter(place => earlier.survey.is_reachable(places[place].junction))
  already = @dropped.filter(place => not earlier.survey.is_reachable(places[place].junction))
  (@dropped, @just_dropped) = (just_now + already, just_now.size)
}

fn Outing.replan(edit self, conditions: Conditions, start: Size) {
  require start < @guide.planner.survey.city.junctions.size

  claim @guide.conditions() == conditions and @guide.start() == start
  claim @just_dropped == 0

  @visit = none
  @guide.replan(conditions, start)
  @dropped = closures.dropped(@guide.planner.survey)
  (@just_dropped, @selected) = (0, 0)
}

// What she's looking at once she has picked a start. This knows nothing about the screen.
import ./access { usable }
import ./guide { Guide }
import ./limits { Conditions, Limits }
import ./network { is_path }
import ./survey { Survey }
import ./trips { Trip }

// A place that she has opened.
pub data Visit { place: Size, trip: Trip }

pub type Outing {
  pub readonly guide: Guide,
  pub readonly visit: Frozen<Visit>? = none,
  // A row of the guide's list.
  pub selected: Size = 0,
}
  // The routes on the screen are never left over from other limits, closures or another start.
  claim if @visit is some(opened) { leads_there_and_back(opened.value, @guide.planner.survey) }

spec fn leads_there_and_back(opened: Visit, found: Survey) -> Bool {
  if opened.place >= found.city.places.size { return false }
  edges = found.city.network.edges
  within_limits = usable(found.city.value, found.conditions)
  junction = found.city.places[opened.place].junction
  is_path(edges, within_limits, opened.trip.there, found.start, junction)
    and is_path(edges, within_limits, opened.trip.back, junction, found.start)
}

pub fn Outing.new(take first: Guide) -> Outing { Outing { guide: first } }

pub fn Outing.narrow(edit self, query: Str) {
  @guide.narrow(query)
  @selected = 0
}

pub fn Outing.open_selected(edit self) {
  place = @guide.listed.get(@selected) else return
  @visit = Frozen.of(Visit { place, trip: @guide.planner.trip(@guide.place(place).junction) })
}

pub fn Outing.close_visit(edit self) { @visit = none }

pub fn Outing.set_limits(edit self, limits: Limits) {
  claim @guide.conditions() == Conditions { ..(old @guide).conditions(), limits }

  @replan(Conditions { ..@guide.conditions(), limits }, @guide.start())
}

pub fn Outing.set_start(edit self, start: Size) {
  require start < @guide.planner.survey.city.junctions.size

  claim @guide.start() == start and @guide.conditions() == (old @guide).conditions()

  @replan(copy @guide.conditions(), start)
}

fn Outing.replan(edit self, conditions: Conditions, start: Size) {
  require start < @guide.planner.survey.city.junctions.size

  claim @guide.conditions() == conditions and @guide.start() == start

  @visit = none
  @guide.replan(conditions, start)
  @selected = 0
}

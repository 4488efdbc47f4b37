// The list of places that she can visit. It's worked out again whenever anything that it depends on
// changes, and nothing outside this module can change those behind its back.
import ./access { Reach, can_travel }
import ./city { City, Place }
import ./limits { Conditions }
import ./search { Index }
import ./survey { Survey }
import ./trips { Planner }

// The large parts are Frozen, because the interface copies its state for each key.
pub type Guide {
  pub readonly planner: Frozen<Planner>,
  pub readonly query: Text,
  // The places that match the query, whether or not she can visit them.
  pub readonly matches: List<Size>,
  // Those that she can, with the shortest round trip first.
  pub readonly listed: List<Size>,
  index: Frozen<Index>,
}
  claim @index.keys.size == @planner.survey.city.places.size
  claim every place in @listed { can_visit(@planner.survey, place) }
  claim every place in @matches { @listed.has(place) == can_visit(@planner.survey, place) }
  claim if @query.is_empty() {
    every place in 0..@index.keys.size { @matches.has(place) }
  }

// Whether there's a route to the place and a route back, each within all her limits.
pub spec fn can_visit(found: Survey, place: Size) -> Bool {
  place < found.city.places.size
    and can_travel(
      found.city.value,
      found.conditions,
      found.start,
      found.city.places[place].junction,
    )
    and can_travel(
      found.city.value,
      found.conditions,
      found.city.places[place].junction,
      found.start,
    )
}

pub fn Guide.new(streets: Frozen<City>, conditions: Conditions, start: Size) -> Guide {
  require start < streets.junctions.size

  claim result.planner.survey.conditions == conditions and result.planner.survey.start == start
  claim identical(result.planner.survey.city, streets)

  index = Index.new(streets.places.map(place => "{place.name} {place.kind}"))
  Guide.of(Frozen.of(Planner.new(Survey.new(streets, conditions, start))), Frozen.of(index), "")
}

fn Guide.of(planner: Frozen<Planner>, index: Frozen<Index>, query: Str) -> Guide {
  require index.keys.size == planner.survey.city.places.size

  claim identical(result.planner, planner) and result.query == query

  places = planner.survey.city.places
  matches = index.matching(query)
  var listed = matches.filter(place => planner.survey.is_reachable(places[place].junction))
  listed.sort_by_int(place => {
    junction = places[place].junction
    (planner.length(junction, :away) + planner.length(junction, :toward)).units
  })

  Guide { planner, query, matches, listed, index }
}

pub fn Guide.narrow(edit self, query: Str) {
  claim identical(@planner, old @planner) and @query == query

  self = Guide.of(@planner, @index, query)
}

pub fn Guide.replan(edit self, conditions: Conditions, start: Size) {
  require start < @planner.survey.city.junctions.size

  claim @planner.survey.conditions == conditions and @planner.survey.start == start
  claim identical(@planner.survey.city, (old @planner).survey.city)

  found = Survey.new(@planner.survey.city, conditions, start)
  self = Guide.of(Frozen.of(Planner.new(found)), @index, @query)
}

pub fn Guide.conditions(self) -> read Conditions { @planner.survey.conditions }

pub fn Guide.start(self) -> Size { @planner.survey.start }

pub fn Guide.place(self, place: Size) -> read Place { @planner.survey.city.places[place] }

pub fn Guide.reach(self, place: Size) -> Reach { @planner.survey.reach[@place(place).junction] }

pub fn Guide.is_flagged(self, place: Size) -> Bool {
  @planner.survey.is_flagged(@place(place).junction)
}

// Counts all the places that she can visit, whatever she has typed.
pub fn Guide.reachable_count(self) -> Size {
  @planner.survey.city.places.count(place => @planner.survey.is_reachable(place.junction))
}

// Counts those of them whose trips are flagged.
pub fn Guide.flagged_count(self) -> Size {
  found = @planner.survey
  found.city.places.count(
    place => found.is_reachable(place.junction) and found.is_flagged(place.junction)
  )
}

// The list of places that she can visit. It's worked out again whenever anything that it depends on
// changes, and nothing outside this module can change those behind its back.
import ./access { Reach, can_travel }
import ./city { City, Place }
import ./limits { Conditions }
import ./planner { Planner }
import ./safety
import ./search { Index }
import ./survey { Survey }

// The large parts are Frozen, because the interface copies its state for each key.
pub type Guide {
  pub readonly planner: Frozen<Planner>,
  pub readonly query: Text,
  // The places that match the query, whether or not she can visit them.
  pub readonly matches: List<Size>,
  // Those that she can, with the shortest round trip first.
  pub readonly listed: List<Size>,
  index: Frozen<Index>,
}
  claim @index.keys.size == @planner.survey.city.places.size
  claim every place in @listed { can_visit(@planner.survey, place) and @matches.has(place) }
  claim every place in @matches { @listed.has(place) == can_visit(@planner.survey, place) }
  claim if @query.is_empty() {
    every place in 0..@index.keys.size { @matches.has(place) }
  }

// Whether there's a route to the place and a route back that together are within all her limits.
pub spec fn can_visit(survey: Survey, place: Size) -> Bool {
  place < survey.city.places.size and has_round_trip(survey, survey.city.places[place].junction)
}

spec fn has_round_trip(survey: Survey, junction: Int) -> Bool {
  access.has_round_trip(survey.city.value, survey.conditions, survey.start, junction)
}

pub spec fn has_safe_trip(survey: Survey, junction: Int) -> Bool {
  safety.has_safe_trip(survey.city.value, survey.conditions, survey.start, junction)
}

pub fn Guide.new(city: Frozen<City>, conditions: Conditions, start: Size) -> Guide {
  require start < city.junctions.size

  claim result.planner.survey.conditions == conditions and result.planner.survey.start == start
  claim identical(result.planner.survey.city, city)

  index = Index.new(city.places.map(place => "{place.name} {place.kind}"))
  Guide.of(Frozen.of(Planner.new(Survey.new(city, conditions, start))), Frozen.of(index), "")
}

fn Guide.of(planner: Frozen<Planner>, index: Frozen<Index>, query: Str) -> Guide {
  require index.keys.size == planner.survey.city.places.size

  claim identical(result.planner, planner) and result.query == query

  places = planner.survey.city.places
  matches = index.matching(query)
  var listed = matches.filter(place => planner.survey.is_reachable(places[place].junction))
  listed.sort_by_int(place => {
    junction = places[place].junction
    (planner.length(junction, :away) + planner.length(junction, :toward)).units
  })

  Guide { planner, query, matches, listed, index }
}

pub fn Guide.narrow(edit self, query: Str) {
  claim identical(@planner, old @planner) and @query == query

  self = Guide.of(@planner, @index, query)
}

pub fn Guide.replan(edit self, conditions: Conditions, start: Size) {
  require start < @planner.survey.city.junctions.size

  claim @planner.survey.conditions == conditions and @planner.survey.start == start
  claim identical(@planner.survey.city, (old @planner).survey.city) and @query == old @query

  survey = Survey.new(@planner.survey.city, conditions, start)
  self = Guide.of(Frozen.of(Planner.new(survey)), @index, @query)
}

pub fn Guide.conditions(self) -> read Conditions {
  claim result == @planner.survey.conditions

  @planner.survey.conditions
}

pub fn Guide.start(self) -> Size {
  claim result == @planner.survey.start

  @planner.survey.start
}

pub fn Guide.place(self, place: Size) -> read Place { @planner.survey.city.places[place] }

pub fn Guide.reach(self, place: Size) -> Reach {
  require place < @planner.survey.city.places.size

  spec survey = @planner.survey
  spec junction = survey.city.places[place].junction
  spec can_get_there = can_travel(survey.city.value, survey.conditions, survey.start, junction)
  spec can_get_back = has_round_trip(survey, junction)
  claim match result {
    :there_and_back => can_get_there and can_get_back
    :no_way_back => can_get_there and not can_get_back
    :no_way_there => not can_get_there
  }

  @planner.survey.reach[@place(place).junction]
}

pub fn Guide.is_flagged(self, place: Size) -> Bool {
  require place < @planner.survey.city.places.size

  spec survey = @planner.survey
  spec junction = survey.city.places[place].junction
  claim result == not has_safe_trip(survey, junction)

  // With no flag, she could mark any one more elevator as closed, and still get back from there.
  claim result or every lost in 0..survey.city.elevators.size {
    every after: Conditions {
      if after.limits == survey.conditions.limits
          and after.closed == survey.conditions.closed + [lost] {
        can_travel(survey.city.value, after, junction, survey.start)
      }
    }
  }

  @planner.survey.is_flagged(@place(place).junction)
}

// Counts all the places that she can visit, whatever she has typed.
pub fn Guide.reachable_count(self) -> Size {
  spec survey = @planner.survey
  claim result == survey.city.places.count(place => has_round_trip(survey, place.junction))

  @planner.survey.city.places.count(place => @planner.survey.is_reachable(place.junction))
}

// Counts those of them whose trips are flagged.
pub fn Guide.flagged_count(self) -> Size {
  claim result == @planner.survey.city.places.count(
    place => has_round_trip(@planner.survey, place.junction)
      and not has_safe_trip(@planner.survey, place.junction)
  )

  survey = @planner.survey
  survey.city.places.count(
    place => survey.is_reachable(place.junction) and survey.is_flagged(place.junction)
  )
}

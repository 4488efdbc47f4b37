// The list from which she picks where her trips begin: every junction, and then every place.
import text_search
import ./city { City }
import ./search { Index }

// `detail` tells a place from a junction of the same name.
pub data Start { name: Text, detail: Text, junction: Size }

pub type Starts {
  pub readonly query: Text,
  pub selected: Size,
  all: Frozen<List<Start>>,
  index: Frozen<Index>,
  matches: Frozen<List<Size>>,
}

pub fn Starts.new(city: City) -> Starts {
  var all = List<Start>()
  for junction, name in city.junctions { all.push(Start { name, detail: "", junction }) }
  for place in city.places {
    detail = "{place.kind} at {city.junctions[place.junction]}"
    all.push(Start { name: place.name, detail, junction: place.junction })
  }

  index = Index.new(all.map(start => start.name))
  matches = Frozen.of(index.matching(""))
  Starts { query: "", selected: 0, all: Frozen.of(all), index: Frozen.of(index), matches }
}

// A name that she has typed in full comes first, then any that differ from it only in case or
// accents, and then the rest from the shortest.
pub fn Starts.narrow(edit self, query: Str) {
  typed = query.trim()
  key = text_search.fold(typed)
  var matches = @index.matching(query)
  if not typed.is_empty() {
    matches.sort_by_int(at => {
      if @all[at].name == typed {
        -2
      } else if @index.keys[at] == key {
        -1
      } else {
        @index.keys[at].size
      }
    })
  }

  (@query, @selected, @matches) = (query, 0, Frozen.of(matches))
}

pub fn Starts.count(self) -> Size { @matches.size }

pub fn Starts.get(self, row: Size) -> read Start? { @all.get(try @matches.get(row)) }

// The list from which she picks where her trips begin: every junction, and then every place.
import ./city { City }
import ./search { Index }

// `detail` tells a place from a junction of the same name.
pub data Start { name: Text, detail: Text, junction: Size }

pub type Starts {
  pub readonly query: Text,
  pub selected: Size,
  all: Frozen<List<Start>>,
  index: Frozen<Index>,
  matches: Frozen<List<Size>>,
}

pub fn Starts.new(streets: City) -> Starts {
  var all = List<Start>()
  for junction, name in streets.junctions { all.push(Start { name, detail: "", junction }) }
  for place in streets.places {
    detail = "{place.kind} at {streets.junctions[place.junction]}"
    all.push(Start { name: place.name, detail, junction: place.junction })
  }

  index = Index.new(all.map(start => start.name))
  matches = Frozen.of(index.matching(""))
  Starts { query: "", selected: 0, all: Frozen.of(all), index: Frozen.of(index), matches }
}

// The shortest names come first, so that typing all of one selects it.
pub fn Starts.narrow(edit self, query: Str) {
  var matches = @index.matching(query)
  if not query.is_blank() { matches.sort_by_int(at => @index.keys[at].size) }
  (@query, @selected, @matches) = (query, 0, Frozen.of(matches))
}

pub fn Starts.count(self) -> Size { @matches.size }

pub fn Starts.get(self, row: Size) -> read Start? { @all.get(try @matches.get(row)) }

// Narrows a list of names to those that have every typed word, whatever the case and the accents.
import text_search

pub type Index { pub readonly keys: List<Text> }

pub fn Index.new(names: [Text]) -> Index {
  claim result.keys.size == names.size

  Index { keys: names.map(name => text_search.fold(name)) }
}

// Returns the positions of the names that match, in order.
pub fn Index.matching(self, query: Str) -> List<Size> {
  claim every at in result { at < @keys.size }
  claim if query.is_empty() {
    every at in 0..@keys.size { result.has(at) }
  }

  words = if query.is_empty() {
    List<Text>()
  } else {
    text_search.fold(query).words().map(word => Text(word))
  }

  var positions = List<Size>()
  for at, key in @keys {
    if words.all(word => key.contains(word)) { positions.push(at) }
  }

  positions
}

fn found_by(query: Str) -> List<Size> {
  Index.new(["Café da Sé", "Museu do Fado", "Tesouro da Sé"]).matching(query)
}

test found_by {
  ""          => [0, 1, 2]
  "  "        => [0, 1, 2]
  "CAFE"      => [0]
  "sé da"     => [0, 2]
  "fado muse" => [1]
  "fado cafe" => []
}

// Names made of these hold one another, and differ in order, case or accents alone.
const words: List<Text> = ["Sé", "Se", "sé", "1", "2", "12"]

type Word = Int where 0 <= it < 6

fn first_match(names: [Text], query: Str) -> Text {
  var city = City.new()
  for name in names { _ = city.add_junction(name) }
  var starts = Starts.new(city)
  starts.narrow(query)
  (starts.get(starts.selected) else panic("nothing matches {query}")).name
}

fn plain(name: Str) -> Text { name.replace("é", "e").lower_ascii() }

test "typing all of a name selects it, whatever other names there are" (
  choices: List<(Word, Word)>,
) {
  names = choices.first_items(20).map(((first, second)) => "{words[first]} {words[second]}")
  for name in names {
    expect first_match(names, name) == name

    // In another case and with no accents, it could be any name that's the same but for those.
    expect plain(first_match(names, " {plain(name).upper_ascii()} ")) == plain(name)
  }
}

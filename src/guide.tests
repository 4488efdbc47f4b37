import ./towns { hers, lisbon }

fn from_rossio() -> Guide { Guide.new(Frozen.of(lisbon()), hers(), 0) }

fn Guide.names(self) -> List<Text> { @listed.map(place => @place(place).name) }

test "typing narrows the list by name or kind, nearest first" {
  var guide = from_rossio()
  expect guide.names()[..2] == ["Chapelaria do Rossio", "Pastelaria Figueira"]
  guide.narrow("museum")
  expect guide.names() == [
    "Museu das Ruínas",
    "Museu das Muralhas",
    "Museu dos Relicários",
    "Casa do Azulejo",
    "Museu da Guitarra",
  ]
  guide.narrow("ruinas")
  expect guide.names() == ["Museu das Ruínas"]
}

test "typing a place's name doesn't list it if she couldn't get back" {
  var guide = from_rossio()
  guide.narrow("tasca das flores")
  expect guide.listed.is_empty() and guide.reach(guide.matches[0]) == :no_way_back
}

test "new conditions change the list at once, and keep what she typed" {
  var guide = from_rossio()
  guide.narrow("muralhas")
  expect guide.listed.size == 1
  guide.replan(hers([2]), guide.start())
  expect guide.listed.is_empty() and guide.query == "muralhas"
}

type Few = Int where 0 <= it < 6

fn network_of(edges: [(Few, Few, Bool)]) -> Network {
  var network = Network.new()
  for _ in 0..6 { network.add_node() }
  for (from, to, _) in edges { network.add_edge(Edge { from, to }) }
  network
}

test "an edge is followed only in its own direction, and only if it's open" {
  network = network_of([(0, 1, true), (1, 2, true), (3, 0, true)])
  expect network.reach([true, true, true], 0, :away) == [true, true, true, false, false, false]
  expect network.reach([true, true, true], 0, :toward) == [true, false, false, true, false, false]
  expect network.reach([false, true, true], 0, :away) == [true, false, false, false, false, false]
}

test "a search agrees with going over the edges until nothing changes" (
  edges: List<(Few, Few, Bool)>,
  root: Few,
) {
  var away: List<Few> = [root], toward: List<Few> = [root]
  for _ in 0..6 {
    for (from, to, is_open) in edges {
      if is_open and away.has(from) { away.push_unique(to) }
      if is_open and toward.has(to) { toward.push_unique(from) }
    }
  }

  network = network_of(edges)
  open = edges.map(edge => edge.2)
  for node in 0..6 {
    expect network.reach(open, root, :away)[node] == away.has(node)
    expect network.reach(open, root, :toward)[node] == toward.has(node)
  }
}

test "a path has to be open, unbroken, and between the right ends" {
  network = network_of([(0, 1, true), (1, 2, true), (3, 2, true)])
  open = [true, true, true]
  expect network.leads(open, [0, 1], 0, 2) and network.leads(open, [], 4, 4)
  expect not network.leads([true, false, true], [0, 1], 0, 2)
  expect not network.leads(open, [0, 2], 0, 2)
  expect not network.leads(open, [0], 0, 2) and not network.leads(open, [1], 0, 2)
  expect not network.leads(open, [9], 0, 2)
}

test "carrying on from an earlier search finds what a new one would" (
  edges: List<(Few, Few, Bool)>,
  root: Few,
  direction: Direction,
) {
  network = network_of(edges)
  fewer = edges.map(edge => edge.2)
  open = List.filled(edges.size, true)
  added = List.filled_by(edges.size, id => Size(id)).filter(id => not fewer[id])
  known = network.reach(fewer, root, direction)
  expect network.reach_further(open, root, direction, known, fewer, added)
    == network.reach(open, root, direction)
}

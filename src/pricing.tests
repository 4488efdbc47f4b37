type Few = Int where 0 <= it < 5
type Small = Int where 0 <= it < 8

data Road { from: Few, to: Few, cost: Small, need: Small = 0, is_open: Bool = true }

fn network_of(roads: [Road]) -> Network {
  var network = Network.new()
  for _ in 0..5 { network.add_node() }
  for road in roads { network.add_edge(Edge { from: road.from, to: road.to }) }
  network
}

fn tolls_of(roads: [Road]) -> List<Toll> {
  roads.map(road => Toll { cost: road.cost, need: road.need })
}

fn Search.along(self, roads: [Road]) -> List<Cost?> {
  @prices(network_of(roads), roads.map(road => road.is_open), tolls_of(roads))
}

test "an edge's need bars it once too much is spent, but isn't itself spent" {
  roads = [Road { from: 0, to: 1, cost: 2 }, Road { from: 1, to: 2, cost: 1, need: 5 }]
  expect Search { root: 0, direction: :away, budget: 7 }.along(roads) == [0, 2, 3, none, none]
  expect Search { root: 0, direction: :away, budget: 6 }.along(roads) == [0, 2, none, none, none]
  expect Search { root: 2, direction: :toward, budget: none }.along(roads) == [7, 5, 0, none, none]
}

// The most that she can have left at the end, found by trying each amount at each node.
fn most_left(roads: [Road], from: Few, to: Few, budget: Int) -> Int? {
  var states: List<(Few, Int)> = [(from, budget)], done = 0
  while done < states.size {
    (node, left) = states[done]
    for road in roads {
      if road.is_open and road.from == node and left >= road.need and left >= road.cost {
        states.push_unique((road.to, left - road.cost))
      }
    }

    done += 1
  }

  states.filter(state => state.0 == to).map(state => state.1).max()
}

test "prices agree with trying every amount at every node" (roads: List<Road>, root: Few) {
  budget = each(0, 4, 9)
  away = Search { root, direction: :away, budget }.along(roads)
  toward = Search { root, direction: :toward, budget }.along(roads)
  for node in 0..5 {
    expect away[node] == most_left(roads, root, node, budget).map(left => budget - left)
    expect toward[node] == List
      .filled_by(budget + 1, amount => amount)
      .find_where(amount => most_left(roads, node, root, amount) is not none)
  }
}

test "carrying on from an earlier search finds what a new one would" (
  roads: List<Road>,
  root: Few,
  direction: Direction,
  budget: Small?,
) {
  search = Search { root, direction, budget }
  (network, tolls) = (network_of(roads), tolls_of(roads))
  fewer = roads.map(road => road.is_open)
  open = List.filled(roads.size, true)
  added = List.filled_by(roads.size, id => Size(id)).filter(id => not fewer[id])
  expect search.lower_prices(network, open, tolls, search.along(roads), fewer, added)
    == search.prices(network, open, tolls)
}

// A search for the cheapest paths of a network, when each edge uses up part of a budget.
//
// An edge may also ask that more is left than it uses. So a path has a *cost*, which is what it
// uses up, and a *need*, which is the smallest budget that gets a traveler through it.
import ./network { AnyPath, Direction, Edge, Network, far_end, is_path, near_end }

pub type Cost = Int where it >= 0

// `need` is how much has to be left before the edge is taken.
pub data Toll { cost: Cost, need: Cost }

// The toll for one stretch and then another.
pub fn Toll.then(self, next: Toll) -> Toll {
  Toll { cost: @cost + next.cost, need: max(@need, @cost + next.need) }
}

pub spec fn cost(tolls: [Toll], path: [Size]) -> Int {
  claim result >= 0

  path.sum(id => toll_of(tolls, id).cost)
}

pub spec fn need(tolls: [Toll], path: [Size]) -> Int {
  claim result >= cost(tolls, path)

  if path.size == 0 { return 0 }
  first = toll_of(tolls, path[0])
  max(first.need, first.cost + need(tolls, path[1..]))
}

spec fn toll_of(tolls: [Toll], id: Size) -> Toll { tolls.get(id) else Toll { cost: 0, need: 0 } }

// A search only follows paths whose need is within its budget, if it has one. A path's *price* is
// its cost if it leads away from the root, and its need if it leads toward it. So two paths that
// meet are within a budget together just when their prices add up to no more than it.
pub data Search { root: Size, direction: Direction, budget: Cost? }

// Whether the path joins the node to the root in the search's direction, within its budget.
pub spec fn qualifies(
  edges: [Edge],
  open: [Bool],
  tolls: [Toll],
  search: Search,
  node: Int,
  path: [Size],
) -> Bool {
  (search.budget is not some(budget) or need(tolls, path) <= budget)
    and if search.direction == :away {
      is_path(edges, open, path, search.root, node)
    } else {
      is_path(edges, open, path, node, search.root)
    }
}

pub spec fn price(tolls: [Toll], search: Search, path: [Size]) -> Int {
  if search.direction == :away { cost(tolls, path) } else { need(tolls, path) }
}

// Whether each node has the least price of a path that qualifies, or none if no path does.
pub spec fn are_least(
  prices: [Cost?],
  edges: [Edge],
  open: [Bool],
  tolls: [Toll],
  search: Search,
) -> Bool {
  are_real(prices, edges, open, tolls, search) and every node, found in prices {
    every path: AnyPath {
      if qualifies(edges, open, tolls, search, node, path.ids) {
        found is some(least) and least <= price(tolls, search, path.ids)
      }
    }
  }
}

pub spec fn are_real(
  prices: [Cost?],
  edges: [Edge],
  open: [Bool],
  tolls: [Toll],
  search: Search,
) -> Bool {
  every node, found in prices {
    if found is some(amount) {
      any path: AnyPath {
        qualifies(edges, open, tolls, search, node, path.ids)
          and price(tolls, search, path.ids) == amount
      }
    }
  }
}

pub fn Search.prices(self, streets: Network, open: [Bool], tolls: [Toll]) -> List<Cost?> {
  require open.size == streets.edges.size, tolls.size == open.size, @root < streets.node_count()

  claim result.size == streets.node_count()
  claim are_least(result, streets.edges, open, tolls, self)

  var prices: List<Cost?> = List.filled(streets.node_count(), none)
  prices[@root] = 0
  var waiting = Heap<Offer>()
  waiting.push(Offer { node: @root, price: 0 }, is_cheaper)
  @settle(streets, open, tolls, prices, waiting)
}

// Like `prices`, but it carries on from `known`, which is what that found when `fewer` edges were
// open. So it only visits the nodes that get cheaper. `added` has the edges that have opened since.
pub fn Search.lower_prices(
  self,
  streets: Network,
  open: [Bool],
  tolls: [Toll],
  known: [Cost?],
  fewer: [Bool],
  added: [Size],
) -> List<Cost?> {
  require open.size == streets.edges.size, tolls.size == open.size, fewer.size == open.size
  require known.size == streets.node_count(), @root < known.size
  proved require are_least(known, streets.edges, fewer, tolls, self)
  proved require every id in added { id < open.size }
  proved require every id, is_open in open {
    if fewer[id] { is_open } else { added.has(id) or not is_open }
  }

  claim result.size == streets.node_count()
  claim are_least(result, streets.edges, open, tolls, self)

  var waiting = Heap<Offer>()
  for id in added {
    node = near_end(streets.edges[id], @direction)
    if known[node] is some(price) { waiting.push(Offer { node, price }, is_cheaper) }
  }

  @settle(streets, open, tolls, known, waiting)
}

// Whether one budget is enough for some path from the root to the node, and then some path back.
pub spec fn affords_round_trip(
  edges: [Edge],
  open: [Bool],
  tolls: [Toll],
  root: Int,
  node: Int,
  budget: Int,
) -> Bool {
  any there: AnyPath {
    any back: AnyPath {
      is_path(edges, open, there.ids, root, node)
        and is_path(edges, open, back.ids, node, root)
        and need(tolls, there.ids + back.ids) <= budget
    }
  }
}

// Returns a flag for each edge, which is set if it gives its far end that node's price. So any path
// of those edges from or to the root has the least price.
pub fn Search.best_edges(
  self,
  streets: Network,
  open: [Bool],
  tolls: [Toll],
  prices: [Cost?],
) -> List<Bool> {
  List.filled_by(open.size, id => {
    edge = streets.edges[id]
    open[id]
      and prices[near_end(edge, @direction)] is some(near)
      and @price_beyond(near, tolls[id]) is some(far)
      and prices[far_end(edge, @direction)] == far
  })
}

data Offer { node: Size, price: Cost }

fn is_cheaper(a: Offer, b: Offer) -> Bool { a.price < b.price }

// Dijkstra's search. `waiting` has the nodes whose edges may not have been followed at their price.
fn Search.settle(
  self,
  streets: Network,
  open: [Bool],
  tolls: [Toll],
  take prices: List<Cost?>,
  take waiting: Heap<Offer>,
) -> List<Cost?> {
  while waiting.pop(is_cheaper) is some(offer) {
    if prices[offer.node] != offer.price { continue }
    for id in streets.edges_at(offer.node, @direction) {
      if not open[id] { continue }
      price = @price_beyond(offer.price, tolls[id]) else continue
      node = far_end(streets.edges[id], @direction)
      if prices[node] is some(known) and known <= price { continue }
      prices[node] = price
      waiting.push(Offer { node, price }, is_cheaper)
    }
  }

  prices
}

// The price of a path with one more edge at its far end, or none if that's over the budget.
fn Search.price_beyond(self, price: Cost, toll: Toll) -> Cost? {
  spent = price + toll.cost
  needed = max(spent, if @direction == :away { price + toll.need } else { toll.need })
  if @budget is some(budget) and needed > budget { return none }
  if @direction == :away { spent } else { needed }
}

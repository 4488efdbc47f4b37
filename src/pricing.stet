// A search for the cheapest paths of a network, when each edge uses up part of a budget.
//
// An edge may also ask that more is left than it uses. So a path has a *cost*, which is what it
// uses up, and a *need*, which is the smallest budget that gets a traveler through it.
part proofs/pricing

import ./network { AnyPath, Direction, Edge, Network, far_end, is_path, near_end }

pub type Cost = Int where it >= 0

// `need` is how much has to be left before the edge is taken.
pub data Toll { cost: Cost, need: Cost }

// The toll for one stretch and then another.
pub fn Toll.then(self, next: Toll) -> Toll {
  Toll { cost: @cost + next.cost, need: max(@need, @cost + next.need) }
}

pub spec fn cost(tolls: [Toll], path: [Size]) -> Int {
  claim result >= 0

  path.sum(id => toll_of(tolls, id).cost)
}

pub spec fn need(tolls: [Toll], path: [Size]) -> Int {
  claim result >= cost(tolls, path)

  if path.size == 0 { return 0 }
  first = toll_of(tolls, path[0])
  max(first.need, first.cost + need(tolls, path[1..]))
}

spec fn toll_of(tolls: [Toll], id: Size) -> Toll { tolls.get(id) else Toll { cost: 0, need: 0 } }

// A search only follows paths whose need is within its budget, if it has one. A path's *price* is
// its cost if it leads away from the root, and its need if it leads toward it. So two paths that
// meet are within a budget together just when their prices add up to no more than it.
pub data Search { root: Size, direction: Direction, budget: Cost? }

// Whether the path joins the node to the root in the search's direction, within its budget.
pub spec fn qualifies(
  edges: [Edge],
  open: [Bool],
  tolls: [Toll],
  search: Search,
  node: Int,
  path: [Size],
) -> Bool {
  (search.budget is not some(budget) or need(tolls, path) <= budget)
    and if search.direction == :away {
      is_path(edges, open, path, search.root, node)
    } else {
      is_path(edges, open, path, node, search.root)
    }
}

pub spec fn price(tolls: [Toll], search: Search, path: [Size]) -> Int {
  if search.direction == :away { cost(tolls, path) } else { need(tolls, path) }
}

// Whether each node has the least price of a path that qualifies, or none if no path does.
pub spec fn are_least(
  prices: [Cost?],
  edges: [Edge],
  open: [Bool],
  tolls: [Toll],
  search: Search,
) -> Bool {
  are_real(prices, edges, open, tolls, search) and every node, best in prices {
    every path: AnyPath {
      if qualifies(edges, open, tolls, search, node, path.ids) {
        best is some(least) and least <= price(tolls, search, path.ids)
      }
    }
  }
}

spec fn are_real(
  prices: [Cost?],
  edges: [Edge],
  open: [Bool],
  tolls: [Toll],
  search: Search,
) -> Bool {
  every node, best in prices {
    if best is some(amount) { has_price(edges, open, tolls, search, node, amount) }
  }
}

pub spec fn has_price(
  edges: [Edge],
  open: [Bool],
  tolls: [Toll],
  search: Search,
  node: Int,
  amount: Int,
) -> Bool {
  any path: AnyPath {
    qualifies(edges, open, tolls, search, node, path.ids)
      and price(tolls, search, path.ids) == amount
  }
}

pub fn Search.prices(self, network: Network, open: [Bool], tolls: [Toll]) -> List<Cost?> {
  require open.size == network.edges.size, tolls.size == open.size, @root < network.node_count()

  claim result.size == network.node_count()
  claim are_least(result, network.edges, open, tolls, self)

  var prices: List<Cost?> = List.filled(network.node_count(), none)
  prices[@root] = 0
  proof path_has_price(network.edges, open, tolls, self, @root, [])
  var waiting = Heap<Offer>()
  waiting.push(Offer { node: @root, price: 0 }, is_cheaper)
  @settle(network, open, tolls, prices, waiting)
}

// Like `prices`, but it carries on from `known`, which is what that found when `fewer` edges were
// open. So it only visits the nodes that get cheaper. `added` has the edges that have opened since.
pub fn Search.lower_prices(
  self,
  network: Network,
  open: [Bool],
  tolls: [Toll],
  known: [Cost?],
  fewer: [Bool],
  added: [Size],
) -> List<Cost?> {
  require open.size == network.edges.size, tolls.size == open.size, fewer.size == open.size
  require known.size == network.node_count(), @root < known.size
  proved require are_least(known, network.edges, fewer, tolls, self)
  proved require every id in added { id < open.size }
  proved require every id, is_open in open {
    if fewer[id] { is_open } else { added.has(id) or not is_open }
  }

  claim result.size == network.node_count()
  claim are_least(result, network.edges, open, tolls, self)

  // The earlier search settled all of its own edges, so only the added ones are left.
  proof least_are_settled(network.edges, fewer, tolls, self, known)
  var waiting = Heap<Offer>()
  for done, id in added {
    invariant every earlier in added[..done] {
      is_waiting(waiting.items(), known, near_end(network.edges[earlier], @direction))
    }

    node = near_end(network.edges[id], @direction)
    if known[node] is some(price) { waiting.push(Offer { node, price }, is_cheaper) }
  }

  @settle(network, open, tolls, known, waiting)
}

pub spec fn affords_path(
  edges: [Edge],
  open: [Bool],
  tolls: [Toll],
  from: Int,
  to: Int,
  budget: Int,
) -> Bool {
  any path: AnyPath {
    is_path(edges, open, path.ids, from, to) and need(tolls, path.ids) <= budget
  }
}

// Whether one budget is enough for some path from the root to the node, and then some path back.
pub spec fn affords_round_trip(
  edges: [Edge],
  open: [Bool],
  tolls: [Toll],
  root: Int,
  node: Int,
  budget: Int,
) -> Bool {
  any there: AnyPath {
    any back: AnyPath {
      is_path(edges, open, there.ids, root, node)
        and is_path(edges, open, back.ids, node, root)
        and need(tolls, there.ids + back.ids) <= budget
    }
  }
}

// Returns a flag for each edge, which is set if it gives its far end that node's price. So any path
// of those edges from or to the root has the least price.
pub fn Search.best_edges(
  self,
  network: Network,
  open: [Bool],
  tolls: [Toll],
  prices: [Cost?],
) -> List<Bool> {
  List.filled_by(open.size, id => {
    edge = network.edges[id]
    open[id]
      and prices[near_end(edge, @direction)] is some(near)
      and @price_beyond(near, tolls[id]) is some(far)
      and prices[far_end(edge, @direction)] == far
  })
}

data Offer { node: Size, price: Cost }

fn is_cheaper(a: Offer, b: Offer) -> Bool { a.price < b.price }

// Dijkstra's search. `waiting` has the nodes whose edges may not have been followed at their price.
fn Search.settle(
  self,
  network: Network,
  open: [Bool],
  tolls: [Toll],
  take prices: List<Cost?>,
  take waiting: Heap<Offer>,
) -> List<Cost?> {
  require open.size == network.edges.size, tolls.size == open.size
  require prices.size == network.node_count(), @root < prices.size, prices[@root] == 0
  proved require are_real(prices, network.edges, open, tolls, self)
  proved require every id, edge in network.edges {
    is_settled(edge, open[id], tolls[id], self, prices)
      or is_waiting(waiting.items(), prices, near_end(edge, @direction))
  }

  claim result.size == network.node_count()
  claim are_least(result, network.edges, open, tolls, self)

  while waiting.pop(is_cheaper) is some(offer) {
    invariant are_real(prices, network.edges, open, tolls, self)

    // This is why nothing is missed: once no node is waiting, every edge is settled.
    invariant every id, edge in network.edges {
      is_settled(edge, open[id], tolls[id], self, prices)
        or is_waiting(waiting.items(), prices, near_end(edge, @direction))
    }

    if prices[offer.node] != offer.price { continue }
    ids = network.edges_at(offer.node, @direction)
    for done, id in ids {
      invariant prices[offer.node] == offer.price
      invariant every other, edge in network.edges {
        is_settled(edge, open[other], tolls[other], self, prices)
          or is_waiting(waiting.items(), prices, near_end(edge, @direction))
          or ids[done..].has(other)
      }

      if not open[id] { continue }
      price = @price_beyond(offer.price, tolls[id]) else continue
      node = far_end(network.edges[id], @direction)
      if prices[node] is some(known) and known <= price { continue }
      proof extend_price(network.edges, open, tolls, self, id, offer.price)
      prices[node] = price
      waiting.push(Offer { node, price }, is_cheaper)
    }
  }

  proof settled_are_least(network.edges, open, tolls, self, prices)
  prices
}

// The price of a path with one more edge at its far end, or none if that's over the budget.
fn Search.price_beyond(self, price: Cost, toll: Toll) -> Cost? {
  claim (result is not none) == is_affordable(self, price, toll)
  claim if result is some(next) { next == next_price(self, price, toll) }

  spent = price + toll.cost
  needed = max(spent, if @direction == :away { price + toll.need } else { toll.need })
  if @budget is some(budget) and needed > budget { return none }
  if @direction == :away { spent } else { needed }
}

spec fn next_price(search: Search, amount: Int, toll: Toll) -> Int {
  if search.direction == :away { amount + toll.cost } else { max(toll.need, amount + toll.cost) }
}

spec fn is_affordable(search: Search, amount: Int, toll: Toll) -> Bool {
  search.budget is not some(budget)
    or (next_price(search, amount, toll) <= budget
      and (search.direction == :toward or amount + toll.need <= budget))
}

// Whether following the edge wouldn't lower the price at its far end.
spec fn is_settled(edge: Edge, is_open: Bool, toll: Toll, search: Search, prices: [Cost?]) -> Bool {
  edge.from < prices.size
    and edge.to < prices.size
    and if is_open
        and prices[near_end(edge, search.direction)] is some(near)
        and is_affordable(search, near, toll) {
          prices[far_end(edge, search.direction)] is some(far)
            and far <= next_price(search, near, toll)
        } else {
          true
        }
}

// Whether the node is waiting at its latest price, if it has one.
spec fn is_waiting(offers: [Offer], prices: [Cost?], node: Size) -> Bool {
  node < prices.size and (prices[node] is not some(price) or offers.has(Offer { node, price }))
}

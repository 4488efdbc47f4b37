// Why the search for the cheapest paths is right.
part of pricing

pub proof fn tolls_join(tolls: [Toll], first: [Size], second: [Size]) {
  claim cost(tolls, first + second) == cost(tolls, first) + cost(tolls, second)
  claim need(tolls, first + second)
    == max(need(tolls, first), cost(tolls, first) + need(tolls, second))

  if first.size > 0 { tolls_join(tolls, first[1..], second) }
}

// The path with one more edge at its far end.
spec fn extended(search: Search, path: [Size], id: Size) -> [Size] {
  if search.direction == :away { path + [id] } else { [id] + path }
}

proof fn extend_path(
  edges: [Edge],
  open: [Bool],
  tolls: [Toll],
  search: Search,
  path: [Size],
  id: Size,
) {
  spec before = price(tolls, search, path)

  require id < edges.size, id < open.size, id < tolls.size

  claim price(tolls, search, extended(search, path, id)) == next_price(search, before, tolls[id])
  claim qualifies(
    edges,
    open,
    tolls,
    search,
    far_end(edges[id], search.direction),
    extended(search, path, id),
  )
    == (qualifies(edges, open, tolls, search, near_end(edges[id], search.direction), path)
      and open[id]
      and is_affordable(search, before, tolls[id]))

  prove cost(tolls, [id]) == tolls[id].cost
  if search.direction == :away { tolls_join(tolls, path, [id]) }
}

proof fn extend_price(
  edges: [Edge],
  open: [Bool],
  tolls: [Toll],
  search: Search,
  id: Size,
  amount: Int,
) {
  spec near = near_end(edges[id], search.direction)
  spec far = far_end(edges[id], search.direction)

  require id < edges.size, id < open.size, id < tolls.size, open[id]
  require has_price(edges, open, tolls, search, near, amount),
    is_affordable(search, amount, tolls[id])

  claim has_price(edges, open, tolls, search, far, next_price(search, amount, tolls[id]))

  prove every path: AnyPath {
    if qualifies(edges, open, tolls, search, near, path.ids)
        and price(tolls, search, path.ids) == amount {
      has_price(edges, open, tolls, search, far, next_price(search, amount, tolls[id]))
    }
  } by {
    extend_path(edges, open, tolls, search, path.ids, id)
  }
}

proof fn path_has_price(
  edges: [Edge],
  open: [Bool],
  tolls: [Toll],
  search: Search,
  node: Int,
  path: [Size],
) {
  require qualifies(edges, open, tolls, search, node, path)

  claim has_price(edges, open, tolls, search, node, price(tolls, search, path))
}

// Once every edge is settled, no path can be cheaper than the price at its far end.
proof fn none_is_cheaper(
  edges: [Edge],
  open: [Bool],
  tolls: [Toll],
  search: Search,
  prices: [Cost?],
  node: Int,
  path: [Size],
) {
  decreases path.size
  require open.size == edges.size, tolls.size == edges.size
  require search.root < prices.size, prices[search.root] == 0
  require every id, edge in edges { is_settled(edge, open[id], tolls[id], search, prices) }
  require qualifies(edges, open, tolls, search, node, path)

  claim 0 <= node < prices.size
    and prices[node] is some(least)
    and least <= price(tolls, search, path)

  if path.size > 0 {
    id = if search.direction == :away { path[path.size - 1] } else { path[0] }
    rest = if search.direction == :away { path[..path.size - 1] } else { path[1..] }
    extend_path(edges, open, tolls, search, rest, id)
    none_is_cheaper(edges, open, tolls, search, prices, near_end(edges[id], search.direction), rest)
  }
}

proof fn settled_are_least(
  edges: [Edge],
  open: [Bool],
  tolls: [Toll],
  search: Search,
  prices: [Cost?],
) {
  require open.size == edges.size, tolls.size == edges.size
  require search.root < prices.size, prices[search.root] == 0
  require every id, edge in edges { is_settled(edge, open[id], tolls[id], search, prices) }
  require are_real(prices, edges, open, tolls, search)

  claim are_least(prices, edges, open, tolls, search)

  prove every node, best in prices {
    every path: AnyPath {
      if qualifies(edges, open, tolls, search, node, path.ids) {
        best is some(least) and least <= price(tolls, search, path.ids)
      }
    }
  } by {
    none_is_cheaper(edges, open, tolls, search, prices, node, path.ids)
  }
}

proof fn least_are_settled(
  edges: [Edge],
  open: [Bool],
  tolls: [Toll],
  search: Search,
  prices: [Cost?],
) {
  require open.size == edges.size, tolls.size == edges.size, search.root < prices.size
  require every edge in edges { edge.from < prices.size and edge.to < prices.size }
  require are_least(prices, edges, open, tolls, search)

  claim prices[search.root] == 0
  claim every id, edge in edges { is_settled(edge, open[id], tolls[id], search, prices) }

  prove qualifies(edges, open, tolls, search, search.root, AnyPath { ids: [] }.ids)
  prove every id, edge in edges { is_settled(edge, open[id], tolls[id], search, prices) } by {
    if open[id]
        and prices[near_end(edge, search.direction)] is some(amount)
        and is_affordable(search, amount, tolls[id]) {
      extend_price(edges, open, tolls, search, id, amount)
    }
  }
}

// A path needs the most of its whole cost, and of each edge's need on top of the cost before it.
pub proof fn need_by_edges(tolls: [Toll], path: [Size], budget: Int) {
  require every id in path { id < tolls.size }

  claim (need(tolls, path) <= budget)
    == (cost(tolls, path) <= budget
      and every at, id in path { cost(tolls, path[..at]) + tolls[id].need <= budget })

  if path.last() is some(last) {
    before = path[..path.size - 1]
    tolls_join(tolls, before, [last])
    need_by_edges(tolls, before, budget)
  }
}

// What the two searches from one root say about a trip to a node and back.
pub proof fn prices_add_up(
  edges: [Edge],
  open: [Bool],
  tolls: [Toll],
  root: Size,
  budget: Cost,
  there: [Cost?],
  back: [Cost?],
  node: Int,
) {
  spec away = Search { root, direction: :away, budget }
  spec toward = Search { root, direction: :toward, budget }

  require 0 <= node < there.size, node < back.size
  require are_least(there, edges, open, tolls, away), are_least(back, edges, open, tolls, toward)

  claim affords_path(edges, open, tolls, root, node, budget) == (there[node] is not none)
  claim affords_round_trip(edges, open, tolls, root, node, budget)
    == (there[node] is some(spent) and back[node] is some(needed) and spent + needed <= budget)

  prove every outward: AnyPath {
    every homeward: AnyPath {
      (is_path(edges, open, outward.ids, root, node)
          and is_path(edges, open, homeward.ids, node, root)
          and need(tolls, outward.ids + homeward.ids) <= budget)
        == (qualifies(edges, open, tolls, away, node, outward.ids)
          and qualifies(edges, open, tolls, toward, node, homeward.ids)
          and price(tolls, away, outward.ids) + price(tolls, toward, homeward.ids) <= budget)
    }
  } by {
    tolls_join(tolls, outward.ids, homeward.ids)
  }
}

// A directed graph, and a search for what's connected when only some of its edges are open.
//
// Nodes and edges are numbered from 0. A path is a list of edge numbers, and `open` has a flag for
// each edge.

pub data Edge { from: Size, to: Size }

// Whether a search follows paths that lead away from its root, or toward it.
pub type Direction = away | toward

// The edges that begin and end at one node.
type Node { leaving: List<Size> = [], arriving: List<Size> = [] }

pub type Network { pub readonly edges: List<Edge> = [], nodes: List<Node> = [] }
  claim every edge in @edges { edge.from < @nodes.size and edge.to < @nodes.size }
  claim every id, edge in @edges {
    @nodes[edge.from].leaving.has(id) and @nodes[edge.to].arriving.has(id)
  }

  claim every at, node in @nodes {
    every id in node.leaving { id < @edges.size and @edges[id].from == at }
  }

  claim every at, node in @nodes {
    every id in node.arriving { id < @edges.size and @edges[id].to == at }
  }

pub fn Network.new() -> Network { Network {} }

pub fn Network.node_count(self) -> Size { @nodes.size }

// The edges that a search in that direction can follow from the node.
pub fn Network.edges_at(self, node: Size, direction: Direction) -> [Size] {
  require node < @node_count()

  claim every id in result { id < @edges.size and near_end(@edges[id], direction) == node }
  claim every id, edge in @edges { result.has(id) or near_end(edge, direction) != node }

  if direction == :away { @nodes[node].leaving } else { @nodes[node].arriving }
}

pub fn Network.add_node(edit self) {
  claim @node_count() == (old self).node_count() + 1 and @edges == old @edges

  @nodes.push(Node {})
}

pub fn Network.add_edge(edit self, edge: Edge) {
  require edge.from < @node_count(), edge.to < @node_count()

  claim @node_count() == (old self).node_count() and @edges == old @edges + [edge]

  @nodes[edge.from].leaving.push(@edges.size)
  @nodes[edge.to].arriving.push(@edges.size)
  @edges.push(edge)
}

// Whether the path leads from one node to the other, with no gap, along open edges.
pub spec fn is_path(edges: [Edge], open: [Bool], path: [Size], from: Int, to: Int) -> Bool {
  if path.size == 0 { return from == to }
  (every id in path { id < edges.size and id < open.size and open[id] })
    and edges[path[0]].from == from
    and edges[path[path.size - 1]].to == to
    and every at in 1..path.size { edges[path[at - 1]].to == edges[path[at]].from }
}

pub fn Network.leads(self, open: [Bool], path: [Size], from: Size, to: Size) -> Bool {
  require open.size == @edges.size

  claim result == is_path(@edges, open, path, from, to)

  var node = from
  for id in path {
    if id >= @edges.size or not open[id] or @edges[id].from != node { return false }
    node = @edges[id].to
  }

  node == to
}

// Holds a path of any length, where a List has a limit.
pub spec data AnyPath { ids: List<Size> }

pub spec fn connects(edges: [Edge], open: [Bool], from: Int, to: Int) -> Bool {
  any path: AnyPath { is_path(edges, open, path.ids, from, to) }
}

// Returns a flag for each node, which is set if an open path joins it to the root in that
// direction.
pub fn Network.reach(self, open: [Bool], root: Size, direction: Direction) -> List<Bool> {
  require open.size == @edges.size, root < @node_count()

  claim result.size == @node_count()
  claim every node, is_reached in result {
    is_reached == joins(@edges, open, root, node, direction)
  }

  var reached = List.filled(@nodes.size, false)
  reached[root] = true
  proof connects_itself(@edges, open, root)
  @spread(open, root, direction, reached, [root])
}

// Like `reach`, but it carries on from `known`, which is what `reach` found when `fewer` edges were
// open. So it only visits the nodes that are new. `added` has the edges that have opened since.
pub fn Network.reach_further(
  self,
  open: [Bool],
  root: Size,
  direction: Direction,
  known: [Bool],
  fewer: [Bool],
  added: [Size],
) -> List<Bool> {
  require open.size == @edges.size, fewer.size == @edges.size, root < @node_count()
  require known.size == @node_count()
  proved require every node, is_reached in known {
    is_reached == joins(@edges, fewer, root, node, direction)
  }

  proved require every id in added { id < @edges.size }
  proved require every id, is_open in open {
    if fewer[id] { is_open } else { added.has(id) or not is_open }
  }

  claim result.size == @node_count()
  claim every node, is_reached in result {
    is_reached == joins(@edges, open, root, node, direction)
  }

  // The earlier search followed all of its own edges, so only the added ones are left.
  prove every id, edge in @edges { is_followed(edge, fewer[id], known, direction) } by {
    if fewer[id] and known[near_end(edge, direction)] {
      joins_one_more(@edges, fewer, root, id, direction)
    }
  }

  var waiting = List<Size>()
  for id in added {
    node = near_end(@edges[id], direction)
    if known[node] { waiting.push(node) }
  }

  @spread(open, root, direction, known, waiting)
}

// Finishes a search. `waiting` has the reached nodes whose edges may not have been followed yet.
fn Network.spread(
  self,
  open: [Bool],
  root: Size,
  direction: Direction,
  take reached: List<Bool>,
  take waiting: List<Size>,
) -> List<Bool> {
  require open.size == @edges.size, reached.size == @nodes.size, root < @nodes.size, reached[root]
  proved require every at in waiting { at < reached.size and reached[at] }
  proved require every at, is_reached in reached {
    if is_reached { joins(@edges, open, root, at, direction) }
  }

  proved require every id, edge in @edges {
    is_followed(edge, open[id], reached, direction) or waiting.has(near_end(edge, direction))
  }

  claim result.size == @node_count()
  claim every node, is_reached in result {
    is_reached == joins(@edges, open, root, node, direction)
  }

  while waiting.pop() is some(node) {
    invariant every at in waiting { at < reached.size and reached[at] }
    invariant every at, is_reached in reached {
      if is_reached { joins(@edges, open, root, at, direction) }
    }

    // This is why nothing is missed: once no node is waiting, every edge has been followed.
    invariant every id, edge in @edges {
      is_followed(edge, open[id], reached, direction) or waiting.has(near_end(edge, direction))
    }

    ids = if direction == :away { @nodes[node].leaving } else { @nodes[node].arriving }
    for done, id in ids {
      invariant every other, edge in @edges {
        is_followed(edge, open[other], reached, direction)
          or waiting.has(near_end(edge, direction))
          or ids[done..].has(other)
      }

      next = far_end(@edges[id], direction)
      if open[id] and not reached[next] {
        proof joins_one_more(@edges, open, root, id, direction)
        reached[next] = true
        waiting.push(next)
      }
    }
  }

  proof nothing_is_missed(@edges, open, reached, root, direction)
  reached
}

pub fn near_end(edge: Edge, direction: Direction) -> Size {
  if direction == :away { edge.from } else { edge.to }
}

pub fn far_end(edge: Edge, direction: Direction) -> Size {
  if direction == :away { edge.to } else { edge.from }
}

pub spec fn joins(edges: [Edge], open: [Bool], root: Int, node: Int, direction: Direction) -> Bool {
  if direction == :away {
    connects(edges, open, root, node)
  } else {
    connects(edges, open, node, root)
  }
}

// Whether a search has nothing left to do for this edge.
spec fn is_followed(edge: Edge, is_open: Bool, reached: [Bool], direction: Direction) -> Bool {
  edge.from < reached.size
    and edge.to < reached.size
    and if is_open and reached[near_end(edge, direction)] {
      reached[edge.from] and reached[edge.to]
    } else {
      true
    }
}

pub proof fn connects_itself(edges: [Edge], open: [Bool], node: Int) {
  claim connects(edges, open, node, node)

  prove is_path(edges, open, AnyPath { ids: [] }.ids, node, node)
}

proof fn joins_one_more(edges: [Edge], open: [Bool], root: Int, id: Size, direction: Direction) {
  require id < edges.size, id < open.size, open[id]
  require joins(edges, open, root, near_end(edges[id], direction), direction)

  claim joins(edges, open, root, far_end(edges[id], direction), direction)

  edge = edges[id]
  prove every path: AnyPath {
    if is_path(edges, open, path.ids, root, edge.from) {
      is_path(edges, open, AnyPath { ids: path.ids + [id] }.ids, root, edge.to)
    }
  }

  prove every path: AnyPath {
    if is_path(edges, open, path.ids, edge.to, root) {
      is_path(edges, open, AnyPath { ids: [id] + path.ids }.ids, edge.from, root)
    }
  }
}

// Once every edge has been followed, no path can cross from the reached nodes to the others.
proof fn nothing_is_missed(
  edges: [Edge],
  open: [Bool],
  reached: [Bool],
  root: Size,
  direction: Direction,
) {
  require open.size == edges.size, root < reached.size, reached[root]
  require every id, edge in edges { is_followed(edge, open[id], reached, direction) }

  claim every node, is_reached in reached {
    is_reached or not joins(edges, open, root, node, direction)
  }

  prove every node in 0..reached.size {
    every path: AnyPath {
      if direction == :away and is_path(edges, open, path.ids, root, node) { reached[node] }
    }
  } by {
    stays_reached(edges, open, reached, path.ids, root, node, direction)
  }

  prove every node in 0..reached.size {
    every path: AnyPath {
      if direction == :toward and is_path(edges, open, path.ids, node, root) { reached[node] }
    }
  } by {
    stays_reached(edges, open, reached, path.ids, node, root, direction)
  }
}

proof fn stays_reached(
  edges: [Edge],
  open: [Bool],
  reached: [Bool],
  path: [Size],
  from: Int,
  to: Int,
  direction: Direction,
) {
  require open.size == edges.size, 0 <= from < reached.size, 0 <= to < reached.size
  require every id, edge in edges { is_followed(edge, open[id], reached, direction) }
  require is_path(edges, open, path, from, to)

  claim if direction == :away {
    reached[to] or not reached[from]
  } else {
    reached[from] or not reached[to]
  }

  if path.last() is some(id) {
    stays_reached(edges, open, reached, path[..path.size - 1], from, edges[id].from, direction)
  }
}

// Lemmas about the bits that a check covers.

part of graph

// Relates the checks on some scores to those on the block that their signs spell.
pub proof fn valid_if_all_hold(graph: Graph, scores: [i8], block: [Bool]) {
  require block.size == scores.size, scores.size == graph.block_bits()
  require every at, score in scores { (score < 0) == block[at] }
  claim if every check in 0..graph.check_count { graph.holds(check, scores) } {
    graph.is_valid(block)
  }

  claim if graph.is_valid(block) and not scores.has(0) {
    every check in 0..graph.check_count { graph.holds(check, scores) }
  }

  prove every check in 0..graph.check_count {
    graph.covered(check).count(bit => block.get(bit) else false)
      == graph.covered(check).count(bit => scores.get(bit) is some(score) and score < 0)
  }
}

// Two different checks can't both cover two different bits.
pub proof fn share_one_bit(graph: Graph, first: Int, second: Int, left: Int, right: Int) {
  require has_no_squares(graph.layers, graph.width)
  require graph.covered(first).has(left), graph.covered(first).has(right)
  require graph.covered(second).has(left), graph.covered(second).has(right)
  claim first == second or left == right

  upper_left = edge_to(graph, first, left)
  upper_right = edge_to(graph, first, right)
  lower_left = edge_to(graph, second, left)
  lower_right = edge_to(graph, second, right)
  same_bit(graph, first, upper_left, second, lower_left)
  same_bit(graph, first, upper_right, second, lower_right)
  width = graph.width
  if first / width == second / width {
    prove upper_left.shift == lower_left.shift
  } else {
    prove not is_square(upper_left, upper_right, lower_left, lower_right, width)
    prove (upper_left.shift + lower_right.shift) % width
      == (upper_right.shift + lower_left.shift) % width
  }
}

// A check's edges are to different columns, so its bits are all different.
pub proof fn covers_once(graph: Graph, check: Int, bit: Int) {
  require has_no_squares(graph.layers, graph.width)
  claim graph.covered(check).count(each => each == bit) <= 1

  if not 0 <= check < graph.check_count { return }
  reaches_once(graph, graph.layers[check / graph.width].edges, check % graph.width, bit)
}

proof fn reaches_once(graph: Graph, edges: [Edge], lane: Lane, bit: Int) {
  require has_no_repeats(edges)
  claim graph.covered_by(edges, lane).count(each => each == bit)
    <= Int(any edge in edges { edge.column == (bit + graph.padding()) / graph.width })

  last = edges.last() else return
  rest = edges[..edges.size - 1]
  reaches_once(graph, rest, lane, bit)
  prove edges == rest + [last]
  prove (graph.place(last.column, (lane + last.shift) % lanes) + graph.padding()) / graph.width
    == last.column
}

spec fn Graph.reached(self, check: Int, edge: Edge) -> Int {
  @place(edge.column, (check % @width + edge.shift) % lanes)
}

// Returns the edge by which a check covers a bit.
spec fn edge_to(graph: Graph, check: Int, bit: Int) -> Edge {
  require graph.covered(check).has(bit)
  claim graph.layers[check / graph.width].edges.has(result) and graph.reached(check, result) == bit

  edges = graph.layers[check / graph.width].edges
  edges[edges.find_where(edge => graph.reached(check, edge) == bit) else 0]
}

proof fn same_bit(graph: Graph, first: Size, upper: Edge, second: Size, lower: Edge) {
  require graph.reached(first, upper) == graph.reached(second, lower)
  claim upper.column == lower.column
    and (first + upper.shift) % graph.width == (second + lower.shift) % graph.width
}

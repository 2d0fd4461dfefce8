// Shows that a lane of the packed words says what the plain list of a check's bits does.

part of guess

proof fn counts_agree(graph: Graph, scores: [i8], guess: Guess, edges: [Edge], lane: Lane) {
  require scores.size == graph.block_bits(), guess.stands_for(graph, scores)
  require every edge in edges {
    edge.column < guess.ones.size and edge.column < guess.unknown.size
  }

  claim packed.ones_in(edges, guess.ones, lane)
    == graph.covered_by(edges, lane).count(bit => scores.get(bit) is some(score) and score < 0)
  claim packed.ones_in(edges, guess.unknown, lane)
    == graph.covered_by(edges, lane).count(bit => scores.get(bit) is some(score) and score == 0)
}

proof fn lane_is_check(graph: Graph, scores: [i8], guess: Guess, at: Size, check: Size) {
  require scores.size == graph.block_bits(), guess.stands_for(graph, scores)
  require at < graph.layers.size, check < graph.check_count
  require at * graph.width <= check < at * graph.width + graph.width
  require every edge in graph.layers[at].edges {
    edge.column < guess.ones.size and edge.column < guess.unknown.size
  }

  spec edges = graph.layers[at].edges
  spec lane = check - at * graph.width
  claim graph.holds(check, scores)
    == (packed.ones_in(edges, guess.ones, lane) % 2 == 0
      and packed.ones_in(edges, guess.unknown, lane) == 0)

  counts_agree(graph, scores, guess, edges, lane)
}

// Shows that if the whole core is heard and no score is wrong, then no round is needed.

part of min_sum

// Says that no bit is unknown in the first `count` columns.
spec fn knows(guess: Guess, count: Int) -> Bool {
  every column, word in guess.unknown {
    column >= count or every lane in 0..32 { not has_bit32(word, lane) }
  }
}

spec fn are_heard_lanes(heard: [u32], graph: Graph, guess: Guess) -> Bool {
  heard.size == graph.layers.size
    and guess.has_columns(graph.column_count())
    and every at, word in heard {
      at < graph.core_layers or word == ~guess.unknown[graph.payload_columns() + at]
    }
}

spec fn has_whole_core(graph: Graph, heard: [u32], guess: Guess) -> Bool {
  knows(guess, graph.payload_columns() + graph.core_layers) and are_heard_lanes(heard, graph, guess)
}

proof fn starts_finished(
  graph: Graph,
  totals: [Int],
  beliefs: Beliefs,
  guess: Guess,
  heard: [u32],
) {
  require is_laid_out(graph), beliefs.start_as(graph, totals)
  require has_signs(guess, beliefs, beliefs.columns.size), are_heard_lanes(heard, graph, guess)
  claim every sent: Sent {
    if sent.explains(graph, totals) and graph.core_is_heard(totals) {
      has_whole_core(graph, heard, guess)
        and every at, layer in graph.layers { guess.unmet_lanes(layer) & heard[at] == 0 }
    }
  } by {
    prove is_right(guess, sent)
    prove has_whole_core(graph, heard, guess)
    prove every at, layer in graph.layers { guess.unmet_lanes(layer) & heard[at] == 0 } by {
      layer_is_met(sent, guess, heard, at)
    }
  }
}

proof fn layer_is_met(sent: Sent, guess: Guess, heard: [u32], at: Size) {
  require is_laid_out(sent.graph), sent.graph.is_valid(sent.block), at < sent.graph.layers.size
  require is_right(guess, sent), has_whole_core(sent.graph, heard, guess)
  claim guess.unmet_lanes(sent.graph.layers[at]) & heard[at] == 0

  layers_are_even(sent)
  layout.edges_are_inside(sent.graph)
  edges = sent.graph.layers[at].edges
  prove every lane in 0..32 {
    if has_bit32(heard[at], lane) {
      packed.ones_in(edges, guess.unknown, lane) == 0
        and packed.ones_in(edges, guess.ones, lane) == sent.ones_in(edges, lane)
    }
  } by {
    known_bits_are_right(sent, guess, edges, lane)
  }
}

proof fn known_bits_are_right(sent: Sent, guess: Guess, edges: [Edge], lane: Lane) {
  require is_right(guess, sent)
  require every edge in edges {
    edge.column < guess.unknown.size
      and not has_bit32(guess.unknown[edge.column], (lane + edge.shift) % 32)
  }

  claim packed.ones_in(edges, guess.unknown, lane) == 0
  claim packed.ones_in(edges, guess.ones, lane) == sent.ones_in(edges, lane)

  if edges.size > 0 {
    known_bits_are_right(sent, guess, edges[..edges.size - 1], lane)
  }
}

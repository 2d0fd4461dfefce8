// Shows that one pass over the layers makes every check hold.

part of encode

spec fn is_packed(graph: Graph, words: [u32]) -> Bool {
  words.size == graph.column_count() and every word in words { repeats(word, graph.width) }
}

// Counts the words' bits that one lane covers in the first `count` layers.
spec fn ones_in_first(layers: [Layer], count: Int, words: [u32], lane: Int) -> Int {
  claim result >= 0

  if not 0 < count <= layers.size { return 0 }
  ones_in_first(layers, count - 1, words, lane) + ones_in(layers[count - 1].edges, words, lane)
}

spec fn is_sum_of_core(graph: Graph, words: [u32], sum: u32) -> Bool {
  every lane in 0..32 {
    has_bit32(sum, lane) == (ones_in_first(graph.layers, graph.core_layers, words, lane) % 2 == 1)
  }
}

spec fn spells(graph: Graph, words: [u32], bits: [Bool]) -> Bool {
  words.size == graph.column_count() and every column, word in words {
    every lane in 0..32 {
      has_bit32(word, lane) == (bits.get(graph.place(column, lane)) else false)
    }
  }
}

proof fn starts_with_no_parity(graph: Graph, payload: [Bool], words: [u32]) {
  require payload.size == graph.payload_bits, spells(graph, words, payload)
  claim is_packed(graph, words)
  claim every column, word in words { column < graph.payload_columns() or word == 0 }
}

proof fn odd_lanes_repeat(graph: Graph, edges: [Edge], words: [u32], odd: u32) {
  require is_packed(graph, words)
  require every lane in 0..32 {
    has_bit32(odd, lane) == (ones_in(edges, words, lane) % 2 == 1)
  }

  claim repeats(odd, graph.width)

  prove every lane in 0..32 {
    ones_in(edges, words, lane) == ones_in(edges, words, lane % graph.width)
  } by {
    prove every edge in edges {
      (lane + edge.shift) % 32 % graph.width == (lane % graph.width + edge.shift) % 32 % graph.width
    }
  }
}

// Setting a layer's parity makes that layer even, and touches no earlier one.
proof fn evens_one_more(graph: Graph, done: Size, column: Size, before: [u32], after: [u32]) {
  require is_laid_out(graph), done < graph.layers.size, graph.layers[done].parity == column
  require column < before.size, before[column] == 0, after.size == before.size
  require every other, word in before { other == column or after[other] == word }

  spec edges = graph.layers[done].edges

  require every lane in 0..32 {
    has_bit32(after[column], lane) == (ones_in(edges, before, lane) % 2 == 1)
  }

  claim is_even(edges, after)
  claim every at in 0..done {
    is_even(graph.layers[at].edges, before) == is_even(graph.layers[at].edges, after)
  }

  layout.parity_comes_in_order(graph)
  prove every lane in 0..32 { ones_in(edges, after, lane) % 2 == 0 } by {
    sets_one_column(edges, column, before, after, lane)
  }

  prove every at in 0..done {
    every lane in 0..32 {
      ones_in(graph.layers[at].edges, before, lane) == ones_in(graph.layers[at].edges, after, lane)
    }
  }
}

proof fn sets_one_column(edges: [Edge], column: Size, before: [u32], after: [u32], lane: Lane) {
  require column < before.size, before[column] == 0, after.size == before.size
  require every other, word in before { other == column or after[other] == word }
  claim ones_in(edges, after, lane)
    == ones_in(edges, before, lane)
      + ones_in(edges.filter(edge => edge.column == column), after, lane)
}

// Says that `given` has only a payload, and `words` has the same one.
spec fn adds_parity(given: [u32], words: [u32], hub: Int) -> Bool {
  given.size == words.size and every column, word in given {
    word == if column < hub { words[column] } else { 0 }
  }
}

proof fn splits_at_hub(edges: [Edge], given: [u32], words: [u32], hub: Int, lane: Lane) {
  require adds_parity(given, words, hub)
  claim ones_in(edges, words, lane)
    == ones_in(edges, given, lane) + ones_in(edges_from(edges, hub), words, lane)
}

spec fn bit_at(words: [u32], column: Int, lane: Int) -> Int {
  Int(has_bit32(words.get(column) else 0, lane % 32))
}

// In the sum of the first layers, each link cancels but the last.
proof fn links_cancel(graph: Graph, given: [u32], words: [u32], count: Size, lane: Lane) {
  spec hub = graph.payload_columns()
  spec core = graph.core_layers

  require layout.is_chain(graph.layers, core, hub, graph.width),
    adds_parity(given, words, hub),
    count <= core

  spec open = if 0 < count < core {
    bit_at(words, link(graph.layers, count - 1), lane) + bit_at(words, hub, lane + 1 % graph.width)
  } else {
    0
  }

  spec middle = if count > core / 2 { bit_at(words, hub, lane) } else { 0 }
  claim ones_in_first(graph.layers, count, words, lane) % 2
    == (ones_in_first(graph.layers, count, given, lane) + open + middle) % 2

  if count == 0 { return }
  at = count - 1
  links_cancel(graph, given, words, at, lane)
  splits_at_hub(graph.layers[at].edges, given, words, hub, lane)
  prove ones_in(chain_edges(graph.layers, core, hub, graph.width, at), words, lane)
    == (if at > 0 { bit_at(words, link(graph.layers, at - 1), lane) } else { 0 })
      + (if at < core - 1 { bit_at(words, link(graph.layers, at), lane) } else { 0 })
      + (if at == 0 or at == core - 1 { bit_at(words, hub, lane + 1 % graph.width) } else { 0 })
      + (if at == core / 2 { bit_at(words, hub, lane) } else { 0 })
}

proof fn sum_of_evens(layers: [Layer], count: Size, words: [u32], lane: Lane) {
  require count <= layers.size, every at in 0..count { is_even(layers[at].edges, words) }
  claim ones_in_first(layers, count, words, lane) % 2 == 0

  if count > 0 { sum_of_evens(layers, count - 1, words, lane) }
}

// The hub makes the sum of the core even, so if its other layers are even then the last is too.
proof fn last_core_layer_follows(graph: Graph, given: [u32], words: [u32]) {
  require is_laid_out(graph), words.size == graph.column_count()
  require adds_parity(given, words, graph.payload_columns())
  require is_sum_of_core(graph, given, words[graph.payload_columns()])
  require every layer in graph.layers { layer.parity is none or is_even(layer.edges, words) }
  claim every layer in graph.layers { is_even(layer.edges, words) }

  last = graph.core_layers - 1
  prove every lane in 0..32 { ones_in(graph.layers[last].edges, words, lane) % 2 == 0 } by {
    links_cancel(graph, given, words, graph.core_layers, lane)
    sum_of_evens(graph.layers, last, words, lane)
  }
}

proof fn unpacks_to_valid(
  graph: Graph,
  payload: [Bool],
  given: [u32],
  words: [u32],
  block: [Bool],
) {
  require is_laid_out(graph), payload.size == graph.payload_bits, spells(graph, given, payload)
  require adds_parity(given, words, graph.payload_columns()), is_packed(graph, words)
  require every layer in graph.layers { is_even(layer.edges, words) }
  require packed.unpacks_to(graph, words, block)
  claim graph.is_valid(block) and block[..payload.size] == payload

  prove every at, bit in payload { block[at] == bit } by {
    prove graph.place((at + graph.padding()) / graph.width, (at + graph.padding()) % graph.width)
      == at
  }

  prove every check in 0..graph.check_count {
    graph.covered(check).count(bit => block.get(bit) else false) % 2 == 0
  } by {
    edges = graph.layers[check / graph.width].edges
    layout.check_ends_inside(graph, check)
    counts_the_same(graph, edges, words, block, check % graph.width)
  }
}

proof fn counts_the_same(graph: Graph, edges: [Edge], words: [u32], block: [Bool], lane: Lane) {
  require block.size == graph.block_bits()
  require every edge in edges {
    has_bit32(words.get(edge.column) else 0, (lane + edge.shift) % 32)
      == (block.get(graph.place(edge.column, (lane + edge.shift) % 32)) else false)
  }

  claim ones_in(edges, words, lane)
    == graph.covered_by(edges, lane).count(bit => block.get(bit) else false)
}

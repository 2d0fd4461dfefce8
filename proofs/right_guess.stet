// Carries the proof in right_scores.stet from the totals to the first beliefs, and from the last
// beliefs to the guess.

part of min_sum

// Says that a row has the signs of one column's totals.
spec fn starts_as(row: Row, end: Int, graph: Graph, totals: [Int], column: Int) -> Bool {
  every lane in 0..min(end, 32) {
    row[lane].sign() == first_sign(totals, graph.place(column, lane))
  }
}

spec fn first_sign(totals: [Int], position: Int) -> Int {
  if position < 0 { 1 } else { (totals.get(position) else 0).sign() }
}

spec fn Beliefs.start_as(self, graph: Graph, totals: [Int]) -> Bool {
  @columns.size == graph.column_count() and every column in 0..@columns.size {
    every lane in 0..32 {
      @at(column, lane).sign() == first_sign(totals, graph.place(column, lane))
    }
  }
}

proof fn shift_keeps_sign(scale: Scale, total: Int) {
  require scale.fits(total), scale.down == 0
  claim (i16.wrap(total) <<% (scale.up & 15)).sign() == total.sign()
}

proof fn starts_sound(
  graph: Graph,
  totals: [Int],
  active: [Int],
  discount: u16,
  beliefs: Beliefs,
  messages: [Row],
) {
  spec layers = graph.layers

  require is_laid_out(graph), beliefs.start_as(graph, totals)
  require messages.size == first_message(layers, active, active.size)
  require every message in messages {
    every lane in 0..32 { message[lane] == 0 }
  }

  claim every sent: Sent {
    if sent.explains(graph, totals) { is_sound(sent, layers, active, discount, beliefs, messages) }
  } by {
    layers_are_even(sent)
    layout.edges_are_inside(graph)
    prove beliefs.are_right(sent)
    prove every done in 0..active.size {
      are_justified(
        sent,
        active_edges(layers, active, done),
        discount,
        beliefs,
        messages_of(layers, active, messages, done),
      )
    } by {
      messages_are_in_order(layers, active, done + 1, active.size)
    }
  }
}

// Says that the guess has the signs of the beliefs in the first `count` columns.
spec fn has_signs(guess: Guess, beliefs: Beliefs, count: Size) -> Bool {
  guess.has_columns(beliefs.columns.size)
    and count <= beliefs.columns.size
    and every column in 0..count {
      every lane in 0..32 {
        has_bit32(guess.ones[column], lane) == (beliefs.at(column, lane) < 0)
          and has_bit32(guess.unknown[column], lane) == (beliefs.at(column, lane) == 0)
      }
    }
}

spec fn is_right(guess: Guess, sent: Sent) -> Bool {
  guess.has_columns(sent.graph.column_count()) and every column, ones in guess.ones {
    every lane in 0..32 {
      has_bit32(guess.unknown[column], lane) or has_bit32(ones, lane) == sent.is_one(column, lane)
    }
  }
}

// Says that each unheard bit of a layer's own column is now unknown, or what its check implies.
spec fn fills_in(before: Guess, after: Guess, edges: [Edge], column: Size, heard: u32) -> Bool {
  count = before.ones.size
  before.has_columns(count)
    and after.has_columns(count)
    and column < count
    and (every other in 0..count {
      other == column
        or (after.ones[other] == before.ones[other]
          and after.unknown[other] == before.unknown[other])
    })
    and every lane in 0..32 {
      is_flipped = has_bit32(after.ones[column], lane) != has_bit32(before.ones[column], lane)
      has_bit32(after.unknown[column], lane)
        or if has_bit32(heard, lane) {
          not is_flipped and not has_bit32(before.unknown[column], lane)
        } else {
          is_flipped == (packed.ones_in(edges, before.ones, lane) % 2 == 1)
            and others_are_known(before, edges, column, lane)
        }
    }
}

spec fn others_are_known(guess: Guess, edges: [Edge], column: Size, lane: Lane) -> Bool {
  every edge in edges {
    edge.column == column
      or (edge.column < guess.unknown.size
        and not has_bit32(guess.unknown[edge.column], (lane + edge.shift) % 32))
  }
}

proof fn filling_in_is_right(graph: Graph, at: Size, heard: u32, before: Guess, after: Guess) {
  require is_laid_out(graph), graph.core_layers <= at < graph.layers.size

  spec edges = graph.layers[at].edges
  spec column = graph.layers[at].parity else 0

  require fills_in(before, after, edges, column, heard)

  claim every sent: Sent {
    if sent.is_block_of(graph) and is_right(before, sent) { is_right(after, sent) }
  } by {
    layers_are_even(sent)
    layout.parity_comes_in_order(graph)
    prove every lane in 0..32 {
      if others_are_known(before, edges, column, lane) {
        (packed.ones_in(edges, before.ones, lane) % 2 == 1)
          == (has_bit32(before.ones[column], lane) != sent.is_one(column, lane))
      }
    } by {
      others_are_right(sent, before, edges, column, lane)
    }
  }
}

proof fn others_are_right(sent: Sent, guess: Guess, edges: [Edge], column: Size, lane: Lane) {
  require is_right(guess, sent), others_are_known(guess, edges, column, lane)

  spec own = edges.filter(edge => edge.column == column)
  claim packed.ones_in(edges, guess.ones, lane) - packed.ones_in(own, guess.ones, lane)
    == sent.ones_in(edges, lane) - sent.ones_in(own, lane)

  if edges.size > 0 {
    others_are_right(sent, guess, edges[..edges.size - 1], column, lane)
  }
}

spec fn are_signs_of(signs: [i8], graph: Graph, guess: Guess) -> Bool {
  signs.size == graph.block_bits() and every at, sign in signs {
    sign == 0
      or (not packed.bit_of(graph, guess.unknown, at)
        and (sign < 0) == packed.bit_of(graph, guess.ones, at))
  }
}

proof fn signs_are_right(graph: Graph, guess: Guess, signs: [i8]) {
  require are_signs_of(signs, graph, guess)
  claim every sent: Sent {
    if sent.is_block_of(graph) and is_right(guess, sent) { all_agree(signs, sent.block) }
  } by {
    prove every at, sign in signs { agrees(sign, sent.block[at]) } by {
      padded = at + graph.padding()
      prove sent.is_one(padded / graph.width, padded % graph.width) == sent.block[at]
    }
  }
}

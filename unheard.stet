// Leaves extra parity that wasn't heard out of the rounds, and works it out after them.

part of min_sum

// Returns the checks of each layer that have something to say. An extension's check has nothing
// until its own bit of parity is heard, so a round skips the checks of parity that's held back.
fn heard_lanes(graph: Graph, first_guess: Guess) -> List<u32> {
  proved require first_guess.has_columns(graph.column_count())
  claim result.size == graph.layers.size and are_heard_lanes(result, graph, first_guess)
  claim never panics

  List.filled_by(graph.layers.size, at => {
    if at < graph.core_layers { return u32.max_value() }
    ~first_guess.unknown[graph.payload_columns() + at]
  })
}

// Works out each bit of an extension that wasn't heard, from the other bits of its check.
fn fill_in_unheard(graph: Graph, heard: [u32], edit guess: Guess) {
  proved require is_laid_out(graph) and heard.size == graph.layers.size
  proved require guess.has_columns(graph.column_count())
  claim guess.has_columns(graph.column_count())
  claim every sent: Sent {
    if sent.is_block_of(graph) and is_right(old guess, sent) { is_right(guess, sent) }
  }

  claim if has_whole_core(graph, heard, old guess) { knows(guess, graph.column_count()) }
  claim never panics

  proof layout.edges_are_inside(graph)
  for at in graph.core_layers..graph.layers.size {
    invariant guess.has_columns(graph.column_count())
    invariant if has_whole_core(graph, heard, old guess) {
      knows(guess, graph.payload_columns() + at)
    }

    invariant every column, word in guess.unknown {
      column < graph.payload_columns() + at or word == (old guess).unknown[column]
    }

    spec before = guess
    layer = graph.layers[at]
    column = graph.payload_columns() + at
    guess.ones[column] ^= packed.odd_lanes(layer, guess.ones) & ~heard[at]
    guess.unknown[column] &= heard[at]
    guess.unknown[column] |= packed.touched_lanes(layer, guess.unknown) & ~heard[at]
    proof filling_in_is_right(graph, at, heard[at], before, guess)
  }
}

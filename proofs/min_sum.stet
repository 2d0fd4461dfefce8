// Terms for the shape of the decoder's state, and the sizes of its numbers.

part of min_sum

spec fn magnitude(number: Int) -> Int { max(number, -number) }

spec fn Evidence.describes(self, totals: [Int]) -> Bool {
  0 <= @heard <= totals.size
    and 0 <= @magnitudes
    and 0 <= @sum <= @heard * @magnitudes
    and every total in totals { magnitude(total) <= @magnitudes }
}

// Says that a total fits in `evidence_width` bits once it's scaled.
spec fn Scale.fits(self, total: Int) -> Bool {
  0 <= @up <= evidence_width
    and 0 <= @down <= 63 - evidence_width
    and (@up == 0 or @down == 0)
    and magnitude(total) < 1 << (evidence_width - @up + @down)
}

spec fn Beliefs.is_whole(self) -> Bool { @turns.size == @columns.size }

spec fn Beliefs.has_columns_of(self, edges: [Edge]) -> Bool {
  every edge in edges { edge.column < @columns.size }
}

// Returns where the messages start for the active layer that has `done` before it.
spec fn first_message(layers: [Layer], active: [Int], done: Int) -> Int {
  claim result >= 0

  if not 0 < done <= active.size { return 0 }
  first_message(layers, active, done - 1) + active_edges(layers, active, done - 1).size
}

spec fn active_edges(layers: [Layer], active: [Int], done: Int) -> [Edge] {
  if 0 <= done < active.size and 0 <= active[done] < layers.size {
    layers[active[done]].edges
  } else {
    []
  }
}

proof fn messages_are_in_order(layers: [Layer], active: [Int], earlier: Int, later: Int) {
  require 0 <= earlier <= later <= active.size
  claim first_message(layers, active, earlier) <= first_message(layers, active, later)

  if earlier < later { messages_are_in_order(layers, active, earlier, later - 1) }
}

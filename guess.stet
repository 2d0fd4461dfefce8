// Decides which checks hold for a guess at a block. Only this can declare a success.

part proofs/guess

import ./graph { Edge, Graph, Lane, Layer }
import ./layout { is_laid_out }
import ./packed

// A bit is 1, 0 or unknown. The words are laid out as in packed.stet.
pub data Guess { ones: List<u32>, unknown: List<u32> }

// Takes each bit from the sign of its score.
fn Guess.of(graph: Graph, scores: [i8]) -> Guess {
  claim result.stands_for(graph, scores) and result.has_columns(graph.column_count())

  Guess {
    ones: packed.pack(graph, scores, score => score < 0),
    unknown: packed.pack(graph, scores, score => score == 0),
  }
}

// Returns the checks of a layer that don't hold. One with an unknown bit can't be said to.
pub fn Guess.unmet_lanes(self, layer: Layer) -> u32 {
  claim every edge in layer.edges { edge.column < @ones.size and edge.column < @unknown.size }
  claim every lane in 0..32 {
    has_bit32(result, lane)
      == (packed.ones_in(layer.edges, @ones, lane) % 2 == 1
        or packed.ones_in(layer.edges, @unknown, lane) > 0)
  }

  packed.odd_lanes(layer, @ones) | packed.touched_lanes(layer, @unknown)
}

// Returns the checks that don't hold for the scores' signs, in order.
pub fn unmet_checks(graph: Graph, scores: [i8]) -> List<Size> {
  require scores.size == graph.block_bits()
  proved require is_laid_out(graph)
  claim lists_unmet(graph, scores, result, graph.check_count)
  claim never panics

  find_unmet(graph, scores, :all)
}

// Says whether `unmet_checks` would be empty, without the cost of listing them.
pub fn meets_every_check(graph: Graph, scores: [i8]) -> Bool {
  require scores.size == graph.block_bits()
  proved require is_laid_out(graph)
  claim result == every check in 0..graph.check_count { graph.holds(check, scores) }
  claim never panics

  find_unmet(graph, scores, :first).is_empty()
}

type Wanted = first | all

inline fn find_unmet(graph: Graph, scores: [i8], wanted: Wanted) -> List<Size> {
  proved require scores.size == graph.block_bits() and is_laid_out(graph)
  claim if wanted is :first and result.size > 0 {
    result[0] < graph.check_count and not graph.holds(result[0], scores)
  } else {
    lists_unmet(graph, scores, result, graph.check_count)
  }

  claim never panics

  proof layout.edges_are_inside(graph)
  guess = Guess.of(graph, scores)
  var checks = List<Size>()
  for at, layer in graph.layers {
    unmet = guess.unmet_lanes(layer)
    first = at * graph.width
    end = min(first + graph.width, graph.check_count)
    prove every check in first..end {
      has_bit32(unmet, check - first) != graph.holds(check, scores)
    } by {
      lane_is_check(graph, scores, guess, at, check)
    }

    if unmet == 0 { continue }
    for check in first..end {
      invariant lists_unmet(graph, scores, checks, min(check, graph.check_count))

      if (unmet >> (check - first)) & 1 == 0 { continue }
      checks.push(check)
      if wanted is :first { return checks }
    }
  }

  checks
}

// Says that `checks` has just those below `end` that don't hold, in order.
pub spec fn lists_unmet(graph: Graph, scores: [i8], checks: [Size], end: Int) -> Bool {
  (every check in checks { check < end and not graph.holds(check, scores) })
    and (every check in 0..end { graph.holds(check, scores) or checks.has(check) })
    and every i in 1..checks.size { checks[i - 1] < checks[i] }
}

pub spec fn Guess.has_columns(self, count: Int) -> Bool {
  @ones.size == count and @unknown.size == count
}

spec fn Guess.stands_for(self, graph: Graph, scores: [i8]) -> Bool {
  (every column, word in @ones {
    every lane in 0..32 {
      has_bit32(word, lane) == (scores.get(graph.place(column, lane)) is some(score) and score < 0)
    }
  })
    and every column, word in @unknown {
      every lane in 0..32 {
        has_bit32(word, lane)
          == (scores.get(graph.place(column, lane)) is some(score) and score == 0)
      }
    }
}

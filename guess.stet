// Decides which checks hold for a guess at a block. Only this can declare a success.

import ./graph { Graph, Layer }
import ./packed

// A bit is 1, 0 or unknown. The words are laid out as in packed.stet.
pub data Guess { ones: List<u32>, unknown: List<u32> }

// Takes each bit from the sign of its score.
pub fn Guess.of(graph: Graph, scores: [i8]) -> Guess {
  Guess {
    ones: packed.pack(graph, scores, score => score < 0),
    unknown: packed.pack(graph, scores, score => score == 0),
  }
}

// Returns the checks of a layer that don't hold. One with an unknown bit can't be said to.
pub fn Guess.unmet_lanes(self, layer: Layer) -> u32 {
  packed.odd_lanes(layer, @ones) | packed.touched_lanes(layer, @unknown)
}

pub fn meets_every_check(graph: Graph, scores: [i8]) -> Bool {
  guess = Guess.of(graph, scores)
  for at, layer in graph.layers {
    unmet = guess.unmet_lanes(layer)
    if unmet != 0 and unmet.trailing_zeros() < graph.check_count - at * graph.width { return false }
  }

  true
}

// Returns the checks that don't hold for the scores' signs, in order.
pub fn unmet_checks(graph: Graph, scores: [i8]) -> List<Size> {
  guess = Guess.of(graph, scores)
  var checks = List<Size>()
  for at, layer in graph.layers {
    unmet = guess.unmet_lanes(layer)
    if unmet == 0 { continue }

    first = at * graph.width
    for check in first..min(first + graph.width, graph.check_count) {
      if (unmet >> (check - first)) & 1 == 1 { checks.push(check) }
    }
  }

  checks
}

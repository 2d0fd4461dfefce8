// Works on a block that's packed into one word for each column, with a bit for each lane. A single
// operation then covers all the checks of a layer.

import masks
import ./graph { Edge, Graph, Layer, Width, lanes }

// Returns a word for each column, whose bits say which values pass the test. The values may be
// just the start of a block. Padding and anything past their end is 0.
pub simd fn pack<T>(graph: Graph, values: [T], test: fn(T) -> Bool) -> List<u32> {
  claim result.size == graph.column_count()
  claim every column, word in result {
    every lane in 0..32 {
      has_bit32(word, lane)
        == (values.get(graph.place(column, lane)) is some(value) and test(value))
    }
  }

  var words = List.filled(graph.column_count(), u32(0))
  padding = graph.padding()
  for column, edit word in words {
    start = column * graph.width - padding
    if start >= values.size { continue }

    passing = if 0 <= start <= values.size - lanes {
      masks.bitmask_x32(lane => test(values[start + lane]))
    } else {
      masks.bitmask_x32(lane => values.get(start + lane) is some(value) and test(value))
    }

    word = repeated(passing, graph.width)
  }

  words
}

// Fills a word with copies of its first `width` bits.
inline fn repeated(word: u32, width: Width) -> u32 {
  claim every lane in 0..32 { has_bit32(result, lane) == has_bit32(word, lane % width) } by bits

  match width {
    1 => (word & 0x1) * 0xffff_ffff
    2 => (word & 0x3) * 0x5555_5555
    4 => (word & 0xf) * 0x1111_1111
    8 => (word & 0xff) * 0x0101_0101
    16 => (word & 0xffff) * 0x0001_0001
    else => word
  }
}

// Returns the block that the words hold.
pub simd fn unpack(graph: Graph, words: [u32]) -> List<Bool> {
  proved require words.size == graph.column_count()
  claim unpacks_to(graph, words, result)

  var bits = List.filled(graph.block_bits(), false)
  padding = graph.padding()
  for column, word in words {
    invariant every at, bit in bits {
      at >= column * graph.width - padding or bit == bit_of(graph, words, at)
    }

    start = column * graph.width - padding

    if 0 <= start <= bits.size - lanes {
      // A narrow column writes too much, but the columns after it write over that.
      for lane in 0..lanes { bits[start + lane] = (word >> lane) & 1 == 1 }
    } else {
      for at in max(start, 0)..min(start + graph.width, bits.size) {
        bits[at] = (word >> (at - start)) & 1 == 1
      }
    }
  }

  bits
}

// Returns the checks of a layer that cover an odd number of the words' bits.
pub fn odd_lanes(layer: Layer, words: [u32]) -> u32 {
  claim every edge in layer.edges { edge.column < words.size }
  claim every lane in 0..32 {
    has_bit32(result, lane) == (ones_in(layer.edges, words, lane) % 2 == 1)
  }

  var odd: u32 = 0
  for at, edge in layer.edges {
    invariant every lane in 0..32 {
      has_bit32(odd, lane) == (ones_in(layer.edges[..at], words, lane) % 2 == 1)
    }

    odd ^= words[edge.column].rotate_right(edge.shift)
  }

  odd
}

// Returns the checks of a layer that cover any of the words' bits.
pub fn touched_lanes(layer: Layer, words: [u32]) -> u32 {
  claim every edge in layer.edges { edge.column < words.size }
  claim every lane in 0..32 {
    has_bit32(result, lane) == (ones_in(layer.edges, words, lane) > 0)
  }

  var touched: u32 = 0
  for at, edge in layer.edges {
    invariant every lane in 0..32 {
      has_bit32(touched, lane) == (ones_in(layer.edges[..at], words, lane) > 0)
    }

    touched |= words[edge.column].rotate_right(edge.shift)
  }

  touched
}

// Counts the words' bits that the check in one lane covers.
pub spec fn ones_in(edges: [Edge], words: [u32], lane: Int) -> Int {
  edges.count(edge => has_bit32(words.get(edge.column) else 0, (lane + edge.shift) % 32))
}

// Says that every lane covers an even number of the words' bits.
pub spec fn is_even(edges: [Edge], words: [u32]) -> Bool {
  every lane in 0..32 { ones_in(edges, words, lane) % 2 == 0 }
}

pub spec fn repeats(word: u32, width: Width) -> Bool {
  every lane in 0..32 { has_bit32(word, lane) == has_bit32(word, lane % width) }
}

pub spec fn unpacks_to(graph: Graph, words: [u32], block: [Bool]) -> Bool {
  block.size == graph.block_bits() and every at, bit in block { bit == bit_of(graph, words, at) }
}

pub spec fn bit_of(graph: Graph, words: [u32], position: Int) -> Bool {
  padded = position + graph.padding()
  has_bit32(words.get(padded / graph.width) else 0, padded % graph.width)
}

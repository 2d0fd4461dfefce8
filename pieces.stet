// Cuts a block into pieces, and shuffles each so that a burst acts like scattered damage. A change
// here breaks the link between a sender and a receiver with different versions.

import random

// A stretch of a block. The bit that's sent in place `at` is the block's bit `start + order[at]`.
pub type Piece { pub readonly start: Size, pub readonly order: List<Size> }
  // Each of its bits is sent exactly once.
  claim every offset in @order { offset < @order.size }
  claim every offset in 0..@order.size { @order.has(offset) }
  claim every a in 0..@order.size {
    every b in 0..a { @order[a] != @order[b] }
  }

fn Piece.new(seed: Int, number: Int, start: Size, size: Size) -> Piece {
  claim result.start == start and result.order.size == size

  var order: List<Size> = List.filled_by(size, at => at), rng = random.stream(seed, number)
  rng.shuffle(edit order)
  Piece { start, order }
}

// Takes scores in the order sent, and returns them in the block's order.
pub fn Piece.unshuffled(self, scores: [i8]) -> List<i8> {
  require scores.size == @order.size
  claim result.size == scores.size and every at, offset in @order { result[offset] == scores[at] }

  var in_order = List.filled(scores.size, i8(0))
  for at, offset in @order { in_order[offset] = scores[at] }
  in_order
}

// Piece 0 has the block's `first_bits`. The others share out the rest, and the last may be short.
pub fn cut(seed: Int, first_bits: Size, extra_bits: Size, piece_bits: Size) -> List<Piece> {
  require piece_bits > 0
  claim are_cut(result, first_bits, extra_bits, piece_bits)

  List.filled_by(1 + extra_bits.ceil_div(piece_bits), number => {
    if number == 0 { return Piece(seed, 0, 0, first_bits) }
    done = (number - 1) * piece_bits
    Piece(seed, number, first_bits + done, min(piece_bits, extra_bits - done))
  })
}

// Returns the piece's share of a block, in the order sent.
pub spec fn Piece.bits_from(self, block: [Bool]) -> [Bool] {
  require @end() <= block.size

  @order.map(offset => block.get(@start + offset) else false)
}

pub spec fn Piece.end(self) -> Int { @start + @order.size }

// Says that the pieces lie end to end over the whole block, and that only the last may be short.
pub spec fn are_cut(pieces: [Piece], first_bits: Int, extra_bits: Int, piece_bits: Int) -> Bool {
  pieces.size > 0
    and pieces[0].start == 0
    and pieces[0].end() == first_bits
    and pieces[pieces.size - 1].end() == first_bits + extra_bits
    and (every piece in pieces { piece.end() <= first_bits + extra_bits })
    and every at in 1..pieces.size {
      size = pieces[at].order.size
      pieces[at].start == pieces[at - 1].end()
        and (size == piece_bits or (at == pieces.size - 1 and 0 < size < piece_bits))
    }
}

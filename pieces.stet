// Cuts a block into pieces, and shuffles each so that a burst acts like scattered damage. A change
// here breaks the link between a sender and a receiver with different versions.

import random

// A stretch of a block. The bit that's sent in place `at` is the block's bit `start + order[at]`.
pub type Piece { pub readonly start: Size, pub readonly order: List<Size> }

fn Piece.new(seed: Int, number: Int, start: Size, size: Size) -> Piece {
  var order: List<Size> = List.filled_by(size, at => at), rng = random.stream(seed, number)
  rng.shuffle(edit order)
  Piece { start, order }
}

// Takes scores in the order sent, and returns them in the block's order.
pub fn Piece.unshuffled(self, scores: [i8]) -> List<i8> {
  require scores.size == @order.size

  var in_order = List.filled(scores.size, i8(0))
  for at, offset in @order { in_order[offset] = scores[at] }
  in_order
}

// Piece 0 has the block's `first_bits`. The others share out the rest, and the last may be short.
pub fn cut(seed: Int, first_bits: Size, extra_bits: Size, piece_bits: Size) -> List<Piece> {
  require piece_bits > 0

  var pieces: List<Piece> = [Piece(seed, 0, 0, first_bits)]
  for done in 0..extra_bits by piece_bits {
    pieces.push(Piece(seed, pieces.size, first_bits + done, min(piece_bits, extra_bits - done)))
  }

  pieces
}

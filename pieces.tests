type PieceBits = Int where 1 <= it <= 300

fn sizes(extra_bits: Size, piece_bits: Size) -> List<Int> {
  cut(7, 50, extra_bits, piece_bits).map(piece => piece.order.size)
}

test sizes {
  0, 200     => [50]
  400, 200   => [50, 200, 200]
  401, 200   => [50, 200, 200, 1]
  3, 1       => [50, 1, 1, 1]
  3, 1 << 56 => [50, 3]
}

test "each bit is sent once" (seed: Int, first_bits: u8, extra_bits: u8, piece_bits: PieceBits) {
  sent = cut(seed, first_bits, extra_bits, piece_bits)
    .flat_map(piece => piece.order.sorted().map(offset => piece.start + offset))
  expect sent == List.filled_by(Int(first_bits) + extra_bits, at => at)
}

test "scores go back to their own bits" (seed: Int, scores: List<i8>) {
  piece = Piece(seed, 0, 0, scores.size)
  expect piece.unshuffled(piece.order.map(offset => scores[offset])) == scores
}

test "every piece is shuffled, by the seed" {
  number = each(0..5)
  order = cut(7, 1280, 768, 200)[number].order
  expect not order.is_sorted() and order != cut(8, 1280, 768, 200)[number].order
}

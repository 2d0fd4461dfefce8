test "each failure explains itself" {
  expect "{BadPlan.no_bytes_per_block}" == "a block needs at least 1 byte"
  expect "{BadPlan.no_bits_per_piece}" == "a piece needs at least 1 bit"
  expect "{NoSuchBlock { block: 3, block_count: 2 }}" == "there's no block 3, as the message has 2"
  expect "{NoSuchPiece { piece: 7, piece_count: 5 }}" == "there's no piece 7, as a block has 5"
  expect "{WrongScoreCount { count: 1280, expected: 704 }}"
    == "there are 1280 scores, but the piece has 704 bits"
}

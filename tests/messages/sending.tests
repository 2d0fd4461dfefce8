import ldpc { TooLittleParity }
import ldpc/messages { BadPlan, MessageSender, NoSuchBlock, NoSuchPiece, Plan }
import ./fixtures { PlanRecipe, counting, usual_sender }

fn pieces_of(sender: MessageSender, block: Int) -> List<List<Bool>> {
  List.filled_by(sender.piece_count(), piece => sender.piece(block, piece))
}

test "300 bytes make three blocks of five pieces" {
  sender = usual_sender()
  expect sender.block_count() == 3 and sender.piece_count() == 5

  (block, first_bits) = each((0, 1280), (1, 1280), (2, 704))
  expect pieces_of(sender, block).map(bits => bits.size) == [first_bits, 200, 200, 200, 168]
}

test "no block is empty" {
  (length, block_count) = each((0, 0), (1, 1), (124, 1), (248, 2), (249, 3))
  expect usual_sender(length).block_count() == block_count
}

test "the pieces have no filler, for any plan" (recipe: PlanRecipe, message: List<u8>) {
  sender = MessageSender(recipe.plan(), 1, message)
  blocks = message.chunks(recipe.block_bytes).map(bytes => bytes.size)
  extra = List.filled(recipe.extra_bits, false).chunks(recipe.piece_bits).map(bits => bits.size)
  expect sender.block_count() == blocks.size
  for block, byte_count in blocks {
    sizes = pieces_of(sender, block).map(bits => bits.size)
    expect sizes[0] == 8 * byte_count + 32 + recipe.parity_bits() and sizes[1..] == extra
  }
}

test "the sender refuses a block or piece that doesn't exist" {
  sender = usual_sender()
  for block in [3, -1, Int.min_value(), Int.max_value()] {
    expect sender.piece(block, 0) fails NoSuchBlock { block, block_count: 3 }
  }

  for piece in [5, -1, Int.min_value(), Int.max_value()] {
    expect sender.piece(0, piece) fails NoSuchPiece { piece, piece_count: 5 }
  }

  expect usual_sender(0).piece(0, 0) fails NoSuchBlock { .. }
}

test "a plan needs bytes, bits and enough parity for a block with its checksum" {
  expect Plan(7, 0, 256, 768, 200) fails BadPlan.no_bytes_per_block
  expect Plan(7, 124, 256, each(768, 0), 0) fails BadPlan.no_bits_per_piece
  expect Plan(7, 124, 46, 768, 200) fails TooLittleParity { least_parity_bits: 47, .. }
  expect Plan(7, 124, 47, 768, 200) succeeds

  // Without its checksum, this block would need only 7.
  expect Plan(7, 1, 10, 0, 1) fails TooLittleParity { payload_bits: 40, least_parity_bits: 11 }
}

// A sender and a receiver may have different versions, so a change to these breaks their link.
test "a message's pieces never change" {
  expect fingerprint(usual_sender()) == 549930450
  expect fingerprint(MessageSender(Plan(-4, 5, 20, 9, 4), -2, counting(11))) == 879362047
}

fn fingerprint(sender: MessageSender) -> Int {
  var hash = 0
  for block in 0..sender.block_count() {
    for bits in pieces_of(sender, block) {
      for bit in bits { hash = (hash * 31 + Int(bit) + 1) % 1_000_000_007 }
    }
  }

  hash
}

test "of a plan's faults, the bytes are named first, then the bits per piece, then the parity" {
  expect Plan(7, 0, 0, 0, 0) fails BadPlan.no_bytes_per_block
  expect Plan(7, 124, 0, 0, 0) fails BadPlan.no_bits_per_piece
  expect Plan(7, 124, 0, 0, 1) fails TooLittleParity { least_parity_bits: 47, .. }
}

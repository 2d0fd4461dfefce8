// How a message is cut into blocks and pieces.

import ldpc/messages { MessageSender, Plan }
import ./fixtures { PlanRecipe, counting, usual_sender }

fn pieces_of(sender: MessageSender, block: Int) -> List<List<Bool>> {
  List.filled_by(sender.piece_count(), piece => sender.piece(block, piece))
}

test "300 bytes make three blocks of five pieces" {
  sender = usual_sender()
  expect sender.block_count() == 3 and sender.piece_count() == 5

  (block, first_bits) = each((0, 1280), (1, 1280), (2, 704))
  expect pieces_of(sender, block).map(bits => bits.size) == [first_bits, 200, 200, 200, 168]
}

test "no block is empty" {
  (length, block_count) = each((0, 0), (1, 1), (124, 1), (248, 2), (249, 3))
  expect usual_sender(length).block_count() == block_count
}

test "the pieces have no filler, for any plan" (recipe: PlanRecipe, message: List<u8>) {
  sender = MessageSender(recipe.plan(), 1, message)
  blocks = message.chunks(recipe.block_bytes).map(bytes => bytes.size)
  extra = List.filled(recipe.extra_bits, false).chunks(recipe.piece_bits).map(bits => bits.size)
  expect sender.block_count() == blocks.size
  for block, byte_count in blocks {
    sizes = pieces_of(sender, block).map(bits => bits.size)
    expect sizes[0] == 8 * byte_count + 32 + recipe.parity_bits() and sizes[1..] == extra
  }
}

// A sender and a receiver may have different versions, so a change to these breaks their link.
test "a message's pieces never change" {
  expect fingerprint(usual_sender()) == 549930450
  expect fingerprint(MessageSender(Plan(-4, 5, 20, 9, 4), -2, counting(11))) == 879362047
}

fn fingerprint(sender: MessageSender) -> Int {
  var hash = 0
  for block in 0..sender.block_count() {
    for bits in pieces_of(sender, block) {
      for bit in bits { hash = (hash * 31 + Int(bit) + 1) % 1_000_000_007 }
    }
  }

  hash
}

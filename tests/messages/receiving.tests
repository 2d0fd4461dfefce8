// Undamaged pieces give the message, as scores or as measurements, and a finished block stays so.

import random
import ldpc/messages { MessageReceiver, MessageSender }
import ../helpers { clean_scores, each_faint_link, levels_of }
import ./fixtures {
  PlanRecipe, counting, listed, right_piece, unheard, usual_receiver, usual_sender,
}

test "the first pieces give the message, in reverse order and however weak" {
  sender = usual_sender()
  strength = each(i8(20), 1)
  var receiver = usual_receiver()
  expect receiver.block_count() == 3 and receiver.piece_count() == 5
  for block in reverse 0..3 {
    receiver.add(block, 0, clean_scores(sender.piece(block, 0), strength))
  }

  expect receiver.attempt() == :message(counting())
  expect receiver.attempt() == :message(counting())
}

test "an empty message is returned by the first attempt" {
  var receiver = usual_receiver(0)
  expect receiver.block_count() == 0 and receiver.attempt() == :message([])
}

test "undamaged first pieces give any message, with no rounds" (
  recipe: PlanRecipe,
  number: Int,
  message: List<u8>,
) {
  plan = recipe.plan()
  sender = MessageSender(plan, number, message)
  var receiver = MessageReceiver(plan, number, message.size), rng = random.new(number)
  var blocks = List.filled_by(sender.block_count(), block => block)
  rng.shuffle(edit blocks)
  for block in blocks {
    receiver.add(block, 0, sender.piece(block, 0).map(bit => {
      i8(if bit { rng.between(-128, -1) } else { rng.between(1, 127) })
    }))
  }

  expect receiver.attempt(max_rounds: 0) == :message(message)
}

test "only an attempt finishes a block, and then it stays finished" {
  sender = usual_sender()
  var receiver = usual_receiver()
  receiver.add(0, 0, right_piece(sender, 0))
  expect receiver.bytes_in(0) is none
  _ = receiver.attempt()

  inverted = right_piece(sender, 0).map(score => -score)
  for _ in 0..200 { receiver.add(0, 0, inverted) }
  expect receiver.bytes_in(0) == counting(124)

  for block in 1..3 { receiver.add(block, 0, right_piece(sender, block)) }
  expect receiver.attempt() == :message(counting())
}

test "measurements and scores make up a message" {
  sender = usual_sender()
  var receiver = usual_receiver()
  for block, level in [0.8, 1000.0, F64.nan()] {
    receiver.add_measurements(block, 0, levels_of(sender.piece(block, 0), level), gain: 24.0)
  }

  expect listed(receiver.attempt()) == [unheard(2)]

  receiver.add(2, 0, right_piece(sender, 2))
  expect receiver.attempt() == :message(counting())
}

test "faint but undamaged first pieces give the message" {
  sender = usual_sender()
  (level, gain) = each_faint_link()
  var receiver = usual_receiver()
  for block in 0..3 {
    receiver.add_measurements(block, 0, levels_of(sender.piece(block, 0), level), gain)
  }

  expect receiver.attempt() == :message(counting())
}

test "measurements for a finished block are ignored" {
  sender = usual_sender()
  var receiver = usual_receiver()
  for level in [0.8, -1000.0] {
    receiver.add_measurements(0, 0, levels_of(sender.piece(0, 0), level), 24.0)
    _ = receiver.attempt()
    expect receiver.bytes_in(0) == counting(124)
  }
}

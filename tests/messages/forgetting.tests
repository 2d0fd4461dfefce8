import ldpc/messages { NoSuchBlock, Unfinished }
import ./fixtures { counting, listed, right_piece, silence, unheard, usual_receiver, usual_sender }

test "a jammed block can be forgotten, and the others are kept" {
  sender = usual_sender()
  var receiver = usual_receiver()
  receiver.add(0, 0, right_piece(sender, 0))
  receiver.add_measurements(1, 0, List.filled(1280, 6.0), 24.0)
  receiver.add(2, 0, right_piece(sender, 2, lost: 320))
  before = listed(receiver.attempt())
  expect before is [
    Unfinished { block: 1, reason: :wrong_checksum, next_piece: 1 },
    Unfinished { block: 2, reason: :unmet_checks(_), next_piece: 1 },
  ]

  for block in [0, 1] { receiver.forget_block(block) }
  for block in [3, -1, Int.min_value(), Int.max_value()] {
    expect receiver.forget_block(block) fails NoSuchBlock { block, block_count: 3 }
  }

  expect receiver.bytes_in(0) == counting(124)
  expect listed(receiver.attempt()) == [unheard(1), before[1]]

  for block in [1, 2] { receiver.add(block, 0, right_piece(sender, block)) }
  expect receiver.attempt() == :message(counting())
}

test "a forgotten block has no hearings, and silence counts for nothing again" {
  sender = usual_sender()
  var receiver = usual_receiver()
  receiver.add(0, 1, right_piece(sender, 0, 1))
  receiver.add(0, 1, silence(200))
  receiver.forget_block(0)
  receiver.add(0, 1, silence(200))
  expect listed(receiver.attempt())[0] == unheard(0)

  receiver.add(0, 0, right_piece(sender, 0, lost: 320))
  expect listed(receiver.attempt())[0].next_piece == 1
}

test "only an attempt makes a block safe from forgetting" {
  sender = usual_sender()
  var receiver = usual_receiver()
  receiver.add(0, 0, right_piece(sender, 0))
  receiver.forget_block(0)
  expect receiver.attempt_block(0) == :unfinished(unheard(0))

  receiver.add(0, 0, right_piece(sender, 0))
  expect receiver.attempt_block(0, max_rounds: 0) == :finished

  receiver.add(0, 0, silence(1280))
  receiver.forget_block(0)
  expect receiver.attempt_block(0) == :finished and receiver.bytes_in(0) == counting(124)
}

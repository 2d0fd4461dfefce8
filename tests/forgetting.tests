import ldpc/messages { MessageReceiver, Unfinished }
import ./links { counting, listed, right_piece, unheard, usual_receiver }

// A new receiver is the only way to be rid of a block's scores.
fn forget(edit receiver: MessageReceiver, _block: Int) { receiver = usual_receiver() }

test "a jammed block can be forgotten, and the others are kept" {
  var receiver = usual_receiver()
  receiver.add(0, 0, right_piece(300, 0))
  receiver.add_measurements(1, 0, List.filled(1280, 6.0), 24.0)
  receiver.add(2, 0, right_piece(300, 2, lost: 320))
  before = listed(receiver.attempt())
  expect before is [
    Unfinished { block: 1, reason: :wrong_checksum, next_piece: 1 },
    Unfinished { block: 2, reason: :unmet_checks(_), next_piece: 1 },
  ]

  for block in [0, 1] { forget(edit receiver, block) }
  expect receiver.bytes_in(0) == counting(124)
  expect listed(receiver.attempt()) == [unheard(1), before[1]]

  for block in [1, 2] { receiver.add(block, 0, right_piece(300, block)) }
  expect receiver.attempt() == :message(counting())
}

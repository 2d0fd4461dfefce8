import ldpc/messages { MessageReceiver, MessageSender, Plan }
import ../helpers { noisy_scores }
import ./fixtures {
  counting, jammed_piece, listed, right_piece, usual_plan, usual_receiver, usual_sender,
}

const burst_bits = 64

test "a burst that's scored 0 is repaired from the first piece alone, wherever it starts" {
  set_time_limit(120s)
  clean = right_piece(usual_sender(), 0)
  fresh = usual_receiver()
  for start in 0..=clean.size - burst_bits {
    var scores = copy clean, receiver = copy fresh
    scores[start..start + burst_bits].fill(0)
    receiver.add(0, 0, scores)
    _ = receiver.attempt()
    expect receiver.bytes_in(0) == counting(124)
  }
}

test "an inverted burst never gives wrong bytes, and the extra pieces repair it" {
  set_time_limit(120s)
  sender = usual_sender()
  clean = right_piece(sender, 0)
  fresh = usual_receiver()
  for start in 0..=clean.size - burst_bits {
    var scores = copy clean, receiver = copy fresh
    for edit score in scores[start..start + burst_bits] { score = -score }
    for piece in 0..=4 {
      receiver.add(0, piece, if piece == 0 { scores } else { right_piece(sender, 0, piece) })
      _ = receiver.attempt()
      if receiver.bytes_in(0) is some(bytes) { expect bytes == counting(124) }
    }

    expect receiver.bytes_in(0) is not none
  }
}

test "the checksum catches the blocks that decode wrongly, and repeats repair them" {
  set_time_limit(120s)
  plan = Plan(seed: 7, block_bytes: 121, parity_bits: 64, extra_bits: 0, piece_bits: 200)
  message = counting(242_000)
  sender = MessageSender(plan, 1, message)
  var receiver = MessageReceiver(plan, 1, message.size)
  var requests = listed(receiver.attempt())
  expect requests.size == 2000

  for turn in 0..10 {
    for request in requests {
      expect request.next_piece == 0
      scores = noisy_scores(sender.piece(request.block, 0), 0.41, 2000 * turn + request.block)
      receiver.add(request.block, 0, scores)
    }

    requests = listed(receiver.attempt())
    if turn == 0 {
      expect requests.any(request => request.reason is :wrong_checksum)
    }

    for block in 0..2000 {
      if receiver.bytes_in(block) is some(bytes) { expect bytes == message[121 * block..][..121] }
    }
  }

  expect receiver.attempt() == :message(message)
}

test "the wrong piece doesn't finish a block, and the true ones outweigh it" {
  sender = usual_sender()
  wrong = each(
    right_piece(sender, 1),
    right_piece(MessageSender(usual_plan(), 2, counting()), 0),
    right_piece(usual_sender(301), 0),
    jammed_piece(),
  )
  var receiver = usual_receiver()
  receiver.add(0, 0, wrong)
  expect listed(receiver.attempt())[0].reason == :wrong_checksum and receiver.bytes_in(0) is none

  for _ in 0..15 {
    request = listed(receiver.attempt())[0]
    if request.block != 0 { break }
    receiver.add(0, request.next_piece, right_piece(sender, 0, request.next_piece))
  }

  expect receiver.bytes_in(0) == counting(124)
}

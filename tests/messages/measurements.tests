import ldpc { BadGain }
import ldpc/messages { NoSuchBlock, NoSuchPiece, WrongScoreCount }
import ../helpers { each_faint_link, levels_of }
import ./fixtures { counting, listed, right_piece, unheard, usual_receiver, usual_sender }

test "measurements and scores make up a message" {
  sender = usual_sender()
  var receiver = usual_receiver()
  for block, level in [0.8, 1000.0, F64.nan()] {
    receiver.add_measurements(block, 0, levels_of(sender.piece(block, 0), level), gain: 24.0)
  }

  expect listed(receiver.attempt()) == [unheard(2)]

  receiver.add(2, 0, right_piece(sender, 2))
  expect receiver.attempt() == :message(counting())
}

test "faint but undamaged first pieces give the message" {
  sender = usual_sender()
  (level, gain) = each_faint_link()
  var receiver = usual_receiver()
  for block in 0..3 {
    receiver.add_measurements(block, 0, levels_of(sender.piece(block, 0), level), gain)
  }

  expect receiver.attempt() == :message(counting())
}

test "a piece whose measurements all say nothing isn't heard, however often it comes" {
  sender = usual_sender()
  silent = levels_of(sender.piece(0, 0), each(0.0, F64.nan()))
  var receiver = usual_receiver()
  for _ in 0..5 { receiver.add_measurements(0, 0, silent, 24.0) }
  expect listed(receiver.attempt())[0] == unheard(0)
}

test "measurements for a finished block are ignored" {
  sender = usual_sender()
  var receiver = usual_receiver()
  for level in [0.8, -1000.0] {
    receiver.add_measurements(0, 0, levels_of(sender.piece(0, 0), level), 24.0)
    _ = receiver.attempt()
    expect receiver.bytes_in(0) == counting(124)
  }
}

test "a bad gain is named last, even for a finished block, and no refusal changes anything" {
  sender = usual_sender()
  var receiver = usual_receiver()
  receiver.add_measurements(0, 0, levels_of(sender.piece(0, 0), 0.8), 24.0)
  _ = receiver.attempt()

  ones = List.filled(1280, 1.0)
  bad_gain = each(0.0, -24.0, F64.infinity(), F64.nan())
  for gain in [bad_gain, 24.0] {
    expect receiver.add_measurements(3, 0, ones, gain) fails NoSuchBlock {
      block: 3,
      block_count: 3,
    }

    expect receiver.add_measurements(1, 5, ones, gain) fails NoSuchPiece {
      piece: 5,
      piece_count: 5,
    }

    expect receiver.add_measurements(1, 0, ones[1..], gain) fails WrongScoreCount {
      count: 1279,
      expected: 1280,
    }
  }

  for block in 0..2 {
    expect receiver.add_measurements(block, 0, ones, bad_gain) fails BadGain { .. }
  }

  expect listed(receiver.attempt()) == [unheard(1), unheard(2)]
  expect receiver.bytes_in(0) == counting(124)
}

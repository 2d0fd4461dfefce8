// What each call refuses, which fault it names first, and that a refusal changes nothing.

import ldpc { BadGain, TooLittleParity }
import ldpc/messages { BadPlan, NoSuchBlock, NoSuchPiece, Plan, WrongScoreCount }
import ../helpers { levels_of }
import ./fixtures { counting, listed, right_piece, unheard, usual_receiver, usual_sender }

test "a plan needs bytes, bits and enough parity for a block with its checksum" {
  expect Plan(7, 0, 256, 768, 200) fails BadPlan.no_bytes_per_block
  expect Plan(7, 124, 256, each(768, 0), 0) fails BadPlan.no_bits_per_piece
  expect Plan(7, 124, 46, 768, 200) fails TooLittleParity { least_parity_bits: 47, .. }
  expect Plan(7, 124, 47, 768, 200) succeeds

  // Without its checksum, this block would need only 7.
  expect Plan(7, 1, 10, 0, 1) fails TooLittleParity { payload_bits: 40, least_parity_bits: 11 }
}

test "of a plan's faults, the bytes are named first, then the bits per piece, then the parity" {
  expect Plan(7, 0, 0, 0, 0) fails BadPlan.no_bytes_per_block
  expect Plan(7, 124, 0, 0, 0) fails BadPlan.no_bits_per_piece
  expect Plan(7, 124, 0, 0, 1) fails TooLittleParity { least_parity_bits: 47, .. }
}

test "the sender refuses a block or piece that doesn't exist" {
  sender = usual_sender()
  for block in [3, -1, Int.min_value(), Int.max_value()] {
    expect sender.piece(block, 0) fails NoSuchBlock { block, block_count: 3 }
  }

  for piece in [5, -1, Int.min_value(), Int.max_value()] {
    expect sender.piece(0, piece) fails NoSuchPiece { piece, piece_count: 5 }
  }

  expect usual_sender(0).piece(0, 0) fails NoSuchBlock { .. }
}

test "a refusal changes nothing, whether or not the block is finished" {
  var receiver = usual_receiver()
  receiver.add(0, 0, right_piece(usual_sender(), 0, lost: each(1280, 1180, 0)))
  before = receiver.attempt()

  scores = List.filled(1280, i8(-20))
  for block in [3, -1, Int.min_value(), Int.max_value()] {
    expect receiver.add(block, 0, scores) fails NoSuchBlock { block, block_count: 3 }
    expect receiver.bytes_in(block) fails NoSuchBlock { block, block_count: 3 }
  }

  for piece in [5, -1] {
    expect receiver.add(0, piece, scores[..200]) fails NoSuchPiece { piece, piece_count: 5 }
  }

  expect receiver.add(2, 0, scores) fails WrongScoreCount { count: 1280, expected: 704 }
  expect receiver.add(0, 0, scores[1..]) fails WrongScoreCount { count: 1279, expected: 1280 }
  expect receiver.add(0, 1, []) fails WrongScoreCount { count: 0, expected: 200 }
  expect receiver.attempt() == before
}

test "of a piece's faults, the block is named first, then the piece, then the count" {
  var receiver = usual_receiver()
  expect receiver.add(3, 5, []) fails NoSuchBlock { block: 3, block_count: 3 }
  expect receiver.add(2, 5, []) fails NoSuchPiece { piece: 5, piece_count: 5 }
  expect receiver.add(2, 4, []) fails WrongScoreCount { count: 0, expected: 168 }
}

test "a bad gain is named last, even for a finished block, and no refusal changes anything" {
  sender = usual_sender()
  var receiver = usual_receiver()
  receiver.add_measurements(0, 0, levels_of(sender.piece(0, 0), 0.8), 24.0)
  _ = receiver.attempt()

  ones = List.filled(1280, 1.0)
  bad_gain = each(0.0, -24.0, F64.infinity(), F64.nan())
  for gain in [bad_gain, 24.0] {
    expect receiver.add_measurements(3, 0, ones, gain) fails NoSuchBlock {
      block: 3,
      block_count: 3,
    }

    expect receiver.add_measurements(1, 5, ones, gain) fails NoSuchPiece {
      piece: 5,
      piece_count: 5,
    }

    expect receiver.add_measurements(1, 0, ones[1..], gain) fails WrongScoreCount {
      count: 1279,
      expected: 1280,
    }
  }

  for block in 0..2 {
    expect receiver.add_measurements(block, 0, ones, bad_gain) fails BadGain { .. }
  }

  expect listed(receiver.attempt()) == [unheard(1), unheard(2)]
  expect receiver.bytes_in(0) == counting(124)
}

test "an empty message has no block 0" {
  var receiver = usual_receiver(0)
  expect receiver.attempt_block(0) fails NoSuchBlock { block: 0, block_count: 0 }
  expect receiver.forget_block(0) fails NoSuchBlock { block: 0, block_count: 0 }
  expect receiver.bytes_in(0) fails NoSuchBlock { block: 0, block_count: 0 }
  expect receiver.add(0, 0, []) fails NoSuchBlock { block: 0, block_count: 0 }
  expect receiver.attempt() == :message([])
}

// Which piece a receiver asks for, and how hearings and silence count toward that.

import ldpc { BadGain }
import ldpc/messages { MessageReceiver, MessageSender, Unfinished, WrongScoreCount }
import ../helpers { levels_of }
import ./fixtures {
  PlanRecipe, counting, listed, right_piece, silence, unheard, usual_receiver, usual_sender,
}

test "the request is for the piece heard fewest times, and the lowest on a tie" {
  sender = usual_sender()
  faint = right_piece(sender, 1, lost: 1180)
  var receiver = usual_receiver()
  receiver.add(0, 0, right_piece(sender, 0))
  receiver.add(1, 0, faint)
  receiver.add(2, 0, silence(704))
  expect listed(receiver.attempt()) is [
    Unfinished { block: 1, reason: :unmet_checks(_), next_piece: 1 },
    Unfinished { block: 2, reason: :nothing_heard, next_piece: 0 },
  ]
  expect receiver.bytes_in(0) == counting(124) and receiver.bytes_in(1) is none

  for piece in 1..=4 {
    all_but_one = sender.piece(1, piece).size - 1
    receiver.add(1, piece, right_piece(sender, 1, piece, lost: all_but_one))
  }

  expect listed(receiver.attempt())[0].next_piece == 0

  receiver.add(1, 0, faint)
  expect listed(receiver.attempt())[0].next_piece == 1
}

test "pieces that cancel out were still heard" {
  scores = right_piece(usual_sender(), 0)
  var receiver = usual_receiver()
  receiver.add(0, 0, scores)
  receiver.add(0, 0, scores.map(score => -score))
  expect listed(receiver.attempt())[0]
    is Unfinished { block: 0, reason: :unmet_checks(_), next_piece: 1 }
}

test "a silent piece doesn't stop the next from being asked for" {
  sender = usual_sender(124)
  var receiver = usual_receiver(124)
  expect listed(receiver.attempt()) == [unheard(0)]

  receiver.add(0, 0, right_piece(sender, 0, lost: 320))
  stuck = listed(receiver.attempt())[0]
  expect stuck is Unfinished { block: 0, reason: :unmet_checks(_), next_piece: 1 }

  if each(true, false) {
    receiver.add(0, 1, silence(200))
  } else {
    receiver.add_measurements(0, 1, List.filled(200, F64.nan()), 24.0)
  }

  expect listed(receiver.attempt()) == [Unfinished { ..stuck, next_piece: 2 }]

  receiver.add(0, 2, right_piece(sender, 0, 2))
  expect receiver.attempt() == :message(counting(124))
}

test "silence is a quarter of a hearing, unless it's refused or nothing has been heard" {
  sender = usual_sender(124)
  var receiver = usual_receiver(124)
  for piece in [0, 0, 0, 1, 1, 1] { receiver.add(0, piece, silence(sender.piece(0, piece).size)) }
  expect listed(receiver.attempt()) == [unheard(0)]

  receiver.add(0, 0, right_piece(sender, 0, lost: 320))
  expect receiver.add(0, 1, silence(199)) fails WrongScoreCount { count: 199, expected: 200 }
  expect receiver.add_measurements(0, 1, List.filled(200, 0.0), 0.0) fails BadGain { .. }

  reason = listed(receiver.attempt())[0].reason
  expect reason is :unmet_checks(_)
  for next_piece in [1, 2, 3, 4, 1, 2, 3, 4, 1, 2, 3, 4, 1, 2, 3, 4, 0, 1] {
    expect listed(receiver.attempt()) == [Unfinished { block: 0, reason, next_piece }]
    receiver.add(0, next_piece, silence(sender.piece(0, next_piece).size))
  }
}

test "once a block is heard, every piece gets its turn, whichever are lost" (
  recipe: PlanRecipe,
  is_lost: [Bool; 8],
) {
  sender = MessageSender(recipe.plan(), 1, counting(recipe.block_bytes))
  var receiver = MessageReceiver(recipe.plan(), 1, recipe.block_bytes)
  var piece = 0, answered = Set<Int>()
  for turn in 0..sender.piece_count() {
    // Just one score of a piece gets through, so with no rounds the block stays unfinished.
    var scores = silence(sender.piece(0, piece).size)
    if turn == 0 or not is_lost[piece % 8] { scores[0] = 1 }
    receiver.add(0, piece, scores)
    answered.add(piece)
    piece = listed(receiver.attempt(max_rounds: 0))[0].next_piece
  }

  expect answered.size == sender.piece_count()
}

test "silence belongs to its block" {
  sender = usual_sender()
  var receiver = usual_receiver()
  for block in [0, 1] {
    receiver.add(block, 0, right_piece(sender, block, lost: 320))
  }

  before = listed(receiver.attempt())

  receiver.add(0, 1, silence(200))
  receiver.add(2, 0, silence(704))
  expect listed(receiver.attempt()) == [
    Unfinished { block: 0, reason: before[0].reason, next_piece: 2 },
    Unfinished { block: 1, reason: before[1].reason, next_piece: 1 },
    unheard(2),
  ]
  expect before[2] == unheard(2)
}

test "extra parity that comes first opens its block, so a silent piece 0 then counts" {
  sender = usual_sender()
  var receiver = usual_receiver()
  receiver.add(0, 1, right_piece(sender, 0, 1))
  :unfinished(first) = receiver.attempt_block(0) else panic("it's finished")
  expect first is Unfinished { block: 0, reason: :unmet_checks(_), next_piece: 0 }

  receiver.add(0, 0, silence(1280))
  expect receiver.attempt_block(0) == :unfinished(Unfinished { ..first, next_piece: 2 })
}

test "a piece whose measurements all say nothing isn't heard, however often it comes" {
  sender = usual_sender()
  silent = levels_of(sender.piece(0, 0), each(0.0, F64.nan()))
  var receiver = usual_receiver()
  for _ in 0..5 { receiver.add_measurements(0, 0, silent, 24.0) }
  expect listed(receiver.attempt())[0] == unheard(0)
}

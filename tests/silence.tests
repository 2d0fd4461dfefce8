import ldpc { BadGain, Score }
import ldpc/messages { MessageReceiver, MessageSender, Unfinished, WrongScoreCount }
import ./links { PlanRecipe, counting, listed, right_piece, unheard, usual_plan, usual_receiver }

fn zeros(piece: Int) -> List<Score> { right_piece(124, 0, piece).map(_ => 0) }

test "a silent piece doesn't stop the next from being asked for" {
  var receiver = MessageReceiver(usual_plan(), 1, 124)
  expect listed(receiver.attempt()) == [unheard(0)]

  receiver.add(0, 0, right_piece(124, 0, lost: 320))
  stuck = listed(receiver.attempt())[0]
  expect stuck is Unfinished { block: 0, reason: :unmet_checks(_), next_piece: 1 }

  if each(true, false) {
    receiver.add(0, 1, zeros(1))
  } else {
    receiver.add_measurements(0, 1, List.filled(200, F64.nan()), 24.0)
  }

  expect listed(receiver.attempt()) == [Unfinished { ..stuck, next_piece: 2 }]

  receiver.add(0, 2, right_piece(124, 0, 2))
  expect receiver.attempt() == :message(counting(124))
}

test "silence is a quarter of a hearing, unless it's refused or nothing has been heard" {
  var receiver = MessageReceiver(usual_plan(), 1, 124)
  for piece in [0, 0, 0, 1, 1, 1] { receiver.add(0, piece, zeros(piece)) }
  expect listed(receiver.attempt()) == [unheard(0)]

  receiver.add(0, 0, right_piece(124, 0, lost: 320))
  expect receiver.add(0, 1, zeros(1)[..199]) fails WrongScoreCount { count: 199, expected: 200 }
  expect receiver.add_measurements(0, 1, List.filled(200, 0.0), 0.0) fails BadGain { .. }

  reason = listed(receiver.attempt())[0].reason
  expect reason is :unmet_checks(_)
  for next_piece in [1, 2, 3, 4, 1, 2, 3, 4, 1, 2, 3, 4, 1, 2, 3, 4, 0, 1] {
    expect listed(receiver.attempt()) == [Unfinished { block: 0, reason, next_piece }]
    receiver.add(0, next_piece, zeros(next_piece))
  }
}

test "once a block is heard, every piece gets its turn, whichever are lost" (
  recipe: PlanRecipe,
  is_lost: [Bool; 8],
) {
  sender = MessageSender(recipe.plan(), 1, counting(recipe.block_bytes))
  var receiver = MessageReceiver(recipe.plan(), 1, recipe.block_bytes)
  var piece = 0, answered = Set<Int>()
  for turn in 0..sender.piece_count() {
    // Just one score of a piece gets through, so with no rounds the block stays unfinished.
    var scores = List.filled(sender.piece(0, piece).size, i8(0))
    if turn == 0 or not is_lost[piece % 8] { scores[0] = 1 }
    receiver.add(0, piece, scores)
    answered.add(piece)
    piece = listed(receiver.attempt(max_rounds: 0))[0].next_piece
  }

  expect answered.size == sender.piece_count()
}

test "silence belongs to its block" {
  var receiver = usual_receiver()
  for block in [0, 1] { receiver.add(block, 0, right_piece(300, block, lost: 320)) }
  before = listed(receiver.attempt())

  receiver.add(0, 1, List.filled(200, i8(0)))
  receiver.add(2, 0, List.filled(704, i8(0)))
  expect listed(receiver.attempt()) == [
    Unfinished { block: 0, reason: before[0].reason, next_piece: 2 },
    Unfinished { block: 1, reason: before[1].reason, next_piece: 1 },
    unheard(2),
  ]
  expect before[2] == unheard(2)
}

test "extra parity that comes first opens its block, so a silent piece 0 then counts" {
  var receiver = usual_receiver()
  receiver.add(0, 1, right_piece(300, 0, 1))
  :unfinished(first) = receiver.attempt_block(0) else panic("it's finished")
  expect first is Unfinished { block: 0, reason: :unmet_checks(_), next_piece: 0 }

  receiver.add(0, 0, List.filled(1280, i8(0)))
  expect receiver.attempt_block(0) == :unfinished(Unfinished { ..first, next_piece: 2 })
}

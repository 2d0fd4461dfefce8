import ldpc/messages {
  MessageReceiver, MessageSender, NoSuchBlock, NoSuchPiece, Unfinished, WrongScoreCount,
}
import random
import sim
import ../helpers { clean_scores }
import ./fixtures {
  PlanRecipe, counting, jammed_piece, listed, right_piece, silence, usual_receiver, usual_sender,
}

test "the first pieces give the message, in reverse order and however weak" {
  sender = usual_sender()
  strength = each(i8(20), 1)
  var receiver = usual_receiver()
  expect receiver.block_count() == 3 and receiver.piece_count() == 5
  for block in reverse 0..3 {
    receiver.add(block, 0, clean_scores(sender.piece(block, 0), strength))
  }

  expect receiver.attempt() == :message(counting())
  expect receiver.attempt() == :message(counting())
}

test "an empty message is returned by the first attempt" {
  var receiver = usual_receiver(0)
  expect receiver.block_count() == 0 and receiver.attempt() == :message([])
}

test "undamaged first pieces give any message, with no rounds" (
  recipe: PlanRecipe,
  number: Int,
  message: List<u8>,
) {
  plan = recipe.plan()
  sender = MessageSender(plan, number, message)
  var receiver = MessageReceiver(plan, number, message.size), rng = random.new(number)
  var blocks = List.filled_by(sender.block_count(), block => block)
  rng.shuffle(edit blocks)
  for block in blocks {
    receiver.add(block, 0, sender.piece(block, 0).map(bit => {
      i8(if bit { rng.between(-128, -1) } else { rng.between(1, 127) })
    }))
  }

  expect receiver.attempt(max_rounds: 0) == :message(message)
}

test "the request is for the piece heard fewest times, and the lowest on a tie" {
  sender = usual_sender()
  faint = right_piece(sender, 1, lost: 1180)
  var receiver = usual_receiver()
  receiver.add(0, 0, right_piece(sender, 0))
  receiver.add(1, 0, faint)
  receiver.add(2, 0, silence(704))
  expect listed(receiver.attempt()) is [
    Unfinished { block: 1, reason: :unmet_checks(_), next_piece: 1 },
    Unfinished { block: 2, reason: :nothing_heard, next_piece: 0 },
  ]
  expect receiver.bytes_in(0) == counting(124) and receiver.bytes_in(1) is none

  for piece in 1..=4 {
    all_but_one = sender.piece(1, piece).size - 1
    receiver.add(1, piece, right_piece(sender, 1, piece, lost: all_but_one))
  }

  expect listed(receiver.attempt())[0].next_piece == 0

  receiver.add(1, 0, faint)
  expect listed(receiver.attempt())[0].next_piece == 1
}

test "pieces that cancel out were still heard" {
  scores = right_piece(usual_sender(), 0)
  var receiver = usual_receiver()
  receiver.add(0, 0, scores)
  receiver.add(0, 0, scores.map(score => -score))
  expect listed(receiver.attempt())[0]
    is Unfinished { block: 0, reason: :unmet_checks(_), next_piece: 1 }
}

test "only an attempt finishes a block, and then it stays finished" {
  sender = usual_sender()
  var receiver = usual_receiver()
  receiver.add(0, 0, right_piece(sender, 0))
  expect receiver.bytes_in(0) is none
  _ = receiver.attempt()

  inverted = right_piece(sender, 0).map(score => -score)
  for _ in 0..200 { receiver.add(0, 0, inverted) }
  expect receiver.bytes_in(0) == counting(124)

  for block in 1..3 { receiver.add(block, 0, right_piece(sender, block)) }
  expect receiver.attempt() == :message(counting())
}

test "a refusal changes nothing, whether or not the block is finished" {
  var receiver = usual_receiver()
  receiver.add(0, 0, right_piece(usual_sender(), 0, lost: each(1280, 1180, 0)))
  before = receiver.attempt()

  scores = List.filled(1280, i8(-20))
  for block in [3, -1, Int.min_value(), Int.max_value()] {
    expect receiver.add(block, 0, scores) fails NoSuchBlock { block, block_count: 3 }
    expect receiver.bytes_in(block) fails NoSuchBlock { block, block_count: 3 }
  }

  for piece in [5, -1] {
    expect receiver.add(0, piece, scores[..200]) fails NoSuchPiece { piece, piece_count: 5 }
  }

  expect receiver.add(2, 0, scores) fails WrongScoreCount { count: 1280, expected: 704 }
  expect receiver.add(0, 0, scores[1..]) fails WrongScoreCount { count: 1279, expected: 1280 }
  expect receiver.add(0, 1, []) fails WrongScoreCount { count: 0, expected: 200 }
  expect receiver.attempt() == before
}

test "a new limit on rounds decodes a block again" {
  var scores = right_piece(usual_sender(), 0), receiver = usual_receiver()
  scores[..30].fill(0)
  receiver.add(0, 0, scores)
  expect listed(receiver.attempt(max_rounds: 0))[0].reason is :unmet_checks(_)

  _ = receiver.attempt()
  expect receiver.bytes_in(0) == counting(124)
}

type Kind = whole | one_block

// Decoding copies a block's 2,048 totals, which is far more than an attempt otherwise allocates.
fn Kind.decodes(self, edit receiver: MessageReceiver, max_rounds: Size = 50) -> Bool {
  allocated = sim.bytes_allocated(() => {
    match self {
      :whole => _ = receiver.attempt(max_rounds)
      :one_block => _ = receiver.attempt_block(0, max_rounds)
    }
  })

  allocated >= 8 * 2048
}

test "neither kind of attempt decodes a block again unless its scores or the limit changed" {
  (first, second) = (each(Kind.all), each(Kind.all))
  var receiver = usual_receiver()
  expect not first.decodes(edit receiver)

  receiver.add(0, 0, jammed_piece())
  expect first.decodes(edit receiver)
  expect not second.decodes(edit receiver)

  receiver.add(0, 0, silence(1280))
  expect receiver.add(0, 1, jammed_piece()) fails WrongScoreCount { .. }
  expect not second.decodes(edit receiver)

  receiver.add(0, 0, jammed_piece())
  expect first.decodes(edit receiver)
  expect second.decodes(edit receiver, 49)
  expect not first.decodes(edit receiver, 49)
}

test "of a piece's faults, the block is named first, then the piece, then the count" {
  var receiver = usual_receiver()
  expect receiver.add(3, 5, []) fails NoSuchBlock { block: 3, block_count: 3 }
  expect receiver.add(2, 5, []) fails NoSuchPiece { piece: 5, piece_count: 5 }
  expect receiver.add(2, 4, []) fails WrongScoreCount { count: 0, expected: 168 }
}

test "an empty message has no block 0" {
  var receiver = usual_receiver(0)
  expect receiver.attempt_block(0) fails NoSuchBlock { block: 0, block_count: 0 }
  expect receiver.forget_block(0) fails NoSuchBlock { block: 0, block_count: 0 }
  expect receiver.bytes_in(0) fails NoSuchBlock { block: 0, block_count: 0 }
  expect receiver.add(0, 0, []) fails NoSuchBlock { block: 0, block_count: 0 }
  expect receiver.attempt() == :message([])
}

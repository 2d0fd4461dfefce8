// Attempting one block at a time, and when either kind of attempt decodes a block again.

import sim
import ldpc/messages { MessageReceiver, MessageSender, NoSuchBlock, Unfinished, WrongScoreCount }
import ./fixtures {
  PlanRecipe, counting, jammed_piece, listed, right_piece, silence, unheard, usual_receiver,
  usual_sender,
}

test "blocks can be attempted one at a time" {
  sender = usual_sender()
  var receiver = usual_receiver()
  for block in [0, 1] { receiver.add(block, 0, right_piece(sender, block)) }
  for _ in 0..2 { expect receiver.attempt_block(1) == :finished }
  expect receiver.bytes_in(1) == counting()[124..248] and receiver.bytes_in(0) is none

  for block in [3, -1, Int.min_value(), Int.max_value()] {
    expect receiver.attempt_block(block) fails NoSuchBlock { block, block_count: 3 }
  }

  expect receiver.attempt_block(2) == :unfinished(unheard(2))

  receiver.add(2, 0, right_piece(sender, 2, lost: 64))
  expect receiver.attempt_block(2, max_rounds: 0)
      is :unfinished(Unfinished { block: 2, reason: :unmet_checks(checks), next_piece: 1 })
    and checks.size == 371
  expect receiver.attempt_block(2, max_rounds: 50) == :finished
  expect receiver.attempt() == :message(counting())
}

// Returns what it takes to add and attempt a message's block 0, when it's new and then again.
fn bytes_allocated(recipe: PlanRecipe, block_count: Size, lost: Size) -> Int {
  length = block_count * recipe.block_bytes
  scores = right_piece(MessageSender(recipe.plan(), 1, counting(length)), 0, lost: lost)
  var receiver = MessageReceiver(recipe.plan(), 1, length)
  sim.bytes_allocated(() => {
    for _ in 0..2 {
      receiver.add(0, 0, scores)
      _ = receiver.attempt_block(0)
    }
  })
}

test "a block costs the same however many others there are" (
  recipe: PlanRecipe,
  others: u8,
  lost: u8,
) {
  expect bytes_allocated(recipe, 1 + Int(others), lost) == bytes_allocated(recipe, 1, lost)
}

test "a new limit on rounds decodes a block again" {
  var receiver = usual_receiver()
  receiver.add(0, 0, right_piece(usual_sender(), 0, lost: 30))
  expect listed(receiver.attempt(max_rounds: 0))[0].reason is :unmet_checks(_)

  _ = receiver.attempt()
  expect receiver.bytes_in(0) == counting(124)
}

type Kind = whole | one_block

// Decoding copies a block's 2,048 totals, which is far more than an attempt otherwise allocates.
fn Kind.decodes(self, edit receiver: MessageReceiver, max_rounds: Size = 50) -> Bool {
  allocated = sim.bytes_allocated(() => {
    match self {
      :whole => _ = receiver.attempt(max_rounds)
      :one_block => _ = receiver.attempt_block(0, max_rounds)
    }
  })

  allocated >= 8 * 2048
}

test "neither kind of attempt decodes a block again unless its scores or the limit changed" {
  (first, second) = (each(Kind.all), each(Kind.all))
  var receiver = usual_receiver()
  expect not first.decodes(edit receiver)

  receiver.add(0, 0, jammed_piece())
  expect first.decodes(edit receiver)
  expect not second.decodes(edit receiver)

  receiver.add(0, 0, silence(1280))
  expect receiver.add(0, 1, jammed_piece()) fails WrongScoreCount { .. }
  expect not second.decodes(edit receiver)

  receiver.add(0, 0, jammed_piece())
  expect first.decodes(edit receiver)
  expect second.decodes(edit receiver, 49)
  expect not first.decodes(edit receiver, 49)
}

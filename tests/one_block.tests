import sim
import ldpc/messages { MessageReceiver, MessageSender }
import ./links { PlanRecipe, counting, undamaged }

// Returns what it takes to add and attempt a message's block 0, when it's new and then again.
fn bytes_allocated(recipe: PlanRecipe, block_count: Size, lost: Size) -> Int {
  length = block_count * recipe.block_bytes
  var scores = undamaged(MessageSender(recipe.plan(), 1, counting(length)), 0)
  scores[..min(lost, scores.size)].fill(0)
  var receiver = MessageReceiver(recipe.plan(), 1, length)
  sim.bytes_allocated(() => {
    for _ in 0..2 {
      receiver.add(0, 0, scores)
      _ = receiver.attempt()
    }
  })
}

test "a block costs the same however many others there are" (
  recipe: PlanRecipe,
  others: u8,
  lost: u8,
) {
  expect bytes_allocated(recipe, 1 + Int(others), lost) == bytes_allocated(recipe, 1, lost)
}

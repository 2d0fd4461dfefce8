import ldpc { Code, Outcome }
import random
import ./helpers {
  Recipe, clean_scores, expect_honest, noisy_scores, payload_of, random_payload, receive,
}

test "any one wrong or missing bit is repaired" {
  code = Code(1, 45, 35)
  payload = random_payload(code, 1)
  var scores = clean_scores(code.encode(payload))
  bit = each(0..80)
  scores[bit] = each(0, -scores[bit])
  expect payload_of(receive(code, scores).decode()) == payload
}

test "confidence repairs damage that signs alone can't" {
  code = Code(2, 1024, 1024)
  seed = each(0..4)
  payload = random_payload(code, seed)
  scores = noisy_scores(code.encode(payload), 0.81, seed)  // About 1 bit in 9 is wrong.
  expect payload_of(receive(code, scores).decode()) == payload
  expect receive(code, scores.map(score => score.sign())).decode() is :stuck(_)
}

test "it stops at the limit on rounds" {
  code = Code(3, 512, 512)
  receiver = receive(code, noisy_scores(code.encode(random_payload(code, 3)), 0.7, 3))
  :decoded(decoded) = receiver.decode() else panic("it's stuck")
  expect decoded.rounds > 1
  expect receiver.decode(decoded.rounds) == :decoded(decoded)
  expect receiver.decode(decoded.rounds - 1) is :stuck(_)
}

test "scores that are right or 0 never give a wrong bit" (recipe: Recipe, seed: Int, lost: u8) {
  code = recipe.code()
  block = code.encode(random_payload(code, seed))
  var rng = random.new(seed)
  scores = clean_scores(block, 1).map(sign => {
    if rng.below(512) < lost { 0 } else { sign * i8(rng.between(1, 127)) }
  })

  expect_no_wrong_bit(code, block, receive(code, scores).decode(max_rounds: 10))
}

test "nor do they once they've piled up, and have to be scaled down" (
  recipe: Recipe,
  seed: Int,
  lost: u8,
  repeats: u8,
) {
  code = recipe.code()
  block = code.encode(random_payload(code, seed))
  var rng = random.new(seed)
  weak = clean_scores(block, 1).map(score => if rng.below(300) < lost { 0 } else { score })
  strong = weak.map(score => if rng.chance(0.5) { score * 127 } else { 0 })
  var receiver = receive(code, weak)
  for _ in 0..5 + Int(repeats) { receiver.add(0, strong) }

  outcome = receiver.decode()
  expect_no_wrong_bit(code, block, outcome)

  // What can be worked out depends only on which bits were heard, so no weak score was dropped.
  expect outcome == receive(code, weak).decode()
}

test "nor do they when beliefs saturate, in a block that stays stuck" {
  code = Code(6, 64, 32, extra_bits: each(1500, 1501))
  block = code.encode(random_payload(code, 6))

  // Every bit that would tell this block from another is lost, and the rest are in many checks.
  hidden = each(0, 63)
  difference = code.encode(List.filled_by(64, at => at == hidden))
  scores = List.filled_by(block.size, at => {
    if difference[at] { i8(0) } else if block[at] { -128 } else { 127 }
  })

  outcome = receive(code, scores).decode(max_rounds: 200)
  expect_no_wrong_bit(code, block, outcome)
  expect outcome is :stuck(stuck) and stuck.guess.map(sign => sign == 0) == difference
}

fn expect_no_wrong_bit(code: Code, block: [Bool], outcome: Outcome) {
  expect_honest(code, outcome)
  match outcome {
    :decoded(decoded) => expect decoded.block == block
    :stuck(stuck) => for at, sign in stuck.guess { expect sign == 0 or (sign < 0) == block[at] }
  }
}

test "weak evidence still counts beside evidence that's piled up" {
  code = Code(4, 200, 200)
  payload = random_payload(code, 4)
  block = code.encode(payload)
  var scores = clean_scores(block, 1)
  for at in 5..400 by 7 { scores[at] = 0 }
  var receiver = receive(code, scores)
  for _ in 0..10_000 { receiver.add(0, clean_scores(block[..2], 127)) }
  expect payload_of(receiver.decode()) == payload
}

test "a run of wrong parity is overruled, or else reported" {
  code = Code(5, 512, 512)
  payload = random_payload(code, 5)
  var scores = clean_scores(code.encode(payload), 10)

  // These checks are neighbors in the chain. Each has two wrong bits, and so sees nothing amiss.
  wrong = Set.of([2, 3, 4, 5, 6].flat_map(layer => code.bits_in(layer * 32)))
  wrong_score = each(5, 10, 20)
  for bit in wrong {
    if bit >= 512 { scores[bit] = -scores[bit].sign() * i8(wrong_score) }
  }

  outcome = receive(code, scores).decode()
  expect_honest(code, outcome)

  // A run that's surer than all the right bits traps the decoder, which then has to say so.
  if wrong_score <= 10 {
    expect payload_of(outcome) == payload
  } else {
    expect outcome is :stuck(_)
  }
}

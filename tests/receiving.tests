import ldpc { Code, Decoded, OutsideBlock, Receiver, Score, Stuck }
import random
import ./helpers { Recipe, clean_scores, expect_honest, payload_of, random_payload, receive }

test "an undamaged block decodes, however weak or strong its scores" (recipe: Recipe, seed: Int) {
  code = recipe.code()
  payload = random_payload(code, seed)
  var rng = random.new(seed)
  scores = code.encode(payload).map(bit => {
    i8(if bit { rng.between(-128, -1) } else { rng.between(1, 127) })
  })

  expect payload_of(receive(code, scores).decode(max_rounds: 0)) == payload
}

test "a wrong or missing bit fails just the checks that cover it" {
  code = Code(1, 45, 35)
  bit = each(0..80)
  var scores = clean_scores(code.encode(random_payload(code, 1)))
  scores[bit] = each(0, -scores[bit])
  outcome = receive(code, scores).decode(max_rounds: 0)
  covering = List.filled_by(35, check => check).filter(check => code.bits_in(check).has(bit))
  if scores[bit] == 0 and covering.size == 1 {
    // This is parity that could have been held back, so it's filled in without a round.
    expect payload_of(outcome) == random_payload(code, 1)
  } else {
    expect outcome is :stuck(stuck) and stuck.unmet_checks == covering
  }
}

test "the outcome is honest for any scores" (recipe: Recipe, seed: Int) {
  code = recipe.code()
  var rng = random.new(seed)
  scores = List.filled_by(code.block_bits(), _ => i8(rng.between(-9, 9)))
  expect_honest(code, receive(code, scores).decode(max_rounds: 5))
}

test "silence isn't a block of zeros" {
  :stuck(stuck) = Receiver(Code(2, 100, 60)).decode() else panic("it decoded")
  expect stuck.unmet_checks.size == 60 and stuck.guess.all(sign => sign == 0)
}

test "scores add up, and a piece that doesn't fit changes nothing" (pieces: [(i8, List<Score>)]) {
  var receiver = Receiver(Code(3, 20, 20)), totals = List.filled(40, 0)
  for (start, scores) in pieces {
    if start >= 0 and Int(start) + scores.size <= 40 {
      receiver.add(start, scores)
      for at, score in scores { totals[Int(start) + at] += score }
    } else {
      expect receiver.add(start, scores) fails OutsideBlock { .. }
    }

    expect receiver.totals == totals
  }
}

test "a piece may reach the end of the block, but not pass it" {
  var receiver = Receiver(Code(3, 20, 20))
  receiver.add(38, [1, 2])
  receiver.add(40, [])
  start = each(-1, 39, Int.min_value(), Int.max_value())
  expect receiver.add(start, [1, 2]) fails OutsideBlock { start, count: 2, block_bits: 40 }
}

test "an empty payload still needs evidence" {
  code = Code(7, 0, 5)
  expect code.encode([]) == List.filled(5, false)
  expect Receiver(code).decode()
    == :stuck(Stuck { unmet_checks: [0, 1, 2, 3, 4], guess: [0, 0, 0, 0, 0] })
  expect receive(code, [1, 1, 1, 1, 1]).decode()
    == :decoded(Decoded { payload: [], block: List.filled(5, false), rounds: 0 })
}

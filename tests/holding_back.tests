import ldpc { Code, Outcome, Receiver }
import ./helpers {
  Recipe, all_checks, clean_scores, expect_honest, noisy_scores, payload_of, random_payload,
  receive,
}

test "extra parity rescues a block that's stuck, together with what came first" {
  code = Code(1, 1024, 256, extra_bits: 1024)
  seed = each(0..3)
  payload = random_payload(code, seed)
  scores = noisy_scores(code.encode(payload), 0.75, seed)

  var receiver = receive(code, scores[..1280])
  first = receiver.decode()
  expect first is :stuck(_)
  expect_honest(code, first)

  var extra_alone = Receiver(code)
  extra_alone.add(1280, scores[1280..])
  expect extra_alone.decode() is :stuck(_)

  receiver.add(1280, scores[1280..])
  expect payload_of(receiver.decode()) == payload
}

test "an undamaged block decodes without its extra parity, or with any start of it" (
  recipe: Recipe,
  sent: u8,
) {
  code = recipe.code()
  block = code.encode(random_payload(code, 2))
  end = min(block.size - recipe.extra_bits + sent, block.size)
  :decoded(decoded) = receive(code, clean_scores(block[..end])).decode(0) else panic("it's stuck")
  expect decoded.block == block
}

test "part of the first parity can be held back too, and every bit is still protected" {
  code = Code(3, 512, 512)
  payload = random_payload(code, 3)
  var scores = clean_scores(code.encode(payload)[..768])
  bit = each(0..24) * 32 + 5
  scores[bit] = -scores[bit]
  expect payload_of(receive(code, scores).decode()) == payload
}

test "a payload with no parity at all isn't taken on trust" {
  code = Code(4, 512, 256, extra_bits: 256)
  expect receive(code, clean_scores(random_payload(code, 4))).decode() is :stuck(_)
}

// Sends the payload with one wrong bit, and then the start of the parity.
fn decode_one_flip(code: Code, bit: Size, parity_sent: Size) -> Outcome {
  block = code.encode(random_payload(code, 7))
  var scores = clean_scores(block[..code.payload_bits() + parity_sent])
  scores[bit] = -scores[bit]
  receive(code, scores).decode()
}

// These two record weaknesses, which README.md warns of.
test "with one bit of parity, a wrong payload bit can go unnoticed" {
  code = Code(7, 1000, 47)
  outcome = decode_one_flip(code, each(0, 500, 999), 1)
  expect_honest(code, outcome)
  expect outcome is :decoded(decoded) and decoded.payload != random_payload(code, 7)
}

test "the start of a long first parity repairs less than a code that's built for that much" {
  bit = each(0, 5000, 16_383)
  expect decode_one_flip(Code(7, 16_384, 16_384), bit, 1024) is :stuck(_)

  code = Code(7, 16_384, 1024, extra_bits: 15_360)
  expect payload_of(decode_one_flip(code, bit, 1024)) == random_payload(code, 7)
}

test "a second copy adds to the first" {
  code = Code(5, 512, 512)
  payload = random_payload(code, 5)
  (first, second) =
    (noisy_scores(code.encode(payload), 1.0, 1), noisy_scores(code.encode(payload), 1.0, 2))
  expect receive(code, first).decode() is :stuck(_) and receive(code, second).decode() is :stuck(_)

  var receiver = receive(code, first)
  receiver.add(0, second)
  expect payload_of(receiver.decode()) == payload
}

test "more extra parity doesn't change the earlier checks" (recipe: Recipe, more: u8) {
  longer = Recipe { ..recipe, extra_bits: max(recipe.extra_bits, more) }.code()
  shorter = Recipe { ..recipe, extra_bits: min(recipe.extra_bits, more) }.code()
  expect all_checks(longer)[..shorter.check_count()] == all_checks(shorter)
}

test "extra parity repairs about as much as parity that's sent at first" {
  code = Code(6, 1024, 256, extra_bits: 768)
  seed = each(0..8)
  payload = random_payload(code, seed)
  scores = noisy_scores(code.encode(payload), 0.81, seed)
  expect payload_of(receive(code, scores).decode()) == payload
}

// Runs blocks that are too long or too many for the ordinary tests, through optimized code.

import ldpc { Code, Receiver }
import random { Rng }
import ./setup { noisy_scores, random_payload }

// Sends the block up to each of the `ends` in turn, and returns the first that decodes it.
fn bits_needed(code: Code, ends: [Int], noise: F64, edit rng: Rng) -> Int? {
  payload = random_payload(code, edit rng)
  scores = noisy_scores(code.encode(payload), noise, edit rng)
  var receiver = Receiver(code), sent = 0
  for end in ends {
    receiver.add(sent, scores[sent..end])
    sent = end
    if receiver.decode() is :decoded(decoded) {
      if decoded.payload != payload { panic("the payload is wrong") }
      return sent
    }
  }

  none
}

fn time_to_build(payload_bits: Size, parity_bits: Size) -> Duration {
  start = Clock.monotonic()
  _ = Code(4, payload_bits, parity_bits)
  Clock.monotonic() - start
}

fn main() {
  var rng = random.new(1)
  long = Code(1, 1_000_003, 250_001, extra_bits: 750_000)
  if bits_needed(long, [1_250_004, 2_000_004], 0.8, edit rng) != 2_000_004 {
    panic("a million bits should need their extra parity, and then decode")
  }

  // About 1 bit in 8 is wrong. A decoder with an error floor loses some of these.
  medium = Code(2, 16_384, 16_384)
  for _ in 0..200 {
    if bits_needed(medium, [32_768], 0.86, edit rng) is none { panic("a block is stuck") }
  }

  // These took minutes while a repeated column was searched for each new layer.
  repeated = Code(3, 32, 32, extra_bits: 2_000_000)
  if bits_needed(repeated, [2_000_064], 10.0, edit rng) is none { panic("repeats should add up") }

  // A refusal names the least parity, so callers will try it, though README.md advises more. Its
  // code has 32 times as many edges as the other.
  if time_to_build(1_000_000, 1416) > time_to_build(1_000_000, 1456) * 10 {
    panic("the least parity shouldn't take much longer to build than a little more")
  }
}

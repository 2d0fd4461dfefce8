// Measures how much noise a code survives, and how fast it is.
//
// Usage: bench PAYLOAD_BITS PARITY_BITS EXTRA_BITS BLOCKS DECIBELS...
//
// Each DECIBELS is the energy for a bit of payload over the density of the noise (Eb/N0).

import ldpc { Code, Receiver }
import random { Rng }
import ./setup { noisy_scores, random_payload }

data Tally {
  flipped: Int = 0,
  stuck: Int = 0,
  wrong: Int = 0,
  rounds: Int = 0,
  encoding: Duration = 0s,
  decoding: Duration = 0s,
}

fn Tally.send_block(edit self, code: Code, noise: F64, edit rng: Rng) {
  payload = random_payload(code, edit rng)
  before_encoding = Clock.monotonic()
  block = code.encode(payload)
  @encoding += Clock.monotonic() - before_encoding

  scores = noisy_scores(block, noise, edit rng)
  for at, score in scores { @flipped += Int((score < 0) != block[at]) }

  before_decoding = Clock.monotonic()
  var receiver = Receiver(code)
  receiver.add(0, scores)
  outcome = receiver.decode()
  @decoding += Clock.monotonic() - before_decoding
  match outcome {
    :decoded(decoded) => {
      @wrong += Int(decoded.payload != payload)
      @rounds += decoded.rounds
    }
    :stuck(_) => @stuck += 1
  }
}

fn measure(code: Code, blocks: Size, decibels: F64) {
  rate = F64(code.payload_bits()) / F64(code.block_bits())
  noise = (1.0 / (2.0 * rate * F64(10).pow(decibels / 10.0))).sqrt()
  var tally = Tally {}, rng = random.new(1)
  for _ in 0..blocks { tally.send_block(code, noise, edit rng) }

  flipped = 100.0 * F64(tally.flipped) / F64(blocks * code.block_bits())
  rounds = F64(tally.rounds) / F64(max(blocks - tally.stuck, 1))
  megabits = F64(blocks * code.payload_bits()) / 1e6
  Console.print(
    "{decibels.to_fixed(2)} dB: {flipped.to_fixed(1)}% flipped, "
      + "{tally.stuck} stuck and {tally.wrong} wrong of {blocks}, {rounds.to_fixed(1)} rounds, "
      + "Mbit/s {(megabits / tally.encoding.float_seconds()).to_fixed(0)} to encode "
      + "and {(megabits / tally.decoding.float_seconds()).to_fixed(0)} to decode"
  )
}

fn usage() -> u8 {
  Log.line("usage: bench PAYLOAD_BITS PARITY_BITS EXTRA_BITS BLOCKS DECIBELS...")
  2
}

fn main() -> u8 {
  args = Env.args()
  sizes = args.first_items(4).filter_map(arg => Size.of(try arg.to_int()))
  [payload_bits, parity_bits, extra_bits, blocks] = sizes else return usage()
  levels = args[4..].filter_map(arg => arg.to_float())
  if levels.size != args.size - 4 { return usage() }

  start = Clock.monotonic()
  code = Code(1, payload_bits, parity_bits, extra_bits)
  Console.print("built in {Clock.monotonic() - start}")
  for decibels in levels { measure(code, blocks, decibels) }
  0
}

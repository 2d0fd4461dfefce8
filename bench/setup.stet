// What the benchmarks send, and the noise that it meets. README.md's counts depend on the order in
// which these draw their random numbers.

import ldpc { Code, Score }
import random { Rng }
import ldpc/messages { MessageReceiver, MessageSender, Plan }

pub const gain = 24.0

pub fn random_payload(code: Code, edit rng: Rng) -> List<Bool> {
  List.filled_by(code.payload_bits(), _ => rng.next() & 1 == 1)
}

pub fn noisy_levels(bits: [Bool], deviation: F64, edit rng: Rng) -> List<F64> {
  bits.map(bit => noisy_level(bit, deviation, edit rng))
}

// Unlike a measurement, a faint level rounds to 0 here.
pub fn noisy_scores(bits: [Bool], deviation: F64, edit rng: Rng) -> List<Score> {
  bits.map(bit => {
    i8((gain * noisy_level(bit, deviation, edit rng)).round().to_int_clamped(-127, 127))
  })
}

// Sends a 0 as 1 and a 1 as -1, with normal noise.
fn noisy_level(bit: Bool, deviation: F64, edit rng: Rng) -> F64 {
  (if bit { -1.0 } else { 1.0 }) + deviation * rng.normal()
}

// One message on its way, by README.md's plan. It's timed from before the plan is made.
pub data Transfer {
  message: List<u8>,
  start: MonotonicTime,
  sender: MessageSender,
  receiver: MessageReceiver,
}

pub fn Transfer.new(length: Size) -> Transfer {
  message = List.filled_by(length, at => u8(at % 251))
  start = Clock.monotonic()
  plan = Plan(seed: 7, block_bytes: 124, parity_bits: 256, extra_bits: 768, piece_bits: 200)
  sender = MessageSender(plan, 1, message)
  Transfer { message, start, sender, receiver: MessageReceiver(plan, 1, length) }
}

// Checks that the exact message has arrived, and prints how long that took.
pub fn Transfer.finish(edit self) {
  if @receiver.attempt() != :message(@message) { panic("the message is wrong") }
  Console.print("{@sender.block_count()} blocks arrived in {Clock.monotonic() - @start}")
}

// Sends a message over a damaged link, and answers every request until it arrives.
//
// Usage: link NOISE ERASED_BITS INVERTED_BITS LENGTH
//
// NOISE is the deviation of the normal noise on bits that are sent as 1 or -1. Every piece also has
// a run of ERASED_BITS scored as 0, and one of INVERTED_BITS, each at a random place.

import ldpc { Score }
import random { Rng }
import ldpc/messages { MessageReceiver, MessageSender, Plan }

data Link { noise: F64, erased_bits: Size, inverted_bits: Size }

fn Link.carry(self, bits: [Bool], edit rng: Rng) -> List<Score> {
  var scores = bits.map(bit => {
    level = (if bit { -1.0 } else { 1.0 }) + @noise * rng.normal()
    i8((24.0 * level).round().to_int_clamped(-127, 127))
  })

  scale_a_run(edit scores, @erased_bits, 0, edit rng)
  scale_a_run(edit scores, @inverted_bits, -1, edit rng)
  scores
}

fn scale_a_run(edit scores: [Score], run_bits: Size, factor: i8, edit rng: Rng) {
  size = min(run_bits, scores.size)
  start = rng.between(0, scores.size - size)
  for edit score in scores[start..start + size] { score *= factor }
}

fn measure(link: Link, length: Size) {
  message = List.filled_by(length, at => u8(at % 251))
  start = Clock.monotonic()
  plan = Plan(seed: 7, block_bytes: 124, parity_bits: 256, extra_bits: 768, piece_bits: 200)
  sender = MessageSender(plan, 1, message)
  var receiver = MessageReceiver(plan, 1, length), rng = random.new(1)
  var sent_bits = 0, wrong_checksums = 0, pieces_by_turn = List<Int>()
  while receiver.attempt() is :unfinished(blocks) {
    pieces_by_turn.push(blocks.size)
    wrong_checksums += blocks.count(each => each.reason is :wrong_checksum)
    for each in blocks {
      bits = sender.piece(each.block, each.next_piece)
      receiver.add(each.block, each.next_piece, link.carry(bits, edit rng))
      sent_bits += bits.size
    }
  }

  if receiver.attempt() != :message(message) { panic("the message is wrong") }
  Console.print("{sender.block_count()} blocks arrived in {Clock.monotonic() - start}")
  Console.print("{sent_bits} bits sent, {wrong_checksums} wrong checksums")
  Console.print("pieces in each turn: {pieces_by_turn}")
}

fn usage() -> u8 {
  Log.line("usage: link NOISE ERASED_BITS INVERTED_BITS LENGTH")
  2
}

fn main() -> u8 {
  args = Env.args()
  if args.size != 4 { return usage() }
  noise = args[0].to_float() else return usage()
  sizes = args[1..].filter_map(arg => Size.of(try arg.to_int()))
  [erased_bits, inverted_bits, length] = sizes else return usage()
  measure(Link { noise, erased_bits, inverted_bits }, length)
  0
}

// Sends a message over a damaged link, and answers every request until it arrives.
//
// Usage: link scores|measurements NOISE ERASED_BITS INVERTED_BITS LENGTH
//
// The first word says what the receiver is given, which shouldn't change anything but the time.
// NOISE is the deviation of the normal noise on bits that are sent as 1 or -1. Every piece also has
// a run of ERASED_BITS scored as 0, and one of INVERTED_BITS, each at a random place.

import random { Rng }
import ./setup { Transfer, gain, noisy_levels }

type Form = scores | measurements
data Link { form: Form, noise: F64, erased_bits: Size, inverted_bits: Size }

fn Link.carry(self, bits: [Bool], edit rng: Rng) -> List<F64> {
  var levels = noisy_levels(bits, @noise, edit rng)
  scale_a_run(edit levels, @erased_bits, 0.0, edit rng)
  scale_a_run(edit levels, @inverted_bits, -1.0, edit rng)
  levels
}

fn scale_a_run(edit levels: [F64], run_bits: Size, factor: F64, edit rng: Rng) {
  size = min(run_bits, levels.size)
  start = rng.between(0, levels.size - size)
  for edit level in levels[start..start + size] { level *= factor }
}

// test/large_message.sh checks the package's own rounding against this, so they share no code.
fn score_by_hand(level: F64) -> i8 {
  score = i8((gain * level).round().to_int_clamped(-127, 127))
  if score != 0 or level == 0.0 { score } else if level > 0.0 { 1 } else { -1 }
}

fn measure(link: Link, length: Size) {
  var transfer = Transfer(length), rng = random.new(1)
  sender = transfer.sender
  edit receiver = transfer.receiver
  var sent_bits = 0, wrong_checksums = 0, pieces_by_turn = List<Int>()
  while receiver.attempt() is :unfinished(blocks) {
    pieces_by_turn.push(blocks.size)
    wrong_checksums += blocks.count(each => each.reason is :wrong_checksum)
    for each in blocks {
      bits = sender.piece(each.block, each.next_piece)
      levels = link.carry(bits, edit rng)
      match link.form {
        :scores => receiver.add(each.block, each.next_piece, levels.map(score_by_hand))
        :measurements => receiver.add_measurements(each.block, each.next_piece, levels, gain)
      }

      sent_bits += bits.size
    }
  }

  transfer.finish()
  Console.print("{sent_bits} bits sent, {wrong_checksums} wrong checksums")
  Console.print("pieces in each turn: {pieces_by_turn}")
}

fn usage() -> u8 {
  Log.line("usage: link scores|measurements NOISE ERASED_BITS INVERTED_BITS LENGTH")
  2
}

fn main() -> u8 {
  args = Env.args()
  if args.size != 5 { return usage() }
  form = Form.from_name(args[0]) else return usage()
  noise = args[1].to_float() else return usage()
  sizes = args[2..].filter_map(arg => Size.of(try arg.to_int()))
  [erased_bits, inverted_bits, length] = sizes else return usage()
  measure(Link { form, noise, erased_bits, inverted_bits }, length)
  0
}

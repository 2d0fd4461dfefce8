// Sends a message over a noisy link, and asks for more parity until it gets through.

import ldpc { Code, Receiver }
import random { Rng }

const message = "Low tide is at 06:40. Bring the small boat round to the north jetty."
const piece_bits = 128
const gain = 24.0

// The link sends a 0 as +1 volt and a 1 as -1 volt. What's measured at the far end also says how
// sure to be, since a level that's near 0 could have been either.
fn over_the_link(bits: [Bool], edit rng: Rng) -> List<F64> {
  bits.map(bit => (if bit { -1.0 } else { 1.0 }) + 0.75 * rng.normal())
}

fn readable(bits: [Bool]) -> Text {
  ldpc.bytes_of(bits).map(byte => if ' ' <= byte <= '~' { byte } else { '?' }).utf8_lossy()
}

fn main() -> u8 {
  // Both ends build the same code from the same seed and sizes.
  payload = ldpc.bits_of(message)
  code =
    Code(seed: 7, payload_bits: payload.size, parity_bits: piece_bits, extra_bits: 6 * piece_bits)
  block = code.encode(payload)

  var rng = random.new(1), receiver = Receiver(code), sent = payload.size + piece_bits
  first = over_the_link(block[..sent], edit rng)
  receiver.add_measurements(0, first, gain)
  Console.print("Heard:   {readable(first[..payload.size].map(volts => volts < 0.0))}")
  loop {
    match receiver.decode() {
      :decoded(decoded) => {
        Console.print("With {sent - payload.size} bits of parity, every check holds.")
        Console.print("Decoded: {readable(decoded.payload)}")
        return 0
      }
      :stuck(stuck) => {
        Console.print(
          "With {sent - payload.size} bits of parity, {stuck.unmet_checks.size} checks fail."
        )
      }
    }

    if sent == block.size { return 1 }
    receiver.add_measurements(sent, over_the_link(block[sent..sent + piece_bits], edit rng), gain)
    sent += piece_bits
  }
}

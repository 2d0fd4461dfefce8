// Laws about several calls. This file is only here for its proofs, and users can't import it.

import ./ldpc { Code, Outcome, Receiver, Score }

pub type Strength = Score where it > 0

// A complete, undamaged block decodes to its exact payload, however weak each score is, and with
// any limit on the rounds.
pub fn round_trip(code: Code, payload: [Bool], strengths: [Strength], max_rounds: Size) -> Outcome {
  require payload.size == code.payload_bits(), strengths.size == code.block_bits()
  claim succeeds and result is :decoded(found) and found.payload == payload

  block = code.encode(payload)
  var receiver = Receiver(code)
  receiver.add(0, List.filled_by(block.size, at => if block[at] {
    -strengths[at]
  } else {
    strengths[at]
  }))

  receiver.decode(max_rounds)
}

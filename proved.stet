// Laws about several calls. This file is only here for its proofs, and users can't import it.

import ./ldpc { Code, Outcome, Receiver, Score }

// Sizes are either refused or built, whatever the seed. No list could hold a longer block.
pub fn can_build(seed: Int, payload_bits: Size, parity_bits: Size, extra_bits: Size) -> Bool {
  require payload_bits + parity_bits + extra_bits <= 1 << 48
  claim result == ldpc.is_enough_parity(payload_bits, parity_bits)
  claim never panics
  claim terminates

  _ = Code(seed, payload_bits, parity_bits, extra_bits) catch _ { return false }
  true
}

pub type Strength = Score where it > 0

// A complete, undamaged block decodes to its exact payload, however weak each score is, and with
// any limit on the rounds.
pub fn round_trip(code: Code, payload: [Bool], strengths: [Strength], max_rounds: Size) -> Outcome {
  require payload.size == code.payload_bits(), strengths.size == code.block_bits()
  claim succeeds and result is :decoded(found) and found.payload == payload
  claim never panics
  claim terminates

  block = code.encode(payload)
  var receiver = Receiver(code)
  receiver.add(0, List.filled_by(block.size, at => if block[at] {
    -strengths[at]
  } else {
    strengths[at]
  }))

  receiver.decode(max_rounds)
}

pub data Piece { start: Size, scores: List<Score> }

// Scores that are right or 0 never give a wrong payload, however they're split up and repeated.
pub fn is_never_misled(
  code: Code,
  payload: [Bool],
  pieces: [Piece],
  max_rounds: Size,
) -> ProofOnly<Bool> {
  require payload.size == code.payload_bits()
  require pieces.all(piece => piece.scores.size <= code.block_bits() - piece.start)
  claim succeeds and result

  block = code.encode(payload)
  spec are_right = every piece in pieces {
    every at, score in piece.scores { score == 0 or (score < 0) == block[piece.start + at] }
  }

  var receiver = Receiver(code)
  for piece in pieces {
    invariant if are_right { receiver.agrees_with(block) }

    receiver.add(piece.start, piece.scores)
  }

  outcome = receiver.decode(max_rounds)
  proof_only(not (are_right and outcome is :decoded(found) and found.payload != payload))
}

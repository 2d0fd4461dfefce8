// Laws about several calls. This file is only here for its proofs, and users can't import it.

import ./ldpc { Code, Outcome, Receiver, Score }
import ./messages { MessageReceiver, MessageSender, Plan }

// Sizes are either refused or built, whatever the seed. No list could hold a longer block.
pub fn can_build(seed: Int, payload_bits: Size, parity_bits: Size, extra_bits: Size) -> Bool {
  require payload_bits + parity_bits + extra_bits <= 1 << 48
  claim result == ldpc.is_enough_parity(payload_bits, parity_bits)
  claim never panics
  claim terminates

  _ = Code(seed, payload_bits, parity_bits, extra_bits) catch _ { return false }
  true
}

pub type Strength = Score where it > 0

// A complete, undamaged block decodes to its exact payload, however weak each score is, and with
// any limit on the rounds.
pub fn round_trip(code: Code, payload: [Bool], strengths: [Strength], max_rounds: Size) -> Outcome {
  require payload.size == code.payload_bits(), strengths.size == code.block_bits()
  claim succeeds and result is :decoded(found) and found.payload == payload
  claim never panics
  claim terminates

  block = code.encode(payload)
  var receiver = Receiver(code)
  receiver.add(0, List.filled_by(block.size, at => if block[at] {
    -strengths[at]
  } else {
    strengths[at]
  }))

  receiver.decode(max_rounds)
}

// So does one whose measurements all have the right sign, however faint they are, with any gain.
pub fn measured_round_trip(
  code: Code,
  payload: [Bool],
  measurements: [F64],
  gain: F64,
  max_rounds: Size,
) -> ProofOnly<Bool> {
  require payload.size == code.payload_bits(), 0.0 < gain < F64.infinity()
  claim succeeds and result

  block = code.encode(payload)
  if not have_right_signs(measurements, block) { return proof_only(true) }

  var receiver = Receiver(code)
  receiver.add_measurements(0, measurements, gain)
  outcome = receiver.decode(max_rounds)
  proof_only(outcome is :decoded(found) and found.payload == payload)
}

fn have_right_signs(measurements: [F64], bits: [Bool]) -> Bool {
  measurements.size == bits.size and every at, measurement in measurements {
    if bits[at] { measurement < 0.0 } else { measurement > 0.0 }
  }
}

pub data Piece { start: Size, scores: List<Score> }

// Scores that are right or 0 never give a wrong payload, however they're split up and repeated.
pub fn is_never_misled(
  code: Code,
  payload: [Bool],
  pieces: [Piece],
  max_rounds: Size,
) -> ProofOnly<Bool> {
  require payload.size == code.payload_bits()
  require pieces.all(piece => piece.scores.size <= code.block_bits() - piece.start)
  claim succeeds and result

  block = code.encode(payload)
  spec are_right = every piece in pieces {
    every at, score in piece.scores { score == 0 or (score < 0) == block[piece.start + at] }
  }

  var receiver = Receiver(code)
  for piece in pieces {
    invariant if are_right { receiver.agrees_with(block) }

    receiver.add(piece.start, piece.scores)
  }

  outcome = receiver.decode(max_rounds)
  proof_only(not (are_right and outcome is :decoded(found) and found.payload != payload))
}

// Some scores for a piece. If there's a limit on rounds, an attempt follows them.
pub data Arrival { block: Int, piece: Int, scores: List<Score>, max_rounds: Size? }

// Scores that are right or 0 never give a wrong byte, whatever pieces and attempts come in whatever
// order. If they include each block's piece 0 with no score of 0, they give the exact message.
pub fn message_arrives(
  plan: Plan,
  number: Int,
  message: List<u8>,
  arrivals: [Arrival],
  max_rounds: Size,
) -> ProofOnly<Bool> {
  claim succeeds and result

  sender = MessageSender(plan, number, message)
  var receiver = MessageReceiver(plan, number, message.size)
  for done, arrival in arrivals {
    invariant receiver.follows(sender, message)
    invariant every earlier in arrivals[..done] {
      if is_whole_first(earlier) { receiver.has_enough(earlier.block) }
    }

    // The law is only about pieces that exist, with scores that are right or 0.
    bits = sender.piece(arrival.block, arrival.piece) catch _ { return proof_only(true) }
    if not agree(arrival.scores, bits) { return proof_only(true) }

    prove sender.agrees_with(arrival.block, arrival.piece, arrival.scores)
    receiver.add(arrival.block, arrival.piece, arrival.scores)
    if arrival.max_rounds is some(limit) { _ = receiver.attempt(limit) }
  }

  attempt = receiver.attempt(max_rounds)
  spec has_first_pieces = every block in 0..sender.block_count() {
    any arrival in arrivals { arrival.block == block and is_whole_first(arrival) }
  }

  spec blocks_are_right = every block in 0..receiver.block_count() {
    if receiver.bytes_in(block) is some(bytes) { bytes == plan.share_of(message, block) }
  }

  proof_only(
    blocks_are_right and match attempt {
      :message(found) => found == message
      :unfinished(_) => not has_first_pieces
    }
  )
}

fn agree(scores: [Score], bits: [Bool]) -> Bool {
  scores.size == bits.size and every at, score in scores { score == 0 or (score < 0) == bits[at] }
}

spec fn is_whole_first(arrival: Arrival) -> Bool {
  arrival.piece == 0 and not arrival.scores.has(0)
}

pub data FirstPiece { block: Int, measurements: List<F64>, gain: F64 }
  where 0.0 < gain < F64.infinity()

// First pieces whose measurements all have the right sign give the exact message, however faint
// they are, in any order and with any gains.
pub fn measured_message_arrives(
  plan: Plan,
  number: Int,
  message: List<u8>,
  pieces: [FirstPiece],
  max_rounds: Size,
) -> ProofOnly<Bool> {
  claim succeeds and result

  sender = MessageSender(plan, number, message)
  var receiver = MessageReceiver(plan, number, message.size)
  for done, piece in pieces {
    invariant receiver.follows(sender, message)
    invariant every earlier in pieces[..done] { receiver.has_enough(earlier.block) }

    bits = sender.piece(piece.block, 0) catch _ { return proof_only(true) }
    if not have_right_signs(piece.measurements, bits) { return proof_only(true) }

    spec scores = piece.measurements.map(each => ldpc.measured_score(each, piece.gain))
    prove sender.agrees_with(piece.block, 0, scores) and not scores.has(0)
    receiver.add_measurements(piece.block, 0, piece.measurements, piece.gain)
  }

  attempt = receiver.attempt(max_rounds)
  spec has_first_pieces = every block in 0..sender.block_count() {
    any piece in pieces { piece.block == block }
  }

  proof_only(
    match attempt {
      :message(found) => found == message
      :unfinished(_) => not has_first_pieces
    }
  )
}

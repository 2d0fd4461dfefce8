// Laws about several calls. This file is only here for its proofs, and users can't import it.

import ./ldpc { Code, Outcome, Receiver, Score }
import ./messages { MessageReceiver, MessageSender, Plan, Unfinished }

// Sizes are either refused or built, whatever the seed. No list could hold a longer block.
pub fn can_build(seed: Int, payload_bits: Size, parity_bits: Size, extra_bits: Size) -> Bool {
  require payload_bits + parity_bits + extra_bits <= 1 << 48
  claim result == ldpc.is_enough_parity(payload_bits, parity_bits)
  claim never panics
  claim terminates

  _ = Code(seed, payload_bits, parity_bits, extra_bits) catch _ { return false }
  true
}

pub type Strength = Score where it > 0

// A complete, undamaged block decodes to its exact payload, however weak each score is, and with
// any limit on the rounds.
pub fn round_trip(code: Code, payload: [Bool], strengths: [Strength], max_rounds: Size) -> Outcome {
  require payload.size == code.payload_bits(), strengths.size == code.block_bits()
  claim succeeds and result is :decoded(found) and found.payload == payload
  claim never panics
  claim terminates

  block = code.encode(payload)
  var receiver = Receiver(code)
  receiver.add(0, List.filled_by(block.size, at => if block[at] {
    -strengths[at]
  } else {
    strengths[at]
  }))

  receiver.decode(max_rounds)
}

// So does one whose measurements all have the right sign, however faint they are, with any gain.
pub fn measured_round_trip(
  code: Code,
  payload: [Bool],
  measurements: [F64],
  gain: F64,
  max_rounds: Size,
) -> ProofOnly<Bool> {
  require payload.size == code.payload_bits(), 0.0 < gain < F64.infinity()
  claim succeeds and result

  block = code.encode(payload)
  if not have_right_signs(measurements, block) { return proof_only(true) }

  var receiver = Receiver(code)
  receiver.add_measurements(0, measurements, gain)
  outcome = receiver.decode(max_rounds)
  proof_only(outcome is :decoded(found) and found.payload == payload)
}

fn have_right_signs(measurements: [F64], bits: [Bool]) -> Bool {
  measurements.size == bits.size and every at, measurement in measurements {
    if bits[at] { measurement < 0.0 } else { measurement > 0.0 }
  }
}

// Scores for a single block's bits, from position `start` on.
pub data Stretch { start: Size, scores: List<Score> }

// Scores that are right or 0 never give a wrong payload, however they're split up and repeated.
pub fn is_never_misled(
  code: Code,
  payload: [Bool],
  stretches: [Stretch],
  max_rounds: Size,
) -> ProofOnly<Bool> {
  require payload.size == code.payload_bits()
  require stretches.all(stretch => stretch.scores.size <= code.block_bits() - stretch.start)
  claim succeeds and result

  block = code.encode(payload)
  spec are_right = every stretch in stretches {
    every at, score in stretch.scores { score == 0 or (score < 0) == block[stretch.start + at] }
  }

  var receiver = Receiver(code)
  for stretch in stretches {
    invariant if are_right { receiver.agrees_with(block) }

    receiver.add(stretch.start, stretch.scores)
  }

  outcome = receiver.decode(max_rounds)
  proof_only(not (are_right and outcome is :decoded(found) and found.payload != payload))
}

pub type Call = add(Arrival) | attempt(Size) | attempt_block((Int, Size)) | forget_block(Int)
pub data Arrival { block: Int, piece: Int, scores: List<Score> }

// Scores that are right or 0 never give a wrong byte, whatever calls come in whatever order. They
// give the exact message if each block has had a piece 0 with no score of 0, and hasn't been
// forgotten since.
pub fn message_arrives(
  plan: Plan,
  number: Int,
  message: List<u8>,
  calls: [Call],
  max_rounds: Size,
) -> ProofOnly<Bool> {
  claim succeeds and result

  sender = MessageSender(plan, number, message)
  var receiver = MessageReceiver(plan, number, message.size), with_first_piece = Set<Int>()
  for call in calls {
    invariant receiver.follows(sender, message)
    invariant every block in with_first_piece { receiver.has_enough(block) }

    match call {
      :add(arrival) => {
        // The law is only about pieces that exist, with scores that are right or 0.
        bits = sender.piece(arrival.block, arrival.piece) catch _ { return proof_only(true) }
        if not agree(arrival.scores, bits) { return proof_only(true) }

        prove sender.agrees_with(arrival.block, arrival.piece, arrival.scores)
        receiver.add(arrival.block, arrival.piece, arrival.scores)
        if is_whole_first(arrival) { with_first_piece.add(arrival.block) }
      }
      :attempt(limit) => _ = receiver.attempt(limit)
      :attempt_block((block, limit)) => _ = receiver.attempt_block(block, limit) catch _ {}
      :forget_block(block) => {
        receiver.forget_block(block) catch _ {}
        _ = with_first_piece.swap_remove(block)
      }
    }
  }

  attempt = receiver.attempt(max_rounds)
  spec has_first_pieces = every block in 0..sender.block_count() { with_first_piece.has(block) }
  spec blocks_are_right = every block in 0..receiver.block_count() {
    if receiver.bytes_in(block) is some(bytes) { bytes == plan.share_of(message, block) }
  }

  proof_only(
    blocks_are_right and match attempt {
      :message(found) => found == message
      :unfinished(_) => not has_first_pieces
    }
  )
}

fn agree(scores: [Score], bits: [Bool]) -> Bool {
  scores.size == bits.size and every at, score in scores { score == 0 or (score < 0) == bits[at] }
}

fn is_whole_first(arrival: Arrival) -> Bool { arrival.piece == 0 and not arrival.scores.has(0) }

pub data FirstPiece { block: Int, measurements: List<F64>, gain: F64 }
  where 0.0 < gain < F64.infinity()

// First pieces whose measurements all have the right sign give the exact message, however faint
// they are, in any order and with any gains.
pub fn measured_message_arrives(
  plan: Plan,
  number: Int,
  message: List<u8>,
  pieces: [FirstPiece],
  max_rounds: Size,
) -> ProofOnly<Bool> {
  claim succeeds and result

  sender = MessageSender(plan, number, message)
  var receiver = MessageReceiver(plan, number, message.size)
  for done, piece in pieces {
    invariant receiver.follows(sender, message)
    invariant every earlier in pieces[..done] { receiver.has_enough(earlier.block) }

    bits = sender.piece(piece.block, 0) catch _ { return proof_only(true) }
    if not have_right_signs(piece.measurements, bits) { return proof_only(true) }

    spec scores = piece.measurements.map(each => ldpc.measured_score(each, piece.gain))
    prove sender.agrees_with(piece.block, 0, scores) and not scores.has(0)
    receiver.add_measurements(piece.block, 0, piece.measurements, piece.gain)
  }

  attempt = receiver.attempt(max_rounds)
  spec has_first_pieces = every block in 0..sender.block_count() {
    any piece in pieces { piece.block == block }
  }

  proof_only(
    match attempt {
      :message(found) => found == message
      :unfinished(_) => not has_first_pieces
    }
  )
}

// Attempting each block by itself, in any order, does just what a whole attempt does. The receiver
// ends up the same, and the same blocks are unfinished, with the same reasons and requests.
pub fn attempts_agree(start: MessageReceiver, order: [Size], max_rounds: Size) -> ProofOnly<Bool> {
  require order.all(block => block < start.block_count())
  require every block in 0..start.block_count() { order.has(block) }
  claim succeeds and result

  var by_block = copy start, answers = List<Unfinished>()
  for done, block in order {
    invariant by_block.has_attempted(start, order[..done], max_rounds, answers)

    if by_block.attempt_block(block, max_rounds) is :unfinished(answer) { answers.push(answer) }
  }

  var whole = copy start
  listed = if whole.attempt(max_rounds) is :unfinished(blocks) { blocks } else { [] }
  prove identical(by_block, whole)
  proof messages.answers_match(whole, listed, answers)
  proof messages.answers_match(whole, answers, listed)
  proof_only(
    identical(by_block, whole)
      and listed.all(each => answers.has(each))
      and answers.all(each => listed.has(each))
  )
}

// Builds low-density parity-check codes, and decodes them from confidence scores.

pub module

part measurements, proofs/ldpc

import ./build
import ./encode
import ./graph { Graph, covers_once, has_no_squares, share_one_bit, valid_if_all_hold }
import ./guess
import ./layout
import ./min_sum
import ./scaling
import ./sent { Sent, agrees, all_agree }

// How sure a receiver is of a bit. A positive score says that it's 0, a negative one that it's 1,
// and 0 says nothing. Any scale will do, as long as all of a block's scores use the same one.
pub type Score = i8

// With these sizes, the builder can't keep every two checks from sharing two bits.
pub data TooLittleParity { payload_bits: Size, least_parity_bits: Size }

TooLittleParity is Shown {
  fn text(self) -> Text {
    "a payload of {@payload_bits} bits needs at least {@least_parity_bits} bits of parity"
  }
}

pub data WrongPayloadSize { bits: Size, expected: Size }

WrongPayloadSize is Shown {
  fn text(self) -> Text {
    "the payload has {@bits} bits, but the code is for {@expected}"
  }
}

// Some of the scores are for positions that the block doesn't have.
pub data OutsideBlock { start: Int, count: Size, block_bits: Int }

OutsideBlock is Shown {
  fn text(self) -> Text {
    "{@count} scores from position {@start} don't fit in a block of {@block_bits} bits"
  }
}

// A set of parity checks. It never changes, and copies of it share their memory.
pub type Code { graph: Frozen<Graph> }
  claim has_no_squares(@graph.layers, @graph.width) and layout.is_laid_out(@graph.value)

// Builds a code. The same seed and sizes always give the same one.
//
// The code is designed to be sent with `parity_bits` of parity at first. `extra_bits` more follow
// those in the block, to be held back until a receiver asks for them. Asking for more extra bits
// doesn't change any of the earlier ones.
pub fn Code.new(seed: Int, payload_bits: Size, parity_bits: Size, extra_bits: Size = 0) -> Code
    fails TooLittleParity {
  claim if succeeds {
    result.payload_bits() == payload_bits and result.check_count() == parity_bits + extra_bits
  }

  claim if succeeds { result.core_bits() <= payload_bits + parity_bits }
  claim succeeds == is_enough_parity(payload_bits, parity_bits)

  // A refusal names the least parity that would be accepted.
  claim if fails TooLittleParity(refusal) {
    refusal.payload_bits == payload_bits and every bits: Size {
      is_enough_parity(payload_bits, bits) == (bits >= refusal.least_parity_bits)
    }
  }

  least_parity_bits = build.least_parity_bits(payload_bits)
  if parity_bits < least_parity_bits { fail TooLittleParity { payload_bits, least_parity_bits } }
  Code { graph: Frozen.of(build.build(seed, payload_bits, parity_bits, extra_bits)) }
}

// For claims: any parity is accepted that leaves a pair of checks free for each bit of the payload.
pub spec fn is_enough_parity(payload_bits: Int, parity_bits: Int) -> Bool {
  build.is_enough_parity(payload_bits, parity_bits)
}

pub fn Code.payload_bits(self) -> Size { @graph.payload_bits }

// There's one check for each bit of parity, including the extra bits.
pub fn Code.check_count(self) -> Size { @graph.check_count }

// Returns the size of a complete block, which is the payload and then all of the parity.
pub fn Code.block_bits(self) -> Int { @graph.block_bits() }

// Returns the positions in a block of the bits that a check covers, in no particular order. The
// check holds if an even number of them are 1.
pub fn Code.bits_in(self, check: Size) -> List<Int> {
  require check < @check_count()
  claim result == @covered(check)

  @graph.bits_in(check)
}

// Returns a complete block, which is the payload and then its parity.
pub fn Code.encode(self, payload: [Bool]) -> List<Bool> fails WrongPayloadSize {
  claim succeeds == (payload.size == @payload_bits())
  claim if succeeds { @is_valid(result) and result[..payload.size] == payload }
  claim never panics
  claim terminates

  expected = @payload_bits()
  if payload.size != expected { fail WrongPayloadSize { bits: payload.size, expected } }
  encode.encode(@graph.value, payload)
}

// For claims: the list that `bits_in` returns, and whether every check holds for a block.
pub spec fn Code.covered(self, check: Int) -> [Int] { @graph.covered(check) }
pub spec fn Code.is_valid(self, block: [Bool]) -> Bool { @graph.is_valid(block) }

// For claims: the start of a block that's sure to decode by itself. It has no extra parity.
pub spec fn Code.core_bits(self) -> Int { @graph.core_bits() }

// No two checks share more than one bit.
pub proof fn checks_share_one_bit(code: Code, first: Int, second: Int, left: Int, right: Int) {
  require code.covered(first).has(left), code.covered(first).has(right)
  require code.covered(second).has(left), code.covered(second).has(right)
  claim first == second or left == right

  share_one_bit(code.graph.value, first, second, left, right)
}

// No check lists a bit twice, which would cancel it out.
pub proof fn check_lists_bit_once(code: Code, check: Int, bit: Int) {
  claim code.covered(check).count(each => each == bit) <= 1

  covers_once(code.graph.value, check, bit)
}

// Every check covers something.
pub proof fn no_check_is_empty(code: Code, check: Size) {
  require check < code.check_count()
  claim code.covered(check).size > 0

  layout.covers_some_bit(code.graph.value, check)
}

// Every bit is in some check, and each bit of the payload is in at least two.
pub proof fn every_bit_is_checked(code: Code, bit: Size) {
  require bit < code.block_bits()
  claim any check in 0..code.check_count() { code.covered(check).has(bit) }
  claim if bit < code.payload_bits() {
    any first in 0..code.check_count() {
      any second in 0..code.check_count() {
        first != second and code.covered(first).has(bit) and code.covered(second).has(bit)
      }
    }
  }

  if bit < code.payload_bits() {
    layout.payload_is_checked(code.graph.value, bit)
  } else {
    layout.parity_is_checked(code.graph.value, bit)
  }
}

pub type Outcome = decoded(Decoded) | stuck(Stuck)

// Every check holds for `block`, which begins with `payload`. It's complete, even if some of it was
// never received. It may not be the block that was sent, above all after a burst of inverted bits
// (see README.md).
pub data Decoded { payload: List<Bool>, block: List<Bool>, rounds: Size }

// `guess` has the decoder's last view of each bit of the block: 1 for a 0, -1 for a 1, and 0 if it
// has no idea. `unmet_checks` lists, in order, the checks that don't hold for that guess, which
// includes any with an unknown bit.
pub data Stuck { unmet_checks: List<Size>, guess: List<Score> }

// Gathers the evidence for one block. `totals` has the sum of all the scores for each bit.
pub type Receiver { pub readonly code: Code, pub readonly totals: List<Int> }
  where totals.size == code.block_bits()

pub fn Receiver.new(code: Code) -> Receiver {
  claim identical(result.code, code) and every total in result.totals { total == 0 }

  Receiver { code, totals: List.filled(code.block_bits(), 0) }
}

// Adds scores for the bits from position `start` on. Pieces may come in any order, and a bit that's
// heard twice gets the sum of its scores.
pub fn Receiver.add(edit self, start: Int, scores: [Score]) fails OutsideBlock {
  claim succeeds == (0 <= start and start + scores.size <= @code.block_bits())
  claim identical(@code, old @code)
  claim every at, total in @totals {
    total == (old @totals)[at] + if succeeds { scores.get(at - start) else 0 } else { 0 }
  }

  @check_fit(start, scores.size)
  for at, score in scores { @totals[start + at] += score }
}

// Adds a measurement for each bit from position `start` on. A positive one says 0, a negative one
// says 1, and 0 or NaN says nothing.
//
// Any other counts as a score of itself times the gain, rounded with halves going away from 0,
// and limited to 127 either way. However faint it is, it counts as at least 1 or -1. The gain has
// to be finite and above 0.
pub fn Receiver.add_measurements(edit self, start: Int, measurements: [F64], gain: F64)
    fails OutsideBlock | BadGain {
  spec fits = 0 <= start and start + measurements.size <= (old @code).block_bits()
  claim if not fits { fails OutsideBlock } else if is_gain(gain) { succeeds } else { fails BadGain }
  claim if fails { identical(self, old self) }

  spec scores = measurements.map(each => measured_score(each, gain))
  claim identical(@code, old @code)
  claim if succeeds {
    every at, total in @totals { total == (old @totals)[at] + (scores.get(at - start) else 0) }
  }

  @check_fit(start, measurements.size)  // This is named ahead of a bad gain.
  @add(start, measured_scores(measurements, gain))
}

fn Receiver.check_fit(self, start: Int, count: Size) fails OutsideBlock {
  claim succeeds == (0 <= start and start + count <= @totals.size)

  if start < 0 or start > @totals.size - count {
    fail OutsideBlock { start, count, block_bits: @totals.size }
  }
}

pub const default_max_rounds = 50

// Decodes the block from the evidence so far, which it leaves as it is. It stops as soon as every
// check holds, and takes no rounds at all for a block that's complete and undamaged.
pub fn Receiver.decode(self, max_rounds: Size = default_max_rounds) -> Outcome {
  // Success is declared only when every check holds.
  claim if result is :decoded(found) {
    @code.is_valid(found.block) and found.payload == found.block[..@code.payload_bits()]
  }

  // A failure lists exactly the checks that don't, and there's at least one.
  claim if result is :stuck(stuck) {
    stuck.guess.size == @code.block_bits()
      and stuck.unmet_checks.size > 0
      and guess.lists_unmet(@code.graph.value, stuck.guess, stuck.unmet_checks, @code.check_count())
  }

  // If no total is against a valid block, then nothing that's returned is, so nothing is guessed.
  claim every block: List<Bool> {
    if @code.is_valid(block) and @agrees_with(block) {
      match result {
        :decoded(found) => found.block == block
        :stuck(stuck) => all_agree(stuck.guess, block)
      }
    }
  }

  // It keeps to the limit even if it's stuck, and reports the rounds that it really ran.
  claim min_sum.run_round.calls.size <= max_rounds
  claim if result is :decoded(found) {
    found.rounds <= max_rounds and found.rounds == min_sum.run_round.calls.size
  }

  // A valid block is never refused or altered, if every bit of it was heard.
  spec heard = @totals.map(total => total < 0)
  claim if @code.is_valid(heard) and not @totals.has(0) {
    result is :decoded(found) and found.block == heard and found.rounds == 0
  }

  // Nor is it refused for want of its extra parity.
  claim every block: List<Bool> {
    if @code.is_valid(block) and @agrees_with(block) and @has_core() { result is :decoded(_) }
  }

  // The exceptions are sums, which only overflow after 2^56 scores, or with that many edges.
  claim never panics except [scaling.Statistics.of, prelude.Int.abs, min_sum.message_count]
  claim terminates

  as_heard = signs_of(@totals)
  proof valid_if_all_hold(@code.graph.value, as_heard, heard)
  if guess.meets_every_check(@code.graph.value, as_heard) { return decoded(@code, as_heard, 0) }

  proposal = min_sum.propose(@code.graph.value, @totals, max_rounds)
  prove every block: List<Bool> {
    if @code.is_valid(block) and @agrees_with(block) { all_agree(proposal.signs, block) }
  } by {
    prove Sent { graph: @code.graph.value, block }.explains(@code.graph.value, @totals)
  }

  prove every block: List<Bool> {
    if @code.is_valid(block) and @agrees_with(block) and @has_core() {
      every check in 0..@code.check_count() { @code.graph.holds(check, proposal.signs) }
    }
  } by {
    valid_if_all_hold(@code.graph.value, proposal.signs, block)
  }

  unmet_checks = guess.unmet_checks(@code.graph.value, proposal.signs)
  if unmet_checks.is_empty() { return decoded(@code, proposal.signs, proposal.rounds) }
  :stuck(Stuck { unmet_checks, guess: proposal.signs })
}

// For claims: every total is 0, or has the sign of the block's own bit.
pub spec fn Receiver.agrees_with(self, block: [Bool]) -> Bool {
  block.size == @totals.size and every at, total in @totals { agrees(total, block[at]) }
}

// For claims: there's evidence for each of the first `core_bits`.
pub spec fn Receiver.has_core(self) -> Bool { @code.graph.core_is_heard(@totals) }

simd fn signs_of(totals: [Int]) -> List<Score> {
  claim result.size == totals.size and every at, sign in result { sign == totals[at].sign() }

  totals.map(total => if total < 0 { i8(-1) } else if total > 0 { 1 } else { 0 })
}

fn decoded(code: Code, signs: [Score], rounds: Size) -> Outcome {
  proved require signs.size == code.block_bits()
  proved require every check in 0..code.check_count() { code.graph.holds(check, signs) }
  claim result is :decoded(found)
    and code.is_valid(found.block)
    and found.block == signs.map(sign => sign < 0)
    and found.payload == found.block[..code.payload_bits()]
    and found.rounds == rounds

  // An unknown bit would have failed one of its checks.
  claim every at, sign in signs { sign != 0 } by { every_bit_is_checked(code, at) }

  block = signs.map(sign => sign < 0)
  :decoded(Decoded { payload: copy block[..code.payload_bits()], block, rounds })
}

// Returns the bits of some bytes, with each byte's highest bit first.
pub fn bits_of(bytes: [u8]) -> List<Bool> {
  claim result.size == 8 * bytes.size and spells(bytes, result)

  List.filled_by(8 * bytes.size, at => bit_at(bytes, at))
}

internal inline fn bit_at(bytes: [u8], at: Size) -> Bool {
  claim result == is_one(bytes, at)

  (bytes[at / 8] >> (7 - at % 8)) & 1 == 1
}

// Undoes `bits_of`. If the bits don't fill the last byte, the rest of it is 0.
pub fn bytes_of(bits: [Bool]) -> List<u8> {
  claim spells(result, bits)

  var bytes = List.filled(bits.size.ceil_div(8), u8(0))
  for at, bit in bits {
    invariant every each in 0..bits.size { is_one(bytes, each) == (each < at and bits[each]) }

    bytes[at / 8] |= u8(Int(bit)) << (7 - at % 8)
  }

  bytes
}

// For claims: the bytes have these bits, and there are no more bytes than that takes.
pub spec fn spells(bytes: [u8], bits: [Bool]) -> Bool {
  bytes.size == bits.size.ceil_div(8) and every at, bit in bits { bit == is_one(bytes, at) }
}

pub spec fn is_one(bytes: [u8], at: Int) -> Bool { has_bit32(bytes.get(at / 8) else 0, 7 - at % 8) }

pub type Confidence = Score where it >= 0

// Returns scores for bits that are all as sure as each other.
pub fn scores_of(bits: [Bool], confidence: Confidence) -> List<Score> {
  bits.map(bit => if bit { -confidence } else { confidence })
}

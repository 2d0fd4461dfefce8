// Sends whole messages of bytes, and hands them over only when they check out.

pub module

part block, judge, receiver, sender, proofs/receiver, proofs/right_bytes

import ./checksum { Label, checksum_bytes, is_seal }
import ./ldpc { BadGain, Code, Receiver, Score, TooLittleParity }
import ./pieces { Piece, are_cut, cut }
import ./sent { agrees, all_agree }

pub type BadPlan = no_bytes_per_block | no_bits_per_piece

BadPlan is Shown {
  fn text(self) -> Text {
    match self {
      :no_bytes_per_block => "a block needs at least 1 byte"
      :no_bits_per_piece => "a piece needs at least 1 bit"
    }
  }
}

pub data NoSuchBlock { block: Int, block_count: Size }

NoSuchBlock is Shown {
  fn text(self) -> Text {
    "there's no block {@block}, as the message has {@block_count}"
  }
}

pub data NoSuchPiece { piece: Int, piece_count: Size }

NoSuchPiece is Shown {
  fn text(self) -> Text { "there's no piece {@piece}, as a block has {@piece_count}" }
}

// What both ends agree on. It serves any number of messages, and copies of it share their memory.
pub type Plan { terms: Terms, full: Format }
  claim @full.byte_count > 0 and @full.keeps_to(@terms)
  claim ldpc.is_enough_parity(payload_bits_for(@full.byte_count), @terms.parity_bits)

// A block's piece 0 has its bytes, their checksum and `parity_bits` of parity. The pieces after
// that share out `extra_bits` more, with `piece_bits` in each but the last.
pub fn Plan.new(
  seed: Int,
  block_bytes: Size,
  parity_bits: Size,
  extra_bits: Size,
  piece_bits: Size,
) -> Plan fails BadPlan | TooLittleParity {
  spec payload_bits = payload_bits_for(block_bytes)
  claim succeeds
    == (block_bytes > 0 and piece_bits > 0 and ldpc.is_enough_parity(payload_bits, parity_bits))
  claim if succeeds {
    result.full.byte_count == block_bytes
      and result.terms == Terms { seed, parity_bits, extra_bits, piece_bits }
  }

  // A refusal names the least parity that would be accepted.
  claim if fails TooLittleParity(refusal) {
    every bits: Size {
      ldpc.is_enough_parity(payload_bits, bits) == (bits >= refusal.least_parity_bits)
    }
  }

  if block_bytes == 0 { fail BadPlan.no_bytes_per_block }
  if piece_bits == 0 { fail BadPlan.no_bits_per_piece }
  terms = Terms { seed, parity_bits, extra_bits, piece_bits }
  Plan { terms, full: Format(terms, block_bytes) }
}

// A block's payload is its bytes and then their 32-bit checksum. The claims say so for themselves,
// and not by `checksum_bytes`, so that they'd notice a change to it.
spec fn payload_bits_for(byte_count: Int) -> Int { 8 * byte_count + 32 }

// For claims: the bytes of a message that go in one of its blocks.
pub spec fn Plan.share_of(self, message: [u8], block: Size) -> [u8] {
  share(message, @full.byte_count, block)
}

spec fn share(message: [u8], block_bytes: Size, block: Size) -> [u8] {
  start = min(block * block_bytes, message.size)
  message[start..min(start + block_bytes, message.size)]
}

// The part of a plan that's the same for blocks of any size.
data Terms { seed: Int, parity_bits: Size, extra_bits: Size, piece_bits: Size } where piece_bits > 0

// How the blocks of one size are protected and sent.
type Format { byte_count: Size, code: Code, pieces: Frozen<List<Piece>> }
  claim @code.payload_bits() == payload_bits_for(@byte_count)
  claim every piece in @pieces.value { piece.end() <= @code.block_bits() }
  claim @pieces.value.first() is some(first)
    and first.start == 0
    and first.end() >= @code.core_bits()

spec fn Format.keeps_to(self, terms: Terms) -> Bool {
  @code.check_count() == terms.parity_bits + terms.extra_bits
    and @pieces.value.size == 1 + terms.extra_bits.ceil_div(terms.piece_bits)
    and are_cut(
      @pieces.value,
      @code.payload_bits() + terms.parity_bits,
      terms.extra_bits,
      terms.piece_bits,
    )
}

fn Format.new(terms: Terms, byte_count: Size) -> Format fails TooLittleParity {
  claim succeeds == ldpc.is_enough_parity(payload_bits_for(byte_count), terms.parity_bits)
  claim if succeeds { result.byte_count == byte_count and result.keeps_to(terms) }

  payload_bits = 8 * (byte_count + checksum_bytes)
  code = Code(terms.seed, payload_bits, terms.parity_bits, terms.extra_bits)
  first_bits = payload_bits + terms.parity_bits
  Format {
    byte_count,
    code,
    pieces: Frozen.of(cut(terms.seed, first_bits, terms.extra_bits, terms.piece_bits)),
  }
}

// What both ends know of one message. `last` is the same as `full` unless the last block is short.
type Outline { number: Int, length: Size, full: Format, last: Format }
  claim @full.byte_count > 0 and @last.pieces.value.size == @full.pieces.value.size
  claim @length == (@length.ceil_div(@full.byte_count) - 1) * @full.byte_count + @last.byte_count

fn Outline.new(plan: Plan, number: Int, length: Size) -> Outline {
  claim result.number == number and result.length == length
  claim identical(result.full, plan.full) and result.last.keeps_to(plan.terms)

  left_over = length % plan.full.byte_count
  if left_over == 0 {
    return Outline { number, length, full: plan.full, last: plan.full }
  }

  last = Format(plan.terms, left_over) catch _ { panic("a shorter block needs no more parity") }
  Outline { number, length, full: plan.full, last }
}

fn Outline.block_count(self) -> Size { @length.ceil_div(@full.byte_count) }
fn Outline.piece_count(self) -> Size { @full.pieces.value.size }

fn Outline.format(self, block: Size) -> read Format {
  if block == @block_count() - 1 { @last } else { @full }
}

fn Outline.label(self, block: Size) -> Label {
  Label { message_number: @number, message_length: @length, block }
}

spec fn Outline.share_of(self, message: [u8], block: Size) -> [u8] {
  share(message, @full.byte_count, block)
}

// Says that every check holds for the bits, and that they start with the bytes and their checksum.
spec fn carries(code: Code, label: Label, bits: [Bool], bytes: [u8]) -> Bool {
  code.is_valid(bits)
    and code.payload_bits() == payload_bits_for(bytes.size)
    and ldpc.spells(bytes + checksum.checksum(label, bytes), bits[..code.payload_bits()])
}

fn Outline.check_block(self, block: Int) fails NoSuchBlock {
  if not 0 <= block < @block_count() { fail NoSuchBlock { block, block_count: @block_count() } }
}

fn Outline.piece(self, block: Int, piece: Int) -> read Piece fails NoSuchBlock | NoSuchPiece {
  @check_block(block)
  @format(block).pieces.value.get(piece)
    else fail NoSuchPiece { piece, piece_count: @piece_count() }
}

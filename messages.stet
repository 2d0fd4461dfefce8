// Sends whole messages of bytes, and hands them over only when they check out.

pub module

part receiver, sender

import ./checksum { Label, checksum_bytes }
import ./ldpc { Code, Receiver, Score, TooLittleParity }
import ./pieces { Piece, cut }

pub type BadPlan = no_bytes_per_block | no_bits_per_piece

BadPlan is Shown {
  fn text(self) -> Text {
    match self {
      :no_bytes_per_block => "a block needs at least 1 byte"
      :no_bits_per_piece => "a piece needs at least 1 bit"
    }
  }
}

pub data NoSuchBlock { block: Int, block_count: Size }

NoSuchBlock is Shown {
  fn text(self) -> Text {
    "there's no block {@block}, as the message has {@block_count}"
  }
}

pub data NoSuchPiece { piece: Int, piece_count: Size }

NoSuchPiece is Shown {
  fn text(self) -> Text { "there's no piece {@piece}, as a block has {@piece_count}" }
}

// What both ends agree on. It serves any number of messages, and copies of it share their memory.
pub type Plan { terms: Terms, full: Format }

// A block's piece 0 has its bytes, their checksum and `parity_bits` of parity. The pieces after
// that share out `extra_bits` more, with `piece_bits` in each but the last.
pub fn Plan.new(
  seed: Int,
  block_bytes: Size,
  parity_bits: Size,
  extra_bits: Size,
  piece_bits: Size,
) -> Plan fails BadPlan | TooLittleParity {
  if block_bytes == 0 { fail BadPlan.no_bytes_per_block }
  if piece_bits == 0 { fail BadPlan.no_bits_per_piece }
  terms = Terms { seed, parity_bits, extra_bits, piece_bits }
  Plan { terms, full: Format(terms, block_bytes) }
}

// The part of a plan that's the same for blocks of any size.
data Terms { seed: Int, parity_bits: Size, extra_bits: Size, piece_bits: Size } where piece_bits > 0

// How the blocks of one size are protected and sent.
type Format { byte_count: Size, code: Code, pieces: Frozen<List<Piece>> }

fn Format.new(terms: Terms, byte_count: Size) -> Format fails TooLittleParity {
  payload_bits = 8 * (byte_count + checksum_bytes)
  code = Code(terms.seed, payload_bits, terms.parity_bits, terms.extra_bits)
  first_bits = payload_bits + terms.parity_bits
  Format {
    byte_count,
    code,
    pieces: Frozen.of(cut(terms.seed, first_bits, terms.extra_bits, terms.piece_bits)),
  }
}

// What both ends know of one message. `last` is the same as `full` unless the last block is short.
type Outline { number: Int, length: Size, full: Format, last: Format }

fn Outline.new(plan: Plan, number: Int, length: Size) -> Outline {
  left_over = length % plan.full.byte_count
  if left_over == 0 {
    return Outline { number, length, full: plan.full, last: plan.full }
  }

  last = Format(plan.terms, left_over) catch _ { panic("a shorter block needs no more parity") }
  Outline { number, length, full: plan.full, last }
}

fn Outline.block_count(self) -> Size { @length.ceil_div(@full.byte_count) }
fn Outline.piece_count(self) -> Size { @full.pieces.value.size }

fn Outline.format(self, block: Size) -> read Format {
  if block == @block_count() - 1 { @last } else { @full }
}

fn Outline.label(self, block: Size) -> Label {
  Label { message_number: @number, message_length: @length, block }
}

fn Outline.check_block(self, block: Int) fails NoSuchBlock {
  if not 0 <= block < @block_count() { fail NoSuchBlock { block, block_count: @block_count() } }
}

fn Outline.piece(self, block: Int, piece: Int) -> read Piece fails NoSuchBlock | NoSuchPiece {
  @check_block(block)
  @format(block).pieces.value.get(piece)
    else fail NoSuchPiece { piece, piece_count: @piece_count() }
}

// Builds low-density parity-check codes, and decodes them from confidence scores.

pub module

import ./build
import ./encode
import ./graph { Graph }

// The sizes can't keep every two checks from sharing two bits.
pub data TooLittleParity { payload_bits: Size, least_parity_bits: Size }

TooLittleParity is Shown {
  fn text(self) -> Text {
    "a payload of {@payload_bits} bits needs at least {@least_parity_bits} bits of parity"
  }
}

pub data WrongPayloadSize { bits: Size, expected: Size }

WrongPayloadSize is Shown {
  fn text(self) -> Text {
    "the payload has {@bits} bits, but the code is for {@expected}"
  }
}

// A set of parity checks. It never changes, and copies of it share their memory.
pub type Code { graph: Frozen<Graph> }

// Builds a code. The same seed and sizes always give the same one.
pub fn Code.new(seed: Int, payload_bits: Size, parity_bits: Size) -> Code fails TooLittleParity {
  least_parity_bits = build.least_parity_bits(payload_bits)
  if parity_bits < least_parity_bits { fail TooLittleParity { payload_bits, least_parity_bits } }
  Code { graph: Frozen.of(build.build(seed, payload_bits, parity_bits)) }
}

pub fn Code.payload_bits(self) -> Size { @graph.payload_bits }

// There's one check for each bit of parity.
pub fn Code.check_count(self) -> Size { @graph.check_count }

// Returns the size of a complete block, which is the payload and then all of the parity.
pub fn Code.block_bits(self) -> Int { @graph.block_bits() }

// Returns the positions in a block of the bits that a check covers, in no particular order. The
// check holds if an even number of them are 1.
pub fn Code.bits_in(self, check: Size) -> List<Int> {
  require check < @check_count()

  @graph.bits_in(check)
}

// Returns a complete block, which is the payload and then its parity.
pub fn Code.encode(self, payload: [Bool]) -> List<Bool> fails WrongPayloadSize {
  expected = @payload_bits()
  if payload.size != expected { fail WrongPayloadSize { bits: payload.size, expected } }
  encode.encode(@graph.value, payload)
}

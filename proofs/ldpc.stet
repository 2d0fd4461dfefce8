// Shows that the conversions between bytes and bits lose nothing.

part of ldpc

proof fn sets_one_bit(byte: u8, place: Int, bit: Bool) {
  require 0 <= place < 8
  claim every other in 0..8 {
    has_bit32(byte | (u8(Int(bit)) << place), other)
      == (has_bit32(byte, other) or (bit and other == place))
  } by bits
}

proof fn bits_decide_byte(a: u8, b: u8) {
  claim if every place in 0..8 { has_bit32(a, place) == has_bit32(b, place) } { a == b } by bits
}

// Different bytes never have the same bits.
pub proof fn bits_decide_bytes(bits: [Bool], a: [u8], b: [u8]) {
  require spells(a, bits), spells(b, bits), bits.size % 8 == 0
  claim a == b

  prove every at, byte in a { byte == b[at] } by {
    prove every place in 0..8 { has_bit32(byte, place) == has_bit32(b[at], place) } by {
      prove bits[8 * at + 7 - place] == has_bit32(byte, place)
    }

    bits_decide_byte(byte, b[at])
  }
}

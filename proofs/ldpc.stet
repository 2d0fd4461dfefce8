// Shows that the conversions between bytes and bits lose nothing.

part of ldpc

// Different bytes never have the same bits.
pub proof fn bits_decide_bytes(bits: [Bool], a: [u8], b: [u8]) {
  require spells(a, bits), spells(b, bits), bits.size % 8 == 0
  claim a == b

  prove every at, byte in a { byte == b[at] } by {
    prove every place in 0..8 { has_bit32(byte, place) == has_bit32(b[at], place) } by {
      prove bits[8 * at + 7 - place] == has_bit32(byte, place)
    }
  }
}

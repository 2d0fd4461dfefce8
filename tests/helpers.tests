import ldpc { Code }

// The sizes are small enough to be quick, and large enough to reach every width.
pub data Recipe { seed: Int, payload_bits: UpTo600, spare_parity: UpTo300 }

pub type UpTo300 = Int where 0 <= it <= 300
pub type UpTo600 = Int where 0 <= it <= 600

pub fn least_parity(payload_bits: Size) -> Size {
  _ = Code(0, payload_bits, 0) catch e { return e.least_parity_bits }
  0
}

pub fn Recipe.code(self) -> Code {
  Code(@seed, @payload_bits, least_parity(@payload_bits) + @spare_parity)
}

pub fn all_checks(code: Code) -> List<List<Int>> {
  List.filled_by(code.check_count(), check => code.bits_in(check))
}

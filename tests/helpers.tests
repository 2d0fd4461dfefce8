import ldpc { Code, Outcome, Receiver, Score }
import random

// The sizes are small enough to be quick, and large enough to reach every width.
pub data Recipe { seed: Int, payload_bits: UpTo600, spare_parity: UpTo300, extra_bits: UpTo300 }

pub type UpTo300 = Int where 0 <= it <= 300
pub type UpTo600 = Int where 0 <= it <= 600

pub fn least_parity(payload_bits: Size) -> Size {
  _ = Code(0, payload_bits, 0) catch e { return e.least_parity_bits }
  0
}

pub fn Recipe.code(self) -> Code {
  Code(@seed, @payload_bits, least_parity(@payload_bits) + @spare_parity, @extra_bits)
}

pub fn all_checks(code: Code) -> List<List<Int>> {
  List.filled_by(code.check_count(), check => code.bits_in(check))
}

pub fn random_payload(code: Code, seed: Int) -> List<Bool> {
  var rng = random.new(seed)
  List.filled_by(code.payload_bits(), _ => rng.chance(0.5))
}

pub fn is_codeword(code: Code, block: [Bool]) -> Bool {
  block.size == code.block_bits()
    and all_checks(code).all(bits => bits.count(bit => block[bit]) % 2 == 0)
}

pub fn clean_scores(bits: [Bool], strength: Score = 20) -> List<Score> {
  bits.map(bit => if bit { -strength } else { strength })
}

pub fn levels_of(bits: [Bool], level: F64) -> List<F64> {
  bits.map(bit => if bit { -level } else { level })
}

// Returns a level and a gain whose product rounds to 0. The last is too small even for a float.
pub fn each_faint_link() -> (F64, F64) { each((0.02, 24.0), (1.0, 0.4), (1e-200, 1e-200)) }

// Sends each bit as 1 or -1, with normal noise of this standard deviation.
pub fn noisy_scores(bits: [Bool], noise: F64, seed: Int) -> List<Score> {
  var rng = random.stream(seed, 1)
  bits.map(bit => {
    level = (if bit { -1.0 } else { 1.0 }) + noise * rng.normal()
    i8((24.0 * level).round().to_int_clamped(-127, 127))
  })
}

// Works out a measurement's score the slow way, from its sign and the halves that it reaches.
pub fn plain_score(measurement: F64, gain: F64) -> Score {
  var score: Score = if measurement > 0.0 { 1 } else if measurement < 0.0 { -1 } else { 0 }
  while 0 < score < 127 and measurement * gain >= F64(score) + 0.5 { score += 1 }
  while -127 < score < 0 and measurement * gain <= F64(score) - 0.5 { score -= 1 }
  score
}

expect plain_score(1.0, 0.5) == 1 and plain_score(-1.0, 0.5) == -1
expect plain_score(0.5, 0.25) == 1 and plain_score(-0.5, 0.25) == -1
expect plain_score(1.0, 1.5) == 2 and plain_score(-1.0, 1.5) == -2

pub fn receive(code: Code, scores: [Score]) -> Receiver {
  var receiver = Receiver(code)
  receiver.add(0, scores)
  receiver
}

pub fn payload_of(outcome: Outcome) -> List<Bool>? {
  :decoded(decoded) = outcome else return none
  decoded.payload
}

// Tests an outcome against the list of checks, a bit at a time.
pub fn expect_honest(code: Code, outcome: Outcome) {
  match outcome {
    :decoded(decoded) => {
      expect is_codeword(code, decoded.block)
      expect decoded.payload == decoded.block[..code.payload_bits()]
    }
    :stuck(stuck) => {
      var unmet = List<Size>()
      for check, bits in all_checks(code) {
        is_odd = bits.count(bit => stuck.guess[bit] < 0) % 2 == 1
        if is_odd or bits.any(bit => stuck.guess[bit] == 0) { unmet.push(check) }
      }

      expect stuck.guess.size == code.block_bits()
      expect stuck.unmet_checks == unmet and not unmet.is_empty()
    }
  }
}

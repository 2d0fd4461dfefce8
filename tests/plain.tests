// The decoder's rule, a check and a bit at a time, on the public list of checks.

import ldpc { Code, Score }
import ./helpers { Recipe, all_checks, clean_scores, noisy_scores, random_payload, receive }

// No total is more than three bits wider than the weakest of the `payload_bits` strongest.
fn plain_cap(totals: [Int], payload_bits: Size) -> List<Int> {
  if payload_bits == 0 { return copy totals }
  deciding = totals.map(total => total.abs()).sorted()[totals.size - payload_bits]
  limit = (8 << max(deciding, 1).bit_width()) - 1
  totals.map(total => total.clamp(-limit, limit))
}

// Returns the scaled totals, and the most that's taken off a message.
fn plain_start(totals: [Int]) -> (List<Int>, Int) {
  strongest = totals.map(total => total.abs()).max() else 0
  var times = 1, over = 1
  while 0 < strongest * times < 256 { times *= 2 }
  while strongest / over >= 512 { over *= 2 }
  mean = totals.sum(total => total.abs()) * times / over / max(totals.count(total => total != 0), 1)
  scaled = totals.map(total => {
    least = min(total.abs(), min((4 * total.abs()).isqrt(), 24))
    total.sign() * max((total.abs() * times).ceil_div(over), least)
  })

  (scaled, mean * 5 / 32)
}

fn plain_reply(others: [Int], discount: Int) -> Int {
  weakest = others.map(belief => belief.abs()).min() else 32767
  strength = min(weakest - min(weakest / 4, discount), 4095)
  if others.count(belief => belief < 0) % 2 == 1 { -strength } else { strength }
}

fn holds(bits: [Int], beliefs: [Int]) -> Bool {
  bits.all(bit => beliefs[bit] != 0) and bits.count(bit => beliefs[bit] < 0) % 2 == 0
}

// Returns the signs of the beliefs, and the rounds that they took.
fn plain_decode(code: Code, totals: [Int], max_rounds: Size) -> (List<Score>, Int) {
  checks = all_checks(code)
  (start, discount) = plain_start(plain_cap(totals, code.payload_bits()))
  var beliefs = start, rounds = 0
  var messages = checks.map(bits => List.filled(bits.size, 0))
  var covers = List.filled(totals.size, 0)
  for bits in checks {
    for bit in bits { covers[bit] += 1 }
  }

  loop {
    var filled = copy beliefs

    // A bit that wasn't heard, and is in only one check, is whatever that check implies.
    for bits in checks {
      if bits.first_where(bit => covers[bit] == 1 and totals[bit] == 0) is some(unheard) {
        others = bits.filter(bit => bit != unheard).map(bit => beliefs[bit])
        filled[unheard] = plain_reply(others, discount)
      }
    }

    if rounds == max_rounds or checks.all(bits => holds(bits, filled)) {
      return (filled.map(belief => i8(belief.sign())), rounds)
    }

    for check, bits in checks {
      told = List.filled_by(bits.size, at => {
        (beliefs[bits[at]] - messages[check][at]).clamp(-32768, 32767)
      })

      for at, bit in bits {
        messages[check][at] = plain_reply(told[..at] + told[at + 1..], discount)
        beliefs[bit] = (told[at] + messages[check][at]).clamp(-32768, 32767)
      }
    }

    rounds += 1
  }
}

type UpTo8 = Int where 0 <= it <= 8

test "the vector decoder agrees with a plain one" (
  recipe: Recipe,
  seed: Int,
  noise: UpTo8,
  repeats: UpTo8,
  held_back: u8,
  max_rounds: UpTo8,
) {
  code = recipe.code()
  scores = noisy_scores(code.encode(random_payload(code, seed)), F64(noise) / 8.0, seed)
  var receiver = receive(code, scores[..max(scores.size - held_back, 0)])
  for _ in 0..repeats * repeats { receiver.add(0, scores[..scores.size / 2]) }

  (signs, rounds) = plain_decode(code, receiver.totals, max_rounds)
  match receiver.decode(max_rounds) {
    :decoded(decoded) => expect (clean_scores(decoded.block, 1), decoded.rounds) == (signs, rounds)
    :stuck(stuck) => expect (stuck.guess, max_rounds) == (signs, rounds)
  }
}

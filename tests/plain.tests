// The decoder's rule, a check and a bit at a time, on the public list of checks.

import ldpc { Code, Score }
import ./helpers { Recipe, all_checks, clean_scores, noisy_scores, random_payload, receive }

fn plain_beliefs(totals: [Int]) -> List<Int> {
  strongest = totals.map(total => total.abs()).max() else 0
  var times = 1, over = 1
  while 0 < strongest * times < 512 { times *= 2 }
  while strongest / over >= 1024 { over *= 2 }
  totals.map(total => total.sign() * (total.abs() * times).ceil_div(over))
}

fn plain_reply(others: [Int]) -> Int {
  weakest = others.map(belief => belief.abs()).min() else 32767
  strength = min(weakest - weakest / 4, 2047)
  if others.count(belief => belief < 0) % 2 == 1 { -strength } else { strength }
}

fn holds(bits: [Int], beliefs: [Int]) -> Bool {
  bits.all(bit => beliefs[bit] != 0) and bits.count(bit => beliefs[bit] < 0) % 2 == 0
}

// Returns the signs of the beliefs, and the rounds that they took.
fn plain_decode(code: Code, totals: [Int], max_rounds: Size) -> (List<Score>, Int) {
  checks = all_checks(code)
  var beliefs = plain_beliefs(totals), rounds = 0
  var messages = checks.map(bits => List.filled(bits.size, 0))
  while rounds < max_rounds and not checks.all(bits => holds(bits, beliefs)) {
    for check, bits in checks {
      told = List.filled_by(bits.size, at => {
        (beliefs[bits[at]] - messages[check][at]).clamp(-32768, 32767)
      })

      for at, bit in bits {
        messages[check][at] = plain_reply(told[..at] + told[at + 1..])
        beliefs[bit] = (told[at] + messages[check][at]).clamp(-32768, 32767)
      }
    }

    rounds += 1
  }

  (beliefs.map(belief => i8(belief.sign())), rounds)
}

type UpTo8 = Int where 0 <= it <= 8

test "the vector decoder agrees with a plain one" (
  recipe: Recipe,
  seed: Int,
  noise: UpTo8,
  repeats: UpTo8,
  max_rounds: UpTo8,
) {
  code = recipe.code()
  scores = noisy_scores(code.encode(random_payload(code, seed)), F64(noise) / 8.0, seed)
  var receiver = receive(code, scores)
  for _ in 0..repeats * repeats { receiver.add(0, scores[..scores.size / 2]) }

  (signs, rounds) = plain_decode(code, receiver.totals, max_rounds)
  match receiver.decode(max_rounds) {
    :decoded(decoded) => expect (clean_scores(decoded.block, 1), decoded.rounds) == (signs, rounds)
    :stuck(stuck) => expect (stuck.guess, max_rounds) == (signs, rounds)
  }
}

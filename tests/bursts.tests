// Damage that a receiver can't notice. README.md quotes the counts in these tests.
//
// Inverting a whole column inverts one bit in every check of its layers, whatever the shifts are. A
// core has few layers, so two or three columns often cancel out, and make another valid block.

import ldpc { Code }
import random
import ./helpers { Recipe, clean_scores, is_codeword, payload_of, random_payload, receive }

const burst_bits = 64

type Order = in_order | shuffled
type Damage = inverted | erased

data Tally { repaired: Int = 0, stuck: Int = 0, wrong: Int = 0 }

fn each_code() -> Code {
  (payload_bits, parity_bits, extra_bits) =
    each((256, 256, 0), (1024, 256, 0), (1024, 256, 768), (4096, 512, 0))
  Code(7, payload_bits, parity_bits, extra_bits)
}

// Sends a block once for each multiple of 32 at which a burst could start.
fn bursts(code: Code, order: Order, damage: Damage) -> Tally {
  payload = random_payload(code, 7)
  clean = clean_scores(code.encode(payload))
  var sent = List.filled_by(clean.size, at => at), rng = random.new(7), tally = Tally {}
  if order is :shuffled { rng.shuffle(edit sent) }

  for start in 0..=sent.size - burst_bits by 32 {
    var scores = copy clean
    for bit in sent[start..start + burst_bits] {
      scores[bit] = if damage is :erased { 0 } else { -scores[bit] }
    }

    match receive(code, scores).decode() {
      :decoded(decoded) if decoded.payload == payload => tally.repaired += 1
      :decoded(decoded) => {
        expect is_codeword(code, decoded.block)
        tally.wrong += 1
      }
      :stuck(_) => tally.stuck += 1
    }
  }

  tally
}

// This records a weakness. Curing it would change every seed's code, against NOTES.md's rule 7.
test "an inverted burst can give a wrong payload" {
  expect bursts(Code(7, 256, 256), :in_order, :inverted) == Tally { stuck: 13, wrong: 2 }
  expect bursts(Code(7, 1024, 256), :in_order, :inverted) == Tally { stuck: 29, wrong: 10 }
  expect bursts(Code(7, 1024, 256, 768), :in_order, :inverted) == Tally { repaired: 55, wrong: 8 }
  expect bursts(Code(7, 4096, 512), :in_order, :inverted)
    == Tally { repaired: 36, stuck: 84, wrong: 23 }
}

test "none of those does if the block is sent in a shuffled order" {
  expect bursts(Code(7, 256, 256), :shuffled, :inverted) == Tally { stuck: 15 }
  expect bursts(Code(7, 1024, 256), :shuffled, :inverted) == Tally { stuck: 39 }
  expect bursts(Code(7, 1024, 256, 768), :shuffled, :inverted) == Tally { repaired: 63 }
  expect bursts(Code(7, 4096, 512), :shuffled, :inverted) == Tally { stuck: 143 }
}

// Where two erased columns cancel out, two blocks fit the evidence, so it has to be stuck.
test "none does if the burst is scored as 0" {
  tally = bursts(each_code(), :in_order, :erased)
  expect tally.wrong == 0 and tally.repaired > 3 * tally.stuck
}

test "inverting one or two bits never makes a valid block with another payload" (
  recipe: Recipe,
  chosen: u16,
) {
  code = Recipe { ..recipe, payload_bits: max(recipe.payload_bits, 1) }.code()
  clean = clean_scores(code.encode(random_payload(code, 1)))
  first = Int(chosen) % code.payload_bits()
  for second in 0..clean.size {
    var scores = copy clean
    for bit in [first, second] { scores[bit] = -clean[bit] }

    // The extra parity is held back, so it can't be what notices.
    outcome = receive(code, scores[..scores.size - recipe.extra_bits]).decode(max_rounds: 0)
    expect payload_of(outcome) is none
  }
}

test "a burst of 16 inverted bits is repaired wherever it starts" {
  code = each_code()
  payload = random_payload(code, 7)
  clean = clean_scores(code.encode(payload))
  for start in 0..=clean.size - 16 {
    var scores = copy clean
    for edit score in scores[start..start + 16] { score = -score }
    expect payload_of(receive(code, scores).decode()) == payload
  }
}

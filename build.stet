// Chooses a graph from a seed and the wanted sizes.
//
// The core is laid out as in Wi-Fi's codes, so that it can be encoded in one pass. Its layers form
// a chain, with a column of parity between each one and the next, and one more column, the hub,
// joins the first, middle and last layers. The payload's edges are random. Any parity beyond the
// core extends it a layer at a time, as in 5G's codes.

import random { Rng }
import ./deck { Deck, numbers }
import ./draft { Draft }
import ./extension
import ./graph { Graph, Width, has_no_squares, lanes }
import ./spacing

// With fewer layers the hub would join two neighbors, which already share a bit of the chain.
const least_core_layers = 5

// Wider is faster, but a core with fewer layers than this repairs less.
const wanted_core_layers = 8

const widths: List<Width> = [32, 16, 8, 4, 2, 1]

// How many layers a payload column is in. The heavy columns are decided early, and then help the
// light ones, which repairs more than treating them all alike.
data Degrees { light: Int, heavy: Int }

// Each of these fits in less parity than the one before.
const degree_choices: List<Degrees> = [
  Degrees { light: 3, heavy: 8 },
  Degrees { light: 4, heavy: 4 },
  Degrees { light: 3, heavy: 3 },
]

// Returns how many of the payload's columns are light. They come first.
fn light_count(payload_columns: Size) -> Size { payload_columns * 72 / 100 }

// Returns how many pairs of checks the chain and the hub leave free, in a core of single checks.
fn free_pairs(checks: Size) -> Int { checks * (checks - 1) / 2 - (checks - 1) - 3 }

// Each payload bit needs a pair of checks that no other bit has.
pub fn least_parity_bits(payload_bits: Size) -> Size {
  claim every bits: Size {
    (bits >= result) == (bits >= 5 and bits * (bits - 3) >= 2 * payload_bits + 4)
  }

  var checks = max(least_core_layers, (2 * payload_bits).isqrt())
  while free_pairs(checks) < payload_bits {
    decreases payload_bits - free_pairs(checks)

    checks += 1
  }

  checks
}

// Beyond this, an extension repairs more than a longer chain does.
fn most_core_bits(payload_bits: Size) -> Size { max(payload_bits, 32) }

pub fn build(seed: Int, payload_bits: Size, parity_bits: Size, extra_bits: Size) -> Graph {
  proved require parity_bits >= least_parity_bits(payload_bits)
  claim has_no_squares(result.layers, result.width)
  claim result.payload_bits == payload_bits and result.check_count == parity_bits + extra_bits

  var rng = random.new(seed)
  var draft = build_core(edit rng, payload_bits, min(parity_bits, most_core_bits(payload_bits)))
  core_layers = draft.layers.size
  check_count = parity_bits + extra_bits
  columns = payload_bits.ceil_div(draft.width)
  extension.extend(edit draft, edit rng, light_count(columns), columns, check_count)
  Graph { width: draft.width, payload_bits, check_count, core_layers, layers: draft.layers }
}

// Returns the strongest core that fits.
fn build_core(edit rng: Rng, payload_bits: Size, core_bits: Size) -> Draft {
  usable = widths.filter(width => width == 1 or core_bits / width >= wanted_core_layers)
  for degrees in degree_choices {
    var draft = chain(usable[0], payload_bits, core_bits)
    if deal_payload(edit draft, edit rng, payload_bits, degrees) { return draft }
  }

  for width in usable {
    var draft = chain(width, payload_bits, core_bits)
    if pair_payload(edit draft, edit rng, payload_bits) { return draft }
  }

  panic("at a width of 1, the least parity has a free pair of checks for each payload bit")
}

// Returns a core whose parity is connected, and whose payload isn't yet.
fn chain(width: Width, payload_bits: Size, core_bits: Size) -> Draft {
  layer_count = core_bits / width
  hub = payload_bits.ceil_div(width)

  // The links are sent in an order that keeps halving the gaps between them, so that the whole
  // chain is covered evenly wherever a sender stops.
  var order = List.filled_by(layer_count - 1, link => link)
  order.sort_by(link => u64(link + 1).reverse_bits())
  var columns = List.filled(order.size, 0)
  for place, link in order { columns[link] = hub + 1 + place }

  var draft = Draft(width)
  draft.add_columns(hub + layer_count)
  for column in columns { draft.add_layer(column) }
  draft.add_layer(none)

  var is_whole = true
  for link, column in columns {
    is_whole &= draft.connect(link, column, 0) and draft.connect(link + 1, column, 0)
  }

  // The two equal shifts cancel, so the sum of all the layers has the hub just once, with no shift.
  for (layer, shift) in [(0, 1), (layer_count / 2, 0), (layer_count - 1, 1)] {
    is_whole &= draft.connect(layer, hub, shift)
  }

  if not is_whole { panic("no two of the hub's layers are neighbors") }
  draft
}

// Puts each payload column in random layers. Returns false if they don't all fit.
fn deal_payload(edit draft: Draft, edit rng: Rng, payload_bits: Size, degrees: Degrees) -> Bool {
  columns = payload_bits.ceil_div(draft.width)
  light_columns = light_count(columns)
  var deck = Deck(numbers(0, draft.layers.size))

  // The heavy columns are the hardest to fit, so they go first.
  for column in reverse 0..columns {
    degree = if column < light_columns { degrees.light } else { degrees.heavy }
    for _ in 0..degree {
      start = rng.below(lanes)
      is_added = deck.deal(edit rng, layer => {
        draft.connect(layer, column, spacing.best_shift(draft, layer, column, columns, start))
      })

      if not is_added { return false }
    }
  }

  true
}

// Puts each payload column in two layers, which is the last resort when parity is scarce. It draws
// from a list of all the free pairs, and so can use every one. Returns false if there are too few.
fn pair_payload(edit draft: Draft, edit rng: Rng, payload_bits: Size) -> Bool {
  var pairs = draft.free_pairs()
  columns = payload_bits.ceil_div(draft.width)
  if pairs.size < columns { return false }

  rng.shuffle(edit pairs)
  for column, (first, second, shift) in pairs[..columns] {
    is_added = draft.connect(first, column, 0) and draft.connect(second, column, shift)
    if not is_added { panic("each free pair is used only once") }
  }

  true
}

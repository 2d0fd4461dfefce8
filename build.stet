// Chooses a graph from a seed and the wanted sizes.
//
// The core is laid out as in Wi-Fi's codes, so that it can be encoded in one pass. Its layers form
// a chain, with a column of parity between each one and the next, and one more column, the hub,
// joins the first, middle and last layers. The payload's edges are random. Any parity beyond the
// core extends it a layer at a time, as in 5G's codes.

part proofs/build

import random { Rng }
import ./deck { Deck, numbers }
import ./draft { Draft, second_of_pair_fits }
import ./extension
import ./graph { Edge, Graph, Width, has_no_squares, lanes }
import ./layout { covers_twice, hub_edges, is_chain, is_laid_out, link_edges, meets }
import ./spacing

// With fewer layers the hub would join two neighbors, which already share a bit of the chain.
const least_core_layers = 5

// Wider is faster, but a core with fewer layers than this repairs less.
const wanted_core_layers = 8

// No list could hold a longer block.
const most_block_bits = 1 << 48

const widths: List<Width> = [32, 16, 8, 4, 2, 1]

// How many layers a payload column is in. The heavy columns are decided early, and then help the
// light ones, which repairs more than treating them all alike.
data Degrees { light: Int, heavy: Int }

// Each of these fits in less parity than the one before.
const degree_choices: List<Degrees> = [
  Degrees { light: 3, heavy: 8 },
  Degrees { light: 4, heavy: 4 },
  Degrees { light: 3, heavy: 3 },
]

// Returns how many of the payload's columns are light. They come first.
fn light_count(payload_columns: Size) -> Size { payload_columns * 72 / 100 }

// Returns how many pairs of checks the chain and the hub leave free, in a core of single checks.
fn pairs_left_by_chain(checks: Size) -> Int { checks * (checks - 1) / 2 - (checks - 1) - 3 }

// Says that the parity leaves a pair of checks free for each bit of the payload.
pub spec fn is_enough_parity(payload_bits: Int, parity_bits: Int) -> Bool {
  parity_bits >= 5 and parity_bits * (parity_bits - 3) >= 2 * payload_bits + 4
}

// Each payload bit needs a pair of checks that no other bit has.
pub fn least_parity_bits(payload_bits: Size) -> Size {
  claim every bits: Size { (bits >= result) == is_enough_parity(payload_bits, bits) }

  var checks = max(least_core_layers, (2 * payload_bits).isqrt())
  while pairs_left_by_chain(checks) < payload_bits {
    decreases payload_bits - pairs_left_by_chain(checks)

    checks += 1
  }

  checks
}

// Beyond this, an extension repairs more than a longer chain does.
fn most_core_bits(payload_bits: Size) -> Size { max(payload_bits, 32) }

pub fn build(seed: Int, payload_bits: Size, parity_bits: Size, extra_bits: Size) -> Graph {
  require payload_bits + parity_bits + extra_bits <= most_block_bits
  proved require parity_bits >= least_parity_bits(payload_bits)
  claim has_no_squares(result.layers, result.width) and is_laid_out(result)
  claim result.payload_bits == payload_bits and result.check_count == parity_bits + extra_bits
  claim result.core_bits() <= payload_bits + parity_bits

  var rng = random.new(seed)
  var draft = build_core(edit rng, payload_bits, min(parity_bits, most_core_bits(payload_bits)))
  core_layers = draft.layers.size
  check_count = parity_bits + extra_bits
  columns = payload_bits.ceil_div(draft.width)
  extension.extend(edit draft, edit rng, light_count(columns), columns, check_count)
  Graph { width: draft.width, payload_bits, check_count, core_layers, layers: draft.layers }
}

// Returns the strongest core that fits.
fn build_core(edit rng: Rng, payload_bits: Size, core_bits: Size) -> Draft {
  proved require is_enough_parity(payload_bits, core_bits)
    and payload_bits + core_bits <= most_block_bits
  claim is_core(result, payload_bits) and result.layers.size * result.width <= core_bits
  claim covers_payload(result, payload_bits)
  claim never panics

  usable = widths.filter(width => width == 1 or core_bits / width >= wanted_core_layers)
  for degrees in degree_choices {
    var draft = chain(usable[0], payload_bits, core_bits)
    if deal_payload(edit draft, edit rng, payload_bits, degrees) { return draft }
  }

  for tried, width in usable {
    invariant not usable[..tried].has(1)

    var draft = chain(width, payload_bits, core_bits)
    if pair_payload(edit draft, edit rng, payload_bits) { return draft }
  }

  panic("at a width of 1, the least parity has a free pair of checks for each payload bit")
}

spec fn is_core(draft: Draft, payload_bits: Size) -> Bool {
  hub = payload_bits.ceil_div(draft.width)
  draft.columns.size == hub + draft.layers.size
    and is_chain(draft.layers, draft.layers.size, hub, draft.width)
}

spec fn is_bare_core(draft: Draft, payload_bits: Size) -> Bool {
  is_core(draft, payload_bits) and draft.has_no_edges_in(0, payload_bits.ceil_div(draft.width))
}

spec fn covers_payload(draft: Draft, payload_bits: Size) -> Bool {
  covers_twice(draft.layers, draft.layers.size, 0, payload_bits.ceil_div(draft.width))
}

// Returns a core whose parity is connected, and whose payload isn't yet.
fn chain(width: Width, payload_bits: Size, core_bits: Size) -> Draft {
  proved require core_bits / width >= least_core_layers
  proved require payload_bits + core_bits <= most_block_bits
  claim result.width == width and result.layers.size == core_bits / width
  claim is_bare_core(result, payload_bits)
  claim never panics

  layer_count = core_bits / width
  hub = payload_bits.ceil_div(width)
  columns = link_columns(hub + 1, layer_count - 1)
  var draft = Draft(width)
  draft.add_columns(hub + layer_count)
  for done, column in columns {
    invariant draft.layers.size == done
    invariant every at, layer in draft.layers {
      layer.edges.size == 0 and layer.parity == columns[at]
    }

    draft.add_layer(column)
  }

  draft.add_layer(none)
  join_links(edit draft, columns)
  join_hub(edit draft, hub)
  prove every at, column in columns { layout.link(draft.layers, at) == column }
  prove every column in hub + 1..hub + layer_count {
    layout.is_link(draft.layers, layer_count, column)
  } by {
    prove columns.has(column)
  }

  draft
}

// Returns each link's column. They're sent in an order that keeps halving the gaps between them, so
// that the whole chain is covered evenly wherever a sender stops.
fn link_columns(first: Size, count: Size) -> List<Int> {
  claim result.size == count and every column in result { first <= column < first + count }
  claim every a in 0..count {
    every b in 0..a { result[a] != result[b] }
  }

  claim every column in first..first + count { result.has(column) }

  var order = List.filled_by(count, link => link)
  order.sort_by(link => u64(link + 1).reverse_bits())

  var columns = List.filled(order.size, 0)
  for place, link in order {
    invariant every earlier in 0..place { columns[order[earlier]] == first + earlier }

    columns[link] = first + place
  }

  prove every column in first..first + count { columns.has(column) } by {
    prove columns[order[column - first]] == column
  }

  columns
}

// Joins each layer to the next.
fn join_links(edit draft: Draft, columns: [Int]) {
  proved require draft.layers.size == columns.size + 1
  proved require every layer in draft.layers { layer.edges.size == 0 }
  proved require every at, column in columns {
    draft.layers[at].parity == column and 0 <= column < draft.columns.size
  }

  proved require every a in 0..columns.size {
    every b in 0..a { columns[a] != columns[b] }
  }

  claim draft.has_shape_of(old draft)
  claim every at, layer in draft.layers {
    layer.edges == link_edges(draft.layers, columns.size, at)
  }

  for link, column in columns {
    invariant draft.has_shape_of(old draft)
    invariant every at, layer in draft.layers {
      layer.edges == link_edges((old draft).layers, link, at)
    }

    prove draft.fits(link, Edge { column, shift: 0 })
    draft.join(link, column, 0)
    prove draft.fits(link + 1, Edge { column, shift: 0 })
    draft.join(link + 1, column, 0)
  }
}

// The two equal shifts cancel, so the sum of all the layers has the hub just once, with no shift.
// No two of its layers are neighbors, so it makes no square.
fn join_hub(edit draft: Draft, hub: Size) {
  spec count = (old draft).layers.size
  proved require draft.layers.size >= least_core_layers and hub < draft.columns.size
  proved require every at, layer in draft.layers {
    layer.edges == link_edges(draft.layers, draft.layers.size - 1, at)
  }

  proved require every a in 0..draft.layers.size - 1 {
    layout.link(draft.layers, a) > hub
      and every b in 0..a { layout.link(draft.layers, a) != layout.link(draft.layers, b) }
  }

  claim draft.has_shape_of(old draft)
  claim every at, layer in draft.layers {
    layer.edges == layout.chain_edges(draft.layers, count, hub, draft.width, at)
  }

  draft.join(0, hub, 1)
  draft.join(draft.layers.size / 2, hub, 0)
  draft.join(draft.layers.size - 1, hub, 1)
}

// Puts each payload column in random layers. Returns false if they don't all fit.
fn deal_payload(edit draft: Draft, edit rng: Rng, payload_bits: Size, degrees: Degrees) -> Bool {
  proved require is_core(draft, payload_bits) and degrees.light >= 2 and degrees.heavy >= 2
  claim draft.has_shape_of(old draft) and is_core(draft, payload_bits)
  claim if result { covers_payload(draft, payload_bits) }

  spec count = draft.layers.size
  columns = payload_bits.ceil_div(draft.width)
  light_columns = light_count(columns)
  var deck = Deck(numbers(0, draft.layers.size))

  // The heavy columns are the hardest to fit, so they go first.
  for column in reverse 0..columns {
    invariant covers_twice(draft.layers, count, column, columns) and deck.is_below(count)

    degree = if column < light_columns { degrees.light } else { degrees.heavy }
    for done in 0..degree {
      invariant covers_twice(draft.layers, count, column + 1, columns) and deck.is_below(count)
      invariant done < 1 or any at in 0..count { meets(draft.layers, at, column) }
      invariant done < 2 or layout.is_in_two(draft.layers, count, column)

      spec before = draft
      is_added = deal_edge(edit draft, edit rng, edit deck, column, columns)
      if not is_added { return false }
      proof gained_edge(before, draft, payload_bits, column, column + 1, columns)
    }
  }

  true
}

// Puts a column in one more layer, if any will take it.
fn deal_edge(
  edit draft: Draft,
  edit rng: Rng,
  edit deck: Deck,
  column: Size,
  columns: Size,
) -> Bool {
  proved require column < columns <= draft.columns.size and deck.is_below(draft.layers.size)
  claim if result { draft.gains_edge(old draft, column) } else { identical(draft, old draft) }
  claim deck.is_below(draft.layers.size)
  claim never panics

  start = rng.below(lanes)
  deck.deal(edit rng, layer => {
    // A layer that refuses the edge leaves the draft as it was.
    invariant identical(draft, old draft)

    draft.connect(layer, column, spacing.best_shift(draft, layer, column, columns, start))
  })
}

// Puts each payload column in two layers, which is the last resort when parity is scarce. It draws
// from a list of all the free pairs, and so can use every one. Returns false if there are too few.
fn pair_payload(edit draft: Draft, edit rng: Rng, payload_bits: Size) -> Bool {
  proved require is_bare_core(draft, payload_bits)
  claim draft.has_shape_of(old draft) and is_core(draft, payload_bits)
  claim if is_enough_parity(payload_bits, draft.layers.size) { result }
  claim if result { covers_payload(draft, payload_bits) }

  proof chain_leaves_pairs(draft, payload_bits, draft.layers.size)
  var pairs = draft.free_pairs()
  columns = payload_bits.ceil_div(draft.width)
  if pairs.size < columns { return false }

  rng.shuffle(edit pairs)
  prove draft.are_free(pairs)
  for column, (first, second, shift) in pairs[..columns] {
    invariant draft.has_shape_of(old draft) and is_core(draft, payload_bits)
    invariant covers_twice(draft.layers, draft.layers.size, 0, column)
    invariant draft.has_no_edges_in(column, columns)
    invariant every at, pair in pairs { at < column or draft.is_unpaired(pair.0, pair.1, pair.2) }

    spec before = draft
    draft.join(first, column, 0)
    proof gained_edge(before, draft, payload_bits, column, 0, column)
    spec between = draft
    proof second_of_pair_fits(before, draft, column, pairs[column])
    draft.join(second, column, shift)
    proof gained_edge(between, draft, payload_bits, column, 0, column)
  }

  true
}

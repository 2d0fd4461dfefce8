// Extends a core with more checks. Each has one new bit of parity, which is the sum of a few of the
// core's bits, so any number of them can be left unsent without weakening the rest.

import random { Rng }
import ./deck { Deck, numbers }
import ./draft { Draft }
import ./graph { Edge, lanes }
import ./layout { edges_from, is_extension }

// Past this much parity for each bit of payload, new checks gain little over repeating the core,
// and free edges grow slow to find.
const most_checks_per_payload_bit = 8

// A check has at most this many heavy bits, and this many others.
const most_of_a_kind = 8

// Adds layers until there are `check_count` checks. The payload's columns from `first_heavy` on are
// the heavy ones. A layer mustn't depend on how many follow it, since a code with more extra parity
// has to begin with the same bits.
pub fn extend(
  edit draft: Draft,
  edit rng: Rng,
  first_heavy: Size,
  payload_columns: Size,
  check_count: Size,
) {
  spec core = (old draft).layers
  proved require draft.columns.size == payload_columns + draft.layers.size
  proved require first_heavy <= payload_columns
  proved require 0 < draft.layers.size <= check_count.ceil_div(draft.width)
  claim draft.width == (old draft).width and draft.layers.size == check_count.ceil_div(draft.width)
  claim every at, layer in core { draft.layers[at] == layer }
  claim is_extension(draft.layers, core.size, payload_columns)
  claim never panics

  core_columns = draft.columns.size
  var heavy = Deck(numbers(first_heavy, payload_columns))
  var others = Deck(numbers(0, first_heavy) + numbers(payload_columns, core_columns))
  var all = Deck(numbers(0, core_columns))
  for layer in draft.layers.size..check_count.ceil_div(draft.width) {
    invariant draft.layers.size == layer and draft.columns.size == payload_columns + layer
    invariant heavy.is_below(core_columns)
      and others.is_below(core_columns)
      and all.is_below(core_columns)

    parity = payload_columns + layer
    draft.add_columns(1)
    draft.add_layer(parity)
    if layer < most_checks_per_payload_bit * payload_columns {
      // The more parity a receiver needs, the noisier its bits are, and the fewer of them a useful
      // check can cover. These numbers are in tenths of a bit, and were found by experiment.
      deal_edges(edit draft, edit rng, edit heavy, layer, 15 + 10 * payload_columns / layer)
      deal_edges(edit draft, edit rng, edit others, layer, 8 + 7 * payload_columns / layer)
    } else {
      deal_edges(edit draft, edit rng, edit all, layer, 10)
    }

    prove edges_from(draft.layers[layer].edges, core_columns).size == 0
    prove every each in draft.layers {
      every edge in each.edges { edge.column < parity }
    }

    draft.join(layer, parity, 0)
  }
}

// Joins a layer to `tenths / 10` columns, rounded at random, or to as many as it can.
fn deal_edges(edit draft: Draft, edit rng: Rng, edit deck: Deck, layer: Size, tenths: Size) {
  proved require layer < draft.layers.size and deck.is_below(draft.columns.size)
  claim never panics
  claim every end: Size {
    if (old deck).is_below(end) {
      deck.is_below(end) and gains_below(old draft, draft, layer, end)
    }
  }

  for _ in 0..min((tenths + rng.below(10)) / 10, most_of_a_kind) {
    invariant deck.is_below(draft.columns.size)
    invariant every end: Size {
      if (old deck).is_below(end) {
        deck.is_below(end) and gains_below(old draft, draft, layer, end)
      }
    }

    shift = rng.below(lanes)
    if not deck.deal(edit rng, column => draft.connect(layer, column, shift)) { return }
  }
}

// Says that only one layer has changed, and only in the columns below `end`.
spec fn gains_below(before: Draft, after: Draft, layer: Size, end: Int) -> Bool {
  after.has_shape_of(before) and every at, each in after.layers {
    if at == layer {
      edges_from(each.edges, end) == edges_from(before.layers[at].edges, end)
    } else {
      each == before.layers[at]
    }
  }
}

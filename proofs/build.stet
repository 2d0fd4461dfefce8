// Lemmas about the core as it's built.

part of build

// A new edge to the payload leaves the chain alone, and puts its column in one more layer.
proof fn gained_edge(
  before: Draft,
  after: Draft,
  payload_bits: Size,
  column: Size,
  from: Int,
  to: Int,
) {
  spec count = before.layers.size
  spec hub = payload_bits.ceil_div(before.width)

  require after.gains_edge(before, column), column < hub
  require is_core(before, payload_bits), covers_twice(before.layers, count, from, to)

  claim is_core(after, payload_bits) and covers_twice(after.layers, count, from, to)
  claim any at in 0..count { meets(after.layers, at, column) }
  claim if any at in 0..count { meets(before.layers, at, column) } {
    layout.is_in_two(after.layers, count, column)
  }

  layout.stays_chain(before.layers, after.layers, count, hub, before.width)
}

spec fn is_on_hub(at: Int, count: Int) -> Bool { at == 0 or at == count / 2 or at == count - 1 }

// Before the payload is added, two layers share a column only if they're neighbors, or on the hub.
proof fn far_layers_are_unpaired(draft: Draft, payload_bits: Size, first: Size, second: Size) {
  spec count = draft.layers.size

  require is_bare_core(draft, payload_bits), first < second < count

  claim draft.is_unpaired(first, second, 0)
    or second == first + 1
    or (is_on_hub(first, count) and is_on_hub(second, count))

  // No edge reaches the payload's columns yet.
  hub = payload_bits.ceil_div(draft.width)
  prove every layer in draft.layers { layout.edges_from(layer.edges, hub) == layer.edges }
}

proof fn layer_leaves_pairs(draft: Draft, payload_bits: Size, second: Size, end: Size) {
  spec count = draft.layers.size
  spec on_hub = if is_on_hub(second, count) { Int(end > 0) + Int(end > count / 2) } else { 0 }

  require is_bare_core(draft, payload_bits), end <= second < count

  claim draft.unpaired_with(second, end) >= end - Int(0 < end and end == second) - on_hub

  if end == 0 { return }
  layer_leaves_pairs(draft, payload_bits, second, end - 1)

  // Only a neighbor or a layer of the hub can take one from the count.
  far_layers_are_unpaired(draft, payload_bits, end - 1, second)
}

// This is why `pairs_left_by_chain` gives the right number.
proof fn chain_leaves_pairs(draft: Draft, payload_bits: Size, end: Size) {
  spec count = draft.layers.size
  spec on_hub = Int(end > count / 2) + 2 * Int(end == count)

  require is_bare_core(draft, payload_bits), 1 <= end <= count

  claim 2 * (draft.unpaired_count(end) + on_hub) >= (end - 1) * (end - 2)

  layer_leaves_pairs(draft, payload_bits, end - 1, end - 1)
  if end > 1 { chain_leaves_pairs(draft, payload_bits, end - 1) }
}

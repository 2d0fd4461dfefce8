// Lemmas about the core as it's built.

part of build

// A new edge to the payload leaves the chain alone, and puts its column in one more layer.
proof fn gained_edge(
  before: Draft,
  after: Draft,
  payload_bits: Size,
  column: Size,
  from: Int,
  to: Int,
) {
  spec count = before.layers.size
  spec hub = payload_bits.ceil_div(before.width)

  require after.gains_edge(before, column), column < hub
  require is_core(before, payload_bits), covers_twice(before.layers, count, from, to)

  claim is_core(after, payload_bits) and covers_twice(after.layers, count, from, to)
  claim any at in 0..count { meets(after.layers, at, column) }
  claim if any at in 0..count { meets(before.layers, at, column) } {
    layout.is_in_two(after.layers, count, column)
  }

  prove layout.keeps_parity(before.layers, after.layers, count, hub)
  layout.stays_chain(before.layers, after.layers, count, hub, before.width)
  layout.stays_covered(before.layers, after.layers, count, hub, from, to)
}

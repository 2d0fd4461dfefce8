// Works out a payload's parity, in time that's linear in the size of the block.

import ./graph { Graph }
import ./guess
import ./packed

// A bad block would only be noticed at the far end, so each one is checked before it's returned.
pub fn encode(graph: Graph, payload: [Bool]) -> List<Bool> {
  require payload.size == graph.payload_bits
  claim graph.is_valid(result) and result[..payload.size] == payload

  block = solve(graph, payload)
  scores = signs_of(block)
  if block[..payload.size] != payload or not guess.meets_every_check(graph, scores) {
    panic("the parity is laid out as build.stet says")
  }

  block
}

simd fn signs_of(block: [Bool]) -> List<i8> {
  block.map(bit => if bit { i8(-1) } else { 1 })
}

fn solve(graph: Graph, payload: [Bool]) -> List<Bool> {
  var words = packed.pack(graph, payload, bit => bit)

  // When the core's layers are added up, all of their parity cancels except for the hub.
  var hub: u32 = 0
  for layer in graph.layers[..graph.core_layers] { hub ^= packed.odd_lanes(layer, words) }
  words[graph.payload_columns()] = hub

  // Each layer in turn then has just one column that's unknown, and still 0.
  for layer in graph.layers {
    if layer.parity is some(column) { words[column] = packed.odd_lanes(layer, words) }
  }

  packed.unpack(graph, words)
}

// Works out a payload's parity, in time that's linear in the size of the block.

import ./graph { Graph }
import ./packed

pub fn encode(graph: Graph, payload: [Bool]) -> List<Bool> {
  require payload.size == graph.payload_bits

  var words = packed.pack(graph, payload, bit => bit)

  // When the core's layers are added up, all of their parity cancels except for the hub.
  var hub: u32 = 0
  for layer in graph.layers[..graph.core_layers] { hub ^= packed.odd_lanes(layer, words) }
  words[graph.payload_columns()] = hub

  // Each layer in turn then has just one column that's unknown, and still 0.
  for layer in graph.layers {
    if layer.parity is some(column) { words[column] = packed.odd_lanes(layer, words) }
  }

  packed.unpack(graph, words)
}

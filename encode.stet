// Works out a payload's parity, in time that's linear in the size of the block.

part proofs/encode

import ./graph { Edge, Graph, Lane, Layer }
import ./layout { chain_edges, edges_from, is_laid_out, link }
import ./packed { is_even, ones_in, repeats }

pub fn encode(graph: Graph, payload: [Bool]) -> List<Bool> {
  require payload.size == graph.payload_bits
  proved require is_laid_out(graph)
  claim graph.is_valid(result) and result[..payload.size] == payload
  claim never panics

  var words = packed.pack(graph, payload, bit => bit)
  spec given = words
  proof starts_with_no_parity(graph, payload, given)
  words[graph.payload_columns()] = hub_word(graph, words)
  fill_in_parity(graph, edit words)
  proof last_core_layer_follows(graph, given, words)

  block = packed.unpack(graph, words)
  proof unpacks_to_valid(graph, payload, given, words, block)
  block
}

// When the core's layers are added up, all of their parity cancels except for the hub.
fn hub_word(graph: Graph, words: [u32]) -> u32 {
  proved require is_laid_out(graph) and is_packed(graph, words)
  claim is_sum_of_core(graph, words, result) and repeats(result, graph.width)
  claim never panics

  var hub: u32 = 0
  for layer in graph.layers[..graph.core_layers] {
    odd = packed.odd_lanes(layer, words)
    proof odd_lanes_repeat(graph, layer.edges, words, odd)
    hub ^= odd
  }

  hub
}

// Once the hub is known, each layer in turn has just one column that's unknown, and still 0.
fn fill_in_parity(graph: Graph, edit words: [u32]) {
  spec hub = graph.payload_columns()
  proved require is_laid_out(graph) and is_packed(graph, words)
  proved require every column, word in words { column <= hub or word == 0 }
  claim is_packed(graph, words) and every column in 0..=hub { words[column] == (old words)[column] }
  claim every layer in graph.layers { layer.parity is none or is_even(layer.edges, words) }
  claim never panics

  for done, layer in graph.layers {
    invariant every at, each in graph.layers {
      if each.parity is some(column) {
        if at < done { is_even(each.edges, words) } else { words[column] == 0 }
      }
    }

    column = layer.parity else continue
    odd = packed.odd_lanes(layer, words)
    proof odd_lanes_repeat(graph, layer.edges, words, odd)
    spec before = words
    words[column] = odd
    proof evens_one_more(graph, done, column, before, words)
  }
}

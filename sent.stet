// Describes the block that was sent, for claims about scores that agree with it. Nothing here runs.

import ./graph { Edge, Graph, Lane }
import ./layout { edges_from, is_laid_out }

// Says that a score is 0, or has the bit's own sign.
pub spec fn agrees(score: Int, bit: Bool) -> Bool { score == 0 or (score < 0) == bit }

pub spec fn all_agree(scores: [i8], bits: [Bool]) -> Bool {
  scores.size == bits.size and every at, score in scores { agrees(score, bits[at]) }
}

pub data Sent { graph: Graph, block: List<Bool> }

pub spec fn Sent.is_block_of(self, graph: Graph) -> Bool {
  identical(@graph, graph) and graph.is_valid(@block)
}

// Says that the block is valid, and that none of the totals is against it.
pub spec fn Sent.explains(self, graph: Graph, totals: [Int]) -> Bool {
  @is_block_of(graph)
    and totals.size == @block.size
    and every at, total in totals { agrees(total, @block[at]) }
}

// The decoder also works on the bits that are cut from the last column. Each is taken to be
// whatever would make its check hold.
pub spec fn Sent.is_one(self, column: Int, lane: Int) -> Bool {
  opaque

  position = @graph.place(column, lane)
  if position < @block.size { return @block.get(position) else false }
  last = @graph.layers.last() else return false
  @uncut_ones_in(last.edges, lane) % 2 == 1
}

pub spec fn Sent.ones_in(self, edges: [Edge], lane: Int) -> Int {
  edges.count(edge => @is_one(edge.column, (lane + edge.shift) % 32))
}

spec fn Sent.uncut_ones_in(self, edges: [Edge], lane: Int) -> Int {
  edges.count(edge => @block.get(@graph.place(edge.column, (lane + edge.shift) % 32)) else false)
}

pub spec fn Sent.is_even(self, edges: [Edge]) -> Bool {
  every lane in 0..32 { @ones_in(edges, lane) % 2 == 0 }
}

// A valid block meets every lane of every layer, including those that are repeated or cut.
pub proof fn layers_are_even(sent: Sent) {
  require is_laid_out(sent.graph), sent.graph.is_valid(sent.block)
  claim every layer in sent.graph.layers { sent.is_even(layer.edges) }

  prove every at, layer in sent.graph.layers {
    every lane in 0..32 { sent.ones_in(layer.edges, lane) % 2 == 0 }
  } by {
    lane_is_even(sent, at, lane)
  }
}

proof fn lane_is_even(sent: Sent, at: Size, lane: Lane) {
  require is_laid_out(sent.graph), sent.graph.is_valid(sent.block), at < sent.graph.layers.size
  claim sent.ones_in(sent.graph.layers[at].edges, lane) % 2 == 0

  graph = sent.graph
  edges = graph.layers[at].edges
  check = at * graph.width + lane % graph.width
  if check < graph.check_count {
    prove check / graph.width == at and check % graph.width == lane % graph.width
    prove every edge in edges {
      graph.place(edge.column, (lane + edge.shift) % 32)
        == graph.place(edge.column, (lane % graph.width + edge.shift) % 32)
    } by {
      cases graph.width
    }

    layout.check_ends_inside(graph, check)
    prove sent.ones_in(edges, lane) == sent.uncut_ones_in(edges, lane % graph.width)
    counts_covered(sent, edges, lane % graph.width)
  } else {
    core_columns = graph.payload_columns() + graph.core_layers
    prove at == graph.layers.size - 1 and at >= graph.core_layers
    own = edges_from(edges, core_columns)[0]
    prove edges_from(edges, core_columns) == [own] and own.shift == 0
    prove graph.place(own.column, lane) >= sent.block.size
    prove sent.is_one(own.column, lane) == (sent.uncut_ones_in(edges, lane) % 2 == 1)
    core_is_uncut(sent, edges, core_columns, lane)
  }
}

proof fn counts_covered(sent: Sent, edges: [Edge], lane: Lane) {
  require sent.block.size == sent.graph.block_bits()
  claim sent.uncut_ones_in(edges, lane)
    == sent.graph.covered_by(edges, lane).count(bit => sent.block.get(bit) else false)
}

proof fn core_is_uncut(sent: Sent, edges: [Edge], core_columns: Int, lane: Lane) {
  require core_columns * sent.graph.width - sent.graph.padding() <= sent.block.size

  spec rest = edges_from(edges, core_columns)
  claim sent.ones_in(edges, lane) - sent.ones_in(rest, lane)
    == sent.uncut_ones_in(edges, lane) - sent.uncut_ones_in(rest, lane)

  last = edges.last() else return
  prove last.column >= core_columns
    or sent.graph.place(last.column, (lane + last.shift) % 32) < sent.block.size
  core_is_uncut(sent, edges[..edges.size - 1], core_columns, lane)
}

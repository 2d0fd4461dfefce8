// Says where a graph's parity is. The builder is proved to lay it out this way, and the encoder and
// the decoder are proved from that alone. Nothing here runs.

part proofs/layout

import ./graph { Edge, Graph, Layer, Width, lanes }

pub spec fn is_laid_out(graph: Graph) -> Bool {
  hub = graph.payload_columns()
  graph.layers.size == graph.check_count.ceil_div(graph.width)
    and graph.core_layers * graph.width <= graph.check_count
    and is_chain(graph.layers, graph.core_layers, hub, graph.width)
    and covers_twice(graph.layers, graph.core_layers, 0, hub)
    and is_extension(graph.layers, graph.core_layers, hub)
}

// The first `count` layers form a chain. The columns from `hub` on are their parity, and each one
// after the hub is the link from just one layer to the next.
pub spec fn is_chain(layers: [Layer], count: Int, hub: Int, width: Width) -> Bool {
  5 <= count <= layers.size
    and layers[count - 1].parity is none
    and (every at in 0..count - 1 {
      layers[at].parity is not none and hub < link(layers, at) < hub + count
    })
    and (every a in 0..count - 1 {
      every b in 0..a { link(layers, a) != link(layers, b) }
    })
    and (every column in hub + 1..hub + count { is_link(layers, count, column) })
    and every at in 0..count {
      edges_from(layers[at].edges, hub) == chain_edges(layers, count, hub, width, at)
    }
}

pub spec fn link(layers: [Layer], at: Int) -> Size {
  if 0 <= at < layers.size { layers[at].parity else 0 } else { 0 }
}

pub spec fn is_link(layers: [Layer], count: Int, column: Int) -> Bool {
  any at in 0..count - 1 { link(layers, at) == column }
}

// Returns a core layer's edges to the parity.
pub spec fn chain_edges(layers: [Layer], count: Int, hub: Int, width: Width, at: Int) -> [Edge] {
  link_edges(layers, count - 1, at) + hub_edges(count, hub, width, at)
}

// Returns a layer's edges to the first `links` links.
pub spec fn link_edges(layers: [Layer], links: Int, at: Int) -> [Edge] {
  before: [Edge] = if 0 < at <= links {
    [Edge { column: link(layers, at - 1), shift: 0 }]
  } else {
    []
  }

  after: [Edge] = if at < links { [Edge { column: link(layers, at), shift: 0 }] } else { [] }
  before + after
}

pub spec fn hub_edges(count: Int, hub: Int, width: Width, at: Int) -> [Edge] {
  column = Size.of(hub) else return []
  if at == 0 or at == count - 1 { return [Edge { column, shift: 1 % width }] }
  if at == count / 2 { [Edge { column, shift: 0 }] } else { [] }
}

pub spec fn edges_from(edges: [Edge], first_column: Int) -> [Edge] {
  edges.filter(edge => edge.column >= first_column)
}

// Each layer after the first `count` covers its own column of parity, and otherwise only the core.
pub spec fn is_extension(layers: [Layer], count: Int, hub: Int) -> Bool {
  every at, layer in layers { at < count or extends(layer, hub + count, hub + at) }
}

pub spec fn extends(layer: Layer, core_columns: Int, own_column: Int) -> Bool {
  layer.parity is some(column)
    and column == own_column
    and edges_from(layer.edges, core_columns) == [Edge { column, shift: 0 }]
}

// Each column in `from..to` is in two of the first `count` layers.
pub spec fn covers_twice(layers: [Layer], count: Int, from: Int, to: Int) -> Bool {
  every column in from..to { is_in_two(layers, count, column) }
}

pub spec fn is_in_two(layers: [Layer], count: Int, column: Int) -> Bool {
  any a in 0..count {
    meets(layers, a, column) and any b in 0..count { a != b and meets(layers, b, column) }
  }
}

pub spec fn meets(layers: [Layer], at: Int, column: Int) -> Bool {
  0 <= at < layers.size and any edge in layers[at].edges { edge.column == column }
}

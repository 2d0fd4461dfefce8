// What follows from the layout, and what keeps it.

part of layout

// Says that the first `count` layers have only gained edges, to columns below `hub`.
pub spec fn keeps_parity(before: [Layer], after: [Layer], count: Int, hub: Int) -> Bool {
  count <= before.size and count <= after.size and every at in 0..count {
    after[at].parity == before[at].parity
      and edges_from(after[at].edges, hub) == edges_from(before[at].edges, hub)
      and every edge in before[at].edges { after[at].edges.has(edge) }
  }
}

pub proof fn stays_chain(before: [Layer], after: [Layer], count: Int, hub: Int, width: Width) {
  require keeps_parity(before, after, count, hub), is_chain(before, count, hub, width)
  claim is_chain(after, count, hub, width)

  prove every at in 0..count { link(after, at) == link(before, at) }
}

pub proof fn stays_covered(
  before: [Layer],
  after: [Layer],
  count: Int,
  hub: Int,
  from: Int,
  to: Int,
) {
  require keeps_parity(before, after, count, hub), covers_twice(before, count, from, to)
  claim covers_twice(after, count, from, to)
}

// A check always covers a bit of parity.
pub proof fn covers_some_bit(graph: Graph, check: Size) {
  require is_laid_out(graph), check < graph.check_count
  claim graph.covered(check).size > 0

  at = check / graph.width
  hub = graph.payload_columns()
  edges = graph.layers[at].edges
  to_parity = edges_from(edges, if at < graph.core_layers { hub } else { hub + graph.core_layers })
  edge = to_parity[0]
  prove edges.has(edge)
}

// Returns the check by which a layer covers a bit.
spec fn check_on(graph: Graph, at: Int, bit: Size) -> Int {
  column = (bit + graph.padding()) / graph.width
  layer = graph.layers.get(at) else return 0
  edge = layer.edges.first_where(edge => edge.column == column) else return 0
  at * graph.width + (bit + graph.padding() + lanes - edge.shift) % graph.width
}

proof fn layer_covers(graph: Graph, at: Int, bit: Size) {
  require is_laid_out(graph), bit < graph.block_bits(), at < graph.core_layers
  require meets(graph.layers, at, (bit + graph.padding()) / graph.width)

  spec check = check_on(graph, at, bit)
  claim 0 <= check < graph.check_count
    and check / graph.width == at
    and graph.covered(check).has(bit)

  column = (bit + graph.padding()) / graph.width
  edge = graph.layers[at].edges.first_where(edge => edge.column == column) else return
  prove check / graph.width == at
  prove graph.place(edge.column, (check % graph.width + edge.shift) % lanes) == bit
}

pub proof fn payload_is_checked(graph: Graph, bit: Size) {
  require is_laid_out(graph), bit < graph.payload_bits
  claim any first in 0..graph.check_count {
    any second in 0..graph.check_count {
      first != second and graph.covered(first).has(bit) and graph.covered(second).has(bit)
    }
  }

  column = (bit + graph.padding()) / graph.width
  prove is_in_two(graph.layers, graph.core_layers, column)
  core_covers(graph, bit)
}

pub proof fn parity_is_checked(graph: Graph, bit: Size) {
  require is_laid_out(graph), graph.payload_bits <= bit < graph.block_bits()
  claim any check in 0..graph.check_count { graph.covered(check).has(bit) }

  column = (bit + graph.padding()) / graph.width
  hub = graph.payload_columns()
  count = graph.core_layers
  if column < hub + count {
    prove every at in 0..count {
      every edge in chain_edges(graph.layers, count, hub, graph.width, at) {
        meets(graph.layers, at, edge.column)
      }
    }

    prove column == hub or is_link(graph.layers, count, column)
    core_covers(graph, bit)
  } else {
    check = bit - graph.payload_bits
    edges = graph.layers[check / graph.width].edges
    edge = edges_from(edges, hub + count)[0]
    prove edges.has(edge)
    prove graph.covered(check).has(bit)
  }
}

proof fn core_covers(graph: Graph, bit: Size) {
  require is_laid_out(graph), bit < graph.block_bits()
  claim every at in 0..graph.core_layers {
    if meets(graph.layers, at, (bit + graph.padding()) / graph.width) {
      0 <= check_on(graph, at, bit) < graph.check_count
        and check_on(graph, at, bit) / graph.width == at
        and graph.covered(check_on(graph, at, bit)).has(bit)
    }
  } by {
    layer_covers(graph, at, bit)
  }
}

// A layer reaches only the core's columns and its own.
pub proof fn edges_are_inside(graph: Graph) {
  spec hub = graph.payload_columns()
  spec core = graph.core_layers

  require is_laid_out(graph)

  claim every at, layer in graph.layers {
    every edge in layer.edges {
      edge.column < hub + core or (at >= core and edge.column == hub + at and edge.shift == 0)
    }
  }
}

// Only a check that's cut from the last layer reaches what's cut from the last column.
pub proof fn check_ends_inside(graph: Graph, check: Size) {
  require is_laid_out(graph), check < graph.check_count
  claim every edge in graph.layers[check / graph.width].edges {
    graph.place(edge.column, (check % graph.width + edge.shift) % lanes) < graph.block_bits()
  }

  edges_are_inside(graph)
}

// A layer has one edge to its parity, with no shift, and no earlier layer has any.
pub proof fn parity_comes_in_order(graph: Graph) {
  require is_laid_out(graph)
  claim every at, layer in graph.layers {
    if layer.parity is some(column) { is_first_with(graph, at, column) }
  } by {
    if layer.parity is some(column) { parity_is_new(graph, at, column) }
  }
}

pub spec fn is_first_with(graph: Graph, at: Size, column: Size) -> Bool {
  graph.payload_columns() < column < graph.column_count()
    and at < graph.layers.size
    and graph.layers[at].edges.filter(edge => edge.column == column) == [Edge { column, shift: 0 }]
    and every earlier in 0..at {
      graph.layers[earlier].parity != column
        and every edge in graph.layers[earlier].edges { edge.column != column }
    }
}

proof fn parity_is_new(graph: Graph, at: Size, column: Size) {
  require is_laid_out(graph), at < graph.layers.size, graph.layers[at].parity == column
  claim is_first_with(graph, at, column)

  hub = graph.payload_columns()
  edges = graph.layers[at].edges
  edges_are_inside(graph)
  if at < graph.core_layers {
    prove edges.filter(edge => edge.column == column)
      == edges_from(edges, hub).filter(edge => edge.column == column)
    prove every earlier in 0..at {
      every edge in graph.layers[earlier].edges { edge.column != column }
    } by {
      prove edge.column < hub or edges_from(graph.layers[earlier].edges, hub).has(edge)
    }
  } else {
    prove edges.filter(edge => edge.column == column)
      == edges_from(edges, hub + graph.core_layers).filter(edge => edge.column == column)
  }
}

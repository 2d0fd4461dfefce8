// Shows that an edge which `free_shift` allows makes no square, and that it allows all such edges.

part of draft

proof fn stays_square_free(draft: Draft, layer: Size, added: Edge) {
  require layer < draft.layers.size, added.shift < draft.width
  require added.column < draft.columns.size

  spec edges = draft.layers[layer].edges

  require every edge in edges {
    edge.column != added.column and draft.avoids(edge, draft.columns[added.column], added.shift)
  }

  claim every at, other in draft.layers {
    at == layer
      or (are_apart(edges + [added], other.edges, draft.width)
        and are_apart(other.edges, edges + [added], draft.width))
  } by {
    stays_apart(draft, layer, added, at)
  }
}

proof fn stays_apart(draft: Draft, layer: Size, added: Edge, other: Size) {
  require layer < draft.layers.size, other < draft.layers.size, added.shift < draft.width
  require added.column < draft.columns.size

  spec edges = draft.layers[layer].edges
  spec others = draft.layers[other].edges

  require every edge in edges {
    edge.column != added.column and draft.avoids(edge, draft.columns[added.column], added.shift)
  }

  claim other == layer
    or (are_apart(edges + [added], others, draft.width)
      and are_apart(others, edges + [added], draft.width))

  if other == layer { return }
  prove every edge in edges {
    every near in others {
      every far in others { not is_square(added, edge, near, far, draft.width) }
    }
  } by {
    closes_square(added, edge, near, far, other, draft.width)
  }
}

proof fn closes_square(added: Edge, edge: Edge, near: Edge, far: Edge, layer: Size, width: Width) {
  require added.shift < width

  spec closing =
    closing_shift(edge, Link { layer, shift: far.shift }, Link { layer, shift: near.shift }, width)
  claim is_square(added, edge, near, far, width)
    == (added.column == near.column
      and edge.column == far.column
      and added.column != edge.column
      and added.shift == closing)
}

proof fn fitting_edge_is_free(draft: Draft, layer: Size, added: Edge) {
  require added.column < draft.columns.size, added.shift < draft.width
  claim if draft.fits(layer, added) { draft.is_free(layer, added.column, added.shift) }

  if not draft.fits(layer, added) { return }
  prove every edge in draft.layers[layer].edges {
    every near in draft.columns[added.column] {
      every far in draft.columns[edge.column] {
        far.layer != near.layer or added.shift != closing_shift(edge, far, near, draft.width)
      }
    }
  } by {
    near_edge = Edge { column: added.column, shift: near.shift }
    far_edge = Edge { column: edge.column, shift: far.shift }
    closes_square(added, edge, near_edge, far_edge, near.layer, draft.width)
  }
}

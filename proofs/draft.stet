// Shows that an edge which `free_shift` allows makes no square.

part of draft

proof fn stays_square_free(draft: Draft, layer: Size, added: Edge) {
  require layer < draft.layers.size, added.shift < draft.width
  require added.column < draft.columns.size

  spec edges = draft.layers[layer].edges

  require every edge in edges {
    edge.column != added.column and draft.avoids(edge, draft.columns[added.column], added.shift)
  }

  claim every at, other in draft.layers {
    at == layer
      or (are_apart(edges + [added], other.edges, draft.width)
        and are_apart(other.edges, edges + [added], draft.width))
  } by {
    stays_apart(draft, layer, added, at)
  }
}

proof fn stays_apart(draft: Draft, layer: Size, added: Edge, other: Size) {
  require layer < draft.layers.size, other < draft.layers.size, added.shift < draft.width
  require added.column < draft.columns.size

  spec edges = draft.layers[layer].edges
  spec others = draft.layers[other].edges

  require every edge in edges {
    edge.column != added.column and draft.avoids(edge, draft.columns[added.column], added.shift)
  }

  claim other == layer
    or (are_apart(edges + [added], others, draft.width)
      and are_apart(others, edges + [added], draft.width))

  if other == layer { return }
  prove every edge in edges {
    every near in others {
      every far in others { not is_square(added, edge, near, far, draft.width) }
    }
  } by {
    closes_square(added, edge, near, far, other, draft.width)
  }
}

proof fn closes_square(added: Edge, edge: Edge, near: Edge, far: Edge, layer: Size, width: Width) {
  require added.shift < width
  claim if is_square(added, edge, near, far, width) {
    added.shift == closing_shift(
      edge,
      Link { layer, shift: far.shift },
      Link { layer, shift: near.shift },
      width,
    )
  }
}

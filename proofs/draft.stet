// Shows that an edge which `free_shift` allows makes no square, and that it allows all such edges.

part of draft

proof fn stays_square_free(draft: Draft, layer: Size, added: Edge) {
  require layer < draft.layers.size, added.shift < draft.width
  require added.column < draft.columns.size

  spec edges = draft.layers[layer].edges

  require every edge in edges {
    edge.column != added.column and draft.avoids(edge, draft.columns[added.column], added.shift)
  }

  claim every at, other in draft.layers {
    at == layer
      or (are_apart(edges + [added], other.edges, draft.width)
        and are_apart(other.edges, edges + [added], draft.width))
  } by {
    stays_apart(draft, layer, added, at)
  }
}

proof fn stays_apart(draft: Draft, layer: Size, added: Edge, other: Size) {
  require layer < draft.layers.size, other < draft.layers.size, added.shift < draft.width
  require added.column < draft.columns.size

  spec edges = draft.layers[layer].edges
  spec others = draft.layers[other].edges

  require every edge in edges {
    edge.column != added.column and draft.avoids(edge, draft.columns[added.column], added.shift)
  }

  claim other == layer
    or (are_apart(edges + [added], others, draft.width)
      and are_apart(others, edges + [added], draft.width))

  if other == layer { return }
  prove every edge in edges {
    every near in others {
      every far in others { not is_square(added, edge, near, far, draft.width) }
    }
  } by {
    closes_square(added, edge, near, far, other, draft.width)
  }
}

proof fn closes_square(added: Edge, edge: Edge, near: Edge, far: Edge, layer: Size, width: Width) {
  require added.shift < width

  spec closing =
    closing_shift(edge, Link { layer, shift: far.shift }, Link { layer, shift: near.shift }, width)
  claim is_square(added, edge, near, far, width)
    == (added.column == near.column
      and edge.column == far.column
      and added.column != edge.column
      and added.shift == closing)
}

proof fn fitting_edge_is_free(draft: Draft, layer: Size, added: Edge) {
  require added.column < draft.columns.size, added.shift < draft.width
  claim if draft.fits(layer, added) { draft.is_free(layer, added.column, added.shift) }

  if not draft.fits(layer, added) { return }
  prove every edge in draft.layers[layer].edges {
    every near in draft.columns[added.column] {
      every far in draft.columns[edge.column] {
        far.layer != near.layer or added.shift != closing_shift(edge, far, near, draft.width)
      }
    }
  } by {
    near_edge = Edge { column: added.column, shift: near.shift }
    far_edge = Edge { column: edge.column, shift: far.shift }
    closes_square(added, edge, near_edge, far_edge, near.layer, draft.width)
  }
}

spec fn comes_before(pair: Pair, first: Int, second: Int, shift: Int) -> Bool {
  pair.1 < second or (pair.1 == second and (pair.0 < first or (pair.0 == first and pair.2 < shift)))
}

spec fn Draft.are_paired(self, pairs: Set<Pair>) -> Bool {
  every pair: Pair {
    not (pairs.has(pair) and @is_unpaired(pair.0, pair.1, pair.2))
  }
}

spec fn Draft.has_pairs(self, pairs: Set<Pair>, firsts: [Link], seconds: [Link]) -> Bool {
  every first in firsts {
    every second in seconds {
      pairs.has((first.layer, second.layer, offset(first.shift, second.shift, @width)))
    }
  }
}

// A column whose only edge is the first of a free pair can be given the second.
pub proof fn second_of_pair_fits(before: Draft, after: Draft, column: Size, pair: Pair) {
  require pair.0 < pair.1 < before.layers.size, pair.2 < before.width
  require before.is_unpaired(pair.0, pair.1, pair.2), before.has_no_edges_in(column, column + 1)
  require after.width == before.width,
    adds_edge(before.layers, after.layers, pair.0, Edge { column, shift: 0 })
  claim after.fits(pair.1, Edge { column, shift: pair.2 })

  prove every lower in before.layers[pair.1].edges {
    every upper in before.layers[pair.0].edges {
      not is_square(
        Edge { column, shift: pair.2 },
        lower,
        Edge { column, shift: 0 },
        upper,
        before.width,
      )
    }
  }
}

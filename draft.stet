// A graph that's being built. It refuses any edge that would make two checks share two bits.

part proofs/draft

import ./graph { Edge, Lane, Layer, Width, are_apart, has_no_squares, is_square, lanes }

// An edge, as its column sees it.
pub data Link { layer: Size, shift: Lane }

pub type Draft {
  pub readonly width: Width,
  pub readonly layers: List<Layer> = [],
  pub readonly columns: List<List<Link>> = [],
}
  claim has_no_squares(@layers, @width)
  claim every at, layer in @layers {
    every edge in layer.edges {
      edge.column < @columns.size
        and @columns[edge.column].has(Link { layer: at, shift: edge.shift })
    }
  }
  claim every column, links in @columns {
    every link in links {
      link.layer < @layers.size
        and link.shift < @width
        and @layers[link.layer].edges.has(Edge { column, shift: link.shift })
    }
  }

pub fn Draft.new(width: Width) -> Draft { Draft { width } }

pub fn Draft.add_layer(edit self, parity: Size?) { @layers.push(Layer { edges: [], parity }) }

pub fn Draft.add_columns(edit self, count: Size) { @columns.grow_by(count, []) }

// Adds an edge with the first allowed shift, counting up from `wanted` and wrapping around. Returns
// false if no shift is allowed.
pub fn Draft.connect(edit self, layer: Size, column: Size, wanted: Lane) -> Bool {
  require column < @columns.size
  claim @has_shape_of(old self) and layer < @layers.size
  claim if not result { identical(self, old self) }
  claim if result {
    @layers[layer].edges.last() is some(added)
      and added.column == column
      and adds_edge(old @layers, @layers, layer, added)
  }

  // An edge is never refused or moved without cause.
  spec asked = Edge { column, shift: wanted % (old @width) }
  claim if (old self).fits(layer, asked) {
    result and adds_edge(old @layers, @layers, layer, asked)
  }

  proof fitting_edge_is_free(self, layer, asked)
  shift = @free_shift(layer, column, wanted) else return false
  proof stays_square_free(self, layer, Edge { column, shift })
  @layers[layer].edges.push(Edge { column, shift })
  @columns[column].push(Link { layer, shift })
  true
}

// Adds an edge that's known to fit.
pub fn Draft.join(edit self, layer: Size, column: Size, shift: Lane) {
  proved require column < @columns.size and @fits(layer, Edge { column, shift: shift % @width })
  claim @has_shape_of(old self)
  claim adds_edge(old @layers, @layers, layer, Edge { column, shift: shift % @width })
  claim never panics

  if not @connect(layer, column, shift) { never }
}

// Says that two drafts differ only in their edges.
pub spec fn Draft.has_shape_of(self, other: Draft) -> Bool {
  @width == other.width
    and @columns.size == other.columns.size
    and @layers.size == other.layers.size
    and every at, layer in @layers { layer.parity == other.layers[at].parity }
}

// Says that one layer has gained an edge to the column.
pub spec fn Draft.gains_edge(self, before: Draft, column: Size) -> Bool {
  @has_shape_of(before) and any at in 0..@layers.size {
    @layers[at].edges.last() is some(added)
      and added.column == column
      and adds_edge(before.layers, @layers, at, added)
  }
}

pub spec fn adds_edge(before: [Layer], after: [Layer], layer: Int, added: Edge) -> Bool {
  after.size == before.size and every at in 0..before.size {
    after[at].parity == before[at].parity
      and after[at].edges == if at == layer { before[at].edges + [added] } else { before[at].edges }
  }
}

// Says that a new edge would be the layer's first to its column, and would make no square.
pub spec fn Draft.fits(self, layer: Int, added: Edge) -> Bool {
  0 <= layer < @layers.size and every edge in @layers[layer].edges {
    edge.column != added.column and every other in @layers {
      every near in other.edges {
        every far in other.edges { not is_square(added, edge, near, far, @width) }
      }
    }
  }
}

// A shift is ruled out if a check of this layer can already reach the bit in three steps: to
// another of its bits, to another check on that bit, and from there to the column.
fn Draft.free_shift(self, layer: Size, column: Size, wanted: Lane) -> Lane? {
  require column < @columns.size
  claim if result is some(shift) { shift < @width and @is_free(layer, column, shift) }

  spec asked = wanted % @width
  spec is_free = @is_free(layer, column, asked)
  claim if is_free { result == asked }

  var is_taken = [false; 32]
  edges = @layers[layer].edges
  for done, edge in edges {
    invariant if is_free { not is_taken[asked] }
    invariant every earlier in edges[..done] {
      earlier.column != column and every shift in 0..@width {
        is_taken[shift] or @avoids(earlier, @columns[column], shift)
      }
    }

    if edge.column == column { return none }

    // `near` has to be the outer loop. A new column has no links, but the one it joins can have
    // millions.
    spec before = is_taken
    for nears, near in @columns[column] {
      invariant if is_free { not is_taken[asked] }
      invariant every shift in 0..@width {
        is_taken[shift] or (not before[shift] and @avoids(edge, @columns[column][..nears], shift))
      }

      for fars, far in @columns[edge.column] {
        invariant if is_free { not is_taken[asked] }
        invariant every other in @columns[edge.column][..fars] {
          other.layer != near.layer or is_taken[closing_shift(edge, other, near, @width)]
        }

        if near.layer == far.layer { is_taken[closing_shift(edge, far, near, @width)] = true }
      }
    }
  }

  for step in 0..@width {
    invariant step == 0 or not is_free

    shift = (wanted + step) % @width
    if not is_taken[shift] { return shift }
  }

  none
}

// Returns the shift that would make a square with these three edges.
fn closing_shift(edge: Edge, far: Link, near: Link, width: Width) -> Lane {
  (lanes + edge.shift - far.shift + near.shift) % width
}

spec fn Draft.is_free(self, layer: Size, column: Size, shift: Int) -> Bool {
  layer < @layers.size and column < @columns.size and every edge in @layers[layer].edges {
    edge.column != column and @avoids(edge, @columns[column], shift)
  }
}

// Says that `shift` closes no square through `edge` and one of the `nears`.
spec fn Draft.avoids(self, edge: Edge, nears: [Link], shift: Int) -> Bool {
  every near in nears {
    every far in @columns[edge.column] {
      far.layer != near.layer or shift != closing_shift(edge, far, near, @width)
    }
  }
}

// Returns each way that a new column could join two layers: the first with no shift, the second,
// and the second's shift.
pub fn Draft.free_pairs(self) -> List<(Size, Size, Lane)> {
  var taken = Set<(Size, Size, Int)>()
  for links in @columns {
    for first in links {
      for second in links {
        taken.add((first.layer, second.layer, (second.shift - first.shift) & (@width - 1)))
      }
    }
  }

  var pairs = List<(Size, Size, Lane)>()
  for second in 0..@layers.size {
    for first in 0..second {
      for shift in 0..@width {
        if not taken.has((first, second, shift)) { pairs.push((first, second, shift)) }
      }
    }
  }

  pairs
}

// A graph that's being built. It refuses any edge that would make two checks share two bits.

part proofs/draft

import ./graph { Edge, Lane, Layer, Width, are_apart, has_no_squares, is_square, lanes }

// An edge, as its column sees it.
pub data Link { layer: Size, shift: Lane }

// A way for a column to join two layers: the first with no shift, the second, and its shift.
pub type Pair = (Size, Size, Lane)

pub type Draft {
  pub readonly width: Width,
  pub readonly layers: List<Layer> = [],
  pub readonly columns: List<List<Link>> = [],
}
  claim has_no_squares(@layers, @width)
  claim every at, layer in @layers {
    every edge in layer.edges {
      edge.column < @columns.size
        and @columns[edge.column].has(Link { layer: at, shift: edge.shift })
    }
  }
  claim every column, links in @columns {
    every link in links {
      link.layer < @layers.size
        and link.shift < @width
        and @layers[link.layer].edges.has(Edge { column, shift: link.shift })
    }
  }

pub fn Draft.new(width: Width) -> Draft { Draft { width } }

pub fn Draft.add_layer(edit self, parity: Size?) { @layers.push(Layer { edges: [], parity }) }

pub fn Draft.add_columns(edit self, count: Size) { @columns.grow_by(count, []) }

// Adds an edge with the first allowed shift, counting up from `wanted` and wrapping around. Returns
// false if no shift is allowed.
pub fn Draft.connect(edit self, layer: Size, column: Size, wanted: Lane) -> Bool {
  require column < @columns.size
  claim @has_shape_of(old self) and layer < @layers.size
  claim if not result { identical(self, old self) }
  claim if result {
    @layers[layer].edges.last() is some(added)
      and added.column == column
      and adds_edge(old @layers, @layers, layer, added)
  }

  claim if result { @gains_edge(old self, column) }

  // An edge is never refused or moved without cause.
  spec asked = Edge { column, shift: wanted % (old @width) }
  claim if (old self).fits(layer, asked) {
    result and adds_edge(old @layers, @layers, layer, asked)
  }

  proof fitting_edge_is_free(self, layer, asked)
  shift = @free_shift(layer, column, wanted) else return false
  @add_edge(layer, Edge { column, shift })
  true
}

// Adds an edge that's known to fit.
pub fn Draft.join(edit self, layer: Size, column: Size, shift: Lane) {
  proved require column < @columns.size and @fits(layer, Edge { column, shift: shift % @width })
  claim @has_shape_of(old self)
  claim adds_edge(old @layers, @layers, layer, Edge { column, shift: shift % @width })
  claim never panics

  // With scarce parity, there are millions of these, and a layer has thousands of edges.
  claim Draft.free_shift never called

  // The search in `free_shift` would only confirm this shift.
  added = Edge { column, shift: shift % @width }
  proof fitting_edge_is_free(self, layer, added)  // So `add_edge` can take it unchecked.
  @add_edge(layer, added)
}

inline fn Draft.add_edge(edit self, layer: Size, added: Edge) {
  proved require added.shift < @width and @is_free(layer, added.column, added.shift)
  claim @has_shape_of(old self) and adds_edge(old @layers, @layers, layer, added)

  proof stays_square_free(self, layer, added)
  @layers[layer].edges.push(added)
  @columns[added.column].push(Link { layer, shift: added.shift })
}

pub spec fn Draft.has_no_edges_in(self, from: Int, to: Int) -> Bool {
  every layer in @layers {
    every edge in layer.edges { not from <= edge.column < to }
  }
}

// Says that two drafts differ only in their edges.
pub spec fn Draft.has_shape_of(self, other: Draft) -> Bool {
  @width == other.width
    and @columns.size == other.columns.size
    and @layers.size == other.layers.size
    and every at, layer in @layers { layer.parity == other.layers[at].parity }
}

// Says that one layer has gained an edge to the column.
pub spec fn Draft.gains_edge(self, before: Draft, column: Size) -> Bool {
  @has_shape_of(before) and any at in 0..@layers.size {
    @layers[at].edges.last() is some(added)
      and added.column == column
      and adds_edge(before.layers, @layers, at, added)
  }
}

pub spec fn adds_edge(before: [Layer], after: [Layer], layer: Int, added: Edge) -> Bool {
  after.size == before.size and every at in 0..before.size {
    after[at].parity == before[at].parity
      and after[at].edges == if at == layer { before[at].edges + [added] } else { before[at].edges }
  }
}

// Says that a new edge would be the layer's first to its column, and would make no square.
pub spec fn Draft.fits(self, layer: Int, added: Edge) -> Bool {
  0 <= layer < @layers.size and every edge in @layers[layer].edges {
    edge.column != added.column and every other in @layers {
      every near in other.edges {
        every far in other.edges { not is_square(added, edge, near, far, @width) }
      }
    }
  }
}

// A shift is ruled out if a check of this layer can already reach the bit in three steps: to
// another of its bits, to another check on that bit, and from there to the column.
fn Draft.free_shift(self, layer: Size, column: Size, wanted: Lane) -> Lane? {
  require column < @columns.size
  claim if result is some(shift) { shift < @width and @is_free(layer, column, shift) }

  spec asked = wanted % @width
  spec is_free = @is_free(layer, column, asked)
  claim if is_free { result == asked }

  var is_taken = [false; 32]
  edges = @layers[layer].edges
  for done, edge in edges {
    invariant if is_free { not is_taken[asked] }
    invariant every earlier in edges[..done] {
      earlier.column != column and every shift in 0..@width {
        is_taken[shift] or @avoids(earlier, @columns[column], shift)
      }
    }

    if edge.column == column { return none }

    // `near` has to be the outer loop. A new column has no links, but the one it joins can have
    // millions.
    spec before = is_taken
    for nears, near in @columns[column] {
      invariant if is_free { not is_taken[asked] }
      invariant every shift in 0..@width {
        is_taken[shift] or (not before[shift] and @avoids(edge, @columns[column][..nears], shift))
      }

      for fars, far in @columns[edge.column] {
        invariant if is_free { not is_taken[asked] }
        invariant every other in @columns[edge.column][..fars] {
          other.layer != near.layer or is_taken[closing_shift(edge, other, near, @width)]
        }

        if near.layer == far.layer { is_taken[closing_shift(edge, far, near, @width)] = true }
      }
    }
  }

  for step in 0..@width {
    invariant step == 0 or not is_free

    shift = (wanted + step) % @width
    if not is_taken[shift] { return shift }
  }

  none
}

// Returns the shift that would make a square with these three edges.
fn closing_shift(edge: Edge, far: Link, near: Link, width: Width) -> Lane {
  (lanes + edge.shift - far.shift + near.shift) % width
}

spec fn Draft.is_free(self, layer: Size, column: Size, shift: Int) -> Bool {
  layer < @layers.size and column < @columns.size and every edge in @layers[layer].edges {
    edge.column != column and @avoids(edge, @columns[column], shift)
  }
}

// Says that `shift` closes no square through `edge` and one of the `nears`.
spec fn Draft.avoids(self, edge: Edge, nears: [Link], shift: Int) -> Bool {
  every near in nears {
    every far in @columns[edge.column] {
      far.layer != near.layer or shift != closing_shift(edge, far, near, @width)
    }
  }
}

// Returns each way that a new column could join two layers.
pub fn Draft.free_pairs(self) -> List<Pair> {
  claim @are_free(result) and result.size >= @unpaired_count(@layers.size)

  taken = @taken_pairs()
  var pairs = List<Pair>()
  for second in 0..@layers.size {
    for first in 0..second {
      invariant @are_free(pairs)
        and pairs.size >= @unpaired_count(second) + @unpaired_with(second, first)

      spec found = pairs.size
      for shift in 0..@width {
        invariant @are_free(pairs)
          and pairs.size >= found + Int(shift > 0 and @is_unpaired(first, second, 0))
        invariant every pair in pairs { comes_before(pair, first, second, shift) }

        if not taken.has((first, second, shift)) { pairs.push((first, second, shift)) }
      }
    }
  }

  pairs
}

// Returns each way that some column already joins two layers.
fn Draft.taken_pairs(self) -> Set<Pair> {
  claim every pair: Pair { result.has(pair) != @is_unpaired(pair.0, pair.1, pair.2) }

  var taken = Set<Pair>()
  for column, links in @columns {
    for firsts, first in links {
      invariant every earlier in 0..column {
        @has_pairs(taken, @columns[earlier], @columns[earlier])
      }

      for seconds, second in links {
        invariant @are_paired(taken) and @has_pairs(taken, links[..firsts], links)

        invariant @has_pairs(taken, [first], links[..seconds])

        taken.add((first.layer, second.layer, offset(first.shift, second.shift, @width)))
      }
    }
  }

  taken
}

fn offset(from: Lane, to: Lane, width: Width) -> Lane { (lanes + to - from) % width }

// Says that no column joins two layers at this shift.
pub spec fn Draft.is_unpaired(self, first: Int, second: Int, shift: Int) -> Bool {
  if not (0 <= first < @layers.size and 0 <= second < @layers.size) { return true }
  every upper in @layers[first].edges {
    every lower in @layers[second].edges {
      upper.column != lower.column or offset(upper.shift, lower.shift, @width) != shift
    }
  }
}

// Says that the pairs are all different, and that no column has any of them.
pub spec fn Draft.are_free(self, pairs: [Pair]) -> Bool {
  every at, pair in pairs {
    pair.0 < pair.1 < @layers.size
      and pair.2 < @width
      and @is_unpaired(pair.0, pair.1, pair.2)
      and every earlier in 0..at { pairs[earlier] != pair }
  }
}

// Counts the pairs of the first `count` layers that are free at a shift of 0.
pub spec fn Draft.unpaired_count(self, count: Int) -> Int {
  if count <= 0 {
    0
  } else {
    @unpaired_count(count - 1) + @unpaired_with(count - 1, count - 1)
  }
}

// Counts those that pair one layer with one of the first `count`.
pub spec fn Draft.unpaired_with(self, second: Int, count: Int) -> Int {
  if count <= 0 { return 0 }
  @unpaired_with(second, count - 1) + Int(@is_unpaired(count - 1, second, 0))
}

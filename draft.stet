// A graph that's being built. It refuses any edge that would make two checks share two bits.

import ./graph { Edge, Lane, Layer, Width }

// An edge, as its column sees it.
pub data Link { layer: Size, shift: Lane }

pub type Draft {
  pub readonly width: Width,
  pub readonly layers: List<Layer> = [],
  pub readonly columns: List<List<Link>> = [],
}

pub fn Draft.new(width: Width) -> Draft { Draft { width } }

pub fn Draft.add_layer(edit self, parity: Size?) { @layers.push(Layer { edges: [], parity }) }

pub fn Draft.add_columns(edit self, count: Size) { @columns.grow_by(count, []) }

// Adds an edge with the first allowed shift, counting up from `wanted` and wrapping around. Returns
// false if no shift is allowed.
pub fn Draft.connect(edit self, layer: Size, column: Size, wanted: Lane) -> Bool {
  shift = @free_shift(layer, column, wanted) else return false
  @layers[layer].edges.push(Edge { column, shift })
  @columns[column].push(Link { layer, shift })
  true
}

// A shift is ruled out if a check of this layer can already reach the bit in three steps: to
// another of its bits, to another check on that bit, and from there to the column.
fn Draft.free_shift(self, layer: Size, column: Size, wanted: Lane) -> Lane? {
  var is_taken = [false; 32]
  for edge in @layers[layer].edges {
    if edge.column == column { return none }

    // `near` has to be the outer loop. A new column has no links, but the one it joins can have
    // millions.
    for near in @columns[column] {
      for far in @columns[edge.column] {
        if near.layer == far.layer {
          is_taken[(edge.shift - far.shift + near.shift) & (@width - 1)] = true
        }
      }
    }
  }

  for step in 0..@width {
    shift = (wanted + step) % @width
    if not is_taken[shift] { return shift }
  }

  none
}

// Returns each way that a new column could join two layers: the first with no shift, the second,
// and the second's shift.
pub fn Draft.free_pairs(self) -> List<(Size, Size, Lane)> {
  var taken = Set<(Size, Size, Int)>()
  for links in @columns {
    for first in links {
      for second in links {
        taken.add((first.layer, second.layer, (second.shift - first.shift) & (@width - 1)))
      }
    }
  }

  var pairs = List<(Size, Size, Lane)>()
  for second in 0..@layers.size {
    for first in 0..second {
      for shift in 0..@width {
        if not taken.has((first, second, shift)) { pairs.push((first, second, shift)) }
      }
    }
  }

  pairs
}

// Says which bits each check covers.
//
// The code is quasi-cyclic. Its bits come in columns and its checks in layers, `width` of each to a
// group, and a place in a group is a lane. An edge joins a layer to a column: the check in lane t
// covers the bit in lane t + shift, wrapping around. So the checks of a layer have no bit in
// common, and one vector instruction can work on all of them.
//
// A block is the payload and then the parity. If the payload doesn't fill its columns, the first
// column begins with padding, which is always 0 and is never sent. The last layer and its column
// may be cut short.

part proofs/graph

// A vector always has this many lanes. A narrower group is repeated to fill it.
pub const lanes = 32

pub type Lane = Int where 0 <= it < lanes
pub type Width = Int where it is 1 | 2 | 4 | 8 | 16 | 32

pub data Edge { column: Size, shift: Lane }

// `parity` is the column that the encoder works out from this layer's other edges. Its edge has no
// shift. The core's last layer has none, as it follows from the layers before it.
pub data Layer { edges: List<Edge>, parity: Size? = none }

// The first `core_layers` layers make a code by themselves. Each later layer extends it, with a
// column of parity that no other layer covers.
pub data Graph {
  width: Width,
  payload_bits: Size,
  check_count: Size,
  core_layers: Size,
  layers: List<Layer>,
} where check_count <= layers.size * width

pub fn Graph.block_bits(self) -> Int { @payload_bits + @check_count }
pub fn Graph.payload_columns(self) -> Int { @payload_bits.ceil_div(@width) }
pub fn Graph.column_count(self) -> Int { @payload_columns() + @layers.size }
pub fn Graph.padding(self) -> Int { @payload_columns() * @width - @payload_bits }

// Returns where a column's lane is in the block. That's outside the block for padding, and for
// what's cut from the last column.
pub fn Graph.position(self, column: Size, lane: Lane) -> Int {
  claim result == @place(column, lane)

  column * @width - @padding() + lane % @width
}

// Returns the positions of the bits that a check covers.
pub fn Graph.bits_in(self, check: Size) -> List<Int> {
  require check < @check_count
  claim result == @covered(check)

  lane = check % @width
  @layers[check / @width].edges
    .map(edge => @position(edge.column, (lane + edge.shift) % lanes))
    .filter(position => 0 <= position < @block_bits())
}

// The same as `position` and `bits_in`, for claims to use.

pub spec fn Graph.place(self, column: Int, lane: Int) -> Int {
  column * @width - @padding() + lane % @width
}

pub spec fn Graph.covered(self, check: Int) -> [Int] {
  claim every bit in result { 0 <= bit < @block_bits() }

  if not 0 <= check < @check_count { return [] }
  @covered_by(@layers[check / @width].edges, check % @width)
}

pub spec fn Graph.covered_by(self, edges: [Edge], lane: Int) -> [Int] {
  edges
    .map(edge => @place(edge.column, (lane + edge.shift) % lanes))
    .filter(position => 0 <= position < @block_bits())
}

// A check holds for some scores if none of its bits is unknown, and an even number of them are 1.
pub spec fn Graph.holds(self, check: Int, scores: [i8]) -> Bool {
  scores.size == @block_bits()
    and @covered(check).count(bit => scores.get(bit) is some(score) and score == 0) == 0
    and @covered(check).count(bit => scores.get(bit) is some(score) and score < 0) % 2 == 0
}

// A block is valid if every check covers an even number of its 1s.
pub spec fn Graph.is_valid(self, block: [Bool]) -> Bool {
  block.size == @block_bits() and every check in 0..@check_count {
    @covered(check).count(bit => block.get(bit) else false) % 2 == 0
  }
}

// The core is the start of a block: the payload, and the parity of the core's layers.
pub spec fn Graph.core_bits(self) -> Int { @payload_bits + @core_layers * @width }

pub spec fn Graph.core_is_heard(self, totals: [Int]) -> Bool {
  every at, total in totals { at >= @core_bits() or total != 0 }
}

// Says that no two checks share two bits, in terms of the edges. A layer can meet a column only
// once, and two layers that meet in two columns have to pair up their lanes differently in each.
pub spec fn has_no_squares(layers: [Layer], width: Width) -> Bool {
  (every layer in layers { has_no_repeats(layer.edges) }) and every a, upper in layers {
    every b, lower in layers { a == b or are_apart(upper.edges, lower.edges, width) }
  }
}

pub spec fn has_no_repeats(edges: [Edge]) -> Bool {
  every a, one in edges {
    every b, other in edges { a == b or one.column != other.column }
  }
}

pub spec fn are_apart(upper: [Edge], lower: [Edge], width: Width) -> Bool {
  every upper_left in upper {
    every upper_right in upper {
      every lower_left in lower {
        every lower_right in lower {
          not is_square(upper_left, upper_right, lower_left, lower_right, width)
        }
      }
    }
  }
}

pub spec fn is_square(
  upper_left: Edge,
  upper_right: Edge,
  lower_left: Edge,
  lower_right: Edge,
  width: Width,
) -> Bool {
  upper_left.column == lower_left.column
    and upper_right.column == lower_right.column
    and upper_left.column != upper_right.column
    and (upper_left.shift + lower_right.shift) % width
      == (upper_right.shift + lower_left.shift) % width
}

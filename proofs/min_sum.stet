// Terms for the decoder's state, and for what an update does to it, a lane at a time.

part of min_sum

type Strengths = [u16; lanes]

spec fn Beliefs.is_whole(self) -> Bool {
  @turns.size == @columns.size
    and (every turn in @turns { turn < 32 })
    and every column in @columns {
      every lane in 0..32 { column.row[32 + lane] == column.row[lane] }
    }
}

// Returns the belief in a bit, however its column is turned.
spec fn Beliefs.at(self, column: Int, lane: Int) -> Int {
  opaque

  claim -32768 <= result <= 32767

  if not (0 <= column < min(@columns.size, @turns.size)) { return 0 }
  @columns[column].row[(lane - Int(@turns[column])).floor_mod(32)]
}

// Returns the belief in the bit that the check in `lane` reaches by an edge.
spec fn Beliefs.reached(self, edge: Edge, lane: Int) -> Int {
  @at(edge.column, (lane + edge.shift) % 32)
}

spec fn saturated(number: Int) -> Int { max(-32768, min(number, 32767)) }

spec fn discounted(strength: Int, discount: u16) -> Int {
  min(strength - min(strength / 4, Int(discount)), Int(strongest_message))
}

// Returns what a bit believes apart from one check's message.
spec fn apart(beliefs: Beliefs, edge: Edge, message: Row, lane: Lane) -> Int {
  beliefs.reached(edge, lane) - Int(message[lane])
}

// Returns what each of its bits tells the check in one lane.
spec fn all_told(beliefs: Beliefs, edges: [Edge], messages: [Row], lane: Lane) -> [Int] {
  opaque

  require messages.size == edges.size
  claim result.size == edges.size and every at, edge in edges {
    result[at] == saturated(apart(beliefs, edge, messages[at], lane))
  }

  if edges.size == 0 { return [] }
  last = edges.size - 1
  all_told(beliefs, edges[..last], messages[..last], lane)
    + [saturated(apart(beliefs, edges[last], messages[last], lane))]
}

spec fn told_by_lane(beliefs: Beliefs, edges: [Edge], messages: [Row]) -> [List<Int>] {
  opaque

  require messages.size == edges.size
  claim result.size == 32 and every lane in 0..32 {
    result[lane].size == edges.size and every at, edge in edges {
      result[lane][at] == saturated(apart(beliefs, edge, messages[at], lane))
    }
  }

  range_list(0, 32).map(lane => all_told(beliefs, edges, messages, lane.floor_mod(32)))
}

// Returns the least magnitude of the first `count` values, leaving out the one at `skipped`.
spec fn weakest_of(told: [Int], count: Int, skipped: Int) -> Int {
  require count <= told.size
  claim 0 <= result <= 65535
  claim every at in 0..count { at == skipped or result <= magnitude(told[at]) }
  claim result == 65535 or any at in 0..count { at != skipped and result == magnitude(told[at]) }

  if count <= 0 { return 65535 }
  earlier = weakest_of(told, count - 1, skipped)
  if count - 1 == skipped { earlier } else { min(earlier, magnitude(told[count - 1])) }
}

// Three numbers are enough to reply to each of the first `count` bits.
spec fn is_summary(told: [Int], count: Int, signs: i16, weakest: u16, next_weakest: u16) -> Bool {
  opaque

  0 <= count <= told.size
    and (signs < 0) == (told[..count].count(each => each < 0) % 2 == 1)
    and weakest <= next_weakest
    and every at in 0..told.size {
      weakest_of(told, count, at)
        == if at < count and magnitude(told[at]) == weakest { next_weakest } else { weakest }
    }
}

proof fn summary_grows(
  told: [Int],
  count: Size,
  signs: i16,
  weakest: u16,
  next_weakest: u16,
  next: i16,
) {
  require count < told.size,
    told[count] == next,
    is_summary(told, count, signs, weakest, next_weakest)
  claim is_summary(
    told,
    count + 1,
    signs ^ next,
    min(weakest, next.abs()),
    min(next_weakest, max(weakest, next.abs())),
  )

  prove (signs ^ next < 0) == ((signs < 0) != (next < 0))
}

spec fn are_summaries(
  told_to: [List<Int>],
  count: Int,
  signs: Row,
  weakest: Strengths,
  next_weakest: Strengths,
) -> Bool {
  told_to.size == 32 and every lane in 0..32 {
    is_summary(told_to[lane], count, signs[lane], weakest[lane], next_weakest[lane])
  }
}

proof fn summaries_grow(
  told_to: [List<Int>],
  count: Size,
  signs: Row,
  weakest: Strengths,
  next_weakest: Strengths,
  next: Row,
) {
  require are_summaries(told_to, count, signs, weakest, next_weakest)
  require every lane in 0..32 {
    count < told_to[lane].size and told_to[lane][count] == next[lane]
  }

  claim every lane in 0..32 {
    strength = next[lane].abs()
    is_summary(
      told_to[lane],
      count + 1,
      signs[lane] ^ next[lane],
      min(weakest[lane], strength),
      min(next_weakest[lane], max(weakest[lane], strength)),
    )
  } by {
    summary_grows(told_to[lane], count, signs[lane], weakest[lane], next_weakest[lane], next[lane])
  }
}

// Says that the messages in `from..to` have been replaced by what their bits told the checks.
spec fn holds_told(messages: [Row], told_to: [List<Int>], from: Size, to: Int) -> Bool {
  told_to.size == 32 and to <= messages.size and every at in from..to {
    every lane in 0..32 {
      at < told_to[lane].size and messages[at][lane] == told_to[lane][at]
    }
  }
}

// The min-sum rule: a reply has the sign that the other bits imply, and the weakest one's strength.
spec fn is_reply(told: [Int], at: Size, discount: u16, reply: Int) -> Bool {
  opaque

  if at >= told.size { return false }
  strength = discounted(weakest_of(told, told.size, at), discount)
  is_odd = (told.count(each => each < 0) % 2 == 1) != (told[at] < 0)
  reply == if is_odd { -strength } else { strength }
}

proof fn summary_gives_reply(
  told: [Int],
  at: Size,
  discount: u16,
  signs: i16,
  weakest: u16,
  next_weakest: u16,
  own: i16,
) {
  require at < told.size, told[at] == own, is_summary(told, told.size, signs, weakest, next_weakest)

  spec strength = discounted(if own.abs() == weakest { next_weakest } else { weakest }, discount)
  claim is_reply(told, at, discount, if signs ^ own < 0 { -strength } else { strength })

  prove (signs ^ own < 0) == ((signs < 0) != (own < 0))
}

// Says that the bits on one edge have had their replies, and added them to their beliefs.
spec fn is_answered(
  told_to: [List<Int>],
  at: Size,
  discount: u16,
  reply: Row,
  beliefs: Beliefs,
  edge: Edge,
) -> Bool {
  told_to.size == 32 and every lane in 0..32 {
    at < told_to[lane].size
      and is_reply(told_to[lane], at, discount, reply[lane])
      and beliefs.reached(edge, lane) == saturated(told_to[lane][at] + Int(reply[lane]))
  }
}

spec fn Beliefs.differ_only_in(self, other: Beliefs, edges: [Edge]) -> Bool {
  @columns.size == other.columns.size and every column in 0..@columns.size {
    (any edge in edges { edge.column == column })
      or every lane in 0..32 { @at(column, lane) == other.at(column, lane) }
  }
}

// Says that a layer has replaced each of its messages by the min-sum rule.
spec fn is_update(
  edges: [Edge],
  discount: u16,
  before: Beliefs,
  messages: [Row],
  after: Beliefs,
  replies: [Row],
) -> Bool {
  after.differ_only_in(before, edges)
    and messages.size == edges.size
    and replies.size == edges.size
    and every at, edge in edges {
      is_answered(told_by_lane(before, edges, messages), at, discount, replies[at], after, edge)
    }
}

spec fn Beliefs.has_columns_of(self, edges: [Edge]) -> Bool {
  every edge in edges { edge.column < @columns.size }
}

// Returns where the messages start for the active layer that has `done` before it.
spec fn first_message(layers: [Layer], active: [Int], done: Int) -> Int {
  claim result >= 0

  if not 0 < done <= active.size { return 0 }
  first_message(layers, active, done - 1) + active_edges(layers, active, done - 1).size
}

spec fn active_edges(layers: [Layer], active: [Int], done: Int) -> [Edge] {
  if 0 <= done < active.size and 0 <= active[done] < layers.size {
    layers[active[done]].edges
  } else {
    []
  }
}

proof fn messages_are_in_order(layers: [Layer], active: [Int], earlier: Int, later: Int) {
  require 0 <= earlier <= later <= active.size
  claim first_message(layers, active, earlier) <= first_message(layers, active, later)

  if earlier < later { messages_are_in_order(layers, active, earlier, later - 1) }
}

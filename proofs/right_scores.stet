// Shows that if no score is wrong, then no belief ever is.
//
// Numbers are measured toward the bit that was sent, so a wrong one is negative. A message is never
// more than its check could say from the beliefs as they are now. So replacing it can only add to a
// belief, even a saturated one, and that in turn keeps the other layers' messages within bounds.

part of min_sum

spec fn toward(sent: Sent, column: Int, lane: Int, number: Int) -> Int {
  if sent.is_one(column, lane) { -number } else { number }
}

spec fn support(sent: Sent, beliefs: Beliefs, column: Int, lane: Int) -> Int {
  toward(sent, column, lane, beliefs.at(column, lane))
}

spec fn Beliefs.are_right(self, sent: Sent) -> Bool {
  every column in 0..@columns.size {
    every lane in 0..32 { support(sent, self, column, lane) >= 0 }
  }
}

spec fn Beliefs.have_grown(self, before: Beliefs, sent: Sent) -> Bool {
  @columns.size == before.columns.size and every column in 0..@columns.size {
    every lane in 0..32 {
      support(sent, self, column, lane) >= support(sent, before, column, lane)
    }
  }
}

// Measures a number toward the bit that a check reaches by an edge.
spec fn along(sent: Sent, edge: Edge, lane: Int, number: Int) -> Int {
  toward(sent, edge.column, (lane + edge.shift) % 32, number)
}

spec fn is_justified(
  sent: Sent,
  edges: [Edge],
  discount: u16,
  beliefs: Beliefs,
  messages: [Row],
  lane: Lane,
) -> Bool {
  messages.size == edges.size and every at, edge in edges {
    0 <= along(sent, edge, lane, messages[at][lane]) <= strongest_message
      and along(sent, edge, lane, apart(beliefs, edge, messages[at], lane)) >= 0
      and every other, source in edges {
        other == at
          or along(sent, edge, lane, messages[at][lane]) <= discounted(
            along(sent, source, lane, apart(beliefs, source, messages[other], lane)),
            discount,
          )
      }
  }
}

spec fn are_justified(
  sent: Sent,
  edges: [Edge],
  discount: u16,
  beliefs: Beliefs,
  messages: [Row],
) -> Bool {
  opaque
  every lane in 0..32 { is_justified(sent, edges, discount, beliefs, messages, lane) }
}

spec fn messages_of(layers: [Layer], active: [Int], messages: [Row], done: Int) -> [Row] {
  first = first_message(layers, active, done)
  end = first + active_edges(layers, active, done).size
  if end <= messages.size { messages[first..end] } else { [] }
}

// This is what each round keeps true.
spec fn is_sound(
  sent: Sent,
  layers: [Layer],
  active: [Int],
  discount: u16,
  beliefs: Beliefs,
  messages: [Row],
) -> Bool {
  opaque
  beliefs.are_right(sent) and every done in 0..active.size {
    sent.is_even(active_edges(layers, active, done))
      and are_justified(
        sent,
        active_edges(layers, active, done),
        discount,
        beliefs,
        messages_of(layers, active, messages, done),
      )
  }
}

proof fn discount_keeps_order(weaker: Int, stronger: Int, discount: u16) {
  about discounted(weaker, discount), discounted(stronger, discount)
  claim if 0 <= weaker <= stronger {
    0 <= discounted(weaker, discount) <= discounted(stronger, discount)
  }
}

// A reply has the right sign, and is at least as strong as the message that it replaces.
proof fn reply_is_right(
  sent: Sent,
  edges: [Edge],
  discount: u16,
  beliefs: Beliefs,
  messages: [Row],
  lane: Lane,
  at: Size,
  reply: Int,
) {
  require at < edges.size,
    sent.is_even(edges),
    is_justified(sent, edges, discount, beliefs, messages, lane)

  spec told = told_by_lane(beliefs, edges, messages)[lane]
  spec strength = along(sent, edges[at], lane, reply)

  require is_reply(told, at, discount, reply)

  claim along(sent, edges[at], lane, messages[at][lane]) <= strength <= strongest_message
  claim every other, source in edges {
    other == at
      or strength <= discounted(
        along(sent, source, lane, apart(beliefs, source, messages[other], lane)),
        discount,
      )
  }

  prove every other, source in edges {
    told[other] == apart(beliefs, source, messages[other], lane)
      and magnitude(told[other]) == along(sent, source, lane, told[other])
  }

  if reply == 0 { return }
  signs_agree(sent, edges, told, lane, at)
  prove strength == magnitude(reply)
}

proof fn signs_agree(sent: Sent, edges: [Edge], told: [Int], lane: Lane, at: Size) {
  require told.size == edges.size
  require every other, source in edges {
    other == at or (told[other] < 0) == sent.is_one(source.column, (lane + source.shift) % 32)
  }

  spec own = if at < edges.size {
    Int(told[at] < 0) - Int(sent.is_one(edges[at].column, (lane + edges[at].shift) % 32))
  } else {
    0
  }

  claim told.count(each => each < 0) == sent.ones_in(edges, lane) + own

  if edges.size == 0 { return }
  last = edges.size - 1
  signs_agree(sent, edges[..last], told[..last], lane, at)
}

proof fn layer_stays_justified(
  sent: Sent,
  edges: [Edge],
  discount: u16,
  before: Beliefs,
  messages: [Row],
  after: Beliefs,
  replies: [Row],
) {
  require sent.is_even(edges), are_justified(sent, edges, discount, before, messages)
  require is_update(edges, discount, before, messages, after, replies)
  claim are_justified(sent, edges, discount, after, replies) and after.have_grown(before, sent)

  prove every lane in 0..32 {
    is_justified(sent, edges, discount, after, replies, lane) and every edge in edges {
      along(sent, edge, lane, after.reached(edge, lane) - before.reached(edge, lane)) >= 0
    }
  } by {
    lane_stays_justified(sent, edges, discount, before, messages, after, replies, lane)
  }

  prove every edge in edges {
    every lane in 0..32 {
      support(sent, after, edge.column, lane) >= support(sent, before, edge.column, lane)
    }
  } by {
    from = (lane + 32 - edge.shift) % 32
    prove along(sent, edge, from, after.reached(edge, from) - before.reached(edge, from)) >= 0
  }
}

proof fn lane_stays_justified(
  sent: Sent,
  edges: [Edge],
  discount: u16,
  before: Beliefs,
  messages: [Row],
  after: Beliefs,
  replies: [Row],
  lane: Lane,
) {
  require sent.is_even(edges), is_justified(sent, edges, discount, before, messages, lane)
  require is_update(edges, discount, before, messages, after, replies)
  claim is_justified(sent, edges, discount, after, replies, lane)
  claim every edge in edges {
    along(sent, edge, lane, after.reached(edge, lane) - before.reached(edge, lane)) >= 0
  }

  prove every at, edge in edges {
    along(sent, edge, lane, messages[at][lane])
        <= along(sent, edge, lane, replies[at][lane])
        <= strongest_message
      and every other, source in edges {
        other == at
          or along(sent, edge, lane, replies[at][lane]) <= discounted(
            along(sent, source, lane, apart(before, source, messages[other], lane)),
            discount,
          )
      }
  } by {
    reply_is_right(sent, edges, discount, before, messages, lane, at, replies[at][lane])
  }

  // What's left of a saturated belief is still enough for the strongest message.
  prove every at, edge in edges {
    apart(after, edge, replies[at], lane) == apart(before, edge, messages[at], lane)
      or along(sent, edge, lane, apart(after, edge, replies[at], lane)) >= 2 * strongest_message
  }
}

proof fn growth_keeps_justified(
  sent: Sent,
  edges: [Edge],
  discount: u16,
  before: Beliefs,
  after: Beliefs,
  messages: [Row],
) {
  require before.has_columns_of(edges), after.have_grown(before, sent)
  require are_justified(sent, edges, discount, before, messages)
  claim are_justified(sent, edges, discount, after, messages)
}

// Says that one active layer has been updated, and that the others' messages are as they were.
spec fn is_step(
  layers: [Layer],
  active: [Int],
  discount: u16,
  done: Size,
  before: Beliefs,
  messages: [Row],
  after: Beliefs,
  replies: [Row],
) -> Bool {
  edges = active_edges(layers, active, done)
  first = first_message(layers, active, done)
  end = first + edges.size
  done < active.size
    and (every layer in layers { before.has_columns_of(layer.edges) })
    and end <= messages.size
    and replies.size == messages.size
    and (every at, reply in replies { first <= at < end or reply == messages[at] })
    and is_update(edges, discount, before, messages[first..end], after, replies[first..end])
}

proof fn stays_sound(
  layers: [Layer],
  active: [Int],
  discount: u16,
  done: Size,
  before: Beliefs,
  messages: [Row],
  after: Beliefs,
  replies: [Row],
) {
  require is_step(layers, active, discount, done, before, messages, after, replies)
  claim every sent: Sent {
    if is_sound(sent, layers, active, discount, before, messages) {
      is_sound(sent, layers, active, discount, after, replies)
    }
  } by {
    old_rows = messages_of(layers, active, messages, done)
    new_rows = messages_of(layers, active, replies, done)
    layer_stays_justified(
      sent,
      active_edges(layers, active, done),
      discount,
      before,
      old_rows,
      after,
      new_rows,
    )
    prove every other in 0..active.size {
      are_justified(
        sent,
        active_edges(layers, active, other),
        discount,
        after,
        messages_of(layers, active, replies, other),
      )
    } by {
      if other != done {
        rows = messages_of(layers, active, messages, other)
        messages_are_in_order(layers, active, min(other, done) + 1, max(other, done))
        growth_keeps_justified(
          sent,
          active_edges(layers, active, other),
          discount,
          before,
          after,
          rows,
        )
      }
    }
  }
}

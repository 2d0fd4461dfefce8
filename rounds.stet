// Runs a round of the layered min-sum rule. Each check tells each of its bits what the others
// imply, as surely as the least sure of them, and the next layer hears of it at once.

part of min_sum

// A message has to overrule a whole run of wrong bits along the chain of parity, so it can be eight
// times the strongest scaled total. A belief can hold eight of those before it saturates.
const strongest_message: u16 = 4095

// About this many layers' columns fit in a processor's own cache.
const layers_in_cache = 512

// There's a row of messages for each edge of the active layers. This is only `pub` so that
// `Receiver.decode`'s claim can name its sum as a possible overflow.
pub fn message_count(layers: [Layer], active: [Int]) -> Size {
  proved require every at in active { 0 <= at < layers.size }
  claim result == first_message(layers, active, active.size)

  var count: Size = 0
  for at in active { count += layers[at].edges.size }

  count
}

// `messages` has a row for each edge of the active layers, with what its checks last told its bits.
// This is only `pub` so that `Receiver.decode`'s claims can count its calls.
pub simd fn run_round(
  layers: [Layer],
  active: [Int],
  discount: u16,
  edit beliefs: Beliefs,
  edit messages: [Row],
) {
  proved require beliefs.is_whole() and messages.size == first_message(layers, active, active.size)
  proved require every at in active { 0 <= at < layers.size }
  proved require every layer in layers {
    beliefs.has_columns_of(layer.edges) and has_no_repeats(layer.edges)
  }

  claim beliefs.is_whole() and beliefs.columns.size == (old beliefs).columns.size
  claim every sent: Sent {
    if is_sound(sent, layers, active, discount, old beliefs, old messages) {
      is_sound(sent, layers, active, discount, beliefs, messages)
    }
  }

  claim never panics

  var first = 0
  for done, at in active {
    invariant first == first_message(layers, active, done)

    // A long block doesn't fit in the cache, and its columns are read in a random order.
    if layers.size > layers_in_cache and layers.get(at + 2) is some(later) {
      for edge in later.edges { beliefs.columns.prefetch(edge.column) }
    }

    layer = layers[at]
    end = first + layer.edges.size
    spec before = beliefs
    spec replaced = messages
    update_layer(layer, discount, edit beliefs, edit messages[first..end])
    proof stays_sound(layers, active, discount, done, before, replaced, beliefs, messages)
    first = end
  }
}

inline fn update_layer(layer: Layer, discount: u16, edit beliefs: Beliefs, edit messages: [Row]) {
  require messages.size == layer.edges.size
  proved require beliefs.is_whole() and beliefs.has_columns_of(layer.edges)
  proved require has_no_repeats(layer.edges)
  claim beliefs.is_whole()
  claim is_update(layer.edges, discount, old beliefs, old messages, beliefs, messages)
  claim never panics

  spec edges = layer.edges
  spec told_to = told_by_lane(beliefs, edges, messages)

  // Each bit tells the check what it believes apart from that check's last message. That's kept in
  // the message's place until the reply is ready.
  var signs = [i16(0); lanes]
  var weakest = [u16.max_value(); lanes], next_weakest = [u16.max_value(); lanes]
  for at, edge in layer.edges {
    // Those three rows are all that a reply needs to know of the bits so far.
    invariant are_summaries(told_to, at, signs, weakest, next_weakest)
    invariant holds_told(messages, told_to, 0, at)
    invariant every later in at..edges.size { messages[later] == (old messages)[later] }

    offset = (edge.shift - beliefs.turns[edge.column]) & (lanes - 1)
    column = beliefs.columns[edge.column]
    edit message = messages[at]
    var told = [i16(0); lanes]
    for lane in 0..lanes {
      told[lane] = column.row[offset + lane].saturating_sub(message[lane])
    }

    prove every lane in 0..32 { column.row[offset + lane] == beliefs.reached(edge, lane) }
    proof summaries_grow(told_to, at, signs, weakest, next_weakest, told)
    for lane in 0..lanes {
      strength = told[lane].abs()
      signs[lane] ^= told[lane]
      next_weakest[lane] = min(next_weakest[lane], max(weakest[lane], strength))
      weakest[lane] = min(weakest[lane], strength)
    }

    for lane in 0..lanes { message[lane] = told[lane] }
  }

  var to_weakest = [i16(0); lanes], to_others = [i16(0); lanes]
  for lane in 0..lanes {
    to_weakest[lane] = reply_strength(next_weakest[lane], discount)
    to_others[lane] = reply_strength(weakest[lane], discount)
  }

  for at, edge in layer.edges {
    invariant holds_told(messages, told_to, at, edges.size)
    invariant every done in 0..at {
      is_answered(told_to, done, discount, messages[done], beliefs, edges[done])
    }

    edit message = messages[at]
    var reply = [i16(0); lanes], belief = [i16(0); lanes]
    for lane in 0..lanes {
      told = message[lane]
      strength = if told.abs() == weakest[lane] { to_weakest[lane] } else { to_others[lane] }
      reply[lane] = if signs[lane] ^ told < 0 { 0 -% strength } else { strength }
      belief[lane] = told.saturating_add(reply[lane])
    }

    prove every lane in 0..32 { is_reply(told_to[lane], at, discount, reply[lane]) } by {
      summary_gives_reply(
        told_to[lane],
        at,
        discount,
        signs[lane],
        weakest[lane],
        next_weakest[lane],
        message[lane],
      )
    }

    for lane in 0..lanes { message[lane] = reply[lane] }
    beliefs.set(edge, belief)
  }
}

// The weakest bit overstates how sure a check should be, so a quarter is taken off, which never
// turns a message into 0. Without the limit on that, a strong message would fade as it passed along
// the chain of parity, and a few wrong bits there could hold out for ever.
inline fn reply_strength(weakest: u16, discount: u16) -> i16 {
  claim result == discounted(weakest, discount)

  i16.wrap(min(weakest -% min(weakest >> 2, discount), strongest_message))
}

// Improves a guess by passing messages between bits and checks. It uses the layered min-sum rule:
// each check tells each of its bits what the others imply, as surely as the least sure of them, and
// the next layer hears of it at once. This only proposes a guess, which guess.stet then judges.

part proofs/min_sum, proofs/right_guess, proofs/right_scores, proofs/whole_core

import masks
import ./graph { Edge, Graph, Lane, Layer, has_no_repeats, has_no_squares, lanes }
import ./guess { Guess }
import ./layout { is_laid_out }
import ./packed
import ./scaling { Scale, Statistics, capped, magnitude }
import ./sent { Sent, agrees, all_agree, layers_are_even }

// A message has to overrule a whole run of wrong bits along the chain of parity, so it can be eight
// times the strongest scaled total. A belief can hold eight of those before it saturates.
const strongest_message: u16 = 4095

// About this many layers' columns fit in a processor's own cache.
const layers_in_cache = 512

type Row = [i16; lanes]

// The belief in each bit of a column, turned so that `row` starts at the lane in `turns`. It's
// stored twice over, so that a single load can read it at any other turn.
type Column { row: [i16; 2 * lanes] }

type Beliefs { columns: List<Column>, turns: List<u8> }

// `signs` has 1, -1 or 0 for each bit of the block.
pub data Proposal { signs: List<i8>, rounds: Size }

// Runs until every check holds, or for `max_rounds`.
pub fn propose(graph: Graph, totals: [Int], max_rounds: Size) -> Proposal {
  require totals.size == graph.block_bits()
  proved require is_laid_out(graph) and has_no_squares(graph.layers, graph.width)
  claim run_round.calls.size == result.rounds and result.rounds <= max_rounds
  claim result.signs.size == totals.size
  claim every sent: Sent {
    if sent.explains(graph, totals) { all_agree(result.signs, sent.block) }
  }

  claim every sent: Sent {
    if sent.explains(graph, totals) and graph.core_is_heard(totals) { not result.signs.has(0) }
  }

  claim never panics except [Statistics.of, prelude.Int.abs, message_count]

  proof layout.edges_are_inside(graph)
  capped_totals = capped(totals, graph.payload_bits)
  scale = Scale.of(capped_totals)
  var beliefs = initial_beliefs(graph, capped_totals, scale)
  var guess = Guess {
    ones: List.filled(graph.column_count(), 0),
    unknown: List.filled(graph.column_count(), 0),
  }

  read_guess(beliefs, edit guess)
  heard = heard_lanes(graph, guess)
  active = List.filled_by(heard.size, at => at).filter(at => heard[at] != 0)
  var messages = List.filled(message_count(graph.layers, active), [i16(0); lanes])
  proof starts_sound(graph, totals, active, scale.discount, beliefs, messages)
  proof starts_finished(graph, totals, beliefs, guess, heard)
  spec first_guess = guess
  var rounds = 0
  while rounds < max_rounds
      and active.any(at => guess.unmet_lanes(graph.layers[at]) & heard[at] != 0) {
    invariant beliefs.columns.size == graph.column_count()
      and guess.has_columns(graph.column_count())
    invariant messages.size == first_message(graph.layers, active, active.size)
      and beliefs.is_whole()
    invariant has_signs(guess, beliefs, beliefs.columns.size)
    invariant every sent: Sent {
      if sent.explains(graph, totals) and graph.core_is_heard(totals) {
        identical(guess, first_guess)
      }
    }

    invariant every sent: Sent {
      if sent.explains(graph, totals) {
        is_sound(sent, graph.layers, active, scale.discount, beliefs, messages)
      }
    }

    run_round(graph.layers, active, scale.discount, edit beliefs, edit messages)
    read_guess(beliefs, edit guess)
    rounds += 1
  }

  prove every sent: Sent {
    if sent.explains(graph, totals) { is_right(guess, sent) }
  }

  fill_in_unheard(graph, heard, edit guess)
  signs = signs_of(graph, guess)
  proof signs_are_right(graph, guess, signs)
  Proposal { signs, rounds }
}

// There's a row of messages for each edge of the active layers.
pub fn message_count(layers: [Layer], active: [Int]) -> Size {
  proved require every at in active { 0 <= at < layers.size }
  claim result == first_message(layers, active, active.size)

  var count: Size = 0
  for at in active { count += layers[at].edges.size }

  count
}

// Returns the checks of each layer that have something to say. An extension's check has nothing
// until its own bit of parity is heard, so a round skips the checks of parity that's held back.
fn heard_lanes(graph: Graph, first_guess: Guess) -> List<u32> {
  proved require first_guess.has_columns(graph.column_count())
  claim result.size == graph.layers.size and are_heard_lanes(result, graph, first_guess)
  claim never panics

  List.filled_by(graph.layers.size, at => {
    if at < graph.core_layers { return u32.max_value() }
    ~first_guess.unknown[graph.payload_columns() + at]
  })
}

// Works out each bit of an extension that wasn't heard, from the other bits of its check.
fn fill_in_unheard(graph: Graph, heard: [u32], edit guess: Guess) {
  proved require is_laid_out(graph) and heard.size == graph.layers.size
  proved require guess.has_columns(graph.column_count())
  claim guess.has_columns(graph.column_count())
  claim every sent: Sent {
    if sent.is_block_of(graph) and is_right(old guess, sent) { is_right(guess, sent) }
  }

  claim if has_whole_core(graph, heard, old guess) { knows(guess, graph.column_count()) }
  claim never panics

  proof layout.edges_are_inside(graph)
  for at in graph.core_layers..graph.layers.size {
    invariant guess.has_columns(graph.column_count())
    invariant if has_whole_core(graph, heard, old guess) {
      knows(guess, graph.payload_columns() + at)
    }

    invariant every column, word in guess.unknown {
      column < graph.payload_columns() + at or word == (old guess).unknown[column]
    }

    spec before = guess
    layer = graph.layers[at]
    column = graph.payload_columns() + at
    guess.ones[column] ^= packed.odd_lanes(layer, guess.ones) & ~heard[at]
    guess.unknown[column] &= heard[at]
    guess.unknown[column] |= packed.touched_lanes(layer, guess.unknown) & ~heard[at]
    proof filling_in_is_right(graph, at, heard[at], before, guess)
  }
}

simd fn initial_beliefs(graph: Graph, totals: [Int], scale: Scale) -> Beliefs {
  proved require is_laid_out(graph) and totals.size == graph.block_bits()
  proved require scale.fits(0) and every total in totals { scale.fits(total) }
  claim result.start_as(graph, totals) and result.is_whole()
  claim never panics

  var columns = List<Column>()
  columns.reserve(graph.column_count())
  padding = graph.padding()
  for column in 0..graph.column_count() {
    invariant columns.size == column
    invariant every at, each in columns {
      every lane in 0..32 {
        each.row[32 + lane] == each.row[lane]
          and each.row[lane].sign() == first_sign(totals, graph.place(at, lane))
      }
    }

    start = column * graph.width - padding
    var row = [i16(0); lanes]
    if scale.down == 0 and 0 <= start <= totals.size - lanes {
      // These totals fit in `scaling.scaled_width` bits, so nothing wraps.
      for lane in 0..lanes {
        invariant starts_as(row, min(lane, graph.width), graph, totals, column)

        proof shift_keeps_sign(scale, totals[start + lane])
        row[lane] = i16.wrap(totals[start + lane]) <<% (scale.up & 15)
      }
    } else {
      for lane in 0..graph.width {
        row[lane] = if start + lane < 0 {
          i16.max_value()  // Padding is certain to be 0.
        } else {
          scale.apply(totals.get(start + lane) else 0)
        }
      }
    }

    for lane in graph.width..lanes {
      invariant starts_as(row, lane, graph, totals, column)

      row[lane] = row[lane - graph.width]
    }

    var twice = [i16(0); 2 * lanes]
    for lane in 0..lanes { twice[lane] = row[lane] }
    for lane in 0..lanes { twice[lanes + lane] = row[lane] }
    columns.push(Column { row: twice })
  }

  Beliefs { columns, turns: List.filled(columns.size, 0) }
}

// `messages` has a row for each edge of the active layers, with what its checks last told its bits.
pub simd fn run_round(
  layers: [Layer],
  active: [Int],
  discount: u16,
  edit beliefs: Beliefs,
  edit messages: [Row],
) {
  proved require beliefs.is_whole() and messages.size == first_message(layers, active, active.size)
  proved require every at in active { 0 <= at < layers.size }
  proved require every layer in layers {
    beliefs.has_columns_of(layer.edges) and has_no_repeats(layer.edges)
  }

  claim beliefs.is_whole() and beliefs.columns.size == (old beliefs).columns.size
  claim every sent: Sent {
    if is_sound(sent, layers, active, discount, old beliefs, old messages) {
      is_sound(sent, layers, active, discount, beliefs, messages)
    }
  }

  claim never panics

  var first = 0
  for done, at in active {
    invariant first == first_message(layers, active, done)

    // A long block doesn't fit in the cache, and its columns are read in a random order.
    if layers.size > layers_in_cache and layers.get(at + 2) is some(later) {
      for edge in later.edges { beliefs.columns.prefetch(edge.column) }
    }

    layer = layers[at]
    end = first + layer.edges.size
    spec before = beliefs
    spec replaced = messages
    update_layer(layer, discount, edit beliefs, edit messages[first..end])
    proof stays_sound(layers, active, discount, done, before, replaced, beliefs, messages)
    first = end
  }
}

inline fn update_layer(layer: Layer, discount: u16, edit beliefs: Beliefs, edit messages: [Row]) {
  require messages.size == layer.edges.size
  proved require beliefs.is_whole() and beliefs.has_columns_of(layer.edges)
  proved require has_no_repeats(layer.edges)
  claim beliefs.is_whole()
  claim is_update(layer.edges, discount, old beliefs, old messages, beliefs, messages)
  claim never panics

  spec edges = layer.edges
  spec told_to = told_by_lane(beliefs, edges, messages)

  // Each bit tells the check what it believes apart from that check's last message. That's kept in
  // the message's place until the reply is ready.
  var signs = [i16(0); lanes]
  var weakest = [u16.max_value(); lanes], next_weakest = [u16.max_value(); lanes]
  for at, edge in layer.edges {
    // Those three rows are all that a reply needs to know of the bits so far.
    invariant are_summaries(told_to, at, signs, weakest, next_weakest)
    invariant holds_told(messages, told_to, 0, at)
    invariant every later in at..edges.size { messages[later] == (old messages)[later] }

    offset = (edge.shift - beliefs.turns[edge.column]) & (lanes - 1)
    column = beliefs.columns[edge.column]
    edit message = messages[at]
    var told = [i16(0); lanes]
    for lane in 0..lanes {
      told[lane] = column.row[offset + lane].saturating_sub(message[lane])
    }

    prove every lane in 0..32 { column.row[offset + lane] == beliefs.reached(edge, lane) }
    proof summaries_grow(told_to, at, signs, weakest, next_weakest, told)
    for lane in 0..lanes {
      strength = told[lane].abs()
      signs[lane] ^= told[lane]
      next_weakest[lane] = min(next_weakest[lane], max(weakest[lane], strength))
      weakest[lane] = min(weakest[lane], strength)
    }

    for lane in 0..lanes { message[lane] = told[lane] }
  }

  var to_weakest = [i16(0); lanes], to_others = [i16(0); lanes]
  for lane in 0..lanes {
    to_weakest[lane] = reply_strength(next_weakest[lane], discount)
    to_others[lane] = reply_strength(weakest[lane], discount)
  }

  for at, edge in layer.edges {
    invariant holds_told(messages, told_to, at, edges.size)
    invariant every done in 0..at {
      is_answered(told_to, done, discount, messages[done], beliefs, edges[done])
    }

    edit message = messages[at]
    var reply = [i16(0); lanes], belief = [i16(0); lanes]
    for lane in 0..lanes {
      told = message[lane]
      strength = if told.abs() == weakest[lane] { to_weakest[lane] } else { to_others[lane] }
      reply[lane] = if signs[lane] ^ told < 0 { 0 -% strength } else { strength }
      belief[lane] = told.saturating_add(reply[lane])
    }

    prove every lane in 0..32 { is_reply(told_to[lane], at, discount, reply[lane]) } by {
      summary_gives_reply(
        told_to[lane],
        at,
        discount,
        signs[lane],
        weakest[lane],
        next_weakest[lane],
        message[lane],
      )
    }

    for lane in 0..lanes { message[lane] = reply[lane] }
    beliefs.set(edge, belief)
  }
}

// Stores the beliefs in the bits that a layer reaches by an edge, in the order of its checks.
inline fn Beliefs.set(edit self, edge: Edge, belief: Row) {
  proved require @is_whole() and edge.column < @columns.size
  claim @is_whole() and @differ_only_in(old self, [edge])
  claim every lane in 0..32 { @reached(edge, lane) == belief[lane] }

  edit column = @columns[edge.column]
  for lane in 0..lanes { column.row[lane] = belief[lane] }
  for lane in 0..lanes { column.row[lanes + lane] = belief[lane] }
  @turns[edge.column] = u8(edge.shift)
}

// The weakest bit overstates how sure a check should be, so a quarter is taken off, which never
// turns a message into 0. Without the limit on that, a strong message would fade as it passed along
// the chain of parity, and a few wrong bits there could hold out for ever.
inline fn reply_strength(weakest: u16, discount: u16) -> i16 {
  claim result == discounted(weakest, discount)

  i16.wrap(min(weakest -% min(weakest >> 2, discount), strongest_message))
}

simd fn read_guess(beliefs: Beliefs, edit guess: Guess) {
  proved require beliefs.is_whole() and guess.has_columns(beliefs.columns.size)
  claim has_signs(guess, beliefs, beliefs.columns.size)
  claim never panics

  for at, column in beliefs.columns {
    turn = beliefs.turns[at]
    prove every lane in 0..32 {
      beliefs.at(at, lane) == column.row[(lane + 32 - Int(turn)) % 32]
    }

    guess.ones[at] = unturned(masks.bitmask_x32(lane => column.row[lane] < 0), turn)
    guess.unknown[at] = unturned(masks.bitmask_x32(lane => column.row[lane] == 0), turn)
  }
}

// Takes a word that starts at the lane `turn`, and returns one that starts at lane 0.
inline fn unturned(word: u32, turn: u8) -> u32 {
  proved require turn < 32
  claim every lane in 0..32 {
    has_bit32(result, lane) == has_bit32(word, (lane + 32 - Int(turn)) % 32)
  } by bits

  word.rotate_left(turn)
}

simd fn signs_of(graph: Graph, guess: Guess) -> List<i8> {
  proved require guess.has_columns(graph.column_count())
  claim are_signs_of(result, graph, guess)
  claim if knows(guess, graph.column_count()) { not result.has(0) }

  ones = packed.unpack(graph, guess.ones)
  unknown = packed.unpack(graph, guess.unknown)
  List.filled_by(ones.size, at => if unknown[at] { i8(0) } else if ones[at] { -1 } else { 1 })
}

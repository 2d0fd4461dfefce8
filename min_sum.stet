// Improves a guess by passing messages between bits and checks, in rounds. This only proposes a
// guess, which guess.stet then judges.

part beliefs, rounds, unheard
part proofs/min_sum, proofs/right_guess, proofs/right_scores, proofs/whole_core

import masks
import ./graph { Edge, Graph, Lane, Layer, has_no_repeats, has_no_squares, lanes }
import ./guess { Guess }
import ./layout { is_laid_out }
import ./packed
import ./scaling { Scale, Statistics, capped, magnitude }
import ./sent { Sent, agrees, all_agree, layers_are_even }

// `signs` has 1, -1 or 0 for each bit of the block.
pub data Proposal { signs: List<i8>, rounds: Size }

// Runs until every check holds, or for `max_rounds`.
pub fn propose(graph: Graph, totals: [Int], max_rounds: Size) -> Proposal {
  require totals.size == graph.block_bits()
  proved require is_laid_out(graph) and has_no_squares(graph.layers, graph.width)
  claim run_round.calls.size == result.rounds and result.rounds <= max_rounds
  claim result.signs.size == totals.size
  claim every sent: Sent {
    if sent.explains(graph, totals) { all_agree(result.signs, sent.block) }
  }

  claim every sent: Sent {
    if sent.explains(graph, totals) and graph.core_is_heard(totals) { not result.signs.has(0) }
  }

  claim never panics except [Statistics.of, prelude.Int.abs, message_count]

  proof layout.edges_are_inside(graph)
  capped_totals = capped(totals, graph.payload_bits)
  scale = Scale.of(capped_totals)
  var beliefs = initial_beliefs(graph, capped_totals, scale)
  var guess = Guess {
    ones: List.filled(graph.column_count(), 0),
    unknown: List.filled(graph.column_count(), 0),
  }

  read_guess(beliefs, edit guess)
  heard = heard_lanes(graph, guess)
  active = List.filled_by(heard.size, at => at).filter(at => heard[at] != 0)
  var messages = List.filled(message_count(graph.layers, active), [i16(0); lanes])
  proof starts_sound(graph, totals, active, scale.discount, beliefs, messages)
  proof starts_finished(graph, totals, beliefs, guess, heard)
  spec first_guess = guess
  var rounds = 0
  while rounds < max_rounds
      and active.any(at => guess.unmet_lanes(graph.layers[at]) & heard[at] != 0) {
    invariant beliefs.columns.size == graph.column_count()
      and guess.has_columns(graph.column_count())
    invariant messages.size == first_message(graph.layers, active, active.size)
      and beliefs.is_whole()
    invariant has_signs(guess, beliefs, beliefs.columns.size)
    invariant every sent: Sent {
      if sent.explains(graph, totals) and graph.core_is_heard(totals) {
        identical(guess, first_guess)
      }
    }

    invariant every sent: Sent {
      if sent.explains(graph, totals) {
        is_sound(sent, graph.layers, active, scale.discount, beliefs, messages)
      }
    }

    run_round(graph.layers, active, scale.discount, edit beliefs, edit messages)
    read_guess(beliefs, edit guess)
    rounds += 1
  }

  prove every sent: Sent {
    if sent.explains(graph, totals) { is_right(guess, sent) }
  }

  fill_in_unheard(graph, heard, edit guess)
  signs = unpacked_signs(graph, guess)
  proof signs_are_right(graph, guess, signs)
  Proposal { signs, rounds }
}

// Returns the guess in the order of the block, with 1 for a 0, -1 for a 1, and 0 if it's unknown.
simd fn unpacked_signs(graph: Graph, guess: Guess) -> List<i8> {
  proved require guess.has_columns(graph.column_count())
  claim are_signs_of(result, graph, guess)
  claim if knows(guess, graph.column_count()) { not result.has(0) }

  ones = packed.unpack(graph, guess.ones)
  unknown = packed.unpack(graph, guess.unknown)
  List.filled_by(ones.size, at => if unknown[at] { i8(0) } else if ones[at] { -1 } else { 1 })
}

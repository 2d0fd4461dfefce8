// What a receiver knows of one block of its message.

part of messages

// Only an open block has scores.
type Block = unheard | open(Evidence) | finished(List<u8>)

// `quarters_heard` counts each piece's hearings, in quarters. `rejection` is kept until the scores
// change.
data Evidence { receiver: Receiver, quarters_heard: List<Int>, rejection: Rejection? = none }
  where receiver.code.payload_bits() % 8 == 0

const quarters_per_hearing = 4
const quarters_per_silence = 1

data Rejection { max_rounds: Size, reason: Reason }

fn Block.bytes(self) -> [u8]? {
  if self is :finished(bytes) { bytes } else { none }
}

// Returns why the block is still unfinished, if it is.
fn Block.try_to_finish(edit self, label: Label, max_rounds: Size) -> Reason? {
  proved require @is_up_to_date(label)
  claim @is_up_to_date(label) and @was_judged(old self, label, max_rounds) and result == @reason()

  // It isn't decoded again with the same scores and limit.
  claim if old self is :open(before)
      and before.rejection is some(last)
      and last.max_rounds == max_rounds {
    judge never called
  }

  if self is :unheard { return :nothing_heard }
  :open(evidence) = edit self else return none
  if evidence.rejection is some(last) and last.max_rounds == max_rounds { return last.reason }

  match judge(evidence.receiver, label, max_rounds) {
    :accepted(bytes) => {
      self = :finished(bytes)
      none
    }
    :rejected(reason) => {
      evidence.rejection = Rejection { max_rounds, reason }
      reason
    }
  }
}

fn Block.next_piece(self) -> Size {
  claim @wants(result)

  :open(evidence) = self else return 0
  evidence.quarters_heard.find_min_by(quarters => quarters) else panic("every block has a piece 0")
}

fn Evidence.new(format: Format) -> Evidence {
  Evidence {
    receiver: Receiver(format.code),
    quarters_heard: List.filled(format.pieces.value.size, 0),
  }
}

fn Evidence.add(edit self, number: Size, piece: Piece, scores: [Score]) {
  claim identical(@receiver.code, old @receiver.code) and @rejection is none
  claim @quarters_heard
    == (old @quarters_heard).with_item_at(number, (old @quarters_heard)[number] + 4)
  claim every at, offset in piece.order {
    @receiver.totals[piece.start + offset]
      == (old @receiver.totals)[piece.start + offset] + scores[at]
  }

  claim every at, total in old @receiver.totals {
    piece.start <= at < piece.end() or @receiver.totals[at] == total
  }

  @receiver.add(piece.start, piece.unshuffled(scores)) catch _ { panic("a piece is in its block") }
  @quarters_heard[number] += quarters_per_hearing
  @rejection = none
}

fn Evidence.add_silence(edit self, number: Size) { @quarters_heard[number] += quarters_per_silence }

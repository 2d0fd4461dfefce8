// Terms for the state of a message's blocks, and for what each call does to it.

part of messages

spec fn Block.suits(self, format: Format, label: Label) -> Bool {
  :open(evidence) = self else return true
  identical(evidence.receiver.code, format.code)
    and evidence.quarters_heard.size == format.pieces.value.size
    and @is_up_to_date(label)
}

// A rejection that's kept is what decoding again would give.
spec fn Block.is_up_to_date(self, label: Label) -> Bool {
  :open(evidence) = self else return true
  last = evidence.rejection else return true
  judge(evidence.receiver, label, last.max_rounds) returns _
    and judge(evidence.receiver, label, last.max_rounds) == :rejected(last.reason)
}

spec fn Block.total(self, position: Int) -> Int {
  if self is :open(evidence) { evidence.receiver.totals.get(position) else 0 } else { 0 }
}

spec fn Block.quarters_heard(self, piece: Int) -> Int {
  if self is :open(evidence) { evidence.quarters_heard.get(piece) else 0 } else { 0 }
}

// Says that the piece was heard once more, and that each score was added to its own bit's total.
spec fn Block.has_added(self, before: Block, number: Int, piece: Piece, scores: [Score]) -> Bool {
  if before is :finished(_) { return identical(self, before) }
  self is :open(evidence)
    and scores.size == piece.order.size
    and (every at, quarters in evidence.quarters_heard {
      quarters == before.quarters_heard(at) + 4 * Int(at == number)
    })
    and (every at, offset in piece.order {
      @total(piece.start + offset) == before.total(piece.start + offset) + scores[at]
    })
    and every at, total in evidence.receiver.totals {
      piece.start <= at < piece.end() or total == before.total(at)
    }
}

// Says that an open block's piece gained a quarter of a hearing, and that nothing else changed.
spec fn Block.has_counted_silence(self, before: Block, number: Int) -> Bool {
  :open(earlier) = before else return identical(self, before)
  self is :open(evidence)
    and identical(evidence, Evidence { ..earlier, quarters_heard: evidence.quarters_heard })
    and every at, quarters in evidence.quarters_heard {
      quarters == before.quarters_heard(at) + Int(at == number)
    }
}

// Says that a block has this piece, and that the piece has `count` bits.
spec fn Outline.has_piece(self, block: Int, piece: Int, count: Int) -> Bool {
  0 <= block < @block_count()
    and 0 <= piece < @piece_count()
    and count == @format(block).pieces.value[piece].order.size
}

// Says that a piece's scores were added to its block, or else counted as silence.
spec fn MessageReceiver.has_taken(
  self,
  before: MessageReceiver,
  block: Int,
  piece: Int,
  scores: [Score],
) -> Bool {
  if not (identical(@outline, before.outline) and @outline.has_piece(block, piece, scores.size)) {
    return false
  }

  // No other block changed, nor any that was finished. None became finished either.
  is_contained = every at, earlier in before.blocks {
    identical(@blocks[at], earlier)
      or (at == block and earlier is not :finished(_) and @blocks[at] is :open(_))
  }

  given = @outline.format(block).pieces.value[piece]
  is_contained
    and if scores.any(score => score != 0) {
      @blocks[block].has_added(before.blocks[block], piece, given, scores)
    } else {
      @blocks[block].has_counted_silence(before.blocks[block], piece)
    }
}

// Says that an open block is finished if `judge` accepts it, and otherwise keeps its evidence.
spec fn Block.was_judged(self, before: Block, label: Label, max_rounds: Size) -> Bool {
  :open(evidence) = before else return identical(self, before)
  judge(evidence.receiver, label, max_rounds) returns _
    and match judge(evidence.receiver, label, max_rounds) {
      :accepted(bytes) => self is :finished(kept) and kept == bytes
      :rejected(reason) => self is :open(kept)
        and identical(kept, Evidence { ..evidence, rejection: Rejection { max_rounds, reason } })
    }
}

spec fn MessageReceiver.has_judged_all(self, before: MessageReceiver, max_rounds: Size) -> Bool {
  identical(@outline, before.outline) and every at, earlier in before.blocks {
    @blocks[at].was_judged(earlier, @outline.label(at), max_rounds)
  }
}

spec fn Block.reason(self) -> Reason? {
  match self {
    :unheard => :nothing_heard
    :open(evidence) => evidence.rejection?.reason
    :finished(_) => none
  }
}

// Says that every other piece was heard more, or as much and comes later.
spec fn Block.wants(self, piece: Size) -> Bool {
  :open(evidence) = self else return piece == 0
  piece < evidence.quarters_heard.size and every other, quarters in evidence.quarters_heard {
    quarters > @quarters_heard(piece) or (quarters == @quarters_heard(piece) and other >= piece)
  }
}

spec fn Unfinished.describes(self, blocks: [Block]) -> Bool {
  @block < blocks.size and blocks[@block].reason() == @reason and blocks[@block].wants(@next_piece)
}

// Says that just the unfinished blocks below `end` are listed, in order.
spec fn lists_unfinished(listed: [Unfinished], blocks: [Block], end: Int) -> Bool {
  end <= blocks.size
    and (every each in listed { each.block < end and each.describes(blocks) })
    and (every at in 0..end {
      blocks[at] is :finished(_) or any each in listed { each.block == at }
    })
    and every at in 1..listed.size { listed[at - 1].block < listed[at].block }
}

// Says that this is the message if every block is finished, and otherwise lists those that aren't.
spec fn Attempt.describes(self, blocks: [Block]) -> Bool {
  match self {
    :message(message) =>
      (every block in blocks { block is :finished(_) }) and message == joined(blocks)
    :unfinished(listed) => listed.size > 0 and lists_unfinished(listed, blocks, blocks.size)
  }
}

// Says that just the `attempted` blocks were judged, and that `answers` are for those of them that
// are unfinished.
internal spec fn MessageReceiver.has_attempted(
  self,
  before: MessageReceiver,
  attempted: [Size],
  max_rounds: Size,
  answers: [Unfinished],
) -> Bool {
  identical(@outline, before.outline)
    and (every each in answers { each.describes(@blocks) and attempted.has(each.block) })
    and every at, block in @blocks {
      if attempted.has(at) {
        block.was_judged(before.blocks[at], @outline.label(at), max_rounds)
          and (block is :finished(_) or any each in answers { each.block == at })
      } else {
        identical(block, before.blocks[at])
      }
    }
}

// A block has only one reason and one request, so a list for every unfinished block has any answer.
internal proof fn answers_match(
  receiver: MessageReceiver,
  answers: [Unfinished],
  all: [Unfinished],
) {
  require every each in answers { each.describes(receiver.blocks) }
  require every each in all { each.describes(receiver.blocks) }
  require every at, block in receiver.blocks {
    block is :finished(_) or any each in all { each.block == at }
  }

  claim every answer in answers { all.has(answer) } by {
    prove every each in all { each.block != answer.block or each == answer }
  }
}

spec fn joined(blocks: [Block]) -> [u8] {
  blocks.flat_map(block => if block is :finished(bytes) { bytes } else { [] })
}

// Shows that if no score is wrong then no byte is, and that a whole first piece is then enough.

part of messages

// Says that the sender has this message, and that no total or finished block is against it.
pub spec fn MessageReceiver.follows(self, sender: MessageSender, message: [u8]) -> Bool {
  identical(@outline, sender.outline) and sender.sends(message) and every at, block in @blocks {
    block.is_true_to(sender.bits(at), @outline.share_of(message, at))
  }
}

// Says that a block is finished, or has evidence for all of its core.
pub spec fn MessageReceiver.has_enough(self, block: Int) -> Bool {
  0 <= block < @blocks.size and @blocks[block].has_enough()
}

// Says that there's a score for each bit of a piece, and that each is 0 or has its bit's own sign.
pub spec fn MessageSender.agrees_with(self, block: Int, piece: Int, scores: [Score]) -> Bool {
  0 <= block < @encoded.size
    and @outline.format(block).pieces.value.get(piece) is some(given)
    and all_agree(scores, given.bits_from(@bits(block)))
}

// Says that a receiver that followed the sender still does, and blocks that had enough still do.
spec fn MessageReceiver.stays_true(self, before: MessageReceiver, sender: MessageSender) -> Bool {
  every message: List<u8> {
    if before.follows(sender, message) {
      @follows(sender, message) and every at in 0..@blocks.size {
        if before.has_enough(at) { @has_enough(at) }
      }
    }
  }
}

// Says that right scores fit their piece and keep the receiver true to the sender, and that a whole
// piece 0 is then enough for its block.
spec fn MessageReceiver.heeds_right_scores(
  self,
  before: MessageReceiver,
  block: Int,
  piece: Int,
  scores: [Score],
) -> Bool {
  every sender: MessageSender {
    every message: List<u8> {
      if before.follows(sender, message) and sender.agrees_with(block, piece, scores) {
        @outline.has_piece(block, piece, scores.size)
          and @stays_true(before, sender)
          and if piece == 0 and not scores.has(0) { @has_enough(block) }
      }
    }
  }
}

// Says that a receiver that followed the sender gave only the sender's message, and did give it if
// every block had enough.
spec fn Attempt.is_true_to(self, sender: MessageSender, before: MessageReceiver) -> Bool {
  every message: List<u8> {
    if before.follows(sender, message) {
      match self {
        :message(found) => found == message
        :unfinished(_) => any at in 0..before.blocks.size { not before.has_enough(at) }
      }
    }
  }
}

spec fn Block.is_true_to(self, bits: [Bool], bytes: [u8]) -> Bool {
  match self {
    :unheard => true
    :open(evidence) => evidence.receiver.agrees_with(bits)
    :finished(kept) => kept == bytes
  }
}

spec fn Block.has_enough(self) -> Bool {
  self is :finished(_) or (self is :open(evidence) and evidence.receiver.has_core())
}

proof fn shares_join_up(outline: Outline, message: [u8], blocks: [Block]) {
  require every at, block in blocks {
    block is :finished(bytes) and bytes == outline.share_of(message, at)
  }

  claim joined(blocks) == message[..min(blocks.size * outline.full.byte_count, message.size)]

  if blocks.size > 0 { shares_join_up(outline, message, blocks[..blocks.size - 1]) }
}

proof fn taking_heeds_right_scores(
  before: MessageReceiver,
  after: MessageReceiver,
  block: Int,
  piece: Int,
  scores: [Score],
) {
  require after.has_taken(before, block, piece, scores)
  claim after.heeds_right_scores(before, block, piece, scores)

  outline = before.outline
  prove every sender: MessageSender {
    every message: List<u8> {
      if before.follows(sender, message) and sender.agrees_with(block, piece, scores) {
        after.blocks[block].is_true_to(sender.bits(block), outline.share_of(message, block))
          and if before.has_enough(block) or (piece == 0 and not scores.has(0)) {
            after.has_enough(block)
          }
      }
    }
  } by {
    if scores.any(score => score != 0) {
      adding_stays_true(
        outline.format(block),
        outline.label(block),
        before.blocks[block],
        after.blocks[block],
        piece,
        scores,
        sender.bits(block),
        outline.share_of(message, block),
      )
    }
  }
}

proof fn adding_stays_true(
  format: Format,
  label: Label,
  before: Block,
  after: Block,
  number: Size,
  scores: [Score],
  bits: [Bool],
  bytes: [u8],
) {
  require number < format.pieces.value.size, bits.size == format.code.block_bits()

  spec piece = format.pieces.value[number]

  require before.suits(format, label), after.suits(format, label), before.is_true_to(bits, bytes)
  require after.has_added(before, number, piece, scores), all_agree(scores, piece.bits_from(bits))

  claim after.is_true_to(bits, bytes)
  claim if before.has_enough() or (number == 0 and not scores.has(0)) { after.has_enough() }

  :open(evidence) = after else return
  prove every position, total in evidence.receiver.totals {
    agrees(total, bits[position])
      and (total != 0
        or (before.total(position) == 0
          and (scores.has(0) or not piece.start <= position < piece.end())))
  } by {
    if piece.start <= position < piece.end() { prove piece.order.has(position - piece.start) }
  }
}

proof fn attempt_stays_true(
  before: MessageReceiver,
  after: MessageReceiver,
  max_rounds: Size,
  attempt: Attempt,
  sender: MessageSender,
) {
  require after.has_judged_all(before, max_rounds), attempt.describes(after.blocks)
  claim after.stays_true(before, sender) and attempt.is_true_to(sender, before)

  outline = before.outline
  prove every message: List<u8> {
    if before.follows(sender, message) {
      after.follows(sender, message)
        and (every at, block in after.blocks { block is :finished(_) or not before.has_enough(at) })
        and match attempt {
          :message(found) => found == message
          :unfinished(listed) => not before.has_enough(listed[0].block)
        }
    }
  } by {
    prove every at, block in after.blocks {
      block.is_true_to(sender.bits(at), outline.share_of(message, at))
        and (block is :finished(_) or not before.has_enough(at))
    } by {
      judging_stays_true(
        outline.format(at),
        outline.label(at),
        before.blocks[at],
        block,
        max_rounds,
        sender.bits(at),
        outline.share_of(message, at),
      )
    }

    match attempt {
      :message(_) => shares_join_up(outline, message, after.blocks)
      :unfinished(listed) => prove not before.has_enough(listed[0].block)
    }
  }
}

proof fn judging_stays_true(
  format: Format,
  label: Label,
  before: Block,
  after: Block,
  max_rounds: Size,
  bits: [Bool],
  bytes: [u8],
) {
  require before.suits(format, label), after.was_judged(before, label, max_rounds)
  require carries(format.code, label, bits, bytes), before.is_true_to(bits, bytes)
  claim after.is_true_to(bits, bytes)
  claim if before.has_enough() { after is :finished(_) }
}

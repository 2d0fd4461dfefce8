// Shows that if no score is wrong then no byte is, and that a whole first piece is then enough.

part of messages

// Says that the sender has this message, and that no total or finished block is against it.
pub spec fn MessageReceiver.follows(self, sender: MessageSender, message: [u8]) -> Bool {
  identical(@outline, sender.outline) and sender.sends(message) and every at, block in @blocks {
    block.is_true_to(sender.bits(at), @outline.share_of(message, at))
  }
}

// Says that a block is finished, or has evidence for all of its core.
pub spec fn MessageReceiver.has_enough(self, block: Int) -> Bool {
  0 <= block < @blocks.size and @blocks[block].has_enough()
}

// Says that there's a score for each bit of a piece, and that each is 0 or has its bit's own sign.
pub spec fn MessageSender.agrees_with(self, block: Int, piece: Int, scores: [Score]) -> Bool {
  0 <= block < @encoded.size
    and @outline.format(block).pieces.value.get(piece) is some(given)
    and all_agree(scores, given.bits_from(@bits(block)))
}

spec fn Block.is_true_to(self, bits: [Bool], bytes: [u8]) -> Bool {
  match self {
    :unheard => true
    :open(evidence) => evidence.receiver.agrees_with(bits)
    :finished(kept) => kept == bytes
  }
}

spec fn Block.has_enough(self) -> Bool {
  self is :finished(_) or (self is :open(evidence) and evidence.receiver.has_core())
}

proof fn shares_join_up(outline: Outline, message: [u8], blocks: [Block]) {
  require every at, block in blocks {
    block is :finished(bytes) and bytes == outline.share_of(message, at)
  }

  claim joined(blocks) == message[..min(blocks.size * outline.full.byte_count, message.size)]

  if blocks.size > 0 { shares_join_up(outline, message, blocks[..blocks.size - 1]) }
}

proof fn adding_stays_true(
  format: Format,
  label: Label,
  before: Block,
  after: Block,
  number: Size,
  scores: [Score],
  bits: [Bool],
  bytes: [u8],
) {
  require number < format.pieces.value.size, bits.size == format.code.block_bits()

  spec piece = format.pieces.value[number]

  require before.suits(format, label), after.suits(format, label), before.is_true_to(bits, bytes)
  require after.has_added(before, number, piece, scores), all_agree(scores, piece.bits_from(bits))

  claim after.is_true_to(bits, bytes)
  claim if before.has_enough() or (number == 0 and not scores.has(0)) { after.has_enough() }

  :open(evidence) = after else return
  prove every position, total in evidence.receiver.totals {
    agrees(total, bits[position])
      and (total != 0
        or (before.total(position) == 0
          and (scores.has(0) or not piece.start <= position < piece.end())))
  } by {
    if piece.start <= position < piece.end() { prove piece.order.has(position - piece.start) }
  }
}

proof fn judging_stays_true(
  format: Format,
  label: Label,
  before: Block,
  after: Block,
  max_rounds: Size,
  bits: [Bool],
  bytes: [u8],
) {
  require before.suits(format, label), after.was_judged(before, label, max_rounds)
  require carries(format.code, label, bits, bytes), before.is_true_to(bits, bytes)
  claim after.is_true_to(bits, bytes)
  claim if before.has_enough() { after is :finished(_) }
}

// The calls that receive a message. What they keep for each block is in block.stet.
//
// The terms in their claims are in proofs/receiver.stet, apart from those about the sender, which
// are in proofs/right_bytes.stet.

part of messages

pub data WrongScoreCount { count: Size, expected: Size }

WrongScoreCount is Shown {
  fn text(self) -> Text {
    "there are {@count} scores, but the piece has {@expected} bits"
  }
}

// `:unfinished` lists at least one block, in order.
pub type Attempt = message(List<u8>) | unfinished(List<Unfinished>)

// `:finished` includes a block that an earlier attempt finished.
pub type BlockAttempt = finished | unfinished(Unfinished)

// `next_piece` is the one to ask for: the one heard least, and the lowest on a tie.
pub data Unfinished { block: Size, reason: Reason, next_piece: Size }

// `:unmet_checks` lists the checks that don't hold, in order. With `:wrong_checksum`, they all do.
pub type Reason = nothing_heard | unmet_checks(List<Size>) | wrong_checksum

// Gathers the evidence for one message.
pub type MessageReceiver { outline: Outline, blocks: List<Block> }
  claim @blocks.size == @outline.block_count()
  claim every at, block in @blocks { block.suits(@outline.format(at), @outline.label(at)) }

pub fn MessageReceiver.new(plan: Plan, number: Int, length: Size) -> MessageReceiver {
  claim identical(result.outline, Outline(plan, number, length))
  claim every block in result.blocks { block is :unheard }

  outline = Outline(plan, number, length)
  MessageReceiver { blocks: List.filled(outline.block_count(), Block.unheard), outline }
}

pub fn MessageReceiver.block_count(self) -> Size { @outline.block_count() }

// Returns how many pieces each block has.
pub fn MessageReceiver.piece_count(self) -> Size { @outline.piece_count() }

// Adds a score for each bit of a piece, in the order sent. Pieces may come in any order, and
// repeats add up. One for a finished block is ignored.
//
// Give a lost piece as zeros. That adds no evidence, but once anything of its block has been heard,
// it counts as a quarter of a hearing, so that the requests move on.
pub fn MessageReceiver.add(edit self, block: Int, piece: Int, scores: [Score])
    fails NoSuchBlock | NoSuchPiece | WrongScoreCount {
  claim succeeds == @outline.has_piece(block, piece, scores.size)
  claim if succeeds { @has_taken(old self, block, piece, scores) }
  claim if fails { identical(self, old self) }
  claim @heeds_right_scores(old self, block, piece, scores) by {
    if succeeds {
      taking_heeds_right_scores(old self, self, block, piece, scores)
    }
  }

  heard = @outline.piece(block, piece)
  check_count(heard, scores.size)
  if scores.all(score => score == 0) {
    if edit @blocks[block] is :open(evidence) { evidence.add_silence(piece) }
    return
  }

  if @blocks[block] is :unheard { @blocks[block] = :open(Evidence(@outline.format(block))) }
  if edit @blocks[block] is :open(evidence) { evidence.add(piece, heard, scores) }
}

// Adds a measurement for each bit of a piece, in the order sent. They count as scores in the way
// that `Receiver.add_measurements` describes. A bad gain is refused even for a finished block.
pub fn MessageReceiver.add_measurements(
  edit self,
  block: Int,
  piece: Int,
  measurements: [F64],
  gain: F64,
) fails NoSuchBlock | NoSuchPiece | WrongScoreCount | BadGain {
  claim if not 0 <= block < @block_count() {
    fails NoSuchBlock
  } else if not 0 <= piece < @piece_count() {
    fails NoSuchPiece
  } else if not @outline.has_piece(block, piece, measurements.size) {
    fails WrongScoreCount
  } else if not ldpc.is_gain(gain) {
    fails BadGain
  } else {
    succeeds
  }

  spec scores = measurements.map(each => ldpc.measured_score(each, gain))
  claim if succeeds { @has_taken(old self, block, piece, scores) }
  claim if fails { identical(self, old self) }

  // What `add` would refuse is named ahead of a bad gain.
  check_count(@outline.piece(block, piece), measurements.size)
  @add(block, piece, ldpc.measured_scores(measurements, gain))
}

fn check_count(piece: Piece, count: Size) fails WrongScoreCount {
  expected = piece.order.size
  if count != expected { fail WrongScoreCount { count, expected } }
}

// Drops an unfinished block's scores and hearings, such as after a jam, so that it's as in a new
// receiver. A finished block is left as it is.
pub fn MessageReceiver.forget_block(edit self, block: Int) fails NoSuchBlock {
  claim succeeds == (0 <= block < @block_count())
  claim identical(@outline, old @outline) and every at, before in old @blocks {
    if at == block and before is not :finished(_) {
      @blocks[at] is :unheard
    } else {
      identical(@blocks[at], before)
    }
  }

  @outline.check_block(block)
  if @blocks[block] is :open(_) { @blocks[block] = :unheard }
}

// Decodes the unfinished blocks, with at most `max_rounds` rounds for each. Returns the message if
// that leaves none. A block isn't decoded again unless its scores or the limit have changed.
//
// It visits every block, so use `attempt_block` to decode pieces as they arrive.
pub fn MessageReceiver.attempt(edit self, max_rounds: Size = ldpc.default_max_rounds) -> Attempt {
  claim @has_judged_all(old self, max_rounds) and result.describes(@blocks)

  // With right scores, it only returns the sender's message, and does once every block has enough.
  claim every sender: MessageSender {
    @stays_true(old self, sender) and result.is_true_to(sender, old self)
  } by {
    attempt_stays_true(old self, self, max_rounds, result, sender)
  }

  var unfinished = List<Unfinished>()
  for at, edit block in @blocks {
    // Of the blocks so far, just the unfinished ones are listed.
    invariant lists_unfinished(unfinished, @blocks, at)

    // The blocks so far have been judged, and the rest are untouched.
    invariant every other, each in @blocks {
      each.suits(@outline.format(other), @outline.label(other))
        and if other < at {
          each.was_judged((old @blocks)[other], @outline.label(other), max_rounds)
        } else {
          identical(each, (old @blocks)[other])
        }
    }

    reason = block.try_to_finish(@outline.label(at), max_rounds) else continue
    unfinished.push(Unfinished { block: at, reason, next_piece: block.next_piece() })
  }

  if not unfinished.is_empty() { return :unfinished(unfinished) }
  :message(@blocks.flat_map(block => block.bytes() else panic("every block is finished")))
}

// Does what `attempt` does, for just one block. Its time doesn't grow with the number of blocks.
pub fn MessageReceiver.attempt_block(
  edit self,
  block: Int,
  max_rounds: Size = ldpc.default_max_rounds,
) -> BlockAttempt fails NoSuchBlock {
  claim succeeds == (0 <= block < @block_count())
  claim identical(@outline, old @outline) and every at, before in old @blocks {
    if at == block {
      @blocks[at].was_judged(before, @outline.label(at), max_rounds)
    } else {
      identical(@blocks[at], before)
    }
  }

  claim if succeeds {
    match result {
      :finished => @blocks[block] is :finished(_)
      :unfinished(listed) => listed.block == block and listed.describes(@blocks)
    }
  }

  claim every sender: MessageSender { @stays_true(old self, sender) }

  @outline.check_block(block)
  edit chosen = @blocks[block]
  reason = chosen.try_to_finish(@outline.label(block), max_rounds) else return :finished
  :unfinished(Unfinished { block, reason, next_piece: chosen.next_piece() })
}

// Returns a block's bytes, or none until an attempt has finished it.
pub fn MessageReceiver.bytes_in(self, block: Int) -> [u8]? fails NoSuchBlock {
  claim succeeds == (0 <= block < @block_count())
  claim if succeeds {
    if @blocks[block] is :finished(bytes) {
      result is some(found) and found == bytes
    } else {
      result is none
    }
  }

  @outline.check_block(block)
  @blocks[block].bytes()
}

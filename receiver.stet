part of messages

pub data WrongScoreCount { count: Size, expected: Size }

WrongScoreCount is Shown {
  fn text(self) -> Text {
    "there are {@count} scores, but the piece has {@expected} bits"
  }
}

// `:unfinished` lists at least one block, in order.
pub type Attempt = message(List<u8>) | unfinished(List<Unfinished>)

// `next_piece` is the one to ask for: the one heard fewest times, and the lowest on a tie.
pub data Unfinished { block: Size, reason: Reason, next_piece: Size }

// `:unmet_checks` lists the checks that don't hold, in order. With `:wrong_checksum`, they all do.
pub type Reason = nothing_heard | unmet_checks(List<Size>) | wrong_checksum

// Gathers the evidence for one message.
pub type MessageReceiver { outline: Outline, blocks: List<Block> }

// Only an open block has scores.
type Block = unheard | open(Evidence) | finished(List<u8>)

// `times_heard` has a count for each piece. `rejection` is kept until the scores change.
data Evidence { receiver: Receiver, times_heard: List<Int>, rejection: Rejection? = none }

data Rejection { max_rounds: Size, reason: Reason }

pub fn MessageReceiver.new(plan: Plan, number: Int, length: Size) -> MessageReceiver {
  outline = Outline(plan, number, length)
  MessageReceiver { blocks: List.filled(outline.block_count(), Block.unheard), outline }
}

pub fn MessageReceiver.block_count(self) -> Size { @outline.block_count() }

// Returns how many pieces each block has.
pub fn MessageReceiver.piece_count(self) -> Size { @outline.piece_count() }

// Adds a score for each bit of a piece, in the order sent. Pieces may come in any order, and
// repeats add up. One for a finished block is ignored, and so is one whose scores are all 0.
pub fn MessageReceiver.add(edit self, block: Int, piece: Int, scores: [Score])
    fails NoSuchBlock | NoSuchPiece | WrongScoreCount {
  heard = @outline.piece(block, piece)
  expected = heard.order.size
  if scores.size != expected { fail WrongScoreCount { count: scores.size, expected } }
  if scores.all(score => score == 0) { return }

  if @blocks[block] is :unheard { @blocks[block] = :open(Evidence(@outline.format(block))) }
  if edit @blocks[block] is :open(evidence) { evidence.add(piece, heard, scores) }
}

// Decodes the unfinished blocks, with at most `max_rounds` rounds for each. Returns the message if
// that leaves none. A block isn't decoded again unless its scores or the limit have changed.
pub fn MessageReceiver.attempt(edit self, max_rounds: Size = ldpc.default_max_rounds) -> Attempt {
  var unfinished = List<Unfinished>()
  for at, edit block in @blocks {
    reason = block.try_to_finish(@outline.label(at), max_rounds) else continue
    unfinished.push(Unfinished { block: at, reason, next_piece: block.next_piece() })
  }

  if not unfinished.is_empty() { return :unfinished(unfinished) }
  :message(@blocks.flat_map(block => block.bytes() else panic("every block is finished")))
}

// Returns a block's bytes, or none until an attempt has finished it.
pub fn MessageReceiver.bytes_in(self, block: Int) -> [u8]? fails NoSuchBlock {
  @outline.check_block(block)
  @blocks[block].bytes()
}

fn Block.bytes(self) -> [u8]? {
  if self is :finished(bytes) { bytes } else { none }
}

// Returns why the block is still unfinished, if it is.
fn Block.try_to_finish(edit self, label: Label, max_rounds: Size) -> Reason? {
  if self is :unheard { return :nothing_heard }
  :open(evidence) = edit self else return none
  if evidence.rejection is some(last) and last.max_rounds == max_rounds { return last.reason }

  match judge(evidence.receiver, label, max_rounds) {
    :accepted(bytes) => {
      self = :finished(bytes)
      none
    }
    :rejected(reason) => {
      evidence.rejection = Rejection { max_rounds, reason }
      reason
    }
  }
}

fn Block.next_piece(self) -> Size {
  :open(evidence) = self else return 0
  evidence.times_heard.find_min_by(times => times) else panic("every block has a piece 0")
}

fn Evidence.new(format: Format) -> Evidence {
  Evidence {
    receiver: Receiver(format.code),
    times_heard: List.filled(format.pieces.value.size, 0),
  }
}

fn Evidence.add(edit self, number: Size, piece: Piece, scores: [Score]) {
  @receiver.add(piece.start, piece.unshuffled(scores)) catch _ { panic("a piece is in its block") }
  @times_heard[number] += 1
  @rejection = none
}

type Verdict = accepted(List<u8>) | rejected(Reason)

// This is the only source of a block's bytes.
fn judge(receiver: Receiver, label: Label, max_rounds: Size) -> Verdict {
  match receiver.decode(max_rounds) {
    :stuck(stuck) => :rejected(:unmet_checks(stuck.unmet_checks))
    :decoded(found) => {
      sealed = ldpc.bytes_of(found.payload)
      bytes = checksum.unseal(label, sealed) else return :rejected(:wrong_checksum)
      :accepted(bytes)
    }
  }
}

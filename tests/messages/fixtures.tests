// The plans, messages and pieces that these tests share.

import ldpc { Score }
import ldpc/messages { Attempt, MessageReceiver, MessageSender, Plan, Unfinished }
import ../helpers { UpTo300, clean_scores, least_parity }

pub fn usual_plan() -> Plan {
  Plan(seed: 7, block_bytes: 124, parity_bits: 256, extra_bits: 768, piece_bits: 200)
}

pub fn counting(length: Size = 300) -> List<u8> { List.filled_by(length, at => u8(at % 251)) }

pub fn usual_sender(length: Size = 300) -> MessageSender {
  MessageSender(usual_plan(), 1, counting(length))
}

pub fn usual_receiver(length: Size = 300) -> MessageReceiver {
  MessageReceiver(usual_plan(), 1, length)
}

// Returns a piece as scores of 24 or -24, apart from the first `lost`, which are 0.
pub fn right_piece(
  sender: MessageSender,
  block: Int,
  piece: Int = 0,
  lost: Size = 0,
) -> List<Score> {
  var scores = clean_scores(sender.piece(block, piece), 24)
  scores[..min(lost, scores.size)].fill(0)
  scores
}

pub fn silence(bits: Size) -> List<Score> { List.filled(bits, 0) }

// Returns a full block's piece 0 with every bit a 0. Every check holds, but the checksum is wrong.
pub fn jammed_piece() -> List<Score> { List.filled(1280, 24) }

pub fn unheard(block: Size) -> Unfinished {
  Unfinished { block, reason: :nothing_heard, next_piece: 0 }
}

pub fn listed(attempt: Attempt) -> List<Unfinished> {
  if attempt is :unfinished(blocks) { blocks } else { [] }
}

// The blocks are small, so that a generated message has several.
pub data PlanRecipe {
  seed: Int,
  block_bytes: BlockBytes,
  spare_parity: UpTo300,
  extra_bits: UpTo300,
  piece_bits: PieceBits,
}

pub type BlockBytes = Int where 1 <= it <= 40
pub type PieceBits = Int where 1 <= it <= 400

pub fn PlanRecipe.parity_bits(self) -> Size { least_parity(8 * @block_bytes + 32) + @spare_parity }

pub fn PlanRecipe.plan(self) -> Plan {
  Plan(@seed, @block_bytes, @parity_bits(), @extra_bits, @piece_bits)
}

// Sends an undamaged message, and decodes each block as soon as its first piece arrives.
//
// Usage: arrivals LENGTH

import ldpc
import ./setup { Transfer }

fn measure(length: Size) {
  var transfer = Transfer(length)
  sender = transfer.sender
  edit receiver = transfer.receiver
  for block in 0..sender.block_count() {
    receiver.add(block, 0, ldpc.scores_of(sender.piece(block, 0), 24))
    if receiver.attempt_block(block) is not :finished { panic("block {block} isn't finished") }
  }

  transfer.finish()
}

fn usage() -> u8 {
  Log.line("usage: arrivals LENGTH")
  2
}

fn main() -> u8 {
  [arg] = Env.args() else return usage()
  number = arg.to_int() else return usage()
  length = Size.of(number) else return usage()
  measure(length)
  0
}

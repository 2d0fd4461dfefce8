// Sends an undamaged message, and decodes each block as soon as its first piece arrives.
//
// Usage: arrivals LENGTH

import ldpc
import ldpc/messages { MessageReceiver, MessageSender, Plan }

fn measure(length: Size) {
  message = List.filled_by(length, at => u8(at % 251))
  start = Clock.monotonic()
  plan = Plan(seed: 7, block_bytes: 124, parity_bits: 256, extra_bits: 768, piece_bits: 200)
  sender = MessageSender(plan, 1, message)
  var receiver = MessageReceiver(plan, 1, length)
  for block in 0..sender.block_count() {
    receiver.add(block, 0, ldpc.scores_of(sender.piece(block, 0), 24))
    if receiver.attempt_block(block) is not :finished { panic("block {block} isn't finished") }
  }

  if receiver.attempt() != :message(message) { panic("the message is wrong") }
  Console.print("{sender.block_count()} blocks arrived in {Clock.monotonic() - start}")
}

fn usage() -> u8 {
  Log.line("usage: arrivals LENGTH")
  2
}

fn main() -> u8 {
  [arg] = Env.args() else return usage()
  number = arg.to_int() else return usage()
  length = Size.of(number) else return usage()
  measure(length)
  0
}

// Compares both ends with what a user would do by hand, from single blocks and NOTES.md. The plain
// version keeps every piece, and decodes afresh at each attempt.

import crc
import ldpc { Code, Receiver, Score }
import random
import ldpc/messages { Attempt, BlockAttempt, MessageReceiver, MessageSender, Reason, Unfinished }
import ../helpers { clean_scores, noisy_scores, plain_score }
import ./fixtures { PlanRecipe }

data PlainBlock {
  code: Code,
  label: List<u8>,
  sent: List<Bool>,
  positions: List<List<Int>>,
  heard: List<(Int, List<Score>)> = [],
  silences: List<Int> = [],
  bytes: List<u8>? = none,
}

fn PlainBlock.new(recipe: PlanRecipe, number: Int, message: [u8], block: Int) -> PlainBlock {
  bytes = message[block * recipe.block_bytes..].first_items(recipe.block_bytes)
  var label = List<u8>()
  for field in [number, message.size, block] { label.put_be64(u64.wrap(field)) }

  payload = payload_for(label, bytes)
  code = Code(recipe.seed, payload.size, recipe.parity_bits(), recipe.extra_bits)
  all = List.filled_by(code.block_bits(), at => at)
  first_bits = all.size - recipe.extra_bits
  var positions: List<List<Int>> = [all[..first_bits]]
  for piece in all[first_bits..].chunks(recipe.piece_bits) { positions.push(piece) }
  for at, edit piece in positions {
    var rng = random.stream(recipe.seed, at)
    rng.shuffle(edit piece)
  }

  PlainBlock { code, label, sent: code.encode(payload), positions }
}

fn payload_for(label: [u8], bytes: [u8]) -> List<Bool> {
  ldpc.bits_of(bytes + crc.crc32c(0, label + bytes).be_bytes())
}

fn PlainBlock.add(edit self, piece: Int, scores: [Score]) {
  if scores.any(score => score != 0) {
    @heard.push((piece, scores))
  } else if not @heard.is_empty() {
    @silences.push(piece)
  }
}

fn PlainBlock.forget(edit self) {
  @heard.clear()
  @silences.clear()
}

fn PlainBlock.hearings(self, piece: Int) -> F64 {
  F64(@heard.count(each => each.0 == piece)) + 0.25 * F64(@silences.count(each => each == piece))
}

fn PlainBlock.least_heard(self) -> Size {
  List.filled_by(@positions.size, piece => piece).sorted_by(piece => (@hearings(piece), piece))[0]
}

fn PlainBlock.decode(edit self, max_rounds: Size) -> Reason? {
  if @bytes is not none { return none }
  if @heard.is_empty() { return :nothing_heard }

  var receiver = Receiver(@code)
  for (piece, scores) in @heard {
    for at, score in scores { receiver.add(@positions[piece][at], [score]) }
  }

  match receiver.decode(max_rounds) {
    :stuck(stuck) => :unmet_checks(stuck.unmet_checks)
    :decoded(found) => {
      bytes = ldpc.bytes_of(found.payload[..found.payload.size - 32])
      if payload_for(@label, bytes) != found.payload { return :wrong_checksum }
      @bytes = bytes
      none
    }
  }
}

fn PlainBlock.attempt(edit self, block: Size, max_rounds: Size) -> BlockAttempt {
  reason = @decode(max_rounds) else return :finished
  :unfinished(Unfinished { block, reason, next_piece: @least_heard() })
}

fn plain_attempt(edit blocks: [PlainBlock], max_rounds: Size) -> Attempt {
  var unfinished = List<Unfinished>(), message = List<u8>()
  for at, edit block in blocks {
    if block.attempt(at, max_rounds) is :unfinished(listed) { unfinished.push(listed) }
    if block.bytes is some(bytes) { message.extend(bytes) }
  }

  if unfinished.is_empty() { :message(message) } else { :unfinished(unfinished) }
}

type Link = clean | inverted | noisy | patchy | silent | all_zeros
type Step = give(Gift) | attempt(Rounds) | attempt_block((u8, Rounds)) | forget(u8)
type Rounds = Int where 0 <= it <= 3

// Piece 0 is favored, since little finishes without it. With a gain, it goes as measurements.
data Gift { block: u8, piece: u8?, link: Link, gain: Gain? }

table Gain | value: F64 {
  faint    | 0.5
  usual    | 30.0
  loud     | 200.0
}

fn Link.carry(self, bits: [Bool], seed: Int) -> List<Score> {
  var rng = random.new(seed)
  match self {
    :clean => clean_scores(bits)
    :inverted => clean_scores(bits, -20)
    :noisy => noisy_scores(bits, 0.6, seed)
    :patchy => clean_scores(bits).map(score => if rng.chance(0.3) { 0 } else { score })
    :silent => List.filled(bits.size, 0)
    :all_zeros => List.filled(bits.size, 20)
  }
}

test "both ends agree with the plain version" (
  recipe: PlanRecipe,
  number: Int,
  length: u8,
  steps: List<Step>,
) {
  var rng = random.new(number)
  message = rng.bytes(1 + Int(length) % (3 * recipe.block_bytes))
  sender = MessageSender(recipe.plan(), number, message)
  var receiver = MessageReceiver(recipe.plan(), number, message.size)
  var blocks = List.filled_by(sender.block_count(), at => PlainBlock(recipe, number, message, at))
  for seed, step in steps {
    match step {
      :give(gift) => {
        at = Int(gift.block) % blocks.size
        edit block = blocks[at]
        piece = Int(gift.piece else 0) % block.positions.size
        bits = sender.piece(at, piece)
        expect bits == block.positions[piece].map(position => block.sent[position])

        var scores = gift.link.carry(bits, seed)
        if gift.gain is some(gain) {
          measurements = scores.map(score => F64(score) / 24.0)
          receiver.add_measurements(at, piece, measurements, gain.value)
          scores = measurements.map(measurement => plain_score(measurement, gain.value))
        } else {
          receiver.add(at, piece, scores)
        }

        block.add(piece, scores)
      }
      :attempt(rounds) => expect receiver.attempt(rounds) == plain_attempt(edit blocks, rounds)
      :attempt_block((block, rounds)) => {
        at = Int(block) % blocks.size
        expect receiver.attempt_block(at, rounds) == blocks[at].attempt(at, rounds)
      }
      :forget(block) => {
        at = Int(block) % blocks.size
        receiver.forget_block(at)
        blocks[at].forget()
      }
    }

    for at, block in blocks { expect receiver.bytes_in(at) == block.bytes }
  }

  expect receiver.attempt() == plain_attempt(edit blocks, 50)
}

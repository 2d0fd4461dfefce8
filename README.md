# ldpc
A Stet package that sends messages of bytes over a link with noise and bursts, and hands them over only when they check out. It repairs damage from integer confidence scores or a radio's measurements, with low-density parity-check codes. Parity can be held back and sent later, adding to the evidence already gathered.

Add it to a project with `stet add DIR scope/ldpc`, where DIR is this folder.

## Sending a message
```stet
import scope/ldpc
import scope/ldpc/messages { MessageReceiver, MessageSender, Plan }

fn main() {
  // Both ends make the same plan, and know each message's number and length.
  plan = Plan(seed: 7, block_bytes: 124, parity_bits: 256, extra_bits: 768, piece_bits: 200)
  text = "Low tide is at 06:40. ".repeat(10)
  sender = MessageSender(plan, 1, text)
  var receiver = MessageReceiver(plan, 1, text.size)

  // A receiver never stops asking, so decide when to give up.
  for _ in 0..20 {
    match receiver.attempt() {
      :message(bytes) => {
        Console.print(bytes.utf8_lossy())
        return
      }
      :unfinished(requests) => for request in requests {
        bits = sender.piece(request.block, request.next_piece)

        // A positive score says 0, a negative one says 1, and 0 says nothing. Here a burst wipes
        // out a quarter of each piece.
        var scores = ldpc.scores_of(bits, 20)
        scores[..bits.size / 4].fill(0)
        receiver.add(request.block, request.next_piece, scores)
      }
    }
  }

  Console.print("too damaged")
}
```

A message is cut into blocks, numbered from 0, and the last may be short. A block's piece 0 has its bytes, a 32-bit checksum and its first parity. Pieces 1 onward share out its extra parity. Each piece's bits are shuffled, so that a burst acts like scattered damage. The same plan and message always give the same pieces.

| Call | What it does |
|-|-|
| `Plan(seed, block_bytes, parity_bits, extra_bits, piece_bits)` | Makes a plan for any number of messages. It fails with `BadPlan` for 0 bytes per block or 0 bits per piece, and with `TooLittleParity`, which says how much would do. |
| `MessageSender(plan, number, message)` | Encodes a message. |
| `sender.piece(block, piece)` | Returns a piece's bits, in the order to send them. |
| `MessageReceiver(plan, number, length)` | Starts gathering evidence for a message. |
| `block_count()`, `piece_count()` | On either end, say how many blocks there are, and how many pieces each has. |
| `receiver.add(block, piece, scores)` | Adds a score (`i8`, on any one scale) for each bit, in the order sent. Pieces may come in any order, and repeats add up. One for a finished block is ignored. |
| `receiver.add_measurements(block, piece, measurements, gain)` | Does the same with [real numbers](#measurements). |
| `receiver.attempt(max_rounds = 50)` | Decodes each unfinished block whose scores or limit have changed. A block is finished once every check holds and its checksum matches. Returns `:message` if all are, and otherwise `:unfinished`, which lists the rest. |
| `receiver.attempt_block(block, max_rounds = 50)` | Does that for [just one block](#which-attempt-to-make). Returns `:finished`, now or earlier, or else `:unfinished` with what a whole attempt would list for it. |
| `receiver.forget_block(block)` | Drops an unfinished block's scores and hearings, so that it's as in a new receiver. A finished block is left as it is. |
| `receiver.bytes_in(block)` | Returns a finished block's bytes, or none. |

Each block in that list has a `reason`: `:nothing_heard`, `:unmet_checks` with those that don't hold, or `:wrong_checksum`. Its `next_piece` is the one heard least, and the lowest on a tie. A call that fails with `NoSuchBlock`, `NoSuchPiece`, `WrongScoreCount` or `BadGain` changes nothing.

**Give a lost piece as zeros,** or it's asked for again without end. A piece whose scores or measurements all count as 0 is *silent*, and counts as a quarter of a hearing, so the requests move on to the others. Silence adds no evidence, changes no reason and causes no new decoding. It counts for nothing until something of its block has been heard, so until then the request stays at piece 0.

**Forget a block that was jammed.** An unfinished block keeps every score until you do, so junk has to be outweighed. By the plan above, a piece 0 whose measurements are all 6.0 at gain 24 takes 25 perfect pieces to outweigh. After `forget_block`, it takes one.

The checksum also covers the block's number, and the message's number and length, so give each message its own number. A block that decodes wrongly has about 1 chance in 4 billion of matching it. It's no defense against someone who forges pieces.

### Which attempt to make
**As each piece arrives, call `attempt_block`.** Its time doesn't grow with the number of blocks. By the plan above, bench/arrivals.stet sends and decodes an undamaged 10 MB that way in about 1 s, and 20 MB in 2 s.

```stet fragment
receiver.add(block, piece, scores)
if receiver.attempt_block(block) is :unfinished(request) { ask_for(block, request.next_piece) }
```

**After a batch of pieces, call `attempt`,** to get all of the requests at once, or the message. It visits every block, so with one after every piece, that 10 MB takes 30 s.

The two can be mixed freely. Neither decodes a block again if its scores and the limit are unchanged since either last did.

### Measurements
A radio gives real numbers, near +1 for a 0 and near -1 for a 1. Both receivers take them as they are, with one gain for the call.

```stet
import random
import scope/ldpc/messages { MessageReceiver, MessageSender, Plan }

fn main() {
  plan = Plan(seed: 7, block_bytes: 124, parity_bits: 256, extra_bits: 768, piece_bits: 200)
  text = "Low tide is at 06:40. ".repeat(10)
  sender = MessageSender(plan, 1, text)
  var receiver = MessageReceiver(plan, 1, text.size), rng = random.new(1)
  for _ in 0..20 {
    match receiver.attempt() {
      :message(bytes) => {
        Console.print(bytes.utf8_lossy())
        return
      }
      :unfinished(requests) => for request in requests {
        bits = sender.piece(request.block, request.next_piece)
        volts = bits.map(bit => (if bit { -1.0 } else { 1.0 }) + 0.7 * rng.normal())
        receiver.add_measurements(request.block, request.next_piece, volts, gain: 24.0)
      }
    }
  }

  Console.print("too damaged")
}
```

Each measurement (`F64`) counts as a score of itself times the gain, rounded to the nearest whole number with halves going away from zero, and limited to 127 either way. However faint it is, it counts as at least 1 or -1, by its sign. Only zero and not a number say nothing. From there on it's like any other score, and adds up with the rest.

| Measurement | 1.0 | -0.7 | 6.0 | Minus infinity | 0.02 | 0 | Not a number |
|-|-|-|-|-|-|-|-|
| Score with gain 24 | 24 | -17 | 127 | -127 | 1 | 0 | 0 |

A gain of 24 suits levels near 1. With one that's far too low or far too high, measurements all look equally sure, so less damage is repaired. Give a piece a higher gain to trust it more.

A gain that's zero, negative, infinite or not a number fails with `BadGain`, even for a finished block or with no measurements. Whatever `add` would refuse is named ahead of that, with the same failure.

### Noise and bursts
These are from bench/link.stet, which sends 1,000,000 bytes in 8,065 blocks by the plan above, and answers every request. Bits go as +1 or -1, and the noise is normal. A burst hits every piece, at a random place. **The exact message arrived each time.** The times are for both ends and the link, on one core.

| Damage | Blocks finished by piece 0 | Most pieces for a block | Bits sent for each bit of message | Wrong decodings caught | Time |
|-|-|-|-|-|-|
| None | 8,065 | 1 | 1.29 | 0 | 0.3 s |
| Noise of deviation 0.5 | 8,065 | 1 | 1.29 | 0 | 0.3 s |
| Noise of deviation 0.6 | 2,775 | 2 | 1.42 | 1 | 0.5 s |
| Noise of deviation 0.7 | 1 | 4 | 1.65 | 1 | 1.7 s |
| Noise of deviation 0.8 | 1 | 6 | 1.91 | 1 | 3.5 s |
| Noise of deviation 1.0 | 0 | 8 | 3.35 | 0 | 4.8 s |
| Bursts of 64 bits scored 0 | 8,065 | 1 | 1.29 | 0 | 0.3 s |
| Bursts of 16 inverted bits | 8,065 | 1 | 1.29 | 0 | 0.3 s |
| Bursts of 32 inverted bits | 1,162 | 6 | 1.61 | 13 | 1.6 s |
| Bursts of 64 inverted bits | 0 | 21 | 3.53 | 0 | 5.7 s |

So score any stretch that you distrust as 0.

From its first piece until it's finished or forgotten, a block's scores take 8 bytes for each of its bits, including all of the extra parity. That's 130 MB if all 8,065 are open at once, so attempt each block of a long message as it arrives.

A plan builds a code, and each end builds another for a short last block. That takes under a millisecond for the plan above, but from seconds to minutes for blocks of several megabytes.

## Single blocks
Messages are built on these calls, which have no checksum and no shuffling.

```stet
import scope/ldpc { Code, Receiver }

fn main() {
  // Both ends build the same code.
  payload = ldpc.bits_of("Low tide is at 06:40.")
  code = Code(seed: 7, payload_bits: payload.size, parity_bits: 64, extra_bits: 128)
  block = code.encode(payload)
  first = payload.size + 64

  // A positive score says 0, a negative one says 1, and 0 says nothing. Here 80 bits are lost.
  var scores = ldpc.scores_of(block, 20)
  scores[..80].fill(0)

  var receiver = Receiver(code)
  receiver.add(0, scores[..first])
  if receiver.decode() is :stuck(stuck) {
    Console.print("{stuck.unmet_checks.size} checks don't hold, so ask for more parity")
    receiver.add(first, scores[first..])
  }

  match receiver.decode() {
    :decoded(decoded) => Console.print(ldpc.bytes_of(decoded.payload).utf8_lossy())
    :stuck(_) => Console.print("too damaged")
  }
}
```

demo/main.stet does the same with measurements from a noisy link. Build it with `stet build demo/main.stet -o tmp/demo`.

| Call | What it does |
|-|-|
| `Code(seed, payload_bits, parity_bits, extra_bits = 0)` | Builds a code. It fails with `TooLittleParity`, which says how much would do, if the parity is below about √(2 × payload). |
| `code.encode(payload)` | Returns the payload, then the parity, then the extra parity. Send as much of the start as you like, though less than the first parity protects it poorly. |
| `code.bits_in(check)` | Lists the bits that a check covers. It holds if an even number of them are 1. |
| `Receiver(code)` | Starts gathering evidence for one block. |
| `receiver.add(start, scores)` | Adds scores (`i8`, on any one scale) from that position on. Pieces may come in any order, and repeats add up. |
| `receiver.add_measurements(start, measurements, gain)` | Does the same with [real numbers](#measurements). |
| `receiver.decode(max_rounds = 50)` | Returns `:decoded`, with the payload and the whole block, or `:stuck`, with its last guess and the checks that don't hold for it. |
| `bits_of`, `bytes_of`, `scores_of` | Convert bytes to bits and back, and bits to scores. |

### A decoded payload can be wrong
Damage can turn one valid block into another, and then every check holds for the wrong payload. **If a wrong payload would be costly, send it as a message, or put a checksum in it.**

It's likeliest with a short block, with little of the parity sent, or with `parity_bits` below about 3 × √payload, where each payload bit is in only two of the first parity's checks. **But a long block can be wrong too, in light noise or from just one strong wrong score.**

These are from bench/wrong_payloads.stet, which sends all of the parity. Bits go as +1 or -1, and are measured with gain 24. The strong wrong score is 127 the wrong way, at each place in turn, among right scores of 24.

| Damage | Payload + parity + extra | Seed | Blocks | Stuck | Wrong |
|-|-|-|-|-|-|
| Noise of deviation 0.45 | 4,096 + 512 | 7 | 100,000 | 0 | 19 |
| Noise of deviation 0.45 | 4,096 + 512 | 1 | 100,000 | 0 | 3 |
| Noise of deviation 0.45 | 4,096 + 512 | 2 | 100,000 | 0 | 0 |
| Noise of deviation 0.45 | 4,096 + 512 | 3 | 100,000 | 0 | 1 |
| One strong wrong score | 4,096 + 512 | 7 | 4,608 | 1,184 | 128 |
| One strong wrong score | 4,096 + 512 | 1 | 4,608 | 704 | 96 |
| One strong wrong score | 4,096 + 512 | 2 | 4,608 | 672 | 0 |
| One strong wrong score | 4,096 + 512 | 3 | 4,608 | 672 | 96 |
| Noise of deviation 1.5 | 1,024 + 47 + 8,000 | 7 | 1,000 | 87 | 155 |
| Noise of deviation 1.5 | 1,024 + 256 + 7,791 | 7 | 1,000 | 0 | 0 |

**The seed matters.** Some seeds give valid blocks that are only a few bits apart, such as 4 for seed 7 with 4,096 + 512, and building doesn't check for that. In the light noise that code was never stuck, so nothing hinted at its failures. A seed that does well with one set of sizes may not with another, so measure yours.

**Extra parity doesn't make up for scarce first parity,** even if all of it is sent. The last two codes are equally long, and the one with 47 bits of first parity is wrong about 15% of the time. That's the amount that `TooLittleParity` names, which is only the least that builds a code.

**Hold parity back with `extra_bits`, and send all of `parity_bits`.** The decoder accepts less, and works out the parity that's missing, so its checks hold without having tested much. For 1,000 + 47 bits with one bit of the parity sent, a single wrong bit gives a wrong payload. For 16,384 + 16,384 with 1,024 sent, it leaves the decoder stuck, though a code built for 1,024 repairs it.

**With a burst of inverted bits it's common,** even in a long block, or with all of the parity sent. This is what 64 adjacent inverted bits do, starting at each multiple of 32, with seed 7 and equally sure scores.

| Payload + parity + extra | Places | Repaired | Stuck | Wrong | Wrong if shuffled |
|-|-|-|-|-|-|
| 256 + 256 | 15 | 0 | 13 | 2 | 0 |
| 1,024 + 256 | 39 | 0 | 29 | 10 | 0 |
| 1,024 + 256 + 768 | 63 | 55 | 0 | 8 | 0 |
| 4,096 + 512 | 143 | 36 | 84 | 23 | 0 |

Shorter bursts can do it too, and so can those that start elsewhere. If your link has bursts, send messages, or else:
- Score any stretch that you distrust as 0, since missing bits alone never give a wrong payload.
- Send each piece's bits in a shuffled order that both ends know, and put the scores back in order before you add them. A burst is then like scattered noise.

### How well it does
These are from bench/main.stet, with normal noise, on one core of a recent Xeon. Speeds count the payload only.

| Payload + parity + extra | Eb/N0 | Bits flipped | Blocks | Stuck | Wrong | Decoding |
|-|-|-|-|-|-|-|
| 64 + 64 | 3 dB | 7.9% | 100,000 | 1,420 | 58 | 20 Mbit/s |
| 1,024 + 256 | 3.5 dB | 2.9% | 100,000 | 50 | 1 | 180 Mbit/s |
| 1,024 + 1,024 | 2 dB | 10.4% | 100,000 | 3 | 0 | 90 Mbit/s |
| 1,024 + 256 + 768 | 2 dB | 10.4% | 100,000 | 58 | 0 | 70 Mbit/s |
| 16,384 + 16,384 | 1.2 dB | 12.6% | 1,000 | 0 | 0 | 50 Mbit/s |
| 1,000,000 + 1,000,000 | 1.2 dB | 12.6% | 5 | 0 | 0 | 9 Mbit/s |

A check covers only a few bits if there's plenty of parity: at most 8 for 2,048 + 2,048. With less, it can cover up to about 5 × payload / parity + 5, and 100,000 + 948 has checks of over 300. A check of the extra parity covers at most 17.

A million bits take about 0.1 s to build with plenty of parity, and 0.5 s with the least. Building is slowest with two or three times the least, where the time grows much faster than the payload: 3 s for 1,000,000 + 2,832 bits, and 40 s for 4,000,000 + 5,660.

Beliefs are 16 bits wide, so extra parity beyond a few thousand times the payload repairs less than it could.

## What's proved
The claims are in messages.stet, sender.stet, receiver.stet, ldpc.stet, measurements.stet and proved.stet. They assume that memory doesn't run out, that Stet's own libraries work as they say, and that both ends use the same code, or the same plan, number and length.

A call is proved not to panic only where that's said below. The other rules hold whenever the call returns.

A piece or a block is *undamaged* if every score or measurement has the right sign, however weak it is. One that's zero or not a number has no sign, and counts as damage.

**Messages**
- You get a block's bytes only if its scores decoded to bits for which every check holds and the checksum matches. They never change afterwards, and the message is those bytes, in order.
- The undamaged first pieces give the exact message, in any order and whatever the limit on rounds, unless wrong scores were added too, or you forget a block after its piece.
- Scores that are all right or 0 never give a wrong byte, whatever you add, attempt or forget, in whatever order.
- An attempt that doesn't return the message lists just the unfinished blocks, in order. Each has the reason that decoding it afresh would give, and the piece heard least, the lowest on a tie.
- Attempting one block changes no other, and no finished bytes. Attempting each by itself, in any order, leaves the receiver just as a whole attempt does, and gives the same reasons and requests.
- Until a block is finished, each score is added to its own bit's total. None is lost unless you forget that block.
- Forgetting an unfinished block leaves it as in a new receiver. It changes no other block, and no finished bytes.
- A piece for an unfinished block counts as one hearing, unless it's silent. Then it counts as a quarter if anything of the block has been heard, and changes nothing else.
- A plan, a block, a piece or a count of scores is refused just when it should be, and a refused piece changes nothing.

**Measurements**
- A complete block whose measurements all have the right sign gives its exact payload, however faint they are, with any accepted gain. Such first pieces give the exact message.
- A measurement always counts for its own bit, however large or faint it is. One that's zero or not a number counts for neither.
- With one gain, a stronger measurement never counts for less than a weaker one, even if they're for different bits.
- A measurement that has a sign counts for its size times the gain, rounded by `F64.round` and kept between 1 and 127. An infinity counts for 127.
- Each is added to its own bit's total, unless its message's block is finished. No other total or block changes.
- Measurements are refused just when the gain is bad, or scores would be refused too. A bad gain is named only if nothing else is wrong. A refusal changes nothing.

**Building**
- Any sizes with enough parity build a code of those sizes, for any seed, without a panic or an endless loop. That stops at blocks of 2^48 bits, which is all that a list can hold.
- Other sizes are refused, and the refusal names the least parity that would be accepted.
- No two checks share more than one bit.
- No check is empty or lists a bit twice. Every bit is in some check, and each payload bit is in at least two.

**Encoding and receiving**
- `encode` turns any payload of the right size into a valid block that starts with it. It always ends, and never panics.
- Added scores are summed exactly, and a piece that doesn't fit the block changes nothing.
- `bits_of` and `bytes_of` keep every bit.

**Decoding**
- Success is declared only when every check holds for the block that's returned, and the payload is the start of that block. If any score was wrong, [that may not be the block that was sent](#a-decoded-payload-can-be-wrong).
- A failure lists exactly the checks that don't hold for the guess that comes with it, and there's at least one.
- A complete, undamaged block decodes to its exact payload, whatever the limit on rounds. Encoding it, adding its scores and decoding them can't panic.
- An undamaged block also decodes without its extra parity, or with any part of it.
- Scores that are all right or 0 never give a wrong payload, or a wrong bit in a stuck guess, however they're split up and repeated. That doesn't say how many missing bits are recovered.
- Decoding runs at most `max_rounds` rounds, even if it's stuck, and a success reports how many it ran.
- `decode` always ends. It can't panic, except in adding up the scores' strengths or the checks' lengths. Those sums are checked at run time, and would take 2^56 scores, or that many bits in the checks, to overflow.

## What's only tested
- That messages get through noise and bursts, and how quickly.
- That the checksum is a CRC-32C which notices wrong bytes and stray pieces. The proofs take it as it's written.
- That pieces are shuffled, and stay the same from one version to the next.
- That attempting one block doesn't get slower with more blocks.
- That neither kind of attempt decodes an unchanged block again, and that the calls on messages don't panic.
- That a measurement's halves go away from zero, and that `add_measurements` doesn't panic.
- That damage is repaired, and that extra parity helps. What a check tells its bits in one step is proved to follow the min-sum rule, but the whole decoder is only compared with a plain version.
- That right scores don't spoil a noisy block that decodes, however they pile up. The decoder rescales the totals, and that's proved to keep their signs, but not their relative strengths.
- How much damage it takes to get a wrong payload, including the tables of noise, strong wrong scores and bursts.
- How many bits a check covers, and that the least parity is quick to build.
- That a seed gives the same code from one version to the next, and that asking for more extra parity doesn't change the earlier bits.
- That `scores_of` gives the right scores, and that `bits_in` and repeated calls of `add` don't panic on valid arguments.

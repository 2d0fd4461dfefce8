# ldpc
This Stet package sends messages of bytes over a link with noise and bursts, such as a radio's, and hands them over only when they check out. The receiver says how sure it is of each bit, and a low-density parity-check code uses that to repair the damage. If that isn't enough, the receiver asks for more parity, which adds to the evidence that it already has. The package makes and takes the bits, and your program carries them.

Add it to a project with `stet add DIR scope/ldpc`, where DIR is this folder. This program sends a message over a link that loses a quarter of all that's sent.

```stet
import scope/ldpc
import scope/ldpc/messages { MessageReceiver, MessageSender, Plan }

fn main() {
  // Both ends make the same plan, and know each message's number and length.
  plan = Plan(seed: 7, block_bytes: 124, parity_bits: 256, extra_bits: 768, piece_bits: 200)
  text = "Low tide is at 06:40. ".repeat(10)
  sender = MessageSender(plan, 1, text)
  var receiver = MessageReceiver(plan, 1, text.size)

  // A receiver never stops asking, so decide when to give up.
  for _ in 0..20 {
    match receiver.attempt() {
      :message(bytes) => {
        Console.print("{bytes.size} bytes arrived, starting with: {bytes[..21].utf8_lossy()}")
        return
      }
      :unfinished(requests) => for request in requests {
        Console.print("Sending piece {request.next_piece} of block {request.block}")
        bits = sender.piece(request.block, request.next_piece)

        // A positive score says 0, a negative one says 1, and 0 says nothing.
        var scores = ldpc.scores_of(bits, 20)
        scores[..bits.size / 4].fill(0)
        receiver.add(request.block, request.next_piece, scores)
      }
    }
  }

  Console.print("The link is too damaged.")
}
```

It prints the pieces that the receiver asked for, and then the start of the message.

```text
Sending piece 0 of block 0
Sending piece 0 of block 1
Sending piece 1 of block 0
Sending piece 1 of block 1
220 bytes arrived, starting with: Low tide is at 06:40.
```

## Sending and receiving a message
A message is cut into *blocks*, which are numbered from 0, and the last may be short. Each block is sent in *pieces*. Piece 0 has the block's bytes, a 32-bit checksum and its first parity. Pieces 1 onward share out its extra parity, and are only needed if that wasn't enough. Each piece's bits are shuffled, so that a burst acts like scattered damage. The same plan and message always give the same pieces.

The receiver takes a *score* for each bit, which is an `i8` on any one scale. Score any stretch that you distrust as 0, since a missing bit costs much less than a wrong one.

| Call | What it does |
|-|-|
| `Plan(seed, block_bytes, parity_bits, extra_bits, piece_bits)` | Makes a plan for any number of messages. It fails with `BadPlan` for 0 bytes per block or 0 bits per piece, and with `TooLittleParity`. See [choosing sizes](#choosing-sizes). |
| `MessageSender(plan, number, message)` | Encodes a message. Give each message its own number. |
| `sender.piece(block, piece)` | Returns a piece's bits, in the order to send them. |
| `MessageReceiver(plan, number, length)` | Starts gathering evidence for a message. |
| `block_count()`, `piece_count()` | On either end, say how many blocks there are, and how many pieces each has. |
| `receiver.add(block, piece, scores)` | Adds a score for each bit, in the order sent. Pieces may come in any order, and repeats add up. One for a finished block is ignored. |
| `receiver.add_measurements(block, piece, measurements, gain)` | Does the same with [real numbers](#measurements). |
| `receiver.attempt(max_rounds = 50)` | Decodes the unfinished blocks. A block is finished once every check holds and its checksum matches. Returns `:message` if all are, and otherwise `:unfinished`, with a request for each of the rest. |
| `receiver.attempt_block(block, max_rounds = 50)` | Does that for just one block. Returns `:finished`, now or earlier, or else `:unfinished` with the request that a whole attempt would give. |
| `receiver.forget_block(block)` | Drops an unfinished block's scores and hearings, so that it's as in a new receiver. A finished block is left as it is. |
| `receiver.bytes_in(block)` | Returns a finished block's bytes, or none. |

A call that fails with `NoSuchBlock`, `NoSuchPiece`, `WrongScoreCount` or `BadGain` changes nothing.

### Requests
A request names a `block`, and the `reason` that it's unfinished: `:nothing_heard`, `:unmet_checks` with those that don't hold, or `:wrong_checksum`. Its `next_piece` is the one that's been heard least, and the lowest on a tie.

If a piece is lost, give it as zeros, or it's asked for again without end. A piece whose scores or measurements all count as 0 is *silent*, and counts as a quarter of a hearing, so the requests move on to the others. Silence adds no evidence, changes no reason and causes no new decoding. It counts for nothing until something of its block has been heard, so until then the request stays at piece 0.

### Which attempt to make
As each piece arrives, call `attempt_block`, whose time doesn't grow with the number of blocks. By the example's plan, bench/arrivals.stet sends and decodes an undamaged 10 MB that way in about 1 s, and 20 MB in 2 s.

```stet fragment
receiver.add(block, piece, scores)
if receiver.attempt_block(block) is :unfinished(request) { ask_for(block, request.next_piece) }
```

After a batch of pieces, call `attempt`, to get all of the requests at once, or the message. It visits every block, so with one after every piece, that 10 MB takes 30 s. The two can be mixed freely. Neither decodes a block again if its scores and the limit on rounds are unchanged since either last did.

### Measurements
A radio gives real numbers, near +1 for a 0 and near -1 for a 1. A receiver takes them as they are, with one gain for the call. To try that in the example, import `random`, make `var rng = random.new(1)` before the loop, and put these lines in place of the three with `scores`.

```stet fragment
volts = bits.map(bit => (if bit { -1.0 } else { 1.0 }) + 0.7 * rng.normal())
receiver.add_measurements(request.block, request.next_piece, volts, gain: 24.0)
```

Each measurement (`F64`) counts as a score of itself times the gain, rounded to the nearest whole number with halves going away from zero, and limited to 127 either way. However faint it is, it counts as at least 1 or -1, by its sign. Only zero and not a number say nothing. From there on it's like any other score, and adds up with the rest.

| Measurement | 1.0 | -0.7 | 6.0 | Minus infinity | 0.02 | 0 | Not a number |
|-|-|-|-|-|-|-|-|
| Score with gain 24 | 24 | -17 | 127 | -127 | 1 | 0 | 0 |

A gain of 24 suits levels near 1. With one that's far too low or far too high, measurements all look equally sure, so less damage is repaired. Give a piece a higher gain to trust it more.

A gain that's zero, negative, infinite or not a number fails with `BadGain`, even for a finished block or with no measurements. Whatever `add` would refuse is named ahead of that, with the same failure.

## Single blocks
Messages are built on the calls in `scope/ldpc`, which protect one block of bits. They have no checksum and no shuffling, so [their payload can be wrong](#a-single-blocks-payload-can-be-wrong). demo/main.stet is a whole program that uses them, and `stet run demo/main.stet` runs it.

| Call | What it does |
|-|-|
| `Code(seed, payload_bits, parity_bits, extra_bits = 0)` | Builds a code, which is the same at both ends. It can fail with `TooLittleParity`. See [choosing sizes](#choosing-sizes). |
| `code.encode(payload)` | Returns the payload, then the parity, then the extra parity. Send as much of the start as you like. |
| `code.bits_in(check)` | Lists the bits that a check covers. It holds if an even number of them are 1. |
| `Receiver(code)` | Starts gathering evidence for one block. |
| `receiver.add(start, scores)` | Adds scores (`i8`, on any one scale) from that position on. Pieces may come in any order, and repeats add up. |
| `receiver.add_measurements(start, measurements, gain)` | Does the same with [real numbers](#measurements). |
| `receiver.decode(max_rounds = 50)` | Returns `:decoded`, with the payload and the whole block, or `:stuck`, with its last guess and the checks that don't hold for it. |
| `bits_of`, `bytes_of`, `scores_of` | Convert bytes to bits and back, and bits to scores. |

## Choosing sizes
The example's plan is a good start, and [the tables below](#how-well-it-does) show what it survives. This advice is for plans and single blocks alike. A plan's payload is a block's bytes and their checksum, so 124 bytes make 1,024 bits. Sizes such as 1,024 + 256 + 768 give the bits of payload, first parity and extra parity.

**Give well over the least parity.** `parity_bits` below about √(2 × payload) is refused with `TooLittleParity`. The amount that it names is only the least that builds a code. Below about 3 × √payload, each payload bit is in only two of the first parity's checks, and a wrong decoding is likelier. The least parity is also slow to decode. In noise of deviation 0.7, 100,000 bytes take about 30 s by `Plan(7, 1500, 157, 12000, 600)`, and 0.5 s by `Plan(7, 1500, 256, 11901, 600)`.

**Extra parity doesn't make up for scarce first parity,** even if all of it is sent. In heavy noise, 1,024 + 47 + 8,000 gives a wrong payload about 15% of the time, and 1,024 + 256 + 7,791 gave none, though it's just as long. Beliefs are 16 bits wide, so extra parity beyond a few thousand times the payload also repairs less than it could.

**Hold parity back with `extra_bits`, and send all of `parity_bits`.** A single block's decoder accepts less, and works out the parity that's missing, so its checks hold without having tested much. For 1,000 + 47 with one bit of the parity sent, a single wrong bit gives a wrong payload. For 16,384 + 16,384 with 1,024 sent, it leaves the decoder stuck, though a code built for 1,024 repairs it.

**Measure your seed with your sizes.** Some seeds give valid blocks that are only a few bits apart, such as 4 for seed 7 with 4,096 + 512, and building doesn't check for that. In light noise that code was never stuck, so nothing hinted at its wrong payloads. A seed that does well with one set of sizes may not with another.

**Less parity makes longer checks.** A check covers at most 8 bits for 2,048 + 2,048. With less, it can cover up to about 5 × payload / parity + 5, and 100,000 + 948 has checks of over 300. A check of the extra parity covers at most 17.

**Long blocks are slow to build.** A plan builds a code, and each end builds another for a short last block. That takes under a millisecond for the example's plan, but from seconds to minutes for blocks of several megabytes. A million bits take about 0.1 s with plenty of parity, and 0.5 s with the least. Building is slowest with two or three times the least, where the time grows much faster than the payload: 3 s for 1,000,000 + 2,832, and 40 s for 4,000,000 + 5,660.

**Every open block takes memory.** From its first piece until it's finished or forgotten, a block's scores take 8 bytes for each of its bits, including all of the extra parity. By the example's plan, that's 130 MB for a message of 1,000,000 bytes, so attempt each block of a long message as it arrives.

## Limits
The counts here are for the example's plan.

- The checksum covers a block's bytes and number, and the message's number and length. A block that decodes wrongly, or a stray piece of a message with another number, has about 1 chance in 4 billion of matching it. If two messages share a number and a length, their pieces pass for each other's. It's no defense against someone who forges pieces.
- Lengths and sizes are taken on trust, so check any that come from the link. A length of 2^56 runs out of memory, and a plan with 2^53 bytes per block can panic.
- An unfinished block keeps every score, so junk has to be outweighed. A jammed piece 0 whose measurements are all 6.0 at gain 24 takes 25 perfect pieces to outweigh. After `forget_block`, it takes one.
- A piece 0 that's almost all lost still counts as heard, so the other pieces are asked for first. Forgetting the block is the way out.
- A repeat is sent in the same order, so 48 or 64 bits inverted at the same place in every piece can stop a message for good.
- A spike counts as 127 at any gain, so it costs more at a low one. One wrong measurement of 1,000 in a perfect piece 0 leaves the block unfinished at 64 of its 1,280 places with gain 24, at 992 with gain 16, and at all of them with gain 8.

### A single block's payload can be wrong
Damage can turn one valid block into another, and then every check holds for the wrong payload. **If a wrong payload would be costly, send it as a message, or put a checksum in it.** It's likeliest with a short block, with little of the parity sent, or with scarce first parity. But a long block can be wrong too, in light noise or from just one strong wrong score.

These counts are from bench/wrong_payloads.stet, which sends all of the parity. Bits go as +1 or -1, and are measured with gain 24. The strong wrong score is 127 the wrong way, at each place in turn, among right scores of 24.

| Damage | Payload + parity + extra | Seed | Blocks | Stuck | Wrong |
|-|-|-|-|-|-|
| Noise of deviation 0.45 | 4,096 + 512 | 7 | 100,000 | 0 | 19 |
| Noise of deviation 0.45 | 4,096 + 512 | 1 | 100,000 | 0 | 3 |
| Noise of deviation 0.45 | 4,096 + 512 | 2 | 100,000 | 0 | 0 |
| Noise of deviation 0.45 | 4,096 + 512 | 3 | 100,000 | 0 | 1 |
| One strong wrong score | 4,096 + 512 | 7 | 4,608 | 1,184 | 128 |
| One strong wrong score | 4,096 + 512 | 1 | 4,608 | 704 | 96 |
| One strong wrong score | 4,096 + 512 | 2 | 4,608 | 672 | 0 |
| One strong wrong score | 4,096 + 512 | 3 | 4,608 | 672 | 96 |
| Noise of deviation 1.5 | 1,024 + 47 + 8,000 | 7 | 1,000 | 87 | 155 |
| Noise of deviation 1.5 | 1,024 + 256 + 7,791 | 7 | 1,000 | 0 | 0 |

With a burst of inverted bits, a wrong payload is common, even in a long block or with all of the parity sent. This is what 64 adjacent inverted bits do, starting at each multiple of 32, with seed 7 and equally sure scores. Shorter bursts can do it too, and so can those that start elsewhere.

| Payload + parity + extra | Places | Repaired | Stuck | Wrong | Wrong if shuffled |
|-|-|-|-|-|-|
| 256 + 256 | 15 | 0 | 13 | 2 | 0 |
| 1,024 + 256 | 39 | 0 | 29 | 10 | 0 |
| 1,024 + 256 + 768 | 63 | 55 | 0 | 8 | 0 |
| 4,096 + 512 | 143 | 36 | 84 | 23 | 0 |

If your link has bursts and you can't send messages, score any stretch that you distrust as 0, since missing bits alone never give a wrong payload. Or send the bits in a shuffled order that both ends know, and put the scores back in order before you add them, so that a burst is like scattered noise.

## How well it does
bench/link.stet sends a message of 1,000,000 bytes in 8,065 blocks by the example's plan, and answers every request. Bits go as +1 or -1, and the noise is normal. A burst hits every piece, at a random place. The exact message arrived each time. The times are for both ends and the link, on one core.

| Damage | Blocks finished by piece 0 | Most pieces for a block | Bits sent for each bit of message | Wrong decodings caught | Time |
|-|-|-|-|-|-|
| None | 8,065 | 1 | 1.29 | 0 | 0.3 s |
| Noise of deviation 0.5 | 8,065 | 1 | 1.29 | 0 | 0.3 s |
| Noise of deviation 0.6 | 2,775 | 2 | 1.42 | 1 | 0.5 s |
| Noise of deviation 0.7 | 1 | 4 | 1.65 | 1 | 1.7 s |
| Noise of deviation 0.8 | 1 | 6 | 1.91 | 1 | 3.5 s |
| Noise of deviation 1.0 | 0 | 8 | 3.35 | 0 | 4.8 s |
| Bursts of 64 bits scored 0 | 8,065 | 1 | 1.29 | 0 | 0.3 s |
| Bursts of 16 inverted bits | 8,065 | 1 | 1.29 | 0 | 0.3 s |
| Bursts of 32 inverted bits | 1,162 | 6 | 1.61 | 13 | 1.6 s |
| Bursts of 64 inverted bits | 0 | 21 | 3.53 | 0 | 5.7 s |

bench/main.stet sends single blocks through normal noise, on one core of a recent Xeon. Eb/N0 is the energy for a bit of payload over the density of the noise, and speeds count the payload only.

| Payload + parity + extra | Eb/N0 | Bits flipped | Blocks | Stuck | Wrong | Decoding |
|-|-|-|-|-|-|-|
| 64 + 64 | 3 dB | 7.9% | 100,000 | 1,420 | 58 | 20 Mbit/s |
| 1,024 + 256 | 3.5 dB | 2.9% | 100,000 | 50 | 1 | 180 Mbit/s |
| 1,024 + 1,024 | 2 dB | 10.4% | 100,000 | 3 | 0 | 90 Mbit/s |
| 1,024 + 256 + 768 | 2 dB | 10.4% | 100,000 | 58 | 0 | 70 Mbit/s |
| 16,384 + 16,384 | 1.2 dB | 12.6% | 1,000 | 0 | 0 | 50 Mbit/s |
| 1,000,000 + 1,000,000 | 1.2 dB | 12.6% | 5 | 0 | 0 | 9 Mbit/s |

## What's proved
`stet prove` proves the rules below for every input. Their claims are in messages.stet, sender.stet, receiver.stet, ldpc.stet, measurements.stet and proved.stet. They assume that memory doesn't run out, that Stet's own libraries work as they say, and that both ends use the same code, or the same plan, number and length.

A call is proved not to panic only where that's said below. The other rules hold whenever the call returns.

A piece or a block is *undamaged* if every score or measurement has the right sign, however weak it is. One that's zero or not a number has no sign, and counts as damage.

**Messages**
- You get a block's bytes only if its scores decoded to bits for which every check holds and the checksum matches. They never change afterwards, and the message is those bytes, in order.
- The undamaged first pieces give the exact message, in any order and whatever the limit on rounds, unless wrong scores were added too, or you forget a block after its piece.
- Scores that are all right or 0 never give a wrong byte, whatever you add, attempt or forget, in whatever order.
- An attempt that doesn't return the message lists just the unfinished blocks, in order. Each has the reason that decoding it afresh would give, and the piece heard least, the lowest on a tie.
- Attempting one block changes no other, and no finished bytes. Attempting each by itself, in any order, leaves the receiver just as a whole attempt does, and gives the same reasons and requests.
- Until a block is finished, each score is added to its own bit's total. None is lost unless you forget that block.
- Forgetting an unfinished block leaves it as in a new receiver. It changes no other block, and no finished bytes.
- A piece for an unfinished block counts as one hearing, unless it's silent. Then it counts as a quarter if anything of the block has been heard, and changes nothing else.
- A plan, a block, a piece or a count of scores is refused just when it should be, and a refused piece changes nothing.

**Measurements**
- A complete block whose measurements all have the right sign gives its exact payload, however faint they are, with any accepted gain. Such first pieces give the exact message.
- A measurement always counts for its own bit, however large or faint it is. One that's zero or not a number counts for neither.
- With one gain, a stronger measurement never counts for less than a weaker one, even if they're for different bits.
- A measurement that has a sign counts for its size times the gain, rounded by `F64.round` and kept between 1 and 127. An infinity counts for 127.
- Each is added to its own bit's total, unless its message's block is finished. No other total or block changes.
- Measurements are refused just when the gain is bad, or scores would be refused too. A bad gain is named only if nothing else is wrong. A refusal changes nothing.

**Building**
- Any sizes with enough parity build a code of those sizes, for any seed, without a panic or an endless loop. That stops at blocks of 2^48 bits, which is all that a list can hold.
- Other sizes are refused, and the refusal names the least parity that would be accepted.
- No two checks share more than one bit.
- No check is empty or lists a bit twice. Every bit is in some check, and each payload bit is in at least two.

**Encoding and receiving**
- `encode` turns any payload of the right size into a valid block that starts with it. It always ends, and never panics.
- Added scores are summed exactly, and a piece that doesn't fit the block changes nothing.
- `bits_of` and `bytes_of` keep every bit.

**Decoding**
- Success is declared only when every check holds for the block that's returned, and the payload is the start of that block. If any score was wrong, [that may not be the block that was sent](#a-single-blocks-payload-can-be-wrong).
- A failure lists exactly the checks that don't hold for the guess that comes with it, and there's at least one.
- A complete, undamaged block decodes to its exact payload, whatever the limit on rounds. Encoding it, adding its scores and decoding them can't panic.
- An undamaged block also decodes without its extra parity, or with any part of it.
- Scores that are all right or 0 never give a wrong payload, or a wrong bit in a stuck guess, however they're split up and repeated. That doesn't say how many missing bits are recovered.
- Decoding runs at most `max_rounds` rounds, even if it's stuck, and a success reports how many it ran.
- `decode` always ends. It can't panic, except in adding up the scores' strengths or the checks' lengths. Those sums are checked at run time, and would take 2^56 scores, or that many bits in the checks, to overflow.

## What's only tested
These rules have tests, but no proof. `stet test --scripts` runs them.

- Messages get through noise and bursts, and do so quickly.
- The checksum is a CRC-32C that notices wrong bytes and stray pieces. The proofs take it as it's written.
- Pieces are shuffled. They stay the same from one version to the next, and so does a seed's code. Asking for more extra parity doesn't change the earlier bits.
- Attempting one block doesn't get slower with more blocks, and neither kind of attempt decodes an unchanged block again.
- A measurement's halves go away from zero, and `scores_of` gives the right scores.
- The calls on messages don't panic, and nor does `add_measurements`. Nor do `bits_in` and repeated calls of `add`, on valid arguments.
- Damage is repaired, and extra parity helps. What a check tells its bits in one step is proved to follow the min-sum rule, but the whole decoder is only compared with a plain version.
- Right scores don't spoil a noisy block that decodes, however they pile up. The decoder rescales the totals, and that's proved to keep their signs, but not their relative strengths.
- A single block's payload is wrong as often as is said above, including in the tables of noise, strong wrong scores and bursts.
- A check covers no more bits than is said above, and the least parity is quick to build.

Most of the other times and counts on this page were measured by hand, and no test repeats them.

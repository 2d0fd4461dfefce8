# ldpc
A Stet package that builds low-density parity-check codes, and repairs damaged blocks from integer confidence scores. Parity can be held back and sent later, adding to the evidence already gathered.

Add it to a project with `stet add DIR scope/ldpc`, where DIR is this folder.

```stet
import scope/ldpc { Code, Receiver }

fn main() {
  // Both ends build the same code.
  payload = ldpc.bits_of("Low tide is at 06:40.")
  code = Code(seed: 7, payload_bits: payload.size, parity_bits: 64, extra_bits: 128)
  block = code.encode(payload)
  first = payload.size + 64

  // A positive score says 0, a negative one says 1, and 0 says nothing. Here 80 bits are lost.
  var scores = ldpc.scores_of(block, 20)
  scores[..80].fill(0)

  var receiver = Receiver(code)
  receiver.add(0, scores[..first])
  if receiver.decode() is :stuck(stuck) {
    Console.print("{stuck.unmet_checks.size} checks don't hold, so ask for more parity")
    receiver.add(first, scores[first..])
  }

  match receiver.decode() {
    :decoded(decoded) => Console.print(ldpc.bytes_of(decoded.payload).utf8_lossy())
    :stuck(_) => Console.print("too damaged")
  }
}
```

demo/main.stet does the same over a noisy link. Build it with `stet build demo/main.stet -o tmp/demo`.

| Call | What it does |
|-|-|
| `Code(seed, payload_bits, parity_bits, extra_bits = 0)` | Builds a code. It fails with `TooLittleParity`, which says how much would do, if the parity is below about √(2 × payload). |
| `code.encode(payload)` | Returns the payload, then the parity, then the extra parity. Send as much of the start as you like, though less than the first parity protects it poorly. |
| `code.bits_in(check)` | Lists the bits that a check covers. It holds if an even number of them are 1. |
| `Receiver(code)` | Starts gathering evidence for one block. |
| `receiver.add(start, scores)` | Adds scores (`i8`, on any one scale) from that position on. Pieces may come in any order, and repeats add up. |
| `receiver.decode(max_rounds = 50)` | Returns `:decoded`, with the payload and the whole block, or `:stuck`, with its last guess and the checks that don't hold for it. |
| `bits_of`, `bytes_of`, `scores_of` | Convert bytes to bits and back, and bits to scores. |

## A decoded payload can be wrong
Damage can turn one valid block into another, and then every check holds for the wrong payload. **If a wrong payload would be costly, put a checksum in it.**

With scattered noise that's rare. It's likeliest with a short block, with little of the parity sent, or with parity below about 3 × √payload, where each payload bit is in only two checks.

**Hold parity back with `extra_bits`, and not by cutting `parity_bits` short.** The decoder accepts that too, and works out the parity that's missing, so its checks hold without having tested much. For 1,000 + 47 bits with one bit of the parity sent, a single wrong bit gives a wrong payload. For 16,384 + 16,384 with 1,024 sent, it leaves the decoder stuck, though a code built for 1,024 repairs it.

**With a burst of inverted bits it's common,** even in a long block, or with all of the parity sent. This is what 64 adjacent inverted bits do, starting at each multiple of 32, with seed 7 and equally sure scores.

| Payload + parity + extra | Places | Repaired | Stuck | Wrong | Wrong if shuffled |
|-|-|-|-|-|-|
| 256 + 256 | 15 | 0 | 13 | 2 | 0 |
| 1,024 + 256 | 39 | 0 | 29 | 10 | 0 |
| 1,024 + 256 + 768 | 63 | 55 | 0 | 8 | 0 |
| 4,096 + 512 | 143 | 36 | 84 | 23 | 0 |

Shorter bursts can do it too, and so can those that start elsewhere. If your link has bursts:
- Score any stretch that you distrust as 0, since missing bits alone never give a wrong payload.
- Send each piece's bits in a shuffled order that both ends know, and put the scores back in order before you add them. A burst is then like scattered noise.

## How well it does
These are from bench/main.stet, with normal noise, on one core of a recent Xeon. Speeds count the payload only.

| Payload + parity + extra | Eb/N0 | Bits flipped | Blocks | Stuck | Wrong | Decoding |
|-|-|-|-|-|-|-|
| 64 + 64 | 3 dB | 7.9% | 100,000 | 1,420 | 58 | 20 Mbit/s |
| 1,024 + 256 | 3.5 dB | 2.9% | 100,000 | 50 | 1 | 180 Mbit/s |
| 1,024 + 1,024 | 2 dB | 10.4% | 100,000 | 3 | 0 | 90 Mbit/s |
| 1,024 + 256 + 768 | 2 dB | 10.4% | 100,000 | 58 | 0 | 70 Mbit/s |
| 16,384 + 16,384 | 1.2 dB | 12.6% | 1,000 | 0 | 0 | 50 Mbit/s |
| 1,000,000 + 1,000,000 | 1.2 dB | 12.6% | 5 | 0 | 0 | 9 Mbit/s |

A check covers only a few bits if there's plenty of parity: at most 8 for 2,048 + 2,048. With less, it can cover up to about 5 × payload / parity + 5, and 100,000 + 948 has checks of over 300. A check of the extra parity covers at most 17.

A million bits take about 0.1 s to build with plenty of parity, and 0.5 s with the least. Building is slowest with two or three times the least, where the time grows much faster than the payload: 3 s for 1,000,000 + 2,832 bits, and 40 s for 4,000,000 + 5,660.

Beliefs are 16 bits wide, so extra parity beyond a few thousand times the payload repairs less than it could.

## What's proved
The claims are in ldpc.stet and proved.stet. They assume that memory doesn't run out, and that Stet's own libraries work as they say.

**Building**
- Any sizes with enough parity build a code of those sizes, for any seed, without a panic or an endless loop. That stops at blocks of 2^48 bits, which is all that a list can hold.
- Other sizes are refused, and the refusal names the least parity that would be accepted.
- No two checks share more than one bit.
- No check is empty or lists a bit twice. Every bit is in some check, and each payload bit is in at least two.

**Encoding and receiving**
- `encode` turns any payload of the right size into a valid block that starts with it. It always ends, and never panics.
- Added scores are summed exactly, and a piece that doesn't fit the block changes nothing. That covers the calls of `add` that return.

**Decoding**
- Success is declared only when every check holds for the block that's returned, and the payload is the start of that block.
- A failure lists exactly the checks that don't hold for the guess that comes with it, and there's at least one.
- A complete, undamaged block decodes to its exact payload, however weak its scores are and whatever the limit on rounds. Encoding it, adding its scores and decoding them can't panic.
- Scores that are all right or 0 never give a wrong payload, or a wrong bit in a stuck guess, however they're split up and repeated. That doesn't say how many missing bits are recovered.
- Decoding runs at most `max_rounds` rounds, even if it's stuck, and a success reports how many it ran.
- `decode` always ends. It can't panic on any scores, apart from what the proof leaves out: the totals' magnitudes, their sum, and the count of the code's edges. Those are checked at run time, and would take 2^56 scores or edges to overflow.

## What's only tested
- That damage is repaired, that extra parity helps, and that a block decodes without its extra parity. Each layer's update is proved to follow the min-sum rule, but the whole decoder is only compared with a plain version.
- That right scores don't spoil a noisy block that decodes, however they pile up. The proofs cover the scores' signs through scaling, but not their strengths.
- How much damage it takes to get a wrong payload, including the table of bursts.
- How many bits a check covers, and that the least parity is quick to build.
- That a seed gives the same code from one version to the next, and that asking for more extra parity doesn't change the earlier bits.
- That `bits_in` and repeated calls of `add` don't panic on valid arguments, and the three conversions.

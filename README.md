# ldpc
A Stet package that builds low-density parity-check codes, and repairs damaged blocks from integer confidence scores. Parity can be held back and sent later, adding to the evidence already gathered.

Add it to a project with `stet add DIR scope/ldpc`, where DIR is this folder.

```stet
import scope/ldpc { Code, Receiver }

fn main() {
  // Both ends build the same code.
  payload = ldpc.bits_of("Low tide is at 06:40.")
  code = Code(seed: 7, payload_bits: payload.size, parity_bits: 64, extra_bits: 128)
  block = code.encode(payload)
  first = payload.size + 64

  // A positive score says 0, a negative one says 1, and 0 says nothing. Here 80 bits are lost.
  var scores = ldpc.scores_of(block, 20)
  scores[..80].fill(0)

  var receiver = Receiver(code)
  receiver.add(0, scores[..first])
  if receiver.decode() is :stuck(stuck) {
    Console.print("{stuck.unmet_checks.size} checks don't hold, so ask for more parity")
    receiver.add(first, scores[first..])
  }

  match receiver.decode() {
    :decoded(decoded) => Console.print(ldpc.bytes_of(decoded.payload).utf8_lossy())
    :stuck(_) => Console.print("too damaged")
  }
}
```

demo/main.stet does the same over a noisy link. Build it with `stet build demo/main.stet -o tmp/demo`.

| Call | What it does |
|-|-|
| `Code(seed, payload_bits, parity_bits, extra_bits = 0)` | Builds a code. It fails with `TooLittleParity`, which says how much would do, if the parity is below about √(2 × payload). |
| `code.encode(payload)` | Returns the payload, then the parity, then the extra parity. Send as much of the start as you like. |
| `code.bits_in(check)` | Lists the bits that a check covers. It holds if an even number of them are 1. |
| `Receiver(code)` | Starts gathering evidence for one block. |
| `receiver.add(start, scores)` | Adds scores (`i8`, on any one scale) from that position on. Pieces may come in any order, and repeats add up. |
| `receiver.decode(max_rounds = 50)` | Returns `:decoded`, with the payload and the whole block, or `:stuck`, with its last guess and the checks that don't hold for it. |
| `bits_of`, `bytes_of`, `scores_of` | Convert bytes to bits and back, and bits to scores. |

**Heavy damage can turn one valid block into another,** and then every check holds for the wrong payload. That's likeliest with a short block, with little of the parity sent, or with parity below about 3 × √payload, where each payload bit is in only two checks. If a wrong payload would be costly, put a checksum in it.

## How well it does
These are from bench/main.stet, with normal noise, on one core of a recent Xeon. Speeds count the payload only.

| Payload + parity + extra | Eb/N0 | Bits flipped | Blocks | Stuck | Wrong | Decoding |
|-|-|-|-|-|-|-|
| 64 + 64 | 3 dB | 7.9% | 100,000 | 1,420 | 58 | 20 Mbit/s |
| 1,024 + 256 | 3.5 dB | 2.9% | 100,000 | 50 | 1 | 180 Mbit/s |
| 1,024 + 1,024 | 2 dB | 10.4% | 100,000 | 3 | 0 | 90 Mbit/s |
| 1,024 + 256 + 768 | 2 dB | 10.4% | 100,000 | 58 | 0 | 70 Mbit/s |
| 16,384 + 16,384 | 1.2 dB | 12.6% | 1,000 | 0 | 0 | 50 Mbit/s |
| 1,000,000 + 1,000,000 | 1.2 dB | 12.6% | 5 | 0 | 0 | 9 Mbit/s |

## What's proved
These hold for every call that returns.
- Success is declared only when every check holds for the block that's returned, and the payload is the start of that block.
- A failure lists exactly the checks that don't hold for the guess that comes with it, and there's at least one.
- A complete, undamaged block decodes to its exact payload, however weak its scores are and whatever the limit on rounds. That relies on `encode` giving a valid block that starts with the payload, which is checked on every call, and would panic otherwise.
- No two checks in a code share more than one bit. A code has the sizes that were asked for, and is refused only for too little parity.
- Added scores are summed exactly, and a piece that doesn't fit the block changes nothing.

## What's only tested
- That damage is repaired, that extra parity helps, and that a block decodes without its extra parity. The message passing is compared with a plain version, and keeps to its limit on rounds.
- That scores which are all right or 0 never give a wrong payload.
- That every bit is in some check, that a seed always gives the same code, and that asking for more extra parity doesn't change the earlier bits.
- That no call panics or runs for ever on valid arguments, and the three conversions.

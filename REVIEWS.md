# Reviews

## 2027-01-08, at 8f5aa46
**No bug found.** All of this was tried through callers that aren't committed. "The README's plan" is `Plan(7, 124, 256, 768, 200)`.

### What was tried
- 2,500 random codes, from the least parity up, with each bit inverted in turn and then missing. Every one was repaired, and the checks were about as short as README.md says.
- Seven minutes of random plans and lengths, with noise of deviation up to 2, gains that change from piece to piece, and pieces of another message. Each gave the exact message, apart from some that also had spikes (see 2).
- 200,000 measurements in an optimized build, against a plain rounding: the floats around each half, NaNs, infinities, and the least and greatest gains. None differed.
- Right scores repeated up to 2,100 times over parts of noisy blocks that had been heard up to 32 times. None was spoiled.
- Building 26 extreme sizes, of up to 10 million bits. The slowest took 5 s.
- README.md's three examples, from a new project, and six rows of its tables of noise and bursts. The counts matched.

### For the owner to decide
Each of these follows the spec and the tickets, but could hurt a user.

1. **One wrong measurement can give a single block a wrong payload.** Take `Code(7, 4096, 512)`, and give every bit as exactly +1 or -1 with gain 24, except for one that's 6.0 the wrong way. At 128 of the 4,608 places it's `:decoded` with a wrong payload, and at 1,184 it's stuck. That code has valid blocks only 4 bits apart, such as at bits 608, 1008, 4507 and 4550, so the wrong block really is the better fit. Seeds 1 and 3 give 96 wrong, and seed 2 none. README.md warns of short blocks, scarce parity and bursts, and this is none of those. In a message, the checksum caught all 128. Should README.md warn of spikes?
2. **A spike costs more with a lower gain,** since it counts as 127 at any gain. With the README's plan, one wrong measurement of 1,000 in an otherwise perfect piece 0 leaves the block unfinished at 64 of 1,280 places with gain 24, at 992 with gain 16, and at all of them with gain 8. With gain 4, spikes on 1% of the bits and little parity, many messages hadn't arrived after every piece was sent 60 times.
3. **An attempt after every piece takes quadratic time,** since each lists every unfinished block. README.md says to "make attempts as a long message arrives", but not how often. With the README's plan, an undamaged 20 MB message takes 138 s that way, and 4 s with an attempt after every 1,000 pieces. Should there be a call that tries just one block?
4. **A burst that always hits the same place can stop a message for good,** since a repeat is sent in the same order. With the README's plan, and the first 64 bits of every piece inverted, none of 100 blocks had finished after 200 pieces each. The same goes for 48 bits from place 100. README.md's table has bursts at random places, where 64 bits get through.
5. **A piece that's never heard is asked for without end.** If piece 1 always comes as zeros, the requests are 0, 1, 1, 1 and so on, and pieces 2 to 4 are never tried. Likewise, measurements of 0.02 and -0.02 with gain 24 are still `:nothing_heard` after 1,000 repeats.
6. **A short last block's code is built again for each message, at each end.** `Plan(7, 500_000, 5660, 0, 1)` takes 47 s, and a receiver for 499,999 bytes then takes 50 s more. README.md warns of this.
7. **A message's number and length are taken on trust.** If a number is used twice for one length, a stale piece is returned as the message, as README.md warns. A receiver takes about 80 bytes for each block before it hears anything, so a length from a damaged header, such as 2^56, ends the program for lack of memory. A plan with 2^53 bytes per block panics, and isn't refused.

The wrong payloads that the owner has already accepted are still as README.md gives them: 10 of 39 inverted bursts for 1,024 + 256, and one wrong bit for 1,000 + 47 with one bit of the parity sent.

## 2027-01-08, at abda2c6
**No bug found.** This looked where the review above didn't, again through callers that aren't committed. Noise is normal, on bits sent as +1 or -1, and is given as measurements with gain 24.

### What was tried
- 3,000 random codes with noisy, piled-up measurements, in an optimized build, a development build, under valgrind, and as JavaScript and WebAssembly. All five gave the same digest of their blocks, rounds, guesses and unmet checks.
- 30,000 random codes with scattered or adjacent missing bits, against a plain decoder that solves one check at a time. `decode` finished all 26,402 that it did, within 50 rounds.
- 20,000 random codes built again with more extra parity. The earlier bits never changed.
- Noise of deviation 0.3 to 10 on 27 codes, with up to a million bits of extra parity, and one to eight inverted bits on 15 codes. See 2 and 3.
- Messages by extreme plans, such as 1 byte per block, 1 bit per piece, and a 1-byte message with 800,000 bits of parity. Each arrived exactly.
- 500 tasks sharing one plan, with negative message numbers, and receivers copied partway through. Each message arrived, and no copy was affected by its original.
- Building a million bits with 24 amounts of parity. The slowest was 3,600 bits, at 9 s, which is in the range that README.md warns of.
- `stet release` and `stet prove deps` in a new project that uses the package. Both pass.

### For the owner to decide
1. **With the least parity, a noisy message takes minutes where a little more takes seconds.** That's the amount that `TooLittleParity` suggests, and a natural choice for someone who holds the rest back. These are for 1,000,000 bytes with noise of deviation 0.7, answering every request. The message was exact whenever it arrived.

   | Plan | Most pieces for a block | Time |
   |-|-|-|
   | `Plan(7, 1500, 157, 12000, 600)`, the least | 23 | 321 s, and a second run was stopped at 450 s |
   | `Plan(7, 1500, 180, 11977, 600)` | 22 | 11 s |
   | `Plan(7, 1500, 256, 11901, 600)` | 22 | 5 s |
   | `Plan(7, 124, 47, 977, 200)`, the least | 7 | 37 to 74 s |
   | `Plan(7, 124, 256, 768, 200)` | 4 | 1 to 2 s |

   It isn't counted as a bug, since these are different codes, and nothing promises a speed for the slow ones. But README.md says that the least parity is quick to build, and never that it's slow to decode. Should it, or should the refusal also name an amount that works well?
2. **Extra parity doesn't make up for scarce first parity, and the payload can be wrong.** With all of the parity sent and noise of deviation 1.5, `Code(7, 1024, 47, 8000)` gave 155 wrong payloads and 88 stuck in 1,000 blocks. `Code(7, 1024, 256, 7791)`, which is just as long, gave none of either. README.md warns of "parity below about 3 × √payload", but doesn't say that only `parity_bits` counts, and it advises holding parity back with `extra_bits`.
3. **The weak code in 1 of the review above needs no spike.** With noise of deviation 0.45, `Code(7, 4096, 512)` gave 20 wrong payloads in 100,000 blocks, and was never stuck, so every failure was silent. Seeds 1, 2 and 3 gave 3, 0 and 1. Just two inverted bits can do it too, as they did once in 20,000 tries.
4. **A piece 0 that's almost all lost isn't asked for again until every other piece has been.** One score that isn't 0 makes it heard. With `Plan(7, 1500, 1200, 48000, 600)` and a perfect link from then on, the block took 80 more pieces, or 48,000 bits, where a repeat of piece 0 has 13,232.
5. **A block can't forget junk.** With the README's plan, answer one request with measurements that are all 6.0, as from a jammed radio. It then takes 25 perfect pieces to finish the block, and after 100 such answers it takes 527. NOTES.md says that a wrong piece has to be outweighed. The only way out is a new receiver, which also forgets the finished blocks. Should there be a call that clears one block?
6. **Distinct message numbers don't rule out every stray piece.** For two messages of 2,600,000 bytes by the README's plan, block 0 of message 0 is accepted as block 20,418 of message 69,039. That pair was searched for, and is within README.md's 1 chance in 4 billion. But the comment on `MessageSender.new` says that a stray piece "can't" pass.

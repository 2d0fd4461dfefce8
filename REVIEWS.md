# Reviews

## 2027-01-08, at 8f5aa46
**No bug found.** All of this was tried through callers that aren't committed. "The README's plan" is `Plan(7, 124, 256, 768, 200)`.

### What was tried
- 2,500 random codes, from the least parity up, with each bit inverted in turn and then missing. Every one was repaired, and the checks were about as short as README.md says.
- Seven minutes of random plans and lengths, with noise of deviation up to 2, gains that change from piece to piece, and pieces of another message. Each gave the exact message, apart from some that also had spikes (see 2).
- 200,000 measurements in an optimized build, against a plain rounding: the floats around each half, NaNs, infinities, and the least and greatest gains. None differed.
- Right scores repeated up to 2,100 times over parts of noisy blocks that had been heard up to 32 times. None was spoiled.
- Building 26 extreme sizes, of up to 10 million bits. The slowest took 5 s.
- README.md's three examples, from a new project, and six rows of its tables of noise and bursts. The counts matched.

### For the owner to decide
Each of these follows the spec and the tickets, but could hurt a user.

1. **One wrong measurement can give a single block a wrong payload.** Take `Code(7, 4096, 512)`, and give every bit as exactly +1 or -1 with gain 24, except for one that's 6.0 the wrong way. At 128 of the 4,608 places it's `:decoded` with a wrong payload, and at 1,184 it's stuck. That code has valid blocks only 4 bits apart, such as at bits 608, 1008, 4507 and 4550, so the wrong block really is the better fit. Seeds 1 and 3 give 96 wrong, and seed 2 none. README.md warns of short blocks, scarce parity and bursts, and this is none of those. In a message, the checksum caught all 128. Should README.md warn of spikes?
2. **A spike costs more with a lower gain,** since it counts as 127 at any gain. With the README's plan, one wrong measurement of 1,000 in an otherwise perfect piece 0 leaves the block unfinished at 64 of 1,280 places with gain 24, at 992 with gain 16, and at all of them with gain 8. With gain 4, spikes on 1% of the bits and little parity, many messages hadn't arrived after every piece was sent 60 times.
3. **An attempt after every piece takes quadratic time,** since each lists every unfinished block. README.md says to "make attempts as a long message arrives", but not how often. With the README's plan, an undamaged 20 MB message takes 138 s that way, and 4 s with an attempt after every 1,000 pieces. Should there be a call that tries just one block?
4. **A burst that always hits the same place can stop a message for good,** since a repeat is sent in the same order. With the README's plan, and the first 64 bits of every piece inverted, none of 100 blocks had finished after 200 pieces each. The same goes for 48 bits from place 100. README.md's table has bursts at random places, where 64 bits get through.
5. **A piece that's never heard is asked for without end.** If piece 1 always comes as zeros, the requests are 0, 1, 1, 1 and so on, and pieces 2 to 4 are never tried. Likewise, measurements of 0.02 and -0.02 with gain 24 are still `:nothing_heard` after 1,000 repeats.
6. **A short last block's code is built again for each message, at each end.** `Plan(7, 500_000, 5660, 0, 1)` takes 47 s, and a receiver for 499,999 bytes then takes 50 s more. README.md warns of this.
7. **A message's number and length are taken on trust.** If a number is used twice for one length, a stale piece is returned as the message, as README.md warns. A receiver takes about 80 bytes for each block before it hears anything, so a length from a damaged header, such as 2^56, ends the program for lack of memory. A plan with 2^53 bytes per block panics, and isn't refused.

The wrong payloads that the owner has already accepted are still as README.md gives them: 10 of 39 inverted bursts for 1,024 + 256, and one wrong bit for 1,000 + 47 with one bit of the parity sent.

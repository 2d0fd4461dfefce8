# Notes

## Open questions
None.

## Rules that must always hold
1. I'm told of success only when every parity check holds.
2. A failure lists the checks that don't hold, all of them and no others.
3. A complete, undamaged block always decodes to my exact payload, and the undamaged first pieces, in any order, always give my exact message. Measurements that all have the right sign are undamaged, however faint they are.
4. No two checks in a built code share more than one bit.
5. Scores that I add later add to those that I've already given, and their order doesn't matter. None is lost unless I ask to forget its block, or it's for a message's block that's finished, whose scores are dropped and whose pieces are ignored. Order does matter to requests, which depend on whether silence came before anything of the block was heard.
6. A bit that there's no evidence for is never guessed. If every score that I give has the right sign or is 0, I never get a wrong payload or a wrong byte.
7. The same seed and sizes always build the same code, and the same plan and message always give the same pieces. So a sender and a receiver agree, in later versions too.
8. I get a message's block as bytes only if every parity check held and its checksum matched, and they never change afterwards. The message is those bytes, in order.
9. A piece or measurements that are refused change nothing.
10. A measurement never counts for the opposite bit, however large it is.
11. With one gain, a stronger measurement never counts for less than a weaker one.
12. Forgetting or attempting one block changes no other block, and no finished bytes.
13. Attempting each block by itself, in any order, does just what a whole attempt does.

## Other rules
### Measurements
- Measurements and gains are 64-bit floats, and so is the product that's rounded. So 0.3 with gain 5 is 1.5 and counts as 2, though the float 0.3 is slightly under three tenths. A product too large for a float counts as the limit.
- Each call's measurements are rounded before they're added, so 0.001 and then -0.06 with gain 24 count as 1 and -1, and cancel out.

### Messages
- A block's payload is its bytes and then their checksum, each with its highest bit first. The checksum is the CRC-32C of the message's number, the message's length and the block's number, as 8 big-endian bytes each, and then the block's bytes.
- A short last block has a code of its own size, with the plan's seed and parity.
- Piece n is shuffled by stream n of the plan's seed. So the order is the same for every block of one size, in every message.
- A message's number can be any Int, even a negative one.
- A plan with 0 bits per piece is refused even if it has no extra parity. Of several faults, the bytes per block are named first, then the bits per piece, then the parity. For a piece it's the block, then the piece, then the count of scores.
- Reading a block that doesn't exist is refused.
- Pieces whose scores cancel out still count as heard, and as a change to the scores. Such a block is listed with checks that don't hold, and silence counts for it.
- Only a block's latest decoding is remembered, whichever kind of attempt made it. Any other limit on rounds, higher or lower, decodes it again.

### Single blocks
- A check with an unknown bit doesn't hold, or silence would decode as a block of zeros.
- A payload with none of its parity is never taken on trust, even if it's undamaged. The decoder reports that it's stuck.
- A bit of extra parity that wasn't received is worked out from the others, so it can't make a check fail by itself.
- Being very sure of some bits, as after many repeats, mustn't cost the others their confidence. `decode` caps a total at 8 to 16 times the weakest of the `payload_bits` strongest, and keeps weak totals apart when it scales down.
- Each `decode` starts afresh from the exact sums of the scores, so an earlier attempt doesn't affect it.
- A code needs at least 5 bits of parity. Its payload may be empty, and no size has an upper limit but memory. A block beyond 2^48 bits, which no list could hold, panics.
- A check may cover just its own bit of parity, which is then always 0. That happens with payloads of a few dozen bits or less, and with longer ones once the parity passes about 8 times the payload: 279 checks for 1,025 + 256 + 20,000 bits. Avoiding it would change those codes, against rule 7.
- `parity_bits` and `extra_bits` aren't interchangeable. Moving bits from one to the other can give a different code.

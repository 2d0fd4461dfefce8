# Notes

## Open questions
- **Should a code resist bursts by itself?** The spec doesn't ask for that, and a burst of inverted bits often decodes to a wrong payload (README.md has the counts). Up to 32 adjacent bits make a column, and two or three inverted columns can cancel out in every check. Shuffling the block inside the package would cure it, but would change every seed's code, against rule 7, and add work to each call. So it's left to the caller.
- **Should `decode` declare success before the first parity has arrived?** The spec lets parity be held back, and doesn't say how much. Here missing parity is worked out, so with a single bit of it every check can hold for a damaged payload. The alternative is to stay stuck until some least amount is heard, which would also refuse blocks that are right.
- The spec says that each check covers "only a few bits", but not how many. Scarce parity forces long checks: for 100,000 + 948 bits they average over 200. Such sizes are accepted.
- The spec gives no sign for a score. This follows the usual log-likelihood ratio: a positive score says 0, a negative one says 1, and 0 says nothing.
- The spec doesn't say whether a check holds when nothing is known about one of its bits. Here it doesn't, or silence would decode as a block of zeros.
- With too little parity, this package's layout can't keep every two checks from sharing two bits. Such sizes are refused, with the least parity that it accepts. Another layout could manage with slightly less, such as 46 bits in place of 47 for a payload of 1,000.

## Rules that must always hold
1. I'm told of success only when every parity check holds.
2. A failure lists the checks that don't hold, all of them and no others.
3. A complete, undamaged block always decodes to my exact payload.
4. No two checks in a built code share more than one bit.
5. Scores that I add later add to those that I've already given. None is lost, and their order doesn't matter.
6. A bit that there's no evidence for is never guessed. If every score that I give has the right sign or is 0, I never get a wrong payload.
7. The same seed and sizes always build the same code, so that a sender and a receiver agree.

## Other rules
- A payload with none of its parity is never taken on trust, even if it's undamaged. The decoder reports that it's stuck.
- A bit of extra parity that wasn't received is worked out from the others, so it can't make a check fail by itself.
- Being very sure of some bits, as after many repeats, mustn't cost the others their confidence. `decode` caps a total at 8 to 16 times the weakest of the `payload_bits` strongest, and keeps weak totals apart when it scales down. The receiver's own totals stay exact.
- Each `decode` starts afresh from the summed scores, so an earlier attempt doesn't affect it.
- A code needs at least 5 bits of parity. Its payload may be empty, and no size has an upper limit but memory. A block beyond 2^48 bits, which no list could hold, panics.
- A check may cover just its own bit of parity, which is then always 0. That happens with payloads of a few dozen bits or less, and with longer ones once the parity passes about 8 times the payload: 279 checks for 1,025 + 256 + 20,000 bits. Avoiding it would change those codes, against rule 7.
- `parity_bits` and `extra_bits` aren't interchangeable. Moving bits from one to the other can give a different code.

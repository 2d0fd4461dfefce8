// Fits a receiver's totals, which can be of any size, into the decoder's 16 bits.

// The totals are scaled until the strongest is this many bits wide.
const scaled_width = 9

// A total can be this many bits wider than those that decide the block, before it's capped.
const most_lead = 3

// Scaling down squeezes the weakest totals into this range, where they can still be told apart.
const weak_range = 24

// The discount is this many 32nds of the mean total. That's a tuned value, with no formula behind
// it, and changing it changes which blocks decode. For 16,384 + 16,384 bits at 1.2 dB,
// bench/main.stet takes the fewest rounds from 3 to 5, and at 16 about a tenth of its blocks stick.
const discount_32nds = 5

// Cuts down the totals that are far above the rest. It takes `payload_bits` totals to decide a
// block, and if fewer than that set the scale, the others would shrink to their bare signs.
pub simd fn capped(totals: [Int], payload_bits: Size) -> List<Int> {
  claim result.size == totals.size
    and every at, total in totals { result[at].sign() == total.sign() }
  claim never panics except [prelude.Int.abs]

  var magnitudes = 0
  for total in totals { magnitudes |= total.abs() }

  var width = magnitudes.bit_width()
  while width > most_lead + 1 {
    decreases width

    deciding = 1 << (width - most_lead - 1)
    if totals.count(total => total.abs() >= deciding) >= payload_bits { break }
    width -= 1
  }

  limit = Int.max_value() >> (63 - max(width, 1))
  totals.map(total => total.clamp(-limit, limit))
}

// `magnitudes` is as many bits wide as the strongest total, and `heard` counts those that aren't 0.
pub data Statistics { magnitudes: Int, sum: Int, heard: Int }

// This is only `pub` so that claims in other modules can name its sum as a possible overflow.
pub simd fn Statistics.of(totals: [Int]) -> Statistics {
  claim result.describes(totals)

  var magnitudes = 0, sum = 0, heard = 0
  for done, total in totals {
    invariant Statistics { magnitudes, sum, heard }.describes(totals[..done])

    magnitudes |= total.abs()
    sum += total.abs()
    heard += Int(total != 0)
  }

  Statistics { magnitudes, sum, heard }
}

// Totals are shifted `up` or `down`, to make the best use of 16 bits. `discount` is the most that's
// taken off a message. It's a share of the mean total, so the caller's own scale doesn't matter.
pub data Scale { up: Int, down: Int, discount: u16 }

pub fn Scale.of(totals: [Int]) -> Scale {
  claim result.fits(0) and every total in totals { result.fits(total) }
  claim never panics except [Statistics.of, prelude.Int.abs]

  statistics = Statistics.of(totals)
  width = statistics.magnitudes.bit_width()
  up = max(scaled_width - width, 0)
  down = max(width - scaled_width, 0)
  prove statistics.sum <= statistics.heard * (1 << width)
  prove (statistics.sum << up) >> down <= statistics.heard * 512
  mean = ((statistics.sum << up) >> down) / max(statistics.heard, 1)
  Scale { up, down, discount: u16(mean * discount_32nds / 32) }
}

// A weak total is shrunk no further than twice its square root. The strong ones may not be enough
// to decide the block, and bare signs repair much less.
pub fn Scale.apply(self, total: Int) -> i16 {
  proved require @fits(total)
  claim result.sign() == total.sign()
  claim never panics

  scaled = (total.abs() << @up).ceil_div(1 << @down)
  if scaled >= weak_range { return i16(total.sign() * scaled) }
  squeezed = (4 * min(total.abs(), weak_range * weak_range / 4)).isqrt()
  i16(total.sign() * max(scaled, min(squeezed, total.abs())))
}

pub spec fn magnitude(number: Int) -> Int { max(number, -number) }

spec fn Statistics.describes(self, totals: [Int]) -> Bool {
  0 <= @heard <= totals.size
    and 0 <= @magnitudes
    and 0 <= @sum <= @heard * @magnitudes
    and every total in totals { magnitude(total) <= @magnitudes }
}

// Says that a total fits in `scaled_width` bits once it's scaled.
pub spec fn Scale.fits(self, total: Int) -> Bool {
  0 <= @up <= scaled_width
    and 0 <= @down <= 63 - scaled_width
    and (@up == 0 or @down == 0)
    and magnitude(total) < 1 << (scaled_width - @up + @down)
}

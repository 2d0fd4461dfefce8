import bitset { BitSet }
import ldpc { Code, TooLittleParity }
import ./helpers { Recipe, all_checks, least_parity }

// Returns the checks that cover each bit.
fn checks_by_bit(code: Code) -> List<List<Int>> {
  var checks = List.filled(code.block_bits(), List<Int>())
  for check, bits in all_checks(code) {
    for bit in bits { checks[bit].push(check) }
  }

  checks
}

fn expect_well_formed(code: Code) {
  expect all_checks(code).all(bits => not bits.is_empty())

  var pairs = Set<(Int, Int)>()
  for bit, checks in checks_by_bit(code) {
    expect checks.size >= if bit < code.payload_bits() { 2 } else { 1 }
    for at, second in checks {
      for first in checks[..at] {
        expect first != second and not pairs.has((first, second))
        pairs.add((first, second))
      }
    }
  }
}

test "every bit is checked, and no two checks share more than one" (recipe: Recipe) {
  expect_well_formed(recipe.code())
}

test "that holds for every small size" {
  payload_bits = each(0..=24)
  expect_well_formed(Code(1, payload_bits, least_parity(payload_bits) + each(0..=12)))
}

test "that holds where parity is scarce" {
  expect_well_formed(Code(2, 2000, each(65, 66, 72, 90, 128, 160)))
}

test "a code has the sizes that were asked for" {
  code = Code(3, 1001, 333)
  expect (code.payload_bits(), code.check_count(), code.block_bits()) == (1001, 333, 1334)
}

test "each check covers only a few bits" {
  expect all_checks(Code(4, 2048, 2048)).all(bits => bits.size <= 8)
}

// The first parity's checks share out the payload's bits, so they grow as it gets scarce.
fn expect_sparse(code: Code, parity_bits: Size) {
  share = (5 * code.payload_bits()).ceil_div(parity_bits)
  for check, bits in all_checks(code) {
    expect bits.size <= if check < parity_bits { max(share + 5, 10) } else { 17 }
  }
}

test "no check covers much more than its share of the payload" (recipe: Recipe) {
  code = recipe.code()
  expect_sparse(code, code.check_count() - recipe.extra_bits)
}

test "that holds from the least parity to more than the payload" {
  parity_bits = each(92, 128, 190, 256, 512, 2000, 4000, 9000)
  expect_sparse(Code(4, 4000, parity_bits, extra_bits: 500), parity_bits)
}

// Each payload bit is in two checks, so these have to cover 211 of them on average.
test "checks are long where parity is scarce" {
  sizes = all_checks(Code(1, 100_000, 948)).map(bits => bits.size)
  expect sizes.max() == 326
}

test "too little parity is refused, with the least that would do" {
  expect Code(5, 1000, 46) fails TooLittleParity { payload_bits: 1000, least_parity_bits: 47 }
  expect Code(5, 1000, 47).check_count() == 47
  expect Code(5, 1, 4) fails TooLittleParity { payload_bits: 1, least_parity_bits: 5 }
}

test "the seed decides the code" {
  expect all_checks(Code(6, 100, 100)) == all_checks(Code(6, 100, 100))
  expect all_checks(Code(6, 100, 100)) != all_checks(Code(7, 100, 100))
}

// The code is linear, so these are the fewest flips that turn one valid block into another by
// changing one or two bits of its payload. A receiver can't notice damage of that shape.
test "no seed makes a code in which a few flips go unnoticed" {
  code = Code(each(0..60), 256, 256)
  singles = List.filled_by(256, one => {
    block = code.encode(List.filled_by(256, at => at == one))
    BitSet.of(List.filled_by(512, at => Size(at)).filter(at => block[at]))
  })

  // The lanes of a column are all alike, so the first bit need only be one from each column.
  for first in 0..256 by 32 {
    expect singles[first].count() >= 12
    for second in first + 1..256 {
      var both = copy singles[first]
      both.toggle_all(singles[second])
      expect both.count() >= 12
    }
  }
}

test "a small payload can have any amount of extra parity" {
  expect_well_formed(Code(8, each(0, 1, 12), 8, extra_bits: 1500))
}

test "a check can cover just one bit, which is extra parity and is 0" {
  code = Code(7, 1025, 256, 20_000)
  lone_bits = all_checks(code).filter(bits => bits.size == 1).map(bits => bits[0])
  expect lone_bits.size == 279

  block = code.encode(List.filled(1025, true))
  expect lone_bits.all(bit => bit >= 1025 + 256 and not block[bit])
}

// A sender and a receiver may have different versions, so a change to these breaks their link.
// There's one for each way that a core is built.
test "a seed's code never changes" {
  expect fingerprint(Code(1, 1024, 256, extra_bits: 9000)) == 905720291
  expect fingerprint(Code(2, 2000, 256)) == 732716527
  expect fingerprint(Code(3, 1000, 110)) == 341210225
  expect fingerprint(Code(-4, 1000, 47, extra_bits: 20)) == 38447390
}

fn fingerprint(code: Code) -> Int {
  var hash = 0
  for bits in all_checks(code) {
    for bit in bits.sorted() { hash = (hash * 31 + bit) % 1_000_000_007 }
    hash = hash * 37 % 1_000_000_007
  }

  hash
}

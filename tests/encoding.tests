import ldpc { Code, WrongPayloadSize }
import ./helpers { Recipe, is_codeword, least_parity, random_payload }

fn expect_encodes(code: Code, payload: [Bool]) {
  block = code.encode(payload)
  expect block[..payload.size] == payload
  expect is_codeword(code, block)
}

test "a block begins with its payload, and meets every check" (recipe: Recipe, seed: Int) {
  code = recipe.code()
  expect_encodes(code, random_payload(code, seed))
}

test "that holds for every small size" {
  payload_bits = each(0..=24)
  code = Code(1, payload_bits, least_parity(payload_bits) + each(0..=12))
  expect_encodes(code, random_payload(code, 1))
}

test "that holds on each side of a whole number of columns" {
  code = Code(2, each(511, 512, 513), each(255, 256, 257, 287, 2000))
  expect_encodes(code, random_payload(code, 2))
}

test "a payload of the wrong size is refused" {
  bits = each(0, 39, 41)
  expect Code(3, 40, 40).encode(List.filled(bits, true)) fails WrongPayloadSize {
    bits,
    expected: 40,
  }
}

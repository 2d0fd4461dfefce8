// Evidence that's much surer of some bits than of the rest.

import ldpc { Code }
import ./helpers { clean_scores, is_codeword, noisy_scores, payload_of, random_payload, receive }

test "hearing one bit again and again doesn't spoil a block that decodes" {
  code = Code(2, 1024, 1024)
  payload = random_payload(code, 0)
  block = code.encode(payload)
  var receiver = receive(code, noisy_scores(block, 0.81, 0))
  expect payload_of(receiver.decode()) == payload

  for _ in 0..200 { receiver.add(0, clean_scores(block[..1], 127)) }
  expect payload_of(receiver.decode()) == payload
}

test "nor does hearing as many bits as the payload has, most of them parity" {
  code = Code(1, 1024, 256, extra_bits: 768)
  payload = random_payload(code, 1)
  block = code.encode(payload)
  var receiver = receive(code, noisy_scores(block, 0.76, 1))
  expect payload_of(receiver.decode()) == payload

  for _ in 0..129 { receiver.add(960, clean_scores(block[960..1984], 127)) }
  expect payload_of(receiver.decode()) == payload
}

// Each has more noise than its signs alone can repair, and well under what its scores can.
table Link | payload_bits: Size | parity_bits: Size | extra_bits: Size | noise: F64 {
  light    | 1024               | 256               | 0                | 0.53
  heavy    | 1024               | 1024              | 0                | 0.76
  extended | 1024               | 256               | 768              | 0.76
}

type Divisor = Int where 1 <= it <= 8

// The size is cut short at the end of the block.
data Piece { start: u16, size: u16, repeats: u8 }

type Pieces = List<Piece> where it.size <= 3

test "right scores don't spoil a block that needs its confidence, however they pile up" (
  link: Link,
  divisor: Divisor,
  pieces: Pieces,
) {
  code = Code(1, link.payload_bits, link.parity_bits, link.extra_bits)
  payload = random_payload(code, 1)
  block = code.encode(payload)
  scores = noisy_scores(block, link.noise, 1)
  expect receive(code, scores.map(score => score.sign())).decode() is :stuck(_)

  // The caller's scale may be a small one.
  var receiver = receive(code, scores.map(score => score / i8(divisor)))
  expect payload_of(receiver.decode()) == payload
  for piece in pieces {
    start = Int(piece.start) % block.size
    sure = clean_scores(block[start..].first_items(piece.size), 127)
    for _ in 0..Int(piece.repeats) { receiver.add(start, sure) }
    expect payload_of(receiver.decode()) == payload
  }
}

test "extra parity that's too faint to help doesn't spoil it either" (sent: u16) {
  code = Code(1, 1024, 256, extra_bits: 4000)
  payload = random_payload(code, 1)
  block = code.encode(payload)
  var receiver = receive(code, noisy_scores(block[..1280], Link.light.noise, 1))
  faint = noisy_scores(block[1280..], 20.0, 2).map(score => score.sign())
  receiver.add(1280, faint.first_items(sent))
  expect payload_of(receiver.decode()) == payload
}

// This records a weakness. The wrong block is valid, and fits the scores better.
test "one strong wrong score can give a wrong payload" {
  code = Code(7, 4096, 512)
  var scores = List.filled(code.block_bits(), i8(24))
  scores[608] = -127
  wrong = List.filled_by(code.block_bits(), at => [608, 1008, 4507, 4550].has(at))
  expect is_codeword(code, wrong)
  expect receive(code, scores).decode() is :decoded(decoded) and decoded.block == wrong
}

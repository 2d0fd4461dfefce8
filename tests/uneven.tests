// Evidence that's much surer of some bits than of the rest.

import ldpc { Code }
import ./helpers { clean_scores, noisy_scores, payload_of, random_payload, receive }

test "hearing one bit again and again doesn't spoil a block that decodes" {
  code = Code(2, 1024, 1024)
  payload = random_payload(code, 0)
  block = code.encode(payload)
  var receiver = receive(code, noisy_scores(block, 0.81, 0))
  expect payload_of(receiver.decode()) == payload

  for _ in 0..200 { receiver.add(0, clean_scores(block[..1], 127)) }
  expect payload_of(receiver.decode()) == payload
}

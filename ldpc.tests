expect bits_of([0xa1]) == [true, false, true, false, false, false, false, true]
expect bytes_of([true, false, true]) == [0xa0]
expect scores_of([false, true], 127) == [127, -127]

test "bytes survive being turned into bits" (bytes: List<u8>) {
  expect bytes_of(bits_of(bytes)) == bytes
}

test "each failure explains itself" {
  expect "{TooLittleParity { payload_bits: 1000, least_parity_bits: 47 }}"
    == "a payload of 1000 bits needs at least 47 bits of parity"
  expect "{WrongPayloadSize { bits: 39, expected: 40 }}"
    == "the payload has 39 bits, but the code is for 40"
  expect "{OutsideBlock { start: 39, count: 2, block_bits: 40 }}"
    == "2 scores from position 39 don't fit in a block of 40 bits"
  expect "{BadGain { gain: -2.5 }}" == "the gain is -2.5, but it has to be finite and above 0"
}

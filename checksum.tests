const example = Label { message_number: 1, message_length: 300, block: 2 }

// These were worked out by another program, from the description in NOTES.md.
test "the checksum never changes" {
  expect checksum(example, "tide") == [0x57, 0x28, 0x81, 0x21]
  expect checksum(Label { ..example, message_number: -1 }, [0]) == [0x05, 0x5e, 0xe3, 0xfe]
}

test "sealed bytes come back" (label: Label, bytes: List<u8>) {
  expect unseal(label, seal(label, bytes)) == bytes
}

test "any one inverted bit is noticed" {
  var sealed = seal(example, "tide")
  sealed[each(0..8)] ^= u8(1) << each(0..8)
  expect unseal(example, sealed) is none
}

test "each part of the label is covered, even in its high bits" {
  step = 1 << each(0, 8, 32, 55)
  other = each(
    Label { ..example, message_number: 1 + step },
    Label { ..example, message_length: 300 + step },
    Label { ..example, block: 2 + step },
  )
  expect unseal(other, seal(example, "tide")) is none
}

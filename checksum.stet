// Ties a block's bytes to their place in a message. A change here breaks the link between a sender
// and a receiver with different versions.

import crc

// Says which block of which message some bytes are. Both ends know it, so it's never sent.
pub data Label { message_number: Int, message_length: Size, block: Size }

pub const checksum_bytes = 4

pub fn checksum(label: Label, bytes: [u8]) -> [u8; checksum_bytes] {
  claim never panics
  claim terminates

  var sum: u32 = 0
  for number in [label.message_number, label.message_length, label.block] {
    sum = crc.crc32c(sum, u64.wrap(number).be_bytes())
  }

  crc.crc32c(sum, bytes).be_bytes()
}

pub spec fn is_seal(label: Label, bytes: [u8], sealed: [u8]) -> Bool {
  sealed == bytes + checksum(label, bytes)
}

// Returns the bytes, and then their checksum.
pub fn seal(label: Label, bytes: [u8]) -> List<u8> {
  claim is_seal(label, bytes, result)

  bytes + checksum(label, bytes)
}

// Undoes `seal`, or returns none if the checksum doesn't match.
pub fn unseal(label: Label, sealed: [u8]) -> [u8]? {
  require sealed.size >= checksum_bytes
  claim if result is some(found) { is_seal(label, found, sealed) }
  claim every original: List<u8> {
    if is_seal(label, original, sealed) { result is some(found) and found == original }
  }

  bytes = sealed[..sealed.size - checksum_bytes]
  if sealed[bytes.size..] == checksum(label, bytes) { bytes } else { none }
}

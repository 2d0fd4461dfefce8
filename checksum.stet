// Ties a block's bytes to their place in a message. A change here breaks the link between a sender
// and a receiver with different versions.

import crc

// Says which block of which message some bytes are. Both ends know it, so it's never sent.
pub data Label { message_number: Int, message_length: Size, block: Size }

pub const checksum_bytes = 4

pub fn checksum(label: Label, bytes: [u8]) -> [u8; checksum_bytes] {
  var sum: u32 = 0
  for number in [label.message_number, label.message_length, label.block] {
    sum = crc.crc32c(sum, u64.wrap(number).be_bytes())
  }

  crc.crc32c(sum, bytes).be_bytes()
}

// Returns the bytes, and then their checksum.
pub fn seal(label: Label, bytes: [u8]) -> List<u8> { bytes + checksum(label, bytes) }

// Undoes `seal`, or returns none if the checksum doesn't match.
pub fn unseal(label: Label, sealed: [u8]) -> [u8]? {
  require sealed.size >= checksum_bytes

  bytes = sealed[..sealed.size - checksum_bytes]
  if sealed[bytes.size..] == checksum(label, bytes) { bytes } else { none }
}

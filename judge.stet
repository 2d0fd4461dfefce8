// Decides whether a block's scores give its bytes, by decoding them and testing the checksum.

part of messages

type Verdict = accepted(List<u8>) | rejected(Reason)

// This is the only source of a block's bytes.
fn judge(receiver: Receiver, label: Label, max_rounds: Size) -> Verdict {
  require receiver.code.payload_bits() % 8 == 0
  claim match receiver.decode(max_rounds) {
    :stuck(stuck) => result == :rejected(:unmet_checks(stuck.unmet_checks))
    :decoded(found) => match result {
      :accepted(bytes) => carries(receiver.code, label, found.block, bytes)
      :rejected(reason) => reason is :wrong_checksum
        and every bytes: List<u8> { not carries(receiver.code, label, found.block, bytes) }
    }
  }

  // If no total is against the block that was sent, then its core is enough to get its bytes.
  claim every bits: List<Bool> {
    every bytes: List<u8> {
      if carries(receiver.code, label, bits, bytes) and receiver.agrees_with(bits) {
        match result {
          :accepted(found) => found == bytes
          :rejected(_) => not receiver.has_core()
        }
      }
    }
  }

  match receiver.decode(max_rounds) {
    :stuck(stuck) => :rejected(:unmet_checks(stuck.unmet_checks))
    :decoded(found) => {
      sealed = ldpc.bytes_of(found.payload)
      prove every original: List<u8> {
        if carries(receiver.code, label, found.block, original) { is_seal(label, original, sealed) }
      } by {
        ldpc.bits_decide_bytes(found.payload, sealed, original + checksum.checksum(label, original))
      }

      bytes = checksum.unseal(label, sealed) else return :rejected(:wrong_checksum)
      :accepted(bytes)
    }
  }
}

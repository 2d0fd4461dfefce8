part of messages

// Gives the pieces of one message. Each block is encoded once, and kept with 8 bits to a byte.
pub type MessageSender { outline: Outline, encoded: List<List<u8>> }
  claim @encoded.size == @outline.block_count()

// Give each message its own number. A stray piece of another then has about 1 chance in 4 billion
// of passing for one of its own.
pub fn MessageSender.new(plan: Plan, number: Int, message: [u8]) -> MessageSender {
  claim identical(result.outline, Outline(plan, number, message.size)) and result.sends(message)

  outline = Outline(plan, number, message.size)
  encoded = List.filled_by(outline.block_count(), block => outline.encode(block, message))
  MessageSender { outline, encoded }
}

fn Outline.encode(self, block: Size, message: [u8]) -> List<u8> {
  proved require message.size == @length and block < @block_count()

  spec code = @format(block).code
  claim carries(code, @label(block), unpacked(result, code.block_bits()), @share_of(message, block))

  format = @format(block)
  start = block * @full.byte_count
  payload = ldpc.bits_of(checksum.seal(@label(block), message[start..start + format.byte_count]))
  bits = format.code.encode(payload) catch _ { panic("the code is built for this size") }
  packed = ldpc.bytes_of(bits)
  prove unpacked(packed, bits.size) == bits
  packed
}

pub fn MessageSender.block_count(self) -> Size { @outline.block_count() }

// Returns how many pieces each block has.
pub fn MessageSender.piece_count(self) -> Size { @outline.piece_count() }

// Returns a piece's bits, in the order to send them.
pub fn MessageSender.piece(self, block: Int, piece: Int) -> List<Bool>
    fails NoSuchBlock | NoSuchPiece {
  claim succeeds == (0 <= block < @block_count() and 0 <= piece < @piece_count())
  claim if succeeds {
    result == @outline.format(block).pieces.value[piece].bits_from(@bits(block))
  }

  wanted = @outline.piece(block, piece)
  packed = @encoded[block]
  wanted.order.map(offset => ldpc.bit_at(packed, wanted.start + offset))
}

// For claims: each block carries its own share of the message.
pub spec fn MessageSender.sends(self, message: [u8]) -> Bool {
  message.size == @outline.length and every block in 0..@encoded.size {
    carries(
      @outline.format(block).code,
      @outline.label(block),
      @bits(block),
      @outline.share_of(message, block),
    )
  }
}

spec fn MessageSender.bits(self, block: Size) -> [Bool] {
  require block < @encoded.size

  unpacked(@encoded[block], @outline.format(block).code.block_bits())
}

spec fn unpacked(bytes: [u8], count: Int) -> [Bool] {
  range_list(0, count).map(at => ldpc.is_one(bytes, at))
}

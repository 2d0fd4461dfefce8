part of messages

// Gives the pieces of one message. Each block is encoded once, and kept with 8 bits to a byte.
pub type MessageSender { outline: Outline, encoded: List<List<u8>> }

// Give each message its own number, so that a stray piece of another can't pass for one of its own.
pub fn MessageSender.new(plan: Plan, number: Int, message: [u8]) -> MessageSender {
  outline = Outline(plan, number, message.size)
  encoded = List.filled_by(outline.block_count(), block => outline.encode(block, message))
  MessageSender { outline, encoded }
}

fn Outline.encode(self, block: Size, message: [u8]) -> List<u8> {
  format = @format(block)
  start = block * @full.byte_count
  payload = ldpc.bits_of(checksum.seal(@label(block), message[start..start + format.byte_count]))
  bits = format.code.encode(payload) catch _ { panic("the code is built for this size") }
  ldpc.bytes_of(bits)
}

pub fn MessageSender.block_count(self) -> Size { @outline.block_count() }

// Returns how many pieces each block has.
pub fn MessageSender.piece_count(self) -> Size { @outline.piece_count() }

// Returns a piece's bits, in the order to send them.
pub fn MessageSender.piece(self, block: Int, piece: Int) -> List<Bool>
    fails NoSuchBlock | NoSuchPiece {
  wanted = @outline.piece(block, piece)
  packed = @encoded[block]
  wanted.order.map(offset => ldpc.bit_at(packed, wanted.start + offset))
}

// A message is what a label's check bytes protect: the text in UTF-8, zeros to fill any spare room,
// and then the text's CRC-32, with its highest byte first.
import crc

pub const checksum_size = 4

// A serial number, and then each service detail on a line of its own. Anyone can stick a label on a
// heater, so the same rule holds for text that's read as for text that's printed.
pub type LabelText = Text where is_label_text(it)

fn is_label_text(text: Str) -> Bool {
  not text.is_empty() and text.chars.all(c => c == '\n' or not c.is_unsafe_to_print())
}

pub fn pack(text: LabelText, size: Size) -> List<u8> {
  require text.size + checksum_size <= size

  claim result.size == size
  claim is_packing(result, text)

  var message = copy text.bytes
  message.grow_to(size - checksum_size, 0)
  message.put_be32(crc.crc32(0, text))
  message
}

pub fn unpack(message: [u8]) -> LabelText? {
  // It accepts whatever `pack` made, and nothing else.
  claim if result is some(text) { is_packing(message, text) }
  claim every text: LabelText {
    if is_packing(message, text) { result == text }
  }

  if message.size < checksum_size { return none }
  padded = message[..message.size - checksum_size]
  (bytes, _) = padded.cut(0)
  prove every text: LabelText {
    if is_packing(message, text) { bytes == text.bytes }
  } by {
    has_no_control_byte(text)
  }

  if padded[bytes.size..].any(byte => byte != 0) { return none }
  if message.be32(padded.size) != crc.crc32(0, bytes) { return none }
  LabelText.of(try bytes.utf8())
}

// Whether the message begins with this text and ends with its checksum.
spec fn vouches_for(message: [u8], text: Str) -> Bool {
  message.size >= text.size + 4
    and message[..text.size] == text.bytes
    and message.be32(message.size - 4) == crc.crc32(0, text)
}

// Whether the message has nothing but zeros between this text and its checksum.
pub spec fn is_packing(message: [u8], text: Str) -> Bool {
  vouches_for(message, text) and every at in text.size..message.size - 4 { message[at] == 0 }
}

// So a terminal gets no escape, and the padding can't be mistaken for text.
pub proof fn has_no_control_byte(text: LabelText) {
  claim every at in 0..text.size { text[at] == '\n' or (text[at] >= 32 and text[at] != 127) } by {
    utf8_chars_cut(text, at)
    prove utf8_chars(text.bytes[at..])[0] == text[at]
    prove utf8_chars(text).has(text[at])
  }
}

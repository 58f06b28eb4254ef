// This is the CRC-32's standard example.
expect pack("123456789", 15) == concat(["123456789", [0, 0, 0xcb, 0xf4, 0x39, 0x26]])

test "unpacking undoes packing" (text: LabelText, spare: u8) {
  expect unpack(pack(text, text.size + checksum_size + spare)) == text
}

test "a changed bit in the text, the padding or the checksum is refused" {
  message = pack("WH-1042\nanode rod 2026", each(26, 30))
  for at in 0..message.size {
    for bit in 0..8 {
      var changed = copy message
      changed[at] ^= u8(1) << bit
      expect unpack(changed) is none
    }
  }
}

test "text that could never be printed is refused, even with the right checksum" {
  forgeries: List<List<u8>> = [[], ['a', 0x1b, '[', '2', 'J'], ['a', '\r'], ['a', 0xff]]
  for forged in forgeries {
    var message = copy forged
    message.put_be32(crc.crc32(0, forged))
    expect unpack(message) is none
  }
}

expect unpack([0, 0, 0]) is none

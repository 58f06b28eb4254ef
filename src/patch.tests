test of_byte {
  0x00 => 0b000_010_000
  0x01 => 0b000_010_001
  0x81 => 0b100_000_001
  0xff => 0b111_101_111
}

test "only a byte's own pattern is read as that byte" {
  for pattern in 0..512 {
    if to_byte(u16(pattern)) is some(byte) { expect of_byte(byte) == pattern }
  }
}

test "a quarter turn takes the top row to the right, and four of them change nothing" {
  expect turned(0b000_000_011) == 0b000_100_100
  for pattern in 0..512 {
    expect turned(turned(turned(turned(u16(pattern))))) == pattern
  }
}

test "every byte is read in bright light, in dim light and when faded" {
  (ink, paper) = each((u8(0), u8(255)), (u8(0), u8(16)), (u8(239), u8(255)))
  for byte in 0..256 {
    pattern = of_byte(u8(byte))
    var grays = [paper; 9]
    for dot in 0..9 {
      if is_dark(pattern, dot) { grays[dot] = ink }
    }

    expect from_grays(grays) == pattern
  }
}

test "a patch that's scraped, rusted over or partly smeared is unknown" {
  expect from_grays([255; 9]) == unknown and from_grays([0; 9]) == unknown
  expect from_grays([90, 105, 92, 104, 90, 103, 91, 105, 90]) == unknown
  expect from_grays([0, 255, 0, 255, 128, 255, 0, 255, 0]) == unknown
}

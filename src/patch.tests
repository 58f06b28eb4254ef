test of_byte {
  0x00 => 0b000_010_000
  0x01 => 0b000_010_001
  0x81 => 0b100_000_001
  0xff => 0b111_101_111
}

test "only a byte's own pattern is read as that byte" {
  for pattern in 0..512 {
    if to_byte(u16(pattern)) is some(byte) { expect of_byte(byte) == pattern }
  }
}

test "a quarter turn takes the top row to the right, and four of them change nothing" {
  expect turned(0b000_000_011) == 0b000_100_100
  for pattern in 0..512 {
    expect turned(turned(turned(turned(u16(pattern))))) == pattern
  }
}

test "every byte is read in bright light, in dim light and when faded" {
  (ink, paper) = each((u8(0), u8(255)), (u8(0), u8(16)), (u8(239), u8(255)))
  for byte in 0..256 {
    pattern = of_byte(u8(byte))
    var grays = [paper; 9]
    for dot in 0..9 {
      if is_dark(pattern, dot) { grays[dot] = ink }
    }

    expect from_grays(grays) == pattern
  }
}

test "a patch that's scraped, rusted over or partly smeared is unknown" {
  expect from_grays([255; 9]) == unknown and from_grays([0; 9]) == unknown
  expect from_grays([90, 105, 92, 104, 90, 103, 91, 105, 90]) == unknown
  expect from_grays([0, 255, 0, 255, 128, 255, 0, 255, 0]) == unknown
}

fn plain_from_grays(grays: [u8; dot_count]) -> Pattern {
  darkest = grays.min() else panic("a patch has dots")
  lightest = grays.max() else panic("a patch has dots")
  contrast = Int(lightest - darkest)
  if contrast < min_contrast { return unknown }

  dark_dots = plain_dots_darker_than(grays, darkest + (2 * contrast).ceil_div(5))
  dots_not_light = plain_dots_darker_than(grays, lightest - (2 * contrast).ceil_div(5) + 1)
  if dark_dots == dots_not_light { dark_dots } else { unknown }
}

fn plain_dots_darker_than(grays: [u8; dot_count], limit: Int) -> Pattern {
  var dots = u16(0)
  for dot in 0..dot_count { dots |= u16(Int(grays[dot] < limit)) << dot }
  dots
}

test "light, dark and smudged begin at exactly the plain version's grays" (low: u8, high: u8) {
  for gray in 0..256 {
    grays = [low, high, low, high, u8(gray), low, high, high, low]
    expect from_grays(grays) == plain_from_grays(grays)
  }
}

test "any grays are read as the plain version reads them" (grays: [u8; dot_count]) {
  expect from_grays(grays) == plain_from_grays(grays)
}

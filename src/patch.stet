// A patch is 3 by 3 dots, and holds one byte. The eight outer dots are its bits, lowest first in
// reading order, and the middle one makes the number of dark dots even. Zero would be blank, so
// it's the middle dot alone. Thus every patch has both dark and light dots, and can be read by
// comparing them with each other, whatever has happened to the rest of the label.

pub const side = 3
pub const dot_count = side * side

// Has a bit for each dot, lowest first in reading order, which is set if the dot is dark.
pub type Pattern = u16 where it < 512

// No byte is blank, so a blank pattern stands for a patch that couldn't be made out.
pub const unknown: Pattern = 0

const middle_dot: Pattern = 0b000_010_000

// If a patch's dots differ by less than this, out of 255, the difference is taken for dirt or
// noise.
pub const min_contrast = 16

pub fn of_byte(byte: u8) -> Pattern {
  claim to_byte(result) == byte
  claim result != 0 and result != 0b111_111_111

  outer = u16(byte & 0x0f) | (u16(byte & 0xf0) << 1)
  if byte == 0 or byte.count_ones() % 2 == 1 { outer | middle_dot } else { outer }
}

// Returns none if no byte has this pattern.
pub fn to_byte(pattern: Pattern) -> u8? {
  if pattern == middle_dot { return 0 }
  if pattern == unknown or pattern.count_ones() % 2 == 1 { return none }
  u8((pattern & 0x0f) | ((pattern >> 1) & 0xf0))
}

pub fn is_dark(pattern: Pattern, dot: Size) -> Bool {
  require dot < dot_count

  (pattern >> dot) & 1 == 1
}

// Returns the pattern after this many quarter turns clockwise.
pub fn turned(pattern: Pattern, turns: Size = 1) -> Pattern { turned_patterns[turns % 4][pattern] }

// A quarter turn takes the left column, from the bottom up, to the top row, and so on.
claim every pattern: Pattern {
  every dot in 0..9 {
    is_dark(turned(pattern, 1), dot) == is_dark(pattern, 3 * (2 - dot % 3) + dot / 3)
  }
}

pub proof fn turns_add_up(pattern: Pattern, first: Size, second: Size) {
  claim turned(pattern, 0) == pattern
  claim turned(turned(pattern, first), second) == turned(pattern, (first + second) % 4)

  turns_once_more(pattern, 0)
  between = turned(pattern, first)
  prove every n in 0..4 { turned(between, n) == turned(pattern, (first + n) % 4) } by {
    turns_once_more(between, (n + 3) % 4)
    turns_once_more(pattern, (first + n + 3) % 4)
  }
}

proof fn turns_once_more(pattern: Pattern, turns: Size) {
  require turns < 4
  claim turned(pattern, 0) == pattern
  claim turned(turned(pattern, turns), 1) == turned(pattern, turns + 1)

  prove is_table_in_order(pattern)
}

fn is_table_in_order(pattern: Pattern) -> Bool {
  every turns in 0..4 {
    turned(turned(pattern, turns), 1) == turned(pattern, turns + 1)
  }
}

const turned_patterns = turn_table()

fn turn_table() -> [[Pattern; 512]; 4] {
  var entries = [[unknown; 512]; 4]
  for pattern in 0..512 {
    entries[0][pattern] = u16(pattern)
    for turns in 1..4 {
      entries[turns][pattern] = turned_once(entries[turns - 1][pattern])
    }
  }

  entries
}

fn turned_once(pattern: Pattern) -> Pattern {
  var result_bits = u16(0)
  for dot, source in [6, 3, 0, 7, 4, 1, 8, 5, 2] { result_bits |= ((pattern >> source) & 1) << dot }
  result_bits
}

// Reads a patch from the gray of each dot, where 0 is black. It's unknown if it's smudged, which
// means that its dots are all much alike, or that one is in the middle fifth of their range.
pub inline fn from_grays(grays: [u8; dot_count]) -> Pattern {
  claim every byte: u8 {
    if shows(grays, of_byte(byte)) { result == of_byte(byte) }
  }

  claim if spread(grays) < 16 { result == unknown }

  // Nothing here branches, so a loop over several patches becomes vector code.
  (darkest, lightest) = gray_range(grays)
  contrast = u16(lightest - darkest)
  reach = (2 * contrast + 4) / 5
  dark_dots = dots_darker_than(grays, u16(darkest) + reach)
  dots_not_light = dots_darker_than(grays, u16(lightest) + 1 - reach)
  if (contrast >= min_contrast) & (dark_dots == dots_not_light) { dark_dots } else { unknown }
}

inline fn gray_range(grays: [u8; dot_count]) -> (u8, u8) {
  claim result.0 == grays.min() and result.1 == grays.max()

  [a, b, c, d, e, f, g, h, i] = grays
  darkest = min(min(min(a, b), min(c, d)), min(min(e, f), min(g, min(h, i))))
  (darkest, max(max(max(a, b), max(c, d)), max(max(e, f), max(g, max(h, i)))))
}

inline fn dots_darker_than(grays: [u8; dot_count], limit: u16) -> Pattern {
  claim every dot in 0..9 { is_dark(result, dot) == (grays[dot] < limit) }

  var dots = u16(0)
  for dot in 0..dot_count {
    dots |= if u16(grays[dot]) < limit { u16(1) << dot } else { 0 }
  }

  dots
}

spec fn spread(grays: [u8; dot_count]) -> Int { Int(grays.max() else 0) - Int(grays.min() else 0) }

// Whether the grays show this pattern clearly: every light dot is lighter than every dark one by at
// least 16, and by at least two thirds of the difference between the lightest and the darkest.
spec fn shows(grays: [u8; dot_count], pattern: Pattern) -> Bool {
  every dark in 0..9 {
    every light in 0..9 {
      if is_dark(pattern, dark) and not is_dark(pattern, light) {
        gap = Int(grays[light]) - Int(grays[dark])
        gap >= 16 and 3 * gap >= 2 * spread(grays)
      }
    }
  }
}

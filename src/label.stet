// Turns text into a grid of patches, and a grid that may be damaged or turned back into text.
import ./grid { Grid }
import ./header { Guess }
import ./layout { Layout, block_fits }
import ./message { LabelText }
import ./patch { Pattern }
import ./reed_solomon

part promises, proofs/label, proofs/allowance

pub type PatchCount = Int where 0 <= it <= layout.max_side * layout.max_side

pub data Reading {
  text: LabelText,
  layout: Layout,
  turns: Size,                  // the quarter turns clockwise that made the grid upright
  wrong_patches: PatchCount,    // These looked like a byte, but not the one that was printed.
  unknown_patches: PatchCount,  // These were smudged, or didn't look like any byte.
} where text.size <= layout.capacity()

pub fn Reading.spoiled_patches(self) -> Size { @wrong_patches + @unknown_patches }

// The label's patches as they were printed, upright.
pub fn Reading.printed(self) -> Grid {
  claim result.side == @layout.side

  encode(@text, @layout)
}

pub fn encode(text: LabelText, layout: Layout) -> Grid {
  require text.size <= layout.capacity()

  claim result.side == layout.side
  claim is_print(result, text, layout)
  claim every n in 0..header.patch_count { header.is_whole(result, layout, n) }

  proof block_fits(layout, 0)
  bytes = message.pack(text, layout.message_size())
  encoder = reed_solomon.Encoder(layout.check_size())
  var label = grid.of(layout.side, (_, _) => patch.unknown), start: Size = 0
  header.stamp(edit label, layout)
  for number in 0..layout.block_count() {
    invariant label.side == layout.side, start == layout.data_before(number), start <= bytes.size
    invariant every n in 0..header.patch_count { header.is_whole(label, layout, n) }
    invariant has_blocks(label, layout, number),
      printed_message(label, layout, number) == bytes[..start]

    proof block_fits(layout, number)
    proof data_grows(layout, number + 1, layout.block_count())
    places = layout.block(number)
    end = start + places.size - layout.check_size()
    spec before = label
    block = encoder.encode(bytes[start..end])
    print_block(edit label, block, places)
    proof adds_block(label, before, layout, number, block, places)
    prove bytes[..end] == bytes[..start] + block[..block.size - layout.check_size()]
    start = end
  }

  label
}

fn print_block(edit label: Grid, block: [u8], places: [Size]) {
  require block.size == places.size
  proved require every at in places { at < label.patches.size }
  proved require every i in 0..places.size {
    every k in 0..i { places[k] != places[i] }
  }

  claim label.side == old label.side
  claim is_printed_over(label, old label, block, places)

  for i, byte in block { label.patches[places[i]] = patch_for(byte, places[i]) }
}

// Whether each block of the grid is whole, and together they hold this text's message.
pub spec fn is_print(label: Grid, text: Str, layout: Layout) -> Bool {
  has_blocks(label, layout, layout.block_count())
    and message.is_packing(printed_message(label, layout, layout.block_count()), text)
}

// Whether the text is in this grid. In some turn and layout, each of the grid's blocks differs by
// no more than its allowance from one whose data is part of a message with this text and its
// checksum.
pub spec fn bears(seen: Grid, text: Str) -> Bool {
  opaque
  any guess: Guess { bears_as(seen, guess, text) }
}

spec fn bears_as(seen: Grid, guess: Guess, text: Str) -> Bool {
  opaque
  any bytes: List<u8> {
    guess.layout.side == seen.side
      and is_near(seen.turned(guess.turns), guess.layout, guess.layout.block_count(), bytes)
      and message.is_packing(bytes, text)
  }
}

// Whether these bytes are the data of `count` blocks that are within reach of the grid's.
spec fn is_near(upright: Grid, layout: Layout, count: Int, bytes: [u8]) -> Bool {
  decreases count

  if count <= 0 { return bytes.size == 0 }
  start = layout.data_before(count - 1)
  0 <= start <= bytes.size
    and is_near(upright, layout, count - 1, bytes[..start])
    and is_near_block(
      received_block(upright, layout, count - 1),
      layout.check_size(),
      bytes[start..],
    )
}

spec fn is_near_block(received: [u8?], check_size: Int, data: [u8]) -> Bool {
  any block: List<u8> {
    block.size == received.size
      and data.size + check_size == block.size
      and data.is_prefix_of(block)
      and reed_solomon.damage(block, received) <= check_size
  }
}

// Tries each guess in turn, since only the final checksum can say which is right.
pub fn decode(seen: Grid, guesses: [Guess]) -> Reading? {
  require guesses.all(guess => guess.layout.side == seen.side)

  claim if result is some(sure) { bears(seen, sure.text) and sure.layout.side == seen.side }

  // A right guess gives the right text, unless a wrong one before it passes the checksum.
  claim every text: LabelText {
    every i in 0..guesses.size {
      if is_right(guesses[i], seen, text) {
        result is some(sure)
          and (sure.text == text or any k in 0..i {
            not is_right(guesses[k], seen, text) and bears_as(seen, guesses[k], sure.text)
          })
      }
    }
  }

  for guess in guesses {
    if read_as(seen, guess) is some(reading) { return reading }
  }

  none
}

// Whether the grid, taken this way, is a print of the text whose damage is within the allowance.
spec fn is_right(guess: Guess, seen: Grid, text: Str) -> Bool {
  opaque
  any printed: Grid {
    is_print(printed, text, guess.layout)
      and is_within_allowance(seen.turned(guess.turns), printed, guess.layout)
  }
}

fn read_as(seen: Grid, guess: Guess) -> Reading? {
  require guess.layout.side == seen.side

  claim if result is some(sure) { bears_as(seen, guess, sure.text) }
  claim if result is some(sure) { sure.layout == guess.layout and sure.turns == guess.turns }
  claim every text: LabelText {
    if is_right(guess, seen, text) { result?.text == text }
  }

  read_upright(seen.turned(guess.turns), guess.layout, guess.turns)
}

fn read_upright(upright: Grid, layout: Layout, turns: Size) -> Reading? {
  require upright.side == layout.side

  claim if result is some(sure) { sure.layout == layout and sure.turns == turns }
  claim if result is some(sure) {
    any bytes: List<u8> {
      is_near(upright, layout, layout.block_count(), bytes) and message.is_packing(bytes, sure.text)
    }
  }

  claim every printed: Grid {
    every text: LabelText {
      if is_print(printed, text, layout) and is_within_allowance(upright, printed, layout) {
        result?.text == text
      }
    }
  }

  bytes = try repaired_message(upright, layout)
  count_damage(upright, try message.unpack(bytes), layout, turns)
}

fn repaired_message(upright: Grid, layout: Layout) -> List<u8>? {
  require upright.side == layout.side

  claim if result is some(found) {
    found.size == layout.message_size() and is_near(upright, layout, layout.block_count(), found)
  }

  claim every printed: Grid {
    if is_worn_copy(upright, printed, layout) {
      result is some(found) and found == printed_message(printed, layout, layout.block_count())
    }
  }

  var bytes = List<u8>()
  for number in 0..layout.block_count() {
    invariant bytes.size == layout.data_before(number), is_near(upright, layout, number, bytes)
    invariant every printed: Grid {
      if is_worn_copy(upright, printed, layout) {
        bytes == printed_message(printed, layout, number)
      }
    }

    places = layout.block(number)
    patterns = places.map(at => upright.patches[at])
    proof receives_block(upright, layout, number, patterns, places)
    repaired = repaired_block(patterns, places, layout)
    prove every printed: Grid {
      if is_worn_copy(upright, printed, layout) {
        repaired is some(found) and found == printed_block(printed, layout, number)
      }
    } by {
      block_is_in_reach(upright, printed, layout, number)
    }

    block = try repaired
    bytes.extend(block[..block.size - layout.check_size()])
  }

  bytes
}

// Returns a block's bytes, from its patches, which are upright, and their places in the label.
pub fn repaired_block(patterns: [Pattern], places: [Size], layout: Layout) -> List<u8>? {
  require patterns.size == places.size
  require layout.check_size() <= places.size <= reed_solomon.max_block_size

  spec arrived = bytes_for(patterns, places)
  claim if result is some(block) {
    block.size == places.size and reed_solomon.damage(block, arrived) <= layout.check_size()
  }

  claim every sent: List<u8> {
    if is_in_reach(sent, arrived, layout.check_size()) { result == sent }
  }

  received = List.filled_by(places.size, i => byte_for(patterns[i], places[i]))
  reed_solomon.repair(received, layout.check_size())
}

fn count_damage(upright: Grid, text: LabelText, layout: Layout, turns: Size) -> Reading {
  require upright.side == layout.side, text.size <= layout.capacity()

  claim result.text == text and result.layout == layout and result.turns == turns

  var reading = Reading { text, layout, turns, wrong_patches: 0, unknown_patches: 0 }
  for at, printed in encode(text, layout).patches {
    if patch.to_byte(upright.patches[at]) is none {
      reading.unknown_patches += 1
    } else if upright.patches[at] != printed {
      reading.wrong_patches += 1
    }
  }

  reading
}

fn patch_for(byte: u8, at: Size) -> Pattern {
  claim byte_for(result, at) == byte

  patch.of_byte(byte ^ mask(at))
}

fn byte_for(pattern: Pattern, at: Size) -> u8? {
  patch.to_byte(pattern).map(byte => byte ^ mask(at))
}

// Each byte is mixed with one that depends on its place, so that repeated letters and padding don't
// print as stripes.
fn mask(at: Size) -> u8 { layout.scramble(u32.wrap(at)) }

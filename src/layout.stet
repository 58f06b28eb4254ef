// Where things go on a label. It's a square of patches, each of which holds a byte. The 2 by 2
// patches in each corner are a header, and the rest are shared out among Reed-Solomon blocks.
import ./message
import ./reed_solomon

// Below this there's no room beside the headers, and above it the side wouldn't fit in their byte.
pub const min_side = 6
pub const max_side = 255

// How many patches a label has along each side.
pub type Side = Int where min_side <= it <= max_side

pub const header_side = 2

// The percentage of each block that can be repaired, however it's spoiled.
pub table Protection | percent: u8 {
  low                | 10
  medium             | 20
  high               | 30
  extreme            | 40
}

pub data Layout { side: Side, protection: Protection }

// Returns the smallest layout that holds a text of this many bytes, or none if none does.
pub fn smallest(text_size: Size, protection: Protection) -> Layout? {
  claim if result is some(chosen) {
    chosen.protection == protection and chosen.capacity() >= text_size
  }

  claim every side: Side {
    if (Layout { side, protection }).capacity() >= text_size {
      result is some(chosen) and chosen.side <= side
    }
  }

  for side in min_side..=max_side {
    layout = Layout { side, protection }
    if layout.capacity() >= text_size { return layout }
  }

  none
}

// How many bytes of text the label holds.
pub fn Layout.capacity(self) -> Int { @message_size() - message.checksum_size }

pub fn Layout.message_size(self) -> Int { @body_size() - @block_count() * @check_size() }

// How many patches aren't in a header.
fn Layout.body_size(self) -> Size { @side * @side - 4 * header_side * header_side }

fn Layout.block_count(self) -> Size { @body_size().ceil_div(reed_solomon.max_block_size) }

// How many check bytes each block has.
pub fn Layout.check_size(self) -> Size { 2 * @patch_allowance() }

// How many patches can be spoiled, anywhere and in any way, even if they're all in one block.
pub fn Layout.patch_allowance(self) -> Size {
  longest_block = @body_size().ceil_div(@block_count())
  (longest_block * Int(@protection.percent)).ceil_div(100)
}

// The side of the largest square of patches that can be missing from any one corner.
pub fn Layout.corner_allowance(self) -> Size {
  last = @side - 1
  var allowance: Size = @side
  for block in @blocks() {
    for (row, column) in [(0, 0), (0, last), (last, 0), (last, last)] {
      distances = block.map(at => max((at / @side - row).abs(), (at % @side - column).abs()))

      // The square has to stop short of the first patch that this block can't spare.
      allowance = min(allowance, distances.sorted()[@patch_allowance()])
    }
  }

  allowance
}

// Returns each block's patches, which are numbered row by row across the whole label.
//
// The patches are dealt out like cards, so that a scrape is shared among the blocks. Each full
// round starts at a scrambled block, or else some straight scratch would keep hitting the same one.
pub fn Layout.blocks(self) -> List<List<Size>> {
  body = List.filled_by(@side * @side, at => at).filter(at => not @is_in_header(at))
  var blocks = List.filled(@block_count(), List<Size>()), round = u32(0)
  for patches in body.chunks(blocks.size) {
    first = if patches.size == blocks.size { Int(scramble(round)) } else { 0 }
    for i, at in patches { blocks[(first + i) % @block_count()].push(at) }
    round += 1
  }

  blocks
}

fn Layout.is_in_header(self, at: Size) -> Bool {
  is_near_edge(at / @side, @side) and is_near_edge(at % @side, @side)
}

fn is_near_edge(line: Size, side: Side) -> Bool { line < header_side or line >= side - header_side }

// Returns a byte that looks random. It's part of the format, so it can never change.
pub fn scramble(n: u32) -> u8 {
  mixed = (n +% 1) *% 0x9e37_79b1
  u8(((mixed ^ (mixed >> 15)) *% 0x85eb_ca6b) >> 24)
}

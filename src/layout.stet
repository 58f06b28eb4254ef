// Where things go on a label. It's a square of patches, each of which holds a byte. The 2 by 2
// patches in each corner are a header, and the rest are shared out among Reed-Solomon blocks.
import ./message
import ./reed_solomon

part proofs/layout

// Below this there's no room beside the headers, and above it the side wouldn't fit in their byte.
pub const min_side = 6
pub const max_side = 255

// How many patches a label has along each side.
pub type Side = Int where min_side <= it <= max_side

pub const header_side = 2

// The percentage of each block that can be repaired, however it's spoiled.
pub table Protection | percent: u8 {
  low                | 10
  medium             | 20
  high               | 30
  extreme            | 40
}

claim Protection.low.percent == 10
  and Protection.medium.percent == 20
  and Protection.high.percent == 30
  and Protection.extreme.percent == 40

pub data Layout { side: Side, protection: Protection }

// Returns the smallest layout that holds a text of this many bytes, or none if none does.
pub fn smallest(text_size: Size, protection: Protection) -> Layout? {
  claim if result is some(chosen) {
    chosen.protection == protection and chosen.capacity() >= text_size
  }

  claim every side: Side {
    if (Layout { side, protection }).capacity() >= text_size {
      result is some(chosen) and chosen.side <= side
    }
  }

  for side in min_side..=max_side {
    layout = Layout { side, protection }
    if layout.capacity() >= text_size { return layout }
  }

  none
}

// How many bytes of text the label holds.
pub fn Layout.capacity(self) -> Int {
  // It's all that the blocks hold besides their check bytes, less the final checksum.
  claim result == @data_before(@block_count()) - 4

  @message_size() - message.checksum_size
}

pub fn Layout.message_size(self) -> Int {
  claim result == @data_before(@block_count())
  claim 0 < result < @side * @side

  proof blocks_add_up(self, @block_count())
  @body_size() - @block_count() * @check_size()
}

// How many of the message's bytes are in the blocks before this one.
pub spec fn Layout.data_before(self, number: Int) -> Int {
  if number <= 0 {
    0
  } else {
    @data_before(number - 1) + @block_size(number - 1) - @check_size()
  }
}

// The blocks share the patches outside the headers, and the first few have one extra.
pub spec fn Layout.block_size(self, number: Int) -> Int {
  patches = @side * @side - 16
  patches / @block_count() + Int(number < patches % @block_count())
}

// How many patches aren't in a header.
fn Layout.body_size(self) -> Size { @side * @side - 4 * header_side * header_side }

pub fn Layout.block_count(self) -> Size {
  // There are as few blocks as there can be.
  claim 255 * (result - 1) < @side * @side - 16 <= 255 * result
  claim 1 <= result <= 255

  @body_size().ceil_div(reed_solomon.max_block_size)
}

// How many check bytes each block has.
pub fn Layout.check_size(self) -> Size { 2 * @patch_allowance() }

// How many patches can be spoiled, anywhere and in any way, even if they're all in one block.
pub fn Layout.patch_allowance(self) -> Size {
  // Each block has the protection that was asked for, and the first wouldn't with one patch less.
  claim every number in 0..@block_count() {
    100 * result >= @block_size(number) * @protection.percent
  }

  claim 100 * (result - 1) < @block_size(0) * @protection.percent

  longest_block = @body_size().ceil_div(@block_count())
  (longest_block * Int(@protection.percent)).ceil_div(100)
}

// A label with more unknown patches than this can't be read, wherever they are.
pub fn Layout.most_unknown(self) -> Size {
  claim result == 16 + @block_count() * 2 * @patch_allowance()

  @side * @side - @message_size()
}

// The side of the largest square of patches that can be missing from any one corner.
pub fn Layout.corner_allowance(self) -> Size {
  // No block loses more than it can spare.
  claim every corner in 0..4 { @can_lose(corner, result) }

  var allowance: Size = @side
  for corner in 0..4 {
    spec before = allowance
    allowance = @largest_square(corner, allowance)
    prove every done in 0..corner { @can_lose(done, allowance) } by {
      can_lose_less(self, done, allowance, before)
    }
  }

  allowance
}

pub spec fn Layout.can_lose(self, corner: Int, size: Int) -> Bool {
  every number in 0..@block_count() {
    range_list(0, @block_size(number)).count(i => @is_in_corner(@place(number, i), corner, size))
      <= @patch_allowance()
  }
}

// Whether a patch is in the square of this size at a corner. Those are numbered in reading order.
pub spec fn Layout.is_in_corner(self, at: Int, corner: Int, size: Int) -> Bool {
  (row, column) = (at / @side, at % @side)
  (if corner < 2 { row < size } else { row >= @side - size })
    and if corner % 2 == 1 { column >= @side - size } else { column < size }
}

// Grows a square from one corner, up to `limit`. It has to stop short of the first patch that some
// block can't spare.
fn Layout.largest_square(self, corner: Size, limit: Size) -> Size {
  require limit <= @side

  claim result <= limit and @can_lose(corner, result)

  (is_at_bottom, is_at_right) = (corner >= 2, corner % 2 == 1)
  deal = Deal(self)
  spare = @patch_allowance()
  var losses = List.filled(deal.block_count, 0)
  proof tear_starts(self, corner, losses)
  for size in header_side..limit {
    // `losses` has counted the whole square so far, and each block can spare its share.
    invariant @counts_tear(losses, corner, size, 0), losses.all(loss => loss <= spare)

    proof tear_is_spared(self, losses, corner, size)
    for step in 0..2 * size + 1 {
      (down, across) = (min(step, size), min(2 * size - step, size))
      row = if is_at_bottom { @side - 1 - down } else { down }
      column = if is_at_right { @side - 1 - across } else { across }
      proof tear_grows(self, losses, corner, size, step, row, column)
      if is_near_edge(row, @side) and is_near_edge(column, @side) { continue }

      edit loss = losses[deal.block_of(@body_index(row, column))]
      loss += 1
      if loss > spare { return size }
    }

    proof tear_widens(self, losses, corner, size)
  }

  proof can_lose_less(self, corner, limit, max(limit, header_side))
  limit
}

// Returns a block's patches, which are numbered row by row across the whole label.
pub fn Layout.block(self, number: Size) -> List<Size> {
  require number < @block_count()

  claim result.size == @block_size(number)
  claim every i in 0..result.size { result[i] == @place(number, i) }
  claim every at in result { at < @side * @side }

  deal = Deal(self)
  var places = List<Size>()
  places.reserve(reed_solomon.max_block_size)
  for round in 0..deal.full_rounds + 1 {
    invariant places.size == min(round, @block_size(number))

    index = deal.index_for(number, round)
    if index < @body_size() { places.push(@place_of(index)) }
  }

  places
}

// The patch that holds byte i of a block. No two bytes share one, and none is in a header.
pub spec fn Layout.place(self, number: Int, i: Int) -> Int {
  opaque

  claim 0 <= result < @side * @side
  claim if @has_byte(number, i) {
    not @is_in_header(result) and @byte_at(result) == (number, i)
  }

  if not @has_byte(number, i) { return 0 }
  proof block_fits(self, number)
  proof is_dealt(self, number, i)
  @place_of(Deal(self).index_for(number, u32(i)))
}

pub spec fn Layout.has_byte(self, number: Int, i: Int) -> Bool {
  0 <= number < @block_count() and 0 <= i < @block_size(number)
}

pub spec fn Layout.is_in_header(self, at: Int) -> Bool {
  (row, column) = (at / @side, at % @side)
  (row < 2 or row >= @side - 2) and (column < 2 or column >= @side - 2)
}

// The patches outside the headers are dealt out like cards, so that a scrape is shared among the
// blocks. Each full round starts at a scrambled block, or else some straight scratch would keep
// hitting the same one.
data Deal { block_count: u32, full_rounds: u32 } where 0 < block_count <= 255

fn Deal.new(layout: Layout) -> Deal {
  claim result.block_count == layout.block_count()
  claim result.full_rounds == layout.body_size() / layout.block_count()

  block_count = u32(layout.block_count())
  Deal { block_count, full_rounds: u32(layout.body_size()) / block_count }
}

fn Deal.first_block(self, round: u32) -> u32 {
  if round < @full_rounds { u32(scramble(round)) % @block_count } else { 0 }
}

fn Deal.block_of(self, index: Size) -> Size {
  require index < max_side * max_side

  (@first_block(u32(index) / @block_count) + u32(index)) % @block_count
}

fn Deal.index_for(self, block: Size, round: u32) -> Size {
  require block < @block_count

  claim 0 <= result - round * @block_count < @block_count
  claim if round >= @full_rounds { result == round * @block_count + block }
  claim (@first_block(round) + result) % @block_count == block

  turn = block - @first_block(round)
  Int(round) * @block_count + if turn < 0 { turn + @block_count } else { turn }
}

// Returns how many patches outside the headers come before this one.
fn Layout.body_index(self, row: Size, column: Size) -> Size {
  require row < @side, column < @side
  require not (is_near_edge(row, @side) and is_near_edge(column, @side))

  claim result < @side * @side

  header_rows_above = min(row, header_side) + max(row - (@side - header_side), 0)
  headers_passed = 2 * header_rows_above + Int(is_near_edge(row, @side))
  row * @side + column - headers_passed * header_side
}

// Undoes `body_index`, and returns the patch's number across the whole label.
fn Layout.place_of(self, index: Size) -> Size {
  require index < @body_size()

  claim result < @side * @side
    and not @is_in_header(result)
    and @body_index(result / @side, result % @side) == index

  short_row = @side - 2 * header_side
  top_size = header_side * short_row
  bottom_start = @body_size() - top_size
  headers_passed = if index < top_size {
    2 * (index / short_row) + 1
  } else if index < bottom_start {
    2 * header_side
  } else {
    2 * (header_side + (index - bottom_start) / short_row) + 1
  }

  index + headers_passed * header_side
}

fn is_near_edge(line: Size, side: Side) -> Bool { line < header_side or line >= side - header_side }

// Returns a byte that looks random. It's part of the format, so it can never change.
pub fn scramble(n: u32) -> u8 {
  mixed = (n +% 1) *% 0x9e37_79b1
  u8(((mixed ^ (mixed >> 15)) *% 0x85eb_ca6b) >> 24)
}

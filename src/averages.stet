// The average gray of each column and each row of a picture, which arrives a few rows at a time.
import ./picture { Extent }

// Rows are added up quickest if they arrive in multiples of this.
pub const group_rows = 16

// How many columns a vector holds. Read as 16-bit words, the even columns are its low bytes.
const block_width = 64
const half_block = block_width / 2

// The sum of 256 pixels fits in 16 bits.
const max_recent_groups = 256 / group_rows
const max_group_sum = 255 * group_rows

pub type Totals {
  pub readonly width: Extent,
  columns: List<F64>,  // They're whole numbers below 2^39, so they're exact.
  row_grays: List<F64>,

  // The sums that haven't reached `columns` yet. Each block has its even columns, and then its odd.
  recent: List<u16>,
  recent_groups: Size = 0,
} where columns.size == width and recent.size == width - width % block_width
  claim @recent_groups <= max_recent_groups
  claim every sum in @recent { sum <= @recent_groups * max_group_sum }

pub fn Totals.new(width: Extent) -> Totals {
  recent = List.filled(width - width % block_width, u16(0))
  Totals { width, columns: List.filled(width, 0.0), row_grays: [], recent }
}

pub fn Totals.add(edit self, rows: [u8]) {
  require rows.size % @width == 0

  for group in rows.chunks(group_rows * @width) {
    add_row_grays(group, @width, edit @row_grays)
    if group.size < group_rows * @width {
      add_columns(group, 0, edit @columns)
      continue
    }

    if @recent_groups == max_recent_groups { @settle() }
    add_blocks(group, @width, edit @recent)
    add_columns(group, @recent.size, edit @columns)
    @recent_groups += 1
  }
}

// Adds the rows that come next, which were added up separately.
pub fn Totals.append(edit self, take below: Totals) {
  require below.width == @width

  below.settle()
  for x, total in below.columns { @columns[x] += total }
  @row_grays.extend(below.row_grays)
}

// Returns the average of each column, and of each row.
pub fn Totals.averages(take self) -> (List<F64>, List<F64>) {
  @settle()
  height = F64(@row_grays.size)
  for edit gray in @columns { gray /= height }
  (take @columns, take @row_grays)
}

simd fn Totals.settle(edit self) {
  claim @recent_groups == 0

  for block in 0..@recent.size / block_width {
    sums = @recent.chunk(block, block_width)
    edit columns = @columns.chunk(block, block_width)
    for k in 0..half_block {
      columns[2 * k] += F64(sums[k])
      columns[2 * k + 1] += F64(sums[half_block + k])
    }
  }

  @recent.fill(0)
  @recent_groups = 0
}

simd fn add_row_grays(rows: [u8], width: Extent, edit row_grays: List<F64>) {
  for row in rows.chunks(width) {
    var total = 0
    for gray in row { total += gray }
    row_grays.push(F64(total) / F64(width))
  }
}

// Adds up the whole blocks of a whole group.
simd fn add_blocks(group: [u8], width: Extent, edit recent: [u16]) {
  require group.size == group_rows * width, recent.size <= width
  proved require every sum in recent { sum + max_group_sum <= u16.max_value() }

  claim every x in 0..recent.size { recent[x] <= (old recent)[x] + max_group_sum }

  for block in 0..recent.size / block_width {
    invariant every x in 0..recent.size {
      recent[x] <= (old recent)[x] + if x < block * block_width { max_group_sum } else { 0 }
    }

    at = block * block_width
    var evens = [u16(0); half_block], odds = [u16(0); half_block]
    for y in 0..group_rows {
      invariant every k in 0..half_block { evens[k] <= 255 * y and odds[k] <= 255 * y }

      pixels = group[y * width + at..y * width + at + block_width]
      for k in 0..half_block {
        word = pixels.load_le16(2 * k)
        evens[k] += word & 255
        odds[k] += word >> 8
      }
    }

    edit sums = recent[at..at + block_width]
    for k in 0..half_block { sums[k] += evens[k] }
    for k in 0..half_block { sums[half_block + k] += odds[k] }
  }
}

// Adds up the columns from `first` on, of any number of rows.
simd fn add_columns(rows: [u8], first: Size, edit columns: [F64]) {
  require first <= columns.size, columns.size > 0

  for y in 0..rows.size / columns.size {
    row = rows.chunk(y, columns.size)
    edit sums = columns[first..]
    for x, gray in row[first..columns.size] { sums[x] += F64(gray) }
  }
}

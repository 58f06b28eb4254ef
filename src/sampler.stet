// Reads patches from a photo. A whole batch of them takes one pass down it, in which each row that
// they need is fetched once. They're read in pairs, side by side, since a corner is that wide.
import ./averages { Totals }
import ./patch { Pattern }
import ./photo { Photo }
import ./ruler { Ruler, Samples, dot_lanes, samples_per_dot }
import ./window { Range, Window }

// Some pairs of patches in one row of a label. They start at `first_column` and at every `step`
// after it, but none starts past `last_column`.
pub data Strip { across: Ruler, down: Ruler, row: u8, first_column: u8, step: u8, last_column: u8 }

// The strips of a batch have the same number of pairs, and lie within these columns of pixels.
pub data Batch { strip_count: Size, pairs_per_strip: u8, columns: Range }

// It keeps its memory from one batch to the next.
pub type Sampler { window: Window, band: List<u8> = [] }

pub fn Sampler.new<P: Photo>(image: P) -> Sampler {
  Sampler { window: Window(image.width(), image.height()) }
}

// Returns each strip's patches in turn. It may give up, and return none, once it has found
// `unknown_limit` patches that aren't any byte.
pub fn Sampler.read<P: Photo>(
  edit self,
  image: P,
  batch: Batch,
  unknown_limit: Int,
  strip_at: fn(Size) -> Strip,
) -> List<Pattern>? {
  var found = Found(batch)
  plan(edit @window, batch, strip_at)
  while @window.next_band() is some(band) {
    if found.unknown_count >= unknown_limit { return none }
    size = (band.end - 1 - band.start) * image.width() + @window.row_size()
    @band.grow_to(size, 0)
    image.fetch(band.start * image.width() + batch.columns.start, edit @band[..size])
    read_band(edit @window, band, @band[..size], edit found, strip_at)
  }

  found.finish()
}

// Like `read`, but fetches every pixel, and adds it to `totals`.
pub fn Sampler.survey<P: Photo>(
  edit self,
  image: P,
  batch: Batch,
  edit totals: Totals,
  strip_at: fn(Size) -> Strip,
) -> List<Pattern> {
  var found = Found(batch)
  plan(edit @window, batch, strip_at)
  band_rows = max(window.band_bytes / image.width() / averages.group_rows, 1) * averages.group_rows
  for top in 0..image.height() by band_rows {
    band = Range { start: top, end: min(top + band_rows, image.height()) }
    size = (band.end - top) * image.width()
    @band.grow_to(size, 0)
    image.fetch(top * image.width(), edit @band[..size])
    totals.add(@band[..size])
    read_band(edit @window, band, @band[batch.columns.start..size], edit found, strip_at)
  }

  found.finish()
}

simd fn plan(edit view: Window, batch: Batch, strip_at: fn(Size) -> Strip) {
  view.plan(batch.columns, batch.strip_count, number => {
    strip = strip_at(number)
    strip.down.patch_samples(strip.row)
  })
}

simd fn read_band(
  edit view: Window,
  band: Range,
  pixels: [u8],
  edit found: Found,
  strip_at: fn(Size) -> Strip,
) {
  view.slide(band, pixels, (number, rows) => {
    strip = strip_at(number)
    var starts = [Size(0); patch.side * samples_per_dot]
    for i, y in strip.down.patch_samples(strip.row) { starts[i] = rows.row_start(y) }
    for pair in 0..found.pairs_per_strip {
      column = u8(min(strip.first_column + pair * strip.step, strip.last_column))
      columns = strip.across.samples(column)
      found.add(number * found.pairs_per_strip + pair, dot_totals(rows, starts, columns))
    }
  })
}

const pair_dots = 2 * patch.side

// The sum of each dot's samples, for the three rows of dots in a pair of patches.
type DotTotals = [[u16; dot_lanes]; patch.side]

type RowStarts = [Size; patch.side * samples_per_dot]

inline fn dot_totals(rows: Window, starts: RowStarts, columns: Samples) -> DotTotals {
  if columns[2][pair_dots - 1] - columns[0][0] < window.overrun {
    small_dot_totals(rows, starts, columns)
  } else {
    large_dot_totals(rows, starts, columns)
  }
}

// One vector holds all of a row's samples, and a shuffle picks them out.
inline fn small_dot_totals(rows: Window, starts: RowStarts, columns: Samples) -> DotTotals {
  left = columns[0][0]

  // Only the lanes past the pair can be beyond the vector, and those are never looked at.
  var picks = [u8(0); 32]
  for sample in 0..samples_per_dot {
    for dot in 0..dot_lanes {
      picks[sample * dot_lanes + dot] = u8(min(columns[sample][dot] - left, window.overrun - 1))
    }
  }

  var totals: DotTotals = [[0; dot_lanes]; patch.side]
  for dot_row in 0..patch.side {
    var sums = [u16(0); 32]
    for sample in 0..samples_per_dot {
      at = starts[dot_row * samples_per_dot + sample] + left - rows.columns.start
      row = rows.pixels[at..at + window.overrun]
      var vector = [u8(0); window.overrun]
      for k in 0..window.overrun { vector[k] = row[k] }
      for k in 0..32 { sums[k] += u16(vector[picks[k]]) }
    }

    for dot in 0..dot_lanes {
      totals[dot_row][dot] = sums[dot] + sums[dot_lanes + dot] + sums[2 * dot_lanes + dot]
    }
  }

  totals
}

inline fn large_dot_totals(rows: Window, starts: RowStarts, columns: Samples) -> DotTotals {
  size = rows.row_size()
  var totals: DotTotals = [[0; dot_lanes]; patch.side]
  for dot_row in 0..patch.side {
    upper = rows.pixels[starts[3 * dot_row]..][..size]
    middle = rows.pixels[starts[3 * dot_row + 1]..][..size]
    lower = rows.pixels[starts[3 * dot_row + 2]..][..size]
    for dot in 0..pair_dots {
      var total = u16(0)
      for sample in 0..samples_per_dot {
        x = columns[sample][dot] - rows.columns.start
        total += u16(upper[x]) + u16(middle[x]) + u16(lower[x])
      }

      totals[dot_row][dot] = total
    }
  }

  totals
}

// Pairs wait until there are enough to fill a vector with one dot from each patch.
const waiting_pairs = 8

type Found {
  pairs_per_strip: u8,
  patterns: List<Pattern>,
  unknown_count: Size = 0,

  // The waiting pairs' totals, side by side for each row of dots, and where each pair belongs.
  totals: [[u16; 64]; patch.side] = [[0; 64]; patch.side],
  numbers: [Size; waiting_pairs] = [0; waiting_pairs],
  waiting: Size = 0,
}

fn Found.new(batch: Batch) -> Found {
  patterns = List.filled(2 * batch.strip_count * batch.pairs_per_strip, patch.unknown)
  Found { pairs_per_strip: batch.pairs_per_strip, patterns }
}

inline fn Found.add(edit self, number: Size, totals: DotTotals) {
  at = @waiting * pair_dots
  @numbers[@waiting] = number
  for dot_row in 0..patch.side {
    for dot in 0..dot_lanes { @totals[dot_row][at + dot] = totals[dot_row][dot] }
  }

  @waiting += 1
  if @waiting == waiting_pairs { @flush() }
}

simd fn Found.flush(edit self) {
  var grays = [[u8(0); 2 * waiting_pairs]; patch.dot_count]
  for dot_row in 0..patch.side {
    var row = [u8(0); 64]
    for k in 0..64 {
      row[k] = u8(@totals[dot_row][k] / (samples_per_dot * samples_per_dot))
    }

    for dot in 0..patch.side {
      for k in 0..2 * waiting_pairs {
        grays[dot_row * patch.side + dot][k] = row[patch.side * k + dot]
      }
    }
  }

  patterns = patch.from_gray_lanes(grays)
  for i in 0..@waiting {
    @patterns[2 * @numbers[i]] = patterns[2 * i]
    @patterns[2 * @numbers[i] + 1] = patterns[2 * i + 1]
  }

  @unknown_count += patterns.count(pattern => patch.to_byte(pattern) is none)
  @waiting = 0
}

fn Found.finish(take self) -> List<Pattern> {
  @flush()
  take @patterns
}

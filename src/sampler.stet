// Reads patches from a photo. A whole batch of them takes one pass down it, in which each row that
// they need is fetched once. They're read in pairs, side by side, since a corner is that wide.
import ./averages { Totals }
import ./patch { Pattern }
import ./photo { Photo }
import ./picture { Extent }
import ./ruler { Ruler, Samples, dot_lanes, samples_per_dot }
import ./window { Plan, Range, Window }

// Some pairs of patches in one row of a label. They start at `first_column` and at every `step`
// after it, but none starts past `last_column`.
pub data Strip { across: Ruler, down: Ruler, row: u8, first_column: u8, step: u8, last_column: u8 }

// The rows of pixels that it needs, from the top down.
pub inline fn Strip.rows(self) -> [u32; patch.side * samples_per_dot] { @down.patch_samples(@row) }

inline fn Strip.columns(self, pair: u8) -> Samples {
  claim every range: Range {
    if @across.keeps_to(range, @last_column) { are_in(result, range) }
  }

  claim never panics

  @across.samples(u8(min(Int(@first_column) + Int(pair) * @step, @last_column)))
}

spec fn are_in(columns: Samples, range: Range) -> Bool {
  every sample in 0..samples_per_dot {
    every dot in 0..pair_dots { range.start <= columns[sample][dot] < range.end }
  }
}

// The window numbers its jobs with a u32.
pub type StripCount = Int where 0 <= it <= 1 << 30

// The strips of a batch have the same number of pairs, and lie within these columns of a photo of
// this height.
//
// Where many strips overlap, the window has to be as tall as the tallest, and fresh memory is slow.
// With `splits_tall_strips`, a tall one is read as three jobs, one for each row of dots.
pub data Batch {
  strip_count: StripCount,
  pairs_per_strip: u8,
  columns: Range,
  height: Extent,
  splits_tall_strips: Bool = false,
}

// A batch can have a great many strips, so each is worked out when it's needed.
pub trait Strips {
  batch(self) -> Batch
  strip(self, number: Size) -> Strip
    proved require number < @batch().strip_count
    claim @batch().holds(result)
}

pub spec fn Batch.holds(self, strip: Strip) -> Bool {
  strip.down.extent == @height and strip.across.keeps_to(@columns, strip.last_column)
}

pub spec fn Batch.fits<P: Photo>(self, image: P) -> Bool {
  @height == image.height() and @columns.end <= image.width()
}

pub spec fn Batch.patch_count(self) -> Int { @strip_count * @strip_size() }

spec fn Batch.is_seen_by(self, view: Window) -> Bool {
  view.columns == @columns and view.is_for(@job_count(), @height)
}

spec fn Batch.can_read(self, view: Window, strip: Strip, number: Int) -> Bool {
  @is_seen_by(view) and @holds(strip) and number < @strip_count
}

const min_tall_dot_pixels = 12.0

inline fn Batch.splits(self, strip: Strip) -> Bool {
  @splits_tall_strips and strip.down.dot_pixels >= min_tall_dot_pixels
}

fn Batch.job_count(self) -> Size {
  @strip_count * if @splits_tall_strips { patch.side } else { 1 }
}

// Returns a job's strip and its row of dots. A strip that isn't split is read by the job for its
// last row. That has the lowest number, so it runs last even if the others end at the same pixel.
inline fn Batch.task_of(self, job: Size) -> (Size, Size) {
  if @splits_tall_strips {
    (job / patch.side, last_dot_row - job % patch.side)
  } else {
    (job, last_dot_row)
  }
}

const last_dot_row = patch.side - 1

pub fn Batch.strip_size(self) -> Size { 2 * Int(@pairs_per_strip) }

// Returns each strip's patches in turn. It may give up, and return none, once it has found
// `unknown_limit` patches that aren't any byte.
pub fn read_patches<P: Photo, S: Strips>(
  image: P,
  strips: S,
  unknown_limit: Size?,
) -> List<Pattern>? {
  proved require strips.batch().fits(image)

  claim if succeeds { is_answer(result, strips.batch(), unknown_limit) }

  Pass(image, strips, unknown_limit).finish(image, strips)
}

pub spec fn is_answer(found: List<Pattern>?, batch: Batch, unknown_limit: Size?) -> Bool {
  if found is some(patterns) {
    patterns.size == batch.patch_count()
  } else {
    unknown_limit is not none
  }
}

// Like `read_patches`, and also adds up every pixel in these rows. If a strip starts above them,
// they're fetched twice.
pub fn survey<P: Photo, S: Strips>(image: P, rows: Range, strips: S) -> (List<Pattern>, Totals) {
  proved require strips.batch().fits(image), rows.end <= image.height()

  claim if succeeds {
    result.0.size == strips.batch().patch_count() and result.1.width == image.width()
  }

  var pass = Pass(image, strips, none), totals = Totals(image.width())
  band_rows = max(window.band_bytes / image.width() / averages.group_rows, 1) * averages.group_rows
  for top in rows.start..rows.end by band_rows {
    band = Range { start: top, end: min(top + band_rows, rows.end) }
    size = band.size() * image.width()
    pass.pixels.grow_to(size, 0)
    image.fetch(top * image.width(), edit pass.pixels[..size])
    totals.add(pass.pixels[..size])
    read_band(
      edit pass.view,
      band,
      pass.pixels[strips.batch().columns.start..size],
      edit pass.found,
      strips,
    )
  }

  (pass.finish(image, strips) else never, totals)
}

// One pass down a photo. `pixels` has the band that was fetched last.
type Pass { view: Window, found: Found, pixels: List<u8> }

spec fn Pass.is_for(self, batch: Batch, width: Int) -> Bool {
  @found.batch == batch and batch.is_seen_by(@view) and @view.picture_width == width
}

fn Pass.new<P: Photo, S: Strips>(image: P, strips: S, unknown_limit: Size?) -> Pass {
  claim result.is_for(strips.batch(), image.width())
    and result.found.unknown_to_spare == unknown_limit

  view = plan(image.width(), strips)
  var pixels = List<u8>()
  pixels.reserve(window.band_bytes)
  Pass { view, found: Found(strips.batch(), unknown_limit), pixels }
}

// Fetches the rows that are still wanted, and no others unless they're close to those.
fn Pass.finish<P: Photo, S: Strips>(take self, image: P, strips: S) -> List<Pattern>? {
  proved require strips.batch().fits(image), @is_for(strips.batch(), image.width())

  claim if succeeds { is_answer(result, strips.batch(), @found.unknown_to_spare) }

  columns = @view.columns
  while @view.next_band() is some(band) {
    invariant @is_for(strips.batch(), image.width()), @found.continues(old @found)

    if @found.unknown_to_spare == 0 { return none }
    size = (band.size() - 1) * image.width() + columns.size()
    @pixels.grow_to(size, 0)
    image.fetch(band.start * image.width() + columns.start, edit @pixels[..size])
    read_band(edit @view, band, @pixels[..size], edit @found, strips)
  }

  @found.flush()
  take @found.patterns
}

simd fn plan<S: Strips>(width: Extent, strips: S) -> Window {
  claim result.picture_width == width and strips.batch().is_seen_by(result)

  batch = strips.batch()
  var jobs = Plan(batch.height, batch.job_count())
  for job in 0..batch.job_count() {
    (number, dot_row) = batch.task_of(job)
    if batch.rows_of(strips.strip(number), dot_row) is some(needed) { jobs.add(job, needed) }
  }

  Window(jobs, width, batch.columns)
}

// Returns none for a job that has nothing to do.
inline fn Batch.rows_of(self, strip: Strip, dot_row: Size) -> [u32; 9]? {
  require dot_row < patch.side

  claim if result is some(needed) {
    every y in needed { y < strip.down.extent }
  }

  claim never panics

  if not @splits(strip) {
    return if dot_row == last_dot_row { strip.rows() } else { none }
  }

  all = strip.rows()
  (a, b, c) = (all[3 * dot_row], all[3 * dot_row + 1], all[3 * dot_row + 2])
  [a, a, a, b, b, b, c, c, c]
}

simd fn read_band<S: Strips>(
  edit view: Window,
  band: Range,
  pixels: [u8],
  edit found: Found,
  strips: S,
) {
  proved require found.batch == strips.batch(), found.batch.is_seen_by(view)
  proved require view.is_filled_by(band, pixels)

  claim view.has_plan_of(old view) and found.continues(old found)

  while view.slide(band, pixels) is some(job) {
    (number, dot_row) = found.batch.task_of(job)
    strip = strips.strip(number)
    if found.batch.splits(strip) {
      read_dot_row(view, strip, number, dot_row, edit found)
    } else {
      read_strip(view, strip, number, edit found)
    }
  }
}

inline fn read_strip(rows: Window, strip: Strip, number: Size, edit found: Found) {
  proved require found.batch.can_read(rows, strip, number)

  claim found.continues(old found)
  claim never panics

  var starts: RowStarts = [0; patch.side * samples_per_dot]
  for i, y in strip.rows() { starts[i] = rows.row_start(y) }

  for pair in 0..found.batch.pairs_per_strip {
    columns = strip.columns(pair)
    found.add(number * found.batch.pairs_per_strip + pair, dot_totals(rows, starts, columns))
  }
}

simd fn read_dot_row(rows: Window, strip: Strip, number: Size, dot_row: Size, edit found: Found) {
  proved require found.batch.can_read(rows, strip, number)
  proved require found.batch.splits_tall_strips, dot_row < patch.side

  claim found.continues(old found)
  claim never panics

  ys = strip.rows()
  (a, b, c) = (ys[3 * dot_row], ys[3 * dot_row + 1], ys[3 * dot_row + 2])
  starts = [rows.row_start(a), rows.row_start(b), rows.row_start(c)]
  for pair in 0..found.batch.pairs_per_strip {
    at = number * found.batch.pairs_per_strip + pair
    totals = scattered_totals(rows, starts, strip.columns(pair))
    if dot_row < last_dot_row {
      found.upper_totals[at][dot_row] = totals
    } else {
      found.add(at, [found.upper_totals[at][0], found.upper_totals[at][1], totals])
    }
  }
}

const pair_dots = 2 * patch.side

// The sum of each dot's samples, for the three rows of dots in a pair of patches.
type DotTotals = [[u16; dot_lanes]; patch.side]

// Whether each is at most nine whites.
spec fn are_sums(totals: [u16]) -> Bool {
  every k in 0..totals.size { totals[k] <= 9 * 255 }
}

spec fn can_sample(rows: Window, starts: [Size], columns: Samples) -> Bool {
  are_in(columns, rows.columns) and every k in 0..starts.size { rows.has_row_at(starts[k]) }
}

type RowStarts = [Size; patch.side * samples_per_dot]

// The smaller the dots are, the more of them fit in a vector.
inline fn dot_totals(rows: Window, starts: RowStarts, columns: Samples) -> DotTotals {
  proved require can_sample(rows, starts, columns)

  claim every dot_row in 0..patch.side { are_sums(result[dot_row]) }
  claim never panics

  (firsts, lasts) = (columns[0], columns[samples_per_dot - 1])
  if Int(lasts[5]) - firsts[0] < window.overrun {
    return shuffled_totals(rows, starts, columns, firsts[0])
  }

  if max(Int(lasts[2]) - firsts[0], Int(lasts[5]) - firsts[3]) >= window.overrun {
    return large_dot_totals(rows, starts, columns)
  }

  var totals = shuffled_totals(rows, starts, columns, firsts[0])
  second = shuffled_totals(rows, starts, columns, firsts[3])
  for dot_row in 0..patch.side {
    for dot in 0..dot_lanes {
      totals[dot_row][dot] = if dot < patch.side {
        totals[dot_row][dot]
      } else {
        second[dot_row][dot]
      }
    }
  }

  totals
}

// Loads a vector from each row, starting at column `left`, and picks out the samples by a shuffle.
// The totals mean nothing for dots that aren't in that vector.
inline fn shuffled_totals(
  rows: Window,
  starts: RowStarts,
  columns: Samples,
  left: u32,
) -> DotTotals {
  proved require can_sample(rows, starts, columns), rows.columns.start <= left < rows.columns.end

  claim every dot_row in 0..patch.side { are_sums(result[dot_row]) }
  claim never panics

  var picks = [u8(0); 32]
  for sample in 0..samples_per_dot {
    for dot in 0..dot_lanes {
      picks[sample * dot_lanes + dot] =
        u8((Int(columns[sample][dot]) - left) & (window.overrun - 1))
    }
  }

  from_left = rows.pixels[left - rows.columns.start..]
  var totals: DotTotals = [[0; dot_lanes]; patch.side]
  for dot_row in 0..patch.side {
    var sums = [u16(0); 32]
    for sample in 0..samples_per_dot {
      invariant every k in 0..32 { sums[k] <= 255 * sample }

      at = starts[dot_row * samples_per_dot + sample]
      row = from_left[at..at + window.overrun]
      var vector = [u8(0); window.overrun]
      for k in 0..window.overrun { vector[k] = row[k] }
      for k in 0..32 { sums[k] += u16(vector[picks[k]]) }
    }

    for dot in 0..dot_lanes {
      totals[dot_row][dot] = sums[dot] + sums[dot_lanes + dot] + sums[2 * dot_lanes + dot]
    }
  }

  totals
}

// If this were inlined, `read_band` would lose its version for AVX-512.
simd fn large_dot_totals(rows: Window, starts: RowStarts, columns: Samples) -> DotTotals {
  proved require can_sample(rows, starts, columns)

  claim every dot_row in 0..patch.side { are_sums(result[dot_row]) }
  claim never panics

  [
    scattered_totals(rows, starts[0..3], columns),
    scattered_totals(rows, starts[3..6], columns),
    scattered_totals(rows, starts[6..9], columns),
  ]
}

// Adds up one row of dots, with a load for each sample.
fn scattered_totals(rows: Window, starts: [Size], columns: Samples) -> [u16; dot_lanes] {
  require starts.size == samples_per_dot
  proved require can_sample(rows, starts, columns)

  claim are_sums(result)
  claim never panics

  size = rows.columns.size()
  upper = rows.pixels[starts[0]..][..size]
  middle = rows.pixels[starts[1]..][..size]
  lower = rows.pixels[starts[2]..][..size]
  var totals = [u16(0); dot_lanes]
  for sample, sample_columns in columns {
    invariant every k in 0..dot_lanes { totals[k] <= 3 * 255 * sample }

    for dot, column in sample_columns[..pair_dots] {
      x = column - rows.columns.start
      totals[dot] += u16(upper[x]) + u16(middle[x]) + u16(lower[x])
    }
  }

  totals
}

// Pairs wait until there are enough to fill a vector with one dot from each patch.
const waiting_pairs = 8

type Found {
  batch: Batch,
  patterns: List<Pattern>,
  upper_totals: List<[[u16; dot_lanes]; last_dot_row]>,  // These are for the pairs of split strips.
  unknown_to_spare: Size?,

  // The waiting pairs' totals, side by side for each row of dots, and where each pair belongs.
  totals: [[u16; 64]; patch.side] = [[0; 64]; patch.side],
  numbers: [Size; waiting_pairs] = [0; waiting_pairs],
  waiting: Size = 0,
}
  claim @patterns.size == @batch.patch_count()
  claim if @batch.splits_tall_strips { 2 * @upper_totals.size == @patterns.size }
  claim every upper in @upper_totals { are_sums(upper[0]) and are_sums(upper[1]) }
  claim every dot_row in 0..patch.side { are_sums(@totals[dot_row]) }
  claim @waiting <= waiting_pairs
    and every i in 0..@waiting { 2 * @numbers[i] + 1 < @patterns.size }

spec fn Found.continues(self, before: Found) -> Bool {
  @batch == before.batch and (@unknown_to_spare is none) == (before.unknown_to_spare is none)
}

fn Found.new(batch: Batch, unknown_to_spare: Size?) -> Found {
  claim result.batch == batch and result.unknown_to_spare == unknown_to_spare

  patterns = List.filled(batch.strip_count * batch.strip_size(), patch.unknown)
  split_pairs = if batch.splits_tall_strips { patterns.size / 2 } else { 0 }
  upper_totals = List.filled(split_pairs, [[u16(0); dot_lanes]; last_dot_row])
  Found { batch, patterns, upper_totals, unknown_to_spare }
}

inline fn Found.add(edit self, number: Size, totals: DotTotals) {
  proved require 2 * number + 1 < @patterns.size
  proved require every dot_row in 0..patch.side { are_sums(totals[dot_row]) }

  claim @continues(old self)
  claim never panics

  if @waiting == waiting_pairs { @flush() }
  at = @waiting * pair_dots
  @numbers[@waiting] = number
  for dot_row in 0..patch.side {
    for dot in 0..dot_lanes { @totals[dot_row][at + dot] = totals[dot_row][dot] }
  }

  @waiting += 1
}

simd fn Found.flush(edit self) {
  claim @continues(old self) and @waiting == 0
  claim never panics

  var grays = [[u8(0); 2 * waiting_pairs]; patch.dot_count]
  for dot_row in 0..patch.side {
    var row = [u8(0); 64]
    for k in 0..64 {
      row[k] = u8(@totals[dot_row][k] / (samples_per_dot * samples_per_dot))
    }

    for dot in 0..patch.side {
      for k in 0..2 * waiting_pairs {
        grays[dot_row * patch.side + dot][k] = row[patch.side * k + dot]
      }
    }
  }

  var patterns = [patch.unknown; 2 * waiting_pairs]
  for k in 0..2 * waiting_pairs {
    var dots = [u8(0); patch.dot_count]
    for dot in 0..patch.dot_count { dots[dot] = grays[dot][k] }
    patterns[k] = patch.from_grays(dots)
  }

  for i in 0..@waiting {
    @patterns[2 * @numbers[i]] = patterns[2 * i]
    @patterns[2 * @numbers[i] + 1] = patterns[2 * i + 1]
  }

  if @unknown_to_spare is some(spare) {
    @unknown_to_spare = max(spare - patterns.count(pattern => patch.to_byte(pattern) is none), 0)
  }

  @waiting = 0
}

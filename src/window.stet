// A window that slides down a picture once, for a batch of jobs that each need a few of its rows.
// It holds only the rows that some job needs, and each job runs as soon as its last row is in.
import ./picture { Extent }

// A row can be read this far past its end, so that a vector can start at any pixel.
pub const overrun = 64

// Fetching this many bytes that nobody needs costs about as much as starting another fetch.
const max_gap_bytes = 4096

// A fetch of this size stays in the processor's cache while it's used.
pub const band_bytes = 64 * 1024

const no_job = u32.max_value()

// A column or a row of a picture, or the one just past its end.
pub type Line = Int where 0 <= it < 1 << 31

// The columns, or the rows, from `start` up to `end`.
pub data Range { start: Line, end: Line } where start <= end

pub inline fn Range.size(self) -> Line { @end - @start }

// What's known of one of the picture's rows.
data Row {
  // The jobs that end at this row are a linked list, and `reach` is the highest row that they need.
  first_job: u32 = no_job,
  reach: u32 = u32.max_value(),

  // If the row is wanted, this is its index in `wanted` until it comes in, and then its slot.
  place: u32 = 0,
}

pub type Window {
  picture_width: Extent,
  pub readonly columns: Range,
  rows: List<Row>,
  next_job: List<u32>,

  // The rows that the jobs need, from the top down, and how many of those have come in.
  wanted: List<u32>,
  arrived: Size = 0,

  // The wanted rows take turns in a ring of slots.
  pub readonly pixels: List<u8>,
  slot_count: Size,
}

// `rows_of` lists a job's rows, with the highest first and the lowest last, or is none to skip it.
// Jobs that end at the same row run from the highest number to the lowest.
pub inline fn Window.new<n>(
  width: Extent,
  height: Extent,
  columns: Range,
  job_count: Size,
  rows_of: fn(Size) -> [u32; n]?,
) -> Window {
  require n > 0, job_count < no_job

  // A picture that's too narrow for any label has no jobs, and may have any number of rows.
  row_count = if job_count == 0 { 0 } else { height }
  var marks = List.filled(row_count, u8(0)), rows = List.filled(row_count, Row {})
  var next_job = List.filled(job_count, no_job)
  for job, edit next in next_job {
    needed = rows_of(job) else continue
    for y in needed { marks[y] = 1 }
    edit last = rows[needed[n - 1]]
    next = replace(edit last.first_job, u32(job))
    last.reach = min(last.reach, needed[0])
  }

  (wanted, slot_count) = list_marked_rows(marks, edit rows)
  pixels = List.filled(slot_count * columns.size() + overrun, u8(0))
  Window { picture_width: width, columns, rows, next_job, wanted, pixels, slot_count }
}

// Returns the marked rows, and the most of them that any job spans.
fn list_marked_rows(marks: [u8], edit rows: [Row]) -> (List<u32>, Size) {
  var wanted = List<u32>(), most: Size = 1, y = marks.find_or_end(1)
  while y < marks.size {
    rows[y].place = u32(wanted.size)
    wanted.push(u32(y))
    if rows[y].first_job != no_job { most = max(most, wanted.size - rows[rows[y].reach].place) }
    y += 1 + marks[y + 1..].find_or_end(1)
  }

  (wanted, most)
}

// Returns the next rows that are worth fetching together, or none if every job has run.
pub fn Window.next_band(self) -> Range? {
  top = Int(try @wanted.get(@arrived))
  var end = top + 1
  for y in @wanted[@arrived + 1..] {
    gap = (y + 1 - end) * @picture_width - @columns.size()
    if gap > max_gap_bytes or (y + 1 - top) * @picture_width > band_bytes { break }
    end = y + 1
  }

  Range { start: top, end }
}

// Takes in the band's wanted rows, and runs the jobs that they complete. The pixels begin at the
// window's first column in the band's first row.
pub inline fn Window.slide(edit self, band: Range, pixels: [u8], run: fn(Size, Window)) {
  size = @columns.size()
  while @wanted.get(@arrived) is some(y) and y < band.end {
    slot = @arrived % @slot_count
    start = (y - band.start) * @picture_width
    @pixels.chunk(slot, size).copy_from(pixels[start..start + size])
    @rows[y].place = u32(slot)
    @arrived += 1

    var job = @rows[y].first_job
    while job != no_job {
      run(job, self)
      job = @next_job[job]
    }
  }
}

// Where a row is in `pixels`, for a job that can run.
pub inline fn Window.row_start(self, y: u32) -> Size { Int(@rows[y].place) * @columns.size() }

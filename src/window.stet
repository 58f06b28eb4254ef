// A window that slides down a picture once, for a batch of jobs that each need a few of its rows.
// It holds only the rows that some job needs, and each job runs as soon as its last row is in.
import ./picture { Extent }

// A row can be read this far past its end, so that a vector can start at any pixel.
pub const overrun = 64

// Fetching this many bytes that nobody needs costs about as much as starting another fetch.
const max_gap_bytes = 4096

// A fetch of this size stays in the processor's cache while it's used.
pub const band_bytes = 64 * 1024

const no_job = u32.max_value()

// The columns, or the rows, from `start` up to `end`.
pub data Range { start: Size, end: Size } where start <= end

pub type Window {
  picture_width: Extent,
  pub readonly columns: Range = Range { start: 0, end: 0 },

  // The rows that the jobs need, from the top down, and how many of those have come in.
  wanted: List<u32> = [],
  arrived: Size = 0,

  // Each wanted row has a linked list of the jobs that it completes.
  first_job: List<u32> = [],
  next_job: List<u32> = [],

  // The wanted rows take turns in a ring of slots.
  pub readonly pixels: List<u8> = [],
  slot_count: Size = 1,

  // These have an entry for each of the picture's rows. A wanted row's place is its index in
  // `wanted` until it comes in, and then its slot.
  marks: List<u8>,
  places: List<u32>,
}

pub fn Window.new(width: Extent, height: Extent) -> Window {
  Window {
    picture_width: width,
    marks: List.filled(height, u8(0)),
    places: List.filled(height, u32(0)),
  }
}

// Goes back to the top for a new batch. `rows_of` lists a job's rows, with the highest first and
// the lowest last.
pub inline fn Window.plan<n>(
  edit self,
  columns: Range,
  job_count: Size,
  rows_of: fn(Size) -> [u32; n],
) {
  require n > 0

  @marks.fill(0)
  for job in 0..job_count {
    for y in rows_of(job) { @marks[y] = 1 }
  }

  @list_marked_rows()
  @first_job.clear()
  @first_job.grow_to(@wanted.size, no_job)
  @next_job.clear()
  @next_job.reserve(job_count)
  var slot_count: Size = 1
  for job in 0..job_count {
    rows = rows_of(job)
    (first, last) = (@places[rows[0]], @places[rows[n - 1]])
    @next_job.push(replace(edit @first_job[last], u32(job)))
    slot_count = max(slot_count, Int(last - first) + 1)
  }

  (@columns, @arrived, @slot_count) = (columns, 0, slot_count)
  @pixels.grow_to(slot_count * @row_size() + overrun, 0)
}

fn Window.list_marked_rows(edit self) {
  @wanted.clear()
  var y = @marks.find_or_end(1)
  while y < @marks.size {
    @places[y] = u32(@wanted.size)
    @wanted.push(u32(y))
    y += 1 + @marks[y + 1..].find_or_end(1)
  }
}

pub fn Window.row_size(self) -> Size { @columns.end - @columns.start }

// Returns the next rows that are worth fetching together, or none if every job has run.
pub fn Window.next_band(self) -> Range? {
  top = Int(try @wanted.get(@arrived))
  var end = top + 1
  for y in @wanted[@arrived + 1..] {
    gap = (y + 1 - end) * @picture_width - @row_size()
    if gap > max_gap_bytes or (y + 1 - top) * @picture_width > band_bytes { break }
    end = y + 1
  }

  Range { start: top, end }
}

// Takes in the band's wanted rows, and runs the jobs that they complete. The pixels begin at the
// window's first column in the band's first row.
pub inline fn Window.slide(edit self, band: Range, pixels: [u8], run: fn(Size, Window)) {
  while @wanted.get(@arrived) is some(y) and y < band.end {
    slot = @arrived % @slot_count
    start = (y - band.start) * @picture_width
    size = @row_size()
    @pixels.chunk(slot, size).copy_from(pixels[start..start + size])
    @places[y] = u32(slot)

    var job = @first_job[@arrived]
    @arrived += 1
    while job != no_job {
      run(job, self)
      job = @next_job[job]
    }
  }
}

// Where a row is in `pixels`, for a job that can run.
pub inline fn Window.row_start(self, y: u32) -> Size { @places[y] * @row_size() }

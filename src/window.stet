// A window that slides down a picture once, for a batch of jobs that each need a few of its rows.
// It holds only the rows that some job needs, and each job runs as soon as its last row is in.
import ./picture { Extent }

// A row can be read this far past its end, so that a vector can start at any pixel.
pub const overrun = 64

// Fetching this many bytes that nobody needs costs about as much as starting another fetch.
const max_gap_bytes = 4096

// A fetch of this size stays in the processor's cache while it's used.
pub const band_bytes = 64 * 1024

const no_job = u32.max_value()

// A column or a row of a picture, or the one just past its end.
pub type Coordinate = Int where 0 <= it < 1 << 31

// The columns, or the rows, from `start` up to `end`.
pub data Range { start: Coordinate, end: Coordinate } where start <= end

pub inline fn Range.size(self) -> Coordinate { @end - @start }

// What's known of one of the picture's rows.
data Row {
  // The jobs that end at this row are a linked list, and `reach` is the highest row that they need.
  first_job: u32 = no_job,
  reach: u32 = u32.max_value(),

  // If the row is wanted, this is its index in `wanted` while the window is made, and then its
  // slot.
  place: u32 = 0,
}

pub type Window {
  pub readonly picture_width: Extent,
  pub readonly columns: Range,
  rows: List<Row>,
  next_job: List<u32>,
  ready_job: u32 = no_job,

  // The rows that the jobs need, from the top down, and how many of those have come in.
  wanted: List<u32>,
  arrived: Size = 0,

  // The wanted rows take turns in a ring of slots.
  pub readonly pixels: List<u8>,
  slot_count: Extent,
}
  claim @rows.size < 1 << 31 and are_rows(@wanted, @rows.size)
  claim @pixels.size == @slot_count * @columns.size() + overrun
  claim every row in @rows {
    row.place < @slot_count and is_link(row.first_job, @next_job.size)
  }
  claim is_link(@ready_job, @next_job.size)
  claim every job in @next_job { is_link(job, @next_job.size) }

spec fn are_rows(wanted: [u32], end: Int) -> Bool {
  every i in 0..wanted.size {
    wanted[i] < end and every k in 0..i { wanted[k] < wanted[i] }
  }
}

spec fn is_link(job: u32, job_count: Int) -> Bool { job == no_job or job < job_count }

// Whether it was made for this many jobs, in a picture of this height.
pub spec fn Window.is_for(self, job_count: Int, height: Int) -> Bool {
  @next_job.size == job_count and @rows.size == if job_count == 0 { 0 } else { height }
}

// The rows that some jobs need, from which a window is made.
pub type Plan { pub readonly height: Extent, marks: List<u8>, rows: List<Row>, next_job: List<u32> }
  claim @rows.size == (if @next_job.size == 0 { 0 } else { @height }) and @marks.size == @rows.size
  claim every row in @rows { row.place == 0 and is_link(row.first_job, @next_job.size) }
  claim every row in @rows { row.first_job == no_job or row.reach < @rows.size }
  claim @next_job.size < no_job and every job in @next_job { is_link(job, @next_job.size) }

pub spec fn Plan.job_count(self) -> Int { @next_job.size }

pub fn Plan.new(height: Extent, job_count: Size) -> Plan {
  require job_count < no_job

  claim result.height == height and result.job_count() == job_count
  claim never panics

  // A picture that's too narrow for any label has no jobs, and may have any number of rows.
  row_count = if job_count == 0 { 0 } else { height }
  Plan {
    height,
    marks: List.filled(row_count, u8(0)),
    rows: List.filled(row_count, Row {}),
    next_job: List.filled(job_count, no_job),
  }
}

// Takes a job's rows, with the highest first and the lowest last. Of the jobs that end at the same
// row, the one that was added last runs first.
pub inline fn Plan.add<n>(edit self, job: Size, needed: [u32; n]) {
  require n > 0
  proved require job < @job_count(), every y in needed { y < @height }

  claim @height == old @height and @job_count() == (old self).job_count()
  claim never panics

  for y in needed { @marks[y] = 1 }
  edit last = @rows[needed[n - 1]]
  @next_job[job] = replace(edit last.first_job, u32(job))
  last.reach = min(last.reach, needed[0])
}

pub fn Window.new(take plan: Plan, width: Extent, columns: Range) -> Window {
  claim result.picture_width == width and result.columns == columns
  claim result.is_for(plan.job_count(), plan.height)
  claim never panics

  var rows = take plan.rows
  (wanted, slot_count) = list_marked_rows(plan.marks, edit rows)
  pixels = List.filled(slot_count * columns.size() + overrun, u8(0))
  Window {
    picture_width: width,
    columns,
    rows,
    next_job: take plan.next_job,
    wanted,
    pixels,
    slot_count,
  }
}

// Returns the marked rows, and the most of them that any job spans. It gives each one its slot.
fn list_marked_rows(marks: [u8], edit rows: [Row]) -> (List<u32>, Extent) {
  require marks.size == rows.size, rows.size < 1 << 31
  proved require every row in rows {
    row.place == 0 and (row.first_job == no_job or row.reach < rows.size)
  }

  claim are_rows(result.0, rows.size)
  claim every at in 0..rows.size {
    rows[at].place < result.1 and rows[at].first_job == (old rows)[at].first_job
  }

  claim never panics

  var wanted = List<u32>(), most: Extent = 1, y = marks.find_or_end(1)
  while y < marks.size {
    invariant wanted.size <= y <= marks.size, are_rows(wanted, y)

    invariant every at in 0..rows.size {
      rows[at].place == 0 or wanted.get(rows[at].place) == u32(at)
    }

    rows[y].place = u32(wanted.size)
    wanted.push(u32(y))
    if rows[y].first_job != no_job { most = max(most, wanted.size - rows[rows[y].reach].place) }
    y += 1 + marks[y + 1..].find_or_end(1)
  }

  for i, marked in wanted {
    invariant every at in 0..rows.size {
      rows[at].place < most or (rows[at].place >= i and wanted.get(rows[at].place) == u32(at))
    }

    rows[marked].place = u32(i % most)
  }

  (wanted, most)
}

// Returns the next rows that are worth fetching together, or none if every job has run.
pub fn Window.next_band(self) -> Range? {
  claim if result is some(band) { band.start < band.end <= @rows.size }
  claim never panics

  top = Int(try @wanted.get(@arrived))
  var end = top + 1
  for y in @wanted[@arrived + 1..] {
    gap = (y + 1 - end) * @picture_width - @columns.size()
    if gap > max_gap_bytes or (y + 1 - top) * @picture_width > band_bytes { break }
    end = y + 1
  }

  Range { start: top, end }
}

// Takes in the band's wanted rows until some job has all of its own, and returns that job. The
// pixels begin at the window's first column in the band's first row.
pub inline fn Window.slide(edit self, band: Range, pixels: [u8]) -> Size? {
  proved require @is_filled_by(band, pixels)

  claim @has_plan_of(old self)
  claim if result is some(job) { job < @next_job.size }
  claim never panics

  size = @columns.size()
  while @ready_job == no_job {
    y = try @wanted.get(@arrived)
    if not (band.start <= y < band.end) { return none }
    start = (y - band.start) * @picture_width
    @pixels.chunk(@rows[y].place, size).copy_from(pixels[start..start + size])
    @arrived += 1
    @ready_job = @rows[y].first_job
  }

  job = @ready_job
  @ready_job = @next_job[job]
  Int(job)
}

pub spec fn Window.is_filled_by(self, band: Range, pixels: [u8]) -> Bool {
  pixels.size >= (band.size() - 1) * @picture_width + @columns.size()
}

pub spec fn Window.has_plan_of(self, other: Window) -> Bool {
  @picture_width == other.picture_width
    and @columns == other.columns
    and @rows.size == other.rows.size
    and @next_job.size == other.next_job.size
}

// Whether a whole row, and its overrun, can be read from this place in `pixels`.
pub spec fn Window.has_row_at(self, start: Int) -> Bool {
  start + @columns.size() + overrun <= @pixels.size
}

// Where a row is in `pixels`, for a job that can run.
pub inline fn Window.row_start(self, y: u32) -> Size {
  proved require y < @rows.size

  claim @has_row_at(result)
  claim never panics

  Int(@rows[y].place) * @columns.size()
}

// A rectangle of a photo, which can be searched as if the photo had been cropped to it.
import ./frame { Span }
import ./photo { CoreCount, Photo }
import ./picture { Extent }
import ./window { Range }

pub data Region { columns: Range, rows: Range }

pub fn Region.of_all<P: Photo>(image: P) -> Region {
  Region {
    columns: Range { start: 0, end: image.width() },
    rows: Range { start: 0, end: image.height() },
  }
}

pub fn Region.pixel_count(self) -> Int { @columns.size() * @rows.size() }

pub fn Region.shorter_side(self) -> Int { min(@columns.size(), @rows.size()) }

pub fn Region.contains(self, other: Region) -> Bool {
  [(@columns, other.columns), (@rows, other.rows)].all(
    ((ours, theirs)) => ours.start <= theirs.start and theirs.end <= ours.end
  )
}

pub fn Region.overlaps(self, other: Region) -> Bool {
  [(@columns, other.columns), (@rows, other.rows)].all(
    ((ours, theirs)) => max(ours.start, theirs.start) < min(ours.end, theirs.end)
  )
}

// The least region that has both.
pub fn Region.joined(self, other: Region) -> Region {
  Region { columns: spanning(@columns, other.columns), rows: spanning(@rows, other.rows) }
}

fn spanning(one: Range, other: Range) -> Range {
  Range { start: min(one.start, other.start), end: max(one.end, other.end) }
}

// The part of it that's under these spans, which are measured from its own corner.
pub fn Region.under(self, across: Span, down: Span) -> Region {
  Region { columns: lines_under(across, @columns), rows: lines_under(down, @rows) }
}

pub fn lines_under(span: Span, within: Range) -> Range {
  start = span.start.floor().to_int_clamped(0, within.size())
  end = span.end.ceil().to_int_clamped(start, within.size())
  Range { start: within.start + start, end: within.start + end }
}

// Returns its parts that are left of the hole, right of it, above it and below it. They overlap at
// the corners, so any rectangle in it that misses the hole is whole in one of them.
pub fn Region.around(self, hole: Region) -> List<Region> {
  if not @overlaps(hole) { return [self] }
  outside(@columns, hole.columns).map(columns => Region { columns, rows: @rows })
    + outside(@rows, hole.rows).map(rows => Region { columns: @columns, rows })
}

fn outside(range: Range, hole: Range) -> List<Range> {
  var parts = List<Range>()
  if range.start < hole.start { parts.push(Range { start: range.start, end: hole.start }) }
  if hole.end < range.end { parts.push(Range { start: hole.end, end: range.end }) }
  parts
}

pub type Crop<P: Photo> { image: read P, region: Region }
  claim @region.fits(@image)

fn Region.fits<P: Photo>(self, image: P) -> Bool {
  @columns.start < @columns.end <= image.width() and @rows.start < @rows.end <= image.height()
}

// Returns none if the region is empty, or isn't all in the photo.
pub fn of<P: Photo>(image: P, region: Region) -> Crop<P>? {
  if region.fits(image) { Crop { image, region } } else { none }
}

pub Crop<P: Photo> is Photo {
  fn width(self) -> Extent { @region.columns.size() }
  fn height(self) -> Extent { @region.rows.size() }
  fn original_region(self) -> Region { @region }

  // If the photo has started other cores, they may as well help with any part of it.
  fn core_count(self) -> CoreCount { @image.core_count() }

  fn fetch(self, at: Size, edit pixels: [u8]) {
    Region { columns, rows } = @region
    if columns.size() == @image.width() {
      return @image.fetch(rows.start * @image.width() + at, edit pixels)
    }

    var done: Size = 0
    while done < pixels.size {
      (y, x) = ((at + done) / columns.size(), (at + done) % columns.size())
      end = min(done + columns.size() - x, pixels.size)
      fetch_in_row(@image, columns.start + x, rows.start + y, edit pixels[done..end])
      done = end
    }
  }
}

fn fetch_in_row<P: Photo>(image: P, x: Size, y: Size, edit pixels: [u8]) {
  proved require y < image.height(), x + pixels.size <= image.width()

  image.fetch(y * image.width() + x, edit pixels)
}

// Part of a photo that's held in memory, at its full size or halved some times. A crooked label's
// dots don't keep to rows, so they can't be fetched as a straight one's are.
import ./crop { Region }
import ./frame { Span }
import ./photo { Photo }
import ./picture { Extent, Picture }
import ./pose { Pose }
import ./projection { Point, Projection }
import ./window { Range }

pub type Halvings = Int where 0 <= it <= max_halvings

// No picture could be halved any more.
pub const max_halvings = 30

pub type View { pub readonly picture: Picture, region: Region, pub readonly scale: F64 }

// This is the gray of whatever is outside a view.
pub const white: u8 = 255

// Returns none if nothing would be left of the region.
pub fn of<P: Photo>(image: P, region: Region, halvings: Halvings) -> View? {
  part = try crop.of(image, region)
  scale = 1 << halvings
  width = try Extent.of(part.width() / scale)
  height = try Extent.of(part.height() / scale)
  var pixels = List.filled(width * height, u8(0))
  if halvings == 0 {
    part.fetch(0, edit pixels)
  } else {
    var band = List.filled(scale * part.width(), u8(0))
    for y in 0..height {
      part.fetch(y * scale * part.width(), edit band)
      shrink(band, part.width(), halvings, edit pixels.chunk(y, width))
    }
  }

  View { picture: Picture { width, height, pixels }, region, scale: F64(scale) }
}

// Returns a view of a label and a patch's width around it, with at least this many pixels to a dot
// if the photo has them.
pub fn around<P: Photo>(image: P, place: Pose, dot_pixels: F64) -> View? {
  region = region_of(image, place, 3.0 * place.dot_pixels())
  of(image, region, halvings_for(place, dot_pixels))
}

// How many times a label can be halved while each dot keeps this many pixels.
pub fn halvings_for(place: Pose, dot_pixels: F64) -> Halvings {
  (place.dot_pixels() / dot_pixels).log2().to_int_clamped(0, max_halvings)
}

// The part of the photo that has a label, and this many pixels around it.
pub fn region_of<P: Photo>(image: P, place: Pose, margin: F64) -> Region {
  (across, down) = place.bounds()
  Region {
    columns: lines_near(across, margin, image.width()),
    rows: lines_near(down, margin, image.height()),
  }
}

// The columns or rows of a photo that are under a span, or within this many pixels of it.
pub fn lines_near(span: Span, margin: F64, extent: Extent) -> Range {
  start = (span.start - margin).to_int_clamped(0, extent)
  Range { start, end: (span.end + margin).ceil().to_int_clamped(start, extent) }
}

// Makes one row from a band of them, by halving it this many times.
pub fn shrink(band: [u8], width: Size, halvings: Halvings, edit row: [u8]) {
  require halvings > 0, band.size == width * (1 << halvings), row.size == width / (1 << halvings)

  var rows = halved(band, width, 1 << halvings), row_size = width / 2
  for left in reverse 1..halvings {
    rows = halved(rows, row_size, 1 << left)
    row_size /= 2
  }

  row.copy_from(rows)
}

pub fn View.halved(self) -> View? {
  width = try Extent.of(@picture.width / 2)
  height = try Extent.of(@picture.height / 2)
  pixels = halved(@picture.pixels, @picture.width, @picture.height)
  View { picture: Picture { width, height, pixels }, region: @region, scale: 2.0 * @scale }
}

// Each new pixel is the average of four. An odd row or column at the end is left out.
fn halved(pixels: [u8], width: Size, height: Size) -> List<u8> {
  require pixels.size == width * height

  claim result.size == (width / 2) * (height / 2)

  var smaller = List.filled((width / 2) * (height / 2), u8(0))
  for y in 0..height / 2 {
    (upper, lower) = (pixels.chunk(2 * y, width), pixels.chunk(2 * y + 1, width))
    average(upper, lower, edit smaller.chunk(y, width / 2))
  }

  smaller
}

simd fn average(upper: [u8], lower: [u8], edit row: [u8]) {
  require 2 * row.size <= upper.size, lower.size == upper.size

  for x in 0..row.size {
    (a, b) = (upper.load_le16(2 * x), lower.load_le16(2 * x))
    row[x] = u8(((a & 255) + (a >> 8) + (b & 255) + (b >> 8) + 2) / 4)
  }
}

// From its own pixels to the photo's.
pub fn View.to_photo(self) -> Projection {
  origin = Point { x: F64(@region.columns.start), y: F64(@region.rows.start) }
  projection.stretch(@scale, @scale, origin)
}

// Whether this point of the photo is in the view.
pub inline fn View.has(self, point: Point) -> Bool {
  F64(@region.columns.start) <= point.x <= F64(@region.columns.end)
    and F64(@region.rows.start) <= point.y <= F64(@region.rows.end)
}

// The gray at a point of the photo, which is blended from the four nearest pixels.
pub inline fn View.gray_at(self, point: Point) -> F64 {
  if not @has(point) { return F64(white) }
  shrinkage = 1.0 / @scale
  (left, right, across) =
    neighbors((point.x - F64(@region.columns.start)) * shrinkage, @picture.width)
  (top, bottom, down) = neighbors((point.y - F64(@region.rows.start)) * shrinkage, @picture.height)
  (upper, lower) =
    (@picture.pixels.chunk(top, @picture.width), @picture.pixels.chunk(bottom, @picture.width))
  blend(
    blend(F64(upper[left]), F64(upper[right]), across),
    blend(F64(lower[left]), F64(lower[right]), across),
    down,
  )
}

// Returns the pixels whose middles are on each side of a position, and the second one's share.
inline fn neighbors(position: F64, extent: Extent) -> (Size, Size, F64) {
  claim result.0 < extent and result.1 < extent

  first = (position - 0.5).to_int_clamped(0, extent - 1)
  (first, min(first + 1, extent - 1), max(position - 0.5 - F64(first), 0.0))
}

inline fn blend(from: F64, to: F64, share: F64) -> F64 { from + (to - from) * share }

pub inline fn rounded(gray: F64) -> u8 { u8((gray + 0.5).to_int_clamped(0, 255)) }

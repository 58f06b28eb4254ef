// Part of a photo that's held in memory, at its full size or halved some times. A crooked label's
// dots don't keep to rows, so they can't be fetched as a straight one's are.
import ./crop { Region }
import ./frame { Span }
import ./patch
import ./photo { Photo }
import ./picture { Extent, Picture }
import ./pose { Pose }
import ./projection { Point, Projection }
import ./window { Range }

pub type Halvings = Int where 0 <= it <= max_halvings

// No picture could be halved any more.
pub const max_halvings = 30

pub type View { pub readonly picture: Picture, region: Region, pub readonly scale: F64 }

// This is the gray of whatever is outside a view.
pub const white: u8 = 255

// Returns none if nothing would be left of the region.
pub fn of<P: Photo>(image: P, region: Region, halvings: Halvings) -> View? {
  part = try crop.of(image, region)
  scale = 1 << halvings
  width = try Extent.of(part.width() / scale)
  height = try Extent.of(part.height() / scale)
  var pixels = List.filled(width * height, u8(0))
  if halvings == 0 {
    part.fetch(0, edit pixels)
  } else {
    var band = List.filled(scale * part.width(), u8(0))
    for y in 0..height {
      part.fetch(y * scale * part.width(), edit band)
      shrink(band, part.width(), halvings, edit pixels.chunk(y, width))
    }
  }

  View { picture: Picture { width, height, pixels }, region, scale: F64(scale) }
}

// A label and a patch's width around it. Its pose may be a little off, and this leaves room for all
// of its border even so, while taking in little of whatever is next to it.
pub fn region_around<P: Photo>(image: P, place: Pose) -> Region {
  region_of(image, place, F64(patch.side) * place.dot_pixels())
}

// Returns a view of that region, with at least this many pixels to a dot if the photo has them.
pub fn around<P: Photo>(image: P, place: Pose, dot_pixels: F64) -> View? {
  of(image, region_around(image, place), halvings_for(place, dot_pixels))
}

// How many times a label can be halved while each dot keeps this many pixels.
pub fn halvings_for(place: Pose, dot_pixels: F64) -> Halvings {
  (place.dot_pixels() / dot_pixels).log2().to_int_clamped(0, max_halvings)
}

// The part of the photo that has a label, and this many pixels around it.
pub fn region_of<P: Photo>(image: P, place: Pose, margin: F64) -> Region {
  (across, down) = place.bounds()
  Region {
    columns: lines_near(across, margin, image.width()),
    rows: lines_near(down, margin, image.height()),
  }
}

// A region, and as much of the photo as is within this many pixels of it.
pub fn widened<P: Photo>(image: P, region: Region, margin: F64) -> Region {
  Region {
    columns: lines_near(span_of(region.columns), margin, image.width()),
    rows: lines_near(span_of(region.rows), margin, image.height()),
  }
}

fn span_of(range: Range) -> Span { Span { start: F64(range.start), end: F64(range.end) } }

// The columns or rows of a photo that are under a span, or within this many pixels of it.
pub fn lines_near(span: Span, margin: F64, extent: Extent) -> Range {
  start = (span.start - margin).to_int_clamped(0, extent)
  Range { start, end: (span.end + margin).ceil().to_int_clamped(start, extent) }
}

// Makes one row from a band of them, by halving it this many times.
pub fn shrink(band: [u8], width: Size, halvings: Halvings, edit row: [u8]) {
  require halvings > 0, band.size == width * (1 << halvings), row.size == width / (1 << halvings)

  var rows = halved(band, width, 1 << halvings), row_size = width / 2
  for done in 1..halvings {
    invariant row_size == width >> done, rows.size == row_size * (1 << (halvings - done))

    rows = halved(rows, row_size, 1 << (halvings - done))
    row_size /= 2
  }

  row.copy_from(rows)
}

pub fn View.halved(self) -> View? {
  width = try Extent.of(@picture.width / 2)
  height = try Extent.of(@picture.height / 2)
  pixels = halved(@picture.pixels, @picture.width, @picture.height)
  View { picture: Picture { width, height, pixels }, region: @region, scale: 2.0 * @scale }
}

// Each new pixel is the average of four. An odd row or column at the end is left out.
fn halved(pixels: [u8], width: Size, height: Size) -> List<u8> {
  require pixels.size == width * height

  claim result.size == (width / 2) * (height / 2)

  var smaller = List.filled((width / 2) * (height / 2), u8(0))
  for y in 0..height / 2 {
    (upper, lower) = (pixels.chunk(2 * y, width), pixels.chunk(2 * y + 1, width))
    average(upper, lower, edit smaller.chunk(y, width / 2))
  }

  smaller
}

simd fn average(upper: [u8], lower: [u8], edit row: [u8]) {
  require 2 * row.size <= upper.size, lower.size == upper.size

  for x in 0..row.size {
    (a, b) = (upper.load_le16(2 * x), lower.load_le16(2 * x))
    row[x] = u8(((a & 255) + (a >> 8) + (b & 255) + (b >> 8) + 2) / 4)
  }
}

// From its own pixels to the photo's.
pub fn View.to_photo(self) -> Projection {
  origin = Point { x: F64(@region.columns.start), y: F64(@region.rows.start) }
  projection.stretch(@scale, @scale, origin)
}

// The part of the view that a label lies on, in the photo's pixels.
pub fn View.region_under(self, place: Pose) -> Region {
  (across, down) = place.bounds()
  @region.under(across.shifted(-F64(@region.columns.start)), down.shifted(-F64(@region.rows.start)))
}

// Whether this point of the photo is in the view.
pub inline fn View.has(self, point: Point) -> Bool {
  F64(@region.columns.start) <= point.x <= F64(@region.columns.end)
    and F64(@region.rows.start) <= point.y <= F64(@region.rows.end)
}

// The gray at a point of the photo, which is blended from the four nearest pixels.
pub inline fn View.gray_at(self, point: Point) -> F64 {
  if not @has(point) { return F64(white) }
  shrinkage = 1.0 / @scale
  (left, right, across) =
    neighbors((point.x - F64(@region.columns.start)) * shrinkage, @picture.width)
  (top, bottom, down) = neighbors((point.y - F64(@region.rows.start)) * shrinkage, @picture.height)
  (upper, lower) =
    (@picture.pixels.chunk(top, @picture.width), @picture.pixels.chunk(bottom, @picture.width))
  blend(
    blend(F64(upper[left]), F64(upper[right]), across),
    blend(F64(lower[left]), F64(lower[right]), across),
    down,
  )
}

// Returns the pixels whose middles are on each side of a position, and the second one's share.
inline fn neighbors(position: F64, extent: Extent) -> (Size, Size, F64) {
  claim result.0 < extent and result.1 < extent

  first = (position - 0.5).to_int_clamped(0, extent - 1)
  (first, min(first + 1, extent - 1), max(position - 0.5 - F64(first), 0.0))
}

inline fn blend(from: F64, to: F64, share: F64) -> F64 { from + (to - from) * share }

pub inline fn rounded(gray: F64) -> u8 { u8((gray + 0.5).to_int_clamped(0, 255)) }

// How many pixels are placed and blended at once.
const lanes = 16

// Fills part of a row of another picture, from column `first` on. It's like `gray_at` for each
// pixel but several times as fast. The projection takes a pixel's column and row to the photo.
pub simd fn View.draw_row(self, to_photo: Projection, first: u16, y: u16, edit pixels: [u8]) {
  // Here a pixel's middle is at a whole number.
  rows =
    to_photo.then(@to_photo().inverse()).then(projection.shift(Point { x: -0.5, y: -0.5 })).rows
  steps = [F32(rows[0][0]), F32(rows[1][0]), F32(rows[2][0])]
  starts = [
    F32(rows[0][1] * F64(y) + rows[0][2]),
    F32(rows[1][1] * F64(y) + rows[1][2]),
    F32(rows[2][1] * F64(y) + rows[2][2]),
  ]

  right_end = F32(F64(@region.columns.size()) / @scale - 0.5)
  bottom_end = F32(F64(@region.rows.size()) / @scale - 0.5)
  for done in 0..pixels.size by lanes {
    var lefts = [u32(0); lanes], tops = [u32(0); lanes]
    var across = [F32(0); lanes], down = [F32(0); lanes], outside = [F32(0); lanes]
    column = F32(first) + F32(done)
    for k in 0..lanes {
      x = column + F32(k)
      shrinkage = 1.0 / (starts[2] + steps[2] * x)
      (at_x, at_y) =
        ((starts[0] + steps[0] * x) * shrinkage, (starts[1] + steps[1] * x) * shrinkage)
      (lefts[k], across[k]) = whole_and_part(at_x)
      (tops[k], down[k]) = whole_and_part(at_y)
      is_inside = (at_x >= -0.5) & (at_x <= right_end) & (at_y >= -0.5) & (at_y <= bottom_end)
      outside[k] = if is_inside { 0.0 } else { F32(white) }
    }

    var corners = [u32(0); lanes]
    for k in 0..lanes { corners[k] = four_pixels(@picture, lefts[k], tops[k]) }

    var grays = [u8(0); lanes]
    for k in 0..lanes {
      (a, b) = (F32(corners[k] & 255), F32((corners[k] >> 8) & 255))
      (c, d) = (F32((corners[k] >> 16) & 255), F32(corners[k] >> 24))
      (upper, lower) = (a + (b - a) * across[k], c + (d - c) * across[k])
      grays[k] = u8((upper + (lower - upper) * down[k] + outside[k] + 0.5).to_int_clamped(0, 255))
    }

    count = min(lanes, pixels.size - done)
    pixels[done..done + count].copy_from(grays[..count])
  }
}

// A position that's before the first pixel's middle is all that pixel.
inline fn whole_and_part(position: F32) -> (u32, F32) {
  whole = u32(position.to_int_clamped(0, 1 << 30))
  (whole, if position > 0.0 { position - F32(whole) } else { 0.0 })
}

// Returns a pixel, the one to its right and the two below those, from the lowest byte up. Past the
// picture's edge, each is the nearest pixel.
inline fn four_pixels(image: Picture, left: u32, top: u32) -> u32 {
  if Int(left) + 1 < image.width and Int(top) + 1 < image.height {
    at = Int(top) * image.width + left
    return u32(image.pixels.load_le16(at)) | (u32(image.pixels.load_le16(at + image.width)) << 16)
  }

  var packed = u32(0)
  for i in 0..4 {
    (x, y) = (min(Int(left) + i % 2, image.width - 1), min(Int(top) + i / 2, image.height - 1))
    packed |= u32(image.pixels[y * image.width + x]) << (8 * i)
  }

  packed
}

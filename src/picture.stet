// A gray picture, and its file format, PGM (https://netpbm.sourceforge.net/doc/pgm.html).

must not panic

pub type Extent = Int where 1 <= it < 1 << 31

// The pixels are listed row by row, from 0 for black to 255 for white.
pub data Picture { width: Extent, height: Extent, pixels: List<u8> }
  where pixels.size == width * height

// How many pixels wide each pixel becomes when it's written.
pub type Zoom = Int where 1 <= it <= 64

pub table Invalid | message: LogLine {
  not_pgm         | "it isn't a gray picture in PGM format"
  bad_header      | "its width, height or white level is missing or out of range"
  bad_pixel       | "a pixel isn't a number from 0 to the white level"
  cut_short       | "it has fewer pixels than its header says"
}

type WhiteLevel = Int where 1 <= it <= 65_535

const whitespace = ascii_set(" \t\r\n\u{b}\u{c}")
const digits = ascii_set("0123456789")
const line_end = ascii_set("\r\n")

// Passes a binary PGM file to `add`, a row at a time.
pub fn Picture.write<E>(self, zoom: Zoom, add: fn([u8]) fails E) {
  add("P5\n{@width * zoom} {@height * zoom}\n255\n")
  var wide_row = List<u8>()
  for row in @pixels.chunks(@width) {
    wide_row.clear()
    for pixel in row { wide_row.grow_by(zoom, pixel) }
    for _ in 0..zoom { add(wide_row) }
  }
}

// Reads the first picture in a PGM file, which may be binary (P5) or text (P2).
pub fn parse(take file: List<u8>) -> Picture fails Invalid {
  is_binary = file.starts_with("P5")
  if not is_binary and not file.starts_with("P2") { fail :not_pgm }

  var at: Size = 2
  width = Extent.of(next_number(file, edit at) else fail :bad_header) else fail :bad_header
  height = Extent.of(next_number(file, edit at) else fail :bad_header) else fail :bad_header
  white = WhiteLevel.of(next_number(file, edit at) else fail :bad_header) else fail :bad_header
  if not whitespace.has(file.get(at) else fail :cut_short) { fail :bad_header }

  // Every pixel takes at least a byte, so a small file can't ask for a lot of memory.
  start = at + 1
  count = width * height
  if count > file.size - start { fail :cut_short }

  // This is the usual kind, whose bytes are the pixels already.
  if is_binary and white == 255 {
    file.truncate(start + count)
    file.remove_range(0, start)
    return Picture { width, height, pixels: file }
  }

  var pixels = List.filled(count, u8(0))
  for i in 0..count {
    level = if not is_binary {
      next_number(file, edit at) else fail if at == file.size { :cut_short } else { :bad_pixel }
    } else if white < 256 {
      Int(file[start + i])
    } else {
      Int(file.be16(start + 2 * i) else fail :cut_short)
    }

    if not (0 <= level <= white) { fail :bad_pixel }
    pixels[i] = u8((level * 255 + white / 2) / white)
  }

  Picture { width, height, pixels }
}

// Skips any whitespace and comments, and reads a decimal number.
fn next_number(file: [u8], edit at: Size) -> Int? {
  require at <= file.size

  claim at <= file.size

  at = file.skip(at, whitespace)
  while file.get(at) == '#' {
    comment_size = file[at..].find_in(line_end) else file.size - at
    at = file.skip(at + comment_size, whitespace)
  }

  end = file.skip(at, digits)
  number = try file[at..end].to_int()
  at = end
  number
}

// A gray picture, and its file format, PGM (https://netpbm.sourceforge.net/doc/pgm.html).

must not panic

pub type Extent = Int where 1 <= it < 1 << 31

// The pixels are listed row by row, from 0 for black to 255 for white.
pub data Picture { width: Extent, height: Extent, pixels: List<u8> }
  where pixels.size == width * height

// How many pixels wide each pixel becomes when it's written.
pub type Zoom = Int where 1 <= it <= 64

pub table Invalid | message: LogLine {
  not_pgm         | "it isn't a gray picture in PGM format"
  bad_header      | "its width, height or white level is missing or out of range"
  bad_pixel       | "a pixel isn't a number from 0 to the white level"
  cut_short       | "it has fewer pixels than its header says"
}

pub type WhiteLevel = Int where 1 <= it <= 65_535

const whitespace = ascii_set(" \t\r\n\u{b}\u{c}")
const digits = ascii_set("0123456789")
pub const line_end = ascii_set("\r\n")

// A piece of this size is written without another copy, and fills whole pages of the file.
const piece_size = 64 * 1024

// Passes on the start of a binary PGM file that has a byte for each pixel. `comments` is whole
// lines.
pub fn write_raw_header<E>(width: Size, height: Size, comments: [u8], add: fn([u8]) fails E) {
  add("P5\n")
  add(comments)
  add("{width} {height}\n255\n")
}

// Passes a binary PGM file to `add`, in pieces. `draw_row` fills in each row of pixels in turn.
pub fn write<E>(
  width: Extent,
  height: Extent,
  zoom: Zoom,
  draw_row: fn(Size, edit [u8]),
  add: fn([u8]) fails E,
) {
  var row = List.filled(width, u8(0)), wide_row = List.filled(width * zoom + 7, u8(0))
  var piece = List<u8>()
  piece.reserve(piece_size)
  write_raw_header(width * zoom, height * zoom, "", bytes => piece.extend(bytes))
  for y in 0..height {
    draw_row(y, edit row[..])
    widen(row, zoom, edit wide_row)
    for _ in 0..zoom {
      var rest = wide_row[..width * zoom]
      while piece.size + rest.size >= piece_size {
        room = piece_size - piece.size
        piece.extend(rest[..room])
        add(piece)
        piece.clear()
        rest = rest[room..]
      }

      piece.extend(rest)
    }
  }

  add(piece)
}

// Repeats each pixel `zoom` times. It writes 8 bytes at once, so it needs 7 to spare at the end.
fn widen(row: [u8], zoom: Zoom, edit wide_row: [u8]) {
  require wide_row.size == row.size * zoom + 7

  for x, pixel in row {
    word = u64(pixel) * 0x0101_0101_0101_0101
    wide_row.store_le64(x * zoom, word)
    for offset in 8..zoom by 8 { wide_row.store_le64(x * zoom + offset, word) }
  }
}

// The pixels begin at `start`, which is just after the byte that ends the white level. In a text
// file, that byte may begin a comment.
pub data Header { is_binary: Bool, width: Extent, height: Extent, white: WhiteLevel, start: Size }

// Whether this is the usual kind of file, whose bytes are the pixels already.
pub fn Header.is_raw(self) -> Bool { @is_binary and @white == 255 }

// If this succeeds on the start of a file, it gives the same on the whole of it.
pub fn parse_header(file: [u8]) -> Header fails Invalid {
  claim if succeeds { 1 <= result.start <= file.size }

  var at: Size = 0
  read_header(file, edit at)
}

// Whether a file that begins with these bytes is refused, whatever follows them.
pub fn is_bad_start(first_bytes: [u8]) -> Bool {
  var at: Size = 0
  _ = read_header(first_bytes, edit at) catch _ { return at < first_bytes.size }
  false
}

// If this fails, `at` is only at the end of the file if more bytes might have helped.
fn read_header(file: [u8], edit at: Size) -> Header fails Invalid {
  claim if succeeds { 1 <= result.start <= file.size }

  at = Int(file.starts_with("P"))
  is_binary = file.starts_with("P5")
  if not is_binary and not file.starts_with("P2") { fail :not_pgm }

  at = 2
  width = Extent.of(next_number(file, edit at) else fail :bad_header) else fail :bad_header
  height = Extent.of(next_number(file, edit at) else fail :bad_header) else fail :bad_header
  white = WhiteLevel.of(next_number(file, edit at) else fail :bad_header) else fail :bad_header

  // After a comment here, it would be unclear where binary pixels begin.
  next = file.get(at) else fail :cut_short
  if not (whitespace.has(next) or (next == '#' and not is_binary)) { fail :bad_header }
  Header { is_binary, width, height, white, start: at + 1 }
}

// Reads the first picture in a PGM file, which may be binary (P5) or text (P2).
pub fn parse(take file: List<u8>) -> Picture fails Invalid {
  header = parse_header(file)
  Header { is_binary, width, height, white, start } = header

  // Every pixel takes at least a byte, so a small file can't ask for a lot of memory.
  count = width * height
  if count > file.size - start { fail :cut_short }

  if header.is_raw() {
    file.truncate(start + count)
    file.remove_range(0, start)
    return Picture { width, height, pixels: file }
  }

  var pixels = List.filled(count, u8(0)), at: Size = start - 1
  for i in 0..count {
    level = if not is_binary {
      next_number(file, edit at) else fail if at == file.size { :cut_short } else { :bad_pixel }
    } else if white < 256 {
      Int(file[start + i])
    } else {
      Int(file.be16(start + 2 * i) else fail :cut_short)
    }

    if not (0 <= level <= white) { fail :bad_pixel }
    pixels[i] = u8((level * 255 + white / 2) / white)
  }

  Picture { width, height, pixels }
}

// Skips any whitespace and comments, and reads a decimal number.
fn next_number(file: [u8], edit at: Size) -> Int? {
  require at <= file.size

  claim at <= file.size

  at = file.skip(at, whitespace)
  while file.get(at) == '#' {
    comment_size = file[at..].find_in(line_end) else file.size - at
    at = file.skip(at + comment_size, whitespace)
  }

  end = file.skip(at, digits)
  number = try file[at..end].to_int()
  at = end
  number
}

// A picture's notes are the comments that come before its white level, such as when it was taken.
import ./picture

must not panic

// `comments` has a line such as "# Taken today" for each note, with the note's bytes as they came.
// A header can have millions of tiny notes, which would take far more memory as separate values.
pub type Notes { pub readonly comments: List<u8> }
  claim is_only_comments(@comments)

// Whether every line is a whole comment, so that no part of a note can pass for a header's numbers.
spec fn is_only_comments(lines: [u8]) -> Bool {
  (lines.size == 0 or (lines[0] == '#' and lines[lines.size - 1] == '\n'))
    and (every at in 0..lines.size { lines[at] != '\r' })
    and every at in 1..lines.size {
      if lines[at - 1] == '\n' { lines[at] == '#' }
    }
}

pub fn Notes.new() -> Notes { Notes { comments: [] } }

// Takes a PGM file, or enough of its start to hold the header.
pub fn all_in(file: [u8]) -> Notes fails picture.Invalid {
  // This stops before the byte that ends the white level, which may begin a comment.
  var rest = file[..picture.parse_header(file).start - 1], comments = List<u8>()
  while rest.cut('#').1 is some(comment) {
    invariant is_only_comments(comments)

    size = comment.find_in(picture.line_end) else comment.size
    note = comment[..size].trim_chars(" ")
    if not note.is_empty() {
      comments.extend("# ")
      comments.extend(note)
      comments.push('\n')
    }

    rest = comment[size..]
  }

  Notes { comments }
}

// A piece ends once it has this many bytes, since the notes can be as large as the file.
const piece_size = 64 * 1024

const replacement: Char = '\u{fffd}'

// Each note is shown as a line such as "note: Taken today". This returns the next piece of those
// lines, or none at their end, and `at` starts at 0. Anyone can write a comment, so each control
// code, and each byte that isn't UTF-8, is replaced.
pub fn Notes.next_piece(self, edit at: Size) -> Text? {
  claim if result is some(piece) { is_safe(piece) }

  var piece = ""
  while at < @comments.size and piece.size < piece_size {
    (c, size) = @comments.decode_char(at) else (replacement, 1)
    if at == 0 or @comments[at - 1] == '\n' {
      piece.add("note:")  // This stands for the comment's "#".
    } else {
      piece.push_char(if c != '\n' and c.is_unsafe_to_print() { replacement } else { c })
    }

    at += size
  }

  if piece.is_empty() { none } else { piece }
}

// Whether it has no ASCII control byte but the line feed.
pub spec fn is_safe(shown: [u8]) -> Bool {
  every byte in shown { byte == '\n' or (byte >= 32 and byte != 127) }
}

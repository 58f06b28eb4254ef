// A picture's notes are the comments that come before its white level, such as when it was taken.
import ./picture

must not panic

// `comments` has a line such as "# Taken today" for each note, with the note's bytes as they came.
// A header can have millions of tiny notes, which would take far more memory as separate values.
pub type Notes { pub readonly comments: List<u8> = [] }

// Takes a PGM file, or enough of its start to hold the header.
pub fn all_in(file: [u8]) -> Notes fails picture.Invalid {
  // This stops before the byte that ends the white level, which may begin a comment.
  var rest = file[..picture.parse_header(file).start - 1], comments = List<u8>()
  while rest.cut('#').1 is some(comment) {
    size = comment.find_in(picture.line_end) else comment.size
    note = comment[..size].trim_chars(" ")
    if not note.is_empty() {
      comments.extend("# ")
      comments.extend(note)
      comments.push('\n')
    }

    rest = comment[size..]
  }

  Notes { comments }
}

import printf
import random

fn comments_in(file: [u8]) -> Text { all_in(file).comments.utf8_lossy() }

test "a note runs from its first # to the end of its line, without the spaces around it" {
  expect comments_in(
    "P2#first\r\n#\r\n#    \r\n35 #   Flat #4,  rue Sévigné   \r35\n## a\n## a\n1\n"
  ) == "# first\n# Flat #4,  rue Sévigné\n# # a\n# # a\n"
  expect comments_in("P5 1#\ta\u{b}b\u{c} \n1 255\n.") == "# \ta\u{b}b\u{c}\n"
}

test "nothing after the white level is a note" {
  expect comments_in(each("P2 1 1 1#no\n1", "P2 1 1 1\n#no\n1 #no\n", "P5 4 1 255\n#no\n")) == ""
  expect comments_in("P5 1 1 255\n.P5 #a second picture\n1 1 255\n.") == ""
}

// These mean something to a header, to a terminal or to UTF-8.
fn awkward_bytes(edit rng: random.Rng) -> List<u8> {
  words = [
    " ",
    "#",
    "7",
    "P5",
    "\t",
    "\u{1b}[2J",
    "\u{0}",
    "é",
    "\u{9b}",
    "\u{202e}",
    "😀",
    "note: ",
  ]
  var bytes = List<u8>()
  for _ in 0..rng.below(6) {
    if rng.below(4) == 0 {
      bytes.push(u8(rng.below(256)))
    } else {
      bytes.extend(words[rng.below(words.size)])
    }
  }

  bytes.filter(byte => byte != '\n' and byte != '\r')
}

// Returns the start of a PGM file, and the notes that were put in it.
fn noted_header(seed: u32) -> (List<u8>, List<List<u8>>) {
  var rng = random.new(seed), file = List<u8>(), notes = List<List<u8>>()
  for field in [["P2", "P5"][rng.below(2)], "3", "1"] {
    file.extend(field)
    comment_count = rng.below(4)
    if comment_count == 0 or rng.below(2) == 0 { file.extend([" ", "\t", "\n"][rng.below(3)]) }
    for _ in 0..comment_count {
      var note = awkward_bytes(edit rng)
      file.extend(concat(["#", note, ["\n", "\r", "\r\n", "\n \t"][rng.below(4)]]))
      while note.first() == ' ' { _ = note.remove(0) }
      while note.last() == ' ' { _ = note.pop() }
      if not note.is_empty() { notes.push(note) }
    }
  }

  (concat([file, "255\n#no\n"]), notes)
}

test "every note that's put in a header is found, in order" (seed: u32) {
  (file, notes) = noted_header(seed)
  expect all_in(file).comments == notes.flat_map(note => concat(["# ", note, "\n"]))
}

fn shown_for(file: [u8]) -> Text {
  notes = all_in(file)
  var shown = "", at: Size = 0
  while notes.next_piece(edit at) is some(piece) { shown.add(piece) }
  shown
}

fn header_with(note: [u8]) -> List<u8> { concat(["P5#", note, "\n1 1 255\n"]) }

test "a control code in a note is replaced, and the rest of the note is kept" {
  code =
    each("\u{1b}", "\u{0}", "\u{7f}", "\t", "\u{b}", "\u{85}", "\u{9b}", "\u{2028}", "\u{202e}")
  expect shown_for(header_with("{code}Zoë{code}[2J 😀{code}")) == "note: �Zoë�[2J 😀�\n"
}

test "so is a byte that isn't UTF-8, which can't swallow the end of its line" {
  expect shown_for(header_with(concat(["S", [0xe9], "vign", [0xe9], "\n#", [0x9b, 0xf0, 0x9f]])))
    == "note: S�vign�\nnote: ���\n"
}

test "each note is shown on a line of its own, and is only changed if it's unsafe" (seed: u32) {
  (file, notes) = noted_header(seed)
  lines = shown_for(file).split('\n').map(line => "{line}")
  expect lines.size == notes.size + 1 and lines.last() == ""
  for i, note in notes {
    expect lines[i].starts_with("note: ") and not lines[i].chars.any(c => c.is_unsafe_to_print())
    if note.utf8() is some(text) {
      expect lines[i] == "note: {printf.replace_control_chars(text)}"
    }
  }
}

test "nothing is lost where one piece ends and the next begins" {
  long = "x".repeat(piece_size - each(0..12)) + "😀é"
  expect shown_for(header_with("{long}\n#a\n#{long}")) == "note: {long}\nnote: a\nnote: {long}\n"
}

test "a header that's written with notes gives the same notes back, and the same picture" (
  seed: u32,
) {
  notes = all_in(noted_header(seed).0)
  var file = List<u8>()
  picture.write_raw_header(3, 1, notes.comments, bytes => file.extend(bytes))
  file.extend("#a\n")
  expect all_in(file) == notes
  expect picture.parse(file) == picture.Picture { width: 3, height: 1, pixels: ['#', 'a', '\n'] }
}

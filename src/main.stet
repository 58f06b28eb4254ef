// The command line. This is the only module that touches files and streams.
import cli
import file_changes
import io
import system { Disk }
import ./census
import ./drawing
import ./filing
import ./grid { Grid }
import ./label { Reading }
import ./layout { Layout, Protection }
import ./message { LabelText }
import ./note { Notes }
import ./photo { Photo }
import ./picture { Extent, Zoom }
import ./straightened { Straightened }
import ./tally { Count }

// This covers the whole program, and all that it calls.
must not panic

// Prints dot labels for equipment, and reads them back despite damage.
type Command =
  | print(serial: Serial, details: List<Text>, PrintOptions)  // make a label, as a PGM picture
  | read(picture: cli.FileOrDash, ReadOptions)  // show the text of the label in a PGM picture

data PrintOptions {
  out: cli.FileOrDash,               // where to write the picture
  protection: Protection = :medium,  // repair 10, 20, 30 or 40 percent
  dot_size: Zoom = 8,                // the width of a dot
}

data ReadOptions {
  save: cli.File?,  // also write the label to FILE, straightened
  notes: Bool,      // also show the comments in the picture's header
}

type Serial = Text where not it.is_blank() and not it.has('\n'), "has to be one line, and not blank"

Command is cli.Cli

PrintOptions is cli.Cli {
  out as "-o --out FILE", protection as "-p --protection", dot_size as "--dot-size PIXELS"
}

ReadOptions is cli.Cli { save as "--save FILE" }

const exit_unreadable: u8 = 1
const exit_bad_input: u8 = 2
const exit_lost_output: u8 = 3

fn print_label(lines: [Text], options: PrintOptions) -> u8 {
  // The label that's drawn is the smallest for these lines, and it's the one that's described.
  claim before label.encode(text, chosen) {
    text == lines.join("\n") and layout.smallest(text.size, options.protection) == chosen
  }

  claim before drawing.write(drawn, _, _) { label.encode returned drawn }
  claim before describe(chosen, _) { label.encode(layout: chosen) called }

  text = LabelText.of(lines.join("\n"))
    else return io.report(exit_bad_input, "dotlabel: the text has a control code, or isn't UTF-8")

  chosen = layout.smallest(text.size, options.protection) else {
    most = Layout { side: layout.max_side, protection: options.protection }.capacity()
    return io.report(
      exit_bad_input,
      "dotlabel: the text has {text.size} bytes, and the largest label holds {most} at this protection",
    )
  }

  write_picture(label.encode(text, chosen), options.dot_size, options.out.path()) catch e {
    return io.report(exit_lost_output, "dotlabel: {e}")
  }

  io.print_error(describe(chosen, text.size))
  0
}

fn write_picture(patches: Grid, dot_size: Zoom, out: Path?) {
  if out is some(path) and is_regular_or_new(path) {
    // This saves just as `save_or_print` would, but writes each piece while it's still in the
    // cache.
    file_changes.save_by_writer(path, (edit writer) => drawing.write(patches, dot_size, piece => {
      writer.add(piece)
      writer.flush()
    }))
  } else {
    io.save_or_print(out, add => drawing.write(patches, dot_size, add))
  }
}

fn is_regular_or_new(path: Path) -> Bool {
  // If it can't be looked at, saving it the other way says why.
  stat = io.stat_no_follow(path) catch _ { return false }
  (stat?.kind else :file) is :file
}

fn describe(chosen: Layout, text_size: Size) -> Text {
  patches = chosen.patch_allowance()
  corner = chosen.corner_allowance()
  """
    label: {chosen.side} by {chosen.side} patches, holding {text_size} of {chosen.capacity()} bytes
    allowance: any {patches} spoiled patches, or {2 * patches} unknown ones, or a missing corner of {corner} by {corner}
    it also needs one corner whole, and three sides of the frame if the picture isn't cropped
    """
}

fn read_label(file: cli.FileOrDash, options: ReadOptions) -> u8 {
  // Nothing is shown but a text that was seen in this picture, with its checksum, and its notes.
  claim before io.write_stdout(shown) {
    any search(_, _) returned outcome {
      outcome.count is :one(sure)
        and census.was_seen(sure.reading.text)
        and (shown == "{sure.reading.text}\n".bytes or is_piece_of(outcome.notes, shown))
    }
  }

  // Whatever the picture holds, the terminal gets no control code.
  claim before io.write_stdout(shown) { note.is_safe(shown) }

  // Notes are only shown if they were asked for, and once the text has been.
  claim before Notes.next_piece(_, _) { options.notes and io.write_stdout returned _ }

  claim before search(path, _) { path == file.path() }

  claim never uses Stdout except [io.write_stdout]

  // Nothing is saved unless a text has been shown, and then only a picture that was read back as
  // it.
  claim before save(made, notes, _) {
    any io.write_stdout(shown) returned _ {
      any search(_, _) returned outcome {
        outcome.count is :one(sure)
          and shown == "{sure.reading.text}\n".bytes
          and filing.reads_as(made, sure.reading.text)
          and notes == outcome.notes
      }
    }
  }

  claim before save(_, notes, _) { options.notes or notes.comments.is_empty() }
  claim never uses files except [files.read, save]

  outcome = search(file.path(), options) catch e {
    return match e {
      io.Error(reason) => io.report(exit_bad_input, "dotlabel: {reason}")
      picture.Invalid(problem) => io.report(exit_bad_input, "dotlabel: {file}: {problem.message}")
    }
  }

  reading = match outcome.count {
    :one(only) => only.reading
    :no_label => return io.report(
      exit_unreadable,
      "dotlabel: no label found, or it's too damaged to read; try cropping the picture to the label's printed edges",
    )
    :several => return io.report(
      exit_unreadable,
      "dotlabel: more than one label found; crop the picture to one",
    )
  }

  proof message.has_no_control_byte(reading.text)
  io.write_stdout("{reading.text}\n") catch e {
    return io.report(exit_lost_output, "dotlabel: {e}")
  }

  report_damage(reading)
  if options.notes {
    show_notes(outcome.notes) catch e { return io.report(exit_lost_output, "dotlabel: {e}") }
  }

  target = options.save else return 0
  made = outcome.straightened else return io.report(
    exit_lost_output,
    "dotlabel: {target}: not saved, since the straightened label wouldn't read as the same text",
  )

  save(made, outcome.notes, target.path()) catch e {
    return io.report(exit_lost_output, "dotlabel: {e}")
  }

  0
}

fn show_notes(notes: Notes) {
  var at: Size = 0
  while notes.next_piece(edit at) is some(piece) { io.write_stdout(piece) }
}

spec fn is_piece_of(notes: Notes, shown: [u8]) -> Bool {
  last Notes.next_piece(source, _) returned some(piece) and source == notes and shown == piece.bytes
}

fn save(made: Straightened, notes: Notes, path: Path) {
  io.save_with(path, add => made.write(notes, add))
}

data Outcome { count: Count, straightened: Straightened?, notes: Notes }

spec fn Outcome.is_sound(self) -> Bool {
  if @count is :one(sure) {
    census.was_seen(sure.reading.text)
      and if @straightened is some(made) { filing.reads_as(made, sure.reading.text) }
  }
}

fn examine<P: Photo>(image: P, straightens: Bool, take notes: Notes) -> Outcome {
  claim if succeeds { result.is_sound() and result.notes == notes }

  count = census.count_labels(image)
  straightened = if straightens and count is :one(found) {
    filing.picture_of(image, found)
  } else {
    none
  }

  Outcome { count, straightened, notes }
}

// A file of the usual kind is read in place, a few rows at a time. Anything else is read whole.
fn search(path: Path?, options: ReadOptions) -> Outcome {
  claim if succeeds { result.is_sound() }
  claim if succeeds and not options.notes { result.notes.comments.is_empty() }

  straightens = options.save is not none
  opened = if path is some(named) { open_if_regular(named) } else { io.open_stdin() }
  bytes = match take opened {
    some(file) => {
      if raw_header(file) is some(header) {
        notes = if options.notes { notes_in_place(file, header) } else { Notes() }
        return examine(PhotoFile { file: take file, header }, straightens, notes)
      }

      read_whole(file.into_reader())
    }
    none => read_whole(io.reader_or_stdin(path))
  }

  notes = if options.notes { note.all_in(bytes) } else { Notes() }
  examine(picture.parse(bytes), straightens, notes)
}

fn notes_in_place(file: io.File, header: picture.Header) -> Notes {
  // This only comes up short if another program has cut the file.
  note.all_in(file.read_exact(0, header.start) else fail file.error(:busy))
}

// A header is much shorter than this, unless it has long comments.
const watched_bytes = 4096

// Stops as soon as the first bytes rule out a picture, since such input may never end.
fn read_whole(take input: io.Reader) -> List<u8> {
  var seen: Size = 0
  while seen < watched_bytes and input.fill(seen + 1) > seen {
    if picture.is_bad_start(input.buffered()) { return copy input.buffered() }
    seen = input.buffered().size
  }

  input.read_all()
}

fn open_if_regular(path: Path) -> io.File? {
  // If it can't be looked at, opening it the other way says why.
  stat = try (io.stat(path) catch _ { none })
  if stat.kind is :file { io.open(path) } else { none }
}

// Returns none unless the file's first bytes have a whole header, and all of its pixels follow raw.
fn raw_header(file: io.File) -> picture.Header? {
  claim if succeeds and result is some(found) { fits_in_a_file(found) }

  var first_bytes = [u8(0); 512]
  size = file.read_at(0, edit first_bytes)
  header = picture.parse_header(first_bytes[..size]) catch _ { return none }
  if header.is_raw() and header.width * header.height <= file.size() - header.start {
    header
  } else {
    none
  }
}

type PhotoFile { file: io.File, header: picture.Header }
  claim fits_in_a_file(@header)

// Whether the pixels end where a file could.
spec fn fits_in_a_file(header: picture.Header) -> Bool {
  header.start + header.width * header.height <= 1 << 56
}

PhotoFile is Photo {
  fn width(self) -> Extent { @header.width }
  fn height(self) -> Extent { @header.height }
  fn core_count(self) -> photo.CoreCount { photo.cores_for(@header.width, @header.height) }

  fn fetch(self, at: Size, edit pixels: [u8]) {
    // No other task needs this core meanwhile, and a read that blocks is quicker than one that
    // waits.
    match Disk.read_at(@file.handle, @header.start + at, edit pixels) {
      :ok(size) if size == pixels.size => {}
      :ok(_) => fail @file.error(:busy)  // Another program has cut the file short.
      :failed(reason) => fail @file.error(reason)
    }
  }
}

// This lets a technician replace a label before it's past repair.
fn report_damage(reading: Reading) {
  if reading.spoiled_patches() == 0 { return }
  io.print_error(
    "repaired patches: {reading.unknown_patches} unknown, {reading.wrong_patches} wrong"
  )
}

fn read_command() -> Command {
  command = cli.read<Command>("dotlabel", reject_repeats: true)

  // That only rejects an option that has a value.
  words = Env.args()
  options = words.first_items(words.find_where(word => word == "--") else words.size)
  if options.count(word => word == "--notes") > 1 {
    fail cli.invalid("dotlabel", "--notes was given twice")
  }

  command
}

fn main() -> u8 {
  command = read_command() catch e { return cli.report(e) }
  match command {
    :print(serial, details, options) => print_label([serial] + details, options)
    :read(file, options) => read_label(file, options)
  }
}

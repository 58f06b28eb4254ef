// These tests run the real main on a simulated machine.
import server/scenarios { CommandResult, read_file_bytes, run_command, start_command, write_file }
import ./basement
import ./camera { Shot }
import ./picture { Picture }
import ./projection { Point }
import ./samples
import ./scan

fn with_tool(scene: fn()) { scenarios.run(main, autostart: false, scene) }

fn refusal(exit_code: Int, reason: Str) -> CommandResult {
  CommandResult { exit_code, stderr: "dotlabel: {reason}\n" }
}

const unread = "no label found, or it's too damaged to read; try cropping the picture to the label's printed edges"
const several = "more than one label found; crop the picture to one"

test "print writes a picture and states the allowance" with scenarios {
  with_tool(() => {
    expect run_command("print WH-204817 'Installed 2024-03-18' -o label.pgm") == CommandResult {
      stderr: """
        label: 9 by 9 patches, holding 30 of 35 bytes
        allowance: any 13 spoiled patches, or 26 unknown ones, or a missing corner of 4 by 4
        it also needs one corner whole, and three sides of the frame if the picture isn't cropped

        """,
    }

    expect read_file_bytes("label.pgm") is some(file) and file.starts_with("P5\n280 280\n255\n")
  })
}

test "print refuses what no label can hold, and writes nothing" with scenarios {
  with_tool(() => {
    expect run_command("print WH-1 'a\u{1b}b' -o label.pgm")
      == refusal(2, "the text has a control code, or isn't UTF-8")
    expect run_command("print {"x".repeat(12_986)} -p extreme -o label.pgm") == refusal(
      2,
      "the text has 12986 bytes, and the largest label holds 12985 at this protection",
    )

    for arguments in ["' '", "'a\nb'", "WH-1 -p total", "WH-1 --dot-size 0", "WH-1 --dot-size 65"] {
      expect run_command("print {arguments} -o label.pgm").exit_code == 2
    }

    expect read_file_bytes("label.pgm") is none
  })
}

test "a detail that begins with -o isn't taken for a second --out" with scenarios {
  with_tool(() => {
    detail = "'-old anode replaced'"
    for arguments in ["{detail} --out b.pgm", "--out b.pgm {detail}"] {
      answer = run_command("print WH-204817 {arguments}")
      expect answer.exit_code == 2 and answer.stdout == ""
      expect run_command("read b.pgm") == refusal(2, "\"b.pgm\": no such file or folder")
      expect read_file_bytes("ld anode replaced") is none
    }

    expect run_command("print WH-204817 --out b.pgm -- {detail}").exit_code == 0
    expect run_command("read b.pgm") == CommandResult { stdout: "WH-204817\n-old anode replaced\n" }
  })
}

test "an option that's given twice is named, and nothing is written" with scenarios {
  (command, name, spellings) = each(
    ("print WH-1", "--out", ["-o a.pgm", "-ob.pgm", "--out a.pgm", "--out=b.pgm"]),
    ("print WH-1 -o a.pgm", "--protection", ["-p low", "--protection high"]),
    ("print WH-1 -o a.pgm", "--dot-size", ["--dot-size 2", "--dot-size=3"]),
    ("read label.pgm", "--save", ["--save a.pgm", "--save=b.pgm"]),
    ("read label.pgm --save a.pgm", "--notes", ["--notes"]),
  )

  with_tool(() => {
    _ = printed_file()
    for first in spellings {
      for second in spellings {
        answer = run_command("{command} {first} {second}")
        expect answer.exit_code == 2 and answer.stdout == ""
        expect answer.stderr.contains("{name} was given twice")
      }
    }

    expect read_file_bytes("a.pgm") is none and read_file_bytes("b.pgm") is none
  })
}

test "print says so if the picture can't be saved" with scenarios {
  with_tool(() => {
    expect run_command("print WH-1 -o nowhere/label.pgm")
      == refusal(3, "\"nowhere/label.pgm\": no such file or folder")
  })
}

// Prints a label of 9 by 9 patches, and returns its file. The last 35 by 35 bytes are its dots.
fn printed_file() -> List<u8> {
  _ = run_command("print WH-204817 'Zoë, 2024' 'Anode 2028' --dot-size 1 -o label.pgm")
  read_file_bytes("label.pgm") else panic("nothing was printed")
}

// The pixels of a text PGM with this white level. Each is the nearest level to its gray.
fn levels_of(grays: [u8], white: u8) -> Text {
  grays.map(gray => "{(Int(gray) * white + 127) / 255}").join(" ")
}

fn text_pgm(image: Picture, white: u8) -> Text {
  "P2\n{image.width} {image.height}\n{Int(white)}\n{levels_of(image.pixels, white)}\n"
}

fn scrape_rows(edit file: [u8], first: Size, count: Size) {
  start = file.size - 35 * 35 + first * 35
  file[start..start + count * 35].fill(255)
}

const printed_lines = "WH-204817\nZoë, 2024\nAnode 2028\n"

test "read shows what print was given, from a file or standard input" with scenarios {
  with_tool(() => {
    file = printed_file()
    expect run_command("read label.pgm") == CommandResult { stdout: printed_lines }
    expect run_command("read -", input: file) == CommandResult { stdout: printed_lines }
  })
}

test "read says what it repaired, and shows nothing if it can't" with scenarios {
  with_tool(() => {
    var file = printed_file()
    scrape_rows(edit file, 10, 6)
    expect run_command("read -", input: file)
      == CommandResult { stdout: printed_lines, stderr: "repaired patches: 18 unknown, 0 wrong\n" }

    scrape_rows(edit file, 16, 3)
    expect run_command("read -", input: file) == refusal(1, unread)
  })
}

test "read refuses what isn't a picture" with scenarios {
  with_tool(() => {
    write_file("notes.txt", "WH-204817")
    expect run_command("read notes.txt")
      == refusal(2, "notes.txt: it isn't a gray picture in PGM format")
    expect run_command("read x") == refusal(2, "\"x\": no such file or folder")
  })
}

// It has a number that's only in range once it has all arrived.
const slow_header = "P5 # van\n035 35\n255\n"

test "input that goes wrong anywhere in its header is refused without waiting for more"
    with scenarios {
  good = slow_header[..each(0..slow_header.size)]
  start = good + if good.contains("#") and not good.contains("\n") { "\n?" } else { "?" }
  with_tool(() => {
    reader = start_command("read -")
    reader.type_text(start)
    expect reader.wait_for_exit(1s) == 2
    expect reader.stderr() == run_command("read -", input: start + " and the rest").stderr
  })
}

test "a header that arrives a byte at a time is waited for" with scenarios {
  with_tool(() => {
    dots = copy printed_file().last_items(35 * 35)
    reader = start_command("read -")
    for byte in slow_header.bytes {
      reader.type_bytes([byte])
      expect reader.wait_for_exit(1s) is none
    }

    reader.type_bytes(dots)
    reader.close_input()
    expect reader.wait_for_exit(1s) == 0 and reader.stdout() == printed_lines
  })
}

test "a file that can't be read in place gives the same answers" with scenarios {
  with_tool(() => {
    dots = copy printed_file().last_items(35 * 35)
    files = [
      concat(["P5\n#", "long ".repeat(200), "\n35 35\n255\n", dots]),
      concat(["P5 35 35 65535\n", dots.flat_map(gray => [gray, gray])]),
      concat(["P2 35 35 255\n", levels_of(dots, 255)]),
    ]

    for file in files {
      write_file("other.pgm", file)
      expect run_command("read other.pgm") == CommandResult { stdout: printed_lines }
    }

    write_file("short.pgm", concat(["P5 35 35 255\n", dots[1..]]))
    expect run_command("read short.pgm")
      == refusal(2, "short.pgm: it has fewer pixels than its header says")
  })
}

test "a comment directly after the white level is read in a text PGM, and refused in a binary one"
    with scenarios {
  with_tool(() => {
    dots = copy printed_file().last_items(35 * 35)
    write_file("text.pgm", "P2\n35 35\n5#from the van\n{levels_of(dots, 5)}\n")
    expect run_command("read text.pgm") == CommandResult { stdout: printed_lines }

    write_file("binary.pgm", concat(["P5\n35 35\n255#from the van\n", dots]))
    expect run_command("read binary.pgm")
      == refusal(2, "binary.pgm: its width, height or white level is missing or out of range")
  })
}

test "a file that's cut short while it's read is an error, and not a picture"
    with Fs, Disk, FileInfo, FileControl = system.FakeDisk.new() {
  io.save("label.pgm", "P5 20 20 255\n{"abcd".repeat(100)}")
  file = io.open("label.pgm")
  header = raw_header(file) else panic("the file is whole")
  image = PhotoFile { file: take file, header }
  io.open_to_write("label.pgm").resize(14)
  expect scan.find_label(image) fails io.Error { reason: :busy, .. }
}

test "a printed file reads the same in all four rotations" with scenarios {
  with_tool(() => {
    upright = picture.parse(printed_file()) catch e { panic("it printed a bad file: {e.message}") }
    for turns in 0..4 {
      write_file("turned.pgm", concat(["P5 35 35 255\n", basement.rotated(upright, turns).pixels]))
      expect run_command("read turned.pgm") == CommandResult { stdout: printed_lines }
    }
  })
}

// The label that `print` would choose, with this many of its patches wrong.
fn smallest_label(
  serial: LabelText,
  protection: Protection = :medium,
  wrong: Size = 0,
  dot_pixels: Zoom = 2,
) -> Picture {
  chosen = layout.smallest(serial.size, protection) else panic("it's short")
  samples.drawn(samples.with_wrong_patches(label.encode(serial, chosen), chosen, wrong), dot_pixels)
}

fn read_tank(width: Int, height: Int, gray: Int, labels: [(Picture, Int, Int)]) -> CommandResult {
  var image = basement.painted(width, height, (_, _) => gray)
  for (each_label, x, y) in labels { basement.stick(edit image, each_label, x, y) }
  write_file("a.pgm", text_pgm(image, 5))
  run_command("read a.pgm")
}

test "of two labels that differ, neither is shown" with scenarios {
  with_tool(() => {
    (ours, theirs) = (smallest_label("WH-204817"), smallest_label("WH-377120"))
    expect read_tank(130, 66, 204, [(ours, 4, 4), (theirs, 68, 4)]) == refusal(1, several)

    worn = basement.rotated(smallest_label("WH-377120", :extreme, wrong: 26), 1)
    expect read_tank(90, 140, 153, [(ours, 3, 3), (worn, 16, 66)]) == refusal(1, several)
  })
}

test "two labels with the same text count as one" with scenarios {
  with_tool(() => {
    again = basement.rotated(smallest_label("WH-204817", :high), 2)
    expect read_tank(130, 70, 204, [(smallest_label("WH-204817"), 4, 4), (again, 68, 9)])
      == CommandResult { stdout: "WH-204817\n" }
  })
}

test "a label that's past repair goes unnoticed" with scenarios {
  with_tool(() => {
    ruined = smallest_label("WH-204817", wrong: 20)
    expect read_tank(130, 66, 204, [(ruined, 4, 4), (smallest_label("WH-377120"), 68, 4)])
      == CommandResult { stdout: "WH-377120\n" }
  })
}

test "a blank picture has no label, and nor does one column" with scenarios {
  with_tool(() => {
    write_file("blank.pgm", "P2\n40 40\n5\n{"5 ".repeat(40 * 40)}")
    write_file("column.pgm", "P2\n1 60\n5\n{"0\n5\n".repeat(30)}")
    expect run_command("read blank.pgm") == refusal(1, unread)
    expect run_command("read column.pgm") == refusal(1, unread)
  })
}

// Writes a text PGM of ten levels, with each label's middle at its x and y.
fn write_snapshot(name: Str, width: Int, height: Int, labels: [(Picture, Shot, F64, F64)]) {
  var image = basement.painted(width, height, (_, _) => 170)
  for (each_label, shot, x, y) in labels {
    camera.shoot(edit image, each_label, shot, Point { x, y })
  }

  write_file(name, text_pgm(image, 9))
}

test "a label that's a few degrees off is read, with no repair report" with scenarios {
  with_tool(() => {
    shot = Shot { width: 93.0, roll: 4.0 }
    write_snapshot("a.pgm", 110, 110, [(smallest_label("WH-204817"), shot, 55.0, 55.0)])
    expect run_command("read a.pgm") == CommandResult { stdout: "WH-204817\n" }
  })
}

test "a worn label is read at a slant, and the report counts its wear alone" with scenarios {
  with_tool(() => {
    shot = Shot { width: 104.0, roll: 130.0, slant: 25.0, slant_toward: 80.0 }
    write_snapshot("a.pgm", 142, 142, [(smallest_label("WH-204817", wrong: 7), shot, 71.0, 68.0)])
    expect run_command("read -", input: read_file_bytes("a.pgm") else never)
      == CommandResult { stdout: "WH-204817\n", stderr: "repaired patches: 0 unknown, 7 wrong\n" }
  })
}

fn write_straight_and_crooked() {
  write_snapshot("a.pgm", 213, 118, [
    (smallest_label("WH-204817"), Shot { width: 87.0 }, 49.5, 49.5),
    (smallest_label("WH-377120"), Shot { width: 90.0, roll: -12.0 }, 153.0, 59.0),
  ])
}

test "a crooked label stops its straight neighbor from being shown" with scenarios {
  with_tool(() => {
    write_straight_and_crooked()
    expect run_command("read a.pgm") == refusal(1, several)
  })
}

test "a faded straight label stops a crooked neighbor being shown" with scenarios {
  with_tool(() => {
    var image = basement.painted(260, 180, (_, _) => 200)
    basement.stick(edit image, basement.faded(smallest_label("WH-377120"), 170, 200), 191, 81)
    write_file("alone.pgm", concat(["P5 260 180 255\n", image.pixels]))
    expect run_command("read alone.pgm") == CommandResult { stdout: "WH-377120\n" }

    dark = basement.faded(smallest_label("WH-204817"), 10, 200)
    camera.shoot(edit image, dark, Shot { width: 87.0, roll: 20.0 }, Point { x: 66.0, y: 66.0 })
    write_file("a.pgm", concat(["P5 260 180 255\n", image.pixels]))
    expect run_command("read a.pgm") == refusal(1, several)
  })
}

// Writes a picture of a new label on an old one.
fn write_relabeled(old_layout: Layout, new_shot: Shot) {
  older = samples.printed("WH-377120", old_layout)
  size = 3 * older.width + 20
  middle = F64(size) / 2.0
  write_snapshot("a.pgm", size, size, [
    (older, Shot { width: 3.0 * F64(older.width) }, middle, middle),
    (smallest_label("WH-204817"), new_shot, middle - 3.5, middle + 1.5),
  ])
}

test "a new label on an old one that can still be repaired is refused" with scenarios {
  with_tool(() => {
    (old_side, roll) = each((22, 0.0), (27, 6.0))
    write_relabeled(Layout { side: old_side, protection: :extreme }, Shot { width: 87.0, roll })
    expect run_command("read a.pgm") == refusal(1, several)
  })
}

test "a new label on an old one that's past repair is read" with scenarios {
  with_tool(() => {
    write_relabeled(Layout { side: 13, protection: :medium }, Shot { width: 87.0 })
    expect run_command("read a.pgm") == CommandResult { stdout: "WH-204817\n" }
  })
}

test "a turned label whose ink is thin or wide is read, and stops its neighbor being shown"
    with scenarios {
  with_tool(() => {
    worn = basement.inked(smallest_label("WH-377120", dot_pixels: 1), each(-2, 2))
    shot = Shot { width: 145.0, roll: 15.0 }
    write_snapshot("a.pgm", 200, 200, [(worn, shot, 100.0, 100.0)])
    expect run_command("read a.pgm") == CommandResult { stdout: "WH-377120\n" }

    neighbor = (smallest_label("WH-204817"), Shot { width: 87.0 }, 52.5, 93.5)
    write_snapshot("a.pgm", 300, 200, [neighbor, (worn, shot, 195.0, 97.0)])
    expect run_command("read a.pgm") == refusal(1, several)
  })
}

test "a crooked mirror image isn't read" with scenarios {
  with_tool(() => {
    upright = smallest_label("WH-204817")
    mirrored = basement.painted(58, 58, (x, y) => upright.pixels[y * 58 + 57 - x])
    write_snapshot("a.pgm", 118, 118, [(mirrored, Shot { width: 93.0, roll: 10.0 }, 59.0, 59.0)])
    expect run_command("read a.pgm") == refusal(1, unread)
  })
}

test "a torn, crooked label is saved at the size that print writes, and reads the same"
    with scenarios {
  with_tool(() => {
    var torn = smallest_label("WH-204817")
    basement.paint(
      edit torn,
      basement.Area { x: 32, y: 0, width: 26, height: 26 },
      (_, _) => camera.tear,
    )
    shot = Shot { width: 112.0, roll: 193.0, slant: 20.0, slant_toward: 40.0 }
    write_snapshot("a.pgm", 149, 152, [(torn, shot, 74.0, 76.0)])
    write_file("flat.pgm", "an older picture, which is replaced")
    plain = run_command("read a.pgm")
    expect plain.stdout == "WH-204817\n" and plain.stderr.starts_with("repaired")
    expect run_command("read a.pgm --save flat.pgm") == plain

    file = read_file_bytes("flat.pgm") else never
    expect file.starts_with("P5\n232 232\n255\n") and file.size == 15 + 232 * 232
    expect file[15 + 40 * 232 + 200] == 170  // The tank shows at the top right, where it was torn.
    expect run_command("read flat.pgm") == plain
  })
}

test "a printed label is saved just as it was printed" with scenarios {
  with_tool(() => {
    _ = run_command("print WH-204817 'Anode 2028' -o label.pgm")
    expect run_command("read - --save flat.pgm", input: read_file_bytes("label.pgm") else never)
      == CommandResult { stdout: "WH-204817\nAnode 2028\n" }
    expect read_file_bytes("flat.pgm") == read_file_bytes("label.pgm")
  })
}

test "of two labels with the same text, the one that's reported is saved" with scenarios {
  with_tool(() => {
    (first, second) = each((0.0, 30.0), (30.0, 0.0), (30.0, 60.0))
    write_snapshot("a.pgm", 270, 140, [
      (smallest_label("WH-204817", wrong: 2), Shot { width: 87.0, roll: first }, 69.5, 69.5),
      (smallest_label("WH-204817", wrong: 5), Shot { width: 87.0, roll: second }, 199.5, 69.5),
    ])

    answer = run_command("read a.pgm --save flat.pgm")
    expect answer.exit_code == 0 and run_command("read flat.pgm") == answer
  })
}

test "nothing is saved unless a text is shown" with scenarios {
  with_tool(() => {
    write_straight_and_crooked()
    write_file("blank.pgm", "P2\n40 40\n5\n{"5 ".repeat(40 * 40)}")
    write_file("kept.pgm", "as it was")
    for (name, exit_code) in [("a.pgm", 1), ("blank.pgm", 1), ("kept.pgm", 2), ("missing.pgm", 2)] {
      for target in ["kept.pgm", "new.pgm"] {
        answer = run_command("read {name} --save {target}")
        expect answer.exit_code == exit_code and answer == run_command("read {name}")
      }
    }

    expect read_file_bytes("kept.pgm") == concat(["as it was"])
      and read_file_bytes("new.pgm") is none
  })
}

test "if the picture can't be saved, the text is still shown" with scenarios {
  with_tool(() => {
    _ = run_command("print WH-550031 -o kept.pgm")
    expect run_command("read kept.pgm --save no/such/flat.pgm") == CommandResult {
      ..refusal(3, "\"no/such/flat.pgm\": no such file or folder"),
      stdout: "WH-550031\n",
    }
  })
}

test "the picture can't be saved to standard output" with scenarios {
  with_tool(() => {
    _ = printed_file()
    answer = run_command("read label.pgm --save -")
    expect answer.exit_code == 2 and answer.stdout == "" and read_file_bytes("./-") is none
  })
}

test "a saved picture is replaced whole, whatever goes wrong" with scenarios {
  with_tool(() => {
    _ = run_command("print WH-1 --dot-size 1 -o label.pgm")
    write_file("flat.pgm", "an older picture")
    scenarios.check_all_or_nothing("read label.pgm --save flat.pgm")
  })
}

const camera_comments = "# Taken 2027-01-05 09:14\n# 12 Elm Street, basement\n"
const camera_notes = "note: Taken 2027-01-05 09:14\nnote: 12 Elm Street, basement\n"

// Puts these comments after the first line of a PGM file.
fn with_comments(file: [u8], comments: [u8]) -> List<u8> {
  concat([file[..3], comments, file[3..]])
}

test "notes follow the text, from any kind of PGM and any source, but only if they're asked for"
    with scenarios {
  with_tool(() => {
    dots = copy printed_file().last_items(35 * 35)
    files = [
      concat(["P5\n35 35 255\n", dots]),
      concat(["P5\n35 35 65535\n", dots.flat_map(gray => [gray, gray])]),
      concat(["P2\n35 35 1\n", levels_of(dots, 1)]),
    ]

    for bare in files {
      file = with_comments(bare, camera_comments)
      write_file("a.pgm", file)
      noted = CommandResult { stdout: printed_lines + camera_notes }
      expect run_command("read a.pgm --notes") == noted
      expect run_command("read --notes -", input: file) == noted
      expect run_command("read a.pgm") == CommandResult { stdout: printed_lines }
      expect run_command("read --notes -", input: bare) == CommandResult { stdout: printed_lines }
    }
  })
}

test "notes can be anywhere before the white level, and may repeat" with scenarios {
  with_tool(() => {
    _ = run_command("print WH-377120 'Installed 2024-03-18' --dot-size 1 -o label.pgm")
    dots = copy (read_file_bytes("label.pgm") else never).last_items(35 * 35)
    file = concat([
      "P2#first\r\n#\r\n#    \r\n35 #   Flat #4,  rue Sévigné   \r35\n## checked\n## checked\n",
      "1# not a note\n# nor this\n",
      levels_of(dots, 1),
    ])

    expect run_command("read --notes -", input: file) == CommandResult {
      stdout: """
        WH-377120
        Installed 2024-03-18
        note: first
        note: Flat #4,  rue Sévigné
        note: # checked
        note: # checked

        """,
    }
  })
}

test "notes aren't shown unless a text is" with scenarios {
  with_tool(() => {
    var ruined = printed_file()
    scrape_rows(edit ruined, 10, 9)
    write_file("d.pgm", with_comments(ruined, camera_comments))
    expect run_command("read d.pgm --notes") == refusal(1, unread)

    write_straight_and_crooked()
    write_file("two.pgm", with_comments(read_file_bytes("a.pgm") else never, camera_comments))
    write_file("short.pgm", "P5\n{camera_comments}35 35 255\n")
    write_file("headless.pgm", "P5\n{camera_comments}35")
    for (name, exit_code) in [("two.pgm", 1), ("short.pgm", 2), ("headless.pgm", 2)] {
      answer = run_command("read {name} --notes")
      expect answer.exit_code == exit_code and answer == run_command("read {name}")
    }
  })
}

test "a note of any length leaves the text and the repair report alone" with scenarios {
  with_tool(() => {
    var worn = printed_file()
    scrape_rows(edit worn, 10, 6)
    stderr = "repaired patches: 18 unknown, 0 wrong\n"

    // The header ends on each side of what's read in place, and of what's watched as it arrives.
    for size in [1, 496, 497, 498, 499, 500, 4080, 4081, 4082, 4100, 70_000] {
      long = "7".repeat(size)
      write_file("a.pgm", with_comments(worn, "#{long}\n"))
      expect run_command("read a.pgm") == CommandResult { stdout: printed_lines, stderr }
      expect run_command("read a.pgm --notes")
        == CommandResult { stdout: "{printed_lines}note: {long}\n", stderr }
    }
  })
}

test "a note can't send control codes to the terminal" with scenarios {
  with_tool(() => {
    file = with_comments(printed_file(), concat(["#\u{1b}[1AWH-1\u{7}\n#a\tb", [0x9b], "2J\n"]))
    expect run_command("read - --notes", input: file)
      == CommandResult { stdout: "{printed_lines}note: �[1AWH-1�\nnote: a�b�2J\n" }
  })
}

test "a saved picture has the notes only if they're asked for, and the same pixels either way"
    with scenarios {
  with_tool(() => {
    shot = Shot { width: 90.0, roll: 12.0 }
    write_snapshot("c.pgm", 112, 112, [(smallest_label("WH-550031", wrong: 2), shot, 56.0, 56.0)])
    write_file("c.pgm", with_comments(read_file_bytes("c.pgm") else never, camera_comments))
    plain = CommandResult {
      stdout: "WH-550031\n",
      stderr: "repaired patches: 0 unknown, 2 wrong\n",
    }

    noted = CommandResult { ..plain, stdout: plain.stdout + camera_notes }
    expect run_command("read c.pgm --notes --save filed.pgm") == noted
    expect run_command("read filed.pgm --notes") == noted
    expect run_command("read c.pgm --save bare.pgm") == plain
    expect run_command("read bare.pgm --notes") == plain

    bare = read_file_bytes("bare.pgm") else never
    expect bare.starts_with("P5\n232 232\n255\n")
    expect read_file_bytes("filed.pgm") == with_comments(bare, camera_comments)
  })
}

test "a picture that's saved over itself keeps its notes' own bytes, time after time"
    with scenarios {
  with_tool(() => {
    _ = run_command("print WH-1 -o label.pgm")
    bare = read_file_bytes("label.pgm") else never
    long = "x".repeat(each(1, 5000))
    write_file("a.pgm", with_comments(bare, concat(["##1 1 255\r#\t", [0xe9], " \n#\n#{long}\n"])))
    for _ in 0..2 {
      expect run_command("read a.pgm --notes --save a.pgm")
        == CommandResult { stdout: "WH-1\nnote: #1 1 255\nnote: ��\nnote: {long}\n" }
      expect read_file_bytes("a.pgm")
        == with_comments(bare, concat(["# #1 1 255\n# \t", [0xe9], "\n# {long}\n"]))
    }
  })
}

test "a label keeps an empty detail, an accent, and a dash that comes after --" with scenarios {
  with_tool(() => {
    details = "'-old anode replaced' '' 'Zoë, flat 2'"
    answer = run_command("print -p high --dot-size 3 --out a.pgm -- WH-204817 {details}")
    expect answer.exit_code == 0 and answer.stdout == ""
    expect answer.stderr.contains("12 by 12 patches, holding 43 of 46 bytes")
    expect run_command("read a.pgm")
      == CommandResult { stdout: "WH-204817\n-old anode replaced\n\nZoë, flat 2\n" }
  })
}

test "the details count toward the largest text, and can't have a tab" with scenarios {
  with_tool(() => {
    expect run_command("print WH-1 {"x".repeat(12_981)} -p extreme --out a.pgm") == refusal(
      2,
      "the text has 12986 bytes, and the largest label holds 12985 at this protection",
    )

    expect run_command("print WH-1 'Anode\t2028' --out a.pgm")
      == refusal(2, "the text has a control code, or isn't UTF-8")
    expect read_file_bytes("a.pgm") is none
  })
}

// Makes a text PGM of a square drawing, in which # is ink, ~ is rust and a dot is paper.
fn pgm_of_sketch(sketch: Str) -> Text {
  rows = sketch.lines()
  image = basement.painted(rows.size, rows.size, (x, y) => match rows[y][x] {
    '#' => 0
    '~' => 120
    else => 255
  })

  text_pgm(image, 255)
}

const rusty_label = """
  ...................................
  ...................................
  ..###############################..
  ..#.............................#..
  ..#.##..##......###...~~~##..##.#..
  ..#..###.#....##.#....~~~.###.#.#..
  ..#..###.###.##..###.#~~~.###.#.#..
  ..#.......~~~.##~~~.##.#........#..
  ..#.#....#~~~.#.~~~##....#....#.#..
  ..#.#....#~~~###~~~.....##....#.#..
  ..#..#.~~~#..~~~##.~~~#..~~~.#..#..
  ..#..#.~~~.##~~~#.#~~~#.#~~~.##.#..
  ..#....~~~#..~~~...~~~..#~~~.#..#..
  ..#...#~~~.#.#.#~~~.#..#.#......#..
  ..#....~~~#....#~~~#.###..#.#...#..
  ..#.#..~~~#.##..~~~..#.#.##...#.#..
  ..#...#..#~~~~~~.....#~~~~~~..#.#..
  ..#.##.##.~~~~~~.#.#..~~~~~~#.#.#..
  ..#.###..#~~~~~~....##~~~~~~..#.#..
  ..#.#.#....##~~~~~~#.....#...##.#..
  ..#..##...#.#~~~~~~.#..#.##...#.#..
  ..#..##.###.#~~~~~~##.#...#.#...#..
  ..#.###.##.#.~~~.##..#...###~~~.#..
  ..#.#.##.#.#.~~~#......####.~~~.#..
  ..#.#...##...~~~..####...###~~~.#..
  ..#.##..##..##.#~~~#.#..###..##.#..
  ..#..###.##...##~~~####.#.###.#.#..
  ..#..###.###..##~~~######.###.#.#..
  ..#........#.~~~###~~~#.........#..
  ..#.#....#.#.~~~.##~~~####....#.#..
  ..#.#....#...~~~#..~~~...#....#.#..
  ..#.............................#..
  ..###############################..
  ...................................
  ...................................
  """

test "unknown and wrong patches are repaired together, to the end of the allowance" with scenarios {
  with_tool(() => {
    write_file("a.pgm", pgm_of_sketch(rusty_label))
    expect run_command("read a.pgm") == CommandResult {
      stdout: "WH-550031\nInstalled 2024-03-18\n",
      stderr: "repaired patches: 20 unknown, 3 wrong\n",
    }
  })
}

const unreadable_label = """
  ...................................
  ...................................
  ..###############################..
  ..#.............................#..
  ..#.#....#...#.#..#.#....#....#.#..
  ..#.#....######.##.###.#.#....#.#..
  ..#.........#.######.#.#........#..
  ..#.#.###.########.##..###.###..#..
  ..#.#.###.#.####.#.##...##.###..#..
  ..#.##..###..#.#.#.#.##..##..##.#..
  ..#.#.####...####..##....##...#.#..
  ..#..##.####......#.##.#.#.##.#.#..
  ..#.#.####...#..##.##..#.##.###.#..
  ..#...#.#...#.##.#....#.###.##..#..
  ..#.#...##.#..#.#.###.#.#...##..#..
  ..#.##...#.....##...####....#.#.#..
  ..#.#..##.#####..#......##..###.#..
  ..#.#.#####.#..##.##..#.#.##.##.#..
  ..#.#...#.#..#...#.#######..#...#..
  ..#.#..###..#.#.###...#.#.###...#..
  ..#...#....#.#..#.###.#.#..####.#..
  ..#......##.###...##.#.##.#.#.#.#..
  ..#..#.#..#...##.#.##...###.#.#.#..
  ..#...#....#...##.#.##.#......#.#..
  ..#..##.#.#.#..#..#.###.##.##...#..
  ..#.#....#....#..####.#.##....#.#..
  ..#.#....###.#.#.##.#....#....#.#..
  ..#.......#.#.#..###..#.#.......#..
  ..#.#.###.#..###.###.#...#.###..#..
  ..#.#.###..##.####..#.####.###..#..
  ..#.##..###....##.##...#.##..##.#..
  ..#.............................#..
  ..###############################..
  ...................................
  ...................................
  """

test "a whole frame and whole headers don't make a label readable" with scenarios {
  with_tool(() => {
    write_file("a.pgm", pgm_of_sketch(unreadable_label))
    expect run_command("read a.pgm") == refusal(1, unread)
  })
}

test "a text PGM's note has its control codes replaced, and --notes can't be given twice"
    with scenarios {
  with_tool(() => {
    file = text_pgm(smallest_label("WH-377120", :low, dot_pixels: 1), 255)
    expect run_command("read - --notes", input: with_comments(file, "# \u{1b}[1ATaken\t09:14\n"))
      == CommandResult { stdout: "WH-377120\nnote: �[1ATaken�09:14\n" }

    write_file("a.pgm", file)
    answer = run_command("read a.pgm --notes --notes")
    expect answer.exit_code == 2 and answer.stdout == "" and answer.stderr.contains("--notes")
  })
}

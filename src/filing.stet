// Makes the picture of a label that's saved, and sees to it that it reads as the same text.
//
// Straightening samples the photo afresh, so a doubtful patch may come out worse than it was read,
// and a label at the end of its allowance can't spare one. Any such patch is touched up.
import parallel
import ./census
import ./find { Find }
import ./lattice
import ./message { LabelText }
import ./patch { Pattern }
import ./photo { Photo }
import ./pose { Pose }
import ./ruling
import ./scan
import ./straightened { Grays, Straightened }
import ./view { white }

// Whether this very picture has been read, and gave this text.
pub spec fn reads_as(made: Straightened, text: Str) -> Bool {
  any text_in(checked) returned some(read_back) { identical(checked, made) and read_back == text }
}

// Returns none in place of a picture that wouldn't be read as this label's text.
pub fn picture_of<P: Photo>(image: P, found: Find) -> Straightened? {
  claim if succeeds and result is some(made) { reads_as(made, found.reading.text) }

  turns = found.reading.turns
  (seen, printed) = (found.seen.turned(turns), found.reading.printed())
  var made = try straightened.of(image, exact_pose(image, found.pose).turned(turns))
  if made.side != seen.side { return none }

  grays = parallel.filled_by(made.side, row => made.grays_in_row(u8(row)))
  touches = List.filled_by(seen.patches.size, at => {
    (row, column) = (at / made.side, at % made.side)
    touch_for(
      grays[row][column],
      seen.patches[at],
      printed.patches[at],
      () => made.dots_outside(u8(row), u8(column)),
    )
  })

  // What lay outside the photo stays white, unless the text depends on it.
  for keeps_white in [true, false] {
    made.touch_up(touches.map(touch => if keeps_white and touch?.darkens_outside == true {
      none
    } else {
      touch?.grays
    }))

    if text_in(made) == found.reading.text { return made }
  }

  none
}

// The straight search can read a label that's a little off, which would show in the picture.
fn exact_pose<P: Photo>(image: P, place: Pose) -> Pose {
  if not place.is_straight() or place.dot_pixels() < ruling.min_pitch { return place }
  refitted = lattice.refit_straight(image, place)?.pose else return place
  if refitted.is_like(place) { place } else { refitted }
}

data Touch { grays: Grays, darkens_outside: Bool }

// Returns none if the patch is no worse in the picture than it was seen to be.
inline fn touch_for(
  grays: Grays,
  seen: Pattern,
  printed: Pattern,
  dots_outside: fn() -> Pattern,
) -> Touch? {
  if harm_of(patch.from_grays(grays), printed) <= harm_of(seen, printed) { return none }

  outside = dots_outside()
  (darkest, lightest) =
    (grays.min() else never, if outside == 0 { grays.max() else never } else { white })
  if seen == printed {
    return Touch {
      grays: showing(printed, darkest, lightest),
      darkens_outside: (printed & outside) != 0,
    }
  }

  even = if outside == 0 { u8(grays.sum(gray => Int(gray)) / patch.dot_count) } else { white }
  Touch { grays: [even; patch.dot_count], darkens_outside: false }
}

// How much of the allowance a patch uses up.
fn harm_of(pattern: Pattern, printed: Pattern) -> Size {
  if pattern == printed { 0 } else if patch.to_byte(pattern) is none { 1 } else { 2 }
}

// Draws a pattern in these two grays, or a little farther apart if that's needed to read it.
fn showing(pattern: Pattern, darkest: u8, lightest: u8) -> Grays {
  claim if patch.to_byte(pattern) is not none { patch.from_grays(result) == pattern }

  light = max(lightest, patch.min_contrast)
  dark = min(darkest, light - patch.min_contrast)
  var grays = [light; patch.dot_count]
  for dot in 0..patch.dot_count {
    invariant every k in 0..patch.dot_count {
      grays[k] == if k < dot and patch.is_dark(pattern, k) { dark } else { light }
    }

    if patch.is_dark(pattern, dot) { grays[dot] = dark }
  }

  prove if patch.to_byte(pattern) is some(byte) { patch.of_byte(byte) == pattern }
  grays
}

// The crooked search may hold a whole picture in memory, which mustn't be more than this many
// pixels.
const max_searched_pixels = 16_000_000

// Reads the picture as `read` would. A larger one only gets the first step of that, which is where
// a picture that's cropped to its label is read.
fn text_in(made: Straightened) -> LabelText? {
  if made.width() * made.height() > max_searched_pixels {
    return scan.survey(made).found?.reading.text
  }

  if census.count_labels(made) is :one(found) { found.reading.text } else { none }
}

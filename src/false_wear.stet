// The straight search can report wear that isn't there, if a label is slightly tilted or has
// clutter in line with it. These are the second opinions that keep that out of the repair report.
import ./crop
import ./find { Find }
import ./lattice
import ./photo { Photo }
import ./ruling
import ./scan
import ./view

// In dots. Ink that's any farther off comes so near the straight search's samples that they show a
// tilt which is too slight to measure.
const max_settled_spread = 0.15

// A label that's a little off straight can still be read as straight, but then shows wear that
// isn't there. This returns false if that may have happened, so that the crooked search reads it
// too.
pub fn is_settled<P: Photo>(image: P, found: Find) -> Bool {
  if found.reading.spoiled_patches() == 0 or found.pose.dot_pixels() < ruling.min_pitch {
    return true
  }

  lattice.refit_straight(image, found.pose) is some(refitted)
    and refitted.pose.is_straight()
    and refitted.ink_spread.abs() <= max_settled_spread
}

// Returns the crooked search's reading of the same label, if it shows no more wear. Where the tilt
// is in doubt, so that the label may be exactly straight, it has to show less.
pub fn truer_than(shown: Find, finds: [Find]) -> Find? {
  claim if result is some(truer) {
    any found in finds { truer.reading == found.reading }
  }

  wear = shown.reading.spoiled_patches()
  finds.first_where(found => {
    own = found.reading.spoiled_patches()
    not found.pose.is_straight()
      and shown.pose.covers(found.pose.center())
      and if found.pose.is_clearly_crooked() { own <= wear } else { own < wear }
  })
}

// Clutter in line with a straight label moves the lines that it's read by, and it then shows wear
// that isn't there. So a worn one is read again by itself.
pub fn read_alone<P: Photo>(image: P, shown: Find) -> Find? {
  claim if succeeds and result is some(sure) { scan.was_seen(sure.reading.text) }
  claim if succeeds {
    every scan.find_label returned again { again.found?.reading.text == result?.reading.text }
  }

  if shown.reading.spoiled_patches() == 0 or not shown.pose.is_straight() { return none }
  part = try crop.of(image, view.region_around(image, shown.pose))
  scan.find_label(part).found
}

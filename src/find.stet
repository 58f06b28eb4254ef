// A label that has been read, by any of the searches, and where it is in the photo.
import ./crop { Region }
import ./frame { Span }
import ./grid { Grid }
import ./label { Reading }
import ./pose { Pose }

pub data Find {
  reading: Reading,
  seen: Grid,      // its patches, as they were seen in that pose
  pose: Pose,      // This may run off the photo.
  bounds: Region,  // the pixels that it lies on, within the part of the photo that was searched
} where seen.side == reading.layout.side

// A straight label that was read in this region of the photo. Its printed edges are at the ends of
// the spans, which are measured from the region's corner.
pub fn straight(
  take reading: Reading,
  take seen: Grid,
  edges: (Span, Span),
  within: Region,
) -> Find {
  require seen.side == reading.layout.side

  (across, down) = edges
  place = pose.straight(
    reading.layout.side,
    across.shifted(F64(within.columns.start)),
    down.shifted(F64(within.rows.start)),
  )

  Find { reading, seen, pose: place, bounds: within.under(across, down) }
}

// Says of each patch that was seen whether it differs from what was printed.
pub fn Find.which_are_spoiled(self) -> List<Bool> {
  claim result.size == @seen.patches.size

  printed = @reading.printed().turned(4 - @reading.turns % 4)
  List.filled_by(@seen.patches.size, at => @seen.patches[at] != printed.patches[at])
}

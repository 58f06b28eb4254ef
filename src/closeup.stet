// The straight search's close look at each island that's still unexplained, where nothing else in
// the photo can hide a label's lines. A label doesn't explain its own scars, so this is also where
// a straight one that's stuck on another is found.
import ./agenda { Agenda }
import ./cover
import ./crop { Region }
import ./edges
import ./find { Find }
import ./layout
import ./ledger { Ledger }
import ./photo { Photo }
import ./pose
import ./scan
import ./sweep { try_outlines }
import ./trial { Outline }
import ./view

// A close look has less effort to share out, and takes shorter turns.
const close_outlines = 20

// Returns a straight label that hasn't been read yet, on one of the islands.
pub fn next_label<P: Photo>(image: P, known: Ledger) -> Find? {
  claim if succeeds and result is some(sure) { scan.was_seen(sure.reading.text) }

  regions =
    known.unexplained.islands().map(island => view.widened(image, island, margin_for(island)))
  var plan = Agenda.brief(Region.of_all(image), regions, known.budget())
  while plan.next_job() is some(job) {
    attempt = match job.untried {
      some(outlines) => try_outlines(image, job, outlines, close_outlines, edit plan)
      none => {
        plan.spend_on_pass(job.region)
        outlines = new_outlines(image, job.region, known)
        try_outlines(image, job, outlines, scan.likely_outlines, edit plan)
      }
    }

    if attempt is some(found) and not known.has_label_at(found.pose) { return found }
  }

  none
}

// Where in the photo a label may be, by the lines in this region that no known label accounts for.
fn new_outlines<P: Photo>(image: P, region: Region, known: Ledger) -> List<Outline> {
  claim if succeeds { result.size <= trial.max_outlines }

  near = known.labels.filter(label => view.region_of(image, label.pose, 0.0).overlaps(region))
  (column_grays, row_grays) = cover.averages_without(near, image, region) else return []
  scan.outlines_in(column_grays, row_grays)
    .map(outline => Outline {
      ..outline,
      across: outline.across.shifted(F64(region.columns.start)),
      down: outline.down.shifted(F64(region.rows.start)),
    })
    .filter(outline => {
      place = pose.straight(layout.min_side, outline.across, outline.down)
      not near.any(label => place.is_near(label.pose))
    })
}

// An island's spots stop short of its top and bottom, and needn't take in a label's blank margin.
fn margin_for(island: Region) -> F64 {
  1.5 * F64(edges.tile_size) + F64(island.shorter_side()) / 12.0
}

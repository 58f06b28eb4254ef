// Looks for every label in a photo, so that one isn't shown in place of another.
//
// The search in scan.stet goes by a few lines in the averages of a whole photo, and stops at one
// label. So once it has read one, it's run again on crops of all that lies around that.
import ./agenda { Agenda, Job }
import ./crop { Region }
import ./frame
import ./label { Reading }
import ./photo { Photo }
import ./profile
import ./scan { Attempt, Sighting, Survey }
import ./window { Range }

// Labels that have the same text count as one.
pub type Count = no_label | one(Reading) | several

// How many of a region's outlines are tried before the next region has a turn. That's a few at
// first, since they're nearly always right.
const later_outlines = 80

pub fn count_labels<P: Photo>(image: P) -> Count {
  whole = scan.find_label(image)
  first = whole.sighting else return :no_label
  var plan = Agenda(Region.of_all(image))
  plan.exclude(place_of(first, Region.of_all(image)))
  while plan.next_job() is some(job) {
    if not may_have_label(whole, job.region) { continue }
    region = job.region
    sighting = take_turn(image, job, edit plan) else continue
    if sighting.reading.text != first.reading.text { return :several }
    plan.exclude(place_of(sighting, region))
  }

  :one(first.reading)
}

// Tries some of a region's outlines, and leaves the rest for later.
fn take_turn<P: Photo>(image: P, take job: Job, edit plan: Agenda) -> Sighting? {
  part = crop.of(image, job.region)
  (outlines, count) = match take job.untried {
    some(untried) => (untried, later_outlines)
    none => {
      plan.spend_on_pass(job.region)
      seen = scan.survey(part)
      if seen.sighting is not none { return seen.sighting }
      if not may_have_label(seen, Region.of_all(part)) { return none }
      (seen.outlines, scan.likely_outlines)
    }
  }

  end = min(count, outlines.size)
  plan.spend_on_outlines(job.region, end)
  if end < outlines.size {
    plan.add(Job { region: job.region, untried: copy outlines[end..] })
  }

  scan.make_attempt(part, outlines, Attempt { first: 0, end })
}

// A label makes dark lines in the averages both ways, so most backgrounds need no search.
fn may_have_label(seen: Survey, region: Region) -> Bool {
  profile.has_line(seen.column_grays, region.columns)
    and profile.has_line(seen.row_grays, region.rows)
}

// Where a label is in the photo, if it was seen in a crop of this region.
fn place_of(sighting: Sighting, region: Region) -> Region {
  Region {
    columns: lines_under(sighting.across, region.columns),
    rows: lines_under(sighting.down, region.rows),
  }
}

fn lines_under(span: frame.Span, within: Range) -> Range {
  start = span.start.floor().to_int_clamped(0, within.size())
  end = span.end.ceil().to_int_clamped(start, within.size())
  Range { start: within.start + start, end: within.start + end }
}

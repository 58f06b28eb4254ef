// Carries the straight search on past its first label.
//
// The search in scan.stet goes by a few lines in the averages of a whole photo, and stops at one
// label. So once it has read one, it's run again on crops of all that lies around that.
// Labels can also hide each other's lines, so a region is cut in two where they seem to meet.
import ./agenda { Agenda, Job }
import ./crop { Region }
import ./find { Find }
import ./frame { Span }
import ./ledger { Ledger }
import ./message { LabelText }
import ./photo { Photo }
import ./profile { Profile }
import ./scan { Attempt, Survey }
import ./tally { Count }
import ./trial { Outline }

// A region's first turn has a few outlines, which are nearly always right. Later ones have this
// many.
const later_outlines = 80

// About how many times a search that finds nothing fetches the whole photo.
const failed_search_passes = 3

// A lane is worth cutting along if it's this prominent. Rows of dots often are, but are seldom
// clear.
const min_prominence = 3.0
const clear_prominence = 7.0

// How many times as far one label's lines may reach one way as the other.
const max_label_stretch = 1.4

// The sweep always looks around the labels that have been read. With `anywhere`, it also cuts up a
// photo in which the first scan read nothing.
pub type Scope = anywhere | around_labels

// Counts the straight labels, starting with any that a scan of the whole photo read. `others` are
// what the crooked search found.
pub fn count_labels<P: Photo>(
  image: P,
  whole: Survey,
  scope: Scope,
  others: [Find],
  edit known: Ledger,
) -> Count {
  claim if succeeds and result is :one(sure) {
    scan.was_seen(sure.reading.text) or whole.found?.reading.text == sure.reading.text
  }

  // No text is shown if another was found.
  claim if succeeds and result is :no_label { whole.found is none }
  claim if succeeds and result is not :several {
    every take_turn returned later {
      if later is some(seen) {
        result is :one(sure) and seen.reading.text == sure.reading.text
      }
    }
  }

  claim if succeeds and result is :one(sure) and whole.found is some(first) {
    sure.reading == first.reading
  }

  claim if succeeds and result is :several {
    any a: LabelText {
      any b: LabelText {
        a != b and (scan.was_seen(a) or whole.found?.reading.text == a) and scan.was_seen(b)
      }
    }
  }

  var count = Count.no_label
  if whole.found is some(first) {
    known.add(first)
    count.add(first)
  }

  var plan = first_plan(image, whole, scope, others)
  while count is not :several and plan.next_job() is some(job) {
    if not may_have_label(whole, job.region) { continue }
    found = take_turn(image, job, edit plan) else continue
    plan.exclude(found.bounds)
    known.add(found)
    count.add(found)
  }

  count
}

fn take_turn<P: Photo>(image: P, job: Job, edit plan: Agenda) -> Find? {
  claim if succeeds and result is some(sure) { scan.was_seen(sure.reading.text) }

  part = try crop.of(image, job.region)
  if job.untried is some(outlines) {
    return try_outlines(part, job, outlines, later_outlines, edit plan)
  }

  plan.spend_on_pass(job.region)
  seen = scan.survey(part)
  if seen.found is not none { return seen.found }
  if not may_have_label(seen, Region.of_all(part)) { return none }
  (across, down) = try profile.both_ways(seen.column_grays, seen.row_grays)
  cut(job, (across, down), edit plan)

  is_square = max(across.length, down.length) <= max_label_stretch * min(across.length, down.length)
  rest = Job { region: job.region, is_long_shot: job.is_long_shot or not is_square }
  try_outlines(part, rest, seen.outlines, scan.likely_outlines, edit plan)
}

fn first_plan<P: Photo>(image: P, whole: Survey, scope: Scope, others: [Find]) -> Agenda {
  everything = Region.of_all(image)
  askew = others.filter_map(found => if found.pose.is_straight() { none } else { found.bounds })
  var plan = Agenda(everything, askew)
  if whole.found is some(first) {
    plan.exclude(first.bounds)
  } else if scope is :anywhere {
    // In a large photo, this leaves no effort for long shots.
    for _ in 0..failed_search_passes { plan.spend_on_pass(everything) }
    if profile.both_ways(whole.column_grays, whole.row_grays) is some(profiles) {
      cut(Job { region: everything }, profiles, edit plan)
    }
  }

  plan
}

// Tries the first few outlines, and leaves the rest for another turn of this job.
pub fn try_outlines<P: Photo>(
  part: P,
  job: Job,
  outlines: [Outline],
  count: Size,
  edit plan: Agenda,
) -> Find? {
  require outlines.size <= trial.max_outlines

  claim if succeeds and result is some(sure) { scan.was_seen(sure.reading.text) }

  end = min(count, outlines.size)
  plan.spend_on_outlines(outlines[..end])
  if end < outlines.size {
    plan.add(Job {
      region: job.region,
      untried: copy outlines[end..],
      is_long_shot: job.is_long_shot,
    })
  }

  scan.make_attempt(part, outlines, Attempt { first: 0, end })
}

// Adds the two sides of the region's most prominent lane. That may be a scratch through a label,
// but once any other is found, the search goes back to all that's around that one.
fn cut(job: Job, profiles: (Profile, Profile), edit plan: Agenda) {
  (across, down) = (profiles.0.lane, profiles.1.lane)
  is_across = (across?.prominence else 0.0) >= (down?.prominence else 0.0)
  lane = (if is_across { across } else { down }) else return
  if not (lane.prominence >= min_prominence) { return }

  Region { columns, rows } = job.region
  is_long_shot = job.is_long_shot or lane.prominence < clear_prominence
  range = if is_across { columns } else { rows }
  for span in [
    Span { start: 0.0, end: lane.span.end },
    Span { start: lane.span.start, end: F64(range.size()) },
  ] {
    side = crop.lines_under(span, range)
    region = if is_across { Region { columns: side, rows } } else { Region { columns, rows: side } }
    plan.add(Job { region, is_long_shot })
  }
}

// A label makes dark lines in the averages both ways, so most backgrounds need no search.
fn may_have_label(seen: Survey, region: Region) -> Bool {
  profile.has_line(seen.column_grays, region.columns)
    and profile.has_line(seen.row_grays, region.rows)
}

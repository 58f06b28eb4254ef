// Looks for every label in a photo, so that one isn't shown in place of another.
//
// The search in scan.stet goes by a few lines in the averages of a whole photo, and stops at one
// label. So once it has read one, it's run again on crops of all that lies around that.
// Labels can also hide each other's lines, so a region is cut in two where they seem to meet.
//
// That only finds labels that are straight, or very nearly. The search in crooked.stet finds the
// rest, and the two have to agree. Last, the straight search has a close look at each island that's
// still unexplained, where nothing else in the photo can hide a label's lines. A label doesn't
// explain its own scars, so that's also where one that's stuck on another is found.
import ./agenda { Agenda, Job }
import ./cover
import ./crooked
import ./crop { Region }
import ./edges
import ./frame { Span }
import ./lattice
import ./layout
import ./ledger { Ledger }
import ./message { LabelText }
import ./photo { Photo }
import ./find { Find }
import ./placing
import ./pose
import ./profile { Pattern }
import ./ruling
import ./scan { Attempt, Survey }
import ./tally { Count }
import ./trial { Outline }
import ./view

// A region's first turn has a few outlines, which are nearly always right. Later ones have this
// many.
const later_outlines = 80

// A close look has less effort to share out, and takes shorter turns.
const close_outlines = 20

// About how many times a search that finds nothing fetches the whole photo.
const failed_search_passes = 3

// A lane is worth cutting along if it's this prominent. Rows of dots often are, but are seldom
// clear.
const min_prominence = 3.0
const clear_prominence = 7.0

// How many times as far one label's lines may reach one way as the other.
const max_label_stretch = 1.4

// Whether either search sampled a grid that bears this text, with its checksum.
pub spec fn was_seen(text: Str) -> Bool { scan.was_seen(text) or placing.was_seen(text) }

// Whether the count is borne out. Its one text passed its checksum, or two different ones did.
spec fn is_borne_out(count: Count) -> Bool {
  match count {
    :no_label => true
    :one(sure) => was_seen(sure.reading.text)
    :several => any a: LabelText {
      any b: LabelText { a != b and was_seen(a) and was_seen(b) }
    }
  }
}

// Whether it has taken in all that the straight and the crooked search of the whole photo found.
spec fn includes_first_finds(count: Count) -> Bool {
  (every scan.find_label returned first {
    if first.found is some(seen) { count.includes(seen.reading.text) }
  })
    and (every crooked.find_labels returned finds {
      every found in finds { count.includes(found.reading.text) }
    })
    and every count_straight returned counted {
      match counted {
        :no_label => true
        :one(found) => count.includes(found.reading.text)
        :several => count is :several
      }
    }
}

pub fn count_labels<P: Photo>(image: P) -> Count {
  claim if succeeds and result is :one(sure) { was_seen(sure.reading.text) }

  // No text is shown if another was found, straight or crooked, at first or on a closer look.
  claim if succeeds {
    includes_first_finds(result) and every look_closely returned later {
      if later is some(found) { result.includes(found.reading.text) }
    }
  }

  // A picture is only refused as more than one if two different texts passed their checksums.
  claim if succeeds and result is :several {
    any a: LabelText {
      any b: LabelText { a != b and was_seen(a) and was_seen(b) }
    }
  }

  var known = Ledger(image)
  var count = count_at_large(image, edit known)
  while count is not :several {
    invariant is_borne_out(count), includes_first_finds(count)
    invariant every look_closely returned later {
      if later is some(found) { count.includes(found.reading.text) }
    }

    found = look_closely(image, known) else break
    known.add(found)
    count.add(found)
  }

  if count is :one(shown)
      and known.unexplained.has_edges_outside_scars()
      and uncluttered(image, shown) is some(again) {
    is_better = again.reading.spoiled_patches() < shown.reading.spoiled_patches()
    if is_better { count.prefer(again) } else { count.add(again) }
  }

  count
}

fn count_at_large<P: Photo>(image: P, edit known: Ledger) -> Count {
  claim if succeeds { is_borne_out(result) and includes_first_finds(result) }

  // Each search is slowest on the other's labels, so the likelier one goes first.
  whole = if known.unexplained.has_upright_edge() { some(scan.find_label(image)) } else { none }
  if whole?.found is some(first) and is_settled(image, first) { known.add(first) }

  finds = crooked.find_labels(image, edit known)
  if tally.of(finds) is :several { return :several }

  // A straight label's repair report always comes from the straight search. If there's no sign of
  // one, that only looks around the crooked labels, for one that's too faint for the glance.
  are_crooked = not finds.is_empty() and finds.all(found => found.pose.is_clearly_crooked())
  is_all_crooked =
    whole?.found is none and are_crooked and not known.unexplained.has_edges_outside_scars()

  askew = finds.filter(found => not found.pose.is_straight())
  places = askew.map(found => found.bounds)
  survey = whole else if is_all_crooked { scan.survey(image) } else { scan.find_label(image) }
  plan = first_plan(image, survey, places, is_all_crooked)
  var count = count_straight(image, survey, plan, edit known)
  if count is :one(shown) and truer_than(shown, askew) is some(truer) { count.prefer(truer) }
  count.add_all(finds)
  count
}

// In dots. Ink that's any farther off comes so near the straight search's samples that they show a
// tilt which is too slight to measure.
const max_settled_spread = 0.15

// A label that's a little off straight can still be read as straight, but then shows wear that
// isn't there. This returns false if that may have happened, so that the crooked search reads it
// too.
fn is_settled<P: Photo>(image: P, found: Find) -> Bool {
  if found.reading.spoiled_patches() == 0 or found.pose.dot_pixels() < ruling.min_pitch {
    return true
  }

  lattice.refit_straight(image, found.pose) is some(refitted)
    and refitted.pose.is_straight()
    and refitted.ink_spread.abs() <= max_settled_spread
}

// Returns the crooked search's reading of the same label, if it shows no more wear. Where the tilt
// is in doubt, so that the label may be exactly straight, it has to show less.
fn truer_than(shown: Find, askew: [Find]) -> Find? {
  claim if result is some(truer) {
    any found in askew { truer.reading == found.reading }
  }

  wear = shown.reading.spoiled_patches()
  askew.first_where(found => {
    own = found.reading.spoiled_patches()
    shown.pose.covers(found.pose.center())
      and if found.pose.is_clearly_crooked() { own <= wear } else { own < wear }
  })
}

// Where to look after a search of the whole photo. The crooked labels that have been read are at
// `others`.
fn first_plan<P: Photo>(image: P, whole: Survey, others: [Region], is_all_crooked: Bool) -> Agenda {
  everything = Region.of_all(image)
  var plan = Agenda(everything, others)
  if whole.found is some(first) {
    plan.exclude(first.bounds)
  } else if not is_all_crooked {
    // In a large photo, this leaves no effort for long shots.
    for _ in 0..failed_search_passes { plan.spend_on_pass(everything) }
    if profile.patterns(whole.column_grays, whole.row_grays) is some(patterns) {
      cut(Job { region: everything }, patterns, edit plan)
    }
  }

  plan
}

// Carries on from a search of the whole photo.
fn count_straight<P: Photo>(
  image: P,
  whole: Survey,
  take plan: Agenda,
  edit known: Ledger,
) -> Count {
  claim if succeeds and result is :one(sure) {
    scan.was_seen(sure.reading.text) or whole.found?.reading.text == sure.reading.text
  }

  // No text is shown if another was found.
  claim if succeeds and result is :no_label { whole.found is none }
  claim if succeeds and result is not :several {
    every take_turn returned later {
      if later is some(seen) {
        result is :one(sure) and seen.reading.text == sure.reading.text
      }
    }
  }

  claim if succeeds and result is :one(sure) and whole.found is some(first) {
    sure.reading == first.reading
  }

  claim if succeeds and result is :several {
    any a: LabelText {
      any b: LabelText {
        a != b and (scan.was_seen(a) or whole.found?.reading.text == a) and scan.was_seen(b)
      }
    }
  }

  var count = Count.no_label
  if whole.found is some(first) {
    known.add(first)
    count.add(first)
  }

  while count is not :several and plan.next_job() is some(job) {
    if not may_have_label(whole, job.region) { continue }
    found = take_turn(image, job, edit plan) else continue
    plan.exclude(found.bounds)
    known.add(found)
    count.add(found)
  }

  count
}

fn take_turn<P: Photo>(image: P, job: Job, edit plan: Agenda) -> Find? {
  claim if succeeds and result is some(sure) { scan.was_seen(sure.reading.text) }

  part = try crop.of(image, job.region)
  if job.untried is some(outlines) {
    return try_outlines(part, job, outlines, later_outlines, edit plan)
  }

  plan.spend_on_pass(job.region)
  seen = scan.survey(part)
  if seen.found is not none { return seen.found }
  if not may_have_label(seen, Region.of_all(part)) { return none }
  (across, down) = try profile.patterns(seen.column_grays, seen.row_grays)
  cut(job, (across, down), edit plan)

  is_square = max(across.length, down.length) <= max_label_stretch * min(across.length, down.length)
  rest = Job { region: job.region, is_long_shot: job.is_long_shot or not is_square }
  try_outlines(part, rest, seen.outlines, scan.likely_outlines, edit plan)
}

// Returns a straight label that hasn't been read yet, on one of the islands.
fn look_closely<P: Photo>(image: P, known: Ledger) -> Find? {
  claim if succeeds and result is some(sure) { scan.was_seen(sure.reading.text) }

  regions = known.unexplained.islands().map(island => with_margin(image, island))
  var plan = Agenda.brief(Region.of_all(image), regions, known.budget())
  while plan.next_job() is some(job) {
    attempt = match job.untried {
      some(outlines) => try_outlines(image, job, outlines, close_outlines, edit plan)
      none => {
        plan.spend_on_pass(job.region)
        outlines = new_outlines(image, job.region, known)
        try_outlines(image, job, outlines, scan.likely_outlines, edit plan)
      }
    }

    if attempt is some(found) and not known.has_label_at(found.pose) { return found }
  }

  none
}

// Where in the photo a label may be, by the lines in this region that no known label accounts for.
fn new_outlines<P: Photo>(image: P, region: Region, known: Ledger) -> List<Outline> {
  claim if succeeds { result.size <= trial.max_outlines }

  near = known.labels.filter(label => view.region_of(image, label.pose, 0.0).overlaps(region))
  (column_grays, row_grays) = cover.averages_without(near, image, region) else return []
  scan.outlines_in(column_grays, row_grays)
    .map(outline => Outline {
      ..outline,
      across: outline.across.shifted(F64(region.columns.start)),
      down: outline.down.shifted(F64(region.rows.start)),
    })
    .filter(outline => {
      place = pose.straight(layout.min_side, outline.across, outline.down)
      not near.any(label => place.is_near(label.pose))
    })
}

// An island's spots stop short of its top and bottom, and needn't take in a label's blank margin.
fn with_margin<P: Photo>(image: P, island: Region) -> Region {
  margin = 1.5 * F64(edges.tile_size) + F64(island.shorter_side()) / 12.0
  Region { columns, rows } = island
  Region {
    columns: view.lines_near(
      Span { start: F64(columns.start), end: F64(columns.end) },
      margin,
      image.width(),
    ),
    rows: view.lines_near(
      Span { start: F64(rows.start), end: F64(rows.end) },
      margin,
      image.height(),
    ),
  }
}

// Clutter in line with a straight label moves the lines that it's read by, and it then shows wear
// that isn't there. So a worn one is read again by itself.
fn uncluttered<P: Photo>(image: P, shown: Find) -> Find? {
  claim if succeeds and result is some(sure) { scan.was_seen(sure.reading.text) }
  claim if succeeds {
    every scan.find_label returned again { again.found == result }
  }

  if shown.reading.spoiled_patches() == 0 or not shown.pose.is_straight() { return none }
  region = view.region_of(image, shown.pose, 3.0 * shown.pose.dot_pixels())
  scan.find_label(try crop.of(image, region)).found
}

// Tries the first few outlines, and leaves the rest for another turn of this job.
fn try_outlines<P: Photo>(
  part: P,
  job: Job,
  outlines: [Outline],
  count: Size,
  edit plan: Agenda,
) -> Find? {
  require outlines.size <= trial.max_outlines

  claim if succeeds and result is some(sure) { scan.was_seen(sure.reading.text) }

  end = min(count, outlines.size)
  plan.spend_on_outlines(outlines[..end])
  if end < outlines.size {
    plan.add(Job {
      region: job.region,
      untried: copy outlines[end..],
      is_long_shot: job.is_long_shot,
    })
  }

  scan.make_attempt(part, outlines, Attempt { first: 0, end })
}

// Adds the two sides of the region's most prominent lane. That may be a scratch through a label,
// but once any other is found, the search goes back to all that's around that one.
fn cut(job: Job, patterns: (Pattern, Pattern), edit plan: Agenda) {
  (across, down) = (patterns.0.lane, patterns.1.lane)
  is_across = (across?.prominence else 0.0) >= (down?.prominence else 0.0)
  lane = (if is_across { across } else { down }) else return
  if not (lane.prominence >= min_prominence) { return }

  Region { columns, rows } = job.region
  is_long_shot = job.is_long_shot or lane.prominence < clear_prominence
  range = if is_across { columns } else { rows }
  for span in [
    Span { start: 0.0, end: lane.span.end },
    Span { start: lane.span.start, end: F64(range.size()) },
  ] {
    side = crop.lines_under(span, range)
    region = if is_across { Region { columns: side, rows } } else { Region { columns, rows: side } }
    plan.add(Job { region, is_long_shot })
  }
}

// A label makes dark lines in the averages both ways, so most backgrounds need no search.
fn may_have_label(seen: Survey, region: Region) -> Bool {
  profile.has_line(seen.column_grays, region.columns)
    and profile.has_line(seen.row_grays, region.rows)
}

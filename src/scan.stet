// The straight search, which reads a label whose sides are square to the photo's. It tries each
// outline in turn, and each size of label in it, until one makes sense. The trials are sampled in
// batches, which doesn't change which one wins.
import ./drawing
import ./find { Find }
import ./frame { Frame, Span }
import ./header
import ./label
import ./layout { Side, max_side, min_side }
import ./patch
import ./photo { Photo }
import ./ruler { samples_per_dot }
import ./trial { Candidate, Outline, are_candidates }

// Some of the outlines, from `first` up to `end`, with a range of sizes.
pub data Attempt { first: Size, end: Size, smallest: Side = min_side, largest: Side = max_side }

// The first outline is nearly always right, so it's tried in steps, up to each of these
// sizes. The larger sizes go together, because their corners share most of their rows.
const size_steps: List<Side> = [18, 40, max_side]

// How many outlines are tried before all the rest are tried at once.
pub const likely_outlines = 5

// The least of a label that can be read is a side of its frame, the gap and two rows of patches.
// The search keeps a few numbers for every row and column, which would outweigh a thinner picture.
const min_photo_side = 7

// Whether a grid that was sampled from the photo bears this text, with its checksum.
pub spec fn was_seen(text: Str) -> Bool {
  any Candidate.grid returned some(seen) { label.bears(seen, text) }
}

// What a pass over the whole photo shows: the average gray of each column and row, the outlines
// that those suggest, and a label if one has been read. In a crop, the outlines are measured from
// its own corner, but the label is placed in the photo that it was cropped from.
pub data Survey {
  column_grays: List<F64>,
  row_grays: List<F64>,
  outlines: List<Outline>,
  found: Find?,
} where outlines.size <= trial.max_outlines

// Stops at the first label that it can read.
pub fn find_label<P: Photo>(image: P) -> Survey {
  // The claims below pass this up from `label.decode`.
  claim if succeeds and result.found is some(sure) { was_seen(sure.reading.text) }

  claim before Candidate.grid<P>(_, sampled, _) { identical(sampled, image) }

  if min(image.width(), image.height()) < min_photo_side {
    return Survey { column_grays: [], row_grays: [], outlines: [], found: none }
  }

  var seen = survey(image)
  for attempt in attempts(seen.outlines.size) {
    if seen.found is not none { break }
    seen.found = make_attempt(image, seen.outlines, attempt)
  }

  seen
}

// This only reads a label that the photo is cropped to. That needs no frame, which may be gone.
pub fn survey<P: Photo>(image: P) -> Survey {
  claim if succeeds and result.found is some(sure) { was_seen(sure.reading.text) }
  claim before Candidate.grid<P>(_, sampled, _) { identical(sampled, image) }

  whole_picture = Outline {
    across: Span { start: 0.0, end: F64(image.width()) },
    down: Span { start: 0.0, end: F64(image.height()) },
    inset: F64(drawing.border),
  }

  (cropped, totals) = trial.survey(image, whole_picture)
  (column_grays, row_grays) = totals.averages()
  outlines = outlines_in(column_grays, row_grays)
  found = match first_find(image, [whole_picture], cropped) {
    some((first, _)) => improved(image, first, whole_picture, outlines)
    none => none
  }

  Survey { column_grays, row_grays, outlines, found }
}

pub fn make_attempt<P: Photo>(image: P, outlines: [Outline], attempt: Attempt) -> Find? {
  require attempt.first <= attempt.end <= outlines.size <= trial.max_outlines

  claim if succeeds and result is some(sure) { was_seen(sure.reading.text) }
  claim before Candidate.grid<P>(_, sampled, _) { identical(sampled, image) }

  tried = outlines[attempt.first..attempt.end]
  candidates = trial.candidates(image, tried, attempt.smallest, attempt.largest)
  (found, index) = try first_find(image, tried, candidates)
  winner = attempt.first + index
  improved(image, found, outlines[winner], outlines[winner + 1..])
}

// Takes the average gray of each column, and of each row. The likeliest outlines come first.
pub fn outlines_in(column_grays: [F64], row_grays: [F64]) -> List<Outline> {
  claim result.size <= trial.max_outlines

  frame.find_lines(column_grays, row_grays).frames().map(outline_of)
}

fn outline_of(found: Frame) -> Outline {
  inset = match found.gauge {
    :middles => F64(drawing.gap) + 0.5
    :inner_edges => F64(drawing.gap)
  }

  Outline { across: found.across, down: found.down, inset }
}

// Divides up the trials, in order.
fn attempts(outline_count: Size) -> List<Attempt> {
  claim every attempt in result { attempt.first < attempt.end <= outline_count }

  var all = List<Attempt>(), smallest: Int = min_side
  for largest in size_steps {
    all.push(Attempt { first: 0, end: min(outline_count, 1), smallest, largest })
    smallest = largest + 1
  }

  all.push(Attempt { first: 1, end: min(outline_count, likely_outlines) })
  all.push(Attempt { first: likely_outlines, end: outline_count })
  all.filter(attempt => attempt.first < attempt.end)
}

// Returns the label of the first candidate that has one, and the index of its outline.
fn first_find<P: Photo>(
  image: P,
  outlines: [Outline],
  take candidates: List<Candidate>,
) -> (Find, Size)? {
  proved require are_candidates(candidates, image.width(), image.height(), outlines.size)

  claim if succeeds and result is some((_, index)) { index < outlines.size }
  claim if succeeds and result is some((sure, _)) { was_seen(sure.reading.text) }

  thin_out(edit candidates, image)
  for candidate in candidates {
    found = read_candidate(image, candidate, outlines[candidate.outline], none) else continue
    return (found, candidate.outline)
  }

  none
}

// A frame that's a little off can still be read, but shows damage that isn't there. So this returns
// the first reading with the least damage, among `best` and those of its size in other outlines.
// `best` was read in `used`, and there's nothing to gain from an outline that's all but the same.
fn improved<P: Photo>(image: P, take best: Find, used: Outline, others: [Outline]) -> Find {
  require others.size <= trial.max_outlines

  claim if succeeds { result.reading.text == old best.reading.text }

  if best.reading.spoiled_patches() == 0 { return best }

  side = best.reading.layout.side
  outlines = others.filter(outline => not outline.is_like(used, side))
  var candidates = trial.candidates(image, outlines, side, side)
  candidates.retain(candidate => spoiled_headers(candidate) < best.reading.spoiled_patches())
  prove are_candidates(candidates, image.width(), image.height(), outlines.size)
  thin_out(edit candidates, image)
  prove are_candidates(candidates, image.width(), image.height(), outlines.size)
  for candidate in candidates {
    if spoiled_headers(candidate) >= best.reading.spoiled_patches() { continue }
    outline = outlines[candidate.outline]
    found = read_candidate(image, candidate, outline, best.reading.spoiled_patches()) else continue

    // Another text is another label, which isn't where `used` says.
    if found.reading.text != best.reading.text { continue }
    if found.reading.spoiled_patches() < best.reading.spoiled_patches() { best = found }
  }

  best
}

// Any reading of the candidate has at least this many spoiled patches.
fn spoiled_headers(candidate: Candidate) -> Int {
  require candidate.guesses.size > 0

  header.patch_count - candidate.guesses[0].votes
}

// Screening fetches about the whole photo, so it only pays if the grids would fetch more.
fn thin_out<P: Photo>(edit candidates: List<Candidate>, image: P) {
  proved require every each in candidates { each.suits(image.width(), image.height()) }

  claim every count: Size {
    if succeeds and are_candidates(old candidates, image.width(), image.height(), count) {
      are_candidates(candidates, image.width(), image.height(), count)
    }
  }

  if not (1 < candidates.size <= trial.max_screened) { return }
  grid_rows = candidates.sum(candidate => candidate.side * patch.side * samples_per_dot)
  if grid_rows > image.height() { trial.screen(edit candidates, image) }
}

// It may return none in place of a reading with `to_beat` or more spoiled patches.
fn read_candidate<P: Photo>(
  image: P,
  candidate: Candidate,
  outline: Outline,
  to_beat: Size?,
) -> Find? {
  proved require candidate.suits(image.width(), image.height())

  claim if succeeds and result is some(sure) { was_seen(sure.reading.text) }

  // It doesn't give up on a grid that one of the guesses could repair, unless that can't win.
  claim before Candidate.grid(_, _, most) {
    most == to_beat or every guess in candidate.guesses { most > guess.layout.most_unknown() }
  }

  var limit: Size = 0
  for done, guess in candidate.guesses {
    invariant limit <= max_side * max_side + 1
    invariant every i in 0..done { limit > candidate.guesses[i].layout.most_unknown() }

    limit = max(limit, guess.layout.most_unknown() + 1)
  }

  seen = try candidate.grid(image, min(limit, to_beat else limit))
  reading = try label.decode(seen, candidate.guesses)
  find.straight(reading, seen, outline.printed_edges(candidate.side), image.original_region())
}

// A trial lays a label of one size over one outline in a photo. This reads what it would hold.
import cores
import ./averages { Totals }
import ./drawing
import ./frame { Span }
import ./grid { Grid }
import ./header { Guess }
import ./label
import ./layout { Side, block_fits, header_side, max_side, min_side }
import ./patch { Pattern }
import ./photo { Photo }
import ./picture { Extent }
import ./ruler { Ruler, min_dot_pixels }
import ./sampler { Batch, Strip, Strips }
import ./window { Range }
import ./zones

// Where a label may be. Its patches begin `inset` dots inside each end of the two spans.
pub data Outline { across: Span, down: Span, inset: F64 }

// No label is this far outside any picture, and the rulers' proofs rely on that.
fn Outline.is_plausible(self) -> Bool {
  @across.start.abs() <= 1e10 and @across.end.abs() <= 1e10 and 1.0 <= @inset <= 4.0
}

// How far apart like outlines may put a dot. Its samples are a quarter of a dot from its edges, and
// this is under half of that.
const max_like_dots = 0.12

// Whether they put each dot of a label of this size in nearly the same place.
pub fn Outline.is_like(self, other: Outline, side: Side) -> Bool {
  dots = F64(side * patch.side)
  [(@across, other.across), (@down, other.down)].all(((span, other_span)) => {
    (ours, theirs) = (middle_of(span, @inset, dots), middle_of(other_span, other.inset, dots))
    room = max_like_dots * theirs.length() / dots
    (ours.start - theirs.start).abs() <= room and (ours.end - theirs.end).abs() <= room
  })
}

// Where the printed edges are, across and down, for a label of this size.
pub fn Outline.printed_edges(self, side: Side) -> (Span, Span) {
  (dots, inset) = (F64(drawing.width_in_dots(side)), @inset - F64(drawing.border))
  (middle_of(@across, inset, dots), middle_of(@down, inset, dots))
}

// The part of a span that's `inset` dots inside each end, if that part has this many dots.
fn middle_of(span: Span, inset: F64, dots: F64) -> Span {
  border = inset * span.length() / (dots + 2.0 * inset)
  Span { start: span.start + border, end: span.end - border }
}

// A trial whose corners look like headers. `outline` is an index in the list that was tried.
pub data Candidate { outline: Size, side: Side, across: Ruler, down: Ruler, guesses: List<Guess> }

pub spec fn Candidate.suits(self, width: Int, height: Int) -> Bool {
  @across.is_precise()
    and @across.extent == width
    and @down.extent == height
    and @guesses.size <= header.way_count
    and every guess in @guesses { guess.layout.side == @side }
}

pub spec fn are_candidates(
  found: [Candidate],
  width: Int,
  height: Int,
  outline_count: Int,
) -> Bool {
  every each in found {
    each.suits(width, height) and each.guesses.size > 0 and each.outline < outline_count
  }
}

// A hard picture takes tens of thousands of these, so they're kept small.
data Trial { outline: u16, side: u8 }

// Every size in a range, over each of some outlines.
type Trials {
  outlines: [Outline],
  width: Extent,
  height: Extent,
  columns: Range,
  trials: List<Trial>,
}
  claim @trials.size <= max_outlines * max_side and @columns.end <= @width
  claim every trial in @trials { trial.is_within(@outlines, @width, @columns) }

// A trial numbers its outline with a u16.
pub const max_outlines = 1 << 16

spec fn Trial.is_within(self, outlines: [Outline], width: Extent, columns: Range) -> Bool {
  if @outline >= outlines.size or @side < min_side { return false }
  across = Ruler(outlines[@outline].across, outlines[@outline].inset, @side, width)
  across.is_precise() and across.keeps_to(columns, @side - 2)
}

// A batch of more trials than this is shared among the cores by size, and not by rows. Then nothing
// has to be sorted out first, and only the core with the largest dots needs a tall window.
const max_zoned_trials = 500

// The smallest and largest side in each such share. They take about as long as each other.
const size_shares: List<(Side, Side)> = [(min_side, 18), (19, 60), (61, 150), (151, max_side)]

// Beyond this, the totals that split strips keep would take more memory than a tall window.
const max_split_trials = 2000

// Tries each of the outlines at each size in a range, and returns the trials that their corners
// don't rule out, in order.
pub fn candidates<P: Photo>(
  image: P,
  outlines: [Outline],
  smallest: Side,
  largest: Side,
) -> List<Candidate> {
  require outlines.size <= max_outlines

  claim if succeeds {
    are_candidates(result, image.width(), image.height(), outlines.size)
  }

  if outlines.size * (largest - smallest + 1) <= max_zoned_trials {
    all = Trials(image, outlines, smallest, largest)
    corners = zones.read_patches(image, all, none)
    return all.vote(corners else never)
  }

  shares = size_shares
    .map(((first, last)) => (Side(max(first, smallest)), Side(min(last, largest))))
    .filter(((first, last)) => first <= last)

  var found = candidates_by_share(image, outlines, shares).flatten()
  found.sort_by(candidate => candidate.outline)
  found
}

fn candidates_by_share<P: Photo>(
  image: P,
  outlines: [Outline],
  shares: [(Side, Side)],
) -> List<List<Candidate>> {
  require outlines.size <= max_outlines

  claim if succeeds {
    every i in 0..result.size {
      are_candidates(result[i], image.width(), image.height(), outlines.size)
    }
  }

  if image.core_count() == 1 {
    shares.map(((first, last)) => candidates_on_one_core(image, outlines, first, last))
  } else {
    cores.map(shares, ((first, last)) => candidates_on_one_core(image, outlines, first, last))
  }
}

fn candidates_on_one_core<P: Photo>(
  image: P,
  outlines: [Outline],
  smallest: Side,
  largest: Side,
) -> List<Candidate> {
  require outlines.size <= max_outlines

  claim if succeeds {
    are_candidates(result, image.width(), image.height(), outlines.size)
  }

  all = Trials(image, outlines, smallest, largest)
  corners = sampler.read_patches(image, all, none)
  all.vote(corners else never)
}

// Like `candidates` for one outline and every size, and adds up the whole photo in the same pass.
pub fn survey<P: Photo>(image: P, outline: Outline) -> (List<Candidate>, Totals) {
  claim if succeeds { are_candidates(result.0, image.width(), image.height(), 1) }

  outlines = [outline]
  all = Trials(image, outlines, min_side, max_side)
  (corners, totals) = zones.survey(image, all)
  (all.vote(corners), totals)
}

fn Trials.new<P: Photo>(image: P, outlines: [Outline], smallest: Side, largest: Side) -> Trials {
  require outlines.size <= max_outlines

  claim result.width == image.width() and result.height == image.height()
  claim result.outlines.size == outlines.size

  (width, height) = (image.width(), image.height())
  spans = outlines.map(outline => outline.across)
  columns = columns_under(spans, width)
  var trials = List<Trial>()
  trials.reserve(outlines.size * max(largest - smallest + 1, 0))
  for number, outline in outlines {
    invariant trials.size <= number * max_side
    invariant every trial in trials { trial.is_within(outlines, width, columns) }

    if not outline.is_plausible() { continue }
    for side in smallest..largest + 1 {
      invariant every trial in trials { trial.is_within(outlines, width, columns) }

      across = Ruler(outline.across, outline.inset, side, width)
      down = Ruler(outline.down, outline.inset, side, height)
      if not (across.dot_pixels >= min_dot_pixels and down.dot_pixels >= min_dot_pixels) { break }
      proof ruler.patches_are_inside(outline.across, outline.inset, side, width, columns)
      proof ruler.samples_are_inside(across, side, columns)
      trials.push(Trial { outline: u16(number), side: u8(side) })
    }
  }

  Trials { outlines, width, height, columns, trials }
}

inline fn Trials.rulers(self, trial: Trial) -> (Ruler, Ruler) {
  Outline { across, down, inset } = @outlines[trial.outline]
  (Ruler(across, inset, trial.side, @width), Ruler(down, inset, trial.side, @height))
}

// Each trial has a strip for each row of its corners.
Trials is Strips {
  fn batch(self) -> Batch {
    Batch {
      strip_count: @trials.size * header.corners_side,
      pairs_per_strip: 2,
      columns: @columns,
      height: @height,
      splits_tall_strips: @trials.size <= max_split_trials,
    }
  }

  inline fn strip(self, number: Size) -> Strip {
    trial = @trials[number / header.corners_side]
    (across, down) = @rulers(trial)
    row = u8(header.line_in_label(number % header.corners_side, trial.side))
    last_column = trial.side - header_side
    Strip { across, down, row, first_column: 0, step: last_column, last_column }
  }
}

fn Trials.vote(self, corners: [Pattern]) -> List<Candidate> {
  require corners.size == @trials.size * header.patch_count

  claim are_candidates(result, @width, @height, @outlines.size)

  var found = List<Candidate>()
  for i, trial in @trials {
    guesses = header.guesses(trial.side, corners.chunk(i, header.patch_count))
    if guesses.is_empty() { continue }
    (across, down) = @rulers(trial)
    found.push(Candidate { outline: trial.outline, side: trial.side, across, down, guesses })
  }

  found
}

// Returns the columns of pixels that any of the spans touches.
fn columns_under(spans: [Span], width: Extent) -> Range {
  claim result.end <= width and every span in spans { ruler.are_under(result, span, width) }

  var start = width - 1, last = 0
  for done, span in spans {
    invariant every i in 0..done {
      start <= spans[i].start.to_int_clamped(0, width - 1)
        and spans[i].end.to_int_clamped(0, width - 1) <= last
    }

    start = min(start, span.start.to_int_clamped(0, width - 1))
    last = max(last, span.end.to_int_clamped(0, width - 1))
  }

  Range { start: min(start, last), end: last + 1 }
}

// Returns the grid, unless it finds `unknown_limit` unknown patches first.
pub fn Candidate.grid<P: Photo>(self, image: P, unknown_limit: Size) -> Grid? {
  require unknown_limit <= max_side * max_side + 1
  proved require @suits(image.width(), image.height())

  claim if succeeds and result is some(seen) { seen.side == @side }

  // If the side is odd, the last two pairs of each row share a patch, which is counted twice.
  pairs = @side.ceil_div(2)
  limit = unknown_limit + @side % 2 * @side
  columns = columns_under([@across.span(@side)], image.width())
  proof ruler.samples_are_inside(@across, @side, columns)
  patterns = try zones.read_patches(image, Rows { candidate: self, columns }, limit)
  grid.of(@side, (row, column) => {
    patterns[2 * pairs * row + if column == @side - 1 { 2 * pairs - 1 } else { column }]
  })
}

// All of a candidate's rows.
type Rows { candidate: read Candidate, columns: Range }
  claim @candidate.keeps_to(@columns)

Rows is Strips {
  fn batch(self) -> Batch {
    side = @candidate.side
    Batch {
      strip_count: side,
      pairs_per_strip: u8(side.ceil_div(2)),
      columns: @columns,
      height: @candidate.down.extent,
    }
  }

  inline fn strip(self, number: Size) -> Strip { @candidate.strip(number, 0) }
}

spec fn Candidate.keeps_to(self, columns: Range) -> Bool {
  @across.keeps_to(columns, u8(@side - 2))
}

inline fn Candidate.strip(self, row: Size, first_column: Size) -> Strip {
  Strip {
    across: @across,
    down: @down,
    row: u8(row),
    first_column: u8(first_column),
    step: 2,
    last_column: u8(@side - 2),
  }
}

// A patch of some candidate, as it's seen in the photo.
data Probe { candidate: u32, row: u8, column: u8 }

type Probes { candidates: [Candidate], probes: [Probe], columns: Range, height: Extent }
  claim @probes.size <= 1 << 30 and every probe in @probes { probe.candidate < @candidates.size }
  claim every each in @candidates { each.keeps_to(@columns) and each.down.extent == @height }

Probes is Strips {
  fn batch(self) -> Batch {
    Batch { strip_count: @probes.size, pairs_per_strip: 1, columns: @columns, height: @height }
  }

  inline fn strip(self, number: Size) -> Strip {
    probe = @probes[number]
    @candidates[probe.candidate].strip(probe.row, probe.column)
  }
}

// One guess of some candidate. The probes for its first block begin at `start`.
data FirstBlock { candidate: Size, guess: Guess, start: Size }

// The probes of any more candidates might not fit in a batch.
pub const max_screened = 1 << 18

// Drops each guess whose first block can't be repaired, and any candidate that's left with none.
// That takes one pass for all of them, where reading their grids would take one each.
pub fn screen<P: Photo>(edit candidates: List<Candidate>, image: P) {
  require candidates.size <= max_screened
  proved require every each in candidates { each.suits(image.width(), image.height()) }

  claim every count: Size {
    if succeeds and are_candidates(old candidates, image.width(), image.height(), count) {
      are_candidates(candidates, image.width(), image.height(), count)
    }
  }

  (blocks, probes) = first_blocks(candidates)
  spans = candidates.map(each => each.across.span(each.side))
  columns = columns_under(spans, image.width())
  prove every i in 0..candidates.size { candidates[i].keeps_to(columns) } by {
    ruler.samples_are_inside(candidates[i].across, candidates[i].side, columns)
  }

  strips = Probes { candidates, probes, columns, height: image.height() }
  pairs = zones.read_patches(image, strips, none) else never
  for block in blocks {
    invariant every i in 0..candidates.size {
      candidates[i].suits(image.width(), image.height())
        and candidates[i].outline == (old candidates)[i].outline
    }

    if not block.can_be_repaired(probes, pairs) {
      candidates[block.candidate].guesses.retain(guess => guess != block.guess)
    }
  }

  candidates.retain(candidate => not candidate.guesses.is_empty())
}

fn first_blocks(candidates: [Candidate]) -> (List<FirstBlock>, List<Probe>) {
  require candidates.size <= max_screened
  proved require every each in candidates { each.guesses.size <= header.way_count }

  claim are_probed(result.0, result.1, candidates.size) and result.1.size <= 1 << 30

  var blocks = List<FirstBlock>(), probes = List<Probe>()
  for i, candidate in candidates {
    for k, guess in candidate.guesses {
      invariant are_probed(blocks, probes, candidates.size),
        probes.size <= 255 * (header.way_count * i + k)

      block = FirstBlock { candidate: i, guess, start: probes.size }
      block.add_probes(edit probes)
      blocks.push(block)
    }
  }

  (blocks, probes)
}

spec fn are_probed(blocks: [FirstBlock], probes: [Probe], candidate_count: Int) -> Bool {
  (every probe in probes { probe.candidate < candidate_count }) and every block in blocks {
    block.candidate < candidate_count and block.end() <= probes.size
  }
}

spec fn FirstBlock.end(self) -> Int { @start + @guess.layout.block_size(0) }

fn FirstBlock.add_probes(self, edit probes: List<Probe>) {
  require @candidate < max_screened, @start == probes.size

  claim probes.size == @end() and @start <= probes.size <= @start + 255
  claim every probe in probes { probe.candidate == @candidate or (old probes).has(probe) }

  side = @guess.layout.side
  for at in @guess.layout.block(0) {
    (row, column) = grid.before_turning(at / side, at % side, side, @guess.turns)
    probes.push(Probe { candidate: u32(@candidate), row: u8(row), column: u8(column) })
  }
}

fn FirstBlock.can_be_repaired(self, probes: [Probe], pairs: [Pattern]) -> Bool {
  proved require @end() <= probes.size, pairs.size == 2 * probes.size

  Guess { turns, layout, .. } = @guess
  places = layout.block(0)
  upright = List.filled_by(places.size, i => {
    is_second = probes[@start + i].column == layout.side - 1
    patch.turned(pairs[2 * (@start + i) + Int(is_second)], turns)
  })

  label.repaired_block(upright, places, layout) is not none
}

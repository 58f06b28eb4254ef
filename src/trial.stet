// A trial lays a label of one size over one outline in a photo. This reads what it would hold.
import cores
import ./averages { Totals }
import ./frame { Span }
import ./grid { Grid }
import ./header { Guess }
import ./label
import ./layout { Side, header_side, max_side, min_side }
import ./patch { Pattern }
import ./photo { Photo }
import ./picture { Extent }
import ./ruler { Ruler, min_dot_pixels }
import ./sampler { Batch, Strip, Strips }
import ./window { Range }
import ./zones

// Where a label may be. Its patches begin `inset` dots inside each end of the two spans.
pub data Outline { across: Span, down: Span, inset: F64 }

// A trial whose corners look like headers. `outline` is an index in the list that was tried.
pub data Candidate { outline: Size, side: Side, across: Ruler, down: Ruler, guesses: List<Guess> }

// A hard picture takes tens of thousands of these, so they're kept small.
data Trial { outline: u16, side: u8 }

// Every size in a range, over each of some outlines.
type Trials {
  outlines: [Outline],
  width: Extent,
  height: Extent,
  columns: Range,
  trials: List<Trial>,
}

// A batch of more trials than this is shared among the cores by size, and not by rows. Then nothing
// has to be sorted out first, and only the core with the largest dots needs a tall window.
const max_zoned_trials = 500

// The smallest and largest side in each such share. They take about as long as each other.
const size_shares: List<(Side, Side)> = [(min_side, 18), (19, 60), (61, 150), (151, max_side)]

// Beyond this, the totals that split strips keep would take more memory than a tall window.
const max_split_trials = 2000

// Tries each of the outlines at each size in a range, and returns the trials that their corners
// don't rule out, in order.
pub fn candidates<P: Photo>(
  image: P,
  outlines: [Outline],
  smallest: Side,
  largest: Side,
) -> List<Candidate> {
  if outlines.size * (largest - smallest + 1) <= max_zoned_trials {
    all = Trials(image, outlines, smallest, largest)
    corners = zones.read_patches(image, all, none)
    return all.vote(corners else panic("there was no limit"))
  }

  shares = size_shares
    .map(((first, last)) => (max(first, smallest), min(last, largest)))
    .filter(((first, last)) => first <= last)

  var found = if image.core_count() == 1 {
    shares.flat_map(((first, last)) => candidates_on_one_core(image, outlines, first, last))
  } else {
    cores
      .map(shares, ((first, last)) => candidates_on_one_core(image, outlines, first, last))
      .flatten()
  }

  found.sort_by(candidate => candidate.outline)
  found
}

fn candidates_on_one_core<P: Photo>(
  image: P,
  outlines: [Outline],
  smallest: Side,
  largest: Side,
) -> List<Candidate> {
  all = Trials(image, outlines, smallest, largest)
  corners = sampler.read_patches(image, all, none)
  all.vote(corners else panic("there was no limit"))
}

// Like `candidates` for one outline and every size, and adds up the whole photo in the same pass.
pub fn survey<P: Photo>(image: P, outline: Outline) -> (List<Candidate>, Totals) {
  outlines = [outline]
  all = Trials(image, outlines, min_side, max_side)
  (corners, totals) = zones.survey(image, all)
  (all.vote(corners), totals)
}

fn Trials.new<P: Photo>(image: P, outlines: [Outline], smallest: Side, largest: Side) -> Trials {
  columns = columns_under(outlines.map(outline => outline.across), image.width())
  var all = Trials { outlines, width: image.width(), height: image.height(), columns, trials: [] }
  all.trials.reserve(outlines.size * (largest - smallest + 1))
  for outline in 0..outlines.size {
    for side in smallest..=largest {
      trial = Trial { outline: u16(outline), side: u8(side) }
      (across, down) = all.rulers(trial)
      if min(across.dot_pixels, down.dot_pixels) < min_dot_pixels { break }
      all.trials.push(trial)
    }
  }

  all
}

inline fn Trials.rulers(self, trial: Trial) -> (Ruler, Ruler) {
  Outline { across, down, inset } = @outlines[trial.outline]
  (Ruler(across, inset, trial.side, @width), Ruler(down, inset, trial.side, @height))
}

// Each trial has a strip for each row of its corners.
Trials is Strips {
  fn batch(self) -> Batch {
    Batch {
      strip_count: @trials.size * header.corners_side,
      pairs_per_strip: 2,
      columns: @columns,
      height: @height,
      splits_tall_strips: @trials.size <= max_split_trials,
    }
  }

  inline fn strip(self, number: Size) -> Strip {
    trial = @trials[number / header.corners_side]
    (across, down) = @rulers(trial)
    row = u8(header.line_in_label(number % header.corners_side, trial.side))
    last_column = trial.side - header_side
    Strip { across, down, row, first_column: 0, step: last_column, last_column }
  }
}

fn Trials.vote(self, corners: [Pattern]) -> List<Candidate> {
  var found = List<Candidate>()
  for i, trial in @trials {
    guesses = header.guesses(trial.side, corners.chunk(i, header.patch_count))
    if guesses.is_empty() { continue }
    (across, down) = @rulers(trial)
    found.push(Candidate { outline: trial.outline, side: trial.side, across, down, guesses })
  }

  found
}

// Returns the columns of pixels that any of the spans touches.
fn columns_under(spans: [Span], width: Extent) -> Range {
  var start = width - 1, last = 0
  for span in spans {
    start = min(start, span.start.to_int_clamped(0, width - 1))
    last = max(last, span.end.to_int_clamped(0, width - 1))
  }

  Range { start: min(start, last), end: last + 1 }
}

// Returns the grid, unless it finds `unknown_limit` unknown patches first.
pub fn Candidate.grid<P: Photo>(self, image: P, unknown_limit: Size) -> Grid? {
  // If the side is odd, the last two pairs of each row share a patch, which is counted twice.
  pairs = @side.ceil_div(2)
  limit = unknown_limit + @side % 2 * @side
  columns = columns_under([@across.span(@side)], image.width())
  patterns = try zones.read_patches(image, Rows { candidate: self, columns }, limit)
  grid.of(@side, (row, column) => {
    patterns[2 * pairs * row + if column == @side - 1 { 2 * pairs - 1 } else { column }]
  })
}

// All of a candidate's rows.
type Rows { candidate: read Candidate, columns: Range }

Rows is Strips {
  fn batch(self) -> Batch {
    side = @candidate.side
    Batch {
      strip_count: side,
      pairs_per_strip: u8(side.ceil_div(2)),
      columns: @columns,
      height: @candidate.down.extent,
    }
  }

  inline fn strip(self, number: Size) -> Strip { @candidate.strip(number, 0) }
}

inline fn Candidate.strip(self, row: Size, first_column: Size) -> Strip {
  Strip {
    across: @across,
    down: @down,
    row: u8(row),
    first_column: u8(first_column),
    step: 2,
    last_column: u8(@side - 2),
  }
}

// A patch of some candidate, as it's seen in the photo.
data Probe { candidate: u32, row: u8, column: u8 }

type Probes { candidates: [Candidate], probes: [Probe], columns: Range, height: Extent }

Probes is Strips {
  fn batch(self) -> Batch {
    Batch { strip_count: @probes.size, pairs_per_strip: 1, columns: @columns, height: @height }
  }

  inline fn strip(self, number: Size) -> Strip {
    probe = @probes[number]
    @candidates[probe.candidate].strip(probe.row, probe.column)
  }
}

// One guess of some candidate. The probes for its first block begin at `start`.
data FirstBlock { candidate: Size, guess: Guess, start: Size }

// Drops each guess whose first block can't be repaired, and any candidate that's left with none.
// That takes one pass for all of them, where reading their grids would take one each.
pub fn screen<P: Photo>(edit candidates: List<Candidate>, image: P) {
  (blocks, probes) = first_blocks(candidates)
  columns = columns_under(candidates.map(each => each.across.span(each.side)), image.width())
  strips = Probes { candidates, probes, columns, height: image.height() }
  pairs = zones.read_patches(image, strips, none) else panic("there was no limit")
  for block in blocks {
    if not block.can_be_repaired(probes, pairs) {
      candidates[block.candidate].guesses.retain(guess => guess != block.guess)
    }
  }

  candidates.retain(candidate => not candidate.guesses.is_empty())
}

fn first_blocks(candidates: [Candidate]) -> (List<FirstBlock>, List<Probe>) {
  var blocks = List<FirstBlock>(), probes = List<Probe>()
  for i, candidate in candidates {
    side = candidate.side
    for guess in candidate.guesses {
      start = probes.size
      for at in guess.layout.block(0) {
        (row, column) = grid.before_turning(at / side, at % side, side, guess.turns)
        probes.push(Probe { candidate: u32(i), row: u8(row), column: u8(column) })
      }

      blocks.push(FirstBlock { candidate: i, guess, start })
    }
  }

  (blocks, probes)
}

fn FirstBlock.can_be_repaired(self, probes: [Probe], pairs: [Pattern]) -> Bool {
  Guess { turns, layout, .. } = @guess
  places = layout.block(0)
  upright = List.filled_by(places.size, i => {
    is_second = probes[@start + i].column == layout.side - 1
    patch.turned(pairs[2 * (@start + i) + Int(is_second)], turns)
  })

  label.repaired_block(upright, places, layout) is not none
}

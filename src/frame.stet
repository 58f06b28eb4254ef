// Looks for a label's frame in a picture that has more or less margin than was printed.
//
// Each side of the frame is a dark line with paper on both sides, so it makes a valley in the
// average gray of the picture's columns or rows. It still does when much of it has been scraped
// off. But scratches, shadows and rows of dots make valleys too, so this only proposes frames to
// try.
//
// Dirt on the margin widens a valley and moves its middle, and cropping takes away its outer wall.
// So each frame is also measured by its inner edges, which don't depend on what's outside it.

// Two positions along one axis of a picture. Pixel n covers the positions from n to n + 1.
pub data Span { start: F64, end: F64 }

pub fn Span.shifted(self, distance: F64) -> Span {
  Span { start: @start + distance, end: @end + distance }
}

// Which part of its lines a frame is measured between. The middles are the more exact.
pub type Gauge = middles | inner_edges

pub data Frame { across: Span, down: Span, gauge: Gauge }

// A place on a line. Its depth is how much darker the line is than what's beside it there.
data Mark { position: F64, depth: F64 }

// A dark line right across the picture. Its middle is only as deep as its shallower edge.
data DarkLine { first_edge: Mark, middle: Mark, last_edge: Mark }

// Where a span starts if this is the frame's left or top side.
fn DarkLine.start(self, gauge: Gauge) -> Mark {
  if gauge is :middles { @middle } else { @last_edge }
}

// Where a span ends if this is the frame's right or bottom side.
fn DarkLine.end(self, gauge: Gauge) -> Mark {
  if gauge is :middles { @middle } else { @first_edge }
}

// The lines that may be sides of the frame.
pub type DarkLines { vertical: List<DarkLine>, horizontal: List<DarkLine> }
  where vertical.size <= max_lines and horizontal.size <= max_lines

// How many lines are tried on each axis. The frame is usually among the deepest, unless there are
// dark scratches, and among the outermost, unless the background is cluttered.
const deepest_lines = 4
const outermost_lines = 2
const max_lines = deepest_lines + 2 * outermost_lines
const max_pairs = max_lines * max_lines

// A dip that's less than this share of the whole range of grays is taken for noise.
const min_depth_share = 1.0 / 16.0

// How many times as long one side of a frame may be as the other.
const max_stretch = 1.25

// How many pairs of lines on each axis are tried as part of a frame that has lost a side. It's as
// many as the deepest lines make, since a dirty edge or a scratch may be deeper than the frame.
const pairs_to_complete = deepest_lines * (deepest_lines - 1) / 2

const max_whole_frames = max_pairs * max_pairs
const max_open_frames = 2 * pairs_to_complete * 2 * max_lines

// Takes the average gray of each of the picture's columns, and of each row.
pub fn find_lines(column_grays: [F64], row_grays: [F64]) -> DarkLines {
  DarkLines { vertical: likely_lines(column_grays), horizontal: likely_lines(row_grays) }
}

// Returns the frames to try, with the likeliest first.
pub fn DarkLines.frames(self) -> List<Frame> {
  claim result.size <= 2 * (max_whole_frames + max_open_frames)

  @whole_frames(:middles)
    + @open_frames(:middles)
    + @whole_frames(:inner_edges)
    + @open_frames(:inner_edges)
}

// Returns the squares that four of the lines make, with the darkest first.
fn DarkLines.whole_frames(self, gauge: Gauge) -> List<Frame> {
  claim result.size <= max_whole_frames

  vertical_pairs = pairs(@vertical, gauge)
  var frames = List<(Frame, F64)>()
  for row, (down, down_depth) in pairs(@horizontal, gauge) {
    invariant frames.size <= row * max_pairs

    for (across, across_depth) in vertical_pairs {
      if 1.0 / max_stretch <= across.length() / down.length() <= max_stretch {
        frames.push((Frame { across, down, gauge }, across_depth + down_depth))
      }
    }
  }

  frames.sort_by(((_, depth)) => -depth)
  frames.map(((frame, _)) => frame)
}

// Returns the squares that three of the lines imply, for a frame whose fourth side has worn away.
fn DarkLines.open_frames(self, gauge: Gauge) -> List<Frame> {
  claim result.size <= max_open_frames

  var frames = List<Frame>()
  for done, (across, _) in pairs(@vertical, gauge).first_items(pairs_to_complete) {
    invariant frames.size <= done * 2 * max_lines

    for down in spans_from(@horizontal, across.length(), gauge) {
      frames.push(Frame { across, down, gauge })
    }
  }

  for done, (down, _) in pairs(@horizontal, gauge).first_items(pairs_to_complete) {
    invariant frames.size <= (pairs_to_complete + done) * 2 * max_lines

    for across in spans_from(@vertical, down.length(), gauge) {
      frames.push(Frame { across, down, gauge })
    }
  }

  frames
}

pub fn Span.length(self) -> F64 { @end - @start }

// Returns each span of this length that starts or ends at one of the lines.
fn spans_from(lines: [DarkLine], length: F64, gauge: Gauge) -> List<Span> {
  claim result.size == 2 * lines.size

  lines.flat_map(line => [
    Span { start: line.start(gauge).position, end: line.start(gauge).position + length },
    Span { start: line.end(gauge).position - length, end: line.end(gauge).position },
  ])
}

// Returns each pair of the lines and its total depth, with the deepest first.
fn pairs(lines: [DarkLine], gauge: Gauge) -> List<(Span, F64)> {
  require lines.size <= max_lines

  claim result.size <= max_pairs

  var found = List<(Span, F64)>()
  for done, first in lines {
    invariant found.size <= done * max_lines

    for second in lines.filter(line => line.middle.position > first.middle.position) {
      (start, end) = (first.start(gauge), second.end(gauge))
      found.push((Span { start: start.position, end: end.position }, start.depth + end.depth))
    }
  }

  found.sort_by(((_, depth)) => -depth)
  found
}

// A long picture can have millions of lines, so no others are kept.
fn likely_lines(grays: [F64]) -> List<DarkLine> {
  claim result.size <= max_lines

  var likely = List<DarkLine>(), outermost = List<DarkLine>()
  each_dark_line(grays, line => {
    place = likely.count(kept => kept.middle.depth >= line.middle.depth)
    likely.insert(place, line)
    likely.truncate(deepest_lines)
    if outermost.size == 2 * outermost_lines { _ = outermost.remove(outermost_lines) }
    outermost.push(line)
  })

  for line in outermost { likely.push_unique(line) }
  likely
}

// Visits the valleys, in order. Each one's middle is halfway between its walls, at half its depth,
// which blur and spreading ink don't move.
inline fn each_dark_line(grays: [F64], visit: fn(DarkLine)) {
  // Paper is added at both ends, for a picture that's cropped right up to the frame.
  lightest = grays.max_by(gray => gray) else return
  darkest = grays.min_by(gray => gray) else return
  var padded = List.filled(grays.size + 2, lightest)
  padded[1..grays.size + 1].copy_from(grays)

  var peak: Size = 0
  while valley_after(padded, peak, (lightest - darkest) * min_depth_share) is some(valley) {
    Valley { before, bottom, after } = valley
    Span { start, end } = valley.span(padded)

    // A valley that runs off the picture is more often a dark background than the frame. Its far
    // wall is only the added paper, so it gets no credit for its depth.
    runs_off = start < 1.0 or end > F64(grays.size)

    visit(DarkLine {
      first_edge: edge(padded, bottom, before),
      middle: mark_at((start + end) / 2.0, if runs_off { 0.0 } else { valley.depth(padded) }),
      last_edge: edge(padded, bottom, after),
    })

    peak = after
  }
}

// An edge is halfway up one wall of a valley, however high the other is.
fn edge(padded: [F64], bottom: Size, peak: Size) -> Mark {
  require bottom < padded.size, peak < padded.size, peak != bottom

  depth = padded[peak] - padded[bottom]
  mark_at(crossing(padded, bottom, peak, padded[bottom] + depth / 2.0), depth)
}

// Index 1 of the padded grays is the first pixel, whose middle is at 0.5.
fn mark_at(index: F64, depth: F64) -> Mark { Mark { position: index - 0.5, depth } }

// The indexes of a valley's bottom, and of the peaks on each side of it.
pub data Valley { before: Size, bottom: Size, after: Size } where before < bottom < after

// It's only as deep as its lower wall.
pub fn Valley.depth(self, grays: [F64]) -> F64 {
  require @after < grays.size

  min(grays[@before], grays[@after]) - grays[@bottom]
}

// The fractional indexes of its walls, at half its depth.
pub fn Valley.span(self, grays: [F64]) -> Span {
  require @after < grays.size

  level = grays[@bottom] + @depth(grays) / 2.0
  Span {
    start: crossing(grays, @bottom, @before, level),
    end: crossing(grays, @bottom, @after, level),
  }
}

// Returns the valley that follows a peak, and ignores any rise or fall that's no more than `noise`.
pub fn valley_after(grays: [F64], peak: Size, noise: F64) -> Valley? {
  claim if result is some(found) { found.before == peak and found.after < grays.size }

  var bottom = peak + 1, at = peak + 2
  while at < grays.size and grays[at] - grays[bottom] <= noise {
    if grays[at] < grays[bottom] { bottom = at }
    at += 1
  }

  if at >= grays.size { return none }
  var after = at
  while at < grays.size and grays[after] - grays[at] <= noise {
    if grays[at] > grays[after] { after = at }
    at += 1
  }

  Valley { before: peak, bottom, after }
}

// Walks up a valley's wall from its bottom toward a peak, and returns the fractional index where it
// passes `level`.
fn crossing(grays: [F64], bottom: Size, peak: Size, level: F64) -> F64 {
  require bottom < grays.size, peak < grays.size, peak != bottom

  step = (peak - bottom).sign()
  var at: Int = bottom
  while at + step != peak and grays[at + step] < level { at += step }

  F64(at) + F64(step) * (level - grays[at]) / (grays[at + step] - grays[at])
}

// Looks for a label's frame in a picture that has more or less margin than was printed.
//
// Each side of the frame is a dark line with paper on both sides, so it makes a valley in the
// average gray of the picture's columns or rows. It still does when much of it has been scraped
// off. But scratches, shadows and rows of dots make valleys too, so this only proposes frames to
// try.
import ./picture { Picture }

// Two positions along one axis of a picture. Pixel n covers the positions from n to n + 1.
pub data Span { start: F64, end: F64 }

// The spans are between the middles of the frame's lines.
pub data Frame { across: Span, down: Span }

// A dark line right across the picture. Its depth is how much darker it is than both its sides.
data Line { position: F64, depth: F64 }

// How many lines are tried on each axis. The frame is usually among the deepest, unless there are
// dark scratches, and among the outermost, unless the background is cluttered.
const deepest_lines = 4
const outermost_lines = 2

// A dip that's less than this share of the whole range of grays is taken for noise.
const min_depth_share = 1.0 / 16.0

// How many times as long one side of a frame may be as the other.
const max_stretch = 1.25

// Returns the likeliest frames first.
pub fn candidates(image: Picture) -> List<Frame> {
  (column_grays, row_grays) = average_grays(image)
  horizontal_spans = spans(column_grays)
  var frames = List<(Frame, F64)>()
  for (down, down_depth) in spans(row_grays) {
    for (across, across_depth) in horizontal_spans {
      stretch = (across.end - across.start) / (down.end - down.start)
      if 1.0 / max_stretch <= stretch <= max_stretch {
        frames.push((Frame { across, down }, across_depth + down_depth))
      }
    }
  }

  frames.sort_by(((_, depth)) => -depth)
  frames.map(((frame, _)) => frame)
}

// Returns the average of each column, and of each row.
simd fn average_grays(image: Picture) -> (List<F64>, List<F64>) {
  var column_totals = List.filled(image.width, 0), row_grays = List<F64>()
  for row in image.pixels.chunks(image.width) {
    var row_total = 0
    for x, gray in row {
      column_totals[x] += gray
      row_total += gray
    }

    row_grays.push(F64(row_total) / F64(image.width))
  }

  (column_totals.map(total => F64(total) / F64(image.height)), row_grays)
}

// Returns each pair of likely lines, with their total depth.
fn spans(grays: [F64]) -> List<(Span, F64)> {
  lines = dark_lines(grays)
  var likely = lines.sorted_by(line => -line.depth)
  likely.truncate(deepest_lines)
  for line in lines.first_items(outermost_lines) { likely.push_unique(line) }
  for line in lines.last_items(outermost_lines) { likely.push_unique(line) }

  var pairs = List<(Span, F64)>()
  for first in likely {
    for second in likely.filter(line => line.position > first.position) {
      pairs.push((Span { start: first.position, end: second.position }, first.depth + second.depth))
    }
  }

  pairs
}

// Returns the valleys, in order. Each is placed halfway between its walls, at half its depth, which
// blur and spreading ink don't move.
fn dark_lines(grays: [F64]) -> List<Line> {
  // Paper is added at both ends, for a picture that's cropped right up to the frame.
  lightest = grays.max_by(gray => gray) else return []
  darkest = grays.min_by(gray => gray) else return []
  padded: List<F64> = [lightest] + grays + [lightest]

  turns = turning_points(padded, (lightest - darkest) * min_depth_share)
  var lines = List<Line>()
  for i in 1..turns.size - 1 by 2 {
    bottom = turns[i]
    depth = min(padded[turns[i - 1]], padded[turns[i + 1]]) - padded[bottom]
    level = padded[bottom] + depth / 2.0
    middle = (crossing(padded, bottom, -1, level) + crossing(padded, bottom, 1, level)) / 2.0

    // Index 1 of `padded` is the first pixel, whose middle is at 0.5.
    lines.push(Line { position: middle - 0.5, depth })
  }

  lines
}

// Returns the indexes of the peaks and the valleys in turn, and ignores any rise or fall that's no
// more than `noise`. The first gray has to be a peak.
fn turning_points(grays: [F64], noise: F64) -> List<Size> {
  var turns: List<Size> = [0], extreme: Size = 0, direction = -1.0
  for i, gray in grays {
    progress = (gray - grays[extreme]) * direction
    if progress > 0.0 {
      extreme = i
    } else if progress < -noise {
      turns.push(extreme)
      extreme = i
      direction = -direction
    }
  }

  turns.push(extreme)
  turns
}

// Walks up a valley's wall from its bottom, and returns the fractional index where it passes
// `level`.
fn crossing(grays: [F64], bottom: Size, step: Int, level: F64) -> F64 {
  var at: Int = bottom
  while grays[at + step] < level { at += step }
  F64(at) + F64(step) * (level - grays[at]) / (grays[at + step] - grays[at])
}

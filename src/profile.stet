// What the average grays of a photo's columns, or of its rows, say about where labels may be.
import ./frame { Span, Valley }
import ./window { Range }

// The noise is judged from the steps between neighbors, at up to about this many places.
const noise_samples = 500

// Most steps may be a label's own, so only the smallest quarter are trusted to be noise. Over
// thousands of lines, its deepest valleys are about this many times as large as those.
const noise_to_step = 16.0

// In a small photo nearly every step may be a label's, and a false alarm is cheap. So a valley
// that's deeper than this isn't taken for noise, with more leeway the more lines there are.
fn max_noise(line_count: Size) -> F64 { max(4.0, F64(line_count) / 250.0) }

fn noise_in(grays: [F64]) -> F64 {
  var steps = List<F64>()
  for at in 1..grays.size by 1 + grays.size / noise_samples {
    steps.push((grays[at] - grays[at - 1]).abs())
  }

  steps.sort_by(step => step)
  min(noise_to_step * (steps.get(steps.size / 4) else return 0.0), max_noise(grays.size))
}

// Returns the next valley that's more than noise. The first gray may not be a real peak.
fn line_after(grays: [F64], peak: Size, noise: F64) -> Valley? {
  claim if result is some(found) { found.after < grays.size }

  valley = try frame.valley_after(grays, peak, noise)
  if valley.depth(grays) > noise { valley } else { frame.valley_after(grays, valley.after, noise) }
}

// Whether this range has a dark line that's more than noise, and narrower than a shadow.
pub fn has_line(all: [F64], range: Range) -> Bool {
  if range.end > all.size { return false }
  (grays, noise) = (all[range.start..range.end], noise_in(all))
  var peak: Size = 0
  while line_after(grays, peak, noise) is some(line) {
    if line.span(grays).length() <= F64(grays.size) / 4.0 { return true }
    peak = line.after
  }

  false
}

// A lane is a stretch with no dots, such as the margins or the tank between two labels. Whatever is
// before it lies before `span.end`, and whatever is after it lies after `span.start`.
pub data Lane { span: Span, prominence: F64 }

// How far it is from the first dark line to the last, and the lane among them that stands out most.
pub data Profile { length: F64, lane: Lane? }

// Any label makes at least this many lines, so a lane needs as many on each side.
const min_lines = 3.0

// Each side keeps this many of its nearest line's widths of a light lane. That's room for its own
// margin, and leaves out most of a larger neighbor's.
const kept_widths = 3.0

// Returns the profile across and the one down, unless either way has no lines.
pub fn both_ways(column_grays: [F64], row_grays: [F64]) -> (Profile, Profile)? {
  (try of(column_grays), try of(row_grays))
}

// A lane is the top of a peak or the bottom of a valley. It stands out by its width times its
// height, and its prominence is how many times the average that is.
fn of(grays: [F64]) -> Profile? {
  noise = noise_in(grays)
  first = try line_after(grays, 0, noise)
  var last = first, count = 1.0
  while line_after(grays, last.after, noise) is some(line) { (last, count) = (line, count + 1.0) }

  var previous = first, passed = 1.0, total = 0.0, best: Lane? = none
  while line_after(grays, previous.after, noise) is some(line) {
    (behind, dark) = (previous.span(grays), line.span(grays))
    height = grays[line.before] - (grays[previous.bottom] + grays[line.bottom]) / 2.0
    light = Span {
      start: max(behind.end, dark.start - kept_widths * dark.length()),
      end: min(dark.start, behind.end + kept_widths * behind.length()),
    }

    for (span, size, ahead) in [
      (light, (dark.start - behind.end) * height, count - passed),
      (dark, dark.length() * line.depth(grays), count - passed - 1.0),
    ] {
      total += size
      if min(passed, ahead) >= min_lines and size > (best?.prominence else 0.0) {
        // The middle of pixel n is at n + 0.5.
        best = Lane {
          span: Span { start: span.start + 0.5, end: span.end + 0.5 },
          prominence: size,
        }
      }
    }

    (previous, passed) = (line, passed + 1.0)
  }

  if edit best is some(lane) { lane.prominence /= total / (2.0 * (count - 1.0)) }
  Profile { length: last.span(grays).end - first.span(grays).start, lane: best }
}

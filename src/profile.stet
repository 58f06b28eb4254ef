// What the average grays of a photo's columns, or of its rows, say about where labels may be.
import ./frame
import ./window { Range }

// The noise is judged from the steps between neighbors, at up to about this many places.
const noise_samples = 500

// Most steps may be a label's own, so only the smallest quarter are trusted to be noise. Over
// thousands of lines, its deepest valleys are about this many times as large as those.
const noise_to_step = 16.0

// A valley that's deeper than this is never taken for noise.
const max_noise = 4.0

fn noise_in(grays: [F64]) -> F64 {
  var steps = List<F64>()
  for at in 1..grays.size by 1 + grays.size / noise_samples {
    steps.push((grays[at] - grays[at - 1]).abs())
  }

  steps.sort_by(step => step)
  min(noise_to_step * (steps.get(steps.size / 4) else return 0.0), max_noise)
}

// Whether this range has a dark line that's more than noise, and narrower than a shadow.
pub fn has_line(all: [F64], range: Range) -> Bool {
  require range.end <= all.size

  (grays, noise) = (all[range.start..range.end], noise_in(all))
  var peak: Size = 0
  while frame.valley_after(grays, peak, noise) is some(valley) {
    if valley.depth(grays) > noise and valley.span(grays).length() <= F64(grays.size) / 4.0 {
      return true
    }

    peak = valley.after
  }

  false
}

import random
import ./basement { painted }

test "each job runs once, and sees its own rows" (seed: u32) {
  var rng = random.new(seed)
  (width, height) = if rng.chance(0.1) {
    (3000, 30)
  } else {
    (1 + rng.below(30), 1 + rng.below(200))
  }

  image = painted(width, height, (x, y) => (7 * x + y) % 256)
  for _ in 0..3 {
    left = rng.below(width)
    columns = Range { start: left, end: left + 1 + rng.below(width - left) }
    jobs = List.filled_by(rng.below(20), _ => {
      (top, step) = (rng.below(height), rng.below(9))
      [u32(top), u32(min(top + step, height - 1)), u32(min(top + 2 * step, height - 1))]
    })

    var runs = List.filled(jobs.size, 0)
    var plan = Plan(height, jobs.size)
    for job, needed in jobs { plan.add(job, needed) }
    var window = Window(plan, width, columns)
    while window.next_band() is some(band) {
      while window.slide(band, image.pixels[band.start * width + left..]) is some(job) {
        runs[job] += 1
        for y in jobs[job] {
          row = image.pixels.chunk(y, width)[columns.start..columns.end]
          expect window.pixels[window.row_start(y)..].starts_with(row)
        }
      }
    }

    expect runs.all(count => count == 1)
  }
}

test "a row above the band is left for later" {
  var plan = Plan(3, 1)
  plan.add(0, [u32(0), 2])
  var window = Window(plan, 1, Range { start: 0, end: 1 })
  expect window.slide(Range { start: 1, end: 3 }, [11, 12]) is none
  expect window.next_band() == Range { start: 0, end: 3 }
  expect window.slide(Range { start: 0, end: 3 }, [10, 11, 12]) == 0
  expect window.pixels[window.row_start(0)] == 10 and window.pixels[window.row_start(2)] == 12
}

// Shares a batch of strips among the cores. Each takes those that start in one zone of the photo's
// rows, so that few rows are fetched twice.
import cores
import ./averages { Totals }
import ./patch { Pattern }
import ./photo { Photo }
import ./sampler { Batch, Strip, Strips }
import ./window { Range }

// Waking the other cores takes about as long as reading this many strips.
const min_shared_strips = 16

// Some of a photo's rows, and the numbers of the strips that start in them.
type Zone<P: Photo, S: Strips> { image: read P, all: read S, rows: Range, numbers: List<u32> }

Zone<P: Photo, S: Strips> is Strips {
  fn batch(self) -> Batch { Batch { ..@all.batch(), strip_count: @numbers.size } }
  inline fn strip(self, number: Size) -> Strip { @all.strip(@numbers[number]) }
}

// Like `sampler.read_patches`.
pub fn read_patches<P: Photo, S: Strips>(
  image: P,
  strips: S,
  unknown_limit: Size?,
) -> List<Pattern>? {
  batch = strips.batch()
  if image.core_count() == 1 or batch.strip_count < min_shared_strips {
    return sampler.read_patches(image, strips, unknown_limit)
  }

  zones = divide(image, strips, is_survey: false)
  parts = cores.map(zones, zone => sampler.read_patches(zone.image, zone, unknown_limit))
  var patterns = List.filled(batch.strip_count * batch.strip_size(), patch.unknown)
  for i, part in parts { zones[i].place(try part, batch, edit patterns) }
  patterns
}

// Like `sampler.survey`, for the whole photo.
pub fn survey<P: Photo, S: Strips>(image: P, strips: S) -> (List<Pattern>, Totals) {
  if image.core_count() == 1 {
    return sampler.survey(image, Range { start: 0, end: image.height() }, strips)
  }

  batch = strips.batch()
  zones = divide(image, strips, is_survey: true)
  parts = cores.map(zones, zone => sampler.survey(zone.image, zone.rows, zone))
  var patterns = List.filled(batch.strip_count * batch.strip_size(), patch.unknown)
  var totals = Totals(image.width())
  for i, (part, part_totals) in take parts {
    zones[i].place(part, batch, edit patterns)
    totals.append(part_totals)
  }

  (patterns, totals)
}

// Returns a zone for each core, with about as much work in each.
simd fn divide<P: Photo, S: Strips>(image: P, strips: S, is_survey: Bool) -> List<Zone<P, S>> {
  // Adding up a row costs about as much as sampling it.
  var costs = List.filled(image.height(), u8(Int(is_survey))), tops = List<u32>()
  for number in 0..strips.batch().strip_count {
    rows = strips.strip(number).rows()
    for y in rows { costs[y] = 1 + u8(Int(is_survey)) }
    tops.push(rows[0])
  }

  var zones = List<Zone<P, S>>()
  for rows in even_ranges(costs, image.core_count()) {
    zones.push(Zone { image, all: strips, rows, numbers: numbers_in(rows, tops) })
  }

  zones
}

// Returns the numbers of the strips whose top row is one of these.
fn numbers_in(rows: Range, tops: [u32]) -> List<u32> {
  var numbers = List<u32>()
  for number, top in tops {
    if rows.start <= top < rows.end { numbers.push(u32(number)) }
  }

  numbers
}

// Cuts the list into ranges with about the same total.
fn even_ranges(costs: [u8], count: Size) -> List<Range> {
  total = costs.sum(cost => Int(cost))
  var ranges = List<Range>(), end: Size = 0, done = 0
  for part in 1..count {
    start = end
    while done < total * part / count {
      done += costs[end]
      end += 1
    }

    ranges.push(Range { start, end })
  }

  ranges.push(Range { start: end, end: costs.size })
  ranges
}

// Puts the zone's patches among those of the whole batch.
fn Zone.place(self, part: [Pattern], batch: Batch, edit patterns: [Pattern]) {
  for i, number in @numbers {
    patterns.chunk(number, batch.strip_size()).copy_from(part.chunk(i, batch.strip_size()))
  }
}

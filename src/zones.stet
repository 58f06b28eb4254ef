// Shares a batch of strips among the cores. Each takes those that start in one zone of the photo's
// rows, so that few rows are fetched twice.
import cores
import ./averages { Totals }
import ./patch { Pattern }
import ./photo { CoreCount, Photo }
import ./sampler { Batch, Strip, Strips }
import ./window { Range }

// Waking the other cores takes about as long as reading this many strips.
const min_shared_strips = 16

// Some of a photo's rows, and the numbers of the strips that start in them.
type Zone<P: Photo, S: Strips> { image: read P, all: read S, rows: Range, numbers: List<u32> }
  claim @all.batch().fits(@image) and @rows.end <= @image.height()
  claim @numbers.size <= @all.batch().strip_count
  claim every number in @numbers { number < @all.batch().strip_count }

Zone<P: Photo, S: Strips> is Strips {
  fn batch(self) -> Batch { Batch { ..@all.batch(), strip_count: @numbers.size } }
  inline fn strip(self, number: Size) -> Strip { @all.strip(@numbers[number]) }
}

// Like `sampler.read_patches`.
pub fn read_patches<P: Photo, S: Strips>(
  image: P,
  strips: S,
  unknown_limit: Size?,
) -> List<Pattern>? {
  proved require strips.batch().fits(image)

  claim if succeeds { sampler.is_answer(result, strips.batch(), unknown_limit) }

  batch = strips.batch()
  if image.core_count() == 1 or batch.strip_count < min_shared_strips {
    return sampler.read_patches(image, strips, unknown_limit)
  }

  zones = divide(image, strips, is_survey: false)
  parts = read_each(zones, unknown_limit)
  var patterns = List.filled(batch.strip_count * batch.strip_size(), patch.unknown)
  for i, part in parts { zones[i].place(try part, batch, edit patterns) }
  patterns
}

fn read_each<P: Photo, S: Strips>(
  zones: [Zone<P, S>],
  unknown_limit: Size?,
) -> List<List<Pattern>?> {
  claim if succeeds {
    result.size == zones.size and every i in 0..zones.size {
      sampler.is_answer(result[i], zones[i].batch(), unknown_limit)
    }
  }

  cores.map(zones, zone => sampler.read_patches(zone.image, zone, unknown_limit))
}

// Like `sampler.survey`, for the whole photo.
pub fn survey<P: Photo, S: Strips>(image: P, strips: S) -> (List<Pattern>, Totals) {
  proved require strips.batch().fits(image)

  claim if succeeds { result.0.size == strips.batch().patch_count() }

  if image.core_count() == 1 {
    return sampler.survey(image, Range { start: 0, end: image.height() }, strips)
  }

  batch = strips.batch()
  zones = divide(image, strips, is_survey: true)
  parts = survey_each(zones)
  var patterns = List.filled(batch.strip_count * batch.strip_size(), patch.unknown)
  var totals = Totals(image.width())
  for i, (part, part_totals) in take parts {
    zones[i].place(part, batch, edit patterns)
    totals.append(part_totals)
  }

  (patterns, totals)
}

fn survey_each<P: Photo, S: Strips>(zones: [Zone<P, S>]) -> List<(List<Pattern>, Totals)> {
  claim if succeeds {
    result.size == zones.size and every i in 0..zones.size {
      result[i].0.size == zones[i].batch().patch_count()
        and result[i].1.width == zones[i].image.width()
    }
  }

  cores.map(zones, zone => sampler.survey(zone.image, zone.rows, zone))
}

// Returns a zone for each core, with about as much work in each.
simd fn divide<P: Photo, S: Strips>(image: P, strips: S, is_survey: Bool) -> List<Zone<P, S>> {
  proved require strips.batch().fits(image)

  claim every zone in result {
    zone.all.batch() == strips.batch() and zone.image.width() == image.width()
  }

  // Adding up a row costs about as much as sampling it.
  var costs = List.filled(image.height(), u8(Int(is_survey))), tops = List<u32>()
  for number in 0..strips.batch().strip_count {
    rows = strips.strip(number).rows()
    for y in rows { costs[y] = 1 + u8(Int(is_survey)) }
    tops.push(rows[0])
  }

  var zones = List<Zone<P, S>>()
  for rows in even_ranges(costs, image.core_count()) {
    zones.push(Zone { image, all: strips, rows, numbers: numbers_in(rows, tops) })
  }

  zones
}

// Returns the numbers of the strips whose top row is one of these.
fn numbers_in(rows: Range, tops: [u32]) -> List<u32> {
  require tops.size <= 1 << 32

  claim result.size <= tops.size and every number in result { number < tops.size }

  var numbers = List<u32>()
  for number, top in tops {
    if rows.start <= top < rows.end { numbers.push(u32(number)) }
  }

  numbers
}

// Cuts the list into ranges with about the same total.
fn even_ranges(costs: [u8], count: CoreCount) -> List<Range> {
  require costs.size < 1 << 31

  claim every range in result { range.end <= costs.size }
  claim never panics

  total = costs.sum(cost => Int(cost))
  var ranges = List<Range>(), end: Size = 0, done = 0
  for part in 1..count {
    invariant end <= costs.size, done == costs[..end].sum(cost => Int(cost))

    start = end
    while done < total * part / count {
      invariant start <= end <= costs.size, done == costs[..end].sum(cost => Int(cost))

      done += costs[end]
      end += 1
    }

    ranges.push(Range { start, end })
  }

  ranges.push(Range { start: end, end: costs.size })
  ranges
}

// Puts the zone's patches among those of the whole batch.
fn Zone.place(self, part: [Pattern], batch: Batch, edit patterns: [Pattern]) {
  proved require batch == @all.batch()
  proved require part.size == @batch().patch_count(), patterns.size == batch.patch_count()

  for i, number in @numbers {
    patterns.chunk(number, batch.strip_size()).copy_from(part.chunk(i, batch.strip_size()))
  }
}

// Shares a batch of strips among the cores. Each takes those that start in one zone of the photo's
// rows, so that few rows are fetched twice.
import cores
import ./averages { Totals }
import ./patch { Pattern }
import ./photo { Photo }
import ./sampler { Batch, Strip }
import ./window { Range }

// Waking the other cores takes about as long as reading this many strips.
const min_shared_strips = 16

// Some of the photo's rows, and the numbers of the strips that start in them.
data Zone { rows: Range, strips: List<u32> }

// Like `sampler.read_patches`.
pub fn read_patches<P: Photo>(
  image: P,
  batch: Batch,
  unknown_limit: Size?,
  strip_at: concurrent fn(Size) -> Strip,
) -> List<Pattern>? {
  if image.core_count() == 1 or batch.strip_count < min_shared_strips {
    return sampler.read_patches(image, batch, unknown_limit, strip_at)
  }

  zones = divide(image, batch, is_survey: false, strip_at: strip_at)
  parts = cores.map(zones, zone => {
    sampler.read_patches(image, zone.share_of(batch), unknown_limit, i => strip_at(zone.strips[i]))
  })

  var patterns = List.filled(batch.strip_count * batch.strip_size(), patch.unknown)
  for i, part in parts { zones[i].place(try part, batch, edit patterns) }
  patterns
}

// Like `sampler.survey`, for the whole photo.
pub fn survey<P: Photo>(
  image: P,
  batch: Batch,
  strip_at: concurrent fn(Size) -> Strip,
) -> (List<Pattern>, Totals) {
  if image.core_count() == 1 {
    return sampler.survey(image, Range { start: 0, end: image.height() }, batch, strip_at)
  }

  zones = divide(image, batch, is_survey: true, strip_at: strip_at)
  parts = cores.map(zones, zone => {
    sampler.survey(image, zone.rows, zone.share_of(batch), i => strip_at(zone.strips[i]))
  })

  var patterns = List.filled(batch.strip_count * batch.strip_size(), patch.unknown)
  var totals = Totals(image.width())
  for i, (part, part_totals) in take parts {
    zones[i].place(part, batch, edit patterns)
    totals.append(part_totals)
  }

  (patterns, totals)
}

// Returns a zone for each core, with about as much work in each.
simd fn divide<P: Photo>(
  image: P,
  batch: Batch,
  is_survey: Bool,
  strip_at: fn(Size) -> Strip,
) -> List<Zone> {
  // Adding up a row costs about as much as sampling it.
  var costs = List.filled(image.height(), u8(Int(is_survey))), tops = List<u32>()
  for number in 0..batch.strip_count {
    rows = strip_at(number).rows()
    for y in rows { costs[y] = 1 + u8(Int(is_survey)) }
    tops.push(rows[0])
  }

  var zones = even_ranges(costs, image.core_count()).map(rows => Zone { rows, strips: [] })
  for number, top in tops {
    zones[zones.count(zone => zone.rows.end <= top)].strips.push(u32(number))
  }

  zones
}

// Cuts the list into ranges with about the same total.
fn even_ranges(costs: [u8], count: Size) -> List<Range> {
  total = costs.sum(cost => Int(cost))
  var ranges = List<Range>(), end: Size = 0, done = 0
  for part in 1..count {
    start = end
    while done < total * part / count {
      done += costs[end]
      end += 1
    }

    ranges.push(Range { start, end })
  }

  ranges.push(Range { start: end, end: costs.size })
  ranges
}

fn Zone.share_of(self, batch: Batch) -> Batch { Batch { ..batch, strip_count: @strips.size } }

// Puts the zone's patches among those of the whole batch.
fn Zone.place(self, part: [Pattern], batch: Batch, edit patterns: [Pattern]) {
  for i, number in @strips {
    patterns.chunk(number, batch.strip_size()).copy_from(part.chunk(i, batch.strip_size()))
  }
}

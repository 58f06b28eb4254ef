import random
import ./basement { painted }
import ./plain_scan
import ./samples { SharedPicture }
import ./zones

fn any_ruler(extent: Int, edit rng: random.Rng) -> Ruler {
  dot_pixels = 0.9 + rng.float() * if rng.chance(0.5) { 3.0 } else { 35.0 }
  Ruler { first_dot: F64(extent) * (rng.float() - 0.2), dot_pixels, extent }
}

fn plain_samples(axis: Ruler, line: Size) -> plain_scan.Samples {
  Ruler { first_dot, dot_pixels, extent } = axis
  plain_scan.Ruler { first_dot, dot_pixels, extent }.samples(line)
}

data Listed { batch: Batch, strips: [Strip] }

Listed is Strips {
  fn batch(self) -> Batch { @batch }
  fn strip(self, number: Size) -> Strip { @strips[number] }
}

test "each patch is the plain version's, at any scale and even off the edge" (seed: u32) {
  var rng = random.new(seed)
  (width, height, grain) = (1 + rng.below(200), 1 + rng.below(1 << rng.below(8)), 1 + rng.below(20))
  levels =
    List.filled_by(97, _ => if rng.chance(0.1) { rng.below(256) } else { 230 * rng.below(2) })
  image =
    painted(width, height, (x, y) => levels[(x / grain + y / grain * 31) % 97] + rng.below(26))
  strips = List.filled_by(rng.below(30), _ => Strip {
    across: any_ruler(width, edit rng),
    down: any_ruler(height, edit rng),
    row: u8(rng.below(3)),
    first_column: u8(rng.below(3)),
    step: u8(rng.below(4)),
    last_column: u8(rng.below(8)),
  })

  columns = Range { start: 0, end: width }
  batch = Batch {
    strip_count: strips.size,
    pairs_per_strip: u8(1 + rng.below(4)),
    columns,
    height,
    splits_tall_strips: rng.chance(0.5),
  }

  expected = strips.flat_map(strip => List.filled_by(2 * batch.pairs_per_strip, i => {
    column = min(strip.first_column + i / 2 * strip.step, strip.last_column) + i % 2
    rows = plain_samples(strip.down, strip.row)
    plain_scan.read_patch(image, rows, plain_samples(strip.across, column))
  }))

  listed = Listed { batch, strips }
  (surveyed, totals) = survey(image, Range { start: 0, end: height }, listed)
  expect surveyed == expected
  expect totals.averages() == plain_scan.average_grays(image)
  expect read_patches(image, listed, none) == expected

  // It's the same if several cores share the work, even with fewer rows than cores.
  shared_image = SharedPicture { image, cores: 1 + rng.below(4) }
  (in_zones, zone_totals) = zones.survey(shared_image, listed)
  expect in_zones == expected and zone_totals.averages() == plain_scan.average_grays(image)
  expect zones.read_patches(shared_image, listed, none) == expected

  // It only gives up if there are that many unknown patches.
  limit = rng.below(expected.size + 1)
  patterns = read_patches(image, listed, limit)
  unknown_count = expected.count(pattern => patch.to_byte(pattern) is none)
  expect patterns == expected or (patterns is none and unknown_count >= limit)
}

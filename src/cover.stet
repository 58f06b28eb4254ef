// The part of a photo that a label accounts for, once it has been read. That's all of it but its
// scars: the clumps of spoiled patches, where another label may be stuck on top.
import ./averages { Totals }
import ./crop { Region }
import ./drawing
import ./find { Find }
import ./grid { GridSide }
import ./patch
import ./photo { Photo }
import ./pose { Pose }
import ./projection { Point, Projection }
import ./view

pub type Cover {
  pub readonly pose: Pose,
  corners: [Point; 4],
  to_dots: Projection,
  scars: List<Bool> = [],  // for each patch, row by row, or empty if it has no scar
}

// A label with no scars.
pub fn Cover.new(place: Pose) -> Cover {
  Cover { pose: place, corners: place.corners(), to_dots: place.to_photo.inverse() }
}

// A scar is made of squares of spoiled patches, up to this many on a side. Wear that's scattered
// seldom makes one, and a label that only just overlaps this one can do without the hidden part.
const max_clump = 3

type Clump = Int where 1 <= it <= max_clump

// In pixels. It's the smallest label, at two to a dot.
const min_label_width = 52.0

// Its scars are wherever a label that's this many pixels wide could be. If there's no such place,
// they're its largest clumps that could be a label at all.
pub fn of(found: Find, likely_width: F64) -> Cover {
  made = Cover(found.pose)
  if found.reading.spoiled_patches() == 0 { return made }
  spoiled = found.which_are_spoiled()
  least = clump_under(min_label_width, found.pose)
  for clump in reverse least..max(least, clump_under(likely_width, found.pose)) + 1 {
    scars = scars_among(spoiled, found.seen.side, clump)
    if scars.has(true) { return Cover { ..made, scars } }
  }

  made
}

// At any angle, a label hides a square that's seven tenths of its width.
fn clump_under(width: F64, place: Pose) -> Clump {
  (0.7 * width / (F64(patch.side) * place.dot_pixels())).to_int_clamped(1, max_clump)
}

// A scar takes in the patches next to it, since one that's partly hidden may still read right.
fn scars_among(spoiled: [Bool], side: GridSide, clump: Clump) -> List<Bool> {
  require spoiled.size == side * side

  var scars = List.filled(side * side, false)
  for top in 0..side - clump + 1 {
    for left in 0..side - clump + 1 {
      var is_clump = true
      for row in top..top + clump {
        is_clump = is_clump and spoiled.chunk(row, side)[left..left + clump].all(one => one)
      }

      if not is_clump { continue }
      for row in max(top - 1, 0)..min(top + clump + 1, side) {
        scars.chunk(row, side)[max(left - 1, 0)..min(left + clump + 1, side)].fill(true)
      }
    }
  }

  scars
}

// Whether a point is on the label, or no more than this many pixels outside each side.
pub inline fn Cover.reaches(self, point: Point, leeway: F64) -> Bool {
  pose.is_inside(@corners, point, leeway)
}

// The border goes with the nearest patch.
pub inline fn Cover.has_scar_at(self, point: Point) -> Bool {
  if @scars.is_empty() { return false }
  border = Point { x: F64(drawing.border), y: F64(drawing.border) }
  place = @to_dots.of(point).minus(border).times(1.0 / F64(patch.side))
  last = @pose.side - 1
  @scars.get(place.y.to_int_clamped(0, last) * @pose.side + place.x.to_int_clamped(0, last)) == true
}

pub fn explain(covers: [Cover], point: Point) -> Bool {
  covers.any(one => one.reaches(point, 0.0) and not one.has_scar_at(point))
}

// What's explained is blanked out in squares, with about this many along a region's shorter side.
const squares_per_side = 150

// Returns the average gray of each of the region's columns and rows, once all that the labels
// explain is made an even gray. It's the average of the rest, so that it makes no lines of its own.
pub fn averages_without<P: Photo>(
  covers: [Cover],
  image: P,
  region: Region,
) -> (List<F64>, List<F64>)? {
  part = try crop.of(image, region)
  (width, height) = (part.width(), part.height())
  var pixels = List.filled(width * height, u8(0))
  part.fetch(0, edit pixels)

  step = 2 + min(width, height) / squares_per_side
  corner = Point { x: F64(region.columns.start), y: F64(region.rows.start) }
  var blanks = List<(Size, Size)>(), total = 0.0, count = 0.0
  for top in 0..height by step {
    invariant every blank in blanks { blank.0 < width }

    for left in 0..width by step {
      invariant every blank in blanks { blank.0 < width }

      middle = Point { x: F64(left) + F64(step) / 2.0, y: F64(top) + F64(step) / 2.0 }
      if explain(covers, corner.plus(middle)) {
        blanks.push((left, top))
      } else {
        (total, count) = (total + F64(pixels[top * width + left]), count + 1.0)
      }
    }
  }

  gray = view.rounded(total / count)
  for (left, top) in blanks {
    for y in top..min(top + step, height) {
      pixels.chunk(y, width)[left..min(left + step, width)].fill(gray)
    }
  }

  var totals = Totals(width)
  totals.add(pixels)
  totals.averages()
}

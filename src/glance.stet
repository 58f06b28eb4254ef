// A quick look at a quarter of a photo's rows, which says where it isn't plain. Only what's left
// once the labels that have been read are erased from it needs any more searching.
import ./cover { Cover }
import ./crop { Region }
import ./islands
import ./edges { tile_size }
import ./photo { Photo }
import ./picture { Extent }
import ./projection { Point }
import ./view

// Each row of tiles has a band through its middle, which is averaged in boxes to quiet the noise.
const box_halvings = 2
const box_size = 1 << box_halvings
const band_top = (tile_size - box_size) / 2

// There's a spot where the boxes on each side of one differ by as much as the faintest dots do.
const min_step = 16

// Noise may make this many spots.
const stray_spots = 3

data Band { y: F64, boxes: List<u8> }

// A place where a band crosses an edge.
pub data Spot { at: Point, gets_lighter: Bool, is_in_scar: Bool = false }

pub type Glance {
  pub readonly width: Extent,
  pub readonly height: Extent,
  pub readonly spots: List<Spot> = [],  // from the top down
  dips: List<Point> = [],  // These are dots that are too faint or too blurred to make spots.
}

pub fn of<P: Photo>(image: P) -> Glance {
  (width, height) = (image.width(), image.height())
  var seen = Glance { width, height }
  if min(width, height) < tile_size { return seen }

  var band = List.filled(width * box_size, u8(0)), bands = List<Band>()
  for top in band_top..height - box_size + 1 by tile_size {
    var boxes = List.filled(width / box_size, u8(0))
    image.fetch(top * width, edit band)
    view.shrink(band, width, box_halvings, edit boxes)
    bands.push(Band { y: F64(top + box_size / 2), boxes })
  }

  min_depth = depth_to_stand_out(bands)
  for each_band in bands { seen.add_band(each_band, min_depth) }
  seen
}

// A blurred edge is a run of steps the same way, and gets one spot in its middle. Any dips are in
// the runs between those.
fn Glance.add_band(edit self, band: Band, min_depth: u8) {
  Band { y, boxes } = band
  var way = 0, start: Size = 0
  for at in 1..boxes.size {
    is_last = at + 1 == boxes.size
    step = if is_last { 0 } else { Int(boxes[at + 1]) - Int(boxes[at - 1]) }
    next_way = Int(step >= min_step) - Int(step <= -min_step)
    if next_way == way and not is_last { continue }
    if way == 0 {
      each_dip(boxes[start..at], min_depth, offset => {
        @dips.push(Point { x: (F64(start) + F64(offset) + 0.5) * F64(box_size), y })
      })
    } else {
      @spots.push(Spot {
        at: Point { x: (F64(start) + F64(at)) * F64(box_size / 2), y },
        gets_lighter: way > 0,
      })
    }

    (way, start) = (next_way, at)
  }
}

// Noise is judged from stretches of this many boxes, and up to about as many of those in each band.
const stretch = 16

// Over a whole photo, noise's deepest dips are about this many times its smaller steps.
const noise_to_step = 6.5

// The faintest dots seldom make a dip that's much deeper, once they're averaged in boxes.
const min_dip_depth = 3

// How deep a dip has to be to stand out from the noise, by the quietest tenth of the photo.
fn depth_to_stand_out(bands: [Band]) -> u8 {
  var steps = List<Int>()
  for Band { boxes, .. } in bands {
    for start in 0..boxes.size - stretch by max(stretch, boxes.size / stretch) {
      var total = 0
      for at in start..start + stretch { total += (Int(boxes[at + 1]) - Int(boxes[at])).abs() }
      steps.push(total)
    }
  }

  steps.sort_by_int(total => total)
  noise = noise_to_step * F64(steps.get(steps.size / 10) else 0) / F64(stretch)
  u8(noise.ceil().to_int_clamped(min_dip_depth, min_step))
}

// How many boxes away a dip's two sides may be. The farthest suits the largest dots.
const dip_reaches: List<Reach> = [1, 2, 4, 8, 16]

type Reach = Int where 1 <= it <= 16

// Visits boxes that are darker than both sides, which neither uneven light nor a lone edge makes.
inline fn each_dip(boxes: [u8], min_depth: u8, visit: fn(Size)) {
  for reach in dip_reaches {
    if boxes.size <= 2 * reach or deepest_dip(boxes, reach) < min_depth { continue }
    for at in reach..boxes.size - reach by reach {
      sides = min(boxes[at - reach], boxes[at + reach])
      if Int(sides) - Int(boxes[at]) >= min_depth { visit(at) }
    }
  }
}

simd fn deepest_dip(boxes: [u8], reach: Reach) -> u8 {
  require boxes.size > 2 * reach

  (middles, rights) = (boxes[reach..], boxes[2 * reach..])
  var deepest = u8(0)
  for at, right in rights {
    deepest = max(deepest, max(min(boxes[at], right), middles[at]) - middles[at])
  }

  deepest
}

// Forgets the spots and dips that this label accounts for.
pub fn Glance.erase(edit self, label: Cover) {
  leeway = label.pose.dot_pixels() + F64(box_size)
  @dips.retain(dip => not label.reaches(dip, leeway) or label.has_scar_at(dip))
  var left = List<Spot>()
  for spot in @spots {
    if not label.reaches(spot.at, leeway) {
      left.push(spot)
    } else if label.has_scar_at(spot.at) {
      left.push(Spot { ..spot, is_in_scar: true })
    }
  }

  @spots = left
}

// The bounds of each group of spots and dips that has plain tank around it, with the largest first.
pub fn Glance.islands(self) -> List<Region> {
  islands.among(@spots.map(spot => spot.at) + @dips, @width, @height)
}

// Whether it has more spots than noise makes.
pub fn Glance.has_edges(self) -> Bool { @spots.size > stray_spots }

// Whether it has that many outside the scars of the labels that were erased. A photo that doesn't
// may still hold a label that's too faint for spots, or one that's in a scar.
pub fn Glance.has_edges_outside_scars(self) -> Bool {
  @spots.count(spot => not spot.is_in_scar) > stray_spots
}

// A straight label has an edge that runs down this share of it, even with a corner and a side torn
// off.
const min_upright_share = 0.3

// Whether an edge runs straight down through many of the bands that aren't plain. Those of dots
// face both ways, and cancel out.
pub fn Glance.has_upright_edge(self) -> Bool {
  if not @has_edges_outside_scars() { return false }
  var counts = List.filled(@width / box_size + 2, 0.0), bands = 0.0, last_y = -1.0
  for spot in @spots {
    if spot.at.y != last_y { (bands, last_y) = (bands + 1.0, spot.at.y) }
    column = (spot.at.x / F64(box_size)).to_int_clamped(0, counts.size - 2)
    for edit count in counts[column..column + 2] {
      count += if spot.gets_lighter { 1.0 } else { -1.0 }
    }
  }

  counts.any(count => count.abs() >= min_upright_share * bands)
}

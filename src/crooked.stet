// Searches a photo for labels at any angle or slant. From each seed in turn it finds the lines
// between the dots, follows them as far as they go, and looks for a frame among them.
import ./cover
import ./crop { Region }
import ./edges
import ./find { Find }
import ./fit
import ./ledger { Budget, Ledger }
import ./photo { Photo }
import ./picture { Extent }
import ./placing { Progress }
import ./projection { Point }
import ./ruling { Mesh }
import ./seeding { Seed }
import ./tally { Count }
import ./view { View }
import ./lattice

// Effort is counted in tiles whose edges are found. A first guess takes about as long as this
// many.
const effort_to_guess = 20.0

// How much effort may go by without finding a label. It's about a tenth of a second, and a photo of
// over 12 megapixels gets more in proportion.
const min_patience = 30_000.0
const pixels_per_patience = 400.0

// On a reduced budget, the whole read has a tenth of a second. The larger the photo, the less of
// that is left.
const max_reduced_patience = 8000.0
const min_reduced_patience = 1800.0
const pixels_per_lost_patience = 1900.0

// A tile isn't a seed once it has been in this many lattices that had no label. The second of
// them has the wide tolerance.
const max_failures = 3.0

// In pixels to a dot.
const min_followed_pitch = 3.3

// Returns the labels that aren't known yet, and adds them to the ledger. It stops at one whose text
// differs from the first's.
pub fn find_labels<P: Photo>(image: P, edit known: Ledger) -> List<Find> {
  claim if succeeds {
    every found in result { placing.was_seen(found.reading.text) }
  }

  var finds = List<Find>(), seeds = seeding.all_in(known.unexplained)
  if seeds.is_empty() { return finds }

  views = all_views(image)
  var count = Count.no_label
  var search = Search(effort_for(image, known.budget()), min(image.width(), image.height()))
  while search.next_label(views, known, seeds) is some(found) {
    known.add(found)
    finds.push(found)
    count.add(found)
    if count is :several { break }
    seeds = seeding.all_in(known.unexplained)
    search.progress.effort_left = effort_for(image, known.budget())
  }

  finds
}

fn effort_for<P: Photo>(image: P, budget: Budget) -> F64 {
  pixels = F64(image.width()) * F64(image.height())
  match budget {
    :full => max(min_patience, pixels / pixels_per_patience)
    :reduced => max(min_reduced_patience, max_reduced_patience - pixels / pixels_per_lost_patience)
  }
}

// The whole photo, and then each halving of it.
fn all_views<P: Photo>(image: P) -> List<View> {
  var views = List<View>(), next = view.of(image, Region.of_all(image), 0)
  while next.take() is some(last) {
    next = last.halved()
    views.push(last)
  }

  views
}

type Search {
  progress: Progress,
  tried: Set<Seed>,
  failures: Map<Seed, F64>,
  waste: Map<Cell, F64>,  // the effort of all the lattices that reached there, and had no label
  cell_pixels: F64,
}

// A square of the photo. The shorter side has this many, so the smallest label has several.
type Cell = (Int, Int)

const cells_per_side = 24

fn Search.new(effort: F64, shorter_side: Extent) -> Search {
  cell_pixels = F64(shorter_side) / F64(cells_per_side)
  progress = Progress { effort_left: effort }
  Search { progress, tried: Set(), failures: Map(), waste: Map(), cell_pixels }
}

fn Search.cell_of(self, seed: Seed) -> Cell {
  place = seed.center().times(1.0 / @cell_pixels)
  (place.x.to_int_clamped(0, 1 << 40), place.y.to_int_clamped(0, 1 << 40))
}

// A place is put off once this much effort has been wasted there.
const max_waste = 3000.0

// A ruined label has a great many seeds, and so has small print, whose letters can make a lattice.
// They wait for the rest, but still get their turn, since a label may be stuck on top.
fn Search.is_put_off(self, seed: Seed) -> Bool {
  @progress.ruined.any(place => place.covers(seed.center()))
    or (@waste.get(@cell_of(seed)) else 0.0) >= max_waste
}

// If there's no clutter, one of this many seeds is nearly always right, so islands aren't needed.
const quick_seeds = 100

fn Search.next_label(edit self, views: [View], known: Ledger, seeds: [Seed]) -> Find? {
  claim if result is some(found) { placing.was_seen(found.reading.text) }

  // The rim of a scar has the dots of the label that's under it, so there its middle goes first.
  quick =
    seeds.first_items(if known.unexplained.has_edges_outside_scars() { quick_seeds } else { 0 })
  if @first_among(views, known, quick) is some(found) { return found }
  if @progress.effort_left <= 0.0 { return none }
  if @first_among(views, known, seeding.leaders(seeds, known.unexplained) + seeds) is some(found) {
    return found
  }

  @first_among(views, known, seeds, puts_off: false)
}

fn Search.first_among(
  edit self,
  views: [View],
  known: Ledger,
  seeds: [Seed],
  puts_off: Bool = true,
) -> Find? {
  claim if result is some(found) { placing.was_seen(found.reading.text) }

  for seed in seeds {
    if @progress.effort_left <= 0.0 { return none }
    if puts_off and @is_put_off(seed) { continue }
    if (@failures.get(seed) else 0.0) >= max_failures or not @tried.add(seed) { continue }
    if @try_seed(views, known, seed) is some(found) { return @checked(views, known, found) }
  }

  none
}

// Where on a label a second lattice may start, as shares of its width.
const second_starts: List<(F64, F64)> = [(0.5, 0.5), (0.3, 0.3), (0.7, 0.7), (0.3, 0.7), (0.7, 0.3)]

// A larger label takes long to follow, and can't be read at all from a lattice that has slipped.
const max_checked_side = 48

// A lattice that starts at a slanted label's edge can slip by a dot, and the label then looks worn.
// So a worn one is read again from near its middle, and this returns whichever shows less wear.
fn Search.checked(edit self, views: [View], known: Ledger, take first: Find) -> Find {
  claim result.reading.text == old first.reading.text

  if first.reading.spoiled_patches() == 0 or first.pose.side > max_checked_side { return first }
  halvings = view.halvings_for(first.pose, min_followed_pitch)
  coarse = views.get(halvings) else return first
  for (x, y) in second_starts {
    start = first.pose.to_photo.of(Point { x, y }.times(first.pose.width()))
    tile = edges.tile_at(coarse.picture, start.times(1.0 / coarse.scale)) else continue
    second = @try_seed(views, known, Seed { halvings, tile }) else continue
    is_better = second.reading.text == first.reading.text
      and first.pose.covers(second.pose.center())
      and second.reading.spoiled_patches() < first.reading.spoiled_patches()
    return if is_better { second } else { first }
  }

  first
}

fn Search.try_seed(edit self, views: [View], known: Ledger, seed: Seed) -> Find? {
  claim if result is some(found) { placing.was_seen(found.reading.text) }

  coarse = try views.get(seed.halvings)
  @progress.effort_left -= effort_to_guess
  guess = try lattice.guess_at(coarse.picture, seed.tile)

  // The far side of a slanted label could have dots that are too small to follow at this size.
  (right, down) = guess.to_dots.inverse().steps_at(Point { x: 0.0, y: 0.0 })
  if seed.halvings > 0 and min(right.length(), down.length()) < min_followed_pitch {
    fine = views[seed.halvings - 1]
    tile = try edges.tile_at(fine.picture, seed.tile.center().times(2.0))
    doubled = projection.stretch(0.5, 0.5, Point { x: 0.0, y: 0.0 }).then(guess.to_dots)
    finer = Seed { halvings: seed.halvings - 1, tile }
    return @follow(views, known, finer, Mesh { ..guess, to_dots: doubled })
  }

  @follow(views, known, seed, guess)
}

fn Search.follow(edit self, views: [View], known: Ledger, seed: Seed, guess: Mesh) -> Find? {
  require seed.halvings < views.size

  claim if result is some(found) { placing.was_seen(found.reading.text) }

  failures = @failures.get(seed) else 0.0
  if failures >= max_failures { return none }
  coarse = views[seed.halvings]
  tolerance = if failures == 1.0 { fit.wide_tolerance } else { fit.usual_tolerance }
  grown = lattice.grow(coarse.picture, seed.tile, guess, tolerance, tile => {
    cover.explain(known.labels, Seed { ..seed, tile }.center())
  })

  effort_before = @progress.effort_left
  @progress.effort_left -= grown.tiles_seen
  if grown.tiles.is_empty() { return none }

  // Halving blurs the dots, so they're sampled at twice the size that they were found at.
  found =
    placing.read_on_lattice(coarse, views[max(seed.halvings - 1, 0)], grown, known, edit @progress)
  if found is none {
    for tile in grown.tiles { @failures.get_or_insert(Seed { ..seed, tile }, 0.0) += 1.0 }
    for cell in Set.of(grown.tiles.map(tile => @cell_of(Seed { ..seed, tile }))) {
      @waste.get_or_insert(cell, 0.0) += effort_before - @progress.effort_left
    }
  }

  found
}

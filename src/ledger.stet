// The record of the labels that have been read in a photo so far. Each is erased from the glance as
// it's added, so the searches can see what's still unexplained, and don't read a label twice.
import ./cover { Cover }
import ./find { Find }
import ./glance { Glance }
import ./photo { Photo }
import ./pose { Pose }

pub type Ledger { pub readonly labels: List<Cover> = [], pub readonly unexplained: Glance }

// Takes a glance at a photo in which nothing has been read.
pub fn Ledger.new<P: Photo>(image: P) -> Ledger { Ledger { unexplained: glance.of(image) } }

// README.md has a label's width be at least this share of the photo's shorter side.
const min_label_share = 1.0 / 8.0

// It does nothing if there's already a label in that place.
pub fn Ledger.add(edit self, found: Find) {
  if @has_label_at(found.pose) { return }
  label = cover.of(found, min_label_share * F64(min(@unexplained.width, @unexplained.height)))
  @unexplained.erase(label)
  @labels.push(label)
}

pub fn Ledger.has_label_at(self, place: Pose) -> Bool {
  @labels.any(label => place.is_near(label.pose))
}

// How much effort the search for another label is worth. Each search has its own amount for each.
pub type Budget = full | reduced

// If the only edges left are in scars, they're most likely a lone label's wear, and that has to be
// read in a tenth of a second.
pub fn Ledger.budget(self) -> Budget {
  if @unexplained.has_edges_outside_scars() { :full } else { :reduced }
}

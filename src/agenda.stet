// The regions of a photo that are still to be searched, and how much effort is left for them. They
// take turns, so that a ruined label or some clutter can't use up the effort that a good one needs.
import ./crop { Region }
import ./layout { max_side, min_side }
import ./ledger { Budget }
import ./patch
import ./trial { Outline }

// A region has no outlines until it has been surveyed. A long shot waits for all the other jobs.
pub data Job { region: Region, untried: List<Outline>? = none, is_long_shot: Bool = false }
  where (untried?.size else 0) <= trial.max_outlines

pub type Agenda {
  photo: Region,
  free: List<Region>,  // These are the largest rectangles that miss every label found so far.
  jobs: Deque<Job>,
  long_shots: Deque<Job>,
  effort_left: Size,

  // A crooked label's bounds may take in part of a straight one, so it's only excluded once the
  // rest of the search is over. Then it no longer hides the lines of those around it.
  crooked_labels: List<Region>,
}

// This is the smallest label's patches, at a pixel for each dot.
const min_region_side = min_side * patch.side

// Effort is counted in trials, and one takes about as long as fetching this many pixels. Each row
// of a crop is a fetch of its own.
const pixels_per_trial = 1000
const trials_per_row = 2

// How much effort may go by without finding a label. It's about 50 ms on four cores, and a photo of
// over 12 megapixels gets more in proportion. Long shots only get the first two fifths.
const min_patience = 140_000
const pixels_per_patience = 86

pub fn Agenda.new(photo: Region, crooked_labels: [Region] = []) -> Agenda {
  Agenda {
    photo,
    free: [photo],
    jobs: Deque(),
    long_shots: Deque(),
    effort_left: patience_for(photo),
    crooked_labels,
  }
}

// An agenda of just these regions, which gets a small share of the usual effort.
pub fn Agenda.brief(photo: Region, regions: [Region], budget: Budget) -> Agenda {
  var plan = Agenda(photo)
  plan.effort_left /= match budget {
    :full => 3
    :reduced => 10
  }

  for region in regions { plan.add(Job { region }) }
  plan
}

fn patience_for(photo: Region) -> Size {
  max(min_patience, photo.pixel_count() / pixels_per_patience)
}

pub fn Agenda.add(edit self, take job: Job) {
  if job.region.shorter_side() < min_region_side { return }
  if job.is_long_shot { @long_shots.push_back(job) } else { @jobs.push_back(job) }
}

pub fn Agenda.next_job(edit self) -> Job? {
  if @next_waiting() is some(job) { return job }
  if @crooked_labels.is_empty() { return none }
  for label in replace(edit @crooked_labels, []) { @exclude(label) }
  @effort_left /= 2  // Most of the photo has been searched twice by now.
  @next_waiting()
}

fn Agenda.next_waiting(edit self) -> Job? {
  if @effort_left == 0 { return none }
  if @jobs.is_empty() and @effort_left > patience_for(@photo) * 3 / 5 {
    return @long_shots.pop_front()
  }

  @jobs.pop_front()
}

// Takes a label that was found out of the search, and adds the regions that this leaves around it.
pub fn Agenda.exclude(edit self, label: Region) {
  @effort_left = patience_for(@photo)
  @jobs.retain(job => not job.region.overlaps(label))
  @long_shots.retain(job => not job.region.overlaps(label))

  var parts =
    @free.filter(region => region.overlaps(label)).flat_map(region => region.around(label))
  parts.sort_by(part => -part.pixel_count())
  @free.retain(region => not region.overlaps(label))
  for part in parts {
    if part.shorter_side() < min_region_side or @free.any(region => region.contains(part)) {
      continue
    }

    @free.push(part)
    @add(Job { region: part })
  }
}

pub fn Agenda.spend_on_pass(edit self, region: Region) {
  @spend(region.pixel_count() / pixels_per_trial + trials_per_row * region.rows.size())
}

// Each outline is tried at every size that it has room for.
pub fn Agenda.spend_on_outlines(edit self, outlines: [Outline]) {
  for outline in outlines {
    @spend((outline.across.length() / F64(patch.side)).to_int_clamped(1, max_side))
  }
}

fn Agenda.spend(edit self, effort: Size) { @effort_left = max(@effort_left - effort, 0) }

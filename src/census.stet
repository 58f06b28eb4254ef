// Looks for every label in a photo, so that one isn't shown in place of another.
//
// The straight search, in scan.stet and sweep.stet, only finds labels that are straight, or very
// nearly. The search in crooked.stet finds the rest, and closeup.stet looks at whatever is left.
import ./closeup
import ./crooked
import ./false_wear
import ./ledger { Ledger }
import ./message { LabelText }
import ./photo { Photo }
import ./placing
import ./scan
import ./sweep
import ./tally { Count }

// Whether either search sampled a grid that bears this text, with its checksum.
pub spec fn was_seen(text: Str) -> Bool { scan.was_seen(text) or placing.was_seen(text) }

// Whether the count is borne out. Its one text passed its checksum, or two different ones did.
spec fn is_borne_out(count: Count) -> Bool {
  match count {
    :no_label => true
    :one(sure) => was_seen(sure.reading.text)
    :several => any a: LabelText {
      any b: LabelText { a != b and was_seen(a) and was_seen(b) }
    }
  }
}

// Whether it has taken in all that the straight and the crooked search of the whole photo found.
spec fn includes_first_finds(count: Count) -> Bool {
  (every scan.find_label returned first {
    if first.found is some(seen) { count.includes(seen.reading.text) }
  })
    and (every crooked.find_labels returned finds {
      every found in finds { count.includes(found.reading.text) }
    })
    and every sweep.count_labels returned counted {
      match counted {
        :no_label => true
        :one(found) => count.includes(found.reading.text)
        :several => count is :several
      }
    }
}

pub fn count_labels<P: Photo>(image: P) -> Count {
  claim if succeeds and result is :one(sure) { was_seen(sure.reading.text) }

  // No text is shown if another was found, straight or crooked, at first or on a closer look.
  claim if succeeds {
    includes_first_finds(result) and every closeup.next_label returned later {
      if later is some(found) { result.includes(found.reading.text) }
    }
  }

  // A picture is only refused as more than one if two different texts passed their checksums.
  claim if succeeds and result is :several {
    any a: LabelText {
      any b: LabelText { a != b and was_seen(a) and was_seen(b) }
    }
  }

  var known = Ledger(image)
  var count = count_at_large(image, edit known)
  while count is not :several {
    invariant is_borne_out(count), includes_first_finds(count)
    invariant every closeup.next_label returned later {
      if later is some(found) { count.includes(found.reading.text) }
    }

    found = closeup.next_label(image, known) else break
    known.add(found)
    count.add(found)
  }

  if count is :one(shown)
      and known.unexplained.has_edges_outside_scars()
      and false_wear.read_alone(image, shown) is some(again) {
    is_better = again.reading.spoiled_patches() < shown.reading.spoiled_patches()
    if is_better { count.prefer(again) } else { count.add(again) }
  }

  count
}

fn count_at_large<P: Photo>(image: P, edit known: Ledger) -> Count {
  claim if succeeds { is_borne_out(result) and includes_first_finds(result) }

  // Each search is slowest on the other's labels, so the likelier one goes first.
  whole = if known.unexplained.has_upright_edge() { some(scan.find_label(image)) } else { none }
  if whole?.found is some(first) and false_wear.is_settled(image, first) { known.add(first) }

  finds = crooked.find_labels(image, edit known)
  if tally.of(finds) is :several { return :several }

  // A straight label's repair report always comes from the straight search. If there's no sign of
  // one, that only looks around the crooked labels, for one that's too faint for the glance.
  are_crooked = not finds.is_empty() and finds.all(found => found.pose.is_clearly_crooked())
  is_all_crooked =
    whole?.found is none and are_crooked and not known.unexplained.has_edges_outside_scars()

  askew = finds.filter(found => not found.pose.is_straight())
  places = askew.map(found => found.bounds)
  survey = whole else if is_all_crooked { scan.survey(image) } else { scan.find_label(image) }
  plan = sweep.first_plan(image, survey, places, is_all_crooked)
  var count = sweep.count_labels(image, survey, plan, edit known)
  if count is :one(shown) and false_wear.truer_than(shown, askew) is some(truer) {
    count.prefer(truer)
  }

  count.add_all(finds)
  count
}

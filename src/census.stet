// Looks for every label in a photo, so that one isn't shown in place of another.
//
// Each search finds labels that the others miss, so their finds are counted together. They run in
// the five steps of `count_labels`, and stop once the count is more than one.
import ./closeup
import ./crooked
import ./false_wear
import ./find { Find }
import ./ledger { Ledger }
import ./message { LabelText }
import ./photo { Photo }
import ./placing
import ./scan
import ./sweep { Scope }
import ./tally { Count }

// Whether either search sampled a grid that bears this text, with its checksum.
pub spec fn was_seen(text: Str) -> Bool { scan.was_seen(text) or placing.was_seen(text) }

// Whether the count is borne out. Its one text passed its checksum, or two different ones did.
spec fn is_borne_out(count: Count) -> Bool {
  match count {
    :no_label => true
    :one(sure) => was_seen(sure.reading.text)
    :several => any a: LabelText {
      any b: LabelText { a != b and was_seen(a) and was_seen(b) }
    }
  }
}

// Whether it has taken in all that the straight and the crooked search of the whole photo found.
spec fn includes_first_finds(count: Count) -> Bool {
  (every scan.find_label returned first {
    if first.found is some(seen) { count.includes(seen.reading.text) }
  })
    and (every crooked.find_labels returned finds {
      every found in finds { count.includes(found.reading.text) }
    })
    and every sweep.count_labels returned counted {
      match counted {
        :no_label => true
        :one(found) => count.includes(found.reading.text)
        :several => count is :several
      }
    }
}

// It takes a whole photo, and not a crop, whose labels would be placed in the photo around it.
pub fn count_labels<P: Photo>(image: P) -> Count {
  claim if succeeds and result is :one(sure) { was_seen(sure.reading.text) }

  // No text is shown if another was found, straight or crooked, at first or on a closer look.
  claim if succeeds {
    includes_first_finds(result) and every closeup.next_label returned later {
      if later is some(found) { result.includes(found.reading.text) }
    }
  }

  // A picture is only refused as more than one if two different texts passed their checksums.
  claim if succeeds and result is :several {
    any a: LabelText {
      any b: LabelText { a != b and was_seen(a) and was_seen(b) }
    }
  }

  var known = Ledger(image)

  // 1. If the photo has an upright edge, it's scanned for a straight label. Each search is slowest
  // on the other's labels, so the likelier one goes first.
  early = if known.unexplained.has_upright_edge() { some(scan.find_label(image)) } else { none }
  if early?.found is some(first) and false_wear.is_settled(image, first) { known.add(first) }

  // 2. Any edges that are left are searched for labels at any angle.
  finds = crooked.find_labels(image, edit known)
  if tally.of(finds) is :several { return :several }

  // 3. Every photo is swept for straight labels. That carries on from step 1, or makes up for it.
  scope = scope_after(finds, known)
  whole = early else match scope {
    :anywhere => scan.find_label(image)
    :around_labels => scan.survey(image)
  }

  var count = sweep.count_labels(image, whole, scope, finds, edit known)

  // The repair report is the straight search's, unless it took a tilt for wear, or found nothing.
  if count is :one(shown) and false_wear.truer_than(shown, finds) is some(truer) {
    count.prefer(truer)
  }

  count.add_all(finds)

  // 4. Any islands that are still unexplained get a close look.
  while count is not :several {
    invariant is_borne_out(count), includes_first_finds(count)
    invariant every closeup.next_label returned later {
      if later is some(found) { count.includes(found.reading.text) }
    }

    found = closeup.next_label(image, known) else break
    known.add(found)
    count.add(found)
  }

  // 5. If there's clutter, a worn, straight label is read again without it.
  if count is :one(shown)
      and known.unexplained.has_edges_outside_scars()
      and false_wear.read_alone(image, shown) is some(again) {
    is_better = again.reading.spoiled_patches() < shown.reading.spoiled_patches()
    if is_better { count.prefer(again) } else { count.add(again) }
  }

  count
}

// If clearly crooked labels account for the photo's edges, there's no sign of a straight one. Then
// the sweep only looks around them, for one that's too faint for the glance.
fn scope_after(finds: [Find], known: Ledger) -> Scope {
  if finds.is_empty() or known.unexplained.has_edges_outside_scars() { return :anywhere }
  if finds.all(found => found.pose.is_clearly_crooked()) { :around_labels } else { :anywhere }
}

// The rule for a photo's labels. Those with the same text count as one, and a different text means
// that there are several.
import ./find { Find }
import ./message { LabelText }

// With one text, it keeps the label that the repair report is for.
pub type Count = no_label | one(Find) | several

// Whether the count has taken in a label with this text.
pub spec fn Count.includes(self, text: LabelText) -> Bool {
  self is :several or (self is :one(sure) and sure.reading.text == text)
}

// The report stays with the first label that was added.
pub fn Count.add(edit self, found: Find) {
  match self {
    :no_label => self = :one(found)
    :one(shown) => if shown.reading.text != found.reading.text { self = :several }
    :several => {}
  }
}

// Like `add`, but the report goes to this label.
pub fn Count.prefer(edit self, found: Find) {
  @add(found)
  if self is :one(_) { self = :one(found) }
}

pub fn Count.add_all(edit self, finds: [Find]) {
  for found in finds { @add(found) }
}

pub fn of(finds: [Find]) -> Count {
  var count = Count.no_label
  count.add_all(finds)
  count
}

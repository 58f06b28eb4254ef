// The rule for a photo's labels. Those with the same text count as one, and a different text means
// that there are several.
import ./find { Find }
import ./message { LabelText }

// With one text, it keeps the label that the repair report is for.
pub type Count = no_label | one(Find) | several

// Whether the count has taken in a label with this text.
pub spec fn Count.includes(self, text: LabelText) -> Bool {
  self is :several or (self is :one(sure) and sure.reading.text == text)
}

// The report stays with the first label that was added.
pub fn Count.add(edit self, found: Find) {
  claim @follows_from(old self, [found])
  claim if old self is :one(shown) and self is :one(sure) { sure.reading == shown.reading }
  claim if old self is :no_label and self is :one(sure) { sure.reading == found.reading }

  match self {
    :no_label => self = :one(found)
    :one(shown) => if shown.reading.text != found.reading.text { self = :several }
    :several => {}
  }
}

// Like `add`, but the report goes to this label.
pub fn Count.prefer(edit self, found: Find) {
  claim @follows_from(old self, [found])

  @add(found)
  if self is :one(_) { self = :one(found) }
}

pub fn Count.add_all(edit self, finds: [Find]) {
  claim @follows_from(old self, finds)

  for found in finds { @add(found) }
}

// Whether it's right for these labels, on top of those that were counted before.
spec fn Count.follows_from(self, before: Count, finds: [Find]) -> Bool {
  match before {
    :no_label => if finds.is_empty() {
      self is :no_label
    } else {
      @is_right_for(finds[0].reading.text, finds)
    }
    :one(shown) => @is_right_for(shown.reading.text, finds)
    :several => self is :several
  }
}

// Whether it has this text if all the labels do, and is otherwise several.
spec fn Count.is_right_for(self, text: LabelText, finds: [Find]) -> Bool {
  if every found in finds { found.reading.text == text } {
    self is :one(sure) and sure.reading.text == text
  } else {
    self is :several
  }
}

pub fn of(finds: [Find]) -> Count {
  var count = Count.no_label
  count.add_all(finds)
  count
}

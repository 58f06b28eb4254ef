import ./samples { found_in, printed, small_layout }

fn find_of(text: LabelText, dot_pixels: Int = 1) -> Find {
  found_in(printed(text, small_layout, dot_pixels)) else panic("it's undamaged")
}

test "labels count as several just if two of their texts differ, in any order" (odd: List<Bool>) {
  (ours, theirs) = (find_of("WH-1"), find_of("WH-2"))
  count = of(odd.map(is_odd => if is_odd { theirs } else { ours }))
  expect (count is :several) == (odd.has(true) and odd.has(false))
  expect (count is :no_label) == odd.is_empty()
}

test "the report is for the first label, unless a later one with its text is preferred" {
  (first, second) = (find_of("WH-1"), find_of("WH-1", 2))
  var count = of([first, second])
  expect count == :one(first)
  count.prefer(second)
  expect count == :one(second)

  // Preferring a label is no way around the rule.
  for _ in 0..2 {
    count.prefer(find_of("WH-2"))
    expect count is :several
  }
}

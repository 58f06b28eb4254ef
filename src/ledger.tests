import ./basement { Area, paint, painted, stick }
import ./layout { Layout }
import ./samples { found_in, printed }

test "a label is recorded once, and its scar alone isn't worth the full budget" {
  var image = painted(300, 300, (_, _) => 200)
  stick(edit image, printed("WH-1", Layout { side: 16, protection: :extreme }, 4), 40, 40)
  scar = Area { x: 104, y: 104, width: 72, height: 72 }
  paint(edit image, scar, (x, _) => if x / 12 % 2 == 0 { 0 } else { 255 })
  found = found_in(image) else panic("it's within its allowance")

  var known = Ledger(image)
  expect known.budget() == :full and not known.has_label_at(found.pose)
  for _ in 0..2 { known.add(found) }
  expect known.labels.size == 1 and known.has_label_at(found.pose)
  expect known.unexplained.has_edges() and known.budget() == :reduced
}

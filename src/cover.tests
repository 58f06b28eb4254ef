import ./basement
import ./frame { Span }
import ./label
import ./layout { Layout }
import ./samples { guesses_for, printed }
import ./window { Range }

const chosen = Layout { side: 16, protection: :extreme }
const span = Span { start: 0.0, end: 224.0 }
const lines = Range { start: 0, end: 224 }

// A label at four pixels to a dot, in which these rows and columns of patches are smudged.
fn smudged(turns: Size, places: [(Size, Size)]) -> Find {
  var seen = label.encode("WH-1", chosen).turned(turns)
  for (row, column) in places { seen.patches[row * 16 + column] = patch.unknown }
  reading = label.decode(seen, guesses_for(seen)) else panic("it's within its allowance")
  find.straight(reading, seen, (span, span), Region { columns: lines, rows: lines })
}

fn middle_of(row: Int, column: Int) -> Point {
  Point { x: F64(22 + 12 * column), y: F64(22 + 12 * row) }
}

test "a label explains all but its clumps of spoiled patches and their rims, in any turn" {
  clump = List.filled_by(9, at => (Size(3 + at / 3), Size(8 + at % 3)))
  made = of(smudged(each(0..4), clump + [(12, 2), (12, 3), (10, 13)]), 52.0)
  for row in 0..16 {
    for column in 0..16 {
      is_scar = 2 <= row <= 6 and 7 <= column <= 11
      expect explain([made], middle_of(row, column)) == not is_scar
    }
  }

  expect not explain([made], Point { x: 225.0, y: 100.0 })
}

test "what's explained makes no lines in the averages" {
  image = printed("WH-1", chosen, 4)
  tank = basement.mounted(image, basement.Area { x: 0, y: 0, width: 280, height: 260 }, 90)
  (columns, rows) =
    averages_without([of(smudged(0, []), 52.0)], tank, Region.of_all(tank)) else never
  expect columns.all(gray => (gray - 90.0).abs() < 2.0)
    and rows.all(gray => (gray - 90.0).abs() < 2.0)
}

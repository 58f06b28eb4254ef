import random
import ./basement { Area, paint, painted }
import ./camera { Shot, shoot, snapshot }
import ./layout { Layout }
import ./message { LabelText }
import ./picture { Picture }
import ./samples { printed, small_layout }

fn texts_in(image: Picture, earlier: [Find] = []) -> List<LabelText> {
  var known = Ledger(image)
  for found in earlier { known.add(found) }
  find_labels(image, edit known).map(found => found.reading.text)
}

test "a label is found whatever the size of its dots, and accounts for the whole glance" {
  shot = Shot { width: 29.0 * each(3.5, 5.0, 7.5, 11.0, 17.0, 26.0), roll: 25.0, slant: 20.0 }
  image = snapshot(printed("WH-1", small_layout), shot, 120)
  var known = Ledger(image)
  [found] = find_labels(image, edit known) else panic("there's one label")
  expect found.reading.text == "WH-1" and not known.unexplained.has_edges_outside_scars()
  expect texts_in(image, [found]).is_empty()
}

test "a small label is found beside a large one that's ruined" {
  var ruined = printed("WH-0", small_layout), image = painted(700, 560, (_, _) => 120)
  paint(edit ruined, Area { x: 4, y: 10, width: 21, height: 9 }, (x, y) => u8(255 * ((x + y) % 2)))
  shoot(edit image, ruined, Shot { width: 400.0, roll: 10.0 }, Point { x: 270.0, y: 280.0 })
  shoot(
    edit image,
    printed("WH-1", small_layout),
    Shot { width: 90.0, roll: 50.0 },
    Point { x: 600.0, y: 99.0 },
  )
  expect texts_in(image) == ["WH-1"]
}

test "labels that share a lattice are told apart, and the search stops at one that differs" {
  odd = each(0, 4, 8)
  var sheet = painted(3 * 29, 3 * 29, (_, _) => 255)
  for at in 0..9 {
    basement.stick(
      edit sheet,
      printed(if at == odd { "WH-2" } else { "WH-1" }, small_layout),
      at % 3 * 29,
      at / 3 * 29,
    )
  }

  texts = texts_in(snapshot(sheet, Shot { width: 87.0 * 3.2, roll: 17.0 }, 120))
  expect texts.has("WH-1") and texts.has("WH-2")
  expect texts[..texts.size - 1].all(text => text == texts[0])
}

// Its headers and its frame are whole.
fn large_ruin(edit rng: random.Rng) -> Picture {
  var ruined = printed("WH-0", Layout { side: 30, protection: :medium })
  paint(edit ruined, Area { x: 4, y: 10, width: 90, height: 78 }, (_, _) => u8(255 * rng.below(2)))
  ruined
}

test "ruined labels don't use up the effort that a good one needs" {
  var rng = random.new(1), image = painted(1500, 1100, (_, _) => 120)
  for (x, y) in [(280.0, 280.0), (780.0, 280.0), (280.0, 800.0), (780.0, 800.0)] {
    shoot(edit image, large_ruin(edit rng), Shot { width: 420.0, roll: x / 70.0 }, Point { x, y })
  }

  shoot(
    edit image,
    printed("WH-1", small_layout),
    Shot { width: 200.0, roll: 50.0 },
    Point { x: 1300.0, y: 500.0 },
  )
  expect texts_in(image) == ["WH-1"]
}

test "a lattice that slips doesn't make a sound label look worn, wherever it starts" {
  shot = Shot {
    width: 180.0,
    roll: each(0.0, 21.0, 91.0),
    slant: 30.0,
    slant_toward: each(20.0, 110.0),
  }

  image = snapshot(printed("7", Layout { side: 7, protection: :extreme }), shot, 60)
  (views, known) = (all_views(image), Ledger(image))
  for seed in seeding.all_in(known.unexplained) {
    var search = Search(min_patience, image.width)
    expect (search.first_among(views, known, [seed])?.reading.spoiled_patches() else 0) == 0
  }
}

import random
import ./basement { painted }
import ./picture { Picture }
import ./plain_scan

fn check_against_plain(image: Picture, rows_at_once: Size) {
  var totals = Totals(image.width)
  for rows in image.pixels.chunks(rows_at_once * image.width) { totals.add(rows) }
  expect totals.averages() == plain_scan.average_grays(image)
}

test "the averages are exactly the plain ones, however the rows arrive" (seed: u32) {
  var rng = random.new(seed)
  image = painted(1 + rng.below(200), 1 + rng.below(80), (_, _) => rng.below(256))
  check_against_plain(image, 1 + rng.below(40))
}

test "no sum overflows in a tall white picture" {
  check_against_plain(painted(130, 600, (_, _) => 255), group_rows)
}

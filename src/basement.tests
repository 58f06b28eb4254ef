// What years in a basement, and then a camera, do to a picture of a label.
import random
import ./picture { Picture }

pub data Area { x: Int, y: Int, width: Int, height: Int }

// Makes a picture from a function of x and y.
pub fn painted(width: Int, height: Int, gray_at: fn(Int, Int) -> Int) -> Picture {
  pixels = List.filled_by(width * height, at => u8(gray_at(at % width, at / width).clamp(0, 255)))
  Picture { width, height, pixels }
}

// Beyond the edge, this is the nearest pixel.
fn gray(image: Picture, x: Int, y: Int) -> Int {
  image.pixels[y.clamp(0, image.height - 1) * image.width + x.clamp(0, image.width - 1)]
}

pub fn rotated(image: Picture, turns: Size) -> Picture {
  if turns == 0 { return image }
  rotated(
    painted(image.height, image.width, (x, y) => gray(image, y, image.height - 1 - x)),
    turns - 1,
  )
}

// Each new pixel is the average of four points in the old picture.
pub fn resized(image: Picture, width: Int, height: Int) -> Picture {
  painted(width, height, (x, y) => {
    var total = 0
    for (dx, dy) in [(1, 1), (1, 3), (3, 1), (3, 3)] {
      total += gray(
        image,
        (4 * x + dx) * image.width / (4 * width),
        (4 * y + dy) * image.height / (4 * height),
      )
    }

    total / 4
  })
}

// Fades the ink, dims the light by half from one corner to the other, blurs and adds noise.
pub fn photographed(image: Picture, edit rng: random.Rng) -> Picture {
  diagonal = image.width + image.height
  painted(image.width, image.height, (x, y) => {
    neighbors =
      gray(image, x - 1, y) + gray(image, x + 1, y) + gray(image, x, y - 1) + gray(image, x, y + 1)
    faded = 70 + (4 * gray(image, x, y) + neighbors) / 8 * 160 / 255
    faded * (2 * diagonal - x - y) / (2 * diagonal) + rng.below(9) - 4
  })
}

// Gives its black and its white these grays.
pub fn faded(image: Picture, ink: Int, paper: Int) -> Picture {
  painted(image.width, image.height, (x, y) => ink + (paper - ink) * gray(image, x, y) / 255)
}

pub fn paint(edit image: Picture, area: Area, gray_at: fn(Int, Int) -> u8) {
  for y in area.y..area.y + area.height {
    for x in area.x..area.x + area.width { image.pixels[y * image.width + x] = gray_at(x, y) }
  }
}

// Places the picture at x and y on a background of this size. It's cropped where it doesn't fit.
pub fn mounted(image: Picture, on: Area, background: Int) -> Picture {
  painted(on.width, on.height, (x, y) => {
    is_inside = 0 <= x - on.x < image.width and 0 <= y - on.y < image.height
    if is_inside { gray(image, x - on.x, y - on.y) } else { background }
  })
}

// Sticks a label on the picture, with its top left corner at x and y.
pub fn stick(edit image: Picture, label: Picture, x: Int, y: Int) {
  area = Area { x, y, width: label.width, height: label.height }
  paint(edit image, area, (at_x, at_y) => u8(gray(label, at_x - x, at_y - y)))
}

// Takes a label with a pixel for each dot, and gives it ten. Its ink spreads by this many of those
// at each edge, or wears thin if that's negative.
pub fn inked(label: Picture, tenths: Int) -> Picture {
  reach = tenths.abs()
  painted(10 * label.width, 10 * label.height, (x, y) => {
    (left, right) = ((x - reach) / 10, (x + reach) / 10)
    (top, bottom) = ((y - reach) / 10, (y + reach) / 10)
    total = gray(label, left, top)
      + gray(label, right, top)
      + gray(label, left, bottom)
      + gray(label, right, bottom)
    is_paper = if tenths > 0 { total == 4 * 255 } else { total > 0 }
    if is_paper { 255 } else { 0 }
  })
}

// A rating plate, with a pixel for each stroke's width. Its letters are three bars of a figure 8.
pub fn rating_plate(width: Int, height: Int, edit rng: random.Rng) -> Picture {
  bars = [(0, 0, 1, 5), (1, 0, 1, 5), (2, 0, 1, 5), (0, 0, 3, 1), (0, 2, 3, 1), (0, 4, 3, 1)]
  var plate = painted(width, height, (_, _) => 230)
  (across, down) = (4 + rng.below(2), 7 + rng.below(4))
  for top in 2..height - 7 by down {
    for left in 2..width - 5 by across {
      if rng.chance(0.15) { continue }
      for (x, y, wide, tall) in rng.sample(bars, 3) {
        paint(edit plate, Area { x: left + x, y: top + y, width: wide, height: tall }, (_, _) => 20)
      }
    }
  }

  plate
}

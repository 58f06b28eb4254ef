// Where a label's dots are along one axis of a picture, and which pixels stand for each.
import ./frame { Span }
import ./layout { Side }
import ./patch
import ./picture { Extent }
import ./window { Range }

part proofs/ruler

// Dots can't be told apart at less than a pixel each. This leaves room for an error of measurement.
pub const min_dot_pixels = 0.9

// A dot's gray is the average of 3 by 3 samples.
pub const samples_per_dot = 3

// How many dots are measured at once, which is enough for two patches.
pub const dot_lanes = 8

pub data Ruler { first_dot: F64, dot_pixels: F64, extent: Extent }

// The patches begin `inset` dots inside each end of the span.
pub inline fn Ruler.new(span: Span, inset: F64, side: Side, extent: Extent) -> Ruler {
  dot_pixels = span.length() / (F64(side * patch.side) + 2.0 * inset)
  Ruler { first_dot: span.start + (inset + 0.5) * dot_pixels, dot_pixels, extent }
}

// Where a label's patches start and end. Every sample is at least a quarter of a dot inside that.
pub fn Ruler.span(self, side: Side) -> Span {
  start = @first_dot - @dot_pixels / 2.0
  Span { start, end: start + F64(side * patch.side) * @dot_pixels }
}

// The first, middle and last pixel to look at, for each dot from the start of some patch.
pub type Samples = [[u32; dot_lanes]; samples_per_dot]

// The samples keep to the middle half of each dot, away from its blurred edges. In a dot of two
// pixels or less, they're all the same pixel.
pub inline fn Ruler.samples(self, line: u8) -> Samples {
  claim @are_samples(result, line)
  claim never panics

  last = u32(@extent - 1)
  if last > vector_limit { return @samples_in_huge_picture(line) }
  @samples_by(line, position => min(u32(position.to_int_clamped(0, vector_limit)), last))
}

// Vectors only turn positions into pixels quickly if the limit is a constant, and no more than
// this.
const vector_limit = 1 << 30

simd fn Ruler.samples_in_huge_picture(self, line: u8) -> Samples {
  claim @are_samples(result, line)

  @samples_by(line, position => u32(position.to_int_clamped(0, @extent - 1)))
}

inline fn Ruler.samples_by(self, line: u8, pixel_at: fn(F64) -> u32) -> Samples {
  spread = max(@dot_pixels / 4.0 - 0.5, 0.0)
  first = F64(Int(line) * patch.side)
  var pixels: Samples = [[0; dot_lanes]; samples_per_dot]
  for dot in 0..dot_lanes {
    center = @first_dot + (first + F64(dot)) * @dot_pixels
    pixels[0][dot] = pixel_at(center - spread)
    pixels[1][dot] = pixel_at(center)
    pixels[2][dot] = pixel_at(center + spread)
  }

  pixels
}

// The pixels to look at for one patch, in order.
pub inline fn Ruler.patch_samples(self, line: u8) -> [u32; patch.side * samples_per_dot] {
  claim every pixel in result { pixel < @extent }
  claim never panics

  pixels = @samples(line)
  var in_order = [u32(0); patch.side * samples_per_dot]
  for i in 0..in_order.size {
    in_order[i] = pixels[i % samples_per_dot][i / samples_per_dot]
  }

  in_order
}

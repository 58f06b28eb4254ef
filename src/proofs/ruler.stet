// Why rounding never takes a sample outside the columns that are fetched for it.
part of ruler

spec fn Ruler.position(self, line: u8, dot: Int, sample: Int) -> F64 {
  require 0 <= dot < dot_lanes

  spread = max(@dot_pixels / 4.0 - 0.5, 0.0)
  center = @first_dot + (F64(Int(line) * patch.side) + F64(dot)) * @dot_pixels
  if sample == 0 { center - spread } else if sample == 1 { center } else { center + spread }
}

pub spec fn Ruler.are_samples(self, pixels: Samples, line: u8) -> Bool {
  every sample in 0..samples_per_dot {
    every dot in 0..dot_lanes {
      pixels[sample][dot] == @position(line, dot, sample).to_int_clamped(0, @extent - 1)
    }
  }
}

// Whether its numbers are small enough that rounding moves a sample by far less than a pixel.
pub spec fn Ruler.is_precise(self) -> Bool {
  @first_dot.abs() <= 1e11 and min_dot_pixels <= @dot_pixels <= 1e10
}

// Whether these columns of a picture include all that the span touches.
pub spec fn are_under(columns: Range, span: Span, width: Extent) -> Bool {
  columns.start <= span.start.to_int_clamped(0, width - 1)
    and span.end.to_int_clamped(0, width - 1) < columns.end
}

proof fn pixels_keep_order(a: F64, b: F64, width: Extent) {
  require a <= b
  claim a.to_int_clamped(0, width - 1) <= b.to_int_clamped(0, width - 1)
}

proof fn inset_is_inside(start: F64, end: F64, inset: F64, dots: F64) {
  require start.abs() <= 1e10, end.abs() <= 1e10, 1.0 <= inset <= 4.0, 18.0 <= dots <= 765.0

  spec dot_pixels = (end - start) / (dots + 2.0 * inset)

  require dot_pixels >= min_dot_pixels

  spec first_dot = start + (inset + 0.5) * dot_pixels
  claim first_dot.abs() <= 1e11, dot_pixels <= 1e10
  claim start <= first_dot - dot_pixels / 2.0
  claim first_dot - dot_pixels / 2.0 + dots * dot_pixels <= end
}

pub proof fn patches_are_inside(span: Span, inset: F64, side: Side, width: Extent, columns: Range) {
  spec axis = Ruler(span, inset, side, width)

  require span.start.abs() <= 1e10, span.end.abs() <= 1e10, 1.0 <= inset <= 4.0
  require axis.dot_pixels >= min_dot_pixels, are_under(columns, span, width)

  claim axis.is_precise(), are_under(columns, axis.span(side), width)

  inset_is_inside(span.start, span.end, inset, F64(side * patch.side))
}

proof fn dot_is_inside(first_dot: F64, dot_pixels: F64, dot: F64, dots: F64) {
  require first_dot.abs() <= 1e11, min_dot_pixels <= dot_pixels <= 1e10
  require 0.0 <= dot <= dots - 0.99, 1.0 <= dots <= 765.0

  spec spread = max(dot_pixels / 4.0 - 0.5, 0.0)
  spec start = first_dot - dot_pixels / 2.0
  spec center = first_dot + dot * dot_pixels
  claim start <= center - spread <= start + dots * dot_pixels
  claim start <= center <= start + dots * dot_pixels
  claim start <= center + spread <= start + dots * dot_pixels
}

// Whether the samples of each pair of patches, up to the one that starts at `last`, are in the
// columns.
pub spec fn Ruler.keeps_to(self, columns: Range, last: u8) -> Bool {
  opaque
  every line in 0..last + 1 { @pair_keeps_to(columns, u8(line)) }
}

pub spec fn Ruler.pair_keeps_to(self, columns: Range, line: u8) -> Bool {
  opaque
  every sample in 0..samples_per_dot {
    every dot in 0..2 * patch.side {
      columns.start <= @position(line, dot, sample).to_int_clamped(0, @extent - 1) < columns.end
    }
  }
}

proof fn sample_is_inside(
  axis: Ruler,
  side: Side,
  columns: Range,
  line: u8,
  dot: Int,
  sample: Int,
) {
  require axis.is_precise(), are_under(columns, axis.span(side), axis.extent)
  require line <= side - 2, 0 <= dot < 2 * patch.side

  spec position = axis.position(line, dot, sample)
  claim columns.start <= position.to_int_clamped(0, axis.extent - 1) < columns.end

  dot_is_inside(
    axis.first_dot,
    axis.dot_pixels,
    F64(Int(line) * patch.side) + F64(dot),
    F64(side * patch.side),
  )
  pixels_keep_order(axis.span(side).start, position, axis.extent)
  pixels_keep_order(position, axis.span(side).end, axis.extent)
}

pub proof fn samples_are_inside(axis: Ruler, side: Side, columns: Range) {
  require axis.is_precise(), are_under(columns, axis.span(side), axis.extent)
  claim axis.keeps_to(columns, u8(side - 2))

  prove every line in 0..side - 1 { axis.pair_keeps_to(columns, u8(line)) } by {
    prove every sample in 0..samples_per_dot {
      every dot in 0..2 * patch.side {
        columns.start
          <= axis.position(u8(line), dot, sample).to_int_clamped(0, axis.extent - 1)
          < columns.end
      }
    } by {
      sample_is_inside(axis, side, columns, u8(line), dot, sample)
    }
  }
}

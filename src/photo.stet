// A picture whose pixels are fetched when they're needed, so that it doesn't have to be in memory.
import io
import ./picture { Extent, Picture }

pub trait Photo {
  width(self) -> Extent
  height(self) -> Extent

  // Fills `pixels`, starting at pixel number `at`. They're numbered row by row.
  fetch(self, at: Size, edit pixels: [u8]) fails io.Error
}

pub Picture is Photo {
  fn width(self) -> Extent { @width }
  fn height(self) -> Extent { @height }
  fn fetch(self, at: Size, edit pixels: [u8]) { pixels.copy_from(@pixels[at..at + pixels.size]) }
}

// A picture whose pixels are fetched when they're needed, so that it doesn't have to be in memory.
import cores
import io
import ./crop { Region }
import ./picture { Extent, Picture }

pub type CoreCount = Int where 1 <= it <= max_cores

// A core takes as long to start as a megabyte takes to read, so only a large photo pays for a few.
const max_cores = 4
const min_shared_pixels = 4_000_000

// Each core keeps a few numbers for every row and column, which would outweigh a thin picture.
const min_shared_extent = 256

pub fn cores_for(width: Extent, height: Extent) -> CoreCount {
  if width * height < min_shared_pixels or min(width, height) < min_shared_extent {
    1
  } else {
    min(cores.count(), max_cores)
  }
}

pub trait Photo {
  width(self) -> Extent

  height(self) -> Extent
    claim @width() * result <= 1 << 56

  // Where it lies in the photo that it was cropped from, or all of it if it isn't a crop.
  original_region(self) -> Region { Region.of_all(self) }

  // How many cores are worth sharing its work among.
  core_count(self) -> CoreCount

  // Fills `pixels`, starting at pixel number `at`. They're numbered row by row.
  fetch(self, at: Size, edit pixels: [u8]) fails io.Error
    proved require at + pixels.size <= @width() * @height()
}

pub Picture is Photo {
  fn width(self) -> Extent { @width }
  fn height(self) -> Extent { @height }
  fn core_count(self) -> CoreCount { cores_for(@width, @height) }
  fn fetch(self, at: Size, edit pixels: [u8]) { pixels.copy_from(@pixels[at..at + pixels.size]) }
}

// The plain version of the search for a label, which has the whole picture in memory.
import ./frame
import ./picture { Picture }

pub fn find_lines(image: Picture) -> frame.Lines {
  (column_grays, row_grays) = average_grays(image)
  frame.find_lines(column_grays, row_grays)
}

// Returns the average of each column, and of each row.
pub fn average_grays(image: Picture) -> (List<F64>, List<F64>) {
  var column_totals = List.filled(image.width, 0), row_grays = List<F64>()
  for row in image.pixels.chunks(image.width) {
    var row_total = 0
    for x, gray in row {
      column_totals[x] += gray
      row_total += gray
    }

    row_grays.push(F64(row_total) / F64(image.width))
  }

  (column_totals.map(total => F64(total) / F64(image.height)), row_grays)
}

// A climate grid that the C module in c/ holds in memory. grid_file.c answers the port.
import glue
import grants

// The loaded grid, which is freed when the handle is dropped.
pub foreign type GridFile

// The upper limits are those of C's `int`.
pub type Rows = Int where 2 <= it < 1 << 31
pub type Columns = Int where 1 <= it < 1 << 31

// Rows run from the north pole to the south pole, and columns run east from the date line.
pub data Shape { rows: Rows, columns: Columns }

pub port GridFiles {
  GridFile.open(folder: grants.Readable, name: Str) -> GridFile fails glue.LibraryError
  GridFile.shape(self) readonly -> Shape

  // The percentages of the year that every cell has a rate for.
  GridFile.percents(self) readonly -> List<F64>

  // A cell's rates in mm/h. The loader refuses a file with a bad rate, and says where it is. This
  // guard doesn't take C's word for that.
  GridFile.rates(self, row: Int, column: Int) readonly -> List<F64>
    guarded claim result.all(rate => rate.is_finite() and rate >= 0.0)
}

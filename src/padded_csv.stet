// Reads and writes CSV whose cells may be padded with spaces and tabs, while a quoted name keeps
// its own. The csv library can only keep all of a cell's spaces, or drop them all.
import csv

const padding = ascii_set(" \t")

// `columns` are the header's names, trimmed and in lower case.
pub type Table { strict_csv: Text, pub readonly columns: List<Text> }

// `line` is the one that the row starts on. Only the last row can lack a line ending.
pub data Row { line: Size, cells: List<Text>, has_line_ending: Bool }

// Reads only the header, so a malformed row isn't found until `each_row` reaches it.
pub fn Table.open(input: Str) -> Table {
  // The library's reader would refuse padding outside a cell's quotes.
  strict_csv = csv.repair(input, ',', csv.Leniency { trim_around_quotes: true })
  var reader = csv.named_reader(strict_csv, ',')
  reader.rename_columns(name => name.trim().lower_ascii())
  columns = copy reader.names
  Table { strict_csv, columns }
}

// Each cell is trimmed, except that one in `exact_column` keeps everything between its quotes.
pub fn Table.each_row(self, exact_column: Size, handle: fn(Row)) {
  marks = Marks.find(@strict_csv, exact_column)
  var reader = csv.named_reader(@strict_csv, ',')
  while reader.next() {
    is_quoted = marks.quoted_rows.has(reader.row_number)
    cells: List<Text> = List.filled_by(reader.row.size, column => {
      cell = reader.row[column]
      Text(if column == exact_column and is_quoted { cell[..] } else { cell.trim_chars(padding) })
    })

    handle(Row { line: reader.line, cells, has_line_ending: reader.row_number <= marks.ended_rows })
  }
}

// What the library's reader doesn't say: which rows have quotes in one column, and how many have a
// line ending. Rows are counted as in `csv.Reader.row_number`.
data Marks { quoted_rows: Set<Int>, ended_rows: Int }

fn Marks.find(strict_csv: Str, wanted_column: Size) -> Marks {
  var quoted_rows = Set<Int>(), row = 1, column = 0, is_in_quotes = false
  for byte in strict_csv.bytes {
    match byte {
      '"' => {
        is_in_quotes = not is_in_quotes
        if column == wanted_column { quoted_rows.add(row) }
      }
      ',' if not is_in_quotes => column += 1
      '\n' if not is_in_quotes => (row, column) = (row + 1, 0)
      else => {}
    }
  }

  Marks { quoted_rows, ended_rows: row - 1 }
}

// Writes a row whose first cell `each_row` can read back exactly. The library wouldn't quote that
// cell for its outer spaces, which would then be taken for padding.
pub fn add_row(edit output: Text, exact_cell: Str, other_cells: [Text]) {
  if exact_cell.trim_chars(padding) == exact_cell {
    csv.add_exact_row(edit output, [Text(exact_cell)] + other_cells, ',', :lf)
  } else {
    output.add("\"{exact_cell.replace("\"", "\"\"")}\",")
    csv.add_exact_row(edit output, other_cells, ',', :lf)
  }
}

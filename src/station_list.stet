// A batch's input: which columns it may have, and what they ask about.
import ./padded_csv { Row, Table }

pub type Column = name | latitude | longitude | ghz | availability | margin | elevation

const required_columns: List<Column> = [:name, :latitude, :longitude, :ghz]

// What a batch asks about, which its columns decide.
pub type Layout = targets | margins | audit

fn Layout.of(columns: [Column]) -> Layout? {
  if not required_columns.all(column => columns.has(column)) { return none }
  match (columns.has(:availability), columns.has(:margin)) {
    (true, false) => :targets
    (false, true) => :margins
    (true, true) => :audit
    (false, false) => none
  }
}

pub data BadHeader {}

pub BadHeader is Shown {
  fn text(self) -> LogLine {
    "the columns must be name, latitude, longitude, ghz, availability or margin or both, and optionally elevation"
  }
}

pub type StationList { table: Table, columns: List<Column>, pub readonly layout: Layout }

pub fn StationList.open(input: Str) -> StationList {
  table = Table.open(input)

  // An unknown column is refused, or a misspelled `elevation` would quietly give the wrong margin.
  columns: List<Column> = table.columns.map(name => Column.from_name(name) else fail BadHeader {})
  layout = Layout.of(columns) else fail BadHeader {}
  StationList { table, columns, layout }
}

pub fn StationList.each_entry(self, handle: fn(Entry)) {
  name_column = @columns.find(:name) else panic("every layout has a name")
  @table.each_row(name_column, row => handle(Entry { row, columns: @columns }))
}

// One station's row. Its cells stay as text, so that a bad one spoils only its own row.
pub type Entry { pub readonly row: read Row, columns: [Column] }

// Returns none only if the list has no such column. An empty cell is "".
pub fn Entry.optional_cell(self, column: Column) -> Str? { @row.cells[try @columns.find(column)] }

pub fn Entry.cell(self, column: Column) -> Str {
  @optional_cell(column) else panic("the list's layout has this column")
}

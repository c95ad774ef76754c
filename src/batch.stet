// Answers a CSV list of stations from one loaded grid.
import csv
import ./attenuation { Elevation }
import ./availability
import ./climate { Climate }
import ./elevations
import ./held
import ./purchase { Purchase }
import ./query { Answer, Audit, BadQuery, NoMargin, Query, Station }
import ./steps { Step }

// The cells stay as text, so that a bad one spoils only its own row.
data Row {
  name: Text,
  latitude: Text,
  longitude: Text,
  ghz: Text,
  availability: Text = "",
  margin: Text = "",
}

Row is csv.Csv

// What a batch asks about, which its columns decide.
type Layout = targets | margins | audit

// Any other column is refused, since a misspelled `elevation` would quietly give the wrong margin.
fn Layout.of_header(names: [Text]) -> Layout {
  columns = names.filter(name => name != "elevation").sorted()
  match columns {
    ["availability", "ghz", "latitude", "longitude", "name"] => :targets
    ["ghz", "latitude", "longitude", "margin", "name"] => :margins
    ["availability", "ghz", "latitude", "longitude", "margin", "name"] => :audit
    else => fail BadQuery {
      message: "the columns must be name, latitude, longitude, ghz, availability or margin or both, and optionally elevation",
    }
  }
}

const answer_headings: List<Text> = ["rain_mm_per_hour", "margin_db"]
const purchase_headings: List<Text> = ["availability_bought", "at_least", "outage_minutes"]

fn Layout.headings(self) -> List<Text> {
  match self {
    :targets => answer_headings
    :margins => purchase_headings
    :audit => answer_headings + purchase_headings + ["spare_db"]
  }
}

// `table` has a row for each station, in order. Wherever a figure is empty, `problems` has a line
// that says why. A `warning` isn't a failure.
pub data Report { table: Text, problems: List<LogLine>, warning: LogLine? }

pub fn report(climate: Climate, input: Str, given_elevation: Elevation?, step: Step) -> Report {
  // `trim_cells` drops the spaces around a bare cell, but the reader refuses those outside quotes.
  strict_csv = csv.repair(input, ',', csv.Leniency { trim_around_quotes: true })
  var rows = csv.named_reader(strict_csv, ','), problems = List<LogLine>()
  rows.rename_columns(name => name.trim().lower_ascii())
  layout = Layout.of_header(rows.names)
  options = csv.RecordOptions { allow_missing: ["availability", "margin"], trim_cells: true }

  name_column = rows.names.find("name") else panic("every layout has a name")
  quoted_names = rows_with_quotes(strict_csv, name_column)
  var output = "", last_line: Size? = none
  add_row(edit output, "name", layout.headings())
  while rows.next() {
    row = rows.decode<Row>(options)
    elevation_cell = rows.get("elevation").map(cell => cell.trim_chars(blanks))
    figures = row.figures(layout, climate, elevation_cell, given_elevation, step) catch e {
      Figures.refused(layout.headings(), "{e}")
    }

    // Decoding trims every cell, even inside its quotes.
    name = if quoted_names.has(rows.row_number) { rows.row[name_column] } else { row.name }
    add_row(edit output, name, figures.cells)
    for problem in figures.problems { problems.push("line {rows.line}: {problem}") }
    last_line = rows.line
  }

  // A number that's lost its last digits is still a number, so this is the only sign of a cut.
  var warning: LogLine? = none
  if last_line is some(line) and not input.ends_with("\n") {
    warning = "line {line}: this row has no line ending, and may be cut short"
  }

  Report { table: output, problems, warning }
}

// Finds the rows whose cell in this column is in quotes, which the reader doesn't say. They're
// numbered as in `csv.Reader.row_number`.
fn rows_with_quotes(strict_csv: Str, wanted_column: Size) -> Set<Int> {
  var found = Set<Int>(), row = 1, column = 0, is_in_quotes = false
  for byte in strict_csv.bytes {
    match byte {
      '"' => {
        is_in_quotes = not is_in_quotes
        if column == wanted_column { found.add(row) }
      }
      ',' if not is_in_quotes => column += 1
      '\n' if not is_in_quotes => (row, column) = (row + 1, 0)
      else => {}
    }
  }

  found
}

const blanks = ascii_set(" \t")

// The library doesn't quote a cell for its outer spaces, which a reader like ours would drop.
fn add_row(edit output: Text, name: Str, cells: [Text]) {
  if name.trim_chars(blanks) == name {
    csv.add_exact_row(edit output, [Text(name)] + cells, ',', :lf)
  } else {
    output.add("\"{name.replace("\"", "\"\"")}\",")
    csv.add_exact_row(edit output, cells, ',', :lf)
  }
}

// Cells of a row's output, and the reasons for any that are empty.
data Figures { cells: List<Text>, problems: List<LogLine> = [] }

fn Figures.refused(headings: [Text], problem: LogLine) -> Figures {
  Figures { cells: List.filled(headings.size, Text("")), problems: [problem] }
}

fn Figures.of_answer(answer: Answer) -> Figures {
  Figures { cells: [answer.rate.text(), answer.margin.text()] }
}

fn Figures.of_purchase(purchase: Purchase) -> Figures {
  match purchase {
    :bought(bought) => Figures {
      cells: [
        availability.format(bought.availability),
        if bought.is_at_least { "yes" } else { "no" },
        "{availability.outage_minutes(bought.availability)}",
      ],
    }
    :too_small(problem) => Figures.refused(purchase_headings, problem.text())
  }
}

// Each half stands alone, so one may be empty while the other isn't.
fn Figures.of_audit(audit: Audit, climate: Climate) -> Figures {
  needed = match audit.answer {
    some(answer) => Figures.of_answer(answer)
    none => Figures.refused(answer_headings, NoMargin.too_strict(climate.rarest_percent).text())
  }

  bought = Figures.of_purchase(audit.purchase)
  Figures {
    cells: needed.cells + bought.cells + [audit.spare?.text() else ""],
    problems: needed.problems + bought.problems,
  }
}

// A failure leaves all of the row's figures empty.
fn Row.figures(
  self,
  layout: Layout,
  climate: Climate,
  elevation_cell: Str?,
  given_elevation: Elevation?,
  step: Step,
) -> Figures {
  elevation = elevations.of_row(elevation_cell, given_elevation)
  station = Station.parse(@latitude, @longitude, @ghz, elevation, step)
  match layout {
    :targets => Figures.of_answer(Query.parse(station, @availability).answer(climate))
    :margins => Figures.of_purchase(station.buy(climate, held.parse(@margin)))
    :audit => {
      audit = Query.parse(station, @availability).audit(climate, held.parse(@margin))
      Figures.of_audit(audit, climate)
    }
  }
}

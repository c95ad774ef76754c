// Answers a CSV list of stations from one loaded grid.
import csv
import ./attenuation { Elevation }
import ./climate { Climate }
import ./query { Answer, BadQuery, Query, Station }

// The cells stay as text, so that a bad one spoils only its own row.
data Row {
  name: Text,
  latitude: Text,
  longitude: Text,
  ghz: Text,
  availability: Text,
  elevation: Text?,
}

Row is csv.Csv

// Any other column is refused, since a misspelled `elevation` would quietly give the wrong margin.
fn check_header(names: [Text]) {
  columns = names.filter(name => name != "elevation").sorted()
  if columns != ["availability", "ghz", "latitude", "longitude", "name"] {
    fail BadQuery {
      message: "the columns must be name, latitude, longitude, ghz, availability and optionally elevation",
    }
  }
}

// `table` has a row for each station, in order. One that was refused has no figures there, and has
// a line in `problems`.
pub data Report { table: Text, problems: List<LogLine> }

pub fn report(climate: Climate, input: Str, usual_elevation: Elevation) -> Report {
  // `trim_cells` drops the spaces around a bare cell, but the reader refuses those outside quotes.
  strict_csv = csv.repair(input, ',', csv.Leniency { trim_around_quotes: true })
  var rows = csv.named_reader(strict_csv, ','), problems = List<LogLine>()
  rows.rename_columns(name => name.trim().lower_ascii())
  check_header(rows.names)

  var output = csv.Writer.for_programs(',', line_ending: :lf)
  output.write_row(["name", "rain_mm_per_hour", "margin_db"])
  while rows.next() {
    row = rows.decode<Row>(csv.RecordOptions { allow_missing: ["elevation"], trim_cells: true })
    answer = row.answer(climate, usual_elevation) catch e {
      problems.push("line {rows.line}: {e}")
      output.write_row([row.name, "", ""])
      continue
    }

    output.write_row([row.name, answer.rate.text(), answer.margin.text()])
  }

  Report { table: output.take_text(), problems }
}

fn Row.answer(self, climate: Climate, usual_elevation: Elevation) -> Answer {
  elevation = if @elevation is some(text) { query.parse_elevation(text) } else { usual_elevation }
  Query.parse(Station.parse(@latitude, @longitude, @ghz, elevation), @availability).answer(climate)
}

// Answers a CSV list of stations from one loaded grid.
import ./attenuation { Elevation }
import ./availability
import ./climate { Climate }
import ./elevations
import ./held_margin
import ./padded_csv
import ./purchase { Purchase }
import ./query { Answer, Audit, Query, Station }
import ./station_list { Entry, Layout, StationList }
import ./units { Step, format_decibels, format_rate }

// `table` has a row for each station, in order. Wherever a figure is empty, `problems` has a line
// that says why. A `warning` isn't a failure.
pub data Report { table: Text, problems: List<LogLine> = [], warning: LogLine? = none }

pub fn report(climate: Climate, input: Str, given_elevation: Elevation?, step: Step) -> Report {
  list = StationList.open(input)
  var report = Report.new(list.layout)
  list.each_entry(entry => {
    figures = Figures.of_entry(entry, list.layout, climate, given_elevation, step) catch e {
      Figures.refused(headings(list.layout), "{e}")
    }

    report.add(entry, figures)
  })

  report
}

fn Report.new(layout: Layout) -> Report {
  var table = ""
  padded_csv.add_row(edit table, "name", headings(layout))
  Report { table }
}

fn Report.add(edit self, entry: Entry, figures: Figures) {
  padded_csv.add_row(edit @table, entry.cell(:name), figures.cells)
  for problem in figures.problems { @problems.push("line {entry.row.line}: {problem}") }

  // A number that's lost its last digits is still a number, so this is the only sign of a cut.
  if not entry.row.has_line_ending {
    @warning = "line {entry.row.line}: this row has no line ending, and may be cut short"
  }
}

const answer_headings: List<Text> = ["rain_mm_per_hour", "margin_db"]
const purchase_headings: List<Text> = ["availability_bought", "at_least", "outage_minutes"]

fn headings(layout: Layout) -> List<Text> {
  match layout {
    :targets => answer_headings
    :margins => purchase_headings
    :audit => answer_headings + purchase_headings + ["spare_db"]
  }
}

// Cells of a row's output, and the reasons for any that are empty.
data Figures { cells: List<Text>, problems: List<LogLine> = [] }

// A failure leaves all of the row's figures empty.
fn Figures.of_entry(
  entry: Entry,
  layout: Layout,
  climate: Climate,
  given_elevation: Elevation?,
  step: Step,
) -> Figures {
  elevation = elevations.of_row(entry.optional_cell(:elevation), given_elevation)
  station =
    Station.parse(entry.cell(:latitude), entry.cell(:longitude), entry.cell(:ghz), elevation, step)
  match layout {
    :targets => Figures.of_answer(Query.parse(station, entry.cell(:availability)).answer(climate))
    :margins => Figures.of_purchase(station.buy(climate, held_margin.parse(entry.cell(:margin))))
    :audit => {
      query = Query.parse(station, entry.cell(:availability))
      Figures.of_audit(query.audit(climate, held_margin.parse(entry.cell(:margin))))
    }
  }
}

fn Figures.refused(headings: [Text], problem: LogLine) -> Figures {
  Figures { cells: List.filled(headings.size, Text("")), problems: [problem] }
}

fn Figures.of_answer(answer: Answer) -> Figures {
  match answer {
    :need(need) => Figures { cells: [format_rate(need.rate), format_decibels(need.margin)] }
    :too_strict(problem) => Figures.refused(answer_headings, problem.text())
  }
}

fn Figures.of_purchase(purchase: Purchase) -> Figures {
  match purchase {
    :bought(bought) => Figures {
      cells: [
        availability.format(bought.availability),
        if bought.is_at_least { "yes" } else { "no" },
        "{availability.outage_minutes(bought.availability)}",
      ],
    }
    :too_small(problem) => Figures.refused(purchase_headings, problem.text())
  }
}

// Each half stands alone, so one may be empty while the other isn't.
fn Figures.of_audit(audit: Audit) -> Figures {
  needed = Figures.of_answer(audit.answer)
  bought = Figures.of_purchase(audit.purchase)
  Figures {
    cells: needed.cells + bought.cells + [audit.spare.map(spare => format_decibels(spare)) else ""],
    problems: needed.problems + bought.problems,
  }
}

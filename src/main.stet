// The command line. README.md has examples.
must be proved

import cli
import csv
import grants
import io
import system
import ./attenuation { Elevation }
import ./availability
import ./batch
import ./climate { BadCell, BadGrid, Climate }
import ./elevations
import ./held_margin { BadHeldMargin }
import ./purchase { TooSmall }
import ./query { BadQuery, Query, Station, TooStrict }
import ./station_list { BadHeader }
import ./steps { BadStep }
import ./units { HeldMargin, Step, format_decibels, format_rate }

// Says how much margin a satellite ground station needs against rain, or what a margin buys.
data Options {
  grids: cli.File,        // the folder that holds the climate grids
  grid: Text,             // which of its files to load
  elevation: Elevation?,  // of the satellite above the horizon, 30 by default
  step: Text = "0.01",    // round each margin that's needed up to a multiple of this
  command: Command,
}

type Command =
  // report one station's margin
  | station(latitude: Text, longitude: Text, ghz: Text, availability: Text)
  // report the availability that one station's margin, in dB, buys
  | availability(latitude: Text, longitude: Text, ghz: Text, margin: Text)
  // report on each station in the CSV on standard input
  | batch

Options is cli.Cli {
  grids as "--grids FOLDER",
  grid as "--grid NAME",
  elevation as "--elevation DEGREES",
  step as "--step DB",
  command as "COMMAND"
}

// How a run ends. `cli.report` also exits with 2, for a command line that it can't read.
table Exit   | code: u8 {
  answered   | 0  // Every figure that was asked for was printed.
  unanswered | 1  // The grid can't give some figure, a batch's row is bad, or its table was lost.
  bad_input  | 2  // The command line or the CSV is wrong, so nothing was answered.
}

// What can go wrong with a batch's standard input and output.
type StreamError = unreadable(io.Error) | not_utf8 | output_lost(io.Error)

fn main() -> u8 {
  options = cli.read<Options>("rainfade") catch e { return cli.report(e) }
  exit = run(options) catch e {
    match e {
      BadStep(_) | BadQuery(_) | BadHeldMargin(_) | BadHeader(_) => give_up(:bad_input, "{e}")
      csv.ParseError(problem) => give_up(:bad_input, system.unquoted_line("{problem}"))
      StreamError(:unreadable(reason)) => give_up(:bad_input, "{reason}")
      StreamError(:not_utf8) => give_up(:bad_input, "the stations aren't UTF-8 text")
      BadCell(_) | TooStrict(_) | TooSmall(_) => give_up(:unanswered, "{e}")
      StreamError(:output_lost(reason)) => give_up(:unanswered, "output was lost: {reason}")
      BadGrid(problem) => {
        // This can't use `tell`, as a LogLine that began with the name would put it in quotes.
        Log.line("{prefix} {options.grid}: {problem}")
        :unanswered
      }
    }
  }

  exit.code
}

fn give_up(exit: Exit, reason: LogLine) -> Exit {
  tell(reason)
  exit
}

const prefix: LogLine = "rainfade:"

fn tell(message: LogLine) { Log.line("{prefix} {message}") }

// A bad value on the command line is refused before the grid is opened.
fn run(options: Options) -> Exit {
  step = steps.parse(options.step)
  elevation = elevations.or_usual(options.elevation)

  // This is all that the C module's sandbox lets it read, beyond the system's own files.
  folder = grants.readable(options.grids.path())
  match options.command {
    :station(latitude, longitude, ghz, target) => {
      query = Query.parse(Station.parse(latitude, longitude, ghz, elevation, step), target)
      report_station(Climate.open(folder, options.grid), query)
    }
    :availability(latitude, longitude, ghz, decibels) => {
      station = Station.parse(latitude, longitude, ghz, elevation, step)
      held = held_margin.parse(decibels)
      report_availability(Climate.open(folder, options.grid), station, held)
    }
    :batch => report_batch(Climate.open(folder, options.grid), options.elevation, step)
  }
}

fn report_station(climate: Climate, query: Query) -> Exit {
  need = match query.answer(climate) {
    :need(need) => need
    :too_strict(problem) => fail problem
  }

  Console.print("availability: {availability.format(query.target)}")
  print_link(query.station)
  Console.print("rain rate: {format_rate(need.rate)} mm/h")
  Console.print("fade margin: {format_decibels(need.margin)} dB")
  :answered
}

fn report_availability(climate: Climate, station: Station, held: HeldMargin) -> Exit {
  bought = match station.buy(climate, held) {
    :bought(bought) => bought
    :too_small(problem) => fail problem
  }

  (at_least, at_most) = if bought.is_at_least { ("at least ", "at most ") } else { ("", "") }
  minutes = availability.outage_minutes(bought.availability)
  Console.print("margin held: {format_decibels(held)} dB")
  print_link(station)
  Console.print("availability: {at_least}{availability.format(bought.availability)}")
  Console.print("outage: {at_most}{minutes} minutes a year")
  :answered
}

fn print_link(station: Station) {
  Console.print("link: {station.frequency} GHz at {station.elevation} degrees of elevation")
}

fn report_batch(climate: Climate, elevation: Elevation?, step: Step) -> Exit {
  bytes = io.read_stdin() catch e { fail StreamError.unreadable(e) }
  input = bytes.utf8() else fail StreamError.not_utf8
  report = batch.report(climate, input, elevation, step)
  io.write_stdout(report.table) catch e { fail StreamError.output_lost(e) }
  for problem in report.problems { tell(problem) }
  if report.warning is some(warning) { tell(warning) }
  if report.problems.is_empty() { :answered } else { :unanswered }
}

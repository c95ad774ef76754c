// The command line. README.md has examples.
must be proved

import cli
import grants
import io
import system
import ./attenuation { Elevation }
import ./availability
import ./batch
import ./climate { Climate }
import ./elevations
import ./held_margin
import ./query { Query, Station }
import ./steps
import ./units { HeldMargin, Step, format_decibels, format_rate }

// Says how much margin a satellite ground station needs against rain, or what a margin buys.
data Options {
  grids: cli.File,        // the folder that holds the climate grids
  grid: Text,             // which of its files to load
  elevation: Elevation?,  // of the satellite above the horizon, 30 by default
  step: Text = "0.01",    // round each margin that's needed up to a multiple of this
  command: Command,
}

type Command =
  // report one station's margin
  | station(latitude: Text, longitude: Text, ghz: Text, availability: Text)
  // report the availability that one station's margin, in dB, buys
  | availability(latitude: Text, longitude: Text, ghz: Text, margin: Text)
  // report on each station in the CSV on standard input
  | batch

Options is cli.Cli {
  grids as "--grids FOLDER",
  grid as "--grid NAME",
  elevation as "--elevation DEGREES",
  step as "--step DB",
  command as "COMMAND"
}

fn print_link(station: Station) {
  Console.print("link: {station.frequency} GHz at {station.elevation} degrees of elevation")
}

fn report_station(climate: Climate, query: Query) -> u8 {
  answer = query.answer(climate) catch e { return io.report(1, "rainfade: {e}") }
  need = match answer {
    :need(need) => need
    :too_strict(problem) => return io.report(1, "rainfade: {problem}")
  }

  Console.print("availability: {availability.format(query.target)}")
  print_link(query.station)
  Console.print("rain rate: {format_rate(need.rate)} mm/h")
  Console.print("fade margin: {format_decibels(need.margin)} dB")
  0
}

fn report_availability(climate: Climate, station: Station, held: HeldMargin) -> u8 {
  purchase = station.buy(climate, held) catch e { return io.report(1, "rainfade: {e}") }
  bought = match purchase {
    :bought(bought) => bought
    :too_small(problem) => return io.report(1, "rainfade: {problem}")
  }

  (at_least, at_most) = if bought.is_at_least { ("at least ", "at most ") } else { ("", "") }
  minutes = availability.outage_minutes(bought.availability)
  Console.print("margin held: {format_decibels(held)} dB")
  print_link(station)
  Console.print("availability: {at_least}{availability.format(bought.availability)}")
  Console.print("outage: {at_most}{minutes} minutes a year")
  0
}

fn report_batch(climate: Climate, elevation: Elevation?, step: Step) -> u8 {
  bytes = io.read_stdin() catch e { return io.report(2, "rainfade: {e}") }
  input = bytes.utf8() else return io.report(2, "rainfade: the stations aren't UTF-8 text")
  report = batch.report(climate, input, elevation, step) catch e {
    return io.report(2, "rainfade: {system.unquoted_line("{e}")}")
  }

  io.write_stdout(report.table) catch e { return io.report(1, "rainfade: output was lost: {e}") }
  for problem in report.problems { Log.line("rainfade: {problem}") }
  if report.warning is some(warning) { Log.line("rainfade: {warning}") }
  if report.problems.is_empty() { 0 } else { 1 }
}

fn run(options: Options) -> u8 {
  step = steps.parse(options.step) catch e { return io.report(2, "rainfade: {e}") }
  elevation = elevations.or_usual(options.elevation)

  // This is all that the C module's sandbox lets it read, beyond the system's own files.
  folder = grants.readable(options.grids.path())
  match options.command {
    :station(latitude, longitude, ghz, target) => {
      query = Query.parse(
        Station.parse(latitude, longitude, ghz, elevation, step),
        target,
      ) catch e {
        return io.report(2, "rainfade: {e}")
      }

      report_station(Climate.open(folder, options.grid), query)
    }
    :availability(latitude, longitude, ghz, decibels) => {
      station = Station.parse(latitude, longitude, ghz, elevation, step) catch e {
        return io.report(2, "rainfade: {e}")
      }

      held = held_margin.parse(decibels) catch e { return io.report(2, "rainfade: {e}") }
      report_availability(Climate.open(folder, options.grid), station, held)
    }
    :batch => report_batch(Climate.open(folder, options.grid), options.elevation, step)
  }
}

fn main() -> u8 {
  options = cli.read<Options>("rainfade") catch e { return cli.report(e) }
  run(options) catch e { io.report(1, "rainfade: {options.grid}: {e}") }
}

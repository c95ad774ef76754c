// What the tests in this folder share. They run the real main, with the real C module.
import server/scenarios { CommandResult, run_command }
import ../main

pub fn with_tool(scene: fn()) { scenarios.run(main.main, autostart: false, scene) }

// Runs any command on a grid from testdata/grids. It gets `input` exactly as it's written.
pub fn run_on(grid: Str, arguments: Str, input: [u8] = []) -> CommandResult {
  run_command("--grids testdata/grids --grid {grid} {arguments}", input: input)
}

// Gives each row a line ending, including the last.
pub fn lines(rows: [Str]) -> Text { "{rows.join("\n")}\n" }

// What any command prints when it gives up.
pub fn refused(exit_code: u8, message: Str) -> CommandResult {
  CommandResult { exit_code, stderr: "rainfade: {message}\n" }
}

// What `station` prints.
pub fn reported(percent: Str, ghz: Int, elevation: Int, rate: Str, margin: Str) -> CommandResult {
  stdout = """
    availability: {percent}%
    link: {ghz} GHz at {elevation} degrees of elevation
    rain rate: {rate} mm/h
    fade margin: {margin} dB

    """

  CommandResult { stdout }
}

// What `availability` prints.
pub fn bought(
  held: Str,
  ghz: Int,
  elevation: Int,
  availability: Str,
  minutes: Str,
) -> CommandResult {
  stdout = """
    margin held: {held} dB
    link: {ghz} GHz at {elevation} degrees of elevation
    availability: {availability}
    outage: {minutes} minutes a year

    """

  CommandResult { stdout }
}

// The columns of a batch of targets, and the first line of each kind of table.
pub const header = "name,latitude,longitude,ghz,availability"
pub const report_header = "name,rain_mm_per_hour,margin_db"
pub const margins_header = "name,availability_bought,at_least,outage_minutes"

pub const audit_header =
  "name,rain_mm_per_hour,margin_db,availability_bought,at_least,outage_minutes,spare_db"

// The columns after ghz for each kind of batch, a good row's cells in them, and how many figures
// that row gets.
pub const batch_kinds: List<(Text, Text, Int)> = [
  ("availability", "99.5%", 2),
  ("margin", "20", 3),
  ("availability,margin", "99.5%,20", 6),
]

// The messages that tests of several subjects expect.
pub const too_small = "the margin buys no availability here, as that takes at least 4.68 dB"
pub const bad_margin = "the margin must be a number of dB from 0 to 100000, with no unit"
pub const no_elevation = "the elevation cell is empty, so fill in the elevation or give --elevation"

pub fn cut_short_warning(line: Int) -> Text {
  "rainfade: line {line}: this row has no line ending, and may be cut short\n"
}

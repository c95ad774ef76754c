// Which elevation a station gets: its own, the one from `--elevation`, or the usual one.
import ./attenuation { Elevation }

const usual: Elevation = 30.0

pub type BadElevation = empty_cell | out_of_range

pub BadElevation is Shown {
  fn text(self) -> LogLine {
    match self {
      :empty_cell => "the elevation cell is empty, so fill in the elevation or give --elevation"
      :out_of_range => "the elevation must be a number of degrees from 5 to 90"
    }
  }
}

// For a station that has no cell for its elevation, such as one on the command line.
pub fn or_usual(option: Elevation?) -> Elevation { option else usual }

// For a row of a batch. `cell` is none if the batch has no elevation column.
pub fn of_row(cell: Str?, option: Elevation?) -> Elevation {
  text = cell else return or_usual(option)

  // An empty cell may have been forgotten, so only an elevation that was given can stand in for it.
  if text.is_empty() { return option else fail BadElevation.empty_cell }
  parse(text) else fail BadElevation.out_of_range
}

fn parse(text: Str) -> Elevation? { Elevation.of(try text.to_float()) }

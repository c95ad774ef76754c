// Fetches the cells around a place from a loaded grid, and refuses any that isn't a rain curve.
import grants
import system
import ./curve { Curve, Levels, Rarity, rarity_of }
import ./globe { Place, has_weight, surroundings }
import ./grid_file { GridFile, GridFiles, Shape }
import ./site { Site }
import ./units { Rate, max_rate }

const max_mm_per_hour = F64(max_rate) / 1000.0

// Why a grid couldn't be loaded, which refuses every station.
pub type BadGrid = unreadable(reason: Text) | bad_percents

pub BadGrid is Shown {
  fn text(self) -> LogLine {
    match self {
      :unreadable(reason) => "{system.unquoted_line(reason)}"
      :bad_percents => "the percents must fall from left to right, and be above 0 and at most 100"
    }
  }
}

// A fault in a loaded grid, which refuses only the stations that the cell has weight for.
pub type BadCell = too_heavy(row: Size, column: Size) | out_of_order(row: Size, column: Size)

pub BadCell is Shown {
  fn text(self) -> LogLine {
    match self {
      :too_heavy(row, column) =>
        "the cell in row {row + 1}, column {column + 1} has a rate above {max_mm_per_hour} mm/h"
      :out_of_order(row, column) =>
        "the cell in row {row + 1}, column {column + 1} has a rate that's lower than the one before"
    }
  }
}

// A grid that stays loaded for as long as this value lives.
pub type Climate { file: GridFile, shape: Shape, levels: Levels, pub readonly rarest_percent: F64 }

pub fn Climate.open(folder: grants.Readable, name: Str) -> Climate {
  claim if succeeds {
    any GridFiles.shape returned shape { result.shape == shape }
  }

  claim if succeeds {
    any GridFiles.percents returned percents {
      result.levels.size == percents.size
        and every level, percent in percents { rarity_of(percent) == result.levels[level] }
    }
  }

  file = GridFile.open(folder, name) catch e { fail BadGrid.unreadable(e.message) }
  percents = file.percents()
  rarities: List<Rarity> =
    percents.map(percent => rarity_of(percent) else fail BadGrid.bad_percents)
  levels = Levels.of(rarities) else fail BadGrid.bad_percents
  shape = file.shape()
  Climate { file, shape, levels, rarest_percent: percents[levels.size - 1] }
}

pub fn Climate.site(self, place: Place) -> Site {
  // **True neighbours.** Each corner is the grid's cell in that direction from the place.
  claim if succeeds {
    around = surroundings(@shape, place)
    was_read(result.north_west, around.north_row, around.west_column)
      and was_read(result.north_east, around.north_row, around.east_column)
      and was_read(result.south_west, around.south_row, around.west_column)
      and was_read(result.south_east, around.south_row, around.east_column)
      and result.southward == around.southward
      and result.eastward == around.eastward
      and result.north_west.levels == @levels
  }

  // **No weight, no say.** Such a cell isn't even read.
  claim before GridFiles.rates(_, row, column) { has_weight(@shape, place, row, column) }

  // A station is refused only for a fault in a cell that has weight, and is told which.
  claim if fails {
    fails BadCell.too_heavy(row, column) | BadCell.out_of_order(row, column)
      and has_weight(@shape, place, row, column)
      and was_faulty(row, column)
  }

  // **No bad cell is passed over,** however little weight it has, as a Curve's rates never fall.
  claim if succeeds {
    every row in 0..@shape.rows {
      every column in 0..@shape.columns {
        if has_weight(@shape, place, row, column) {
          was_read(result.north_west, row, column)
            or was_read(result.north_east, row, column)
            or was_read(result.south_west, row, column)
            or was_read(result.south_east, row, column)
        }
      }
    }
  }

  around = surroundings(@shape, place)
  Site {
    north_west: @cell(around.north_row, around.west_column),
    north_east: @cell(around.north_row, around.east_column),
    south_west: @cell(around.south_row, around.west_column),
    south_east: @cell(around.south_row, around.east_column),
    southward: around.southward,
    eastward: around.eastward,
  }
}

// The C module was asked for this row and column, and gave the curve's rates, none too heavy.
spec fn was_read(curve: Curve, row: Int, column: Int) -> Bool {
  any GridFiles.rates(_, asked_row, asked_column) returned raw_rates {
    asked_row == row
      and asked_column == column
      and curve.rates.size == raw_rates.size
      and every level, raw in raw_rates { raw <= 10_000.0 and is_nearest(curve.rates[level], raw) }
  }
}

// The C module gave this row and column a rate that's too heavy, or lower than the one before.
spec fn was_faulty(row: Int, column: Int) -> Bool {
  any GridFiles.rates(_, asked_row, asked_column) returned raw_rates {
    asked_row == row and asked_column == column and any level, raw in raw_rates {
      raw > 10_000.0 or (level > 0 and raw < raw_rates[level - 1])
    }
  }
}

spec fn is_nearest(rate: Rate, raw: F64) -> Bool { (F64(rate) - raw * 1000.0).abs() <= 0.500001 }

fn Climate.cell(self, row: Size, column: Size) -> Curve {
  proved require row < @shape.rows and column < @shape.columns
  claim before GridFiles.rates(_, asked_row, asked_column) {
    asked_row == row and asked_column == column
  }

  claim if succeeds { result.levels == @levels and was_read(result, row, column) }
  claim if fails { was_faulty(row, column) }
  claim if fails {
    fails BadCell.too_heavy(row, column) or fails BadCell.out_of_order(row, column)
  }

  raw_rates = @file.rates(row, column)
  rates = raw_rates.map(raw => thousandths(raw) else fail BadCell.too_heavy(row, column))
  if rates.size != @levels.size { panic("the C module gives one rate for each percentage") }
  if not rates.is_sorted() {
    // Rounding can't have put them out of order, so the fault is in C's rates.
    prove every level in 1..raw_rates.size {
      if raw_rates[level - 1] <= raw_rates[level] { rates[level - 1] <= rates[level] }
    } by {
      rounding_keeps_order(raw_rates[level - 1], raw_rates[level])
    }

    fail BadCell.out_of_order(row, column)
  }

  Curve { levels: @levels, rates }
}

// Rounds a raw rate, which is the C module's float in mm/h. Returns none for "no data".
fn thousandths(raw: F64) -> Rate? {
  proved require raw.is_finite() and raw >= 0.0
  claim (result is none) == (raw > 10_000.0)
  claim if result is some(rate) { is_nearest(rate, raw) }

  if raw > max_mm_per_hour { return none }
  Rate.of(try (raw * 1000.0).round().to_int())
}

proof fn rounding_keeps_order(light: F64, heavy: F64) {
  require light.is_finite() and light >= 0.0, heavy.is_finite() and heavy >= 0.0

  claim if light <= heavy and thousandths(heavy) is some(more) {
    thousandths(light) is some(less) and less <= more
  }

  if light <= heavy <= 10_000.0 { prove (light * 1000.0).round() <= (heavy * 1000.0).round() }
}

// Places on the Earth, and the cells of a grid that surround them.
import ./blend { Fraction }
import ./grid_file { Shape }

// Angles are in millionths of a degree, which is about 11 cm.
const degree = 1_000_000
const half_turn = 180 * degree
const full_turn = 360 * degree

pub type Latitude = Int where -90 * degree <= it <= 90 * degree
pub type Longitude = Int where -half_turn <= it < half_turn
pub data Place { latitude: Latitude, longitude: Longitude }

pub table BadPlace | message: LogLine {
  latitude         | "the latitude must be a number of degrees from -90 to 90"
  longitude        | "the longitude must be a number of degrees"
}

// North and east are positive. Longitudes wrap, so 190 is -170.
pub fn Place.parse(latitude: Str, longitude: Str) -> Place {
  claim succeeds
    == (latitude.to_float() is some(north)
      and -90.0 <= north <= 90.0
      and longitude.to_float() is not none)
  claim if succeeds {
    latitude.to_float() is some(north) and (F64(result.latitude) - north * 1e6).abs() <= 0.500001
  }

  north = latitude.to_float() else fail BadPlace.latitude
  if north.abs() > 90.0 { fail BadPlace.latitude }
  east = longitude.to_float() else fail BadPlace.longitude
  Place { latitude: millionths(north), longitude: wrap(millionths(east.floor_mod(360.0))) }
}

fn millionths(degrees: F64) -> Int {
  (degrees * F64(degree)).round().to_int() else panic("an angle is at most a full turn")
}

fn wrap(angle: Int) -> Longitude {
  claim (result - angle) % full_turn == 0

  (angle + half_turn).floor_mod(full_turn) - half_turn
}

pub fn Place.degrees_from_equator(self) -> F64 { F64(@latitude.abs()) / F64(degree) }

// A cell counts in a place's blend if it's less than a row away, and less than a column away going
// the short way round. On these scales, columns are a full turn apart, and rows are half a turn.
pub spec fn has_weight(shape: Shape, place: Place, row: Int, column: Int) -> Bool {
  down = ((90 * degree - place.latitude) * (shape.rows - 1) - row * half_turn).abs()
  across = ((place.longitude + 180 * degree) * shape.columns - column * full_turn).abs()
  0 <= row < shape.rows
    and 0 <= column < shape.columns
    and down < half_turn
    and min(across, shape.columns * full_turn - across) < full_turn
}

// The rows and the columns on either side of a place, and where it lies between them. A place
// that's exactly on a row or a column has that one on both sides, since the next has no weight.
pub data Surroundings {
  north_row: Size,
  south_row: Size,
  west_column: Size,
  east_column: Size,
  southward: Fraction,
  eastward: Fraction,
}

pub fn surroundings(shape: Shape, place: Place) -> Surroundings {
  // **True neighbours.** One step east of the last column is the first column.
  claim result.west_column < shape.columns
  claim if result.eastward.part > 0 {
    result.east_column
      == if result.west_column == shape.columns - 1 { 0 } else { result.west_column + 1 }
  } else {
    result.east_column == result.west_column
  }

  claim result.south_row == result.north_row + if result.southward.part > 0 { 1 } else { 0 }
  claim result.south_row < shape.rows

  // Going that far from the north-west cell leads exactly to the place.
  claim result.eastward.whole == 360 * degree and result.southward.whole == 180 * degree
  claim result.west_column * full_turn + result.eastward.part
    == (place.longitude + 180 * degree) * shape.columns
  claim result.north_row * half_turn + result.southward.part
    == (90 * degree - place.latitude) * (shape.rows - 1)

  // On these scales, columns are a full turn apart, and rows are half a turn.
  east = (place.longitude + half_turn) * shape.columns
  south = (90 * degree - place.latitude) * (shape.rows - 1)
  Surroundings {
    north_row: south / half_turn,
    south_row: south.ceil_div(half_turn),
    west_column: east / full_turn,
    east_column: east.ceil_div(full_turn) % shape.columns,
    southward: Fraction { part: u32(south % half_turn), whole: half_turn },
    eastward: Fraction { part: u32(east % full_turn), whole: full_turn },
  }
}

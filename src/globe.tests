// Its rows are at 90 N, 0 and 90 S, and its columns at 180 W, 90 W, 0 and 90 E.
const small = Shape { rows: 3, columns: 4 }

fn columns_around(longitude: Str) -> (Int, Int) {
  around = surroundings(small, Place.parse("0", longitude))
  (around.west_column, around.east_column)
}

fn rows_around(latitude: Str) -> (Int, Int) {
  around = surroundings(small, Place.parse(latitude, "0"))
  (around.north_row, around.south_row)
}

expect columns_around("10") == (2, 3)
expect columns_around("179.999999") == (3, 0)
expect columns_around("-179.999999") == (0, 1)
expect columns_around("180") == (0, 0)
expect columns_around("90") == (3, 3)
expect rows_around("90") == (0, 0)
expect rows_around("0") == (1, 1)
expect rows_around("-0.1") == (1, 2)
expect rows_around("-90") == (2, 2)

expect Place.parse("-18.1416", "178.4419")
  == Place { latitude: -18_141_600, longitude: 178_441_900 }

test "longitudes wrap" {
  expect Place.parse("0", each("-170", "190", "-530", "36190")).longitude == -170 * degree
  expect Place.parse("0", each("180", "-180", "179.9999999")).longitude == -180 * degree
  expect Place.parse("0", each("360", "-0", "-1e-30", "-0.0000001")).longitude == 0
}

type Turns = Int where -1000 <= it <= 1000

test "a place is read exactly, however many turns its longitude has" (place: Place, turns: Turns) {
  north = F64(place.latitude) / 1e6
  east = F64(place.longitude + turns * 360_000_000) / 1e6
  expect Place.parse(north.to_fixed(6), east.to_fixed(6)) == place
}

test "a place that isn't on Earth is refused" {
  expect Place.parse(each("90.0000001", "-91", "1e300", "nan", "", "51N"), "0") fails :latitude
  expect Place.parse("0", each("nan", "inf", "1e999", "", "3W")) fails :longitude
}

test "any finite longitude is somewhere" (east: F64) {
  if east.is_finite() { expect Place.parse("0", "{east}").latitude == 0 }
}

fn open_climate(name: Str) -> Climate { Climate.open(grants.readable("testdata/grids"), name) }

// These grids list 1% and 0.01% of the year.
fn Climate.rates(self, latitude: Str, longitude: Str) -> List<Rate> {
  site = @site(Place.parse(latitude, longitude))
  [9900, 9999].map(target => site.rate(target) else panic("the grid lists that percentage"))
}

test "a station on a cell gets that cell's rates" {
  climate = open_climate("small.grid")
  expect climate.rates("0", "90") == [6000, 60_000]
  expect climate.rates("90", "-90") == [0, 2000]
  expect climate.rates("-90", "0") == [1500, 7000]
}

test "each of the four cells counts by how near it is" {
  // It's a fifth of the way south from the equator, and a tenth of the way east from 90 W:
  // 0.8 * (0.9 * 20 + 0.1 * 40) + 0.2 * (0.9 * 6 + 0.1 * 7) = 18.82
  expect open_climate("small.grid").rates("-18", "-81") == [1970, 18_820]
}

test "a station near the date line is between the last column and the first" {
  climate = open_climate("small.grid")
  expect climate.rates("0", "135") == [8000, 80_000]
  expect climate.rates("0", "171") == [9600, 96_000]
  expect climate.rates("0", each("179.999999", "180", "-180", "-179.999999")) == [10_000, 100_000]
}

test "a rate is read to the nearest thousandth, up to 10,000 mm/h" {
  expect thousandths(0.0004) == 0 and thousandths(0.0006) == 1
  expect thousandths(10_000.0) == 10_000_000
  expect thousandths(10_000.0001) is none
}

test "percents that don't fall are refused" {
  expect open_climate("rising-percents.grid") fails BadGrid.bad_percents
}

test "a cell that can't be a rain curve is refused for the stations beside it" {
  climate = open_climate("bad-poles.grid")
  expect climate.rates("60", "0") fails BadCell.out_of_order(0, 0)
  expect climate.rates("-60", "0") fails BadCell.too_heavy(4, 0)
  expect climate.rates("10", "0") == [1000, 10_000]
}

// The rain at a station, interpolated from the four cells around it.
must only panic explicitly

import ./availability { Availability }
import ./blend { Amount, Fraction, blend, rises_with_its_ends }
import ./curve { Curve }

pub data Site {
  north_west: Curve,
  north_east: Curve,
  south_west: Curve,
  south_east: Curve,
  southward: Fraction,
  eastward: Fraction,
}
  where north_east.levels == north_west.levels,
    south_west.levels == north_west.levels,
    south_east.levels == north_west.levels

// One rate from each of the four cells.
data Corners { north_west: Amount, north_east: Amount, south_west: Amount, south_east: Amount }

spec fn Corners.span(self, rate: Int) -> Bool {
  (@north_west <= rate or @north_east <= rate or @south_west <= rate or @south_east <= rate)
    and (@north_west >= rate or @north_east >= rate or @south_west >= rate or @south_east >= rate)
}

// The station's own exceedance curve.
pub fn Site.rain(self) -> Curve {
  claim result.levels == @north_west.levels
  claim every level, rate in result.amounts { @rates_at_level(level).span(rate) }

  levels = @north_west.levels
  amounts = List.filled_by(levels.size, level => @interpolate(@rates_at_level(level)))
  prove every level in 1..levels.size { amounts[level - 1] <= amounts[level] } by {
    wetter_cells_give_more(self, @rates_at_level(level - 1), @rates_at_level(level))
  }

  Curve { levels, amounts }
}

// The rate that's exceeded as often as the target allows, or none if the grid doesn't reach that
// far. Inverting `rain()` would be the same but for rounding, which could leave the cells' range.
pub fn Site.rate(self, target: Availability) -> Amount? {
  claim (result is not none) == (@north_west.invert(target) is not none)
  claim if result is some(rate) { @rates_at_target(target) is some(cells) and cells.span(rate) }

  @interpolate(try @rates_at_target(target))
}

fn Site.rates_at_level(self, level: Size) -> Corners {
  require level < @north_west.levels.size

  Corners {
    north_west: @north_west.amounts[level],
    north_east: @north_east.amounts[level],
    south_west: @south_west.amounts[level],
    south_east: @south_east.amounts[level],
  }
}

fn Site.rates_at_target(self, target: Availability) -> Corners? {
  Corners {
    north_west: try @north_west.invert(target),
    north_east: try @north_east.invert(target),
    south_west: try @south_west.invert(target),
    south_east: try @south_east.invert(target),
  }
}

fn Site.interpolate(self, cells: Corners) -> Amount {
  claim cells.span(result)

  north = blend(cells.north_west, cells.north_east, @eastward)
  south = blend(cells.south_west, cells.south_east, @eastward)
  blend(north, south, @southward)
}

proof fn wetter_cells_give_more(site: Site, dry: Corners, wet: Corners) {
  require dry.north_west <= wet.north_west, dry.north_east <= wet.north_east
  require dry.south_west <= wet.south_west, dry.south_east <= wet.south_east

  claim site.interpolate(dry) <= site.interpolate(wet)

  // The northern and southern blends both rise, so the blend between them does.
  rises_with_its_ends(
    blend(dry.north_west, dry.north_east, site.eastward),
    blend(dry.south_west, dry.south_east, site.eastward),
    blend(wet.north_west, wet.north_east, site.eastward),
    blend(wet.south_west, wet.south_east, site.eastward),
    site.southward,
  )
}

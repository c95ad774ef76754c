// The rain at a station, interpolated from the four cells around it.
must only panic explicitly

import ./availability { Availability }
import ./blend { Fraction, blend, rises_with_its_ends }
import ./curve { Curve, outage_rarity, stricter_is_never_less }
import ./units { Rate }

pub data Site {
  north_west: Curve,
  north_east: Curve,
  south_west: Curve,
  south_east: Curve,
  southward: Fraction,
  eastward: Fraction,
}
  where north_east.levels == north_west.levels,
    south_west.levels == north_west.levels,
    south_east.levels == north_west.levels

// One rate from each of the four cells.
data Corners { north_west: Rate, north_east: Rate, south_west: Rate, south_east: Rate }

spec fn Corners.span(self, rate: Int) -> Bool {
  (@north_west <= rate or @north_east <= rate or @south_west <= rate or @south_east <= rate)
    and (@north_west >= rate or @north_east >= rate or @south_west >= rate or @south_east >= rate)
}

// Each cell counts by the area between the station and the opposite corner. The rate is their
// average, or less than two thousandths of a mm/h above it.
spec fn Site.is_blend(self, cells: Corners, rate: Int) -> Bool {
  opaque
  from_west = Int(@eastward.part)
  from_east = @eastward.whole - @eastward.part
  from_north = Int(@southward.part)
  from_south = @southward.whole - @southward.part
  area = Int(@eastward.whole) * @southward.whole
  total = cells.north_west * from_south * from_east
    + cells.north_east * from_south * from_west
    + cells.south_west * from_north * from_east
    + cells.south_east * from_north * from_west
  (rate - 2) * area < total <= rate * area
}

// The rate that's exceeded as often as the target allows, or none if the grid doesn't reach that
// far. Blending the cells' curves before inverting would round differently, and could leave their
// range.
pub fn Site.rate(self, target: Availability) -> Rate? {
  claim (result is not none) == (@north_west.invert(target) is not none)
  claim if result is some(rate) { @rates_at_target(target) is some(cells) and cells.span(rate) }
  claim if result is some(rate) {
    @north_west.invert(target) is some(north_west)
      and @north_east.invert(target) is some(north_east)
      and @south_west.invert(target) is some(south_west)
      and @south_east.invert(target) is some(south_east)
      and @is_blend(Corners { north_west, north_east, south_west, south_east }, rate)
  }

  @interpolate(try @rates_at_target(target))
}

// A stricter target never gets lighter rain, and if it gets a rate, so does every looser one.
pub proof fn stricter_is_never_lighter(site: Site, loose: Availability, strict: Availability) {
  require loose <= strict

  claim if site.rate(strict) is some(heavy) { site.rate(loose) is some(light) and light <= heavy }

  stricter_is_never_less(site.north_west, loose, strict)
  stricter_is_never_less(site.north_east, loose, strict)
  stricter_is_never_less(site.south_west, loose, strict)
  stricter_is_never_less(site.south_east, loose, strict)
  if site.rates_at_target(loose) is some(dry) and site.rates_at_target(strict) is some(wet) {
    wetter_cells_give_more(site, dry, wet)
  }
}

// The station's rain at one of the grid's percentages.
pub fn Site.rain_at_level(self, level: Size) -> Rate {
  require level < @north_west.levels.size

  claim @is_blend(
    Corners {
      north_west: @north_west.rates[level],
      north_east: @north_east.rates[level],
      south_west: @south_west.rates[level],
      south_east: @south_east.rates[level],
    },
    result,
  )

  @interpolate(@rates_at_level(level))
}

// Rain that the grid lists as falling at least as often as the target allows is never heavier than
// the target's rate. So a margin for all rain up to that rate covers it.
pub proof fn commoner_is_never_heavier(site: Site, level: Size, target: Availability) {
  require level < site.north_west.levels.size
  require outage_rarity(target) is some(allowed) and site.north_west.levels[level] <= allowed

  claim if site.rate(target) is some(rate) { site.rain_at_level(level) <= rate }

  if site.rates_at_target(target) is some(wet) {
    wetter_cells_give_more(site, site.rates_at_level(level), wet)
  }
}

fn Site.rates_at_level(self, level: Size) -> Corners {
  require level < @north_west.levels.size

  Corners {
    north_west: @north_west.rates[level],
    north_east: @north_east.rates[level],
    south_west: @south_west.rates[level],
    south_east: @south_east.rates[level],
  }
}

fn Site.rates_at_target(self, target: Availability) -> Corners? {
  Corners {
    north_west: try @north_west.invert(target),
    north_east: try @north_east.invert(target),
    south_west: try @south_west.invert(target),
    south_east: try @south_east.invert(target),
  }
}

fn Site.interpolate(self, cells: Corners) -> Rate {
  claim cells.span(result)
  claim @is_blend(cells, result)

  north = blend(cells.north_west, cells.north_east, @eastward)
  south = blend(cells.south_west, cells.south_east, @eastward)
  rate = blend(north, south, @southward)
  proof rounds_up_twice(
    cells.north_west * (@eastward.whole - @eastward.part) + cells.north_east * @eastward.part,
    cells.south_west * (@eastward.whole - @eastward.part) + cells.south_east * @eastward.part,
    north,
    south,
    rate,
    @eastward.whole,
    @southward.whole - @southward.part,
    @southward.part,
  )
  rate
}

// Each of the two rounds of blending adds less than one. The exact blends are scaled by `width`.
proof fn rounds_up_twice(
  exact_north: Int,
  exact_south: Int,
  north: Int,
  south: Int,
  rate: Int,
  width: Int,
  from_south: Int,
  from_north: Int,
) {
  spec height = from_south + from_north

  require width > 0, from_south >= 0, from_north >= 0, height > 0
  require (north - 1) * width < exact_north <= north * width
  require (south - 1) * width < exact_south <= south * width
  require (rate - 1) * height < north * from_south + south * from_north <= rate * height

  claim (rate - 2) * width * height
    < exact_north * from_south + exact_south * from_north
    <= rate * width * height

  // The north's bounds still hold once they're weighed.
  prove (north - 1) * width * from_south <= exact_north * from_south <= north * width * from_south

  // The same goes for the south.
  prove (south - 1) * width * from_north <= exact_south * from_north <= south * width * from_north
}

proof fn wetter_cells_give_more(site: Site, dry: Corners, wet: Corners) {
  require dry.north_west <= wet.north_west, dry.north_east <= wet.north_east
  require dry.south_west <= wet.south_west, dry.south_east <= wet.south_east

  claim site.interpolate(dry) <= site.interpolate(wet)

  // The northern and southern blends both rise, so the blend between them does.
  rises_with_its_ends(
    blend(dry.north_west, dry.north_east, site.eastward),
    blend(dry.south_west, dry.south_east, site.eastward),
    blend(wet.north_west, wet.north_east, site.eastward),
    blend(wet.south_west, wet.south_east, site.eastward),
    site.southward,
  )
}

// A planner's question about one station, and its answer.
import ./attenuation { Elevation, Frequency, Link }
import ./availability { Availability }
import ./climate { Climate }
import ./fade { Model, Need }
import ./globe { Place }
import ./purchase { Purchase }
import ./units { HeldMargin, Step }

pub data Station { place: Place, frequency: Frequency, elevation: Elevation, step: Step }

pub data Query { station: Station, target: Availability }

// A place, frequency or target that can't be used.
pub data BadQuery { message: LogLine }

pub BadQuery is Shown {
  fn text(self) -> LogLine { @message }
}

pub fn Station.parse(
  latitude: Str,
  longitude: Str,
  frequency: Str,
  elevation: Elevation,
  step: Step,
) -> Station {
  claim if succeeds {
    result.place == Place.parse(latitude, longitude)
      and frequency.to_float() == result.frequency
      and result.elevation == elevation
      and result.step == step
  }

  claim if Place.parse(latitude, longitude) returns _ {
    succeeds == (frequency.to_float() is some(ghz) and 1.0 <= ghz <= 1000.0)
  }

  Station {
    place: Place.parse(latitude, longitude) catch e { fail BadQuery { message: e.message } },
    frequency: parse_frequency(frequency)
      else fail BadQuery { message: "the frequency must be a number of GHz from 1 to 1000" },
    elevation,
    step,
  }
}

pub fn Query.parse(station: Station, target: Str) -> Query {
  claim if succeeds {
    identical(result.station, station) and result.target == availability.parse(target)
  }

  claim if availability.parse(target) returns _ { succeeds }

  Query {
    station,
    target: availability.parse(target) catch e { fail BadQuery { message: e.message } },
  }
}

fn parse_frequency(text: Str) -> Frequency? { Frequency.of(try text.to_float()) }

// A target that the grid doesn't reach is an answer and not a failure, as a margin that's too small
// is in a Purchase. That lets each half of an audit stand without the other.
pub type Answer = need(Need) | too_strict(TooStrict)

pub data TooStrict { rarest_percent: F64 }

pub TooStrict is Shown {
  fn text(self) -> LogLine {
    "no margin can be given, as the grid stops at {@rarest_percent}% of the year"
  }
}

fn Answer.of(need: Need?, climate: Climate) -> Answer {
  match need {
    some(found) => :need(found)
    none => :too_strict(TooStrict { rarest_percent: climate.rarest_percent })
  }
}

fn Station.link(self) -> Link {
  claim result.frequency == @frequency and result.elevation == @elevation
  claim result.latitude == F64(@place.latitude.abs()) / 1e6

  Link.new(@place.degrees_from_equator(), @frequency, @elevation)
}

pub fn Query.answer(self, climate: Climate) -> Answer {
  // **The right place, step and target.** The rules about a Site and `need_at` hold of what's
  // returned.
  claim before Climate.site(_, place) { place == @station.place }
  claim if succeeds and result is :need(need) {
    any Climate.site returned site {
      site.rate(@target) == need.rate
        and fade.need_at(@station.link(), site, @station.step, @target) == need
    }
  }

  // It gets no margin only for a bad cell, or a target that the grid doesn't reach.
  claim if fails { Climate.site failed _ }
  claim if succeeds and result is :too_strict(_) {
    any Climate.site returned site { site.rate(@target) is none }
  }

  // **Enough.** The margin covers the fade of the rate that's given with it.
  claim if succeeds and result is :need(need) { @station.link().fade(need.rate) <= need.margin }

  // **Same rain, same margin.** The grid has no say in it, except through that rate.
  claim if succeeds and result is :need(need) {
    need.margin == fade.deepest_fade(@station.link(), need.rate).round_up(@station.step)
  }

  site = climate.site(@station.place)
  Answer.of(fade.need_at(@station.link(), site, @station.step, @target), climate)
}

pub fn Station.buy(self, climate: Climate, held: HeldMargin) -> Purchase {
  // **The right place, link, step and margin.** The rules about `best` hold of what's returned.
  claim before Climate.site(_, place) { place == @place }
  claim if succeeds {
    any Climate.site returned site { result == purchase.best(@link(), site, @step, held) }
  }

  claim if fails { Climate.site failed _ }

  purchase.best(@link(), climate.site(@place), @step, held)
}

// The spare is in hundredths of a dB, and is negative for a station that's short. There's none if
// the target is too strict.
pub data Audit { answer: Answer, purchase: Purchase, spare: Int? }

// Compares the margin that's held with the one that the target needs.
pub fn Query.audit(self, climate: Climate, held: HeldMargin) -> Audit {
  // Each half is what it would be alone, and only a bad cell refuses both.
  claim before Climate.site(_, place) { place == @station.place }
  claim if fails { Climate.site failed _ }
  claim if succeeds {
    any Climate.site returned site {
      result.purchase == purchase.best(@station.link(), site, @station.step, held)
        and match fade.need_at(@station.link(), site, @station.step, @target) {
          some(need) => result.answer == :need(need) and result.spare == held - need.margin
          none => result.answer is :too_strict(_) and result.spare is none
        }
    }
  }

  // **The halves agree.** There's margin to spare exactly when what's bought reaches the target.
  claim if succeeds and result.spare is some(spare) {
    (spare >= 0) == (result.purchase is :bought(bought) and bought.availability >= @target)
  }

  site = climate.site(@station.place)
  link = @station.link()
  need = fade.need_at(link, site, @station.step, @target)
  proof purchase.meets_what_it_reaches(link, site, @station.step, held, @target)
  Audit {
    answer: Answer.of(need, climate),
    purchase: purchase.best(link, site, @station.step, held),
    spare: need.map(needed => held - needed.margin),
  }
}

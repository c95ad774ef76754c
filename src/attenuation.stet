// How much rain of a given rate weakens a signal on its way from a satellite.

// In GHz. ITU-R P.838 covers this range.
pub type Frequency = F64 where 1.0 <= it <= 1000.0

// In degrees above the horizon. Any lower, and the path's length depends on the Earth's curve.
pub type Elevation = F64 where 5.0 <= it <= 90.0

// North or south, which the model treats alike.
pub type DegreesFromEquator = F64 where 0.0 <= it <= 90.0

// In mm/h. The model treats heavier rain as a storm.
pub const heaviest_light_rain = 10

// Rain of R mm/h takes k * R^alpha dB from each kilometre.
data PowerLaw { k: F64, alpha: F64 }

// A function of the frequency's logarithm: a straight line, plus bumps of (height, centre, width).
data Fit { bumps: List<(F64, F64, F64)>, slope: F64, offset: F64 }

// These are tables 1 to 4 of ITU-R P.838-3.
const horizontal_log_k = Fit {
  bumps: [
    (-5.33980, -0.10008, 1.13098),
    (-0.35351, 1.26970, 0.45400),
    (-0.23789, 0.86036, 0.15354),
    (-0.94158, 0.64552, 0.16817),
  ],
  slope: -0.18961,
  offset: 0.71147,
}

const vertical_log_k = Fit {
  bumps: [
    (-3.80595, 0.56934, 0.81061),
    (-3.44965, -0.22911, 0.51059),
    (-0.39902, 0.73042, 0.11899),
    (0.50167, 1.07319, 0.27195),
  ],
  slope: -0.16398,
  offset: 0.63297,
}

const horizontal_alpha = Fit {
  bumps: [
    (-0.14318, 1.82442, -0.55187),
    (0.29591, 0.77564, 0.19822),
    (0.32177, 0.63773, 0.13164),
    (-5.37610, -0.96230, 1.47828),
    (16.1721, -3.29980, 3.43990),
  ],
  slope: 0.67849,
  offset: -1.95537,
}

const vertical_alpha = Fit {
  bumps: [
    (-0.07771, 2.33840, -0.76284),
    (0.56727, 0.95545, 0.54039),
    (-0.20238, 1.14520, 0.26809),
    (-48.2991, 0.791669, 0.116226),
    (48.5833, 0.791459, 0.116479),
  ],
  slope: -0.053739,
  offset: 0.83433,
}

fn Fit.at(self, frequency: Frequency) -> F64 {
  x = frequency.log10()
  bumps = @bumps.sum(((height, centre, width)) => height * (-((x - centre) / width).powi(2)).exp())
  bumps + @slope * x + @offset
}

fn fitted_law(log_k: Fit, alpha: Fit, frequency: Frequency) -> PowerLaw {
  PowerLaw { k: F64(10).pow(log_k.at(frequency)), alpha: alpha.at(frequency) }
}

// Circular polarization is an even mix of the two linear ones, at any elevation.
fn circular_law(frequency: Frequency) -> PowerLaw {
  horizontal = fitted_law(horizontal_log_k, horizontal_alpha, frequency)
  vertical = fitted_law(vertical_log_k, vertical_alpha, frequency)
  both = horizontal.k + vertical.k
  PowerLaw {
    k: both / 2.0,
    alpha: (horizontal.k * horizontal.alpha + vertical.k * vertical.alpha) / both,
  }
}

// The path from a station at sea level. The last three fields are kept only because they're slow to
// work out, so every Link is one that `Link.new` can make.
pub type Link {
  pub readonly latitude: DegreesFromEquator,
  pub readonly frequency: Frequency,
  pub readonly elevation: Elevation,
  law: PowerLaw,
  sine: F64,
  cosine: F64,
}
  claim identical(@law, circular_law(@frequency))
  claim identical(@sine, @elevation.to_radians().sin())
  claim identical(@cosine, @elevation.to_radians().cos())

pub fn Link.new(latitude: DegreesFromEquator, frequency: Frequency, elevation: Elevation) -> Link {
  law = circular_law(frequency)
  angle = elevation.to_radians()
  Link { latitude, frequency, elevation, law, sine: angle.sin(), cosine: angle.cos() }
}

// The model's line reaches the ground at 78 degrees, where rain would then cost nothing. So it's
// held level beyond 70.
fn Link.freezing_km(self) -> F64 { 7.8 - 0.1 * @latitude.clamp(30.0, 70.0) }

// The Simple Attenuation Model (Stutzman and Dishman, 1982). Rain of up to 10 mm/h fills the path
// below the freezing level. Heavier rain reaches higher, but thins out away from the station.
pub fn Link.decibels(self, mm_per_hour: F64) -> F64 {
  per_km = @law.k * mm_per_hour.pow(@law.alpha)
  heaviness = mm_per_hour / F64(heaviest_light_rain)
  if heaviness <= 1.0 { return per_km * @freezing_km() / @sine }

  path_km = (@freezing_km() + heaviness.log10()) / @sine
  thinning_per_km = @law.alpha * heaviness.ln() * @cosine / 22.0

  // Straight up, the thinning is tiny but not 0, as no float is exactly a right angle.
  per_km * -(-thinning_per_km * path_km).expm1() / thinning_per_km
}

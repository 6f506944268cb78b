// How much the gas delays each frequency: K · DM / f².
//
// This is worked out in whole numbers, so that the rules about it hold exactly. A rate is in
// femtoseconds for each unit of DM. A Dm counts millionths, so a rate times a Dm's units is a time
// in zeptoseconds (10⁻²¹ s).
//
// The spec functions, here and in the other modules, don't share the code's conversions of units,
// so that one slip can't change both.
//
// Many of them multiply or divide unknowns, which is slow to reason about, and so are `opaque`. The
// prover then tries their claims and lemmas before it looks inside them. That changes no claim's
// meaning, and nearly halves the time that proving takes.
must only panic explicitly

part proofs/dispersion

import big { Integer }
import ./survey { Band, DispersionConstant, Microseconds }

// A setting's `units` are millionths: picoseconds for a time in µs, and µs for one in seconds.
const zeptoseconds_per_picosecond = 1_000_000_000
const zeptoseconds_per_microsecond = 1_000_000_000_000_000

// K's units are millionths of a s·MHz². That's 10⁹ fs for each, times 10¹² Hz² for the MHz².
const femtosecond_square_hertz_per_unit: i128 = 1_000_000_000_000_000_000_000
const femtoseconds_per_microsecond = 1_000_000_000

pub type Rate = Int where 0 <= it <= 9_000_000_000_000_000_000

// A rate with no rounding at all, for claims.
pub spec data Fraction { numerator: Int, denominator: Int }

pub spec fn Fraction.rounded_up(self) -> Int {
  opaque

  claim if @numerator >= 0 and @denominator > 0 {
    result >= 0 and (result - 1) * @denominator < @numerator <= result * @denominator
  }

  if @denominator > 0 { (@numerator + @denominator - 1) / @denominator } else { 0 }
}

// K in fs·Hz², from millionths of a s·MHz²: 10⁻⁶ · 10¹⁵ · 10¹².
spec fn true_constant(constant: DispersionConstant) -> Int {
  constant.units * 1_000_000_000_000_000_000_000
}

// A time in zeptoseconds, from millionths of a µs: 10⁻¹² · 10²¹.
pub spec fn true_time(time: Microseconds) -> Int { time.units * 1_000_000_000 }

// The observation in zeptoseconds, from millionths of a second: 10⁻⁶ · 10²¹.
pub spec fn true_observation(band: Band) -> Int { band.observation_s.units * 1_000_000_000_000_000 }

// K · (1/low² - 1/high²), for frequencies that are counted in 1/`parts` of a hertz.
spec fn true_lag(constant: DispersionConstant, low: Int, high: Int, parts: Int) -> Fraction {
  Fraction {
    numerator: true_constant(constant) * (parts * parts) * (high * high - low * low),
    denominator: (low * low) * (high * high),
  }
}

// How far a band's low edge lags behind its high edge.
pub spec fn true_sweep(constant: DispersionConstant, band: Band) -> Fraction {
  opaque

  claim result.numerator > 0 and result.denominator > 0

  true_lag(constant, band.low_mhz.units, band.high_mhz.units, 1)
}

// The sweep whose share in one channel is the smear that coarsening is judged by. Over more than an
// octave, it's 2 · K · (high - low) / middle³, as if every channel were at the middle frequency.
pub spec fn true_judged_sweep(constant: DispersionConstant, band: Band) -> Fraction {
  opaque

  claim result.numerator > 0 and result.denominator > 0

  low = band.low_mhz.units
  high = band.high_mhz.units
  if high <= 2 * low { return true_sweep(constant, band) }

  // The middle may not be whole, so 1 / middle³ is written as 2³ / twice_middle³.
  twice_middle = low + high
  Fraction {
    numerator: 2 * true_constant(constant) * (high - low) * (2 * 2 * 2),
    denominator: twice_middle * twice_middle * twice_middle,
  }
}

// Channel 0 is the highest. A center is counted in 1/(2 · channels) of a hertz, so that it's whole.
spec fn true_center(band: Band, channel: Int) -> Int {
  band.low_mhz.units * (2 * channel + 1) + band.high_mhz.units * (2 * (band.channels - channel) - 1)
}

// How far a channel's center lags behind that of channel 0.
pub spec fn true_channel_lag(constant: DispersionConstant, band: Band, channel: Int) -> Fraction {
  opaque

  claim if 0 <= channel < band.channels { result.numerator >= 0 and result.denominator > 0 }

  true_lag(constant, true_center(band, channel), true_center(band, 0), 2 * band.channels)
}

// The same, rounded up to a whole rate, so that a delay of exactly half a sample still rounds up.
pub spec fn rounded_lag(constant: DispersionConstant, band: Band, channel: Int) -> Int {
  true_channel_lag(constant, band, channel).rounded_up()
}

// How far one frequency lags behind another, as an exact rate.
pub data Lag { numerator: Integer, denominator: Integer }

pub spec fn Lag.value(self) -> Fraction {
  Fraction { numerator: @numerator.value(), denominator: @denominator.value() }
}

// One millionth more than the largest Dm.
pub const beyond_any_dm = 1_000_000_000_001

pub fn zeptoseconds(time: Microseconds) -> i128 { i128(time.units) * zeptoseconds_per_picosecond }

pub fn observation_zeptoseconds(band: Band) -> i128 {
  i128(band.observation_s.units) * zeptoseconds_per_microsecond
}

// K in the units that give a rate, once it's divided by a frequency in hertz, squared.
fn scaled_constant(constant: DispersionConstant) -> Integer {
  Integer.from_i128(i128(constant.units) * femtosecond_square_hertz_per_unit)
}

pub fn squared(n: Integer) -> Integer {
  claim result.value() == n.value() * n.value()

  n.mul(n)
}

fn Lag.between(constant: DispersionConstant, low: i128, high: i128, parts: Int) -> Lag {
  claim result.value() == true_lag(constant, low, high, parts)

  scale = scaled_constant(constant)
  low_squared = squared(Integer.from_i128(low))
  high_squared = squared(Integer.from_i128(high))
  Lag {
    numerator: scale.mul_int(parts).mul_int(parts).mul(high_squared.sub(low_squared)),
    denominator: low_squared.mul(high_squared),
  }
}

pub fn sweep(constant: DispersionConstant, band: Band) -> Lag {
  claim result.value() == true_sweep(constant, band)

  Lag.between(constant, band.low_mhz.units, band.high_mhz.units, 1)
}

// Most channels of a wide band smear far less than the average one, so coarsening costs them more.
pub fn is_wide(band: Band) -> Bool { band.high_mhz.units > 2 * band.low_mhz.units }

pub fn judged_sweep(constant: DispersionConstant, band: Band) -> Lag {
  claim result.value() == true_judged_sweep(constant, band)

  if not is_wide(band) { return sweep(constant, band) }

  // This is 2 · K · width / middle³. Doubling the middle keeps it whole, and 2³ makes up for that.
  width = band.high_mhz.units - band.low_mhz.units
  twice_middle = Integer.from_i128(band.low_mhz.units + band.high_mhz.units)
  Lag {
    numerator: scaled_constant(constant).mul_int(2 * width * (2 * 2 * 2)),
    denominator: squared(twice_middle).mul(twice_middle),
  }
}

pub fn Lag.microseconds(self) -> F64 {
  @numerator.divide_to_float(@denominator.mul_int(femtoseconds_per_microsecond))
    else panic("a lag is finite")
}

// Whether a DM, in millionths, sweeps across the band within `time`, in zeptoseconds.
pub spec fn sweeps_within(constant: DispersionConstant, band: Band, dm: Int, time: Int) -> Bool {
  opaque
  rate = true_sweep(constant, band)
  dm * rate.numerator <= time * rate.denominator
}

// Returns the highest DM, in millionths, that sweeps across the band within `time`. It stops at
// `beyond_any_dm`.
pub fn highest_dm_within(constant: DispersionConstant, band: Band, time: i128) -> Int {
  require time >= 0

  claim result >= 0
  claim every dm in 0..=beyond_any_dm { sweeps_within(constant, band, dm, time) == (dm <= result) }

  rate = sweep(constant, band)
  division = Integer.from_i128(time).mul(rate.denominator).div_rem_floor(rate.numerator)
    else panic("a band's edges differ")
  prove every dm in 0..=beyond_any_dm {
    sweeps_within(constant, band, dm, time) == (dm <= division.quotient.value())
  }

  min(division.quotient.to_int() else beyond_any_dm, beyond_any_dm)
}

fn center(band: Band, channel: Int) -> i128 {
  require 0 <= channel < band.channels

  claim result == true_center(band, channel)

  width = i128(band.high_mhz.units - band.low_mhz.units)
  i128(band.high_mhz.units) * 2 * band.channels - width * (2 * channel + 1)
}

pub fn channel_rate(constant: DispersionConstant, band: Band, channel: Int) -> Rate {
  require 0 <= channel < band.channels

  claim result == rounded_lag(constant, band, channel)

  lag = Lag.between(constant, center(band, channel), center(band, 0), 2 * band.channels)
  rate = lag.numerator.div_rounded(lag.denominator, :ceiling) else panic("no center is at 0 MHz")
  if rate.to_int() is some(whole) and Rate.of(whole) is some(in_range) { return in_range }
  panic("no center is below 1 MHz")
}

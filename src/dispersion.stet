// How much the gas delays each frequency: K · DM / f².
//
// This is worked out in whole numbers, so that the rules about it hold exactly. A rate is in
// femtoseconds for each unit of DM. A Dm counts millionths, so a rate times a Dm's units is a time
// in zeptoseconds (10⁻²¹ s).
import ./survey { Band, DispersionConstant, Megahertz, Microseconds }

pub type Rate = Int where 0 <= it <= 9_000_000_000_000_000_000

// The difference in rate between a band's two edges.
pub type Sweep = Int where 1 <= it <= 9_000_000_000_000_000_000

type Millihertz = Int where 1_000_000_000 <= it <= 1_000_000_000_000_000

// Turns a constant's units, divided by millihertz squared, into a rate.
const rate_scale: i128 = 1_000_000_000_000_000_000_000_000_000

pub fn zeptoseconds(time: Microseconds) -> i128 { i128(time.units) * 1_000_000_000 }

fn millihertz(frequency: Megahertz) -> Millihertz { frequency.units * 1000 }

spec fn squared(frequency: Megahertz) -> Int { frequency.units * frequency.units * 1_000_000 }

// Rounds down.
fn rate_at(constant: DispersionConstant, frequency: Millihertz) -> Rate {
  Int(rate_scale * constant.units / (i128(frequency) * frequency))
}

// Rounds up, so that the blur from a wrong DM is never understated.
pub fn sweep(constant: DispersionConstant, band: Band) -> Sweep {
  // The result is at least K/low² - K/high², with both sides multiplied by low² · high².
  claim result * squared(band.low_mhz) * squared(band.high_mhz)
    >= rate_scale * constant.units * (squared(band.high_mhz) - squared(band.low_mhz))

  low = millihertz(band.low_mhz)
  slowest = Int((rate_scale * constant.units - 1) / (i128(low) * low)) + 1
  slowest - rate_at(constant, millihertz(band.high_mhz))
}

// Channel 0 is the highest.
fn center(band: Band, channel: Int) -> Millihertz {
  require 0 <= channel < band.channels

  high = millihertz(band.high_mhz)
  width = high - millihertz(band.low_mhz)
  high - Int(i128(width) * (2 * channel + 1) / (2 * band.channels))
}

// How far a channel's center lags behind that of channel 0.
pub fn channel_rate(constant: DispersionConstant, band: Band, channel: Int) -> Rate {
  require 0 <= channel < band.channels

  rate_at(constant, center(band, channel)) - rate_at(constant, center(band, 0))
}

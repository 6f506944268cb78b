// The whole number of samples by which to shift each channel, to undo a trial's delay.
import ./dispersion { Rate, channel_rate, zeptoseconds }
import ./survey { Band, DispersionConstant, Dm, Downsample, Microseconds }

// Every channel's rate, from the highest frequency to the lowest.
pub type Shifter { rates: List<Rate>, sample: Microseconds }
  claim every i in 1..@rates.size { @rates[i - 1] <= @rates[i] }

pub fn Shifter.new(constant: DispersionConstant, band: Band) -> Shifter {
  claim result.rates.size == band.channels and result.sample == band.sample_us
  claim every i, rate in result.rates { rate == channel_rate(constant, band, i) }

  var rates = List<Rate>()
  for channel in 0..band.channels { rates.push(channel_rate(constant, band, channel)) }
  Shifter { rates, sample: band.sample_us }
}

// Returns a shift for each channel, from the highest frequency to the lowest.
pub fn Shifter.shifts(self, dm: Dm, downsample: Downsample) -> List<Int> {
  claim result.size == @rates.size
  claim every i, shift in result { shift == nearest_shift(@rates[i], dm, @sample, downsample) }
  claim every i in 1..result.size { 0 <= result[i - 1] <= result[i] }

  @rates.map(rate => nearest_shift(rate, dm, @sample, downsample))
}

// Returns the shift of the lowest channel, without working out the others.
pub fn largest_shift(
  constant: DispersionConstant,
  band: Band,
  dm: Dm,
  downsample: Downsample,
) -> Int {
  nearest_shift(channel_rate(constant, band, band.channels - 1), dm, band.sample_us, downsample)
}

// A delay of exactly half a sample rounds up.
fn nearest_shift(rate: Rate, dm: Dm, sample: Microseconds, downsample: Downsample) -> Int {
  // The shift is never more than half a sample from the delay.
  spec step = sample.units * 1_000_000_000 * downsample
  claim -step < 2 * (result * step - rate * dm.units) <= step

  coarse_sample = zeptoseconds(sample) * downsample
  Int((i128(rate) * dm.units + coarse_sample / 2) / coarse_sample)
}

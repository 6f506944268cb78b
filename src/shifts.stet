// The whole number of samples by which to shift each channel, to undo a trial's delay.
must only panic explicitly

part proofs/shifts

import ./dispersion { Rate, channel_rate, rounded_lag, true_channel_lag, true_time, zeptoseconds }
import ./survey { Band, DispersionConstant, Dm, Downsample, Microseconds }

// The number that a table has for one trial and one channel.
pub spec fn table_shift(
  constant: DispersionConstant,
  band: Band,
  channel: Int,
  dm: Dm,
  downsample: Downsample,
) -> Int {
  sample = true_time(band.sample_us) * downsample
  (2 * rounded_lag(constant, band, channel) * dm.units + sample) / (2 * sample)
}

// The lowest channel's shift. No channel has a larger one at this DM or below it, as
// `no_shift_is_larger` shows.
pub spec fn largest_table_shift(
  constant: DispersionConstant,
  band: Band,
  dm: Dm,
  downsample: Downsample,
) -> Int {
  table_shift(constant, band, band.channels - 1, dm, downsample)
}

// Whether a shift is the nearest to K · DM · (1/f² - 1/f₀²) at the channels' exact centers. A half
// rounds up, and so may a delay that's short of one by up to a femtosecond for each unit of DM.
spec fn undoes_delay(
  constant: DispersionConstant,
  band: Band,
  channel: Int,
  dm: Dm,
  downsample: Downsample,
  shift: Int,
) -> Bool {
  lag = true_channel_lag(constant, band, channel)
  sample = true_time(band.sample_us) * downsample
  excess = shift * sample * lag.denominator - dm.units * lag.numerator
  -sample * lag.denominator < 2 * excess <= (sample + 2 * dm.units) * lag.denominator
}

// Every channel's rate, from the highest frequency to the lowest.
pub type Shifter {
  pub readonly constant: DispersionConstant,
  pub readonly band: Band,
  rates: List<Rate>,
}
  claim @rates.size == @band.channels
  claim every channel, rate in @rates { rate == rounded_lag(@constant, @band, channel) }

pub fn Shifter.new(constant: DispersionConstant, band: Band) -> Shifter {
  claim result.constant == constant and result.band == band

  var rates = List<Rate>()
  for channel in 0..band.channels { rates.push(channel_rate(constant, band, channel)) }
  Shifter { constant, band, rates }
}

// Returns a shift for each channel, from the highest frequency to the lowest.
pub fn Shifter.shifts(self, dm: Dm, downsample: Downsample) -> List<Int> {
  claim result.size == @band.channels
  claim every channel, shift in result {
    shift == table_shift(@constant, @band, channel, dm, downsample)
  }

  claim every channel, shift in result {
    undoes_delay(@constant, @band, channel, dm, downsample, shift)
  }

  claim every i in 1..result.size { 0 <= result[i - 1] <= result[i] }

  prove every channel in 0..@band.channels {
    undoes_delay(
      @constant,
      @band,
      channel,
      dm,
      downsample,
      table_shift(@constant, @band, channel, dm, downsample),
    )
  } by {
    table_undoes_delay(@constant, @band, channel, dm, downsample)
  }

  prove every i in 1..@rates.size { @rates[i - 1] <= @rates[i] } by {
    dispersion.lower_channels_lag_more(@constant, @band, i - 1, i)
  }

  @rates.map(rate => nearest_shift(rate, dm, @band.sample_us, downsample))
}

// A delay of exactly half a sample rounds up.
pub fn nearest_shift(rate: Rate, dm: Dm, sample_us: Microseconds, downsample: Downsample) -> Int {
  // The shift is never more than half a sample from the delay.
  spec sample = true_time(sample_us) * downsample
  claim -sample < 2 * (result * sample - rate * dm.units) <= sample
  claim result == (2 * rate * dm.units + sample) / (2 * sample)

  coarse_sample = zeptoseconds(sample_us) * downsample
  Int((i128(rate) * dm.units + coarse_sample / 2) / coarse_sample)
}

// The memory that a search needs to run one batch.
must only panic explicitly

import ./dispersion { Rate, rounded_lag }
import ./shifts { largest_table_shift }
import ./survey { Band, Dm, Downsample, Settings }

const mebibyte = 1 << 20
const bytes_per_shift = 8

// README.md's formula for a batch, whose highest trial is at `dm`. It's `opaque` since it
// multiplies unknowns, which is slow to reason about, and most proofs only compare it with a limit.
pub spec fn batch_bytes(
  settings: Settings,
  band: Band,
  trial_count: Int,
  dm: Dm,
  downsample: Downsample,
) -> Int {
  opaque
  samples = (band.observation_s.units * 1_000_000).ceil_div(band.sample_us.units * downsample)
  largest_shift = largest_table_shift(settings.constants.dispersion, band, dm, downsample)
  input_bytes = settings.memory.bytes_per_sample
  series_bytes = settings.memory.series_bytes_per_sample else max(4, input_bytes)
  trial_count * (samples * series_bytes + band.channels * 8)
    + band.channels * (largest_shift + 1) * input_bytes
}

// The length of one trial's time series. A last sample that's only partly filled counts.
pub fn series_samples(band: Band, downsample: Downsample) -> Int {
  claim result == (band.observation_s.units * 1_000_000).ceil_div(band.sample_us.units * downsample)

  observation = i128(band.observation_s.units) * 1_000_000
  sample = i128(band.sample_us.units) * downsample
  Int((observation + sample - 1) / sample)
}

// Sizes one band's batches. It keeps the lowest channel's rate, which is slow to work out.
pub type Estimator { pub readonly settings: Settings, pub readonly band: Band, lowest_rate: Rate }
  claim @lowest_rate == rounded_lag(@settings.constants.dispersion, @band, @band.channels - 1)

pub fn Estimator.new(settings: Settings, band: Band) -> Estimator {
  claim identical(result.settings, settings) and result.band == band

  lowest_rate = dispersion.channel_rate(settings.constants.dispersion, band, band.channels - 1)
  Estimator { settings, band, lowest_rate }
}

// Returns the shift of the lowest channel, without working out the others.
fn Estimator.largest_shift(self, dm: Dm, downsample: Downsample) -> Int {
  claim result == largest_table_shift(@settings.constants.dispersion, @band, dm, downsample)

  shifts.nearest_shift(@lowest_rate, dm, @band.sample_us, downsample)
}

// Each trial has a time series and a row of shifts. They share a window on the input, which is as
// long as the largest shift of the highest trial.
pub fn Estimator.bytes_needed(
  self,
  trial_count: Size,
  highest_dm: Dm,
  downsample: Downsample,
) -> i128 {
  claim result == batch_bytes(@settings, @band, trial_count, highest_dm, downsample)

  input_bytes = i128(@settings.memory.bytes_per_sample)
  series_bytes = i128(@settings.memory.series_sample_bytes())
  per_trial = series_samples(@band, downsample) * series_bytes + @band.channels * bytes_per_shift
  window = @largest_shift(highest_dm, downsample) + 1
  per_trial * trial_count + window * input_bytes * @band.channels
}

pub fn Estimator.has_room_for(self, bytes: i128) -> Bool {
  bytes <= @settings.memory.batch_mib * mebibyte
}

pub fn whole_mebibytes(bytes: i128) -> i128 {
  if bytes % mebibyte > 0 { bytes / mebibyte + 1 } else { bytes / mebibyte }
}

// The memory that a search needs to run one batch.
import ./shifts
import ./survey { Band, Dm, Downsample, Survey }

pub const mebibyte = 1 << 20
const bytes_per_shift = 8

// The length of one trial's time series. A last sample that's only partly filled counts.
pub fn series_samples(band: Band, downsample: Downsample) -> Int {
  observation = i128(band.observation_s.units) * 1_000_000
  sample = i128(band.sample_us.units) * downsample
  Int((observation + sample - 1) / sample)
}

// Each trial has a time series and a row of shifts. They share a window on the input, which is as
// long as the largest shift of the highest trial.
pub fn bytes_needed(
  settings: Survey,
  band: Band,
  trial_count: Size,
  highest_dm: Dm,
  downsample: Downsample,
) -> i128 {
  sample_bytes = i128(settings.memory.bytes_per_sample)
  per_trial = series_samples(band, downsample) * sample_bytes + band.channels * bytes_per_shift
  window = shifts.largest_shift(settings.constants.dispersion, band, highest_dm, downsample) + 1
  per_trial * trial_count + window * sample_bytes * band.channels
}

pub fn whole_mebibytes(bytes: i128) -> i128 { (bytes + mebibyte - 1) / mebibyte }

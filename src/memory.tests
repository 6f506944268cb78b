import ./helpers { octave, octave_settings, plain_goal }
import ./survey { Constants, Memory, SampleBytes }

test "a batch needs its time series, its shifts and a window on the input" {
  estimator = Estimator(octave_settings(plain_goal(), 10, 1), octave())
  expect estimator.largest_shift(10, 4) == 51
  expect estimator.bytes_needed(3, 10, 1) == 3 * (1_000_000 * 4 + 4 * 8) + 203 * 4 * 4
  expect estimator.bytes_needed(3, 10, 4) == 3 * (250_000 * 4 + 4 * 8) + 52 * 4 * 4
}

fn bytes_with(bytes_per_sample: SampleBytes, series_bytes_per_sample: SampleBytes?) -> i128 {
  memory = Memory { batch_mib: 1, bytes_per_sample, series_bytes_per_sample }
  settings = Settings { ..octave_settings(plain_goal(), 10, 1), memory }
  Estimator(settings, octave()).bytes_needed(3, 10, 1)
}

test "the input and the series each have their own size" {
  expect bytes_with(1, 2) == 3 * (1_000_000 * 2 + 4 * 8) + 203 * 4 * 1
  expect bytes_with(16, 1) == 3 * (1_000_000 * 1 + 4 * 8) + 203 * 4 * 16
}

test "unless it's given, a summed sample is as large as a float, and as the input's" {
  expect bytes_with(1, none) == bytes_with(1, 4)
  expect bytes_with(5, none) == bytes_with(5, 5)
}

test "the largest shift that the settings allow fits" {
  settings = Settings {
    ..octave_settings(plain_goal(), 0, 1),
    constants: Constants { dispersion: 9000 },
  }

  band = Band { ..octave(), low_mhz: 1, high_mhz: 1000, channels: 1_000_000_000, sample_us: 0.001 }
  expect Estimator(settings, band).largest_shift(1_000_000, 1) / 1_000_000_000_000_000 == 8999
}

expect series_samples(octave(), 128) == 7813
expect whole_mebibytes(1 << 20) == 1
expect whole_mebibytes((1 << 20) + 1) == 2

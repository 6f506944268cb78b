import ./helpers { octave, octave_settings, plain_goal }
import ./survey { Constants }

test "a batch needs its time series, its shifts and a window on the input" {
  estimator = Estimator(octave_settings(plain_goal(), 10, 1), octave())
  expect estimator.largest_shift(10, 4) == 51
  expect estimator.bytes_needed(3, 10, 1) == 3 * (1_000_000 * 4 + 4 * 8) + 203 * 4 * 4
  expect estimator.bytes_needed(3, 10, 4) == 3 * (250_000 * 4 + 4 * 8) + 52 * 4 * 4
}

test "the largest shift that the settings allow fits" {
  settings = Settings {
    ..octave_settings(plain_goal(), 0, 1),
    constants: Constants { dispersion: 9000 },
  }

  band = Band { ..octave(), low_mhz: 1, high_mhz: 1000, channels: 1_000_000_000, sample_us: 0.001 }
  expect Estimator(settings, band).largest_shift(1_000_000, 1) / 1_000_000_000_000_000 == 8999
}

expect series_samples(octave(), 128) == 7813
expect whole_mebibytes(1 << 20) == 1
expect whole_mebibytes((1 << 20) + 1) == 2

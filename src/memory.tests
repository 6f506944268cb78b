import ./helpers { octave, octave_survey, plain_goal }

test "a batch needs its time series, its shifts and a window on the input" {
  settings = octave_survey(plain_goal(), 10, 1)
  expect bytes_needed(settings, octave(), 3, 10, 1) == 3 * (1_000_000 * 4 + 4 * 8) + 203 * 4 * 4
  expect bytes_needed(settings, octave(), 3, 10, 4) == 3 * (250_000 * 4 + 4 * 8) + 52 * 4 * 4
}

expect series_samples(octave(), 128) == 7813
expect whole_mebibytes(1 << 20) == 1
expect whole_mebibytes((1 << 20) + 1) == 2

import ./helpers { octave }

test "the sweep is the delay between the band's edges" {
  expect sweep(4000, octave()) == 3_000_000_000_000

  // 4148.808 s · (1/1182² - 1/1582²) is 1.3118 ms.
  l_band = Band { ..octave(), low_mhz: 1182, high_mhz: 1582 }
  expect sweep(4148.808, l_band) / 100_000_000 == 13_118
}

test "the widest and the narrowest band both have a sweep" {
  widest = Band { ..octave(), low_mhz: 1, high_mhz: 1_000_000 }
  expect sweep(9000, widest) == 8_999_999_999_991_000_000
  expect sweep(1000, Band { ..widest, low_mhz: 999_999.999999 }) == 1
}

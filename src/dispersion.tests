import ./helpers { high_octave, octave }

test "the sweep is the delay between the band's edges" {
  expect sweep(4000, octave()).microseconds() == 3000.0

  // 4148.808 s · (1/1182² - 1/1582²) is 1.3118 ms.
  l_band = Band { ..octave(), low_mhz: 1182, high_mhz: 1582 }
  expect (sweep(4148.808, l_band).microseconds() * 10.0).floor() == 13_118.0
}

test "the widest and the narrowest band both have a sweep" {
  widest = Band { ..octave(), low_mhz: 1, high_mhz: 1_000_000 }
  expect sweep(9000, widest).microseconds() == 8_999_999_999.991
  expect sweep(1000, Band { ..widest, low_mhz: 999_999.999999 })
    .microseconds()
    .is_near(2e-15, 1e-26)
}

test "coarsening is judged at the middle of a band that's more than an octave" {
  expect judged_sweep(4000, octave()).microseconds() == 3000.0

  // 2 · 4000 s · 2000 / 2000³ is 2 ms.
  expect judged_sweep(4000, Band { ..octave(), high_mhz: 3000 }).microseconds() == 2000.0
}

test "a DM that sweeps in exactly the time given is within it" {
  expect highest_dm_within(4000, high_octave(), zeptoseconds(400)) == 300_000
  expect highest_dm_within(4000, high_octave(), zeptoseconds(400) - 1) == 299_999
}

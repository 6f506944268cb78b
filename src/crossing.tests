import ./helpers { high_octave, octave }

// A pulse at DM 3 takes exactly this observation to cross the band, though no float holds its
// sweep.
fn crossing_at(dm: Dm) -> Crossing {
  Crossing(4000, Band { ..high_octave(), observation_s: 0.004 }, dm)
}

test "crossing leaves the square root of the time that's left" {
  expect crossing_at(0).signal_left(1) == 1.0
  expect crossing_at(2.25).signal_left(1) == 0.5
  expect crossing_at(3).signal_left(1) == 0.0
}

test "exactly a tenth isn't over a tenth" {
  expect not crossing_at(0.3).is_over_a_tenth()
  expect crossing_at(0.300001).is_over_a_tenth()
}

test "a share of the time that ends in a half rounds up" {
  tenths = each(100..1000)
  half_above = 3000 * tenths + 1500
  expect crossing_at(Dm.units(half_above)).percent_of_time() == F64(tenths + 1) / 10.0
  expect crossing_at(Dm.units(half_above - 1)).percent_of_time() == F64(tenths) / 10.0
}

test "a share of the signal that ends in a half rounds up" {
  // In this observation, the time that's left is (4 - DM) / 4.
  band = Band { ..octave(), observation_s: 0.012 }
  tenths = each(50..1000)
  half_above = 4_000_000 - (2000 - 2 * tenths - 1).pow(2)
  expect Crossing(4000, band, Dm.units(half_above)).percent_of_signal() == F64(tenths + 1) / 10.0
  expect Crossing(4000, band, Dm.units(half_above - 1)).percent_of_signal() == F64(tenths) / 10.0
}

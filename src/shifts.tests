import ./helpers { octave }
import ./survey { Megahertz }

// The centers are 1875, 1625, 1375 and 1125 MHz, which lag by 0, 0.377, 0.978 and 2.023 ms per DM.
test "shifts worked out by hand" {
  shifter = Shifter(4000, octave())
  expect shifter.shifts(0, 1) == [0, 0, 0, 0]
  expect shifter.shifts(10, 1) == [0, 38, 98, 202]
  expect shifter.shifts(10, 4) == [0, 9, 24, 51]
  expect largest_shift(4000, octave(), 10, 4) == 51
}

test "half a sample rounds up" {
  expect nearest_shift(50_000_000_000, 1, 100, 1) == 1
  expect nearest_shift(49_999_999_999, 1, 100, 1) == 0
}

test "a single channel is never shifted" {
  expect Shifter(4000, Band { ..octave(), channels: 1 }).shifts(1000, 1) == [0]
}

test "the largest shift that the settings allow fits" {
  band = Band { ..octave(), low_mhz: 1, high_mhz: 1000, channels: 1_000_000_000, sample_us: 0.001 }
  expect largest_shift(9000, band, 1_000_000, 1) / 1_000_000_000_000_000 == 8999
}

type FewChannels = Int where 1 <= it <= 40

test "matches the textbook formula" (a: Megahertz, b: Megahertz, channels: FewChannels, dm: Dm) {
  if a == b { return }
  band = Band { ..octave(), low_mhz: min(a, b), high_mhz: max(a, b), channels }
  width = F64(band.high_mhz - band.low_mhz) / F64(channels)
  top = F64(band.high_mhz) - width / 2.0
  for channel, shift in Shifter(4148.808, band).shifts(dm, 2) {
    frequency = F64(band.low_mhz) + width * (F64(channels - channel) - 0.5)
    arrival = 4148.808 * F64(dm) / (frequency * frequency) / 200e-6
    delay = arrival - 4148.808 * F64(dm) / (top * top) / 200e-6

    // A center is rounded to a millihertz, and a rate to a femtosecond.
    expect (F64(shift) - delay).abs() <= 0.5 + arrival * 4e-9 + 1e-5
  }
}

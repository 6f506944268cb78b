import ./helpers { octave }
import ./survey { Megahertz }

// The centers are 1875, 1625, 1375 and 1125 MHz, which lag by 0, 0.377, 0.978 and 2.023 ms per DM.
test "shifts worked out by hand" {
  shifter = Shifter(4000, octave())
  expect shifter.shifts(0, 1) == [0, 0, 0, 0]
  expect shifter.shifts(10, 1) == [0, 38, 98, 202]
  expect shifter.shifts(10, 4) == [0, 9, 24, 51]
}

test "half a sample rounds up" {
  expect nearest_shift(50_000_000_000, 1, 100, 1) == 1
  expect nearest_shift(49_999_999_999, 1, 100, 1) == 0
}

test "a single channel is never shifted" {
  expect Shifter(4000, Band { ..octave(), channels: 1 }).shifts(1000, 1) == [0]
}

test "half a sample rounds up, even if no decimal holds the channels' delays" {
  // The centers are 3000 and 1500 MHz, so DM 0.3 is a delay of 400 µs.
  band = Band { ..octave(), low_mhz: 750, high_mhz: 3750, channels: 2, sample_us: 800 }
  expect Shifter(4000, band).shifts(0.3, 1) == [0, 1]
  expect Shifter(4000, band).shifts(0.299999, 1) == [0, 0]
}

test "the centers aren't rounded, even where that would move a shift" {
  // The centers are 11/6, 9/6 and 7/6 MHz.
  band = Band { ..octave(), low_mhz: 1, high_mhz: 2, channels: 3, sample_us: 10 }
  expect Shifter(4000, band).shifts(100, 1) == [0, 5_876_951_331, 17_486_928_656]
}

type SomeChannels = Int where 1 <= it <= 40

test "matches the textbook formula" (a: Megahertz, b: Megahertz, channels: SomeChannels, dm: Dm) {
  if a == b { return }
  band = Band { ..octave(), low_mhz: min(a, b), high_mhz: max(a, b), channels }
  width = F64(band.high_mhz - band.low_mhz) / F64(channels)
  top = F64(band.high_mhz) - width / 2.0
  for channel, shift in Shifter(4148.808, band).shifts(dm, 2) {
    frequency = F64(band.low_mhz) + width * (F64(channels - channel) - 0.5)
    arrival = 4148.808 * F64(dm) / (frequency * frequency) / 200e-6
    delay = arrival - 4148.808 * F64(dm) / (top * top) / 200e-6

    // A rate is rounded to a femtosecond, and this test's own floats round too.
    expect (F64(shift) - delay).abs() <= 0.5 + arrival * 1e-13 + 1e-5
  }
}

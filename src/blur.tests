import ./helpers { octave, plain_goal, whole_widths }

test "a narrow channel smears by the textbook's 8.3 µs · DM · MHz / GHz³" {
  band = Band { ..octave(), low_mhz: 995, high_mhz: 1005, channels: 10 }
  expect Smearing(plain_goal(), 4148.808, band).channel(100.0).is_near(829.8, 0.05)
}

test "a pulse that's four times as wide gives half the signal" {
  expect whole_widths().shares().recorded.is_near(0.5, 1e-12)
  expect whole_widths().shares().spaced.is_near(F64(1.0 / 13.0).sqrt(), 1e-12)
}

test "the summary's shortcut loses what the chart's shares do, whether or not the band is wide" (
  goal: Goal,
  band: Band,
  dm: Dm,
  error: Dm,
  downsample: Downsample,
) {
  smearing = Smearing(goal, 4000, each(band, octave(), Band { ..octave(), high_mhz: 6000 }))
  charted = smearing.widths(F64(dm), F64(error), downsample).shares().plan_loss()
  expect smearing.plan_loss(F64(dm), F64(error), downsample).is_near(charted, 1e-12)
}

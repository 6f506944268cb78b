import ./helpers { octave, plain_goal }

test "a narrow channel smears by the textbook's 8.3 µs · DM · MHz / GHz³" {
  band = Band { ..octave(), low_mhz: 995, high_mhz: 1005, channels: 10 }
  expect Smearing(plain_goal(), 4148.808, band).channel(100.0).is_near(829.8, 0.05)
}

// What the command prints for a plan that has neither a step_unit nor balancing.
import server/scenarios { CommandResult, read_file, run_command }
import ../main { expect_summary, with_survey }
import ../survey { Band, Goal, Survey }
import ./surveys {
  drift_scan, fixed_l_band, l_band, like_example, long_window, low_band, low_goal, small,
  small_summary, survey_of, wide_band,
}

test "the plan is summarized" with scenarios { expect_summary(small(), small_summary) }

test "8-bit data is planned as if it's summed into floats" with scenarios {
  var settings = fixed_l_band(max_dm: 200, batch_mib: 4096)
  settings.memory.bytes_per_sample = 1
  expect_summary(settings, """
    l-band: 876 trials in 4 batches, over 1182 to 1582 MHz
    batch     from DM       to DM  trials  widest step  downsample   MiB  worst loss
        1    0.000000   57.972915     254     0.228690           2  4091        4.1%
        2   57.972915  116.060175     254     0.228690           2  4091        4.0%
        3  116.060175  174.147435     254     0.228690           2  4092        3.8%
        4  174.147435  200.000000     114     0.228690           2  1838        3.5%

    """)
}

test "a search that sums into fewer bytes gets larger batches" with scenarios {
  var settings = fixed_l_band(max_dm: 200, batch_mib: 4096)
  settings.memory.bytes_per_sample = 1
  settings.memory.series_bytes_per_sample = 2
  expect_summary(settings, """
    l-band: 876 trials in 2 batches, over 1182 to 1582 MHz
    batch     from DM       to DM  trials  widest step  downsample   MiB  worst loss
        1    0.000000  116.060175     508     0.228690           2  4093        4.1%
        2  116.060175  200.000000     368     0.228690           2  2967        3.8%

    """)
}

test "input that's wider than a float is summed at its own size" with scenarios {
  var settings = fixed_l_band(max_dm: 100, batch_mib: 4096)
  settings.memory.bytes_per_sample = 8
  expect_summary(settings, """
    l-band: 438 trials in 4 batches, over 1182 to 1582 MHz
    batch    from DM       to DM  trials  widest step  downsample   MiB  worst loss
        1   0.000000   28.929285     127     0.228690           2  4091        4.1%
        2  28.929285   57.972915     127     0.228690           2  4094        4.1%
        3  57.972915   87.016545     127     0.228690           2  4096        4.0%
        4  87.016545  100.000000      57     0.228690           2  1844        3.9%

    """)
}

test "the summary says what crossing the band costs a short observation" with scenarios {
  expect_summary(drift_scan(), """
    drift: 8,983 trials in 6 batches, over 300 to 400 MHz
    batch      from DM        to DM  trials  widest step  downsample   MiB  worst loss
        1     0.000000    44.202353     892     0.049582           1  5183       15.4%
        2    44.202353   230.793960    2838     0.112636           2  8462       15.2%
        3   230.793960   508.299664    1617     0.248072           4  2799       15.8%
        4   508.299664  1038.894950    1464     0.507024           8  1568       16.8%
        5  1038.894950  2088.401207    1430     1.019228          16  1046       17.1%
        6  2088.401207  3000.000000     742     1.464260          32   514       17.2%
    At max_dm, crossing the band takes 50.4% of the observation and costs 29.6% of the signal.

    """)
}

// At max_dm, a pulse takes exactly 3 s to cross each of these bands.
fn three_crossings() -> Survey {
  bands = [
    Band { ..low_band(), name: "tenth", observation_s: 30 },
    Band { ..low_band(), name: "over", observation_s: 29.999999 },
    Band { ..low_band(), name: "whole", observation_s: 3 },
  ]
  survey_of(10, low_goal(), bands, batch_mib: 4096)
}

const three_crossings_summary: Str = """
  tenth: 501 trials in 1 batch, over 100 to 200 MHz
  batch   from DM      to DM  trials  widest step  downsample  MiB  worst loss
      1  0.000000  10.000000     501     0.020000           1  122       47.3%

  over: 501 trials in 1 batch, over 100 to 200 MHz
  batch   from DM      to DM  trials  widest step  downsample  MiB  worst loss
      1  0.000000  10.000000     501     0.020000           1  122       47.3%
  At max_dm, crossing the band takes 10.0% of the observation and costs 5.1% of the signal.

  whole: 501 trials in 1 batch, over 100 to 200 MHz
  batch   from DM      to DM  trials  widest step  downsample  MiB  worst loss
      1  0.000000  10.000000     501     0.020000           1   19       47.3%
  At max_dm, crossing the band takes 100.0% of the observation and costs 100.0% of the signal.

  """

test "crossing is mentioned from just over a tenth of the observation to all of it" with scenarios {
  with_survey(three_crossings(), () => {
    expect run_command("survey.json --out plan")
      == CommandResult { stdout: three_crossings_summary }
    expect read_file("plan/summary.txt") == three_crossings_summary
  })
}

test "a band that needs exactly max_trials is planned" with scenarios {
  var settings = fixed_l_band(max_dm: 10, batch_mib: 4096)
  settings.goal.max_trials = 45
  expect_summary(settings, """
    l-band: 45 trials in 1 batch, over 1182 to 1582 MHz
    batch   from DM      to DM  trials  widest step  downsample  MiB  worst loss
        1  0.000000  10.000000      45     0.228690           2  725        4.1%

    """)
}

test "each band has max_trials to itself" with scenarios {
  var settings = three_crossings()
  settings.goal.max_trials = 501
  expect_summary(settings, three_crossings_summary)
}

test "a sample that's exactly as long as the observation is planned" with scenarios {
  var settings = l_band(batch_mib: 4096)
  settings.bands[0].observation_s = 5
  settings.bands[0].sample_us = 5_000_000
  expect_summary(settings, """
    l-band: 3,313 trials in 1 batch, over 1182 to 1582 MHz
    batch   from DM        to DM  trials  widest step  downsample  MiB  worst loss
        1  0.000000  1000.000000    3313     0.585634           1   26        0.0%
    At max_dm, crossing the band takes 26.2% of the observation and costs 14.1% of the signal.

    """)
}

test "a wide band is only coarsened as far as the smear at its middle allows" with scenarios {
  expect_summary(wide_band(), """
    wide: 18,182 trials in 6 batches, over 704 to 4032 MHz
    batch      from DM        to DM  trials  widest step  downsample    MiB  worst loss
        1     0.000000   135.011010    3653     0.036964           2  65523        4.1%
        2   135.011010   281.223532    3647     0.050692           2  65533        3.5%
        3   281.223532   541.579042    3635     0.097622           2  65527        3.5%
        4   541.579042  1038.846550    3613     0.187258           2  65533        3.4%
        5  1038.846550  1329.661965    1369     0.239678           2  25584        2.9%
        6  1329.661965  2000.000000    2265     0.360492           4  21112        5.0%

    """)
}

test "a band is wide from just over an octave" with scenarios {
  octave = Band {
    name: "octave",
    low_mhz: 400,
    high_mhz: 800,
    channels: 1024,
    sample_us: 81.92,
    observation_s: 600,
  }

  just_over = Band { ..octave, name: "just-over", high_mhz: 800.000001 }
  expect_summary(like_example(100, [octave, just_over], batch_mib: 131_072), """
    octave: 3,985 trials in 3 batches, over 400 to 800 MHz
    batch    from DM       to DM  trials  widest step  downsample    MiB  worst loss
        1   0.000000   11.469231     744     0.015426           1  20804        2.0%
        2  11.469231   59.821275    2364     0.035030           2  33071        4.5%
        3  59.821275  100.000000     877     0.058562           4   6156        4.5%

    just-over: 3,985 trials in 3 batches, over 400 to 800.000001 MHz
    batch    from DM       to DM  trials  widest step  downsample    MiB  worst loss
        1   0.000000   14.508153     941     0.015426           1  26313        2.0%
        2  14.508153   75.709392    2569     0.044334           2  35944        4.4%
        3  75.709392  100.000000     475     0.058562           4   3345        4.7%

    """)
}

test "a wide band's worst loss may be inside its only trial's part" with scenarios {
  goal = Goal { pulse_width_us: 500, spacing_blur_us: 20_000, sampling_loss_percent: 10 }
  band = Band { ..wide_band().bands[0], name: "one-channel", channels: 1, observation_s: 100 }
  expect_summary(survey_of(2, goal, [band], batch_mib: 64), """
    one-channel: 1 trial in 1 batch, over 704 to 4032 MHz
    batch   from DM     to DM  trials  widest step  downsample  MiB  worst loss
        1  0.000000  2.000000       1            -           4    2       19.8%

    """)
}

test "batches hold fewer trials as the window on the input grows" with scenarios {
  expect_summary(long_window(batch_mib: 16), """
    octave: 6 trials in 4 batches, over 1000 to 2000 MHz
    batch    from DM       to DM  trials  widest step  downsample  MiB  worst loss
        1   0.000000   30.000000       2    20.000000           1   10       81.7%
        2  30.000000   70.000000       2    20.000000           1   15       81.6%
        3  70.000000   90.000000       1    20.000000           1   13       81.5%
        4  90.000000  100.000000       1    20.000000           1   16       81.3%

    """)
}

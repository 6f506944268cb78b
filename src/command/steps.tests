// What the command prints and writes with a step_unit.
import server/scenarios { read_file, run_command }
import ../main { expect_summary, with_survey }
import ./surveys { drift_scan, even_l_band, example, offset_range, wide_band }

test "with a unit, the summary gives each batch's first DM and step, and what evenness costs"
    with scenarios {
  var settings = example()
  settings.goal.step_unit = 0.01
  expect_summary(settings, """
    l-band: 3,721 trials in 16 batches, over 1182 to 1582 MHz
    batch     from DM        to DM  trials    first DM      step  downsample   MiB  worst loss
        1    0.000000    55.770000     254    0.000000  0.220000           2  4092        4.0%
        2   55.770000   111.650000     254   55.880000  0.220000           2  4095        3.9%
        3  111.650000   167.310000     253  111.760000  0.220000           2  4081        3.7%
        4  167.310000   222.970000     253  167.420000  0.220000           2  4083        3.4%
        5  222.970000   278.630000     253  223.080000  0.220000           2  4085        3.1%
        6  278.630000   334.290000     253  278.740000  0.220000           2  4087        2.7%
        7  334.290000   389.950000     253  334.400000  0.220000           2  4090        2.4%
        8  389.950000   445.610000     253  390.060000  0.220000           2  4092        2.1%
        9  445.610000   501.270000     253  445.720000  0.220000           2  4094        1.9%
       10  501.270000   556.930000     253  501.380000  0.220000           2  4096        1.6%
       11  556.930000   563.090000      28  557.040000  0.220000           2   474        1.4%
       12  563.090000   646.195000     252  563.200000  0.330000           2  4084        2.2%
       13  646.195000   648.505000       7  646.360000  0.330000           2   139        1.8%
       14  648.505000   840.760000     506  648.670000  0.380000           4  4093        4.4%
       15  840.760000   972.620000     347  840.950000  0.380000           4  2815        3.0%
       16  972.620000  1000.000000      49  972.810000  0.570000           4   415        3.3%
    Without step_unit, this band would have 3,313 trials.

    uhf: 3,533 trials in 12 batches, over 720 to 920 MHz
    batch     from DM        to DM  trials    first DM      step  downsample   MiB  worst loss
        1    0.000000    26.235000     292    0.000000  0.090000           1  4083        1.8%
        2   26.235000    35.955000     108   26.280000  0.090000           1  1512        1.6%
        3   35.955000    88.605000     585   36.000000  0.090000           2  4092        4.3%
        4   88.605000   119.475000     343   88.650000  0.090000           2  2402        2.5%
        5  119.475000   179.230000     427  119.520000  0.140000           2  2991        2.6%
        6  179.230000   187.595000      40  179.300000  0.210000           2   287        2.4%
        7  187.595000   273.065000     407  187.700000  0.210000           4  1429        4.4%
        8  273.065000   409.650000     427  273.170000  0.320000           4  1501        3.4%
        9  409.650000   413.410000       8  409.810000  0.480000           4    36        2.7%
       10  413.410000   614.530000     419  413.650000  0.480000           8   739        4.7%
       11  614.530000   844.810000     320  614.770000  0.720000           8   568        3.4%
       12  844.810000  1000.000000     157  845.170000  0.990000          16   143        4.8%
    Without step_unit, this band would have 2,983 trials.

    """)
}

test "with more memory, the same even trials fill one batch for each step" with scenarios {
  expect_summary(even_l_band(), """
    l-band: 3,721 trials in 4 batches, over 1182 to 1582 MHz
    batch     from DM        to DM  trials    first DM      step  downsample    MiB  worst loss
        1    0.000000   563.090000    2560    0.000000  0.220000           2  41242        4.0%
        2  563.090000   648.505000     259  563.200000  0.330000           2   4197        2.2%
        3  648.505000   972.620000     853  648.670000  0.380000           4   6890        4.4%
        4  972.620000  1000.000000      49  972.810000  0.570000           4    415        3.3%
    Without step_unit, this band would have 3,313 trials.

    """)
}

test "what evenness costs comes after what crossing the band does" with scenarios {
  var settings = drift_scan()
  settings.goal.step_unit = 0.01
  expect_summary(settings, """
    drift: 11,048 trials in 11 batches, over 300 to 400 MHz
    batch      from DM        to DM  trials     first DM      step  downsample   MiB  worst loss
        1     0.000000    44.220000    1106     0.000000  0.040000           1  6385       11.3%
        2    44.220000   122.860000    1966    44.240000  0.040000           2  5791       11.8%
        3   122.860000   184.290000    1024   122.880000  0.060000           2  3248       11.7%
        4   184.290000   230.715000     516   184.320000  0.090000           2  1902       13.6%
        5   230.715000   348.185000    1068   230.760000  0.110000           4  1861       15.1%
        6   348.185000   508.295000     942   348.240000  0.170000           4  1835       15.7%
        7   508.295000   737.220000     954   508.380000  0.240000           8  1051       16.2%
        8   737.220000  1038.840000     838   737.340000  0.360000           8  1111       16.4%
        9  1038.840000  1535.770000     994  1039.020000  0.500000          16   748       16.8%
       10  1535.770000  2088.395000     737  1536.020000  0.750000          16   783       16.5%
       11  2088.395000  3000.000000     903  2088.770000  1.010000          32   547       17.0%
    At max_dm, crossing the band takes 50.4% of the observation and costs 29.6% of the signal.
    Without step_unit, this band would have 8,983 trials.

    """)
}

test "a unit may be exactly twice the reach, and its steps start from min_dm" with scenarios {
  expect_summary(offset_range(max_dm: 3.513, step_unit: 0.02), """
    low: 51 trials in 2 batches, over 100 to 200 MHz
    batch   from DM     to DM  trials  first DM      step  downsample  MiB  worst loss
        1  2.503000  3.033000      27  2.503000  0.020000           1    8       15.4%
        2  3.033000  3.513000      24  3.043000  0.020000           1    8       12.1%
    Without step_unit, this band would have 51 trials.

    """)
}

test "half of an odd step is rounded down, so one more trial lies above the range" with scenarios {
  expect_summary(offset_range(max_dm: 3.51295, step_unit: 0.019999), """
    low: 52 trials in 2 batches, over 100 to 200 MHz
    batch   from DM     to DM  trials  first DM      step  downsample  MiB  worst loss
        1  2.503000  3.032973      27  2.503000  0.019999           1    8       15.4%
        2  3.032973  3.512950      25  3.042973  0.019999           1    8       12.1%
    Without step_unit, this band would have 51 trials.

    """)
}

test "a range of one DM takes any unit as its step" with scenarios {
  expect_summary(offset_range(max_dm: 2.503, step_unit: 5), """
    low: 1 trial in 1 batch, over 100 to 200 MHz
    batch   from DM     to DM  trials  first DM      step  downsample  MiB  worst loss
        1  2.503000  2.503000       1  2.503000  5.000000           1    2        0.0%
    Without step_unit, this band would have 1 trial.

    """)
}

test "a wide band's even steps follow the sampling that its middle allows" with scenarios {
  var settings = wide_band()
  settings.goal.sampling_loss_percent = 10
  settings.goal.step_unit = 0.01
  expect_summary(settings, """
    wide: 22,798 trials in 8 batches, over 704 to 4032 MHz
    batch      from DM        to DM  trials     first DM      step  downsample    MiB  worst loss
        1     0.000000   218.955000    7299     0.000000  0.030000           4  65532       10.1%
        2   218.955000   277.335000    1946   218.970000  0.030000           4  17560        9.3%
        3   277.335000   443.725000    3328   277.350000  0.050000           4  30018        9.6%
        4   443.725000   665.630000    2774   443.750000  0.080000           4  25140        9.0%
        5   665.630000   998.370000    2773   665.670000  0.120000           4  25265        7.8%
        6   998.370000  1363.920000    2031   998.430000  0.180000           4  18759        6.2%
        7  1363.920000  1996.770000    2637  1364.010000  0.240000           8  12257       11.7%
        8  1996.770000  2000.000000      10  1996.890000  0.360000           8    447        8.0%
    Without step_unit, this band would have 18,182 trials.

    """)
}

test "with a unit, each band has a table of its steps" with scenarios {
  with_survey(even_l_band(), () => {
    expect run_command("survey.json --out plan").exit_code == 0
    expect read_file("plan/l-band/steps.csv") == """
      batch,first_dm,step,count,downsample
      1,0.000000,0.220000,2560,2
      2,563.200000,0.330000,259,2
      3,648.670000,0.380000,853,4
      4,972.810000,0.570000,49,4

      """
  })
}

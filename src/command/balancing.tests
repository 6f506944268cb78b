// What the command prints and writes with balance_batches.
import server/scenarios { CommandResult, read_file, run_command }
import ../main { expect_summary, with_survey }
import ../survey { Band, Goal, Survey }
import ./surveys { example, few_trials, l_band, like_example, low_band, survey_of }

fn balanced(settings: Survey) -> Survey {
  Survey { ..settings, goal: Goal { ..settings.goal, balance_batches: true } }
}

test "balancing shares the trials of each step between its batches" with scenarios {
  var settings = balanced(l_band(batch_mib: 4096))
  settings.goal.step_unit = 0.01
  expect_summary(settings, """
    l-band: 3,721 trials in 16 batches, over 1182 to 1582 MHz
    batch     from DM        to DM  trials    first DM      step  downsample   MiB  worst loss
        1    0.000000    51.150000     233    0.000000  0.220000           2  3754        4.0%
        2   51.150000   102.410000     233   51.260000  0.220000           2  3756        3.9%
        3  102.410000   153.670000     233  102.520000  0.220000           2  3758        3.7%
        4  153.670000   204.930000     233  153.780000  0.220000           2  3760        3.5%
        5  204.930000   256.190000     233  205.040000  0.220000           2  3762        3.2%
        6  256.190000   307.450000     233  256.300000  0.220000           2  3764        2.9%
        7  307.450000   358.710000     233  307.560000  0.220000           2  3766        2.6%
        8  358.710000   409.970000     233  358.820000  0.220000           2  3768        2.3%
        9  409.970000   461.010000     232  410.080000  0.220000           2  3754        2.0%
       10  461.010000   512.050000     232  461.120000  0.220000           2  3756        1.8%
       11  512.050000   563.090000     232  512.160000  0.220000           2  3758        1.6%
       12  563.090000   605.935000     130  563.200000  0.330000           2  2118        2.2%
       13  605.935000   648.505000     129  606.100000  0.330000           2  2103        2.0%
       14  648.505000   810.740000     427  648.670000  0.380000           4  3456        4.4%
       15  810.740000   972.620000     426  810.930000  0.380000           4  3451        3.2%
       16  972.620000  1000.000000      49  972.810000  0.570000           4   415        3.3%
    Without step_unit, this band would have 3,313 trials.

    """)
}

test "without a unit, it shares those of each sampling, in each band" with scenarios {
  expect_summary(balanced(example()), """
    l-band: 3,313 trials in 13 batches, over 1182 to 1582 MHz
    batch     from DM        to DM  trials  widest step  downsample   MiB  worst loss
        1    0.000000    53.399115     234     0.228690           2  3770        4.1%
        2   53.399115   106.912575     234     0.228690           2  3772        4.0%
        3  106.912575   160.426035     234     0.228690           2  3775        3.8%
        4  160.426035   213.939495     234     0.228690           2  3777        3.6%
        5  213.939495   267.452955     234     0.228690           2  3779        3.2%
        6  267.452955   320.966415     234     0.228690           2  3781        2.9%
        7  320.966415   374.479875     234     0.228690           2  3783        2.6%
        8  374.479875   429.873607     234     0.251730           2  3785        2.3%
        9  429.873607   493.044834     234     0.288724           2  3788        2.2%
       10  493.044834   565.499291     234     0.331152           2  3791        2.2%
       11  565.499291   648.601199     234     0.379816           2  3794        2.2%
       12  648.601199   805.621792     370     0.471766           4  2997        4.4%
       13  805.621792  1000.000000     369     0.585634           4  2993        3.8%

    uhf: 2,983 trials in 8 batches, over 720 to 920 MHz
    batch     from DM        to DM  trials  widest step  downsample   MiB  worst loss
        1    0.000000    17.943415     186     0.096730           1  2601        2.0%
        2   17.943415    35.935195     186     0.096730           1  2602        1.9%
        3   35.935195    74.143545     395     0.096730           2  2764        4.5%
        4   74.143545   118.306242     394     0.138476           2  2758        3.1%
        5  118.306242   187.727712     394     0.219734           2  2761        2.6%
        6  187.727712   413.572983     674     0.484088           4  2365        4.5%
        7  413.572983   844.297485     609     0.988252           8  1074        4.8%
        8  844.297485  1000.000000     145     1.169916          16   132        4.8%

    """)
}

test "the earliest batches take the trials that are left over" with scenarios {
  expect_summary(balanced(few_trials(max_dm: 0.19, batch_mib: 8)), """
    low: 10 trials in 4 batches, over 100 to 200 MHz
    batch   from DM     to DM  trials  widest step  downsample  MiB  worst loss
        1  0.000000  0.050000       3     0.020000           1    7        7.4%
        2  0.050000  0.110000       3     0.020000           1    7        7.2%
        3  0.110000  0.150000       2     0.020000           1    5        6.5%
        4  0.150000  0.190000       2     0.020000           1    5        5.9%

    """)
}

test "with balance_batches false, each batch takes as many trials as fit" with scenarios {
  var settings = few_trials(max_dm: 0.19, batch_mib: 8)
  settings.goal.balance_batches = false
  expect_summary(settings, """
    low: 10 trials in 4 batches, over 100 to 200 MHz
    batch   from DM     to DM  trials  widest step  downsample  MiB  worst loss
        1  0.000000  0.050000       3     0.020000           1    7        7.4%
        2  0.050000  0.110000       3     0.020000           1    7        7.2%
        3  0.110000  0.170000       3     0.020000           1    7        6.5%
        4  0.170000  0.190000       1     0.020000           1    3        5.5%

    """)
}

test "trials that divide exactly make equal batches" with scenarios {
  var settings = balanced(few_trials(max_dm: 0.17, batch_mib: 10))
  settings.goal.step_unit = 0.01
  expect_summary(settings, """
    low: 9 trials in 3 batches, over 100 to 200 MHz
    batch   from DM     to DM  trials  first DM      step  downsample  MiB  worst loss
        1  0.000000  0.050000       3  0.000000  0.020000           1    7        7.4%
        2  0.050000  0.110000       3  0.060000  0.020000           1    7        7.2%
        3  0.110000  0.170000       3  0.120000  0.020000           1    7        6.5%
    Without step_unit, this band would have 9 trials.

    """)
}

test "a run of one batch stays as it is" with scenarios {
  expect_summary(balanced(few_trials(max_dm: 0.05, batch_mib: 8)), """
    low: 3 trials in 1 batch, over 100 to 200 MHz
    batch   from DM     to DM  trials  widest step  downsample  MiB  worst loss
        1  0.000000  0.050000       3     0.020000           1    7        7.4%

    """)
}

test "a balanced batch's files describe the trials that it now has" with scenarios {
  var settings = balanced(few_trials(max_dm: 0.19, batch_mib: 8))
  settings.goal.step_unit = 0.01
  with_survey(settings, () => {
    expect run_command("survey.json --out plan").exit_code == 0
    expect read_file("plan/low/steps.csv") == """
      batch,first_dm,step,count,downsample
      1,0.000000,0.020000,3,1
      2,0.060000,0.020000,3,1
      3,0.120000,0.020000,2,1
      4,0.160000,0.020000,2,1

      """
    expect read_file("plan/low/batch-004.job.json") is some(job)
      and job.contains(`"from_dm": 0.150000,`)
      and job.contains(`"count": 2,`)
    expect read_file("plan/low/batch-004.shifts.csv") is some(shifts)
      and shifts.lines().map(row => "{row.cut(',').0}") == ["dm", "0.160000", "0.180000"]
  })
}

// At these low frequencies, the window on the input takes more memory with every batch.
fn hba() -> Survey {
  band = Band {
    name: "hba",
    low_mhz: 119,
    high_mhz: 151,
    channels: 2592,
    sample_us: 491.52,
    observation_s: 3600,
  }

  var settings = like_example(500, [band], batch_mib: 3000)
  settings.goal.spacing_blur_us = 500
  settings
}

test "a run that memory leaves unbalanced is named, and those that are shared aren't"
    with scenarios {
  expect_summary(balanced(hba()), """
    hba: 15,352 trials in 98 batches, over 119 to 151 MHz
    batch     from DM       to DM  trials  widest step  downsample   MiB  worst loss
        1    0.000000    0.959139     107     0.009006           1  2994        7.1%
        2    0.959139    1.922781     107     0.009006           1  2996        7.1%
        3    1.922781    2.886423     107     0.009006           1  2999        7.0%
        4    2.886423    3.841059     106     0.009006           1  2973        6.9%
        5    3.841059    4.795695     106     0.009006           1  2975        6.9%
        6    4.795695    5.750331     106     0.009006           1  2977        6.7%
        7    5.750331    6.704967     106     0.009006           1  2979        6.6%
        8    6.704967    7.659603     106     0.009006           1  2981        6.5%
        9    7.659603    8.614239     106     0.009006           1  2983        6.3%
       10    8.614239    9.568875     106     0.009006           1  2986        6.1%
       11    9.568875   10.523511     106     0.009006           1  2988        5.9%
       12   10.523511   11.478147     106     0.009006           1  2990        5.7%
       13   11.478147   12.432783     106     0.009006           1  2992        5.5%
       14   12.432783   13.387419     106     0.009006           1  2994        5.3%
       15   13.387419   14.342055     106     0.009006           1  2996        5.1%
       16   14.342055   15.296691     106     0.009006           1  2998        4.9%
       17   15.296691   16.251327     106     0.009006           1  3000        4.8%
       18   16.251327   17.196957     105     0.009006           1  2975        4.6%
       19   17.196957   18.142587     105     0.009006           1  2977        4.4%
       20   18.142587   19.088217     105     0.009006           1  2979        4.2%
       21   19.088217   20.033847     105     0.009006           1  2981        4.0%
       22   20.033847   20.979477     105     0.009006           1  2983        3.9%
       23   20.979477   21.925107     105     0.009006           1  2985        3.7%
       24   21.925107   22.870737     105     0.009006           1  2987        3.5%
       25   22.870737   23.816367     105     0.009006           1  2989        3.4%
       26   23.816367   24.761997     105     0.009006           1  2992        3.2%
       27   24.761997   25.707627     105     0.009006           1  2994        3.1%
       28   25.707627   26.653257     105     0.009006           1  2996        3.0%
       29   26.653257   27.598887     105     0.009006           1  2998        2.9%
       30   27.598887   28.544517     105     0.009006           1  3000        2.7%
       31   28.544517   29.481141     104     0.009006           1  2974        2.6%
       32   29.481141   30.417765     104     0.009006           1  2976        2.5%
       33   30.417765   31.354389     104     0.009006           1  2978        2.4%
       34   31.354389   32.291013     104     0.009006           1  2980        2.3%
       35   32.291013   33.227637     104     0.009006           1  2982        2.2%
       36   33.227637   34.164261     104     0.009006           1  2985        2.1%
       37   34.164261   35.100885     104     0.009006           1  2987        2.1%
       38   35.100885   36.037509     104     0.009006           1  2989        2.0%
       39   36.037509   36.974133     104     0.009006           1  2991        1.9%
       40   36.974133   37.910757     104     0.009006           1  2993        1.8%
       41   37.910757   38.847381     104     0.009006           1  2995        1.8%
       42   38.847381   39.793889     104     0.009208           1  2997        1.7%
       43   39.793889   40.763409     104     0.009432           1  2999        1.7%
       44   40.763409   41.746889     103     0.009660           1  2974        1.8%
       45   41.746889   42.754098     103     0.009894           1  2976        1.8%
       46   42.754098   43.785613     103     0.010132           1  2978        1.8%
       47   43.785613   44.842018     103     0.010376           1  2980        1.8%
       48   44.842018   45.923913     103     0.010628           1  2983        1.8%
       49   45.923913   47.031909     103     0.010884           1  2985        1.8%
       50   47.031909   48.166640     103     0.011146           1  2988        1.8%
       51   48.166640   49.328755     103     0.011416           1  2990        1.8%
       52   49.328755   50.518907     103     0.011690           1  2993        1.9%
       53   50.518907   51.737780     103     0.011972           1  2996        1.9%
       54   51.737780   52.986060     103     0.012262           1  2999        1.9%
       55   52.986060   54.251901     102     0.012554           1  2973        1.9%
       56   54.251901   55.547985     102     0.012854           1  2976        1.9%
       57   55.547985   56.875038     102     0.013162           1  2979        1.9%
       58   56.875038   58.233794     102     0.013476           1  2982        1.9%
       59   58.233794   59.625017     102     0.013798           1  2985        1.9%
       60   59.625017   61.049483     102     0.014128           1  2989        1.9%
       61   61.049483   62.507976     102     0.014466           1  2992        1.9%
       62   62.507976   64.001319     102     0.014810           1  2995        2.0%
       63   64.001319   65.530340     102     0.015164           1  2999        2.0%
       64   65.530340   67.080363     101     0.015524           1  2974        2.0%
       65   67.080363   68.667051     101     0.015890           1  2978        2.0%
       66   68.667051   70.291269     101     0.016266           1  2981        2.0%
       67   70.291269   71.953911     101     0.016652           1  2985        2.0%
       68   71.953911   73.655886     101     0.017046           1  2989        2.0%
       69   73.655886   75.398136     101     0.017448           1  2993        2.0%
       70   75.398136   75.502920       6     0.017472           1   337        2.0%
       71   75.502920   79.080396     200     0.018300           2  2887        4.7%
       72   79.080396   82.827392     200     0.019168           2  2891        4.5%
       73   82.827392   86.751938     200     0.020076           2  2895        4.3%
       74   86.751938   90.862452     200     0.021028           2  2900        4.2%
       75   90.862452   95.167734     200     0.022024           2  2905        4.0%
       76   95.167734   99.677030     200     0.023068           2  2910        3.8%
       77   99.677030  104.399995     200     0.024160           2  2915        3.7%
       78  104.399995  109.346751     200     0.025304           2  2920        3.6%
       79  109.346751  114.527923     200     0.026504           2  2926        3.5%
       80  114.527923  119.954585     200     0.027760           2  2932        3.3%
       81  119.954585  125.638399     200     0.029076           2  2939        3.2%
       82  125.638399  131.591534     200     0.030452           2  2945        3.2%
       83  131.591534  137.794852     199     0.031888           2  2938        3.1%
       84  137.794852  144.290612     199     0.033392           2  2945        3.0%
       85  144.290612  151.092601     199     0.034966           2  2953        2.9%
       86  151.092601  158.215245     199     0.036614           2  2961        2.8%
       87  158.215245  165.673671     199     0.038340           2  2969        2.8%
       88  165.673671  173.483695     199     0.040148           2  2978        2.7%
       89  173.483695  189.917679     391     0.043952           4  2845        4.8%
       90  189.917679  207.908483     391     0.048114           4  2855        4.4%
       91  207.908483  227.550890     390     0.052660           4  2859        4.0%
       92  227.550890  249.049095     390     0.057636           4  2871        3.7%
       93  249.049095  272.578404     390     0.063082           4  2884        3.5%
       94  272.578404  298.330747     390     0.069042           4  2899        3.3%
       95  298.330747  326.516123     390     0.075564           4  2915        3.1%
       96  326.516123  357.364371     390     0.082704           4  2932        2.9%
       97  357.364371  422.762090     726     0.097838           8  2668        4.8%
       98  422.762090  500.000000     725     0.115716           8  2686        4.1%
    Batches 1 to 70 aren't balanced, since equal shares wouldn't fit in memory.

    """)
}

test "without balancing, no run is named" with scenarios {
  with_survey(hba(), () => {
    run = run_command("survey.json")
    expect run.exit_code == 0 and not run.stdout.contains("balanced")
  })
}

test "an unbalanced run's numbers have no commas, as in the table" with scenarios {
  var settings = balanced(hba())
  settings.range.max_dm = 90
  settings.memory.batch_mib = 300
  with_survey(settings, () => {
    stdout = run_command("survey.json").stdout
    expect stdout.contains("\nBatches 1 to 1010 aren't balanced,")
  })
}

fn two_tight_runs() -> Survey {
  goal = Goal {
    pulse_width_us: 5000,
    spacing_blur_us: 15_000,
    sampling_loss_percent: 0.01,
    max_downsample: 2,
    step_unit: 0.1,
  }

  band = Band { ..low_band(), channels: 64, sample_us: 200, observation_s: 20 }
  survey_of(10, goal, [band], batch_mib: 4)
}

test "unbalanced runs are named in order, before the other lines, in the saved summary too"
    with scenarios {
  with_survey(balanced(two_tight_runs()), () => {
    stdout = """
      low: 101 trials in 12 batches, over 100 to 200 MHz
      batch   from DM      to DM  trials  first DM      step  downsample  MiB  worst loss
          1  0.000000   0.850000       9  0.000000  0.100000           1    4       43.7%
          2  0.850000   1.650000       8  0.900000  0.100000           1    4       37.4%
          3  1.650000   2.450000       8  1.700000  0.100000           1    4       27.7%
          4  2.450000   3.150000       7  2.500000  0.100000           1    4       19.9%
          5  3.150000   3.750000       6  3.200000  0.100000           1    4       15.1%
          6  3.750000   4.350000       6  3.800000  0.100000           1    4       12.1%
          7  4.350000   4.850000       5  4.400000  0.100000           1    4        9.8%
          8  4.850000   5.150000       3  4.900000  0.100000           1    3        8.3%
          9  5.150000   6.550000      14  5.200000  0.100000           2    4        7.6%
         10  6.550000   7.850000      13  6.600000  0.100000           2    4        5.1%
         11  7.850000   9.050000      12  7.900000  0.100000           2    4        3.7%
         12  9.050000  10.000000      10  9.100000  0.100000           2    4        2.9%
      Batches 1 to 8 aren't balanced, since equal shares wouldn't fit in memory.
      Batches 9 to 12 aren't balanced, since equal shares wouldn't fit in memory.
      At max_dm, crossing the band takes 15.0% of the observation and costs 7.8% of the signal.
      Without step_unit, this band would have 101 trials.

      """
    expect run_command("survey.json --out plan") == CommandResult { stdout }
    expect read_file("plan/summary.txt") == stdout
  })
}

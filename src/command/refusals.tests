// A band that can't be planned is named, with the reason, and the command exits with 1.
import server/scenarios { read_file, run_command }
import ../helpers { plain_goal }
import ../main { refusal, with_survey }
import ../survey { Band, Goal, Survey }
import ./surveys { even_l_band, example, fixed_l_band, long_window, offset_range, small }

fn expect_refusal(settings: Survey, message: Str) {
  with_survey(settings, () => { expect run_command("survey.json") == refusal(1, message) })
}

test "a band that can't be planned exits with 1" with scenarios {
  var settings = small()
  settings.memory.batch_mib = 3
  expect_refusal(settings, "band octave: batch_mib must be at least 4 to hold a single trial")
}

test "a refusal for memory counts the series at its own size" with scenarios {
  var settings = fixed_l_band(max_dm: 200, batch_mib: 16)
  settings.memory.bytes_per_sample = 1
  expect_refusal(settings, "band l-band: batch_mib must be at least 19 to hold a single trial")
}

test "a band that needs one more is refused for that, though it lacks memory too" with scenarios {
  var settings = fixed_l_band(max_dm: 10, batch_mib: 1)
  settings.goal.max_trials = 44
  expect_refusal(settings, "band l-band: max_trials is 44, but this range and allowance need more")
}

test "a mistyped allowance is stopped at a million trials" with scenarios {
  var settings = fixed_l_band(max_dm: 1000, batch_mib: 4096)
  settings.goal.spacing_blur_us = 0.004
  expect_refusal(
    settings,
    "band l-band: max_trials is 1000000, but this range and allowance need more",
  )
}

test "max_trials counts the even trials" with scenarios {
  var settings = even_l_band()
  settings.goal.max_trials = 3720
  expect_refusal(
    settings,
    "band l-band: max_trials is 3720, but this range and allowance need more",
  )
}

const too_fine = "spacing_blur_us must be at least the blur from missing a DM by 0.000001"

test "an allowance that's too fine is refused for the real reason" with scenarios {
  // An error of 0.000001 blurs by 3 ns. Trials that far apart would only blur by half of that.
  var settings = small()
  settings.goal.spacing_blur_us = 0.002
  expect_refusal(settings, "band octave: {too_fine}")
}

test "too large a unit is refused with the largest that would do" with scenarios {
  var settings = offset_range(max_dm: 3.513, step_unit: 0.020001)
  settings.goal.max_trials = 1
  expect_refusal(
    settings,
    "band low: step_unit must be at most 0.020000 to keep the allowance at min_dm",
  )
}

test "where no unit would do, the refusal says what to raise" with scenarios {
  var settings = small()
  settings.goal.spacing_blur_us = 0.002
  settings.goal.spacing_blur_percent = 400
  settings.goal.step_unit = 0.000001
  expect_refusal(settings, "band octave: step_unit would have to be 0.000000, so {too_fine}")
}

const too_short = "at max_dm, a pulse takes longer than observation_s to cross the band"

test "if a later band is refused, nothing is printed or written for the others" with scenarios {
  var settings = example()
  settings.bands[1].observation_s = 3
  with_survey(settings, () => {
    expect run_command("survey.json --out plan") == refusal(1, "band uhf: {too_short}")
    expect read_file("plan/summary.txt") is none
  })
}

test "a refusal for memory names what the highest trial needs, and not the first" with scenarios {
  expect_refusal(
    long_window(batch_mib: 3),
    "band octave: batch_mib must be at least 16 to hold a single trial",
  )
}

test "too fine an allowance is named before too many trials or too little memory" with scenarios {
  var settings = small()
  settings.range.max_dm = 1
  settings.goal = Goal { ..plain_goal(), spacing_blur_us: 0.002, max_trials: 1 }
  settings.memory.batch_mib = 1
  expect_refusal(settings, "band octave: {too_fine}")
}

test "of two bands that can't be planned, only the first is named" with scenarios {
  var settings = fixed_l_band(max_dm: 1000, batch_mib: 4096)
  uhf = Band { ..example().bands[1], observation_s: 3 }
  settings.bands = [
    settings.bands[0],
    uhf,
    Band { ..uhf, name: "vhf", low_mhz: 110, high_mhz: 190 },
  ]
  expect_refusal(settings, "band uhf: {too_short}")
}

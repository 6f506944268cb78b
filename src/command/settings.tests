// A bad setting is named, and the command exits with 2. src/survey.tests has more of the
// complaints.
import server/scenarios { read_file, run_command }
import ../main { refusal, with_settings }
import ../survey { Band }
import ./surveys { example, few_trials, fixed_l_band, l_band, offset_range, with_value }

fn expect_complaint(text: Str, message: Str) {
  with_settings(text, () => { expect run_command("survey.json") == refusal(2, message) })
}

test "settings that are missing or wrong exit with 2" with scenarios {
  with_settings(with_value(example(), "bands.0.channels", "0"), () => {
    expect run_command("x") == refusal(2, `"x": no such file or folder`)
    expect run_command("survey.json") == refusal(2, `"bands[0].channels": must be 1 to 1000000000`)
  })
}

test "a size for the series that's out of range exits with 2" with scenarios {
  text = with_value(fixed_l_band(200, 4096), "memory.series_bytes_per_sample", each("0", "17"))
  expect_complaint(text, `"memory.series_bytes_per_sample": must be 1 to 16`)
}

test "a limit on trials that's out of range exits with 2" with scenarios {
  text = with_value(fixed_l_band(10, 4096), "goal.max_trials", each("0", "1000000001"))
  expect_complaint(text, `"goal.max_trials": must be 1 to 1000000000`)
}

test "a range that's too high for a unit exits with 2" with scenarios {
  text = with_value(offset_range(3.513, step_unit: 0.02), "range.max_dm", "999000.000001")
  expect_complaint(text, "with step_unit, max_dm must be at most 999000")
}

test "any other value for balance_batches exits with 2" with scenarios {
  text = with_value(few_trials(0.19, 8), "goal.balance_batches", `"yes"`)
  expect_complaint(text, `"goal.balance_batches": must be true or false`)
}

const sample_too_long = "sample_us must be no longer than observation_s"

test "a sample that's longer than the observation exits with 2" with scenarios {
  var settings = l_band(batch_mib: 4096)
  settings.bands[0].observation_s = 5
  text = with_value(settings, "bands.0.sample_us", each("64000000", "5000000.000001"))
  with_settings(text, () => {
    expect run_command("survey.json --out plan") == refusal(2, `"bands[0]": ` + sample_too_long)
    expect read_file("plan/summary.txt") is none
  })
}

test "too long a sample is reported before an earlier band's refusal" with scenarios {
  var settings = l_band(batch_mib: 4096)
  band = Band { ..settings.bands[0], observation_s: 5 }
  settings.bands = [Band { ..band, name: "short", observation_s: 1 }, band]
  text = with_value(settings, "bands.1.sample_us", "5000000.000001")
  expect_complaint(text, `"bands[1]": ` + sample_too_long)
}

test "a misspelled setting exits with 2" with scenarios {
  with_settings(with_value(fixed_l_band(1000, 4096), "goal.spacing_blur_pct", "30"), () => {
    run = run_command("survey.json")
    expect run.exit_code == 2 and run.stdout == ""

    // The name's line and column come between these.
    expect run.stderr.starts_with(`trialgrid: "goal": line `)
    expect run.stderr.ends_with(" isn't allowed here. Did you mean spacing_blur_us?\n")
  })
}

import ./helpers { Nanoseconds, WholePercent, high_octave, octave, plain_goal }
import ./survey { BlurPercent, Microseconds }

fn trial_dms(goal: Goal, min_dm: Dm, max_dm: Dm) -> Text {
  trials = place_trials(Allowance(goal, 4000, octave()), Range { min_dm, max_dm })
  trials.map(trial => trial.dm.text().without_trailing_zeros()).join(" ")
}

test "a fixed allowance spaces trials evenly" {
  // 300 µs is the blur of an error of 0.1, on either side of a trial.
  expect trial_dms(plain_goal(), 0, 0.7) == "0 0.2 0.4 0.6"
  expect trial_dms(plain_goal(), 5, 5.3) == "5 5.2"
}

test "a sweep that isn't a round number doesn't narrow the spacing" {
  allowance = Allowance(Goal { ..plain_goal(), spacing_blur_us: 400 }, 4000, high_octave())
  expect place_trials(allowance, Range { min_dm: 0, max_dm: 0.9 })
    == [Trial { from: 0, dm: 0, to: 0.3 }, Trial { from: 0.3, dm: 0.6, to: 0.9 }]
}

test "the last trial stays inside the range" {
  expect trial_dms(plain_goal(), 0, 0.700001) == "0 0.2 0.4 0.6 0.700001"
}

test "a range of one DM has one trial" { expect trial_dms(plain_goal(), 26.7, 26.7) == "26.7" }

test "a share of the channels' smearing spreads trials out as the DM grows" {
  // With 4 channels, 80% lets a trial be a fifth of the pulsar's DM away.
  expect trial_dms(Goal { ..plain_goal(), spacing_blur_percent: 80 }, 8, 30) == "8 12 18 27"
  expect trial_dms(Goal { ..plain_goal(), spacing_blur_percent: 400 }, 0, 1000) == "0"
}

test "an allowance that no spacing can keep is refused" {
  expect trial_dms(Goal { ..plain_goal(), spacing_blur_us: 0.002 }, 0, 1) fails TooFine {}
  expect trial_dms(Goal { ..plain_goal(), spacing_blur_us: 0.003 }, 0, 0.000003) == "0 0.000002"
}

test "the limit refuses a range that needs one trial more, and changes no other" {
  goal = Goal { ..plain_goal(), max_trials: 4 }
  expect trial_dms(goal, 0, 0.7) == "0 0.2 0.4 0.6"
  expect trial_dms(goal, 0, 0.700001) fails TooMany {}
  expect trial_dms(Goal { ..goal, max_trials: 1 }, 0, 0.1) == "0"
  expect trial_dms(Goal { ..goal, max_trials: 1 }, 0, 0.100001) fails TooMany {}
}

// The model walks up the range a millionth at a time. In octave(), a millionth blurs by 3 ns.
test "matches a walk through every DM" (fixed: Nanoseconds, percent: WholePercent, a: u8, b: u8) {
  low = Int(a)
  high = low + b
  var expected = List<(Int, Int, Int)>(), from = low, dm = low
  loop {
    var to = dm
    while to < high and is_sharp(dm, to + 1, fixed, percent) { to += 1 }
    expected.push((from, dm, to))
    if to == high { break }
    from = to
    dm = to
    while dm < high and is_sharp(dm + 1, from, fixed, percent) { dm += 1 }
  }

  goal = Goal {
    ..plain_goal(),
    spacing_blur_us: Microseconds.units(fixed * 1000),
    spacing_blur_percent: BlurPercent.units(percent * 100),
  }

  range = Range { min_dm: Dm.units(low), max_dm: Dm.units(high) }
  trials = place_trials(Allowance(goal, 4000, octave()), range)
  expect trials.map(trial => (trial.from.units, trial.dm.units, trial.to.units)) == expected

  expect place_trials(Allowance(Goal { ..goal, max_trials: expected.size }, 4000, octave()), range)
    == trials
  if expected.size > 1 {
    one_short = Goal { ..goal, max_trials: expected.size - 1 }
    expect place_trials(Allowance(one_short, 4000, octave()), range) fails TooMany {}
  }
}

fn is_sharp(trial: Int, pulsar: Int, fixed_ns: Int, percent: Int) -> Bool {
  blur_ns = F64((trial - pulsar).abs()) * 3.0
  channel_ns = F64(pulsar) * 3.0 / 4.0
  blur_ns <= max(F64(fixed_ns), channel_ns * F64(percent) / 100.0)
}

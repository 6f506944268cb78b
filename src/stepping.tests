import ./helpers { Nanoseconds, WholePercent, octave, plain_goal }
import ./survey { BlurPercent, Goal, LossPercent, Microseconds }

fn grid(goal: Goal, min_dm: Dm, max_dm: Dm, unit: Step) -> Grid {
  place_evenly(Allowance(goal, 4000, octave()), Range { min_dm, max_dm }, unit)
}

// Each trial as its DM and its step.
fn outline(goal: Goal, min_dm: Dm, max_dm: Dm, unit: Step) -> Text {
  placed = grid(goal, min_dm, max_dm, unit)
  List
    .filled_by(placed.trials.size, at => {
      dm = placed.trials[at].dm.text().without_trailing_zeros()
      "{dm}+{placed.steps[at].text().without_trailing_zeros()}"
    })
    .join(" ")
}

test "a step is the most whole units that fit, counted from the bottom of the range" {
  // 300 µs is the blur of an error of 0.1, on either side of a trial.
  expect outline(plain_goal(), 0, 0.5, 0.1) == "0+0.2 0.2+0.2 0.4+0.2"
  expect outline(plain_goal(), 5.001, 5.4, 0.03) == "5.001+0.18 5.181+0.18 5.361+0.18"
}

test "parts meet halfway, rounded down, and the last trial may lie above the range" {
  expect grid(plain_goal(), 0, 0.099999, 0.199999).trials.size == 1
  expect grid(plain_goal(), 0, 0.1, 0.199999).trials
    == [Trial { from: 0, dm: 0, to: 0.099999 }, Trial { from: 0.099999, dm: 0.199999, to: 0.1 }]
}

test "a step is kept until one that's half as long again would fit" {
  // With 4 channels, 100% lets a step be half the trial's DM.
  goal = Goal { ..plain_goal(), spacing_blur_percent: 100 }
  expect outline(goal, 8, 18, 1) == "8+4 12+6 18+9"
  expect outline(goal, 7.999999, 18, 0.000001)
    == "7.999999+3.999998 11.999997+5.999998 17.999995+5.999998"
}

test "a step widens where the sampling changes, however little that gains" {
  // Doubling loses 1% from DM 0.892, which the second trial is above, though its part isn't.
  goal = Goal { ..plain_goal(), spacing_blur_us: 1, spacing_blur_percent: 25 }
  expect outline(goal, 0.8, 1.1, 0.01) == "0.8+0.1 0.9+0.1 1+0.1 1.1+0.1"
  expect outline(Goal { ..goal, sampling_loss_percent: 1 }, 0.8, 1.1, 0.01)
    == "0.8+0.1 0.9+0.1 1+0.12 1.12+0.12"
}

test "no step is longer than 1,000, even at the highest DMs" {
  goal = Goal { ..plain_goal(), spacing_blur_us: 1_000_000_000 }
  expect outline(goal, 0, 500, 300) == "0+900 900+900"
  expect outline(goal, 998_499.999999, 999_000, 1000) == "998499.999999+1000 999499.999999+1000"
}

test "a range of one DM has one trial with a step of one unit, whatever the allowance" {
  goal = Goal { ..plain_goal(), spacing_blur_us: each(0.002, 300) }
  expect outline(goal, 26.7, 26.7, 5) == "26.7+5"
  expect outline(goal, 26.7, 26.7, 0.01) == "26.7+0.01"
}

test "too large a unit comes after too fine an allowance, and before too many trials" {
  goal = Goal { ..plain_goal(), max_trials: 1 }
  expect grid(Goal { ..goal, spacing_blur_us: 0.002 }, 0, 1, 0.200001) fails TooFine {}
  expect grid(goal, 0, 1, 0.200001) fails UnitTooLarge { largest: 0.2 }
  expect grid(goal, 0, 1, 0.2) fails TooMany {}
}

test "no unit fits where the allowance only permits an error above the bottom of the range" {
  goal = Goal { ..plain_goal(), spacing_blur_us: 0.002, spacing_blur_percent: 400 }
  expect grid(goal, 0, 1, 0.000001) fails UnitTooLarge { largest: 0 }
}

test "the limit refuses a range that needs one trial more" {
  goal = Goal { ..plain_goal(), max_trials: 3 }
  expect outline(goal, 0, 0.375, 0.15) == "0+0.15 0.15+0.15 0.3+0.15"
  expect grid(goal, 0, 0.375001, 0.15) fails TooMany {}
}

// In octave(), a millionth blurs by 3 ns, and smears a channel by a quarter of that.
test "every DM is found by its own trial, which is a whole number of units up" (
  fixed: Nanoseconds,
  percent: WholePercent,
  sampling_loss_percent: LossPercent,
  low: u8,
  span: u8,
  units: u8,
) {
  goal = Goal {
    ..plain_goal(),
    spacing_blur_us: Microseconds.units(fixed * 1000),
    spacing_blur_percent: BlurPercent.units(percent * 100),
    sampling_loss_percent,
  }

  unit = 1 + Int(units) % (fixed / 3 * 2)
  placed = grid(goal, Dm.units(low), Dm.units(Int(low) + span), Step.units(unit))
  var reached = Int(low)
  for trial in placed.trials {
    expect trial.from.units == reached and (trial.dm.units - low) % unit == 0
    reached = trial.to.units
    for pulsar in trial.from.units..=reached {
      blur_ns = (trial.dm.units - pulsar).abs() * 3
      expect blur_ns <= fixed or blur_ns * 400 <= pulsar * 3 * percent
    }
  }

  expect reached == Int(low) + span
}

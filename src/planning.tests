import ./helpers { SmallDm, high_octave, octave, octave_settings, plain_goal }
import ./survey { BlurPercent, Goal, LossPercent }

// Each batch as its first trial, its number of trials and its downsampling.
fn outline(settings: Settings) -> List<(Int, Int, Int)> {
  batches = plan_band(settings, octave()).batches
  batches.map(batch => (Int(batch.start), batch.count(), Int(batch.downsample)))
}

test "batches are as full as memory allows" {
  // The trials are 0, 0.2 … 1.2, and each needs 3.8 MiB.
  expect outline(octave_settings(plain_goal(), 1.2, 12)) == [(0, 3, 1), (3, 3, 1), (6, 1, 1)]
  expect outline(octave_settings(plain_goal(), 1.2, 27)) == [(0, 7, 1)]
}

test "a batch ends where the sampling changes" {
  // Doubling loses 1% from DM 0.892, and the first part above that starts at 0.9.
  goal = Goal { ..plain_goal(), sampling_loss_percent: 1 }
  expect outline(octave_settings(goal, 1.2, 100)) == [(0, 5, 1), (5, 2, 2)]
}

test "a batch ends where the step changes" {
  // The trials are 8, 12, 18 and 27. At 27, a step of 13 would fit, but gains too little.
  goal = Goal { ..plain_goal(), spacing_blur_percent: 100, step_unit: 1 }
  settings = Settings { ..octave_settings(goal, 0, 100), range: Range { min_dm: 8, max_dm: 30 } }
  expect outline(settings) == [(0, 1, 1), (1, 1, 1), (2, 2, 1)]
  expect plan_band(settings, octave()).batches.map(batch => batch.step) == [4, 6, 9]
}

test "memory is sized for a last trial that lies above the range" {
  // The trials are 0 and 100, whose window is nearly twice as long as DM 51 would need.
  goal = Goal { ..plain_goal(), spacing_blur_us: 150_000, step_unit: 100 }
  expect plan_band(octave_settings(goal, 51, 15), Band {
    ..octave(),
    channels: 1000,
  }) fails :needs_memory(16)
}

test "the observation is judged at max_dm, and not at a last trial above it" {
  band = Band { ..octave(), observation_s: 0.003 }
  goal = Goal { ..plain_goal(), step_unit: 0.18 }
  expect plan_band(octave_settings(goal, 1, 1), band).trials.last()?.dm == 1.08
  expect plan_band(octave_settings(goal, 1.000001, 1), band) fails :observation_too_short
}

test "a refusal names memory that's enough for every trial" {
  // With many channels the window dominates, so the last trial needs far more than the first.
  band = Band { ..octave(), channels: 1000 }
  expect plan_band(octave_settings(plain_goal(), 100, 1), band) fails :needs_memory(16)
  expect plan_band(octave_settings(plain_goal(), 100, 15), band) fails :needs_memory(16)
  expect plan_band(octave_settings(plain_goal(), 100, 16), band).trials.size == 501
}

test "a pulse has to cross the band within the observation" {
  band = Band { ..octave(), observation_s: 0.003 }
  expect plan_band(octave_settings(plain_goal(), 1, 1), band).batches.size == 1
  expect plan_band(octave_settings(plain_goal(), 1.000001, 1), band) fails :observation_too_short
}

test "a pulse that takes exactly the observation to cross the band is accepted" {
  band = Band { ..high_octave(), observation_s: 0.004 }
  expect plan_band(octave_settings(plain_goal(), 3, 1), band).batches.size == 1
  expect plan_band(octave_settings(plain_goal(), 3.000001, 1), band) fails :observation_too_short
}

test "an allowance that's too fine is refused, unless the range is a single DM" {
  goal = Goal { ..plain_goal(), spacing_blur_us: 0.002 }
  expect plan_band(octave_settings(goal, 0.000001, 4), octave()) fails :allowance_too_fine
  expect plan_band(octave_settings(goal, 0, 4), octave()).trials.size == 1
}

test "too many trials comes after too fine an allowance, and before too little memory" {
  one_trial = Goal { ..plain_goal(), max_trials: 1 }
  too_fine = Goal { ..one_trial, spacing_blur_us: 0.002 }
  expect plan_band(octave_settings(too_fine, 1.2, 1), octave()) fails :allowance_too_fine
  expect plan_band(octave_settings(one_trial, 1.2, 1), octave()) fails :too_many_trials(1)
  expect plan_band(
    octave_settings(Goal { ..one_trial, max_trials: 7 }, 1.2, 1),
    octave(),
  ) fails :needs_memory(4)
}

type SmallMemory = Int where 4 <= it <= 40

test "every trial is in one batch, with its own sampling, and no batch has room for the next" (
  a: SmallDm,
  b: SmallDm,
  sampling_loss_percent: LossPercent,
  batch_mib: SmallMemory,
) {
  goal = Goal { ..plain_goal(), sampling_loss_percent }
  range = Range { min_dm: min(a, b), max_dm: max(a, b) }
  settings = Settings { ..octave_settings(goal, 0, batch_mib), range }
  plan = plan_band(settings, octave())
  expect plan.batches.flat_map(batch => copy plan.trials_of(batch)) == plan.trials

  coarsener = Coarsener(goal, 4000, octave())
  for index, batch in plan.batches {
    expect batch.bytes <= batch_mib * 1024 * 1024
    for trial in plan.trials_of(batch) {
      expect batch.downsample == coarsener.downsample_at(trial.from)
    }

    if plan.batches.get(index + 1) is some(next) and next.downsample == batch.downsample {
      count = batch.count() + 1
      dm = plan.trials[next.start].dm
      expect Estimator(settings, octave()).bytes_needed(count, dm, batch.downsample)
        > batch_mib * 1024 * 1024
    }
  }
}

type SmallUnit = Step where it <= 0.2

test "a batch's first DM, step and count give its trials, whatever the memory" (
  a: SmallDm,
  b: SmallDm,
  unit: SmallUnit,
  percent: BlurPercent,
  sampling_loss_percent: LossPercent,
  batch_mib: SmallMemory,
) {
  goal = Goal {
    ..plain_goal(),
    spacing_blur_percent: percent,
    sampling_loss_percent,
    step_unit: unit,
  }

  range = Range { min_dm: min(a, b), max_dm: max(a, b) }
  plan = plan_band(Settings { ..octave_settings(goal, 0, batch_mib), range }, octave())
  dms = plan.batches.flat_map(batch => {
    step = batch.step else panic("an even batch has a step")
    List.filled_by(batch.count(), i => plan.trials[batch.start].dm.units + i * step.units)
  })

  roomy = plan_band(Settings { ..octave_settings(goal, 0, 1_000_000), range }, octave())
  expect dms == roomy.trials.map(trial => trial.dm.units)
}

fn with_balance(settings: Settings) -> Settings {
  Settings { ..settings, goal: Goal { ..settings.goal, balance_batches: true } }
}

// With so many channels, the window takes most of the memory at high DMs.
fn many_channels() -> Band { Band { ..octave(), channels: 1000 } }

fn counts(settings: Settings) -> List<Int> {
  plan_band(settings, many_channels()).batches.map(batch => batch.count())
}

test "a run whose shares wouldn't fit in memory stays as it is, and the next is still shared" {
  // The trials are 20 apart, and are coarsened from DM 240. Four that end at 220 need 40.4 MiB.
  goal = Goal { ..plain_goal(), spacing_blur_us: 30_000, sampling_loss_percent: 1 }
  expect counts(octave_settings(goal, 400, 40)) == [6, 4, 2, 8, 1]
  expect counts(with_balance(octave_settings(goal, 400, 40))) == [6, 4, 2, 5, 4]
  expect counts(with_balance(octave_settings(goal, 400, 41))) == [4, 4, 4, 9]
}

type HighDm = Dm where it <= 400
type TightMemory = Int where 20 <= it <= 60

test "balancing changes no trial, adds no batch or refusal, and never overfills a batch" (
  max_dm: HighDm,
  sampling_loss_percent: LossPercent,
  step_unit: SmallUnit?,
  batch_mib: TightMemory,
) {
  goal = Goal {
    ..plain_goal(),
    spacing_blur_us: 3000,
    spacing_blur_percent: 1000,
    sampling_loss_percent,
    step_unit,
  }

  settings = octave_settings(goal, max_dm, batch_mib)
  full = plan_band(settings, many_channels()) catch refusal {
    expect plan_band(with_balance(settings), many_channels()) fails other and other == refusal
    return
  }

  balanced = plan_band(with_balance(settings), many_channels())
  expect searched(balanced) == searched(full)
  expect balanced.batches.size == full.batches.size
  expect balanced.batches.all(batch => batch.bytes <= batch_mib * 1024 * 1024)
}

// Each trial, with the sampling and the step that its job gives it.
fn searched(plan: Plan) -> List<(Trial, Downsample, Step?)> {
  plan.batches.flat_map(batch => {
    plan.trials_of(batch).map(trial => (trial, batch.downsample, batch.step))
  })
}

test "any one DM is planned or refused, in any band" (settings: Settings, band: Band, dm: Dm) {
  range = Range { min_dm: dm, max_dm: dm }
  goal = helpers.goal_for(settings.goal, range)
  plan = plan_band(Settings { ..settings, range, goal }, band) catch _ { return }
  expect plan.trials == [Trial { from: dm, dm, to: dm }]
}

import ./helpers { SmallDm, octave, octave_settings, plain_goal }
import ./survey { BlurPercent, Dm, Goal, LossPercent, Megahertz }

const bhat = Scattering { a: -6.46, b: 0.154, c: 1.07, frequency_index: 3.86 }

test "scattering follows the formula, and never grows toward DM 0" {
  // At DM 100 and 1.5 GHz, log τ is -6.46 + 0.308 + 4.28 - 0.680.
  expect scattering_us(bhat, octave(), 100.0).is_near(2.807, 0.001)
  expect scattering_us(bhat, octave(), 0.000001) <= scattering_us(bhat, octave(), 1.0)
  expect scattering_us(bhat, octave(), 0.0) == 0.0
}

test "each slice shows the pulsar that's furthest from its trial" {
  plan = planning.plan_band(octave_settings(plain_goal(), 0.2, 100), octave())
  expect profile(plan, 4).map(point => point.widths.spacing.round()) == [150.0, 300.0, 300.0, 150.0]
}

test "the profile hides no batch's worst loss" (
  max_dm: SmallDm,
  spacing_blur_percent: BlurPercent,
  sampling_loss_percent: LossPercent,
) {
  goal = Goal { ..plain_goal(), spacing_blur_percent, sampling_loss_percent }
  plan = planning.plan_band(octave_settings(goal, max_dm, 20), octave())
  charted = profile(plan, 7).map(point => point.widths.shares().plan_loss())
  worst = plan.batches.map(batch => worst_loss(plan, batch))
  expect (charted.max() else panic("no slices")).is_near(worst.max() else panic("no batches"), 1e-9)
}

test "no pulsar loses more than its batch's worst loss" (pulsar: SmallDm, percent: BlurPercent) {
  goal = Goal { ..plain_goal(), sampling_loss_percent: 2, spacing_blur_percent: percent }
  plan = planning.plan_band(octave_settings(goal, 30, 20), octave())
  for batch in plan.batches {
    for trial in plan.trials_of(batch).filter(each => each.from <= pulsar <= each.to) {
      error = F64(pulsar - trial.dm).abs()
      expect smearing_of(plan).plan_loss(F64(pulsar), error, batch.downsample)
        <= worst_loss(plan, batch) + 1e-12
    }
  }
}

// One trial at DM 0 answers for the whole range, in a band of one channel.
test "a wide band's worst loss may be inside a trial's part" {
  goal = Goal { pulse_width_us: 500, spacing_blur_us: 20_000, sampling_loss_percent: 10 }
  band = Band { ..octave(), low_mhz: 704, high_mhz: 4032, channels: 1, sample_us: 64 }
  plan = planning.plan_band(octave_settings(goal, 2, 20), band)

  // DM 0 loses 9.3% and DM 2 loses 16.1%, but DM 0.17 loses more than either.
  expect plan.batches.map(batch => (100.0 * worst_loss(plan, batch)).to_fixed(1)) == ["19.8"]
}

type FewChannels = Int where 1 <= it <= 8
type WideEdge = Int where 2001 <= it <= 20_000

test "in a wide band too, no pulsar loses more than its batch's worst loss" (
  high_mhz: WideEdge,
  channels: FewChannels,
  percent: BlurPercent,
  sampling_loss_percent: LossPercent,
) {
  goal = Goal { ..plain_goal(), sampling_loss_percent, spacing_blur_percent: percent }
  band = Band { ..octave(), high_mhz: Megahertz.units(high_mhz * 1_000_000), channels }
  plan = planning.plan_band(octave_settings(goal, 5, 20), band)
  smearing = smearing_of(plan)
  for batch in plan.batches {
    worst = worst_loss(plan, batch)
    for trial in plan.trials_of(batch) {
      for millionths in trial.from.units..=trial.to.units by 10_000 {
        pulsar = Dm.units(millionths)
        error = F64(pulsar - trial.dm).abs()
        expect smearing.plan_loss(F64(pulsar), error, batch.downsample) <= worst + 1e-8
      }
    }
  }
}

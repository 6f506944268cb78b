import ./helpers { octave, octave_settings, plain_goal }
import ./survey { BlurPercent, Dm, Goal, LossPercent }

const bhat = Scattering { a: -6.46, b: 0.154, c: 1.07, frequency_index: 3.86 }

test "scattering follows the formula, and never grows toward DM 0" {
  // At DM 100 and 1.5 GHz, log τ is -6.46 + 0.308 + 4.28 - 0.680.
  expect scattering_us(bhat, octave(), 100.0).is_near(2.807, 0.001)
  expect scattering_us(bhat, octave(), 0.000001) <= scattering_us(bhat, octave(), 1.0)
  expect scattering_us(bhat, octave(), 0.0) == 0.0
}

test "each slice shows the pulsar that's furthest from its trial" {
  plan = planning.plan_band(octave_settings(plain_goal(), 0.2, 100), octave())
  expect profile(plan, 4).map(point => point.widths.spacing.round()) == [150.0, 300.0, 300.0, 150.0]
}

type SmallDm = Dm where it <= 30

test "the profile hides no batch's worst loss" (
  max_dm: SmallDm,
  spacing_blur_percent: BlurPercent,
  sampling_loss_percent: LossPercent,
) {
  goal = Goal { ..plain_goal(), spacing_blur_percent, sampling_loss_percent }
  plan = planning.plan_band(octave_settings(goal, max_dm, 20), octave())
  charted = profile(plan, 7).map(point => point.widths.shares().plan_loss())
  worst = plan.batches.map(batch => plan.worst_loss(batch))
  expect (charted.max() else panic("no slices")).is_near(worst.max() else panic("no batches"), 1e-9)
}

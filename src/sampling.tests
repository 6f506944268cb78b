import ./helpers { octave, plain_goal }
import ./survey { LossPercent, Microseconds }

fn downsample_at(goal: Goal, band: Band, dm: Dm) -> Downsample {
  Coarsener(goal, 4000, band).downsample_at(dm)
}

test "sampling gets coarser as the channels smear more" {
  // At DM 0, doubling takes the width from 1010 to 1039 µs, which loses 1.42%.
  expect downsample_at(Goal { ..plain_goal(), sampling_loss_percent: 1.41 }, octave(), 0) == 1
  goal = Goal { ..plain_goal(), sampling_loss_percent: 1.42 }
  dms: List<Dm> = [0, 3, 6, 12]
  expect dms.map(dm => downsample_at(goal, octave(), dm)) == [2, 4, 4, 8]
}

test "a goal that may lose nothing never coarsens" (sample_us: Microseconds, dm: Dm) {
  expect downsample_at(plain_goal(), Band { ..octave(), sample_us, observation_s: 2000 }, dm) == 1
}

test "coarsening stops at the goal's limit, and at the observation's length" {
  goal = Goal { ..plain_goal(), sampling_loss_percent: 99 }
  expect downsample_at(Goal { ..goal, max_downsample: 12 }, octave(), 0) == 8
  expect downsample_at(goal, Band { ..octave(), observation_s: 0.0004 }, 0) == 4
}

test "a band whose sweep is under a femtosecond doesn't overspend the goal" {
  // The channel smears almost nothing, so doubling takes width² from 3 to 9 ns², and loses 24.016%.
  band = Band {
    ..octave(),
    low_mhz: 999_999.999999,
    high_mhz: 1_000_000,
    channels: 1,
    sample_us: 0.001,
  }

  goal = Goal { ..plain_goal(), pulse_width_us: 0.001, sampling_loss_percent: 24.01 }
  expect downsample_at(goal, band, 1_000_000) == 1
  expect downsample_at(Goal { ..goal, sampling_loss_percent: 24.02 }, band, 1_000_000) == 2
}

// The share of the signal that coarsening loses in octave(), whose channels smear 750 µs per DM.
fn model_loss(pulse: F64, dm: F64, downsample: Int) -> F64 {
  rest = pulse * pulse + (750.0 * dm).powi(2)
  fine = (rest + 2.0 * 100.0 * 100.0).sqrt()
  coarse = (rest + 2.0 * (100.0 * F64(downsample)).powi(2)).sqrt()
  1.0 - (fine / coarse).sqrt()
}

test "coarsening keeps within the goal, and twice as much wouldn't" (
  pulse_width_us: Microseconds,
  sampling_loss_percent: LossPercent,
  dm: Dm,
  higher: u16,
) {
  goal = Goal { ..plain_goal(), pulse_width_us, sampling_loss_percent }
  chosen = downsample_at(goal, octave(), dm)
  allowed = F64(sampling_loss_percent) / 100.0
  expect model_loss(F64(pulse_width_us), F64(dm) + F64(higher), chosen) <= allowed + 1e-12
  if 2 * chosen <= 1_000_000 {
    expect model_loss(F64(pulse_width_us), F64(dm), 2 * chosen) > allowed - 1e-12
  }
}

// Lemmas for plan_band and for batching. They carry what's known of each trial over to its batch.
part of planning

// The rules of plan_band that follow from what placing and batching claim.
proof fn batches_keep_rules(settings: Settings, band: Band, grid: Grid, batches: [Batch]) {
  spec allowance = Allowance(settings.goal, settings.constants.dispersion, band)
  spec range = settings.range
  spec trials = grid.trials

  require allowance.is_kept_by(trials, range), split(batches, trials.size)
  require if settings.goal.step_unit is some(unit) { grid.is_even(allowance, range, unit) }
  require every batch in batches {
    is_coarsest(settings, band, trials, batch) and has_one_step(grid.steps, batch)
  }

  claim every trial in 0..trials.size { holders(batches, trial) == 1 } by {
    one_batch_holds(batches, trials.size)
  }

  claim every batch in batches {
    finds_all(allowance, trials, batch, trials[batch.start].from, trials[batch.end - 1].to)
  } by {
    own_trials_find_all(allowance, trials, range, batch)
  }

  claim every batch in batches { settings.goal.step_unit is none or is_regular(trials, batch) } by {
    if settings.goal.step_unit is not none { one_step_is_regular(trials, grid.steps, batch) }
  }

  claim every batch in batches { has_whole_sample(band, batch) } by {
    coarsest_has_whole_sample(settings, band, trials, batch)
  }

  claim every batch in batches {
    all_keep_signal(settings, band, batch, trials[batch.start].from, trials[batch.end - 1].to)
  } by {
    coarsest_keeps_signal(settings, band, trials, batch)
  }

  claim every batch in batches { has_room_for_shifts(settings, band, trials, batch) } by {
    last_trial_shifts_most(settings, band, trials, batch)
  }
}

proof fn last_trial_shifts_most(settings: Settings, band: Band, trials: [Trial], batch: Batch) {
  require spacing.tile(trials, settings.range), batch.start < batch.end <= trials.size

  claim has_room_for_shifts(settings, band, trials, batch)

  constant = settings.constants.dispersion
  highest_dm = trials[batch.end - 1].dm
  prove every at in batch.start..batch.end {
    every channel in 0..band.channels {
      table_shift(constant, band, channel, trials[at].dm, batch.downsample)
        <= largest_table_shift(constant, band, highest_dm, batch.downsample)
    }
  } by {
    shifts.no_shift_is_larger(constant, band, trials[at].dm, highest_dm, batch.downsample)
  }
}

proof fn coarsest_has_whole_sample(settings: Settings, band: Band, trials: [Trial], batch: Batch) {
  require batch.start < batch.end, is_coarsest(settings, band, trials, batch)

  claim has_whole_sample(band, batch)

  prove batch.downsample == downsample_for(settings, band, trials[batch.start])
}

proof fn coarsest_keeps_signal(settings: Settings, band: Band, trials: [Trial], batch: Batch) {
  require batch.start < batch.end, is_coarsest(settings, band, trials, batch)

  spec bottom = trials[batch.start].from
  spec top = trials[batch.end - 1].to
  claim all_keep_signal(settings, band, batch, bottom, top)

  (goal, constant) = (settings.goal, settings.constants.dispersion)
  prove every pulsar in bottom.units..=top.units {
    keeps_signal(goal, true_judged_sweep(constant, band), band, pulsar, batch.downsample)
      and keeps_signal(goal, true_sweep(constant, band), band, pulsar, batch.downsample)
  } by {
    sampling.higher_pulsars_keep_signal(goal, constant, band, bottom, pulsar)
    sampling.average_channel_keeps_signal(goal, constant, band, pulsar, batch.downsample)
  }
}

proof fn own_trials_find_all(allowance: Allowance, trials: [Trial], range: Range, batch: Batch) {
  require spacing.tile(trials, range), every trial in trials { allowance.covers(trial) }
  require batch.start < batch.end <= trials.size

  decreases batch.end - batch.start
  claim finds_all(allowance, trials, batch, trials[batch.start].from, trials[batch.end - 1].to)

  if batch.start + 1 < batch.end {
    own_trials_find_all(allowance, trials, range, Batch { ..batch, start: batch.start + 1 })
  }
}

// Both were made for the same settings and band.
spec fn are_matched(estimator: Estimator, coarsener: Coarsener) -> Bool {
  coarsener.goal == estimator.settings.goal
    and coarsener.constant == estimator.settings.constants.dispersion
    and coarsener.band == estimator.band
}

proof fn one_trial_needs_least(estimator: Estimator, count: Int, dm: Dm, downsample: Downsample) {
  require count >= 1

  claim batch_bytes(estimator.settings, estimator.band, 1, dm, downsample)
    <= batch_bytes(estimator.settings, estimator.band, count, dm, downsample)
}

proof fn one_step_is_regular(trials: [Trial], steps: [Step], batch: Batch) {
  require batch.start < batch.end <= trials.size, steps.size == trials.size
  require every i in 1..trials.size {
    trials[i].dm.units == trials[i - 1].dm.units + steps[i - 1].units
  }

  require has_one_step(steps, batch)

  decreases batch.end
  claim is_regular(trials, batch)

  if batch.start + 1 < batch.end {
    one_step_is_regular(trials, steps, Batch { ..batch, end: batch.end - 1 })
  }
}

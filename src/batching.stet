// Groups a band's trials into batches, and says what has to be true of them.
part of planning

// The trials at start..end in the plan's list, which all have the same sampling. With a step_unit,
// they also have the same step.
pub data Batch { start: Size, end: Size, step: Step?, downsample: Downsample, bytes: i128 }

pub fn Batch.count(self) -> Int { @end - @start }

// Each batch has some trials, and begins where the one before it ends.
spec fn are_neighbors(batches: [Batch]) -> Bool {
  (every batch in batches { batch.start < batch.end })
    and every i in 1..batches.size { batches[i - 1].end == batches[i].start }
}

// The batches divide up the trials at 0..count.
spec fn split(batches: [Batch], count: Int) -> Bool {
  if batches.size == 0 { return count == 0 }
  are_neighbors(batches)
    and batches[0].start == 0
    and batches[batches.size - 1].end == count
    and every batch in batches { batch.end <= count }
}

// The batch's memory is what README.md's formula gives, and is no more than batch_mib.
spec fn fits(settings: Settings, band: Band, trials: [Trial], batch: Batch) -> Bool {
  batch.start < batch.end <= trials.size
    and batch.bytes == batch_bytes(
      settings,
      band,
      batch.end - batch.start,
      trials[batch.end - 1].dm,
      batch.downsample,
    )
    and batch.bytes <= settings.memory.batch_mib * 1024 * 1024
}

// Every pulsar from `bottom` to `top` is within the allowance of one of the batch's own trials.
spec fn finds_all(
  allowance: Allowance,
  trials: [Trial],
  batch: Batch,
  bottom: Dm,
  top: Dm,
) -> Bool {
  batch.end <= trials.size and every pulsar in bottom.units..=top.units {
    any at in batch.start..batch.end { allowance.permits(trials[at].dm.units, pulsar) }
  }
}

// The shift that a batch's memory is sized for is at least every shift in its table.
spec fn has_room_for_shifts(settings: Settings, band: Band, trials: [Trial], batch: Batch) -> Bool {
  constant = settings.constants.dispersion
  batch.start < batch.end <= trials.size and every at in batch.start..batch.end {
    every channel in 0..band.channels {
      table_shift(constant, band, channel, trials[at].dm, batch.downsample)
        <= largest_table_shift(constant, band, trials[batch.end - 1].dm, batch.downsample)
    }
  }
}

// Coarsening costs most at the bottom of a trial's part, where pulses are sharpest.
spec fn downsample_for(settings: Settings, band: Band, trial: Trial) -> Downsample {
  coarsest(settings.goal, settings.constants.dispersion, band, trial.from, 1)
}

// The batch's downsampling is the one that each of its trials would have alone.
spec fn is_coarsest(settings: Settings, band: Band, trials: [Trial], batch: Batch) -> Bool {
  batch.end <= trials.size and every at in batch.start..batch.end {
    batch.downsample == downsample_for(settings, band, trials[at])
  }
}

// No pulsar from `bottom` to `top` loses more to the batch's coarsening than the goal allows, by
// the smear that applies to its band, or by the average channel's.
spec fn all_keep_signal(settings: Settings, band: Band, batch: Batch, bottom: Dm, top: Dm) -> Bool {
  judged = true_judged_sweep(settings.constants.dispersion, band)
  average = true_sweep(settings.constants.dispersion, band)
  every pulsar in bottom.units..=top.units {
    keeps_signal(settings.goal, judged, band, pulsar, batch.downsample)
      and keeps_signal(settings.goal, average, band, pulsar, batch.downsample)
  }
}

spec fn has_whole_sample(band: Band, batch: Batch) -> Bool {
  band.sample_us.units * batch.downsample <= band.observation_s.units * 1_000_000
}

// Each of the batch's trials takes the batch's step. Uneven trials and their batches have none.
spec fn has_one_step(steps: [Step], batch: Batch) -> Bool {
  every at in batch.start..batch.end { steps.get(at) == batch.step }
}

// A tool that's given the batch's first DM, its step and its count tries exactly its trials.
spec fn is_regular(trials: [Trial], batch: Batch) -> Bool {
  step = batch.step else return false
  batch.start < batch.end <= trials.size and every at in batch.start..batch.end {
    trials[at].dm.units == trials[batch.start].dm.units + (at - batch.start) * step.units
  }
}

// There's no next trial, or it has another sampling or step, or it wouldn't fit.
spec fn is_full(settings: Settings, band: Band, grid: Grid, batch: Batch) -> Bool {
  next = grid.trials.get(batch.end) else return true
  downsample_for(settings, band, next) != batch.downsample
    or grid.steps.get(batch.end) != batch.step
    or batch_bytes(settings, band, batch.end + 1 - batch.start, next.dm, batch.downsample)
      > settings.memory.batch_mib * 1024 * 1024
}

// The batch keeps the rules on memory, sampling and steps, and one more trial would break one.
spec fn is_fullest(settings: Settings, band: Band, grid: Grid, batch: Batch) -> Bool {
  fits(settings, band, grid.trials, batch)
    and is_coarsest(settings, band, grid.trials, batch)
    and has_one_step(grid.steps, batch)
    and is_full(settings, band, grid, batch)
}

spec fn are_fullest(settings: Settings, band: Band, grid: Grid, batches: [Batch]) -> Bool {
  split(batches, grid.trials.size)
    and every batch in batches { is_fullest(settings, band, grid, batch) }
}

spec fn each_fits_alone(settings: Settings, band: Band, trials: [Trial], mebibytes: Int) -> Bool {
  every trial in trials {
    batch_bytes(settings, band, 1, trial.dm, downsample_for(settings, band, trial))
      <= mebibytes * 1024 * 1024
  }
}

// The stated memory is too little, and `needed` is the least that would do.
spec fn lacks_memory(settings: Settings, band: Band, trials: [Trial], needed: Int) -> Bool {
  not each_fits_alone(settings, band, trials, settings.memory.batch_mib)
    and not each_fits_alone(settings, band, trials, needed - 1)
    and each_fits_alone(settings, band, trials, needed)
}

// How many of the batches hold the trial at this place in the plan's list.
spec fn holders(batches: [Batch], trial: Int) -> Int {
  batches.count(batch => batch.start <= trial < batch.end)
}

// Groups the trials into the fullest batches, and then balances those if the goal asks for that.
fn make_batches(settings: Settings, band: Band, grid: Grid) -> List<Batch> {
  claim if succeeds { split(result, grid.trials.size) }
  claim if succeeds {
    every batch in result {
      fits(settings, band, grid.trials, batch)
        and is_coarsest(settings, band, grid.trials, batch)
        and has_one_step(grid.steps, batch)
    }
  }

  full = group(settings, band, grid)
  if not settings.goal.balance_batches { return full }

  balanced = balance(Estimator(settings, band), grid.trials, full)
  prove every batch in balanced {
    is_coarsest(settings, band, grid.trials, batch) and has_one_step(grid.steps, batch)
  } by {
    sampling_and_step_carry_over(settings, band, grid.trials, grid.steps, full, batch)
  }

  balanced
}

fn group(settings: Settings, band: Band, grid: Grid) -> List<Batch> {
  claim if succeeds { are_fullest(settings, band, grid, result) }
  claim if succeeds {
    every trial in 0..grid.trials.size { holders(result, trial) == 1 }
  }

  claim succeeds == each_fits_alone(settings, band, grid.trials, settings.memory.batch_mib)
  claim succeeds
    or fails :needs_memory(needed) and lacks_memory(settings, band, grid.trials, needed)

  estimator = Estimator(settings, band)
  coarsener = Coarsener(settings.goal, settings.constants.dispersion, band)
  var batches = List<Batch>(), start: Size = 0
  while start < grid.trials.size {
    invariant every trial: Int {
      holders(batches, trial) == if 0 <= trial < start { 1 } else { 0 }
    }

    batch = longest_batch(estimator, coarsener, grid, start)
      else fail Refusal.needs_memory(least_mebibytes(estimator, coarsener, grid.trials))
    batches.push(batch)
    start = batch.end
  }

  batches
}

// Takes trials from `start` until the sampling or the step changes, or memory is full. Returns none
// if even the first doesn't fit.
fn longest_batch(estimator: Estimator, coarsener: Coarsener, grid: Grid, start: Size) -> Batch? {
  require start < grid.trials.size
  proved require are_matched(estimator, coarsener)

  spec settings = estimator.settings
  spec band = estimator.band
  claim if result is some(batch) {
    batch.start == start
      and is_fullest(settings, band, grid, batch)
      and each_fits_alone(settings, band, grid.trials[start..batch.end], settings.memory.batch_mib)
  } else {
    not each_fits_alone(settings, band, grid.trials, settings.memory.batch_mib)
  }

  Grid { trials, steps } = grid
  downsample = coarsener.downsample_at(trials[start].from)
  step = steps.get(start)
  var longest: Batch? = none
  for last in start..trials.size {
    if coarsener.downsample_at(trials[last].from) != downsample or steps.get(last) != step { break }
    bytes = estimator.bytes_needed(last + 1 - start, trials[last].dm, downsample)
    if not estimator.has_room_for(bytes) { break }

    // The trial fits in this batch, so it would fit alone.
    proof one_trial_needs_least(estimator, last + 1 - start, trials[last].dm, downsample)
    longest = Batch { start, end: last + 1, step, downsample, bytes }
  }

  longest
}

// The least memory with which each trial could at least run alone.
fn least_mebibytes(estimator: Estimator, coarsener: Coarsener, trials: [Trial]) -> i128 {
  proved require are_matched(estimator, coarsener)

  claim each_fits_alone(estimator.settings, estimator.band, trials, result)
  claim result == 0 or not each_fits_alone(estimator.settings, estimator.band, trials, result - 1)

  var most: i128 = 0
  for trial in trials {
    most = max(most, estimator.bytes_needed(1, trial.dm, coarsener.downsample_at(trial.from)))
  }

  memory.whole_mebibytes(most)
}

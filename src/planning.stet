// Plans one band: places its trials, and groups them into batches that fit in memory.
part proofs/planning

import ./blur { Smearing }
import ./dispersion { sweeps_within }
import ./memory { Estimator, batch_bytes }
import ./sampling { Coarsener, coarsest, keeps_signal }
import ./shifts { largest_table_shift, table_shift }
import ./spacing { Allowance, Trial }
import ./survey { Band, Dm, Downsample, Survey }

// The trials at start..end in the plan's list, which all have the same sampling.
pub data Batch { start: Size, end: Size, downsample: Downsample, bytes: i128 }

pub type Plan {
  pub readonly settings: Survey,
  pub readonly band: Band,
  pub readonly trials: List<Trial>,
  pub readonly batches: List<Batch>,
}
  claim spacing.tile(@trials, @settings.range)
  claim split(@batches, @trials.size)

// The batches are neighboring, nonempty parts of 0..count.
spec fn split(batches: [Batch], count: Int) -> Bool {
  if batches.size == 0 { return count == 0 }
  batches[0].start == 0
    and batches[batches.size - 1].end == count
    and (every batch in batches { batch.start < batch.end <= count })
    and every i in 1..batches.size { batches[i - 1].end == batches[i].start }
}

spec fn fits(settings: Survey, band: Band, trials: [Trial], batch: Batch) -> Bool {
  batch.start < batch.end <= trials.size
    and batch.bytes == batch_bytes(
      settings,
      band,
      batch.end - batch.start,
      trials[batch.end - 1].dm,
      batch.downsample,
    )
    and batch.bytes <= settings.memory.batch_mib * 1024 * 1024
}

// The shift that a batch's memory is sized for is at least every shift in its table.
spec fn has_room_for_shifts(settings: Survey, band: Band, trials: [Trial], batch: Batch) -> Bool {
  constant = settings.constants.dispersion
  batch.start < batch.end <= trials.size and every at in batch.start..batch.end {
    every channel in 0..band.channels {
      table_shift(constant, band, channel, trials[at].dm, batch.downsample)
        <= largest_table_shift(constant, band, trials[batch.end - 1].dm, batch.downsample)
    }
  }
}

// Coarsening costs most at the bottom of a trial's stretch, where pulses are sharpest.
spec fn downsample_for(settings: Survey, band: Band, trial: Trial) -> Downsample {
  coarsest(settings.goal, settings.constants.dispersion, band, trial.from, 1)
}

spec fn is_coarsest(settings: Survey, band: Band, trials: [Trial], batch: Batch) -> Bool {
  batch.end <= trials.size and every at in batch.start..batch.end {
    batch.downsample == downsample_for(settings, band, trials[at])
  }
}

spec fn is_observation_too_short(settings: Survey, band: Band) -> Bool {
  observation = band.observation_s.units * 1_000_000_000_000_000
  not sweeps_within(settings.constants.dispersion, band, settings.range.max_dm.units, observation)
}

spec fn each_fits_alone(settings: Survey, band: Band, trials: [Trial], mebibytes: Int) -> Bool {
  every trial in trials {
    batch_bytes(settings, band, 1, trial.dm, downsample_for(settings, band, trial))
      <= mebibytes * 1024 * 1024
  }
}

// The stated memory is too little, and `needed` is the least that would do.
spec fn lacks_memory(settings: Survey, band: Band, trials: [Trial], needed: Int) -> Bool {
  not each_fits_alone(settings, band, trials, settings.memory.batch_mib)
    and not each_fits_alone(settings, band, trials, needed - 1)
    and each_fits_alone(settings, band, trials, needed)
}

spec fn holders(batches: [Batch], trial: Int) -> Int {
  batches.count(batch => batch.start <= trial < batch.end)
}

// Why a band can't be planned.
pub type Refusal = observation_too_short | allowance_too_fine | needs_memory(mebibytes: i128)

pub fn Refusal.message(self) -> Text {
  match self {
    :observation_too_short => "at max_dm, a pulse takes longer than observation_s to cross the band"
    :allowance_too_fine => "spacing_blur_us is too small, even for trials 0.000001 apart"
    :needs_memory(mebibytes) => "batch_mib must be at least {mebibytes} to hold a single trial"
  }
}

pub fn plan_band(settings: Survey, band: Band) -> Plan {
  claim if succeeds { result.band == band and identical(result.settings, settings) }

  // The batches run from the bottom of the range to its top, and each begins where the last ended.
  claim if succeeds {
    result.bottom_of(result.batches[0]) == settings.range.min_dm
      and result.top_of(result.batches[result.batches.size - 1]) == settings.range.max_dm
      and every i in 1..result.batches.size {
        result.top_of(result.batches[i - 1]) == result.bottom_of(result.batches[i])
      }
  }

  claim if succeeds {
    every trial in 0..result.trials.size { holders(result.batches, trial) == 1 }
  }

  claim if succeeds {
    every batch in result.batches { fits(settings, band, result.trials, batch) }
  }

  claim if succeeds {
    every batch in result.batches { has_room_for_shifts(settings, band, result.trials, batch) }
  }

  claim if succeeds {
    every batch in result.batches { is_coarsest(settings, band, result.trials, batch) }
  }

  // No pulsar loses more to its batch's coarsening than the goal allows.
  claim if succeeds {
    every batch in result.batches {
      every pulsar in result.bottom_of(batch).units..=result.top_of(batch).units {
        keeps_signal(settings.goal, settings.constants.dispersion, band, pulsar, batch.downsample)
      }
    }
  }

  spec allowed = Allowance(settings.goal, settings.constants.dispersion, band)
  claim if succeeds {
    every trial in result.trials {
      allowed.covers(trial) and allowed.is_stretched(trial, settings.range)
    }
  }

  // Whatever its DM, a pulsar in the range has a trial that finds it.
  claim if succeeds {
    every pulsar in settings.range.min_dm.units..=settings.range.max_dm.units {
      any trial in result.trials { allowed.permits(trial.dm.units, pulsar) }
    }
  }

  // A band is refused for these three reasons alone, and the refusal names the first that applies.
  spec is_too_short = is_observation_too_short(settings, band)
  spec is_too_fine = allowed.is_too_fine(settings.range)
  claim if is_too_short {
    fails :observation_too_short
  } else if is_too_fine {
    fails :allowance_too_fine
  } else {
    spacing.place_trials(allowed, settings.range) returns placed
      and (succeeds or fails :needs_memory(needed) and lacks_memory(settings, band, placed, needed))
  }

  claim if succeeds {
    each_fits_alone(settings, band, result.trials, settings.memory.batch_mib)
  }

  claim terminates

  constant = settings.constants.dispersion
  observation = i128(band.observation_s.units) * 1_000_000_000_000_000
  if settings.range.max_dm.units > dispersion.highest_dm_within(constant, band, observation) {
    fail Refusal.observation_too_short
  }

  allowance = Allowance(settings.goal, constant, band)
  trials = spacing.place_trials(allowance, settings.range) catch _ {
    fail Refusal.allowance_too_fine
  }

  prove every pulsar in settings.range.min_dm.units..=settings.range.max_dm.units {
    any trial in trials { allowance.permits(trial.dm.units, pulsar) }
  } by {
    spacing.some_trial_finds(allowance, trials, settings.range, pulsar)
  }

  batches = group(settings, band, trials)
  prove every batch in batches { has_room_for_shifts(settings, band, trials, batch) } by {
    last_trial_shifts_most(settings, band, trials, batch)
  }

  prove every batch in batches {
    every pulsar in trials[batch.start].from.units..=trials[batch.end - 1].to.units {
      keeps_signal(settings.goal, constant, band, pulsar, batch.downsample)
    }
  } by {
    sampling.higher_pulsars_keep_signal(
      settings.goal,
      constant,
      band,
      trials[batch.start].from,
      pulsar,
    )
  }

  Plan { settings, band, trials, batches }
}

pub fn Plan.trials_of(self, batch: Batch) -> [Trial] { @trials[batch.start..batch.end] }

// The lowest DM that a batch is responsible for.
pub fn Plan.bottom_of(self, batch: Batch) -> Dm { @trials[batch.start].from }

pub fn Plan.top_of(self, batch: Batch) -> Dm { @trials[batch.end - 1].to }

pub fn Plan.smearing(self) -> Smearing {
  Smearing(@settings.goal, @settings.constants.dispersion, @band)
}

// The largest share of any pulsar's signal that a batch's spacing and coarsening lose together.
// Within a trial's stretch, the loss is always greatest at one of the two ends.
pub fn Plan.worst_loss(self, batch: Batch) -> F64 {
  smearing = @smearing()
  var worst = 0.0
  for trial in @trials_of(batch) {
    for end in [trial.from, trial.to] {
      worst = max(worst, smearing.plan_loss(F64(end), F64(end - trial.dm).abs(), batch.downsample))
    }
  }

  worst
}

fn group(settings: Survey, band: Band, trials: [Trial]) -> List<Batch> {
  claim if succeeds { split(result, trials.size) }
  claim if succeeds {
    every trial in 0..trials.size { holders(result, trial) == 1 }
  }

  claim if succeeds {
    every batch in result {
      fits(settings, band, trials, batch) and is_coarsest(settings, band, trials, batch)
    }
  }

  claim succeeds == each_fits_alone(settings, band, trials, settings.memory.batch_mib)
  claim succeeds or fails :needs_memory(needed) and lacks_memory(settings, band, trials, needed)

  estimator = Estimator(settings, band)
  coarsener = Coarsener(settings.goal, settings.constants.dispersion, band)
  var batches = List<Batch>(), start: Size = 0
  while start < trials.size {
    invariant every trial: Int {
      holders(batches, trial) == if 0 <= trial < start { 1 } else { 0 }
    }

    invariant each_fits_alone(settings, band, trials[..start], settings.memory.batch_mib)

    batch = longest_batch(estimator, coarsener, trials, start)
      else fail Refusal.needs_memory(least_mebibytes(estimator, coarsener, trials))
    batches.push(batch)
    start = batch.end
  }

  batches
}

// Takes trials from `start` until the sampling changes or memory is full. Returns none if even the
// first doesn't fit.
fn longest_batch(
  estimator: Estimator,
  coarsener: Coarsener,
  trials: [Trial],
  start: Size,
) -> Batch? {
  require start < trials.size
  proved require are_matched(estimator, coarsener)

  spec settings = estimator.settings
  spec band = estimator.band
  claim if result is some(batch) {
    batch.start == start
      and fits(settings, band, trials, batch)
      and is_coarsest(settings, band, trials, batch)
      and each_fits_alone(settings, band, trials[start..batch.end], settings.memory.batch_mib)
  } else {
    not each_fits_alone(settings, band, trials, settings.memory.batch_mib)
  }

  downsample = coarsener.downsample_at(trials[start].from)
  var longest: Batch? = none
  for last in start..trials.size {
    if coarsener.downsample_at(trials[last].from) != downsample { break }
    bytes = estimator.bytes_needed(last + 1 - start, trials[last].dm, downsample)
    if bytes > estimator.settings.memory.batch_mib * memory.mebibyte { break }
    longest = Batch { start, end: last + 1, downsample, bytes }
  }

  longest
}

// The least memory with which each trial could at least run alone.
fn least_mebibytes(estimator: Estimator, coarsener: Coarsener, trials: [Trial]) -> i128 {
  proved require are_matched(estimator, coarsener)

  claim each_fits_alone(estimator.settings, estimator.band, trials, result)
  claim result == 0 or not each_fits_alone(estimator.settings, estimator.band, trials, result - 1)

  var most: i128 = 0
  for trial in trials {
    most = max(most, estimator.bytes_needed(1, trial.dm, coarsener.downsample_at(trial.from)))
  }

  memory.whole_mebibytes(most)
}

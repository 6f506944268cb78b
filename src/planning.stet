// Plans one band: places its trials, and groups them into batches that fit in memory.
must only panic explicitly

part balancing, batching, refusals, theorems, proofs/balancing, proofs/planning

import ./dispersion { sweeps_within, true_judged_sweep, true_sweep }
import ./memory { Estimator, batch_bytes }
import ./sampling { Coarsener, coarsest, keeps_signal }
import ./shifts { largest_table_shift, table_shift }
import ./spacing { Allowance, TooFine, TooMany, Trial }
import ./stepping { Grid, UnitTooLarge }
import ./survey { Band, Dm, Downsample, Range, Settings, Step, TrialCount }

pub type Plan {
  pub readonly settings: Settings,
  pub readonly band: Band,
  pub readonly trials: List<Trial>,
  pub readonly batches: List<Batch>,
  pub readonly uneven_count: Size?,  // With a step_unit, how many trials there would be without it.
}
  claim spacing.tile(@trials, @settings.range)
  claim split(@batches, @trials.size)

pub fn plan_band(settings: Settings, band: Band) -> Plan {
  claim if succeeds { result.band == band and identical(result.settings, settings) }

  // The batches run from the bottom of the range to its top, and each begins where the last ended.
  claim if succeeds {
    result.bottom_of(result.batches[0]) == settings.range.min_dm
      and result.top_of(result.batches[result.batches.size - 1]) == settings.range.max_dm
      and every i in 1..result.batches.size {
        result.top_of(result.batches[i - 1]) == result.bottom_of(result.batches[i])
      }
  }

  claim if succeeds {
    every trial in 0..result.trials.size { holders(result.batches, trial) == 1 }
  }

  claim if succeeds {
    every batch in result.batches { fits(settings, band, result.trials, batch) }
  }

  claim if succeeds {
    every batch in result.batches { has_room_for_shifts(settings, band, result.trials, batch) }
  }

  claim if succeeds {
    every batch in result.batches { is_coarsest(settings, band, result.trials, batch) }
  }

  // Every batch has at least one whole sample to search, whether or not it's coarsened.
  claim if succeeds {
    every batch in result.batches { has_whole_sample(band, batch) }
  }

  // No pulsar loses more to its batch's coarsening than the goal allows, by the smear that applies
  // to its band, or by the average channel's.
  spec judged = true_judged_sweep(settings.constants.dispersion, band)
  spec average = true_sweep(settings.constants.dispersion, band)
  claim if succeeds {
    every batch in result.batches {
      every pulsar in result.bottom_of(batch).units..=result.top_of(batch).units {
        keeps_signal(settings.goal, judged, band, pulsar, batch.downsample)
          and keeps_signal(settings.goal, average, band, pulsar, batch.downsample)
      }
    }
  }

  claim if succeeds { result.trials.size <= settings.goal.max_trials }
  claim if succeeds { result.trials[0].dm == settings.range.min_dm }

  spec allowed = Allowance(settings.goal, settings.constants.dispersion, band)
  claim if succeeds {
    every trial in result.trials { allowed.covers(trial) }
  }

  claim if succeeds {
    place(allowed, settings.range) returns grid
      and result.trials == grid.trials
      and (if settings.goal.step_unit is some(unit) {
        grid.is_even(allowed, settings.range, unit)
      } else {
        grid.steps.is_empty()
      })
      and every batch in result.batches {
        has_one_step(grid.steps, batch)
          and (settings.goal.balance_batches or is_full(settings, band, grid, batch))
      }
  }

  // The batches are the fullest ones, with each run's trials shared out if the goal asks for that.
  claim if succeeds {
    place(allowed, settings.range) returns grid
      and group(settings, band, grid) returns full
      and if settings.goal.balance_batches {
        is_balanced(settings, band, result.trials, full, result.batches)
          and every batch in result.batches { keeps_sampling_and_step(full, batch) }
      } else {
        result.batches == full
      }
  }

  claim if succeeds and settings.goal.step_unit is none {
    result.uneven_count is none and every trial in result.trials {
      trial.dm <= trial.to <= settings.range.max_dm and allowed.is_highest(trial, settings.range)
    }
  }

  // With a unit, no batch has to be regridded, and every trial is round.
  claim if succeeds and settings.goal.step_unit is some(unit) {
    (every batch in result.batches { is_regular(result.trials, batch) })
      and every trial in result.trials {
        (trial.dm.units - settings.range.min_dm.units) % unit.units == 0
      }
  }

  claim if succeeds and settings.goal.step_unit is not none {
    spacing.place_trials(allowed, settings.range) returns uneven
      and result.uneven_count == uneven.size
  }

  // Whatever its DM, a pulsar in the range has a trial that finds it.
  claim if succeeds {
    every pulsar in settings.range.min_dm.units..=settings.range.max_dm.units {
      any trial in result.trials { allowed.permits(trial.dm.units, pulsar) }
    }
  }

  // A job that's run by itself finds every pulsar in the part of the range that it states.
  claim if succeeds {
    every batch in result.batches {
      finds_all(allowed, result.trials, batch, result.bottom_of(batch), result.top_of(batch))
    }
  }

  // A band is refused for these five reasons alone, and the refusal names the first that applies.
  spec is_too_short = is_observation_too_short(settings, band)
  spec is_too_fine = allowed.is_too_fine(settings.range)
  claim if is_too_short {
    fails :observation_too_short
  } else if is_too_fine {
    fails :allowance_too_fine
  } else if is_unit_too_large(allowed, settings.range) {
    fails :unit_too_large(largest) and largest.units == 2 * allowed.reach_at(settings.range.min_dm)
  } else if needs_too_many(allowed, settings.range) {
    fails :too_many_trials(limit) and limit == settings.goal.max_trials
  } else {
    place(allowed, settings.range) returns grid
      and (succeeds
        or fails :needs_memory(needed) and lacks_memory(settings, band, grid.trials, needed))
  }

  claim if succeeds {
    each_fits_alone(settings, band, result.trials, settings.memory.batch_mib)
  }

  claim terminates

  constant = settings.constants.dispersion
  observation = i128(band.observation_s.units) * 1_000_000_000_000_000
  if settings.range.max_dm.units > dispersion.highest_dm_within(constant, band, observation) {
    fail Refusal.observation_too_short
  }

  allowance = Allowance(settings.goal, constant, band)
  grid = place(allowance, settings.range)
  spec (trials, steps) = (grid.trials, grid.steps)

  prove every pulsar in settings.range.min_dm.units..=settings.range.max_dm.units {
    any trial in trials { allowance.permits(trial.dm.units, pulsar) }
  } by {
    spacing.some_trial_finds(allowance, trials, settings.range, pulsar)
  }

  batches = make_batches(settings, band, grid)
  proof one_batch_holds(batches, trials.size)

  prove every batch in batches { has_room_for_shifts(settings, band, trials, batch) } by {
    last_trial_shifts_most(settings, band, trials, batch)
  }

  prove every batch in batches { has_whole_sample(band, batch) } by {
    coarsest_has_whole_sample(settings, band, trials, batch)
  }

  prove every batch in batches {
    finds_all(allowance, trials, batch, trials[batch.start].from, trials[batch.end - 1].to)
  } by {
    own_trials_find_all(allowance, trials, settings.range, batch)
  }

  prove every batch in batches {
    every pulsar in trials[batch.start].from.units..=trials[batch.end - 1].to.units {
      keeps_signal(settings.goal, judged, band, pulsar, batch.downsample)
        and keeps_signal(settings.goal, average, band, pulsar, batch.downsample)
    }
  } by {
    sampling.higher_pulsars_keep_signal(
      settings.goal,
      constant,
      band,
      trials[batch.start].from,
      pulsar,
    )
    sampling.average_channel_keeps_signal(settings.goal, constant, band, pulsar, batch.downsample)
  }

  var uneven_count: Size? = none
  if settings.goal.step_unit is not none {
    prove every batch in batches { is_regular(trials, batch) } by {
      one_step_is_regular(trials, steps, batch)
    }

    // The even trials keep the allowance within max_trials, so the uneven ones can't be refused.
    prove not allowance.is_too_fine(settings.range) and not allowance.needs_too_many(settings.range)
    uneven = spacing.place_trials(allowance, settings.range) catch _ {
      panic("even trials are never fewer")
    }

    uneven_count = uneven.size
  }

  Plan { settings, band, trials: grid.trials, batches, uneven_count }
}

// This isn't told the memory, so that can't change which DMs are tried.
fn place(allowance: Allowance, range: Range) -> Grid {
  require allowance.goal.step_unit is none or range.has_room_for_steps()

  {
    if allowance.goal.step_unit is some(unit) {
      stepping.place_evenly(allowance, range, unit)
    } else {
      Grid { trials: spacing.place_trials(allowance, range), steps: [] }
    }
  } catch e {
    fail match e {
      TooFine(_) => Refusal.allowance_too_fine
      UnitTooLarge(refused) => Refusal.unit_too_large(refused.largest)
      TooMany(_) => Refusal.too_many_trials(allowance.goal.max_trials)
    }
  }
}

pub fn Plan.trials_of(self, batch: Batch) -> [Trial] {
  require batch.start < batch.end <= @trials.size

  @trials[batch.start..batch.end]
}

// A batch's part of the range is its trials' parts together.
pub fn Plan.bottom_of(self, batch: Batch) -> Dm {
  require batch.start < batch.end <= @trials.size

  @trials[batch.start].from
}

pub fn Plan.top_of(self, batch: Batch) -> Dm {
  require batch.start < batch.end <= @trials.size

  @trials[batch.end - 1].to
}

pub fn Plan.first_dm_of(self, batch: Batch) -> Dm {
  require batch.start < batch.end <= @trials.size

  @trials[batch.start].dm
}

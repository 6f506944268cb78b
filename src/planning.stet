// Plans one band: places its trials, and groups them into batches that fit in memory.
must only panic explicitly

part balancing, batching, refusals, theorems, proofs/balancing, proofs/planning

import ./dispersion { sweeps_within, true_judged_sweep, true_sweep }
import ./memory { Estimator, batch_bytes }
import ./sampling { Coarsener, coarsest, keeps_signal }
import ./shifts { largest_table_shift, table_shift }
import ./spacing { Allowance, TooFine, TooMany, Trial }
import ./stepping { Grid, UnitTooLarge }
import ./survey { Band, Dm, Downsample, Range, Settings, Step, TrialCount }

pub type Plan {
  pub readonly settings: Settings,
  pub readonly band: Band,
  pub readonly trials: List<Trial>,
  pub readonly batches: List<Batch>,
  pub readonly uneven_count: Size?,  // With a step_unit, how many trials there would be without it.
}
  claim spacing.tile(@trials, @settings.range)
  claim split(@batches, @trials.size)

// Planning has four steps: check the observation, place the trials, batch them, and count how many
// there would be without a step_unit. They follow the claims, which are grouped by rule.
pub fn plan_band(settings: Settings, band: Band) -> Plan {
  spec range = settings.range
  spec goal = settings.goal
  spec allowance = Allowance(settings.goal, settings.constants.dispersion, band)

  // The plan is for these settings and this band, and planning ends.
  claim if succeeds { result.band == band and identical(result.settings, settings) }
  claim terminates

  // Range: the batches run from min_dm to max_dm, and each begins where the one before it ends.
  claim if succeeds {
    result.bottom_of(result.batches[0]) == range.min_dm
      and result.top_of(result.batches[result.batches.size - 1]) == range.max_dm
      and every i in 1..result.batches.size {
        result.top_of(result.batches[i - 1]) == result.bottom_of(result.batches[i])
      }
  }

  // Range: each trial is in exactly one batch.
  claim if succeeds {
    every trial in 0..result.trials.size { holders(result.batches, trial) == 1 }
  }

  // Trials: they're the ones that `place` gives, from min_dm, and are no more than max_trials.
  claim if succeeds {
    place(allowance, range) returns grid and result.trials == grid.trials
  }

  claim if succeeds { result.trials[0].dm == range.min_dm }
  claim if succeeds { result.trials.size <= goal.max_trials }

  // Spacing: a trial finds every pulsar in its part, and so does a job that's run by itself.
  claim if succeeds {
    every trial in result.trials { allowance.covers(trial) }
  }

  claim if succeeds {
    every batch in result.batches {
      finds_all(allowance, result.trials, batch, result.bottom_of(batch), result.top_of(batch))
    }
  }

  // Spacing, without a unit: no trial is above the range, or could be any higher.
  claim if succeeds and goal.step_unit is none {
    every trial in result.trials {
      trial.dm <= trial.to <= range.max_dm and allowance.is_highest(trial, range)
    }
  }

  // Steps: with a unit, they follow NOTES.md's rules. Without one, there are none.
  claim if succeeds {
    place(allowance, range) returns grid
      and if goal.step_unit is some(unit) {
        grid.is_even(allowance, range, unit)
      } else {
        grid.steps.is_empty()
      }
  }

  // Steps: a batch has the step of each of its trials.
  claim if succeeds {
    place(allowance, range) returns grid
      and every batch in result.batches { has_one_step(grid.steps, batch) }
  }

  // Steps: with a unit, no batch has to be regridded, and every trial is round.
  claim if succeeds and goal.step_unit is some(unit) {
    (every batch in result.batches { is_regular(result.trials, batch) })
      and every trial in result.trials { (trial.dm.units - range.min_dm.units) % unit.units == 0 }
  }

  // Steps: a plan with a unit knows how many trials it would have without one.
  claim if succeeds and goal.step_unit is none { result.uneven_count is none }
  claim if succeeds and goal.step_unit is not none {
    spacing.place_trials(allowance, range) returns uneven and result.uneven_count == uneven.size
  }

  // Sampling: it's the coarsest that's allowed, and leaves at least one whole sample to search.
  claim if succeeds {
    every batch in result.batches {
      is_coarsest(settings, band, result.trials, batch) and has_whole_sample(band, batch)
    }
  }

  // Sampling: no pulsar loses more to it than the goal allows.
  claim if succeeds {
    every batch in result.batches {
      all_keep_signal(settings, band, batch, result.bottom_of(batch), result.top_of(batch))
    }
  }

  // Memory: each batch fits with all of its shifts, and each trial would fit alone.
  claim if succeeds {
    every batch in result.batches {
      fits(settings, band, result.trials, batch)
        and has_room_for_shifts(settings, band, result.trials, batch)
    }
  }

  claim if succeeds {
    each_fits_alone(settings, band, result.trials, settings.memory.batch_mib)
  }

  // Batches, without balancing: none has room for another trial.
  claim if succeeds and not goal.balance_batches {
    place(allowance, range) returns grid
      and every batch in result.batches { is_full(settings, band, grid, batch) }
  }

  // Batches: they're the fullest ones, with each run's trials shared out if the goal asks for that.
  claim if succeeds {
    place(allowance, range) returns grid
      and group(settings, band, grid) returns full
      and if goal.balance_batches {
        is_balanced(settings, band, result.trials, full, result.batches)
          and every batch in result.batches { keeps_sampling_and_step(full, batch) }
      } else {
        result.batches == full
      }
  }

  // Refusals: there are only these five reasons, and a refusal names the first that applies.
  claim if is_observation_too_short(settings, band) {
    fails :observation_too_short
  } else if allowance.is_too_fine(range) {
    fails :allowance_too_fine
  } else if is_unit_too_large(allowance, range) {
    fails :unit_too_large(largest) and largest.units == 2 * allowance.reach_at(range.min_dm)
  } else if needs_too_many(allowance, range) {
    fails :too_many_trials(limit) and limit == goal.max_trials
  } else {
    place(allowance, range) returns grid
      and (succeeds
        or fails :needs_memory(needed) and lacks_memory(settings, band, grid.trials, needed))
  }

  check_observation(settings, band)

  allowance = Allowance(settings.goal, settings.constants.dispersion, band)
  grid = place(allowance, settings.range)
  batches = make_batches(settings, band, grid)
  proof batches_keep_rules(settings, band, grid, batches)

  // Counting places a second list of trials, so the grid's steps are freed before it.
  Grid { trials, steps: _ } = take grid
  uneven_count = count_uneven(allowance, settings.range)
  Plan { settings, band, trials, batches, uneven_count }
}

// A pulse at max_dm has to cross the band within the observation.
fn check_observation(settings: Settings, band: Band) {
  observation = dispersion.observation_zeptoseconds(band)
  highest_dm = dispersion.highest_dm_within(settings.constants.dispersion, band, observation)
  if settings.range.max_dm.units > highest_dm { fail Refusal.observation_too_short }
}

// This isn't told the memory, so that can't change which DMs are tried.
fn place(allowance: Allowance, range: Range) -> Grid {
  require allowance.goal.step_unit is none or range.has_room_for_steps()

  {
    if allowance.goal.step_unit is some(unit) {
      stepping.place_evenly(allowance, range, unit)
    } else {
      Grid { trials: spacing.place_trials(allowance, range), steps: [] }
    }
  } catch e {
    fail match e {
      TooFine(_) => Refusal.allowance_too_fine
      UnitTooLarge(refused) => Refusal.unit_too_large(refused.largest)
      TooMany(_) => Refusal.too_many_trials(allowance.goal.max_trials)
    }
  }
}

// With a step_unit, how many trials there would be without it.
fn count_uneven(allowance: Allowance, range: Range) -> Size? {
  // Even trials that keep the allowance within max_trials show that uneven ones can't be refused.
  proved require not allowance.is_too_fine(range) and not allowance.needs_too_many(range)

  if allowance.goal.step_unit is none { return none }
  uneven = spacing.place_trials(allowance, range) catch _ { panic("even trials are never fewer") }
  uneven.size
}

pub fn Plan.trials_of(self, batch: Batch) -> [Trial] {
  require batch.start < batch.end <= @trials.size

  @trials[batch.start..batch.end]
}

// A batch's part of the range is its trials' parts together.
pub fn Plan.bottom_of(self, batch: Batch) -> Dm {
  require batch.start < batch.end <= @trials.size

  @trials[batch.start].from
}

pub fn Plan.top_of(self, batch: Batch) -> Dm {
  require batch.start < batch.end <= @trials.size

  @trials[batch.end - 1].to
}

pub fn Plan.first_dm_of(self, batch: Batch) -> Dm {
  require batch.start < batch.end <= @trials.size

  @trials[batch.start].dm
}

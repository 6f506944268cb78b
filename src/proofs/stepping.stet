// Lemmas that the rules for even steps give only one grid, whose trials are round and keep the
// allowance.
part of stepping

// The rules leave no choice, so any two grids that follow them agree as far as both go.
proof fn grids_agree(
  allowance: Allowance,
  range: Range,
  unit: Step,
  trials: [Trial],
  steps: [Step],
  other: Grid,
  at: Int,
) {
  require start_evenly(allowance, range, unit, trials, steps)
  require start_evenly(allowance, range, unit, other.trials, other.steps)
  require 0 <= at < trials.size, at < other.trials.size

  decreases at
  claim trials[at] == other.trials[at] and steps[at] == other.steps[at]

  if at > 0 {
    grids_agree(allowance, range, unit, trials, steps, other, at - 1)
  }
}

proof fn none_is_shorter(
  allowance: Allowance,
  range: Range,
  unit: Step,
  trials: [Trial],
  steps: [Step],
) {
  require start_evenly(allowance, range, unit, trials, steps),
    trials[trials.size - 1].to < range.max_dm

  claim every other: Grid {
    if other.is_even(allowance, range, unit) { other.trials.size > trials.size }
  } by {
    if other.is_even(allowance, range, unit) and other.trials.size <= trials.size {
      grids_agree(allowance, range, unit, trials, steps, other, other.trials.size - 1)
    }
  }
}

// The trial is round, and both ends of its step are within reach.
spec fn is_sound(allowance: Allowance, range: Range, unit: Step, trial: Trial, step: Step) -> Bool {
  range.min_dm <= trial.from <= trial.dm
    and trial.from <= range.max_dm
    and trial.dm.units - trial.from.units <= allowance.reach_at(trial.from)
    and (range.min_dm == range.max_dm or step.units <= 2 * allowance.reach_at(trial.dm))
    and (trial.dm.units - range.min_dm.units) % unit.units == 0
    and step.units % unit.units == 0
}

proof fn trial_is_sound(
  allowance: Allowance,
  range: Range,
  unit: Step,
  trials: [Trial],
  steps: [Step],
  at: Int,
) {
  require start_evenly(allowance, range, unit, trials, steps), 0 <= at < trials.size

  decreases at
  claim is_sound(allowance, range, unit, trials[at], steps[at])

  if at > 0 {
    trial_is_sound(allowance, range, unit, trials, steps, at - 1)
    reach_never_shrinks(allowance, trials[at - 1].dm, trials[at].from)
    reach_never_shrinks(allowance, trials[at - 1].dm, trials[at].dm)
  }
}

proof fn reach_never_shrinks(allowance: Allowance, low: Dm, high: Dm) {
  require low <= high

  claim allowance.reach_at(low) <= allowance.reach_at(high)
}

proof fn sound_trial_covers(
  allowance: Allowance,
  range: Range,
  unit: Step,
  trial: Trial,
  step: Step,
) {
  require is_sound(allowance, range, unit, trial, step)
  require trial.to.units == min(trial.dm.units + step.units / 2, range.max_dm.units)

  claim allowance.covers(trial)
}

proof fn all_are_sound(
  allowance: Allowance,
  range: Range,
  unit: Step,
  trials: [Trial],
  steps: [Step],
) {
  require start_evenly(allowance, range, unit, trials, steps)

  claim every at, trial in trials {
    allowance.covers(trial) and (trial.dm.units - range.min_dm.units) % unit.units == 0
  } by {
    trial_is_sound(allowance, range, unit, trials, steps, at)
    sound_trial_covers(allowance, range, unit, trial, steps[at])
  }
}

pub proof fn even_grid_is_unique(
  allowance: Allowance,
  range: Range,
  unit: Step,
  grid: Grid,
  other: Grid,
) {
  require grid.is_even(allowance, range, unit), other.is_even(allowance, range, unit)

  claim grid == other

  prove every at in 0..min(grid.trials.size, other.trials.size) {
    grid.trials[at] == other.trials[at] and grid.steps[at] == other.steps[at]
  } by {
    grids_agree(allowance, range, unit, grid.trials, grid.steps, other, at)
  }
}

pub proof fn balancing_keeps_evenness(
  allowance: Allowance,
  other: Allowance,
  range: Range,
  unit: Step,
  grid: Grid,
) {
  require allowance.is_same_but_for_balancing(other), grid.is_even(allowance, range, unit)

  claim grid.is_even(other, range, unit)

  prove every trial in grid.trials {
    widest_at(allowance, unit, trial.dm) == widest_at(other, unit, trial.dm)
  }
}

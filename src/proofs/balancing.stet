// Lemmas for src/balancing.stet and src/theorems.stet. They show that shared batches keep the rules
// of full ones, and that asking for balance changes neither the trials nor the full batches.
part of planning

proof fn none_is_empty(batches: [Batch]) {
  require batches.size > 0, are_neighbors(batches)

  claim batches[batches.size - 1].end - batches[0].start >= batches.size

  if batches.size > 1 { none_is_empty(batches[..batches.size - 1]) }
}

proof fn one_batch_holds(batches: [Batch], count: Int) {
  require split(batches, count)

  decreases batches.size
  claim every trial: Int {
    holders(batches, trial) == if 0 <= trial < count { 1 } else { 0 }
  }

  if batches.last() is some(last) { one_batch_holds(batches[..batches.size - 1], last.start) }
}

proof fn sampling_and_step_carry_over(
  settings: Settings,
  band: Band,
  trials: [Trial],
  steps: [Step],
  full: [Batch],
  batch: Batch,
) {
  require every holder in full {
    is_coarsest(settings, band, trials, holder) and has_one_step(steps, holder)
  }

  require batch.end <= trials.size, keeps_sampling_and_step(full, batch)

  claim is_coarsest(settings, band, trials, batch) and has_one_step(steps, batch)
}

proof fn balancing_keeps_grid(allowance: Allowance, other: Allowance, range: Range) {
  require allowance.is_same_but_for_balancing(other)
  require allowance.goal.step_unit is none or range.has_room_for_steps()

  claim if place(allowance, range) returns grid {
    place(other, range) returns other_grid and other_grid == grid
  }

  if place(allowance, range) returns grid {
    if allowance.goal.step_unit is some(unit) {
      stepping.balancing_keeps_evenness(allowance, other, range, unit, grid)
      if place(other, range) returns other_grid {
        stepping.even_grid_is_unique(other, range, unit, grid, other_grid)
      }
    }
  }
}

proof fn balancing_keeps_needs(settings: Settings, other: Settings, band: Band, trials: [Trial]) {
  require differ_only_in_balancing(settings, other)

  claim every trial in trials {
    downsample_for(settings, band, trial) == downsample_for(other, band, trial)
  }

  claim every count: Int, dm: Dm, downsample: Downsample {
    batch_bytes(settings, band, count, dm, downsample)
      == batch_bytes(other, band, count, dm, downsample)
  }
}

proof fn more_needs_more(settings: Settings, band: Band, trials: [Trial], batch: Batch, at: Int) {
  require spacing.tile(trials, settings.range), batch.start <= at < batch.end <= trials.size

  claim batch_bytes(settings, band, at + 1 - batch.start, trials[at].dm, batch.downsample)
    <= batch_bytes(
      settings,
      band,
      batch.end - batch.start,
      trials[batch.end - 1].dm,
      batch.downsample,
    )

  shifts.no_shift_is_larger(
    settings.constants.dispersion,
    band,
    trials[at].dm,
    trials[batch.end - 1].dm,
    batch.downsample,
  )
}

// There's only one way to fill every batch.
proof fn fullest_agree(
  settings: Settings,
  band: Band,
  grid: Grid,
  batches: [Batch],
  other: [Batch],
  at: Int,
) {
  require spacing.tile(grid.trials, settings.range)
  require are_fullest(settings, band, grid, batches), are_fullest(settings, band, grid, other)
  require 0 <= at < batches.size, at < other.size

  decreases at
  claim batches[at] == other[at]

  if at > 0 { fullest_agree(settings, band, grid, batches, other, at - 1) }
  if batches[at].end < other[at].end {
    more_needs_more(settings, band, grid.trials, other[at], batches[at].end)
  }

  if other[at].end < batches[at].end {
    more_needs_more(settings, band, grid.trials, batches[at], other[at].end)
  }
}

proof fn balancing_keeps_groups(
  settings: Settings,
  other: Settings,
  band: Band,
  grid: Grid,
  full: [Batch],
  other_full: [Batch],
) {
  require differ_only_in_balancing(settings, other), spacing.tile(grid.trials, settings.range)
  require are_fullest(settings, band, grid, full), are_fullest(other, band, grid, other_full)

  claim other_full == full

  balancing_keeps_needs(settings, other, band, grid.trials)
  prove are_fullest(other, band, grid, full)
  prove every at in 0..min(full.size, other_full.size) { full[at] == other_full[at] } by {
    fullest_agree(other, band, grid, full, other_full, at)
  }
}

proof fn unequal_run_lacks_room(
  settings: Settings,
  band: Band,
  trials: [Trial],
  full: [Batch],
  balanced: [Batch],
  run: Run,
) {
  require is_balanced(settings, band, trials, full, balanced)
  require is_run(balanced, run.first, run.end), not finish_together(balanced[run.first..run.end])

  claim not every index in 0..run.end - run.first {
    share_fits(settings, band, trials, balanced[run.first..run.end], index)
  }

  prove is_run(full, run.first, run.end)
}

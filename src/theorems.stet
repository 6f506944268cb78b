// The rules that compare two plans, or a plan and its report, and so can't be claims of plan_band.
part of planning

// However much memory is stated, the same DMs are tried.
pub proof fn memory_moves_no_trial(settings: Settings, other: Settings, band: Band) {
  require other.range == settings.range, other.goal == settings.goal
  require other.constants.dispersion == settings.constants.dispersion

  claim if plan_band(settings, band) returns plan and plan_band(other, band) returns other_plan {
    plan.trials == other_plan.trials
  }
}

spec fn differ_only_in_balancing(settings: Settings, other: Settings) -> Bool {
  settings.goal.is_same_but_for_balancing(other.goal)
    and other.range == settings.range
    and other.constants.dispersion == settings.constants.dispersion
    and other.memory == settings.memory
}

// A band that's planned without balancing is planned with it, with the same trials in as many
// batches. Each trial keeps its sampling and its step, and each run is shared out.
pub proof fn balancing_only_shares(settings: Settings, other: Settings, band: Band) {
  require differ_only_in_balancing(settings, other)
  require not settings.goal.balance_batches, other.goal.balance_batches

  claim if plan_band(settings, band) returns _ { not (plan_band(other, band) fails _) }
  claim if plan_band(settings, band) returns plan and plan_band(other, band) returns balanced {
    balanced.trials == plan.trials
      and balanced.batches.size == plan.batches.size
      and (every batch in balanced.batches { keeps_sampling_and_step(plan.batches, batch) })
      and is_balanced(other, band, plan.trials, plan.batches, balanced.batches)
  }

  if plan_band(settings, band) returns plan {
    allowance = Allowance(settings.goal, settings.constants.dispersion, band)
    balancing_keeps_grid(
      allowance,
      Allowance(other.goal, other.constants.dispersion, band),
      settings.range,
    )
    balancing_keeps_needs(settings, other, band, plan.trials)
    if place(allowance, settings.range) returns grid and group(other, band, grid) returns full {
      balancing_keeps_groups(settings, other, band, grid, plan.batches, full)
    }
  }
}

// A run is only left unbalanced because one of its equal shares wouldn't fit in memory.
pub proof fn only_memory_unbalances(settings: Settings, band: Band, run: Run) {
  claim if plan_band(settings, band) returns plan and plan.unbalanced_runs().has(run) {
    not every index in 0..run.end - run.first {
      share_fits(settings, band, plan.trials, plan.batches[run.first..run.end], index)
    }
  }

  if plan_band(settings, band) returns plan and plan.unbalanced_runs().has(run) {
    allowance = Allowance(settings.goal, settings.constants.dispersion, band)
    if place(allowance, settings.range) returns grid and group(settings, band, grid) returns full {
      unequal_run_lacks_room(settings, band, plan.trials, full, plan.batches, run)
    }
  }
}

// Lemmas that no other placing of trials gets further up the range, so that a band is only refused
// for max_trials if it has to be.
part of spacing

// Trial for trial, no other placing gets further up the range than one that puts every trial
// highest.
proof fn none_reach_further(
  allowance: Allowance,
  trials: [Trial],
  other: [Trial],
  range: Range,
  at: Int,
) {
  require 0 <= at < trials.size, at < other.size
  require allowance.is_kept_by(other, range)
  require trials[0].dm == range.min_dm
  require every i in 1..trials.size {
    trials[i - 1].to == trials[i].from and trials[i - 1].dm < trials[i].dm
  }

  require every trial in trials {
    trial.from <= trial.dm <= trial.to < range.max_dm and allowance.is_highest(trial, range)
  }

  decreases at
  claim other[at].to <= trials[at].to and trials[at].dm >= range.min_dm

  if at > 0 {
    none_reach_further(allowance, trials, other, range, at - 1)
    no_trial_is_higher(allowance, trials[at], other[at])
  }

  no_part_ends_higher(allowance, trials[at], other[at])
}

// A higher trial would miss the pulsar at the bottom of this one's part.
proof fn no_trial_is_higher(allowance: Allowance, trial: Trial, other: Trial) {
  require other.from <= trial.from <= trial.dm, allowance.covers(other)
  require not allowance.permits(trial.dm.units + 1, trial.from.units)

  claim other.dm <= trial.dm
}

// A lower trial can't find a pulsar that's too high for this one.
proof fn no_part_ends_higher(allowance: Allowance, trial: Trial, other: Trial) {
  require other.dm <= trial.dm <= trial.to, allowance.covers(other)
  require not allowance.permits(trial.dm.units, trial.to.units + 1)

  claim other.to <= trial.to
}

pub spec fn Allowance.is_same_but_for_balancing(self, other: Allowance) -> Bool {
  @goal.is_same_but_for_balancing(other.goal)
    and @constant == other.constant
    and @band == other.band
    and @fixed_reach == other.fixed_reach
}

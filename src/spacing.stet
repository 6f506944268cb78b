// Places the trials, each as far from the one before as the allowance permits.
must only panic explicitly

part proofs/spacing

import ./dispersion { beyond_any_dm, sweeps_within, true_time, zeptoseconds }
import ./survey { Band, DispersionConstant, Dm, Goal, Range }

// A trial answers for the pulsars whose DM lies from `from` to `to`. That's its part of the range.
pub data Trial { from: Dm, dm: Dm, to: Dm }

// The blur that spacing may add in one band: the goal's fixed time, or its share of the smearing
// inside an average channel, whichever is larger.
pub type Allowance {
  pub readonly goal: Goal,
  pub readonly constant: DispersionConstant,
  pub readonly band: Band,
  fixed_reach: Size,  // The largest error in DM, in millionths, that the fixed time permits.
}
  claim every error in 0..=beyond_any_dm {
    is_within_fixed_time(@goal, @constant, @band, error) == (error <= @fixed_reach)
  }

spec fn is_within_fixed_time(
  goal: Goal,
  constant: DispersionConstant,
  band: Band,
  error: Int,
) -> Bool {
  sweeps_within(constant, band, error, true_time(goal.spacing_blur_us))
}

// A trial that misses by even a millionth of a DM would add too much blur.
pub data TooFine {}

// The range needs more trials than the goal's max_trials.
pub data TooMany {}

pub fn Allowance.new(goal: Goal, constant: DispersionConstant, band: Band) -> Allowance {
  claim result.goal == goal and result.constant == constant and result.band == band

  fixed_reach = dispersion.highest_dm_within(constant, band, zeptoseconds(goal.spacing_blur_us))
  Allowance { goal, constant, band, fixed_reach }
}

// Whether a trial at `trial` blurs a pulsar at `pulsar` by no more than the allowance. Both are in
// millionths. The blur is error · sweep, and a channel's smearing is pulsar · sweep / channels.
pub spec fn Allowance.permits(self, trial: Int, pulsar: Int) -> Bool {
  error = max(trial - pulsar, pulsar - trial)
  is_within_fixed_time(@goal, @constant, @band, error)
    or error * @band.channels * 10_000 <= pulsar * @goal.spacing_blur_percent.units
}

// The trial may lie above its part, as the last of an even plan's can.
pub spec fn Allowance.covers(self, trial: Trial) -> Bool {
  trial.from <= trial.dm
    and trial.from <= trial.to
    and every pulsar in trial.from.units..=trial.to.units { @permits(trial.dm.units, pulsar) }
}

// Neither the trial nor the top of its part could be a millionth higher.
pub spec fn Allowance.is_highest(self, trial: Trial, range: Range) -> Bool {
  is_pinned = trial.dm == range.min_dm or trial.dm == range.max_dm
  (is_pinned or not @permits(trial.dm.units + 1, trial.from.units))
    and (trial.to == range.max_dm or not @permits(trial.dm.units, trial.to.units + 1))
}

// The allowance never shrinks as the DM grows, so the range's first millionth is the hardest.
pub spec fn Allowance.is_too_fine(self, range: Range) -> Bool {
  range.min_dm < range.max_dm and not @permits(range.min_dm.units, range.min_dm.units + 1)
}

// Each trial takes over exactly where the one before it ends, from the range's bottom to its top.
pub spec fn tile(trials: [Trial], range: Range) -> Bool {
  trials.size > 0
    and trials[0].from == range.min_dm
    and trials[trials.size - 1].to == range.max_dm
    and every i in 1..trials.size {
      trials[i - 1].to == trials[i].from and trials[i - 1].dm < trials[i].dm
    }
}

// The trials start at the bottom of the range, and find every pulsar in it. They may be placed in
// any way at all, and not just as place_trials would.
pub spec fn Allowance.is_kept_by(self, trials: [Trial], range: Range) -> Bool {
  tile(trials, range) and trials[0].dm == range.min_dm and every trial in trials { @covers(trial) }
}

// There's no way to search the range with as few trials as max_trials.
pub spec fn Allowance.needs_too_many(self, range: Range) -> Bool {
  every trials: List<Trial> {
    if @is_kept_by(trials, range) { trials.size > @goal.max_trials }
  }
}

// Returns the largest error in DM, in millionths, that's permitted for a pulsar at `dm`.
pub fn Allowance.reach_at(self, dm: Dm) -> Int {
  claim result >= 0
  claim every error in 0..=beyond_any_dm {
    @permits(dm.units + error, dm.units) == (error <= result)
  }

  share_reach = dm.units * @goal.spacing_blur_percent.units / (@band.channels * 10_000)
  max(@fixed_reach, share_reach)
}

// Whether a trial at the bottom of the range would miss the very next DM.
pub fn Allowance.leaves_no_room(self, range: Range) -> Bool {
  claim result == @is_too_fine(range)

  range.min_dm < range.max_dm and @highest_pulsar(range.min_dm, range.max_dm) == range.min_dm
}

// Returns the highest trial, up to `limit`, that still finds a pulsar at `from`.
fn Allowance.highest_trial(self, from: Dm, limit: Dm) -> Dm {
  require from <= limit

  claim from <= result <= limit
  claim every pulsar in from.units..=result.units { @permits(result.units, pulsar) }
  claim result == limit or not @permits(result.units + 1, from.units)

  Dm.units(min(from.units + @reach_at(from), limit.units))
}

// Returns the highest pulsar, up to `limit`, that a trial at `dm` still finds.
fn Allowance.highest_pulsar(self, dm: Dm, limit: Dm) -> Dm {
  require dm <= limit

  claim dm <= result <= limit
  claim every pulsar in dm.units..=result.units { @permits(dm.units, pulsar) }
  claim result == limit or not @permits(dm.units, result.units + 1)

  // The share grows with the pulsar's DM. If it grows as fast as the blur, it's never used up.
  whole = @band.channels * 10_000
  share = @goal.spacing_blur_percent.units
  if share >= whole { return limit }
  by_share = i128(dm.units) * whole / (whole - share)
  highest = max(dm.units + @fixed_reach, by_share)
  Dm.units(Int(min(highest, limit.units)))
}

// The first trial is at the bottom of the range, since searchers look at DM 0 for interference.
pub fn place_trials(allowance: Allowance, range: Range) -> List<Trial> {
  claim if succeeds { tile(result, range) and result[0].dm == range.min_dm }
  claim if succeeds {
    every trial in result { allowance.covers(trial) }
  }

  claim if succeeds {
    every trial in result { allowance.is_highest(trial, range) }
  }

  claim if succeeds {
    every trial in result { trial.dm <= trial.to <= range.max_dm }
  }

  claim if succeeds { result.size <= allowance.goal.max_trials }
  claim if allowance.is_too_fine(range) {
    fails TooFine
  } else if allowance.needs_too_many(range) {
    fails TooMany
  } else {
    succeeds
  }

  claim terminates

  var trials = List<Trial>(), from = range.min_dm, dm = range.min_dm
  loop {
    // Only the first step can be too fine, since the allowance never shrinks.
    invariant dm == range.min_dm or not allowance.is_too_fine(range)
    decreases range.max_dm.units - dm.units

    to = allowance.highest_pulsar(dm, range.max_dm)
    trials.push(Trial { from, dm, to })
    if to == range.max_dm { return trials }
    if to == dm { fail TooFine {} }
    if trials.size == allowance.goal.max_trials {
      // The range isn't covered yet, and no other placing would have got further.
      prove every other: List<Trial> {
        if allowance.is_kept_by(other, range) { other.size > trials.size }
      } by {
        if allowance.is_kept_by(other, range) and other.size <= trials.size {
          none_reach_further(allowance, trials, other, range, other.size - 1)
        }
      }

      fail TooMany {}
    }

    from = to
    dm = allowance.highest_trial(from, range.max_dm)
  }
}

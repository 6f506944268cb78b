// Places the trials in even, round steps, which a tool can take as a first DM, a step and a count.
must only panic explicitly

part proofs/stepping

import ./sampling { Coarsener, coarsest }
import ./spacing { Allowance, TooFine, TooMany, Trial }
import ./survey { Dm, Range, Step }

const longest_step: Step = 1000

// A band's trials, and each one's step up to the next. Uneven trials have no steps.
pub data Grid { trials: List<Trial>, steps: List<Step> }

// Not even one unit fits at the bottom of the range.
pub data UnitTooLarge { largest: Dm }

// The largest multiple of the unit, in millionths, that exceeds neither twice the reach nor 1,000.
// It's `opaque` so that proofs use its claim, and not the division by an unknown.
pub spec fn widest_at(allowance: Allowance, unit: Step, dm: Dm) -> Int {
  opaque
  spec limit = min(2 * allowance.reach_at(dm), 1_000_000_000)
  claim result % unit.units == 0 and 0 <= result <= limit < result + unit.units

  min(2 * allowance.reach_at(dm), 1_000_000_000) / unit.units * unit.units
}

spec fn sampling_of(allowance: Allowance, trial: Trial) -> Int {
  coarsest(allowance.goal, allowance.constant, allowance.band, trial.from, 1)
}

spec fn is_first(allowance: Allowance, range: Range, unit: Step, trial: Trial, step: Step) -> Bool {
  trial.from == range.min_dm
    and trial.dm == range.min_dm
    and step.units
      == if range.min_dm == range.max_dm {
        unit.units
      } else {
        widest_at(allowance, unit, trial.dm)
      }
}

// The step that a trial takes, after one that took `step`.
spec fn step_after(
  allowance: Allowance,
  unit: Step,
  before: Trial,
  step: Step,
  trial: Trial,
) -> Int {
  widest = widest_at(allowance, unit, trial.dm)
  is_kept =
    sampling_of(allowance, trial) == sampling_of(allowance, before) and 2 * widest < 3 * step.units
  if is_kept { step.units } else { widest }
}

// The trials follow the rules for even steps, though they may stop short of the top of the range.
spec fn start_evenly(
  allowance: Allowance,
  range: Range,
  unit: Step,
  trials: [Trial],
  steps: [Step],
) -> Bool {
  trials.size > 0
    and steps.size == trials.size
    and is_first(allowance, range, unit, trials[0], steps[0])
    and (every i, trial in trials {
      trial.to.units == min(trial.dm.units + steps[i].units / 2, range.max_dm.units)
    })
    and every i in 1..trials.size {
      trials[i - 1].to < range.max_dm
        and trials[i].from == trials[i - 1].to
        and trials[i].dm.units == trials[i - 1].dm.units + steps[i - 1].units
        and steps[i].units == step_after(allowance, unit, trials[i - 1], steps[i - 1], trials[i])
    }
}

pub spec fn Grid.is_even(self, allowance: Allowance, range: Range, unit: Step) -> Bool {
  start_evenly(allowance, range, unit, @trials, @steps)
    and @trials[@trials.size - 1].to == range.max_dm
}

pub spec fn is_unit_too_large(allowance: Allowance, range: Range, unit: Step) -> Bool {
  range.min_dm < range.max_dm and unit.units > 2 * allowance.reach_at(range.min_dm)
}

// The rules for even steps don't get to the top of the range within max_trials.
pub spec fn needs_too_many(allowance: Allowance, range: Range, unit: Step) -> Bool {
  every grid: Grid {
    if grid.is_even(allowance, range, unit) { grid.trials.size > allowance.goal.max_trials }
  }
}

// A pulsar halfway between two trials has to be within reach of both.
fn largest_unit(allowance: Allowance, dm: Dm) -> Dm {
  Dm.units(min(2 * allowance.reach_at(dm), longest_step.units))
}

fn widest_step(allowance: Allowance, unit: Step, dm: Dm) -> Step {
  require unit.units <= largest_unit(allowance, dm).units

  claim result.units == widest_at(allowance, unit, dm)

  Step.units(largest_unit(allowance, dm).units / unit.units * unit.units)
}

pub fn place_evenly(allowance: Allowance, range: Range, unit: Step) -> Grid {
  require range.has_room_for_steps()

  claim if succeeds { result.is_even(allowance, range, unit) }

  // Whatever those rules say, every pulsar is found, and every trial is round.
  claim if succeeds { allowance.is_kept_by(result.trials, range) }
  claim if succeeds {
    every trial in result.trials { (trial.dm.units - range.min_dm.units) % unit.units == 0 }
  }

  claim if succeeds { result.trials.size <= allowance.goal.max_trials }
  claim if allowance.is_too_fine(range) {
    fails TooFine
  } else if is_unit_too_large(allowance, range, unit) {
    fails UnitTooLarge(refused) and refused.largest.units == 2 * allowance.reach_at(range.min_dm)
  } else if needs_too_many(allowance, range, unit) {
    fails TooMany
  } else {
    succeeds
  }

  claim terminates

  bottom = range.min_dm
  if allowance.leaves_no_room(range) { fail TooFine {} }
  var step = unit
  if bottom < range.max_dm {
    largest = largest_unit(allowance, bottom)
    if unit.units > largest.units { fail UnitTooLarge { largest } }
    step = widest_step(allowance, unit, bottom)
  }

  coarsener = Coarsener(allowance.goal, allowance.constant, allowance.band)
  var trial = even_trial(bottom, bottom, step, range), downsample = coarsener.downsample_at(bottom)
  var trials: List<Trial> = [trial], steps: List<Step> = [step]
  while trial.to < range.max_dm {
    // The trials so far follow the rules, and the variables describe the last of them.
    invariant start_evenly(allowance, range, unit, trials, steps)
    invariant trial == trials[trials.size - 1] and step == steps[steps.size - 1]
    invariant downsample == sampling_of(allowance, trial)
    decreases allowance.goal.max_trials - trials.size

    if trials.size == allowance.goal.max_trials {
      proof none_is_shorter(allowance, range, unit, trials, steps)
      fail TooMany {}
    }

    // A new step starts a new batch. That's free where the sampling starts one anyway.
    dm = Dm.units(trial.dm.units + step.units)
    widest = widest_step(allowance, unit, dm)
    next_downsample = coarsener.downsample_at(trial.to)
    if next_downsample != downsample or 2 * widest.units >= 3 * step.units { step = widest }
    downsample = next_downsample

    trial = even_trial(trial.to, dm, step, range)
    trials.push(trial)
    steps.push(step)
  }

  proof all_are_sound(allowance, range, unit, trials, steps)
  Grid { trials, steps }
}

// Its part ends halfway to the next trial, or at the top of the range.
fn even_trial(from: Dm, dm: Dm, step: Step, range: Range) -> Trial {
  Trial { from, dm, to: Dm.units(min(dm.units + step.units / 2, range.max_dm.units)) }
}

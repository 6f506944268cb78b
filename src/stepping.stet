// Places the trials in even, round steps, which a tool can take as a first DM, a step and a count.
must only panic explicitly

import ./sampling { Coarsener }
import ./spacing { Allowance, TooFine, TooMany, Trial }
import ./survey { Dm, Range, Step }

const longest_step: Step = 1000

// A band's trials, and each one's step up to the next. Uneven trials have no steps.
pub data Grid { trials: List<Trial>, steps: List<Step> }

// Not even one unit fits at the bottom of the range.
pub data UnitTooLarge { largest: Dm }

// A pulsar halfway between two trials has to be within reach of both.
fn largest_unit(allowance: Allowance, dm: Dm) -> Dm {
  Dm.units(min(2 * allowance.reach_at(dm), longest_step.units))
}

fn widest_step(allowance: Allowance, unit: Step, dm: Dm) -> Step {
  require unit.units <= largest_unit(allowance, dm).units

  Step.units(largest_unit(allowance, dm).units / unit.units * unit.units)
}

pub fn place_evenly(allowance: Allowance, range: Range, unit: Step) -> Grid {
  require range.has_room_for_steps()

  var from = range.min_dm, dm = range.min_dm
  if dm == range.max_dm {
    return Grid { trials: [Trial { from, dm, to: dm }], steps: [unit] }
  }

  if allowance.leaves_no_room(range) { fail TooFine {} }
  largest = largest_unit(allowance, dm)
  if unit.units > largest.units { fail UnitTooLarge { largest } }

  coarsener = Coarsener(allowance.goal, allowance.constant, allowance.band)
  var trials = List<Trial>(), steps = List<Step>()
  var step = widest_step(allowance, unit, dm), downsample = coarsener.downsample_at(from)
  loop {
    to = Dm.units(min(dm.units + step.units / 2, range.max_dm.units))
    trials.push(Trial { from, dm, to })
    steps.push(step)
    if to == range.max_dm { return Grid { trials, steps } }
    if trials.size == allowance.goal.max_trials { fail TooMany {} }

    from = to
    dm = Dm.units(dm.units + step.units)

    // A new step starts a new batch. That's free where the sampling starts one anyway.
    widest = widest_step(allowance, unit, dm)
    next_downsample = coarsener.downsample_at(from)
    if next_downsample != downsample or 2 * widest.units >= 3 * step.units { step = widest }
    downsample = next_downsample
  }
}

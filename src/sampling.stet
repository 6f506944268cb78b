// Chooses how far to coarsen the sampling. It's exact, so that no rounding can overspend the goal.
must only panic explicitly

part proofs/sampling

import big { Integer }
import ./dispersion {
  Fraction, beyond_any_dm, squared, true_judged_sweep, true_sweep, true_time, zeptoseconds,
}
import ./survey { Band, DispersionConstant, Dm, Downsample, Goal }

// The spec functions that multiply unknowns are `opaque`. src/dispersion.stet says why.

// Doubling this many times passes the largest Downsample.
const doublings = 30

// pulse² + 2 · sample² + channel smear², for a DM in millionths, where a channel smears by its
// share of `sweep`. The times are in zeptoseconds, and are multiplied by `scale` to keep them
// whole.
spec fn width_squared(goal: Goal, sweep: Fraction, band: Band, dm: Int, downsample: Int) -> Int {
  opaque
  scale = sweep.denominator * band.channels
  pulse = true_time(goal.pulse_width_us)
  sample = true_time(band.sample_us) * downsample
  (pulse * pulse + 2 * (sample * sample)) * (scale * scale)
    + (sweep.numerator * sweep.numerator) * (dm * dm)
}

// Whether coarsening costs a pulsar no more than the goal allows. The signal-to-noise ratio falls
// as the fourth root of width², and shares are in ten-thousandths.
pub spec fn keeps_signal(
  goal: Goal,
  sweep: Fraction,
  band: Band,
  dm: Int,
  downsample: Int,
) -> Bool {
  opaque
  kept = 10_000 - goal.sampling_loss_percent.units
  width_squared(goal, sweep, band, dm, downsample) * (kept * kept * kept * kept)
    <= width_squared(goal, sweep, band, dm, 1) * 10_000_000_000_000_000
}

pub spec fn may_coarsen(
  goal: Goal,
  constant: DispersionConstant,
  band: Band,
  dm: Int,
  downsample: Int,
) -> Bool {
  downsample <= goal.max_downsample
    and band.sample_us.units * downsample <= band.observation_s.units * 1_000_000
    and keeps_signal(goal, true_judged_sweep(constant, band), band, dm, downsample)
}

// Doubles `from` for as long as that's allowed.
pub spec fn coarsest(
  goal: Goal,
  constant: DispersionConstant,
  band: Band,
  dm: Dm,
  from: Downsample,
) -> Downsample {
  decreases 1_000_000_000 - from
  claim result == from or may_coarsen(goal, constant, band, dm.units, result)
  claim not may_coarsen(goal, constant, band, dm.units, 2 * result)

  if not may_coarsen(goal, constant, band, dm.units, 2 * from) { return from }
  coarsest(goal, constant, band, dm, 2 * from)
}

// For one band, the lowest DMs at which the factors 2, 4, 8 … are allowed, in millionths.
pub type Coarsener {
  pub readonly goal: Goal,
  pub readonly constant: DispersionConstant,
  pub readonly band: Band,
  thresholds: List<Int>,
}
  claim @thresholds.size == doublings
  claim every i, threshold in @thresholds {
    every dm in 0..beyond_any_dm {
      may_coarsen(@goal, @constant, @band, dm, 2 << i) == (dm >= threshold)
    }
  }

pub fn Coarsener.new(goal: Goal, constant: DispersionConstant, band: Band) -> Coarsener {
  claim result.goal == goal and result.constant == constant and result.band == band

  var thresholds = List<Int>()
  for i in 0..doublings { thresholds.push(lowest_dm_for(goal, constant, band, 2 << i)) }
  Coarsener { goal, constant, band, thresholds }
}

// Returns the largest power of two that's no more than max_downsample, keeps a sample no longer
// than the observation, and loses no more than the goal allows for pulsars at `dm`. Those above it
// are already wider, and so lose less. So do those that anything else has blurred.
pub fn Coarsener.downsample_at(self, dm: Dm) -> Downsample {
  claim result == coarsest(@goal, @constant, @band, dm, 1)

  var downsample: Downsample = 1
  for i, threshold in @thresholds {
    invariant downsample == 1 << i
    invariant coarsest(@goal, @constant, @band, dm, downsample)
      == coarsest(@goal, @constant, @band, dm, 1)

    if dm.units < threshold { break }
    downsample *= 2
  }

  downsample
}

// Returns `beyond_any_dm` if the factor is never allowed.
fn lowest_dm_for(goal: Goal, constant: DispersionConstant, band: Band, downsample: Int) -> Int {
  claim every dm in 0..beyond_any_dm {
    may_coarsen(goal, constant, band, dm, downsample) == (dm >= result)
  }

  samples = i128(band.observation_s.units) * 1_000_000 / band.sample_us.units
  if downsample > min(samples, goal.max_downsample) { return beyond_any_dm }

  // The rule is (coarse + smear · dm²) · kept⁴ <= (fine + smear · dm²) · whole⁴.
  sweep = dispersion.judged_sweep(constant, band)
  scale = sweep.denominator.mul_int(band.channels)
  coarse = unsmeared_width_squared(goal, band, downsample, scale)
  fine = unsmeared_width_squared(goal, band, 1, scale)
  smear = squared(sweep.numerator)
  kept_fourth = fourth_power(10_000 - goal.sampling_loss_percent.units)
  whole_fourth = fourth_power(10_000)
  factor = smear.mul_int(whole_fourth - kept_fourth)
  target = coarse.mul_int(kept_fourth).sub(fine.mul_int(whole_fourth))
  prove every dm in 0..beyond_any_dm {
    keeps_signal(goal, true_judged_sweep(constant, band), band, dm, downsample)
      == reaches(factor.value(), dm, target.value())
  } by {
    rule_rearranged(goal, true_judged_sweep(constant, band), band, dm, downsample)
  }

  lowest_dm_reaching(factor, target)
}

fn fourth_power(share: Int) -> Int {
  require 0 <= share <= 10_000

  claim result == fourth(share)

  share * share * share * share
}

fn unsmeared_width_squared(goal: Goal, band: Band, downsample: Int, scale: Integer) -> Integer {
  claim result.value() == unsmeared(goal, band, downsample, scale.value())

  pulse = Integer.from_i128(zeptoseconds(goal.pulse_width_us))
  sample = Integer.from_i128(zeptoseconds(band.sample_us)).mul_int(downsample)
  squared(pulse).add(squared(sample).mul_int(2)).mul(squared(scale))
}

// Returns the lowest DM for which factor · dm² is at least `target`, or else `beyond_any_dm`.
fn lowest_dm_reaching(factor: Integer, target: Integer) -> Int {
  proved require factor.value() >= 0

  claim every dm in 0..beyond_any_dm {
    reaches(factor.value(), dm, target.value()) == (dm >= result)
  }

  var low = 0, high = beyond_any_dm
  while low < high {
    invariant 0 <= low <= high <= beyond_any_dm

    // The answer is never below `low`.
    invariant low == 0 or not reaches(factor.value(), low - 1, target.value())

    // Nor is it above `high`.
    invariant high == beyond_any_dm or reaches(factor.value(), high, target.value())

    middle = (low + high) / 2
    if factor.mul_int(middle).mul_int(middle).compare(target) >= 0 {
      high = middle
    } else {
      low = middle + 1
    }
  }

  low
}

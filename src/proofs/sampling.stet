// Lemmas that rearrange the limit on coarsening as factor · DM² >= target. That form shows that a
// higher DM, or a larger smear, never loses more. The `opaque` terms keep its products of unknowns
// out of the proofs that only pass them on.
part of sampling

spec fn reaches(factor: Int, dm: Int, target: Int) -> Bool {
  opaque
  factor * dm * dm >= target
}

proof fn higher_dms_reach(factor: Int, low: Int, high: Int, target: Int) {
  require factor >= 0

  claim if 0 <= low <= high and reaches(factor, low, target) { reaches(factor, high, target) }
}

spec fn fourth(share: Int) -> Int {
  opaque

  claim if 0 <= share <= 10_000 { 0 <= result <= 10_000_000_000_000_000 }

  share * share * share * share
}

// The part of `width_squared` that's the same at every DM.
spec fn unsmeared(goal: Goal, band: Band, downsample: Int, scale: Int) -> Int {
  opaque
  pulse = true_time(goal.pulse_width_us)
  sample = true_time(band.sample_us) * downsample
  (pulse * pulse + 2 * (sample * sample)) * (scale * scale)
}

// The terms of `keeps_signal` that have dm² in them, once they're gathered on one side.
spec fn gathered_factor(goal: Goal, sweep: Fraction) -> Int {
  claim result >= 0

  smear = sweep.numerator * sweep.numerator
  smear * (fourth(10_000) - fourth(10_000 - goal.sampling_loss_percent.units))
}

spec fn gathered_target(goal: Goal, sweep: Fraction, band: Band, downsample: Int) -> Int {
  scale = sweep.denominator * band.channels
  unsmeared(goal, band, downsample, scale) * fourth(10_000 - goal.sampling_loss_percent.units)
    - unsmeared(goal, band, 1, scale) * fourth(10_000)
}

proof fn rule_rearranged(goal: Goal, sweep: Fraction, band: Band, dm: Int, downsample: Int) {
  claim keeps_signal(goal, sweep, band, dm, downsample)
    == reaches(gathered_factor(goal, sweep), dm, gathered_target(goal, sweep, band, downsample))

  width_in_parts(goal, sweep, band, dm, downsample)
}

proof fn width_in_parts(goal: Goal, sweep: Fraction, band: Band, dm: Int, downsample: Int) {
  claim width_squared(goal, sweep, band, dm, downsample)
    == unsmeared(goal, band, downsample, sweep.denominator * band.channels)
      + sweep.numerator * sweep.numerator * (dm * dm)
}

// The factor that's chosen for one DM keeps the signal of every pulsar at or above it.
pub proof fn higher_pulsars_keep_signal(
  goal: Goal,
  constant: DispersionConstant,
  band: Band,
  dm: Dm,
  pulsar: Int,
) {
  require dm.units <= pulsar

  spec sweep = true_judged_sweep(constant, band)
  claim keeps_signal(goal, sweep, band, pulsar, coarsest(goal, constant, band, dm, 1))

  downsample = coarsest(goal, constant, band, dm, 1)
  factor = gathered_factor(goal, sweep)
  target = gathered_target(goal, sweep, band, downsample)
  rule_rearranged(goal, sweep, band, dm.units, downsample)

  // The pulsar has the same factor and target as `dm`, and only its DM is higher.
  rule_rearranged(goal, sweep, band, pulsar, downsample)

  // With no coarsening, even DM 0 reaches the target. With some, `dm` does.
  if downsample == 1 {
    scale = sweep.denominator * band.channels
    prove unsmeared(goal, band, 1, scale) >= 0
    mul_monotonic(
      fourth(10_000 - goal.sampling_loss_percent.units),
      fourth(10_000),
      unsmeared(goal, band, 1, scale),
    )
    prove reaches(factor, 0, target)
    higher_dms_reach(factor, 0, pulsar, target)
  } else {
    higher_dms_reach(factor, dm.units, pulsar, target)
  }
}

// The average channel smears at least as much as the one that's judged, and so loses no more.
pub proof fn average_channel_keeps_signal(
  goal: Goal,
  constant: DispersionConstant,
  band: Band,
  dm: Int,
  downsample: Int,
) {
  spec judged = true_judged_sweep(constant, band)
  spec average = true_sweep(constant, band)
  claim if keeps_signal(goal, judged, band, dm, downsample) {
    keeps_signal(goal, average, band, dm, downsample)
  }

  // Once their denominators are cleared, the two rules only differ in the size of the smear.
  dispersion.judged_sweep_is_at_most_average(constant, band)
  rule_rearranged(goal, judged, band, dm, downsample)

  // The average's rule is rearranged in the same way.
  rule_rearranged(goal, average, band, dm, downsample)
  target_scales(goal, judged, band, downsample)
  target_scales(goal, average, band, downsample)
  more_smear_reaches(
    judged,
    average,
    fourth(10_000) - fourth(10_000 - goal.sampling_loss_percent.units),
    dm,
    gathered_target(goal, Fraction { numerator: 1, denominator: 1 }, band, downsample),
  )
}

proof fn target_scales(goal: Goal, sweep: Fraction, band: Band, downsample: Int) {
  claim gathered_target(goal, sweep, band, downsample)
    == gathered_target(goal, Fraction { numerator: 1, denominator: 1 }, band, downsample)
      * (sweep.denominator * sweep.denominator)

  unsmeared_scales(goal, band, downsample, sweep.denominator)
}

proof fn unsmeared_scales(goal: Goal, band: Band, downsample: Int, factor: Int) {
  claim unsmeared(goal, band, downsample, factor * band.channels)
    == unsmeared(goal, band, downsample, band.channels) * (factor * factor)
}

proof fn more_smear_reaches(less: Fraction, more: Fraction, spare: Int, dm: Int, target: Int) {
  require less.numerator >= 0, less.denominator > 0, more.denominator > 0, spare >= 0
  require dispersion.is_at_most(less, more)

  spec (a, b, c, d) = (less.numerator, less.denominator, more.numerator, more.denominator)
  claim if reaches(a * a * spare, dm, target * (b * b)) {
    reaches(c * c * spare, dm, target * (d * d))
  }

  if reaches(a * a * spare, dm, target * (b * b)) {
    mul_monotonic(target * (b * b), a * a * spare * dm * dm, d * d)
  }
}

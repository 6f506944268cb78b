// Lemmas that put lags in order: lower channels lag more, and a band's middle frequency smears no
// more than its average channel.
part of dispersion

pub proof fn lower_channels_lag_more(
  constant: DispersionConstant,
  band: Band,
  upper: Int,
  lower: Int,
) {
  require 0 <= upper <= lower < band.channels

  claim rounded_lag(constant, band, upper) <= rounded_lag(constant, band, lower)

  lower_frequencies_lag_more(
    constant,
    true_center(band, lower),
    true_center(band, upper),
    true_center(band, 0),
    2 * band.channels,
  )
  rounding_keeps_order(
    true_channel_lag(constant, band, upper),
    true_channel_lag(constant, band, lower),
  )
}

pub spec fn is_at_most(a: Fraction, b: Fraction) -> Bool {
  a.numerator * b.denominator <= b.numerator * a.denominator
}

pub proof fn judged_sweep_is_at_most_average(constant: DispersionConstant, band: Band) {
  claim is_at_most(true_judged_sweep(constant, band), true_sweep(constant, band))

  middle_smears_less(true_constant(constant), band.low_mhz.units, band.high_mhz.units)
}

// The mean of two frequencies is at least their geometric mean.
proof fn middle_smears_less(scale: Int, low: Int, high: Int) {
  require 0 <= scale, 0 <= low <= high

  spec sum = low + high
  claim 2 * scale * (high - low) * (2 * 2 * 2) * ((low * low) * (high * high))
    <= scale * (high * high - low * low) * (sum * sum * sum)

  mul_monotonic(
    (4 * low * high) * (4 * low * high),
    (sum * sum) * (sum * sum),
    scale * (high - low),
  )
}

proof fn lower_frequencies_lag_more(
  constant: DispersionConstant,
  low: Int,
  middle: Int,
  high: Int,
  parts: Int,
) {
  require 0 < low <= middle <= high

  claim is_at_most(true_lag(constant, middle, high, parts), true_lag(constant, low, high, parts))

  inverse_falls(true_constant(constant) * (parts * parts), low * low, middle * middle, high * high)
}

proof fn inverse_falls(scale: Int, low: Int, middle: Int, high: Int) {
  require 0 <= scale, low <= middle

  claim scale * (high - middle) * (low * high) <= scale * (high - low) * (middle * high)
}

proof fn rounding_keeps_order(a: Fraction, b: Fraction) {
  require a.numerator >= 0, a.denominator > 0, b.numerator >= 0, b.denominator > 0
  require is_at_most(a, b)

  claim a.rounded_up() <= b.rounded_up()
}

// The time that a pulse takes to cross the band, which can't be searched.
import big { Integer }
import ./dispersion
import ./survey { Band, DispersionConstant, Dm }

// The share of the observation that's spent crossing, `spent` / `whole`. It's exact, so that a
// crossing of the whole observation leaves nothing, and never a little less than nothing.
pub type Crossing { spent: Integer, whole: Integer }

pub fn Crossing.new(constant: DispersionConstant, band: Band, dm: Dm) -> Crossing {
  // More than a tenth is just what README.md's formula says, with the times in zeptoseconds.
  spec tenth = dispersion.true_observation(band) / 10
  claim result.is_over_a_tenth() == not dispersion.sweeps_within(constant, band, dm.units, tenth)

  rate = dispersion.sweep(constant, band)
  observation = Integer.from_i128(dispersion.observation_zeptoseconds(band))
  Crossing { spent: rate.numerator.mul_int(dm.units), whole: rate.denominator.mul(observation) }
}

pub fn Crossing.is_over_a_tenth(self) -> Bool { @spent.mul_int(10).compare(@whole) > 0 }

// The share of the observation that it takes, rounded to one decimal place.
pub fn Crossing.percent_of_time(self) -> F64 { @share(@spent, 1000).round() / 10.0 }

// The share of the signal that it costs, rounded to one decimal place.
pub fn Crossing.percent_of_signal(self) -> F64 { (1000.0 - @signal_left(1000)).round() / 10.0 }

// What's left of a signal that was `full`.
pub fn Crossing.signal_left(self, full: Int) -> F64 {
  @share(@whole.sub(@spent), full * full).sqrt()
}

// Scaling comes before the division, so that a figure that ends in a half stays exact.
fn Crossing.share(self, part: Integer, scale: Int) -> F64 {
  part.mul_int(scale).divide_to_float(@whole) else panic("an observation takes some time")
}

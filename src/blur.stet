// How much a pulse is widened, and what that costs. Widths are in µs and add in quadrature, and the
// signal-to-noise ratio falls as the square root of the width.
import ./dispersion
import ./survey { Band, DispersionConstant, Dm, Downsample, Goal }

// The search for the worst pulsar may miss one that loses this much more. That's too little to see.
const loss_tolerance = 1e-8

// A pulsar at `dm`, whose trial misses it by `error`.
pub data Pulsar { dm: Dm, error: F64, downsample: Downsample, loss: F64 }

// The smearing of the goal's pulse in one band.
pub type Smearing {
  pub readonly pulse: F64,
  sample: F64,
  sweep: F64,
  judged_sweep: F64,
  is_wide: Bool,
  channels: F64,
}

pub fn Smearing.new(goal: Goal, constant: DispersionConstant, band: Band) -> Smearing {
  Smearing {
    pulse: F64(goal.pulse_width_us),
    sample: F64(band.sample_us),
    sweep: dispersion.sweep(constant, band).microseconds(),
    judged_sweep: dispersion.judged_sweep(constant, band).microseconds(),
    is_wide: dispersion.is_wide(band),
    channels: F64(band.channels),
  }
}

// The delay across an average channel, which no shift can undo.
pub fn Smearing.channel(self, dm: F64) -> F64 { dm * @sweep / @channels }

// The same for the channel that coarsening is judged by, which in a wide band is the middle one.
pub fn Smearing.judged_channel(self, dm: F64) -> F64 { dm * @judged_sweep / @channels }

// A sample counts twice: once for its width, and once because shifts are rounded to whole samples.
pub fn Smearing.sampling(self, downsample: Downsample) -> F64 {
  F64(2).sqrt() * @sample * F64(downsample)
}

// The blur from a trial that misses the pulsar's DM by `error`.
pub fn Smearing.spacing(self, error: F64) -> F64 { error * @sweep }

// The width that the telescope gives the pulse, before the plan adds anything.
pub fn Smearing.recorded_width(self, dm: F64) -> F64 {
  @pulse.hypot(@sampling(1)).hypot(@channel(dm))
}

// What coarsening adds to the recorded width, in quadrature.
pub fn Smearing.coarsening(self, downsample: Downsample) -> F64 {
  @sampling(1) * F64(downsample * downsample - 1).sqrt()
}

// A wide band needs this several times for each trial, where `hypot` would be too slow.
fn Smearing.width_squared(self, smear: F64, downsample: Downsample) -> F64 {
  @pulse.powi(2) + @sampling(downsample).powi(2) + smear.powi(2)
}

fn Smearing.kept_by_coarsening(self, dm: F64, downsample: Downsample) -> F64 {
  smear = @judged_channel(dm)
  (@width_squared(smear, 1) / @width_squared(smear, downsample)).sqrt().sqrt()
}

// The share of the coarsened pulse's signal that's kept if its trial misses it by `error`.
fn Smearing.kept_by_spacing(self, dm: F64, error: F64, downsample: Downsample) -> F64 {
  coarsened = @width_squared(@channel(dm), downsample)
  (coarsened / (coarsened + @spacing(error).powi(2))).sqrt().sqrt()
}

// The share of the signal that the plan loses, for a pulsar whose trial misses it by `error`.
pub fn Smearing.plan_loss(self, dm: F64, error: F64, downsample: Downsample) -> F64 {
  if @is_wide {
    return 1.0 - @kept_by_coarsening(dm, downsample) * @kept_by_spacing(dm, error, downsample)
  }

  // With the same smear in both shares, the coarsened width cancels.
  recorded = @recorded_width(dm)
  1.0 - (recorded / recorded.hypot(@coarsening(downsample)).hypot(@spacing(error))).sqrt()
}

fn Smearing.pulsar_at(self, dm: Dm, trial: Dm, downsample: Downsample) -> Pulsar {
  error = F64(dm - trial).abs()
  Pulsar { dm, error, downsample, loss: @plan_loss(F64(dm), error, downsample) }
}

fn worse(a: Pulsar, b: Pulsar) -> Pulsar {
  if b.loss > a.loss { b } else { a }
}

// Of the pulsars from `low` to `high`, the one that loses most to a trial at `trial`. It's at an
// end, except in a wide band, whose two smears can make the loss peak partway above the trial.
pub fn Smearing.worst_pulsar(self, low: Dm, high: Dm, trial: Dm, downsample: Downsample) -> Pulsar {
  worst = worse(@pulsar_at(low, trial, downsample), @pulsar_at(high, trial, downsample))
  if @is_wide { @search_above(trial, max(low, trial), high, worst) } else { worst }
}

// Returns the worst pulsar between `low` and `high`, or `worst` if none loses more than that.
fn Smearing.search_above(self, trial: Dm, low: Dm, high: Dm, worst: Pulsar) -> Pulsar {
  if high.units - low.units <= 1 { return worst }

  // Above the trial, coarsening only costs less as the DM grows, and spacing only costs more.
  least_kept = @kept_by_coarsening(F64(low), worst.downsample)
    * @kept_by_spacing(F64(high), F64(high - trial), worst.downsample)
  if 1.0 - least_kept <= worst.loss + loss_tolerance { return worst }

  middle = Dm.units((low.units + high.units) / 2)
  so_far = worse(worst, @pulsar_at(middle, trial, worst.downsample))
  @search_above(trial, middle, high, @search_above(trial, low, middle, so_far))
}

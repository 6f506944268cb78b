// How much a pulse is widened, and what that costs. Widths are in µs and add in quadrature.
//
// Every share of the signal that a plan loses, in the summary or the chart, is worked out here.
// `Widths.shares` is the rule, and `Smearing.plan_loss` is its shortcut for going through trials.
import ./dispersion
import ./survey { Band, DispersionConstant, Dm, Downsample, Goal }

// The search for the worst pulsar may miss one that loses this much more. That's too little to see.
const loss_tolerance = 1e-8

// What each cause adds to one pulsar's width. Sampling is as recorded, before any coarsening.
pub data Widths {
  pulse: F64,
  sampling: F64,
  channel: F64,
  judged_channel: F64,  // It stands in for `channel`, but only in what coarsening costs.
  coarsening: F64,
  spacing: F64,
  scattering: F64 = 0.0,
}

// The share of a perfect telescope's signal that's left as each width is added in turn.
pub data Shares { recorded: F64, coarsened: F64, spaced: F64, scattered: F64 }

// The signal-to-noise ratio falls as the square root of the width.
fn signal_kept(width: F64, widened: F64) -> F64 { (width / widened).sqrt() }

// The width that the telescope gives the pulse, if a channel smears it by `smear`.
fn Widths.recorded_with(self, smear: F64) -> F64 { @pulse.hypot(@sampling).hypot(smear) }

// Each cause keeps a share of the signal that's left, and those shares multiply.
pub fn Widths.shares(self) -> Shares {
  recorded = @recorded_with(@channel)
  judged = @recorded_with(@judged_channel)
  coarsened = recorded.hypot(@coarsening)
  spaced = coarsened.hypot(@spacing)

  after_recording = signal_kept(@pulse, recorded)
  after_coarsening = after_recording * signal_kept(judged, judged.hypot(@coarsening))
  Shares {
    recorded: after_recording,
    coarsened: after_coarsening,
    spaced: after_coarsening * signal_kept(coarsened, spaced),
    scattered: after_coarsening * signal_kept(coarsened, spaced.hypot(@scattering)),
  }
}

// The share of the recorded signal that coarsening loses.
pub fn Shares.coarsening_loss(self) -> F64 { 1.0 - @coarsened / @recorded }

// The share of the recorded signal that coarsening and spacing lose together.
pub fn Shares.plan_loss(self) -> F64 { 1.0 - @spaced / @recorded }

// The smearing of the goal's pulse in one band.
pub type Smearing {
  pulse: F64,
  sample: F64,
  sweep: F64,
  judged_sweep: F64,
  is_wide: Bool,
  channels: F64,
}

pub fn Smearing.new(goal: Goal, constant: DispersionConstant, band: Band) -> Smearing {
  Smearing {
    pulse: F64(goal.pulse_width_us),
    sample: F64(band.sample_us),
    sweep: dispersion.sweep(constant, band).microseconds(),
    judged_sweep: dispersion.judged_sweep(constant, band).microseconds(),
    is_wide: dispersion.is_wide(band),
    channels: F64(band.channels),
  }
}

// The widths of a pulsar at `dm`, whose trial misses it by `error`, before any scattering.
pub fn Smearing.widths(self, dm: F64, error: F64, downsample: Downsample) -> Widths {
  Widths {
    pulse: @pulse,
    sampling: @sampling(1),
    channel: @channel(dm),
    judged_channel: @judged_channel(dm),
    coarsening: @coarsening(downsample),
    spacing: @spacing(error),
  }
}

// The delay across an average channel, which no shift can undo.
fn Smearing.channel(self, dm: F64) -> F64 { dm * @sweep / @channels }

// The same for the channel that coarsening is judged by, which in a wide band is the middle one.
fn Smearing.judged_channel(self, dm: F64) -> F64 { dm * @judged_sweep / @channels }

// A sample counts twice: once for its width, and once because shifts are rounded to whole samples.
fn Smearing.sampling(self, downsample: Downsample) -> F64 {
  F64(2).sqrt() * @sample * F64(downsample)
}

// What coarsening adds to the recorded width, in quadrature.
fn Smearing.coarsening(self, downsample: Downsample) -> F64 {
  @sampling(1) * F64(downsample * downsample - 1).sqrt()
}

// The blur from a trial that misses the pulsar's DM by `error`.
fn Smearing.spacing(self, error: F64) -> F64 { error * @sweep }

// A quicker `@widths(dm, error, downsample).shares().plan_loss()`, since every trial needs it.
// src/blur.tests checks that the two agree.
//
// Neither can stand in for the other without changing some charts. They round differently, and that
// picks the pulsar where two nearly tie, and the axis where a loss is a round number. For the same
// reason, the wide band's form isn't used for the rest.
pub fn Smearing.plan_loss(self, dm: F64, error: F64, downsample: Downsample) -> F64 {
  if @is_wide {
    return 1.0 - @kept_by_coarsening(dm, downsample) * @kept_by_spacing(dm, error, downsample)
  }

  // With only one smear, coarsening and spacing simply widen the recorded pulse.
  widths = @widths(dm, error, downsample)
  recorded = widths.recorded_with(widths.channel)
  1.0 - signal_kept(recorded, recorded.hypot(widths.coarsening).hypot(widths.spacing))
}

// This and `kept_by_spacing` are the two middle steps of `Widths.shares`, in squares. A wide band's
// search needs them several times for each trial, and takes three times as long with `hypot`.
fn Smearing.kept_by_coarsening(self, dm: F64, downsample: Downsample) -> F64 {
  smear = @judged_channel(dm)
  signal_kept(@width_squared(smear, 1), @width_squared(smear, downsample)).sqrt()
}

fn Smearing.kept_by_spacing(self, dm: F64, error: F64, downsample: Downsample) -> F64 {
  coarsened = @width_squared(@channel(dm), downsample)
  signal_kept(coarsened, coarsened + @spacing(error).powi(2)).sqrt()
}

fn Smearing.width_squared(self, smear: F64, downsample: Downsample) -> F64 {
  @pulse.powi(2) + @sampling(downsample).powi(2) + smear.powi(2)
}

// A pulsar at `dm`, whose trial misses it by `error`.
pub data Pulsar { dm: Dm, error: F64, downsample: Downsample, loss: F64 }

fn Smearing.pulsar_at(self, dm: Dm, trial: Dm, downsample: Downsample) -> Pulsar {
  error = F64(dm - trial).abs()
  Pulsar { dm, error, downsample, loss: @plan_loss(F64(dm), error, downsample) }
}

fn worse(a: Pulsar, b: Pulsar) -> Pulsar {
  if b.loss > a.loss { b } else { a }
}

// Of the pulsars from `low` to `high`, the one that loses most to a trial at `trial`. It's at an
// end, except in a wide band, whose two smears can make the loss peak partway above the trial.
pub fn Smearing.worst_pulsar(self, low: Dm, high: Dm, trial: Dm, downsample: Downsample) -> Pulsar {
  worst = worse(@pulsar_at(low, trial, downsample), @pulsar_at(high, trial, downsample))
  if @is_wide { @search_above(trial, max(low, trial), high, worst) } else { worst }
}

// Returns the worst pulsar between `low` and `high`, or `worst` if none loses more than that.
fn Smearing.search_above(self, trial: Dm, low: Dm, high: Dm, worst: Pulsar) -> Pulsar {
  if high.units - low.units <= 1 { return worst }

  // Above the trial, coarsening only costs less as the DM grows, and spacing only costs more.
  least_kept = @kept_by_coarsening(F64(low), worst.downsample)
    * @kept_by_spacing(F64(high), F64(high - trial), worst.downsample)
  if 1.0 - least_kept <= worst.loss + loss_tolerance { return worst }

  middle = Dm.units((low.units + high.units) / 2)
  so_far = worse(worst, @pulsar_at(middle, trial, worst.downsample))
  @search_above(trial, middle, high, @search_above(trial, low, middle, so_far))
}

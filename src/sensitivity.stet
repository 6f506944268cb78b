// What a plan sacrifices across its range, as numbers for the summary and the chart.
import ./blur { Pulsar, Shares, Smearing, Widths }
import ./crossing { Crossing }
import ./planning { Batch, Plan }
import ./survey { Band, Dm, Scattering }

// One pulsar on the chart. Crossing the band widens nothing, and leaves `after_crossing` of
// whatever signal the widths do.
pub data Point { widths: Widths, after_crossing: F64 }

// The shares of the signal that are left, once the time that's spent crossing the band is left out.
pub fn Point.searchable_shares(self) -> Shares {
  shares = @widths.shares()
  Shares {
    recorded: shares.recorded * @after_crossing,
    coarsened: shares.coarsened * @after_crossing,
    spaced: shares.spaced * @after_crossing,
    scattered: shares.scattered * @after_crossing,
  }
}

fn smearing_of(plan: Plan) -> Smearing {
  Smearing(plan.settings.goal, plan.settings.constants.dispersion, plan.band)
}

pub fn crossing_at(plan: Plan, dm: Dm) -> Crossing {
  Crossing(plan.settings.constants.dispersion, plan.band, dm)
}

// The largest share of any pulsar's signal that a batch's spacing and coarsening lose together.
pub fn worst_loss(plan: Plan, batch: Batch) -> F64 {
  smearing = smearing_of(plan)
  var worst = 0.0
  for trial in plan.trials_of(batch) {
    worst = max(worst, smearing.worst_pulsar(trial.from, trial.to, trial.dm, batch.downsample).loss)
  }

  worst
}

// Cuts the range into equal slices, and describes the pulsar in each that the plan serves worst.
pub fn profile(plan: Plan, slices: Size) -> List<Point> {
  smearing = smearing_of(plan)
  formula = plan.settings.constants.scattering
  worst_pulsars(plan, slices).map(pulsar => {
    dm = F64(pulsar.dm)
    widths = Widths {
      ..smearing.widths(dm, pulsar.error, pulsar.downsample),
      scattering: formula.map(constants => scattering_us(constants, plan.band, dm)) else 0.0,
    }

    Point { widths, after_crossing: crossing_at(plan, pulsar.dm).signal_left(1) }
  })
}

fn worst_pulsars(plan: Plan, slices: Size) -> List<Pulsar> {
  bottom = plan.settings.range.min_dm.units
  span = plan.settings.range.max_dm.units - bottom
  List.filled_by(slices, slice => {
    worst_between(plan, bottom + span * slice / slices, bottom + span * (slice + 1) / slices)
  })
}

// `low` and `high` are in millionths.
fn worst_between(plan: Plan, low: Int, high: Int) -> Pulsar {
  smearing = smearing_of(plan)
  var candidates = List<Pulsar>()
  for at in plan.trials.partition_point(trial => trial.to.units < low)..plan.trials.size {
    trial = plan.trials[at]
    if trial.from.units > high { break }
    downsample = plan.batches[plan.batches.partition_point(batch => batch.end <= at)].downsample
    from = Dm.units(max(low, trial.from.units))
    to = Dm.units(min(high, trial.to.units))
    candidates.push(smearing.worst_pulsar(from, to, trial.dm, downsample))
  }

  candidates.max_by(pulsar => pulsar.loss) else panic("the trials cover the range")
}

// The scattering time at the band's center.
fn scattering_us(formula: Scattering, band: Band, dm: F64) -> F64 {
  if dm == 0.0 { return 0.0 }

  // The fitted parabola turns up again toward DM 0, which real scattering doesn't.
  var log_dm = dm.log10()
  if formula.c > 0.0 { log_dm = max(log_dm, -formula.b / (2.0 * formula.c)) }

  gigahertz = (F64(band.low_mhz) + F64(band.high_mhz)) / 2000.0
  log_ms = formula.a
    + log_dm * (formula.b + formula.c * log_dm)
    - formula.frequency_index * gigahertz.log10()
  1000.0 * F64(10).pow(log_ms)
}

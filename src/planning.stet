// Plans one band: places its trials, and groups them into batches that fit in memory.
import ./blur { Smearing }
import ./memory
import ./spacing { Allowance, Trial }
import ./survey { Band, Dm, Downsample, Survey }

// The trials at start..end in the plan's list, which all have the same sampling.
pub data Batch { start: Size, end: Size, downsample: Downsample, bytes: i128 }

pub type Plan {
  pub readonly settings: Survey,
  pub readonly band: Band,
  pub readonly trials: List<Trial>,
  pub readonly batches: List<Batch>,
}

// Why a band can't be planned.
pub type Refusal = observation_too_short | allowance_too_fine | needs_memory(mebibytes: i128)

pub fn Refusal.message(self) -> Text {
  match self {
    :observation_too_short => "at max_dm, a pulse takes longer than observation_s to cross the band"
    :allowance_too_fine => "spacing_blur_us is too small, even for trials 0.000001 apart"
    :needs_memory(mebibytes) => "batch_mib must be at least {mebibytes} to hold a single trial"
  }
}

pub fn plan_band(settings: Survey, band: Band) -> Plan {
  allowance = Allowance(settings.goal, settings.constants.dispersion, band)
  crossing_time = i128(allowance.sweep) * settings.range.max_dm.units
  if crossing_time > i128(band.observation_s.units) * 1_000_000_000_000_000 {
    fail Refusal.observation_too_short
  }

  trials = spacing.place_trials(allowance, settings.range) catch _ {
    fail Refusal.allowance_too_fine
  }

  batches = group(settings, band, trials)
  Plan { settings, band, trials, batches }
}

pub fn Plan.trials_of(self, batch: Batch) -> [Trial] { @trials[batch.start..batch.end] }

// The lowest DM that a batch is responsible for.
pub fn Plan.bottom_of(self, batch: Batch) -> Dm { @trials[batch.start].from }

pub fn Plan.top_of(self, batch: Batch) -> Dm { @trials[batch.end - 1].to }

fn group(settings: Survey, band: Band, trials: [Trial]) -> List<Batch> {
  var batches = List<Batch>(), start: Size = 0
  while start < trials.size {
    batch = longest_batch(settings, band, trials, start)
      else fail Refusal.needs_memory(least_mebibytes(settings, band, trials))
    batches.push(batch)
    start = batch.end
  }

  batches
}

// Takes trials from `start` until the sampling changes or memory is full. Returns none if even the
// first doesn't fit.
fn longest_batch(settings: Survey, band: Band, trials: [Trial], start: Size) -> Batch? {
  require start < trials.size

  downsample = downsample_for(settings, band, trials[start])
  var longest: Batch? = none
  for last in start..trials.size {
    if downsample_for(settings, band, trials[last]) != downsample { break }
    bytes = memory.bytes_needed(settings, band, last + 1 - start, trials[last].dm, downsample)
    if bytes > settings.memory.batch_mib * memory.mebibyte { break }
    longest = Batch { start, end: last + 1, downsample, bytes }
  }

  longest
}

// Coarsening costs most at the bottom of a trial's stretch, where pulses are sharpest.
fn downsample_for(settings: Survey, band: Band, trial: Trial) -> Downsample {
  smearing = Smearing(settings.goal, settings.constants.dispersion, band)
  blur.choose_downsample(smearing, settings.goal, band, trial.from)
}

// The least memory with which each trial could at least run alone.
fn least_mebibytes(settings: Survey, band: Band, trials: [Trial]) -> i128 {
  var most: i128 = 0
  for trial in trials {
    downsample = downsample_for(settings, band, trial)
    most = max(most, memory.bytes_needed(settings, band, 1, trial.dm, downsample))
  }

  memory.whole_mebibytes(most)
}

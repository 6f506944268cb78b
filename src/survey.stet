// The settings file: what a research group supplies, and the range of each number.
//
// Quantities are exact decimals, so that neighboring batches meet exactly. Their ranges are far
// wider than any telescope needs, and keep the arithmetic within 128 bits.
import json { Json }

// A dispersion measure, in pc/cm³: the amount of gas that a trial supposes.
pub type Dm = Decimal(6) where 0 <= it <= 1_000_000
pub type Step = Decimal(6) where 0.000001 <= it <= 1000
pub type Megahertz = Decimal(6) where 1 <= it <= 1_000_000
pub type Microseconds = Decimal(6) where 0.001 <= it <= 1_000_000_000
pub type Seconds = Decimal(6) where 0.000001 <= it <= 1_000_000_000
pub type BlurPercent = Decimal(2) where 0 <= it <= 10_000
pub type LossPercent = Decimal(2) where 0 <= it <= 99.99
pub type Channels = Int where 1 <= it <= 1_000_000_000
pub type Mebibytes = Int where 1 <= it <= 1_000_000_000_000
pub type SampleBytes = Int where 1 <= it <= 16
pub type Downsample = Int where 1 <= it <= 1_000_000_000
pub type TrialCount = Int where 1 <= it <= 1_000_000_000
pub type Coefficient = F64 where -100.0 <= it <= 100.0

// In s·MHz²·cm³/pc. The range catches a constant that's given in other units, such as 4.15.
pub type DispersionConstant = Decimal(6) where 1000 <= it <= 9000

// A band's name is also the name of its folder.
pub type BandName = Text where is_band_name(it), "must be made of letters, digits, - and _"

fn is_band_name(name: Str) -> Bool {
  not name.is_empty() and name.bytes.all(b => b.is_letter() or b.is_digit() or b is '-' | '_')
}

pub data Range { min_dm: Dm, max_dm: Dm } where min_dm <= max_dm, "min_dm is above max_dm"

// An even plan's last trial may lie above max_dm, and still has to be a Dm.
pub fn Range.has_room_for_steps(self) -> Bool { @max_dm <= 999_000 }

pub data Goal {
  pulse_width_us: Microseconds,
  spacing_blur_us: Microseconds,
  spacing_blur_percent: BlurPercent = 0,
  sampling_loss_percent: LossPercent,
  max_downsample: Downsample = 1_000_000_000,
  max_trials: TrialCount = 1_000_000,
  step_unit: Step? = none,
  balance_batches: Bool = false,
}

pub spec fn Goal.is_same_but_for_balancing(self, other: Goal) -> Bool {
  other == Goal { ..self, balance_batches: other.balance_batches }
}

// log τ = a + b log DM + c (log DM)² - frequency_index log f, with τ in ms and f in GHz.
pub data Scattering { a: Coefficient, b: Coefficient, c: Coefficient, frequency_index: Coefficient }

pub data Constants { dispersion: DispersionConstant, scattering: Scattering? = none }

pub data Memory {
  batch_mib: Mebibytes,
  bytes_per_sample: SampleBytes = 4,
  series_bytes_per_sample: SampleBytes? = none,
}

// The size of a summed sample. Most searches sum into floats, however small their input is.
pub fn Memory.series_sample_bytes(self) -> SampleBytes {
  @series_bytes_per_sample else max(4, @bytes_per_sample)
}

// low_mhz and high_mhz are the band's outer edges, and not the centers of its outer channels.
pub data Band {
  name: BandName,
  low_mhz: Megahertz,
  high_mhz: Megahertz,
  channels: Channels,
  sample_us: Microseconds,
  observation_s: Seconds,
}
  where low_mhz < high_mhz, "low_mhz must be below high_mhz",
    sample_us.units <= observation_s.units * 1_000_000,
    "sample_us must be no longer than observation_s"

pub type Bands = List<Band>
  where not it.is_empty() and have_distinct_names(it), "needs one or more bands, named differently"

// Some disks ignore case, where two such bands would share a folder.
fn have_distinct_names(bands: [Band]) -> Bool {
  Set.of(bands.map(band => band.name.lower_ascii())).size == bands.size
}

pub data Survey { range: Range, goal: Goal, constants: Constants, memory: Memory, bands: Bands }
  where goal.step_unit is none or range.has_room_for_steps(),
    "with step_unit, max_dm must be at most 999000"

Survey is Json

// What all the bands share.
pub data Settings { range: Range, goal: Goal, constants: Constants, memory: Memory }
  where goal.step_unit is none or range.has_room_for_steps()

pub fn Survey.settings(self) -> Settings {
  // Each band's plan keeps a copy, which mustn't grow with the survey.
  claim never allocates

  Settings { range: @range, goal: @goal, constants: @constants, memory: @memory }
}

// A misspelled setting is an error, since its default would silently change the plan.
pub fn parse(source: [u8]) -> Survey { json.decode_strict<Survey>(source) }

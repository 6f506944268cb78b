// Why a band may be refused, and what the user is told.
part of planning

// In the order that they're looked for.
pub type Refusal =
  | observation_too_short
  | allowance_too_fine
  | unit_too_large(largest: Dm)
  | too_many_trials(limit: TrialCount)
  | needs_memory(mebibytes: i128)

const raise_allowance = "spacing_blur_us must be at least the blur from missing a DM by 0.000001"

pub fn Refusal.message(self) -> Text {
  match self {
    :observation_too_short => "at max_dm, a pulse takes longer than observation_s to cross the band"
    :allowance_too_fine => raise_allowance
    :unit_too_large(largest) if largest == 0 =>
      "step_unit would have to be {largest}, so {raise_allowance}"
    :unit_too_large(largest) =>
      "step_unit must be at most {largest} to keep the allowance at min_dm"
    :too_many_trials(limit) => "max_trials is {limit}, but this range and allowance need more"
    :needs_memory(mebibytes) => "batch_mib must be at least {mebibytes} to hold a single trial"
  }
}

spec fn is_observation_too_short(settings: Settings, band: Band) -> Bool {
  observation = dispersion.true_observation(band)
  not sweeps_within(settings.constants.dispersion, band, settings.range.max_dm.units, observation)
}

spec fn is_unit_too_large(allowance: Allowance, range: Range) -> Bool {
  allowance.goal.step_unit is some(unit) and stepping.is_unit_too_large(allowance, range, unit)
}

spec fn needs_too_many(allowance: Allowance, range: Range) -> Bool {
  unit = allowance.goal.step_unit else return allowance.needs_too_many(range)
  stepping.needs_too_many(allowance, range, unit)
}

// The surveys that the tests share. A test varies one by assigning to its fields.
import json { Tree }
import ../helpers { octave, plain_goal }
import ../survey {
  Band, Constants, DispersionConstant, Dm, Goal, Mebibytes, Memory, Range, Step, Survey,
}

pub const example_text: Str = embed "../../examples/survey.json"

pub fn example() -> Survey { survey.parse(example_text) }

// The survey as a settings file, with any JSON `value` at a path such as "bands.0.channels". This
// is for the values that a Survey can't hold.
pub fn with_value(settings: Survey, path: Str, value: Str) -> Text {
  with_values(settings, [path], value)
}

pub fn with_values(settings: Survey, paths: [Str], value: Str) -> Text {
  var tree = json.decode<Tree>(json.encode(settings))
  for path in paths {
    expect tree.put_at(path.split('.').list(), json.decode<Tree>(value))
  }

  tree.json()
}

// A search from DM 0.
pub fn survey_of(
  max_dm: Dm,
  goal: Goal,
  bands: [Band],
  batch_mib: Mebibytes,
  dispersion: DispersionConstant = 4000,
) -> Survey {
  Survey {
    range: Range { min_dm: 0, max_dm },
    goal,
    constants: Constants { dispersion },
    memory: Memory { batch_mib },
    bands: copy bands,
  }
}

// One unit of DM sweeps across this band in 3 ms, so the trials are 0.2 apart.
pub fn small() -> Survey {
  survey_of(1.2, Goal { ..plain_goal(), sampling_loss_percent: 1 }, [octave()], batch_mib: 12)
}

pub const small_summary: Str = """
  octave: 7 trials in 3 batches, over 1000 to 2000 MHz
  batch   from DM     to DM  trials  widest step  downsample  MiB  worst loss
      1  0.000000  0.500000       3     0.200000           1   12        2.1%
      2  0.500000  0.900000       2     0.200000           1    8        1.8%
      3  0.900000  1.200000       2     0.200000           2    4        2.4%

  """

// The example's goal and dispersion, without its scattering.
pub fn like_example(max_dm: Dm, bands: [Band], batch_mib: Mebibytes) -> Survey {
  survey_of(max_dm, example().goal, bands, batch_mib, example().constants.dispersion)
}

// The example's first band.
pub fn l_band(batch_mib: Mebibytes) -> Survey {
  like_example(1000, example().bands[..1], batch_mib)
}

// The same with only the fixed allowance, so the trials are all 0.22869 apart.
pub fn fixed_l_band(max_dm: Dm, batch_mib: Mebibytes) -> Survey {
  var settings = l_band(batch_mib)
  settings.range.max_dm = max_dm
  settings.goal.spacing_blur_percent = 0
  settings
}

// The example's first band with a unit, and enough memory for each step to be one batch. It has
// exactly as many trials as it may.
pub fn even_l_band() -> Survey {
  var settings = l_band(batch_mib: 65_536)
  settings.goal.step_unit = 0.01
  settings.goal.max_trials = 3721
  settings
}

// With a dispersion constant of 4000, one unit of DM sweeps across this band in 0.3 s.
pub fn low_band() -> Band {
  Band {
    name: "low",
    low_mhz: 100,
    high_mhz: 200,
    channels: 256,
    sample_us: 500,
    observation_s: 30,
  }
}

// In low_band(), this lets a step be 0.02 at most.
pub fn low_goal() -> Goal {
  Goal { pulse_width_us: 500, spacing_blur_us: 3000, sampling_loss_percent: 0 }
}

// A search of low_band() from DM 2.503, which isn't round.
pub fn offset_range(max_dm: Dm, step_unit: Step) -> Survey {
  var settings = survey_of(max_dm, Goal { ..low_goal(), step_unit }, [low_band()], batch_mib: 8)
  settings.range.min_dm = 2.503
  settings
}

// Its trials are 0.02 apart, and need 2.3 MiB each.
pub fn few_trials(max_dm: Dm, batch_mib: Mebibytes) -> Survey {
  band = Band { ..low_band(), channels: 16, sample_us: 100, observation_s: 60 }
  survey_of(max_dm, Goal { ..low_goal(), pulse_width_us: 5000 }, [band], batch_mib)
}

// A short observation, half of which is spent crossing the band at max_dm.
pub fn drift_scan() -> Survey {
  band = Band {
    name: "drift",
    low_mhz: 300,
    high_mhz: 400,
    channels: 4096,
    sample_us: 81.92,
    observation_s: 120,
  }

  var settings = like_example(3000, [band], batch_mib: 16_384)
  settings.goal.spacing_blur_us = 500
  settings.goal.spacing_blur_percent = 100
  settings
}

// The example's goal, for one band of two and a half octaves.
pub fn wide_band() -> Survey {
  band = Band {
    name: "wide",
    low_mhz: 704,
    high_mhz: 4032,
    channels: 3328,
    sample_us: 64,
    observation_s: 600,
  }

  like_example(2000, [band], batch_mib: 65_536)
}

// Its trials are 20 apart, and the window on the input takes most of the memory at high DMs.
pub fn long_window(batch_mib: Mebibytes) -> Survey {
  goal = Goal { ..plain_goal(), spacing_blur_us: 30_000 }
  survey_of(100, goal, [Band { ..octave(), channels: 1000 }], batch_mib)
}

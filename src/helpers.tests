import ./survey { Band, Goal }

// With a dispersion constant of 4000, each unit of DM sweeps across this band in exactly 3 ms.
pub fn octave() -> Band {
  Band {
    name: "octave",
    low_mhz: 1000,
    high_mhz: 2000,
    channels: 4,
    sample_us: 100,
    observation_s: 100,
  }
}

pub fn plain_goal() -> Goal {
  Goal { pulse_width_us: 1000, spacing_blur_us: 300, sampling_loss_percent: 0 }
}

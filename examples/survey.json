{
  "range": { "min_dm": 0, "max_dm": 1000 },
  "goal": {
    "pulse_width_us": 500,
    "spacing_blur_us": 150,
    "spacing_blur_percent": 30,
    "sampling_loss_percent": 3
  },
  "constants": {
    "dispersion": 4148.808,
    "scattering": { "a": -6.46, "b": 0.154, "c": 1.07, "frequency_index": 3.86 }
  },
  "memory": { "batch_mib": 4096 },
  "bands": [
    { "name": "l-band", "low_mhz": 1182, "high_mhz": 1582, "channels": 1024,
      "sample_us": 64, "observation_s": 540 },
    { "name": "uhf", "low_mhz": 720, "high_mhz": 920, "channels": 512,
      "sample_us": 81.92, "observation_s": 300 }
  ]
}

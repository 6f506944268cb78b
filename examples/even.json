{
  "range": { "min_dm": 0, "max_dm": 1000 },
  "goal": {
    "step_unit": 0.01,
    "pulse_width_us": 500,
    "spacing_blur_us": 150,
    "spacing_blur_percent": 30,
    "sampling_loss_percent": 3
  },
  "constants": { "dispersion": 4148.808 },
  "memory": { "batch_mib": 65536 },
  "bands": [
    { "name": "l-band", "low_mhz": 1182, "high_mhz": 1582, "channels": 1024,
      "sample_us": 64, "observation_s": 540 }
  ]
}

{
  "range": { "min_dm": 0, "max_dm": 1000 },
  "goal": {
    "balance_batches": true,
    "pulse_width_us": 500,
    "spacing_blur_us": 150,
    "spacing_blur_percent": 30,
    "sampling_loss_percent": 3
  },
  "constants": { "dispersion": 4148.808 },
  "memory": { "batch_mib": 4096 },
  "bands": [
    { "name": "uhf", "low_mhz": 720, "high_mhz": 920, "channels": 512,
      "sample_us": 81.92, "observation_s": 300 }
  ]
}

"""Draws random surveys of each kind, for the audits."""


def random_band(rng, name):
    low = round(rng.uniform(300, 3000), 3)
    return {
        "name": name,
        "low_mhz": low,
        "high_mhz": round(low * rng.uniform(1.01, 2), 3),
        "channels": rng.choice([1, 2, 7, 96, 96]),
        "sample_us": rng.choice([40.96, 65.476, 250]),
        "observation_s": 120,
    }


def ordinary_survey(rng):
    """A survey that can always be planned."""
    min_dm = rng.choice([0, 26.7, 500])
    survey = {
        "range": {"min_dm": min_dm, "max_dm": round(min_dm + rng.choice([0, 0.5, 40, 300, 300, 300]), 6)},
        "goal": {
            "pulse_width_us": rng.choice([50, 1000]),
            "spacing_blur_us": rng.choice([200, 1500.5]),
            "sampling_loss_percent": rng.choice([0, 2.5, 30]),
        },
        "constants": {"dispersion": rng.choice([4148.808, 4149.377593])},
        "memory": {"batch_mib": rng.choice([256, 1000])},
        "bands": [random_band(rng, name) for name in rng.choice([["band"], ["band"], ["b", "a"]])],
    }
    for section, name, values in [
        ("goal", "spacing_blur_percent", [None, 0, 33.33, 33.33, 250, 250]),
        ("goal", "max_downsample", [None, None, 1, 2, 12]),
        ("memory", "bytes_per_sample", [None, 1, 3, 16]),
        ("memory", "series_bytes_per_sample", [None, None, 1, 2, 16]),
        ("constants", "scattering", [None, {"a": -6.46, "b": 0.154, "c": 1.07, "frequency_index": 3.86}]),
    ]:
        if (value := rng.choice(values)) is not None:
            survey[section][name] = value
    return survey


def tight_survey(rng):
    """A survey that's close to being refused, on one side or the other.

    Its sweep of 4/3 ms, and its other round numbers, put many of its decisions exactly on a limit.
    """
    survey = ordinary_survey(rng)
    survey["constants"]["dispersion"] = 4000
    band = survey["bands"][-1]
    band.update(low_mhz=1500, high_mhz=3000)
    limit = rng.choice(["observation", "allowance", "trials", "memory", "crossing", "halves"])
    if limit == "observation":
        survey["range"] = {"min_dm": 0, "max_dm": rng.choice([2.999999, 3, 3.000001])}
        band["observation_s"] = 0.004
    elif limit == "allowance":
        min_dm = rng.choice([0, 0.00002, 1])
        survey["range"] = {"min_dm": min_dm, "max_dm": round(min_dm + rng.choice([0, 0.0001, 0.0001]), 6)}
        survey["goal"]["spacing_blur_us"] = rng.choice([0.001333, 0.001333, 0.001334, 0.004])
    elif limit == "trials":
        # At 400 µs, trials are 0.6 apart, and ten of them reach DM 5.7.
        survey["range"] = {"min_dm": 0, "max_dm": rng.choice([5.7, 5.700001])}
        survey["goal"].update(spacing_blur_us=400, spacing_blur_percent=0, max_trials=rng.choice([1, 10, 10, 11]))
        survey["memory"]["batch_mib"] = rng.choice([1, 256, 256])
    elif limit == "memory":
        survey["memory"]["batch_mib"] = rng.choice([1, 2, 8, 12])
    elif limit == "crossing":
        # At DM 0.3, crossing the band takes a tenth of the observation, and at 3 all of it.
        max_dm = rng.choice([0.3, 0.300001, 0.3705, 1.5, 2.9, 3])
        survey["range"] = {"min_dm": rng.choice([0, 0, max_dm]), "max_dm": max_dm}
        band["observation_s"] = 0.004
    else:
        # The channels' centers are at 3000 and 1500 MHz, so the first delay is half a sample.
        band.update(low_mhz=750, high_mhz=3750, channels=2, sample_us=800)
        survey["range"] = {"min_dm": 0.3, "max_dm": 5}
    return survey


def even_survey(rng):
    """Either kind of survey, with a unit. In a tight one, 0.3 is the largest that 200 µs permits."""
    survey = rng.choice([ordinary_survey, tight_survey, tight_survey])(rng)
    survey["goal"]["step_unit"] = rng.choice([0.000001, 0.000001, 0.000007, 0.01, 0.01, 0.05, 0.3, 0.300001, 1000])
    return survey


def balanced_survey(rng):
    """A survey to balance, where the window on the input may take much of the memory."""
    survey = ordinary_survey(rng)
    survey["goal"].update(balance_batches=True, step_unit=rng.choice([None, 0.001]))
    survey["range"]["max_dm"] = survey["range"]["min_dm"] + rng.choice([40, 300])
    survey["memory"]["batch_mib"] = rng.choice([4, 8, 16])
    for band in survey["bands"]:
        band.update(channels=96, observation_s=rng.choice([2, 5, 15]))
    return survey


def wide_survey(rng):
    """A survey of bands that span from exactly an octave to more than three."""
    survey = ordinary_survey(rng)
    survey["goal"].update(sampling_loss_percent=rng.choice([2.5, 30]), step_unit=rng.choice([None, 0.001]))
    for band in survey["bands"]:
        low = band["low_mhz"] = round(rng.uniform(700, 3000), 3)
        band["high_mhz"] = round(rng.choice([2 * low, 2 * low + 0.000001, 3 * low, 6 * low, 10 * low]), 6)
    return survey

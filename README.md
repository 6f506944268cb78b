# trialgrid

Plans the trial dispersion measures (DMs) for a pulsar search. From a telescope's settings and a
sensitivity goal, it spaces trials as widely as the tolerated blur permits, coarsens the sampling
where that loses little, and groups the trials into batches that fit in memory.

    stet build                                  # writes tmp/main
    tmp/main examples/survey.json               # prints the batches, and writes nothing
    tmp/main examples/survey.json --out plan    # also writes the files

The folder mustn't exist yet, and appears whole or not at all. To use a folder that you've set up,
name a new one inside it. Each band is planned on its own.

| File | What it holds |
|-|-|
| `summary.txt` | The printed table. "Worst loss" is what spacing and coarsening together cost the worst-placed pulsar. If a pulse at `max_dm` takes more than a tenth of the observation to cross a band, a line below that band's table says what this costs. |
| `BAND/batch-001.job.json` | A batch's part of the range, its trial DMs, its downsampling and its memory. |
| `BAND/batch-001.shifts.csv` | A row for each trial, and a column for each channel. `ch0` is the highest frequency. A shift is how many downsampled samples that channel's center lags behind `ch0`'s. |
| `BAND/sensitivity.svg` | A chart of the signal that's kept, what the plan sacrifices, and where the blur comes from. The first panel shows the signal that's lost crossing the band, at the DM of each pulsar that's plotted. |

The exit code is 1 if a band can't be planned, 2 for bad settings or options, 3 if the folder
can't be written, 101 if the summary can't be printed, and 102 if memory runs out.

## Settings
Start from [examples/survey.json](examples/survey.json). DMs, frequencies and times may have six
decimal places, and percentages two.

| Setting | Meaning |
|-|-|
| `range.min_dm`, `max_dm` | The DMs to search, in pc/cm³. |
| `goal.pulse_width_us` | The narrowest pulse that you want to find. |
| `goal.spacing_blur_us` | The allowance: how much a pulsar may be smeared across the band by lying between trials. |
| `goal.spacing_blur_percent` | Optional. Raises the allowance to this share of a channel's smearing, where that's larger, so that trials spread out at high DMs. |
| `goal.sampling_loss_percent` | How much signal-to-noise coarser sampling may cost. With 0, it's never coarsened. |
| `goal.max_downsample` | Optional. The largest factor to coarsen by. Factors are powers of two. |
| `goal.max_trials` | Optional, from 1 to 1,000,000,000, and 1,000,000 if it's left out. A band that needs more trials is refused, and never thinned. |
| `constants.dispersion` | K, in s·MHz²·cm³/pc, such as 4148.808. |
| `constants.scattering` | Optional, and only charted. log τ = `a` + `b` log DM + `c` (log DM)² − `frequency_index` log f, in ms and GHz. |
| `memory.batch_mib` | The memory that one batch may use. |
| `memory.bytes_per_sample` | Optional, and 4 if it's left out. The size of a sample of the input. |
| `memory.series_bytes_per_sample` | Optional. The size of a sample of the summed time series, from 1 to 16. Most searches sum into floats, so if it's left out, it's the larger of 4 and `bytes_per_sample`. |
| `bands` | Each has a `name`, its outer edges `low_mhz` and `high_mhz`, its number of `channels`, its `sample_us` and its `observation_s`. |

## Formulas
    sweep          = K · (1/low² − 1/high²)
    spacing blur   = sweep · |pulsar's DM − trial's DM|
    channel smear  = sweep · DM / channels
    width²         = pulse² + 2 · sample² + channel smear² + spacing blur²
    crossing       = sweep · DM / observation_s
    signal / noise ∝ √(1 − crossing) / √width
    batch memory   = trials · (samples · series_bytes_per_sample + channels · 8)
                     + channels · (largest shift + 1) · bytes_per_sample

A sample counts twice, for its own width and for rounding the shifts. The time that a pulse takes to
cross the band can't be searched. No choice of trials avoids that loss, so it decides nothing, and
isn't part of "worst loss". Memory holds each trial's time series and shifts, and one window on the
input.

Planning takes about 25 bytes for each trial, and stops at `max_trials`. The summary takes about 500
for each batch. The tables take about 5 bytes of disk for each trial and channel, so if you raise
`max_trials`, try it without `--out` first.

## What's proved, and what's only tested
The claims are about your settings and the formulas above, in exact fractions, with DMs counted in
millionths. Most are on `plan_band`, in src/planning.stet.

Proved, of every plan that's made:
- The batches run from `min_dm` to `max_dm`, and each begins exactly where the one before it ends.
- Each trial is in exactly one batch, and no two trials have the same DM. The first is at `min_dm`,
  and none is above `max_dm`.
- There are no more than `max_trials` trials. The rest of this list holds whatever that limit is, so
  it never thins or shortens a plan.
- Every DM in the range has a trial that blurs it by no more than the allowance, and that trial is in
  the batch whose part of the range holds the DM.
- No trial but the first, or one at `max_dm`, could be a millionth higher and still cover the bottom
  of its part of the range, and each part reaches as high as the allowance permits. Parts end on
  whole millionths, so a step may still be slightly narrower than it could be.
- Coarsening costs no pulsar in a batch's part of the range more than `sampling_loss_percent`. A
  trial's factor is doubled until one more doubling would cost its lowest pulsar too much, pass
  `max_downsample`, or make a sample longer than the observation.
- A batch's memory is what the formula gives for the largest shift in its table, with the input and
  the series each at its own size, and is no more than `batch_mib`. No batch has room for the next
  trial, if that has the same sampling.
- Shifts are whole samples, and never decrease toward lower frequencies. Each is the nearest to
  K · DM · (1/f² − 1/f₀²), at the exact centers of its channel and of `ch0`. The one exception is a
  delay that's short of a half sample by up to a femtosecond for each unit of DM, which may round up.

Also proved:
- A band is refused exactly when one of the four reasons in NOTES.md holds, and for the first that
  does. The memory that a refusal names is the least that would do.
- A band is only refused for its trials if no placing of `max_trials` or fewer, with the first at
  `min_dm` and parts that end on whole millionths, could keep the allowance over the range.
- Whether crossing the band takes more than a tenth of the observation is decided exactly.
- Planning ends, and its own arithmetic never overflows. Its time and memory aren't proved. That a
  refusal for too many trials is quick is only tested.
- Files are only written through the library's call that saves a whole folder, never with an option
  to replace one, and never after a band has been refused.

Where the proofs stop:
- They end at the plan and its rows of shifts. That the files and the summary say the same is only
  tested, and so is reading the settings.
- "Worst loss", the figures for crossing the band and the chart are worked out in floats, and are only
  tested. So is the rule that the chart never counts the crossing time as kept. They decide nothing.
- That the folder is whole or absent, and leaves your files alone, is tested with Ctrl-C, simulated
  kills, power cuts and two runs at once.
- Whether the formulas describe your telescope and your search program isn't checked at all.
- src/dispersion.stet checks at run time that it never divides by zero and that each channel's lag is
  in range. That those checks, and the big-integer library, never stop the program is only tested.

test/audit.py runs the built program on the example and 280 generated surveys, some on either side
of each refusal. It compares the refusals, jobs, shifts, summary and every point of the charts with
test/model.py, which shares no code with the program.

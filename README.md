# trialgrid

Plans the trial dispersion measures (DMs) for a pulsar search. From a telescope's settings and a
sensitivity goal, it spaces trials as widely as the tolerated blur permits, coarsens the sampling
where that loses little, and groups the trials into batches that fit in memory.

    stet build                                  # writes tmp/main
    tmp/main examples/survey.json               # prints the batches, and writes nothing
    tmp/main examples/survey.json --out plan    # also writes the files

The folder mustn't exist yet, and appears whole or not at all. To use a folder that you've set up,
name a new one inside it. Each band is planned on its own.

| File | What it holds |
|-|-|
| `summary.txt` | The printed table. "Worst loss" is what spacing and coarsening together cost the worst-placed pulsar. If a pulse at `max_dm` takes more than a tenth of the observation to cross a band, a line below that band's table says what this costs. |
| `BAND/batch-001.job.json` | A batch's part of the range, its trial DMs, its downsampling and its memory. With `step_unit`, also its `first_dm`, `step` and `count`. |
| `BAND/batch-001.shifts.csv` | A row for each trial, and a column for each channel. `ch0` is the highest frequency. A shift is how many downsampled samples that channel's center lags behind `ch0`'s. |
| `BAND/steps.csv` | Only with `step_unit`. A row for each batch, with its first DM, step, count and downsampling. |
| `BAND/sensitivity.svg` | A chart of the signal that's kept, what the plan sacrifices, and where the blur comes from. The first panel shows the signal that's lost crossing the band, at the DM of each pulsar that's plotted. |

The exit code is 1 if a band can't be planned, 2 for bad settings or options, 3 if the folder
can't be written, 101 if the summary can't be printed, and 102 if memory runs out. Only the first band
that's refused is reported, so a later one may need still more memory, or a smaller `step_unit`.

## Settings
Start from [examples/survey.json](examples/survey.json). DMs, frequencies and times may have six
decimal places, and percentages two.

| Setting | Meaning |
|-|-|
| `range.min_dm`, `max_dm` | The DMs to search, in pc/cm³. |
| `goal.pulse_width_us` | The narrowest pulse that you want to find. |
| `goal.spacing_blur_us` | The allowance: how much a pulsar may be smeared across the band by lying between trials. |
| `goal.spacing_blur_percent` | Optional. Raises the allowance to this share of a channel's smearing, where that's larger, so that trials spread out at high DMs. |
| `goal.sampling_loss_percent` | How much signal-to-noise coarser sampling may cost. With 0, it's never coarsened. |
| `goal.max_downsample` | Optional. The largest factor to coarsen by. Factors are powers of two. |
| `goal.max_trials` | Optional, from 1 to 1,000,000,000, and 1,000,000 if it's left out. A band that needs more trials is refused, and never thinned. |
| `goal.step_unit` | Optional, a DM from 0.000001 to 1,000. Makes each batch's steps even, and a whole number of this unit. With it, `max_dm` may be 999,000 at most. |
| `goal.balance_batches` | Optional, `true` or `false`, and `false` if it's left out. Shares trials equally between neighboring batches, where memory allows, so that jobs finish together. |
| `constants.dispersion` | K, in s·MHz²·cm³/pc, such as 4148.808. |
| `constants.scattering` | Optional, and only charted. log τ = `a` + `b` log DM + `c` (log DM)² − `frequency_index` log f, in ms and GHz. |
| `memory.batch_mib` | The memory that one batch may use. |
| `memory.bytes_per_sample` | Optional, and 4 if it's left out. The size of a sample of the input. |
| `memory.series_bytes_per_sample` | Optional. The size of a sample of the summed time series, from 1 to 16. Most searches sum into floats, so if it's left out, it's the larger of 4 and `bytes_per_sample`. |
| `bands` | Each has a `name`, its outer edges `low_mhz` and `high_mhz`, its number of `channels`, its `sample_us` and its `observation_s`. A sample may be no longer than the observation. |

## Even steps
Common dedispersion tools take a first DM, a step and a count. To plan for one, add a unit to the
goal, and don't regrid by hand:

    "goal": { "step_unit": 0.01, "pulse_width_us": 500, … }

Then give the tool each row of `BAND/steps.csv`. For the example's first band, with `batch_mib` raised
to 65536, those are:

    batch,first_dm,step,count,downsample
    1,0.000000,0.220000,2560,2
    2,563.200000,0.330000,259,2
    3,648.670000,0.380000,853,4
    4,972.810000,0.570000,49,4

A step is the most whole units that the allowance permits, and 1,000 at most. It's kept until the
downsampling changes, or a step 1.5 times as long would fit. Trials are counted from `min_dm`, so
choose a round one, and the last may lie above `max_dm`. NOTES.md has the exact rules.

The summary shows each batch's first DM and step, and what evenness costs. That band has 3,721 trials,
and ends with:

    Without step_unit, this band would have 3,313 trials.

If not even one unit fits at `min_dm`, the band is refused, and the message names the largest unit
that would do.

## Balanced batches
Each batch takes as many trials as fit in memory, so the last of a run may have very few. A run is all
the neighboring batches of a band that have the same downsampling and, with `step_unit`, the same
step. If you run jobs side by side, add this to the goal:

    "goal": { "balance_batches": true, "pulse_width_us": 500, … }

Each run then shares its trials equally between as many batches as it had, and the earliest take one
more each if some are left over. So 252 and 7 become 130 and 129, and 3, 3, 3 and 1 become 3, 3, 2
and 2.

Memory comes first. Higher DMs need a longer window on the input, so a run's later batches may have no
room for an equal share. That run then stays as it is, and the others are still shared. This is common
at low frequencies, and the summary says so below the band's table:

    Batches 1 to 70 aren't balanced, since equal shares wouldn't fit in memory.

## Formulas
    sweep          = K · (1/low² − 1/high²)
    spacing blur   = sweep · |pulsar's DM − trial's DM|
    channel smear  = sweep · DM / channels
    width²         = pulse² + 2 · sample² + channel smear² + spacing blur²
    crossing       = sweep · DM / observation_s
    signal / noise ∝ √(1 − crossing) / √width
    batch memory   = trials · (samples · series_bytes_per_sample + channels · 8)
                     + channels · (largest shift + 1) · bytes_per_sample

A sample counts twice, for its own width and for rounding the shifts. The time that a pulse takes to
cross the band can't be searched. No choice of trials avoids that loss, so it decides nothing, and
isn't part of "worst loss". Memory holds each trial's time series and shifts, and one window on the
input.

A band is wide if `high_mhz` is more than twice `low_mhz`. Most of its channels smear far less than
the average one, so coarsening is judged by the smear at the middle frequency instead:

    middle         = (low + high) / 2
    channel smear  = 2 · K · DM · (high − low) / (channels · middle³)

That smear decides the downsampling, and gives coarsening's cost in "worst loss" and the chart. All
else keeps the average smear: the spacing allowance, the telescope's own loss, the chart's third panel,
and what spacing and scattering further cost the coarsened pulse. The shares that are kept multiply.

It's an estimate. The true loss depends on the pulsar's spectrum, and a real pulse may lose more. Over
704 to 4032 MHz, with 3% allowed, a simulated flat-spectrum pulse loses 3.7% to coarsening.

Planning takes about 25 bytes for each trial, or twice that with `step_unit`, and stops at
`max_trials`. The summary takes about 500 for each batch. The tables take about 5 bytes of disk for
each trial and channel, so if you raise `max_trials`, try it without `--out` first.

## What's proved, and what's only tested
The claims are about your settings and the formulas above, in exact fractions, with DMs counted in
millionths. Most are on `plan_band`, in src/planning.stet. Each trial answers for a part of the range,
and a batch's part is its trials' parts together.

Proved, of each band's plan:
- The batches run from `min_dm` to `max_dm`, and each begins exactly where the one before it ends.
- Each trial is in exactly one batch, and no two trials have the same DM. The first is at `min_dm`.
- How much memory you state never changes which DMs are tried.
- There are no more than `max_trials` trials, and that limit never thins or shortens a plan.
- For every DM in a batch's part, one of that batch's trials keeps the spacing blur within the
  allowance. The allowance doesn't cover the blur from channels or sampling.
- Coarsening alone costs no pulsar in a batch's part more than `sampling_loss_percent`, by the
  average smear, and in a wide band by the middle frequency's too. Spacing adds to that, so "worst
  loss" may be higher.
- A trial's downsampling is doubled until one more doubling would cost the lowest DM in its part too
  much, by the smear that applies to the band, or would pass `max_downsample`, or make a sample longer
  than the observation.
- No batch's sample, coarsened or not, is longer than the observation.
- A batch's memory is what the formula above gives, and is no more than `batch_mib`.
- Without `balance_batches`, a batch only ends where memory is full, the downsampling or the even step
  changes, or the trials run out.
- Shifts are whole samples, and never decrease toward lower frequencies. Each is the nearest to
  K · DM · (1/f² − 1/f₀²), at the exact centers of its channel and of `ch0`. A delay of exactly half a
  sample rounds up, and so may one that's short of that by up to a femtosecond for each unit of DM.

Proved without `step_unit`:
- No trial is above `max_dm`.
- After the first, each trial and the top of its part are as high as the allowance and `max_dm` permit,
  in whole millionths. That rounding matters where a step is only a few millionths: over 10 to 90 MHz,
  with an allowance of 150 µs, it adds 22% to the trials.
- A band is only refused for too many trials if `max_trials` of them couldn't keep the allowance,
  however they were placed from `min_dm` up, with trials and parts on whole millionths.

Proved with `step_unit`:
- A batch's first DM, step and count give exactly its trials, and each trial is a whole number of
  units above `min_dm`.
- The trials, their steps and their parts of the range are the ones that NOTES.md's rules give. A band
  is only refused for too many trials if those rules give more than `max_trials`.
- The unit that a refusal names is the largest that fits at `min_dm`, or 0 if none does.
- The count of trials that the band would have without the unit is right, leaving memory aside.

Proved with `balance_batches`, against the plan that the same settings give without it:
- A band that's planned without it isn't refused with it, and has the same number of batches.
- The trials are the same, and each keeps its downsampling and its step.
- Each run keeps its trials, in order, and its number of batches.
- If a run's equal shares all fit in memory, its batches differ by one trial at most, and the larger
  ones come first.
- Any other run stays as it is.
- The runs that are listed as unbalanced are exactly those that aren't shared equally, each once and
  in order, and each has a share that wouldn't fit in memory. Without `balance_batches`, none is listed.

Also proved:
- A band is refused exactly when one of the five reasons in NOTES.md holds, and for the first that
  does. The memory that a refusal names is the least that would do for that band.
- Whether crossing the band takes more than a tenth of the observation is decided exactly.
- Planning ends, and its own arithmetic never overflows. Its time and memory aren't proved. That a
  refusal for too many trials is quick is only tested.
- Files are only written through the library's call that saves a whole folder, never with an option
  to replace one, and never after a band has been refused.

Where the proofs stop:
- They end at the plan, and at working out a row of shifts for a given DM and downsampling. That the
  summary, the messages and the files, including the shift tables, `steps.csv` and the lines on
  unbalanced runs, match the plan is only tested. So is reading the settings.
- "Worst loss", the figures for crossing the band and the chart are worked out in floats, and are only
  tested. So is the rule that the chart never counts the crossing time as kept. They decide nothing.
- That the folder is whole or absent, and leaves your files alone, is tested with Ctrl-C, simulated
  kills, power cuts and two runs at once.
- Whether the formulas describe your telescope and your search program isn't checked at all.
- src/dispersion.stet checks at run time that it never divides by zero and that each channel's lag is
  in range. That those checks, and the big-integer library, never stop the program is only tested.

test/audit.py runs the built program on the example and 640 generated surveys. Some have a unit, 120
are balanced, and some lie on either side of each refusal. It compares the refusals, jobs, steps,
shifts, summary and every point of the charts with test/model.py, which shares no code with the program.
test/wide.py does the same for 60 surveys of an octave or more. test/titles.py checks that titles fit
and cover nothing, by DejaVu Sans's measures, for names of up to 255 characters.

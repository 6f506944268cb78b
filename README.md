# trialgrid

trialgrid plans a search for pulsars. You describe your telescope and how much sensitivity you can
spare, and it writes the search's jobs, with a chart of what they sacrifice. It doesn't run the search.

Gas between the stars delays a pulsar's low radio frequencies, which smears its pulses. The amount of
gas is the pulsar's **dispersion measure (DM)**, in pc/cm³. A search can undo the delay by shifting
each frequency channel in time, but it doesn't know a new pulsar's DM, so it has to try many.

A **trial** is one DM that the search tries. It answers for the pulsars whose DMs are near its own,
which are its **part** of the range. The further a pulsar is from its trial, the more it's blurred, so
trialgrid spaces the trials as widely as your **allowance** for that blur permits. Where pulses are
already wide, it also coarsens the sampling, or **downsamples**, which saves work and loses little.

A **batch** is a group of neighboring trials that's run as one job. Its trials have the same
downsampling, and it fits in the memory that you state. Its part is its trials' parts together.

## Planning a search
Run `stet build` in this folder, which writes the program to tmp/main. Then give it a settings file.
This one has two frequency bands, and each is planned on its own:

```console
$ tmp/main examples/survey.json --out plan
l-band: 3,313 trials in 13 batches, over 1182 to 1582 MHz
batch     from DM        to DM  trials  widest step  downsample   MiB  worst loss
    1    0.000000    57.972915     254     0.228690           2  4092        4.1%
    2   57.972915   116.060175     254     0.228690           2  4095        4.0%
    3  116.060175   173.918745     253     0.228690           2  4081        3.8%
    4  173.918745   231.777315     253     0.228690           2  4083        3.5%
    5  231.777315   289.635885     253     0.228690           2  4086        3.1%
    6  289.635885   347.494455     253     0.228690           2  4088        2.8%
    7  347.494455   405.647123     253     0.237544           2  4090        2.4%
    8  405.647123   470.466746     253     0.275502           2  4093        2.2%
    9  470.466746   545.644126     253     0.319526           2  4096        2.2%
   10  545.644126   632.463678     252     0.370366           2  4083        2.2%
   11  632.463678   648.601199      43     0.379816           2   719        2.2%
   12  648.601199   872.446853     506     0.510898           4  4093        4.4%
   13  872.446853  1000.000000     233     0.585634           4  1897        3.6%

uhf: 2,983 trials in 8 batches, over 720 to 920 MHz
batch     from DM        to DM  trials  widest step  downsample   MiB  worst loss
    1    0.000000    28.196795     292     0.096730           1  4083        2.0%
    2   28.196795    35.935195      80     0.096730           1  1121        1.8%
    3   35.935195    93.150452     585     0.109032           2  4092        4.5%
    4   93.150452   184.889483     585     0.216412           2  4096        2.8%
    5  184.889483   187.727712      13     0.219734           2    98        2.4%
    6  187.727712   413.572983     674     0.484088           4  2365        4.5%
    7  413.572983   844.297485     609     0.988252           8  1074        4.8%
    8  844.297485  1000.000000     145     1.169916          16   132        4.8%
```

Each row is a batch, with its part of the range, its trials, its downsampling and the memory that it
needs. "Worst loss" is how much signal-to-noise spacing and coarsening together cost its worst-placed
pulsar. If a pulse at `max_dm` takes more than a tenth of the observation to cross a band, a line below
that band's table says what this costs.

Without `--out`, the program only prints this summary. With it, it also writes the files below, which
come to about 21 MB for the example. The folder mustn't exist yet, and appears whole or not at all. To
use a folder that you've set up, name a new one inside it.

| File | What it holds |
|-|-|
| `summary.txt` | This is the summary that was printed. |
| `BAND/batch-001.job.json` | Each batch's job gives its part of the range, its trial DMs, its downsampling and its memory. With `step_unit`, it also gives its `first_dm`, `step` and `count`. |
| `BAND/batch-001.shifts.csv` | Each batch's table has a row for each trial, and a column for each channel. `ch0` is the highest frequency. A shift is how many downsampled samples that channel's center lags behind `ch0`'s. |
| `BAND/steps.csv` | This is only written with `step_unit`. It has a row for each batch, with its first DM, step, count and downsampling. |
| `BAND/sensitivity.svg` | The chart shows the signal that's kept, what the plan sacrifices, and where the blur comes from. The first panel shows the signal that's lost crossing the band, at the DM of each pulsar that's plotted. |

The exit code is 1 if a band can't be planned, 2 for bad settings or options, 3 if the folder can't
be written, 101 if the summary can't be printed, and 102 if memory runs out. If any band is refused,
nothing is written. Only the first such band is reported, so a later one may need still more memory,
or a smaller `step_unit`. [NOTES.md](NOTES.md) lists the reasons for a refusal.

### The planner's own memory and disk
Planning takes about 25 bytes of memory for each trial, or twice that with `step_unit`, and stops at
`max_trials`. The summary takes about 500 bytes for each batch. The tables take about 5 bytes of disk
for each trial and channel, so if you raise `max_trials`, try it without `--out` first.

## Settings
Start from [examples/survey.json](examples/survey.json). DMs, frequencies and times may have six
decimal places, and percentages two.

| Setting | Meaning |
|-|-|
| `range.min_dm`, `max_dm` | The search runs between these DMs, in pc/cm³. |
| `goal.pulse_width_us` | This is the narrowest pulse that you want to find. |
| `goal.spacing_blur_us` | This is the allowance: how much a pulsar may be smeared across the band by lying between trials. |
| `goal.spacing_blur_percent` (optional) | The allowance rises to this share of a channel's smearing, where that's larger, so that trials spread out at high DMs. |
| `goal.sampling_loss_percent` | Coarser sampling may cost this much signal-to-noise. With 0, it's never coarsened. |
| `goal.max_downsample` (optional) | This is the largest factor to coarsen by. Factors are powers of two. |
| `goal.max_trials` (optional) | A band that needs more trials is refused, and never thinned. It's from 1 to 1,000,000,000, and 1,000,000 if it's left out. |
| `goal.step_unit` (optional) | This makes each batch's steps even, and a whole number of this unit. It's a DM from 0.000001 to 1,000. With it, `max_dm` may be 999,000 at most. |
| `goal.balance_batches` (optional) | If this is `true`, neighboring batches share their trials equally where memory allows, so that jobs finish together. It may only be `true` or `false`, and is `false` if it's left out. |
| `constants.dispersion` | This is K, in s·MHz²·cm³/pc, such as 4148.808. |
| `constants.scattering` (optional) | Scattering is only charted. Its time is log τ = `a` + `b` log DM + `c` (log DM)² − `frequency_index` log f, in ms and GHz. |
| `memory.batch_mib` | One batch may use this much memory. |
| `memory.bytes_per_sample` (optional) | This is the size of a sample of the input, and is 4 if it's left out. |
| `memory.series_bytes_per_sample` (optional) | This is the size of a sample of the summed time series, from 1 to 16. Most searches sum into floats, so if it's left out, it's the larger of 4 and `bytes_per_sample`. |
| `bands` | Each has a `name`, its outer edges `low_mhz` and `high_mhz`, its number of `channels`, its `sample_us` and its `observation_s`. A sample may be no longer than the observation. |

## Even steps
Common dedispersion tools take a first DM, a step and a count. To plan for one, add `step_unit` to the
goal, and don't regrid by hand. Then give the tool each row of `BAND/steps.csv`.
[examples/even.json](examples/even.json) is the example's first band, with `"step_unit": 0.01` and
enough memory for each step to be one batch:

```console
$ tmp/main examples/even.json --out even-plan
l-band: 3,721 trials in 4 batches, over 1182 to 1582 MHz
batch     from DM        to DM  trials    first DM      step  downsample    MiB  worst loss
    1    0.000000   563.090000    2560    0.000000  0.220000           2  41242        4.0%
    2  563.090000   648.505000     259  563.200000  0.330000           2   4197        2.2%
    3  648.505000   972.620000     853  648.670000  0.380000           4   6890        4.4%
    4  972.620000  1000.000000      49  972.810000  0.570000           4    415        3.3%
Without step_unit, this band would have 3,313 trials.
$ cat even-plan/l-band/steps.csv
batch,first_dm,step,count,downsample
1,0.000000,0.220000,2560,2
2,563.200000,0.330000,259,2
3,648.670000,0.380000,853,4
4,972.810000,0.570000,49,4
```

The summary now shows each batch's first DM and step, and its last line shows what evenness costs.
A step starts as wide as the allowance permits, and is then kept for a while, since each change starts
a new batch. [NOTES.md](NOTES.md) has the exact rules. Trials are counted from `min_dm`, so choose a
round one, and the last may lie above `max_dm`.

If not even one unit fits at `min_dm`, the band is refused, and the message names the largest unit
that would do.

## Balanced batches
Each batch takes as many trials as fit in memory, so the last of a run may have very few. A **run** is
all the neighboring batches of a band that have the same downsampling and, with `step_unit`, the same
step. In the first example, `uhf` has a run of 585, 585 and 13 trials.

If you run jobs side by side, add `"balance_batches": true` to the goal. Each run then shares its
trials equally between as many batches as it had, and the earliest take one more each if some are left
over. [examples/balanced.json](examples/balanced.json) does that for `uhf`:

```console
$ tmp/main examples/balanced.json
uhf: 2,983 trials in 8 batches, over 720 to 920 MHz
batch     from DM        to DM  trials  widest step  downsample   MiB  worst loss
    1    0.000000    17.943415     186     0.096730           1  2601        2.0%
    2   17.943415    35.935195     186     0.096730           1  2602        1.9%
    3   35.935195    74.143545     395     0.096730           2  2764        4.5%
    4   74.143545   118.306242     394     0.138476           2  2758        3.1%
    5  118.306242   187.727712     394     0.219734           2  2761        2.6%
    6  187.727712   413.572983     674     0.484088           4  2365        4.5%
    7  413.572983   844.297485     609     0.988252           8  1074        4.8%
    8  844.297485  1000.000000     145     1.169916          16   132        4.8%
```

Memory comes first. Higher DMs need a longer window on the input, so a run's later batches may have no
room for an equal share. That run then stays as it is, and the others are still shared. This is common
at low frequencies, and the summary says so below the band's table:

    Batches 1 to 70 aren't balanced, since equal shares wouldn't fit in memory.

## Formulas
    sweep          = K · (1/low² − 1/high²)
    spacing blur   = sweep · |pulsar's DM − trial's DM|
    channel smear  = sweep · DM / channels
    width²         = pulse² + 2 · sample² + channel smear² + spacing blur²
    crossing       = sweep · DM / observation_s
    signal / noise ∝ √(1 − crossing) / √width
    batch memory   = trials · (samples · series_bytes_per_sample + channels · 8)
                     + channels · (largest shift + 1) · bytes_per_sample

A sample counts twice, for its own width and for rounding the shifts. The time that a pulse takes to
cross the band can't be searched. No choice of trials avoids that loss, so it decides nothing, and
isn't part of "worst loss". Memory holds each trial's time series and shifts, and one window on the
input.

A band is wide if `high_mhz` is more than twice `low_mhz`. Most of its channels smear far less than
the average one, so coarsening is judged by the smear at the middle frequency instead:

    middle         = (low + high) / 2
    channel smear  = 2 · K · DM · (high − low) / (channels · middle³)

That smear decides the downsampling, and gives coarsening's cost in "worst loss" and the chart. All
else keeps the average smear: the spacing allowance, the telescope's own loss, the chart's third panel,
and what spacing and scattering further cost the coarsened pulse. The shares that are kept multiply.

It's an estimate. The true loss depends on the pulsar's spectrum, and a real pulse may lose more. Over
704 to 4032 MHz, with 3% allowed, a simulated flat-spectrum pulse loses 3.7% to coarsening.

## What's proved, and what's only tested
What's proved holds for all settings, and what's tested has only been tried on many. The proofs are
about your settings and the formulas above, in exact fractions, with DMs counted in millionths.

These rules matter most, and are proved of each band's plan:
- The batches run from `min_dm` to `max_dm`, and each begins exactly where the one before it ends.
- Each trial is in exactly one batch, and no two trials have the same DM.
- For every DM in a batch's part, one of that batch's trials keeps the spacing blur within the
  allowance. The allowance doesn't cover the blur from channels or sampling.
- Shifts are whole samples, and never decrease toward lower frequencies.
- A batch's memory is what the formula above gives, and is no more than `batch_mib`.
- Coarsening alone costs no pulsar in a batch's part more than `sampling_loss_percent`, by the
  average smear, and in a wide band by the middle frequency's too. Spacing adds to that, so "worst
  loss" may be higher.

Reading the settings is only tested. So are the summary, the files and the chart that are made from
the plan, and the rule that the folder is whole or absent.

### The other proofs
Most of the claims are on `plan_band` in src/planning.stet, grouped by rule. Those that compare two
plans are in src/theorems.stet, and those on shifts are in src/shifts.stet.

These are also proved of each band's plan:
- The first trial is at `min_dm`, since searchers look at DM 0 for interference.
- How much memory you state never changes which DMs are tried.
- There are no more than `max_trials` trials, and that limit never thins or shortens a plan.
- A trial's downsampling is doubled until one more doubling would cost the lowest DM in its part too
  much, by the smear that applies to the band, or would pass `max_downsample`, or make a sample longer
  than the observation.
- No batch's sample, coarsened or not, is longer than the observation.
- Without `balance_batches`, a batch only ends where memory is full, the downsampling or the even step
  changes, or the trials run out.
- Each shift is the nearest to K · DM · (1/f² − 1/f₀²), at the exact centers of its channel and of
  `ch0`. A delay of exactly half a sample rounds up, and so may one that's short of that by up to a
  femtosecond for each unit of DM.

These are proved without `step_unit`:
- No trial is above `max_dm`.
- After the first, each trial and the top of its part are as high as the allowance and `max_dm` permit,
  in whole millionths. That rounding matters where a step is only a few millionths: over 10 to 90 MHz,
  an allowance of 150 µs gives steps of 0.000006 where 0.000007 would do, and 22% more trials.
- A band is only refused for too many trials if `max_trials` of them couldn't keep the allowance,
  however they were placed from `min_dm` up, with trials and parts on whole millionths.

These are proved with `step_unit`:
- A batch's first DM, step and count give exactly its trials, and each trial is a whole number of
  units above `min_dm`.
- The trials, their steps and their parts of the range are the ones that NOTES.md's rules give. A band
  is only refused for too many trials if those rules give more than `max_trials`.
- The unit that a refusal names is the largest that fits at `min_dm`, or 0 if none does.
- The count of trials that the band would have without the unit is right, leaving memory aside.

These are proved with `balance_batches`, against the plan that the same settings give without it:
- A band that's planned without it isn't refused with it, and has the same number of batches.
- The trials are the same, and each keeps its downsampling and its step.
- Each run keeps its trials, in order, and its number of batches.
- If a run's equal shares all fit in memory, its batches differ by one trial at most, and the larger
  ones come first.
- Any other run stays as it is.
- The runs that are listed as unbalanced are exactly those that aren't shared equally, each once and
  in order, and each has a share that wouldn't fit in memory. Without `balance_batches`, none is listed.

These are proved of the planner itself:
- A band is refused exactly when one of the five reasons in NOTES.md holds, and for the first that
  does. The memory that a refusal names is the least that would do for that band.
- Whether crossing the band takes more than a tenth of the observation is decided exactly.
- Planning ends, and its own arithmetic never overflows. Its time and memory aren't proved. That a
  refusal for too many trials is quick is only tested.
- Files are only written through the library's call that saves a whole folder, never with an option
  to replace one, and never after a band has been refused.

### Where the proofs stop
- The proofs end at the plan, and at working out a row of shifts for a given DM and downsampling. That
  the summary, the messages and the files, including the shift tables, `steps.csv` and the lines on
  unbalanced runs, match the plan is only tested. So is reading the settings.
- "Worst loss", the figures for crossing the band and the chart are worked out in floats, and are only
  tested. So is the rule that the chart never counts the crossing time as kept. They decide nothing.
- That the folder is whole or absent, and leaves your files alone, is tested with Ctrl-C, simulated
  kills, power cuts and two runs at once.
- Whether the formulas describe your telescope and your search program isn't checked at all.
- src/dispersion.stet checks at run time that it never divides by zero and that each channel's lag is
  in range. That those checks, and the big-integer library, never stop the program is only tested.

### The tests
`stet prove --thorough` checks the proofs, and `stet test --thorough --scripts` runs all the tests.

Each module's tests are beside it in src, and those of the whole command are in src/command. The
scripts in test run the built program:
- audit.py runs it on the example and 640 generated surveys. Some have a unit, 120 are balanced, and
  some lie on either side of each refusal. It compares the refusals, jobs, steps, shifts, summary and
  every point of the charts with model.py, which shares no code with the program.
- wide.py does the same for 60 surveys of an octave or more.
- titles.py checks that titles fit and cover nothing, by DejaVu Sans's measures, for names of up to 255
  characters.
- large.sh plans half a million trials and more, interrupt.py presses Ctrl-C, and run.sh checks the
  exit codes on a real disk.
- readme.py runs the examples on this page, and checks that they print what's shown.

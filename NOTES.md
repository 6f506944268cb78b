# Notes

## Rules that always hold
1. The batches cover the range that I asked for, with no gap and no overlap, and each trial is in
   exactly one of them.
2. Wherever a pulsar lies in the range, the spacing blurs it by no more than my allowance. Without
   `step_unit`, no trial but the first could be moved further out without breaking that, apart from
   the rounding of DMs to millionths.
3. Channel shifts are whole samples, and never decrease toward lower frequencies.
4. Every batch fits in the memory that I stated, with the input and the series each at its own size.
5. Coarser sampling never costs more sensitivity than I agreed to lose, by the smear that applies to
   that band: the middle frequency's if the band is more than an octave, and otherwise the average.
6. No band is planned with a sample that's longer than its observation, coarsened or not.
7. No band's plan has more than `max_trials` trials, and the limit never thins or shortens a plan, or
   refuses one that's within it.
8. With `step_unit`, a batch's first DM, step and count give exactly its trials, each a whole number
   of units above `min_dm`.
9. Neither the memory that I state nor balancing changes which DMs are tried. Balancing also keeps
   each trial's downsampling and step, and the number of batches, and never gets a band refused.
10. With `balance_batches`, each run is either shared equally or named in the summary, and never both.
11. The chart never counts the crossing time as signal kept.
12. A plan's folder is whole or absent, and never replaces or mixes with files or folders that I
    already have.

## Other rules

### Settings
- An unknown setting, or a number with too many decimal places, is refused and never ignored or
  rounded. src/survey.stet has each number's range.
- `step_unit`, `series_bytes_per_sample` or `scattering` may be `null`, which is the same as leaving
  it out.
- Band names are letters, digits, `-` and `_`, and must differ by more than case.
- Every bad setting, such as too long a sample, is reported before any band's refusal. The message
  shows the band by its place in the list, from `bands[0]`.

### Refusals
- A band is refused for the first of these five reasons that applies:
  1. A pulse at `max_dm` takes longer than the observation to cross it.
  2. The range goes above `min_dm`, and an error of 0.000001 there would exceed the allowance.
  3. The range goes above `min_dm`, and not even one `step_unit` fits there.
  4. It needs more than `max_trials` trials (even ones, with a unit).
  5. One trial doesn't fit in memory.
- Where no unit would do, though the allowance isn't too fine, the band is refused for `step_unit`
  with 0.000000, and the message adds that `spacing_blur_us` has to rise.
- Refusing a band for its trials takes at most about the time and memory of planning `max_trials` of
  them, however many it would need.

### Steps
- Without `step_unit`, steps within a batch are uneven once `spacing_blur_percent` applies.
- With it, the widest step at a DM is the largest multiple of the unit that exceeds neither 1,000 nor
  twice the largest error, in whole millionths, that the allowance permits a pulsar there.
- The first even trial takes the widest step. Each later one lies a step above the one before, and
  keeps that step, unless its downsampling differs or the widest step at its own DM is at least 1.5
  times as long. Then it takes that widest step.
- Even trials' parts of the range meet halfway between them, rounded down to a millionth.
- The last even trial is the first whose DM plus half its step, rounded down, reaches `max_dm`, where
  its part ends. A range of one DM has one trial, with a step of one unit.

### The summary and the chart
- "Worst loss" and the chart look at every DM in a trial's part. In a wide band, the worst may lie
  partway above the trial, and is found to within a hundred-millionth of the signal.
- Below a band's table come the lines on unbalanced runs, in order, then the one on crossing the band,
  and then the number of trials without `step_unit`.
- In the line on crossing the band, an exact half rounds up.
- The signal that's lost crossing the band is only in the chart's first panel, and has no part in
  choosing which pulsar is plotted near each DM. It's charted at that pulsar's DM, so the right edge
  is usually a little below `max_dm`.
- A chart's title wraps if it would come near the right edge in DejaVu Sans, and the chart grows to
  hold it. It breaks between words, or inside a name that's longer than a line.
- Below the DM where the scattering formula is least, the chart holds it at that least value. DM 0
  itself has no scattering.

### Saving
- The folder that's to hold `--out` must exist. `--out` itself is refused even if it's empty, since
  the plan could only appear there whole by replacing it.
- Ctrl-C, SIGTERM or a closed terminal removes an unfinished plan. A kill, a power cut or running out
  of memory while writing may leave it beside `--out`, in the hidden folder `.partial-tree-of-NAME`,
  until the next run to the same place.

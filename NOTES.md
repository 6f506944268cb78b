# Notes

## Open questions
None.

## Rules that always hold
1. The batches cover the range that I asked for, with no gap and no overlap.
2. Each trial is in exactly one batch.
3. Wherever a pulsar lies in the range, the spacing blurs it by no more than my allowance. Without
   `step_unit`, no trial but the first could be moved further out without breaking that, apart from
   the rounding of DMs to millionths.
4. Channel shifts are whole samples, and never decrease toward lower frequencies.
5. Every batch fits in the memory that I stated, with the input and the series each at its own size.
6. Coarser sampling never costs more sensitivity than I agreed to lose, by the smear that applies to
   that band: the middle frequency's if the band is more than an octave, and otherwise the average.
7. A plan's folder is whole or absent, and never replaces or mixes with files or folders that I
   already have.
8. No band's plan has more than `max_trials` trials, and the limit never thins or shortens a plan, or
   refuses one that's within it.
9. The chart never counts the crossing time as signal kept.
10. With `step_unit`, a batch's first DM, step and count give exactly its trials, each a whole number
    of units above `min_dm`.
11. How much memory I state never changes which DMs are tried.
12. Balancing never changes which DMs are tried, or any trial's downsampling or step.
13. A band that's planned without balancing is also planned with it, in the same number of batches.
14. No band is planned with a sample that's longer than its observation, coarsened or not.
15. With `balance_batches`, each run is either shared equally or named in the summary, and never both.

## Other rules
- The first trial is at `min_dm` itself, since searchers look at DM 0 for interference. Without
  `step_unit`, no trial is above `max_dm`.
- Each trial's reach is rounded down to a millionth of a DM, which only tells at the lowest
  frequencies. Over 10 to 90 MHz, 150 µs gives steps of 0.000006 where 0.000007 would do.
- Without `step_unit`, steps within a batch are uneven once `spacing_blur_percent` applies. A job
  lists every DM either way.
- `step_unit` is from 0.000001 to 1,000, and with it `max_dm` is 999,000 at most. Then:
  - The widest step at a DM is the largest multiple of the unit that exceeds neither 1,000 nor twice
    the largest error, in whole millionths, that the allowance permits a pulsar there.
  - The first trial takes the widest step. Each later one lies a step above the one before, and keeps
    that step, unless its downsampling differs or the widest step at its own DM is at least 1.5 times
    as long. Then it takes that widest step.
  - Neighbors' parts of the range meet halfway, rounded down to a millionth.
  - The last trial is the first whose DM plus half its step, rounded down, reaches `max_dm`. Its part
    ends there, though the trial may lie above. A range of one DM has one trial, with a step of one unit.
  - Jobs also have `first_dm`, `step` and `count`, and each band has `steps.csv`. The summary has
    "first DM" and "step" in place of "widest step", and ends each band with the number of trials that
    it would have without the unit. That number takes no account of memory.
- A batch has one downsampling factor, and with `step_unit`, one step.
- Each batch takes as many trials as fit in memory. Then, with `balance_batches`:
  - A run is all the neighboring batches of a band that have the same downsampling and step. It keeps
    its trials, in order, and its number of batches.
  - Its trials are shared equally, and the earliest batches take one more each if some are left over.
  - If any of those shares wouldn't fit in memory, the whole run stays as it was. The summary has a line
    for each such run, in order, directly below its band's table and before the other lines there.
- A delay of exactly half a sample rounds up. So may one that's short of that by up to a femtosecond
  for each unit of DM.
- A band is refused if a pulse at `max_dm` takes longer than the observation to cross it, if the
  range goes above `min_dm` and an error of 0.000001 there would exceed the allowance, if the range
  goes above `min_dm` and not even one `step_unit` fits there, if it needs more than `max_trials`
  trials (even ones, with a unit), or if one trial doesn't fit in memory. The first of those that
  applies is reported, and nothing is written for any band.
- Where no unit would do, though the allowance isn't too fine, the band is refused for `step_unit`
  with 0.000000, and the message adds that `spacing_blur_us` has to rise.
- Refusing a band for its trials takes at most about the time and memory of planning `max_trials` of
  them, however many it would need.
- The signal that's lost crossing the band is only in the chart's first panel, and has no part in
  choosing which pulsar is plotted near each DM. It's charted at that pulsar's DM, so the right edge
  is usually a little below `max_dm`.
- "Worst loss" and the chart look at every DM that a trial answers for. In a wide band, the worst may
  lie partway above the trial, and is found to within a hundred-millionth of the signal.
- The summary's line on crossing the band is left out at exactly a tenth. In its figures, an exact
  half rounds up.
- An unknown setting, or a number with too many decimal places, is refused and never ignored or
  rounded. src/survey.stet has each number's range.
- Every bad setting, such as too long a sample, is reported before any band's refusal. The message
  shows the band by its place in the list, from `bands[0]`.
- `step_unit`, `series_bytes_per_sample` or `scattering` may be `null`, which is the same as leaving
  it out. `balance_batches` may only be `true` or `false`.
- Band names are letters, digits, `-` and `_`, and must differ by more than case.
- The folder that's to hold `--out` must exist. `--out` itself is refused if it does, even if it's
  empty, since the plan could only appear there whole by replacing it.
- Ctrl-C, SIGTERM or a closed terminal removes an unfinished plan. A kill, a power cut or running out
  of memory while writing may leave it beside `--out`, in the hidden folder `.partial-tree-of-NAME`,
  until the next run to the same place.
- A chart's title wraps if it would come near the right edge in DejaVu Sans, and the chart grows to
  hold it. It breaks between words, or inside a name that's longer than a line.
- Below the DM where the scattering formula is least, the chart holds it at that least value. DM 0
  itself has no scattering.

# Notes

## Open questions
- **Should the chart's right edge be `max_dm` itself?** Each of its 320 points is the pulsar that the
  plan serves worst in one slice of the range, and crossing is charted at that pulsar's DM, as the
  ticket says. The last is usually a little below `max_dm`. So where crossing at `max_dm` is exactly
  1, the edge can still show about 1% kept while the summary says that all is lost. The alternative
  is to chart each slice's crossing at its top.

## Rules that always hold
1. The batches cover the range that I asked for, with no gap and no overlap.
2. Each trial is in exactly one batch.
3. Wherever a pulsar lies in the range, the spacing blurs it by no more than my allowance, and no
   trial but the first could be moved further out without breaking that, apart from the rounding of
   DMs to millionths.
4. Channel shifts are whole samples, and never decrease toward lower frequencies.
5. Every batch fits in the memory that I stated, with the input and the series each at its own size.
6. Coarser sampling never costs more sensitivity than I agreed to lose.
7. A plan's folder is whole or absent, and never replaces or mixes with files or folders that I
   already have.
8. No band's plan has more than `max_trials` trials, and the limit never thins or shortens a plan, or
   refuses one that's within it.
9. The chart never counts the crossing time as signal kept.

## Other rules
- The first trial is at `min_dm` itself, since searchers look at DM 0 for interference. No trial is
  above `max_dm`.
- Each trial's reach is rounded down to a millionth of a DM, which only tells at the lowest
  frequencies. Over 10 to 90 MHz, 150 µs gives steps of 0.000006 where 0.000007 would do.
- Steps within a batch are uneven once `spacing_blur_percent` applies, so a job lists every DM.
- A batch has one downsampling factor. A coarsened sample is never longer than the observation.
- A delay of exactly half a sample rounds up. So may one that's short of that by up to a femtosecond
  for each unit of DM.
- A band is refused if a pulse at `max_dm` takes longer than the observation to cross it, if the
  range goes above `min_dm` and an error of 0.000001 there would exceed the allowance, if it needs
  more than `max_trials` trials, or if one trial doesn't fit in memory. The first of those that
  applies is reported, and nothing is written for any band.
- Refusing a band for its trials takes at most about the time and memory of planning `max_trials` of
  them, however many it would need.
- The signal that's lost crossing the band is only in the chart's first panel, and has no part in
  choosing which pulsar is plotted near each DM.
- The summary's line on crossing the band is left out at exactly a tenth. In its figures, an exact
  half rounds up.
- An unknown setting, or a number with too many decimal places, is refused and never ignored or
  rounded. src/survey.stet has each number's range.
- `series_bytes_per_sample` or `scattering` may be `null`, which is the same as leaving it out.
- Band names are letters, digits, `-` and `_`, and must differ by more than case.
- The folder that's to hold `--out` must exist. `--out` itself is refused if it does, even if it's
  empty, since the plan could only appear there whole by replacing it.
- Ctrl-C, SIGTERM or a closed terminal removes an unfinished plan. A kill or a power cut leaves it
  beside `--out`, in the hidden folder `.partial-tree-of-NAME`, until the next run to the same place.
- Below the DM where the scattering formula is least, the chart holds it at that least value. DM 0
  itself has no scattering.

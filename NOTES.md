# Notes

## Open questions
SPEC.md is a brief, so these were decided without the owner.

- **Is the allowance one fixed time?** By default it is. A goal may also state a share of the
  smearing inside a channel, and then the larger of the two is the allowance.
- **Should scattering loosen the plan?** It doesn't. Real pulsars stray tenfold from the formula, so
  a plan that counted on it would miss the sharpest ones. It's only charted.
- **Are the bands searched together?** They aren't. Each is its own observation, with its own trials
  and batches, over the same range.
- **Which search program reads the jobs?** None is named, so jobs are JSON and tables are CSV, and
  the memory that a batch needs is that of a plain shift-and-add search.
- **Should the input and the time series have their own sample sizes?** `bytes_per_sample` sizes
  both. Someone who gives 1 for 8-bit data, and whose search sums into floats, gets batches that need
  four times the stated memory. The alternative is two settings.
- **Should the chart count the time that a pulse takes to cross the band?** It doesn't. If that's
  1.31 s of a 1.32 s observation, almost nothing is left to search, but the band is planned, and its
  worst loss is 4.4%. The alternative is to chart that loss, or to refuse such a band sooner.
- **Are millionths of a DM fine enough?** Each trial's reach is rounded down to one, so a step may be
  a millionth narrower than the allowance permits. That only tells at the lowest frequencies. Over 10
  to 90 MHz, 150 µs gives steps of 0.000006 where 0.000007 would do, which is 17% more trials, and
  less than 41 µs is refused. The alternative is more decimal places in the jobs.
- **Should the number of trials have a limit?** It has none. The example's first band with a fixed
  allowance of 0.004 µs takes 27 s and 4 GB to plan, and its tables would take some 700 GB. The
  alternative is a limit that the user can raise.

## Rules that always hold
1. The batches cover the range that I asked for, with no gap and no overlap.
2. Each trial is in exactly one batch.
3. Wherever a pulsar lies in the range, the spacing blurs it by no more than my allowance, and no
   trial but the first could be moved further out without breaking that, apart from the rounding of
   DMs to millionths.
4. Channel shifts are whole samples, and never decrease toward lower frequencies.
5. Every batch fits in the memory that I stated.
6. Coarser sampling never costs more sensitivity than I agreed to lose.
7. A plan's folder is whole or absent, and never replaces or mixes with files or folders that I
   already have.

## Other rules
- The first trial is at `min_dm` itself, since searchers look at DM 0 for interference. No trial is
  above `max_dm`.
- Steps within a batch are uneven once `spacing_blur_percent` applies, so a job lists every DM.
- A batch has one downsampling factor. A coarsened sample is never longer than the observation.
- A delay of exactly half a sample rounds up. So may one that's short of that by up to a femtosecond
  for each unit of DM.
- A band is refused if a pulse at `max_dm` takes longer than the observation to cross it, if the
  range goes above `min_dm` and an error of 0.000001 there would exceed the allowance, or if one
  trial doesn't fit in memory. The first of those that applies is reported, and nothing is written
  for any band.
- An unknown setting, or a number with too many decimal places, is refused and never ignored or
  rounded. src/survey.stet has each number's range.
- Band names are letters, digits, `-` and `_`, and must differ by more than case.
- The folder that's to hold `--out` must exist. `--out` itself is refused if it does, even if it's
  empty, since the plan could only appear there whole by replacing it.
- Ctrl-C, SIGTERM or a closed terminal removes an unfinished plan. A kill or a power cut leaves it
  beside `--out`, in the hidden folder `.partial-tree-of-NAME`, until the next run to the same place.
- Below the DM where the scattering formula is least, the chart holds it at that least value. DM 0
  itself has no scattering.

# Notes

## Open questions
SPEC.md is a brief, so these were decided without the owner.

- **Is the allowance one fixed time?** By default it is. A goal may also state a share of the
  smearing inside a channel, and then the larger of the two is the allowance.
- **Should scattering loosen the plan?** It doesn't. Real pulsars stray tenfold from the formula, so
  a plan that counted on it would miss the sharpest ones. It's only charted.
- **Are the bands searched together?** They aren't. Each is its own observation, with its own trials
  and batches, over the same range.
- **Which search program reads the jobs?** None is named, so jobs are JSON and tables are CSV, and
  the memory that a batch needs is that of a plain shift-and-add search.

## Rules that always hold
1. The batches cover the range that I asked for, with no gap and no overlap.
2. Each trial is in exactly one batch.
3. Wherever a pulsar lies in the range, the spacing blurs it by no more than my allowance, and no
   trial could be moved further out without breaking that.
4. Channel shifts are whole samples, and never decrease toward lower frequencies.
5. Every batch fits in the memory that I stated.
6. Coarser sampling never costs more sensitivity than I agreed to lose.
7. A plan's folder is whole or absent, and never replaces or mixes with files that I already have.

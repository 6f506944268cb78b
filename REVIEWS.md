# Reviews

## 2027-01-09, at 70dc485
No bug was found.

### Tried
- About 15,800 random surveys, half of them with values out to the settings' limits, and half with a
  `step_unit`. The 11,000 that could be planned were run with and without balancing, and their files
  were checked in exact fractions by a new script: coverage, blur, coarsening, shifts, memory, the
  summary's rows, and that balancing keeps every trial. The rest were refused with nothing written.
  Each chart was well-formed, with no NaN. None was looked at as a picture.
- About 30 odd settings files: exponents, extra decimals, repeated and unknown names, a byte-order
  mark, clashing band names, and a file that's cut short, piped in or reached through a link.
- `--out` through links, with odd and long names, in a group's folder, and made by someone else during
  the run. Two runs at once, SIGTERM, a hangup under `nohup`, a kill and a rerun, a limit on file size,
  and a full standard output. Nothing of the user's was touched, and each plan was whole or absent.
- Size: 100 million trials take 16 s and 2.3 GB, a million batches 2 s, and 10,000 bands 8 s. Writing
  80,000 batches takes 5 s, and 4 million channels 1 s. Running out of memory (exit 102) wasn't tried.

### For the owner to decide
1. **At low frequencies, `balance_batches` often leaves the longest run unbalanced, and says nothing.**
   This is NOTES.md's open question, and it's no rare case. Take the example with `max_dm` 500,
   `spacing_blur_us` 500, `batch_mib` 3000, `balance_batches` true and this band:

       { "name": "hba", "low_mhz": 119, "high_mhz": 151, "channels": 2592,
         "sample_us": 491.52, "observation_s": 3600 }

   Its first run has 69 batches that fall from 107 trials to 101, and then one of 6: the idle node
   that the ticket is about. Of 148 sizes of memory from 256 to 16,384 MiB, 106 left a run unbalanced.
   With the example's own bands it was none of 149, or one with a `step_unit` of 0.01 (1,050 MiB).
   Should such a run be as nearly equal as memory allows, or should the summary at least say so?
2. **Rounding to millionths costs trials at the lowest frequencies,** as NOTES.md says. Over 10 to
   90 MHz, 150 µs and DMs 0 to 1 take 166,668 trials, where about 136,600 would keep the allowance.
   That's 22% more work, though no signal is lost. Is that band one that you'd search?
3. **A sample that's longer than the observation isn't refused.** With `sample_us` mistyped as 64000000
   and `observation_s` 5, the example's first band is planned with a worst loss of 0.0%, though each
   series is one sample long. No rule forbids it. Should it be a bad setting?

## 2027-01-09, at c9f92e9
A second review, of what the first left out. No bug was found.

### Tried
- Dispersed pulses, summed with the written shift tables, in two ways that don't use README.md's
  formula for width. On the example's bands, the loss was at most half a point above "worst loss", and
  coarsening alone cost up to 3.5% where 3% was allowed. Wide bands did worse, as below.
- Eight charts as pictures, drawn by a rough renderer of my own and not a browser. In 1,757 random
  plans, the DM axis and the lower panels' scales were right, and the second panel peaked at the
  summary's worst loss.
- About 1,750 runs with a failure or a signal injected at one of the save's system calls, a full disk,
  a quota, and a disk that can't lock or can't rename without replacing. Ctrl-C at 18 moments of three
  large plans. Each plan was whole or absent, and exit 0 always meant whole.
- Running out of memory while planning and while writing. It exits with 102 and no plan. While writing,
  it leaves `.partial-tree-of-NAME`, as a kill does.
- A folder or link of the user's with that hidden name, one plan inside another, a job given as the
  settings, and 17 odd or mistyped settings. Nothing of the user's was touched.

### For the owner to decide
1. **On a very wide band, coarsening can cost several times `sampling_loss_percent`, and nothing says
   so.** Take the example with `max_dm` 2000, `batch_mib` 65536 and this band:

       { "name": "wide", "low_mhz": 704, "high_mhz": 4032, "channels": 3328,
         "sample_us": 64, "observation_s": 600 }

   I put a square 500 µs pulse exactly on each batch's first trial, smeared it in each channel, summed
   it with that trial's shifts, and took the best boxcar. Against no coarsening, where 3% was allowed:

   | Batch | DM | Downsample | "Worst loss" | Lost, flat spectrum | Lost, spectrum ∝ f^−1.6 |
   |-|-|-|-|-|-|
   | 4 | 340.7 | 4 | 4.4% | 7.7% | 3.8% |
   | 5 | 791.6 | 8 | 4.7% | 14.3% | 5.7% |
   | 6 | 1633.5 | 16 | 4.8% | 20.5% | 7.6% |

   The program follows README.md's formula, and README.md says that the formulas aren't checked, so I
   don't count it as a bug. But it's the harm that NOTES.md's rule 6 is about. The formula gives every
   channel the average smear, 3,984 µs at DM 1633.5, while half of these channels have 1,021 µs or less.
   Over 400 to 800 MHz, the same test lost at most 3.8%, and 5.7% with Gaussian pulses.
   Would you search a band that's wider than an octave in one piece? If so, should the formula change,
   or should the summary warn?
2. **A long title runs off the chart.** Name a band `effelsberg-galactic-centre-x-band-2027`, over
   8100.195312 to 8600.195312 MHz, and in DejaVu Sans the upper frequency is cut off. It's only looks.

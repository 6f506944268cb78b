#!/bin/sh
# Plans a search with half a million trials, and writes every file for it. Then refuses a far
# larger one. It does both with even steps too, balances the first, and plans it over a wide band.
set -eu

# Counts the trials in a band's tables of shifts.
rows_in() {
  cat "$1"/*.shifts.csv | grep -vc '^dm'
}

# The survey has to be refused for its trials within seconds, with nothing written.
expect_quick_refusal() {
  code=0
  timeout 10 "$PROGRAM" "$1" --out refused 2> complaint || code=$?
  [ "$code" = 1 ]
  grep -q 'band octave: max_trials is 1000000,' complaint
  [ ! -e refused ]
}

cat > large.json <<'END'
{
  "range": { "min_dm": 0, "max_dm": 10000 },
  "goal": { "pulse_width_us": 100, "spacing_blur_us": 30, "sampling_loss_percent": 1 },
  "constants": { "dispersion": 4000 },
  "memory": { "batch_mib": 1024 },
  "bands": [{ "name": "octave", "low_mhz": 1000, "high_mhz": 2000, "channels": 32,
    "sample_us": 20, "observation_s": 600 }]
}
END

"$PROGRAM" large.json --out plan > summary
cmp summary plan/summary.txt
grep -q '^octave: 500,001 trials' summary
[ "$(rows_in plan/octave)" = 500001 ]

# Balancing keeps the batches and the DMs, and no batch needs more than the 1024 MiB.
sed 's/"goal": {/& "balance_batches": true,/' large.json > balanced.json
"$PROGRAM" balanced.json --out balanced > balanced-summary
[ "$(head -n 1 balanced-summary)" = "$(head -n 1 summary)" ]
[ "$(cksum < balanced-summary)" != "$(cksum < summary)" ]
[ "$(grep -hv '^dm' balanced/octave/*.shifts.csv | cksum)" = "$(grep -hv '^dm' plan/octave/*.shifts.csv | cksum)" ]
awk 'NR > 2 && $7 > 1024 { exit 1 }' balanced-summary

# Over a wide band, the summary and the chart also search each trial's part for its worst pulsar.
sed 's/"high_mhz": 2000/"high_mhz": 6000/; s/"octave"/"wide"/' large.json > wide.json
"$PROGRAM" wide.json --out wide-plan > summary
grep -q '^wide: 648,173 trials' summary
[ "$(rows_in wide-plan/wide)" = 648173 ]

# This would need half a trillion trials, so it only ends if planning stops at the limit.
sed 's/"max_dm": 10000/"max_dm": 1000000/; s/"spacing_blur_us": 30/"spacing_blur_us": 0.003/
  s/"observation_s": 600/"observation_s": 6000/' large.json > endless.json
expect_quick_refusal endless.json

# The widest step is 0.02, so a unit of 0.007 gives steps of 0.014.
sed 's/"goal": {/& "step_unit": 0.007,/' large.json > even.json
"$PROGRAM" even.json --out even > summary
grep -q '^octave: 714,287 trials' summary
grep -q '^Without step_unit, this band would have 500,001 trials.$' summary
[ "$(rows_in even/octave)" = 714287 ]
[ "$(awk -F, 'NR > 1 { trials += $4 } END { print trials }' even/octave/steps.csv)" = 714287 ]

sed 's/"goal": {/& "step_unit": 0.000001,/; s/"max_dm": 1000000/"max_dm": 999000/' endless.json \
  > even-endless.json
expect_quick_refusal even-endless.json

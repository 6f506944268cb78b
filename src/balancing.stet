// Shares trials equally between batches, so that jobs which run side by side finish together.
part of planning

// A run is all the neighboring batches that have the same sampling and step. They're at first..end
// in the plan's list.
pub data Run { first: Size, end: Size }

spec fn is_run(batches: [Batch], first: Int, end: Int) -> Bool {
  0 <= first < end <= batches.size
    and (every at in first..end { have_same_sampling_and_step(batches[first], batches[at]) })
    and (first == 0 or not have_same_sampling_and_step(batches[first - 1], batches[first]))
    and (end == batches.size or not have_same_sampling_and_step(batches[first], batches[end]))
}

spec fn have_same_sampling_and_step(a: Batch, b: Batch) -> Bool {
  a.downsample == b.downsample and a.step == b.step
}

// Where the batch at `index` starts, if these batches share their trials equally. Each batch before
// it has had an equal share, and one of those that are left over for as long as they lasted.
spec fn share_start(batches: [Batch], index: Int) -> Int {
  if batches.size == 0 { return 0 }
  total = batches[batches.size - 1].end - batches[0].start
  batches[0].start + index * (total / batches.size) + min(index, total % batches.size)
}

spec fn share_fits(
  settings: Settings,
  band: Band,
  trials: [Trial],
  batches: [Batch],
  index: Int,
) -> Bool {
  end = share_start(batches, index + 1)
  0 <= index < batches.size
    and 0 < end <= trials.size
    and batch_bytes(
      settings,
      band,
      end - share_start(batches, index),
      trials[end - 1].dm,
      batches[index].downsample,
    ) <= settings.memory.batch_mib * 1024 * 1024
}

// No batch has more trials than an earlier one, or two fewer.
spec fn finish_together(batches: [Batch]) -> Bool {
  every index, batch in batches {
    every earlier in batches[..index] {
      0 <= (earlier.end - earlier.start) - (batch.end - batch.start) <= 1
    }
  }
}

// One run's `full` batches share their trials equally if every share fits in memory. If not, they
// stay as they were.
spec fn is_shared(
  settings: Settings,
  band: Band,
  trials: [Trial],
  full: [Batch],
  shared: [Batch],
) -> Bool {
  shared.size == full.size
    and if (every index in 0..full.size { share_fits(settings, band, trials, full, index) }) {
      finish_together(shared) and every index, batch in shared {
        batch.start == share_start(full, index) and batch.end == share_start(full, index + 1)
      }
    } else {
      shared == full
    }
}

// `balanced` is what comes of sharing out each run of `full`.
spec fn is_balanced(
  settings: Settings,
  band: Band,
  trials: [Trial],
  full: [Batch],
  balanced: [Batch],
) -> Bool {
  balanced.size == full.size
    and (every at in 0..full.size { have_same_sampling_and_step(full[at], balanced[at]) })
    and every first in 0..full.size {
      every end in first..=full.size {
        if is_run(full, first, end) {
          is_shared(settings, band, trials, full[first..end], balanced[first..end])
        }
      }
    }
}

// Each of the batch's trials had the same sampling and step in one of the `before` batches.
spec fn keeps_sampling_and_step(before: [Batch], batch: Batch) -> Bool {
  every at in batch.start..batch.end {
    any holder in before {
      holder.start <= at < holder.end and have_same_sampling_and_step(holder, batch)
    }
  }
}

fn balance(estimator: Estimator, trials: [Trial], full: [Batch]) -> List<Batch> {
  spec settings = estimator.settings
  spec band = estimator.band
  proved require split(full, trials.size)
  proved require every batch in full { fits(estimator.settings, estimator.band, trials, batch) }

  claim split(result, trials.size)
  claim every batch in result { fits(settings, band, trials, batch) }
  claim is_balanced(settings, band, trials, full, result)
  claim every batch in result { keeps_sampling_and_step(full, batch) }
  claim terminates

  var balanced = List<Batch>()
  while balanced.size < full.size {
    // Whole runs are done, and each of them is shared as it should be.
    invariant balanced.size == 0
      or balanced.size == full.size
      or not have_same_sampling_and_step(full[balanced.size - 1], full[balanced.size])
    invariant split(balanced, if balanced.size == 0 { 0 } else { full[balanced.size - 1].end })
    invariant every batch in balanced {
      fits(settings, band, trials, batch) and keeps_sampling_and_step(full, batch)
    }

    invariant every low in 0..balanced.size {
      every high in low..=balanced.size {
        if is_run(full, low, high) {
          is_shared(settings, band, trials, full[low..high], balanced[low..high])
        }
      }
    }

    decreases full.size - balanced.size

    first = balanced.size
    balanced.append(share(estimator, trials, full[first..end_of_run(full, first)]))
  }

  balanced
}

// Where the run that starts at `first` ends.
fn end_of_run(batches: [Batch], first: Size) -> Size {
  require first < batches.size

  claim first < result <= batches.size
  claim every at in first..result { have_same_sampling_and_step(batches[first], batches[at]) }
  claim result == batches.size or not have_same_sampling_and_step(batches[first], batches[result])

  for at in first + 1..batches.size {
    if not are_alike(batches[first], batches[at]) { return at }
  }

  batches.size
}

fn are_alike(a: Batch, b: Batch) -> Bool { a.downsample == b.downsample and a.step == b.step }

// Returns a run's batches with equal shares of its trials, or as they are if a share doesn't fit.
fn share(estimator: Estimator, trials: [Trial], full: [Batch]) -> List<Batch> {
  proved require full.size > 0 and are_neighbors(full)
  proved require every batch in full {
    fits(estimator.settings, estimator.band, trials, batch)
      and have_same_sampling_and_step(full[0], batch)
  }

  claim is_shared(estimator.settings, estimator.band, trials, full, result)
  claim are_neighbors(result)
    and result[0].start == full[0].start
    and result[full.size - 1].end == full[full.size - 1].end
  claim every batch in result {
    fits(estimator.settings, estimator.band, trials, batch)
      and have_same_sampling_and_step(full[0], batch)
  }

  claim every batch in result { keeps_sampling_and_step(full, batch) }

  proof none_is_empty(full)
  prove every at in full[0].start..full[full.size - 1].end {
    any holder in full { holder.start <= at < holder.end }
  }

  total = full[full.size - 1].end - full[0].start
  var shares = List<Batch>(), start = full[0].start
  for index, batch in full {
    invariant start == share_start(full, index) and shares.size == index
    invariant every i, share in shares {
      share.start == share_start(full, i)
        and share.end == share_start(full, i + 1)
        and share_fits(estimator.settings, estimator.band, trials, full, i)
        and fits(estimator.settings, estimator.band, trials, share)
        and have_same_sampling_and_step(full[0], share)
    }

    // The earliest batches take one each of the trials that are left over.
    count = total / full.size + if index < total % full.size { 1 } else { 0 }
    end = start + count
    bytes = estimator.bytes_needed(count, trials[end - 1].dm, batch.downsample)

    // Higher DMs need a longer window on the input, so a late batch may have no room for its share.
    if not estimator.has_room_for(bytes) { return copy full }

    shares.push(Batch { ..batch, start, end, bytes })
    start = end
  }

  shares
}

// The runs that the goal asked to balance, and that memory left as they were.
pub fn Plan.unbalanced_runs(self) -> List<Run> {
  // Each run is either shared equally or listed, and never both.
  claim every run in result {
    is_run(@batches, run.first, run.end) and not finish_together(@batches[run.first..run.end])
  }

  claim if @settings.goal.balance_batches {
    every low in 0..@batches.size {
      every high in low..=@batches.size {
        if is_run(@batches, low, high) and not finish_together(@batches[low..high]) {
          any run in result { run.first == low and run.end == high }
        }
      }
    }
  } else {
    result.is_empty()
  }

  claim every i in 1..result.size { result[i - 1].end <= result[i].first }

  if not @settings.goal.balance_batches { return [] }
  var runs = List<Run>(), first: Size = 0
  while first < @batches.size {
    // Whole runs are done, and the unbalanced ones among them are listed.
    invariant first == 0
      or first == @batches.size
      or first < @batches.size
        and not have_same_sampling_and_step(@batches[first - 1], @batches[first])
    invariant every run in runs {
      run.end <= first
        and is_run(@batches, run.first, run.end)
        and not finish_together(@batches[run.first..run.end])
    }

    invariant every low in 0..first {
      every high in low..=@batches.size {
        if is_run(@batches, low, high) and not finish_together(@batches[low..high]) {
          any run in runs { run.first == low and run.end == high }
        }
      }
    }

    end = end_of_run(@batches, first)
    if not has_equal_shares(@batches[first..end]) { runs.push(Run { first, end }) }
    first = end
  }

  runs
}

fn has_equal_shares(batches: [Batch]) -> Bool {
  require batches.size > 0

  claim result == finish_together(batches)

  for at in 1..batches.size {
    count = batches[at].count()
    if count > batches[at - 1].count() or count < batches[0].count() - 1 { return false }
  }

  true
}

// Shares trials equally between batches, so that jobs which run side by side finish together.
part of planning

fn balance(estimator: Estimator, trials: [Trial], full: [Batch]) -> List<Batch> {
  var balanced = List<Batch>()
  while balanced.size < full.size {
    first = balanced.size
    run = full[first..end_of_run(full, first)]
    shares = equal_shares(estimator, trials, run)

    // Higher DMs need a longer window on the input, so a late batch may have no room for its share.
    if shares.all(share => share.bytes <= estimator.settings.memory.batch_mib * memory.mebibyte) {
      balanced.extend(shares)
    } else {
      balanced.extend(run)
    }
  }

  balanced
}

// A run is all the neighboring batches that have the same sampling and step.
fn end_of_run(batches: [Batch], first: Size) -> Size {
  require first < batches.size

  for at in first + 1..batches.size {
    if not are_alike(batches[first], batches[at]) { return at }
  }

  batches.size
}

fn are_alike(a: Batch, b: Batch) -> Bool { a.downsample == b.downsample and a.step == b.step }

// The earliest batches take one each of the trials that are left over.
fn equal_shares(estimator: Estimator, trials: [Trial], run: [Batch]) -> List<Batch> {
  total = run[run.size - 1].end - run[0].start
  var shares = List<Batch>(), start = run[0].start
  for index, batch in run {
    count = total / run.size + if index < total % run.size { 1 } else { 0 }
    end = start + count
    bytes = estimator.bytes_needed(count, trials[end - 1].dm, batch.downsample)
    shares.push(Batch { ..batch, start, end, bytes })
    start = end
  }

  shares
}

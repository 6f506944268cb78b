part of planning

proof fn none_is_empty(run: [Batch]) {
  require run.size > 0, are_neighbors(run)

  claim run[run.size - 1].end - run[0].start >= run.size

  if run.size > 1 { none_is_empty(run[..run.size - 1]) }
}

proof fn some_batch_holds(run: [Batch], trial: Int) {
  require run.size > 0, are_neighbors(run), run[0].start <= trial < run[run.size - 1].end

  claim any holder in run { holder.start <= trial < holder.end }

  if trial < run[run.size - 1].start { some_batch_holds(run[..run.size - 1], trial) }
}

proof fn one_batch_holds(batches: [Batch], count: Int) {
  require split(batches, count)

  decreases batches.size
  claim every trial: Int {
    holders(batches, trial) == if 0 <= trial < count { 1 } else { 0 }
  }

  if batches.last() is some(last) { one_batch_holds(batches[..batches.size - 1], last.start) }
}

proof fn grid_carries_over(
  settings: Settings,
  band: Band,
  trials: [Trial],
  steps: [Step],
  full: [Batch],
  batch: Batch,
) {
  require every holder in full {
    is_coarsest(settings, band, trials, holder) and has_one_step(steps, holder)
  }

  require batch.end <= trials.size, keeps_grid(full, batch)

  claim is_coarsest(settings, band, trials, batch) and has_one_step(steps, batch)
}

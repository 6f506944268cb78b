// The files that a search needs: each batch's job and table of shifts, and an even plan's steps.
import json { Json }
import ./memory
import ./planning { Batch, Plan }
import ./shifts { Shifter }
import ./survey { Band, DispersionConstant, Dm, Downsample, Step }

data Job {
  band: Band,
  dispersion_constant: DispersionConstant,
  batch: Int,
  batch_count: Int,
  from_dm: Dm,
  to_dm: Dm,
  // These three are left out unless the steps are even.
  first_dm: Dm?,
  step: Step?,
  count: Int?,
  downsample: Downsample,
  series_samples: Int,
  memory_bytes: Int,
  shift_table: Text,
  trial_dms: List<Dm>,
}

Job is Json

// Numbers start at 1, and are padded so that the files sort in order.
fn batch_name(plan: Plan, index: Int) -> Text {
  digits = max("{plan.batches.size}".size, 3)
  "batch-{(index + 1).zero_pad(digits)}"
}

pub fn job_name(plan: Plan, index: Int) -> Text { "{batch_name(plan, index)}.job.json" }

pub fn table_name(plan: Plan, index: Int) -> Text { "{batch_name(plan, index)}.shifts.csv" }

pub fn job_text(plan: Plan, index: Int) -> Text {
  batch = plan.batches[index]
  job = Job {
    band: plan.band,
    dispersion_constant: plan.settings.constants.dispersion,
    batch: index + 1,
    batch_count: plan.batches.size,
    from_dm: plan.bottom_of(batch),
    to_dm: plan.top_of(batch),
    first_dm: batch.step.map(_ => plan.first_dm_of(batch)),
    step: batch.step,
    count: batch.step.map(_ => batch.count()),
    downsample: batch.downsample,
    series_samples: memory.series_samples(plan.band, batch.downsample),
    memory_bytes: Int(batch.bytes),
    shift_table: table_name(plan, index),
    trial_dms: plan.trials_of(batch).map(trial => trial.dm),
  }

  "{json.pretty(json.encode(job))}\n"
}

// A row for each batch of a plan that has a step_unit.
pub fn steps_text(plan: Plan) -> Text {
  var text = "batch,first_dm,step,count,downsample\n"
  for index, batch in plan.batches {
    step = batch.step else panic("an even plan's batches have steps")
    text.add("{index + 1},{plan.first_dm_of(batch)},{step},{batch.count()},{batch.downsample}\n")
  }

  text
}

// Writes a row for each trial and a column for each channel, from the highest frequency down. A
// table can be very large, so it goes to `add` a row at a time.
pub fn write_table<E>(plan: Plan, shifter: Shifter, batch: Batch, add: fn([u8]) fails E) {
  proved require shifter.constant == plan.settings.constants.dispersion
    and shifter.band == plan.band

  var row = "dm"
  for channel in 0..plan.band.channels { row.add(",ch{channel}") }
  row.push('\n')
  add(row)

  for trial in plan.trials_of(batch) {
    row = trial.dm.text()
    for shift in shifter.shifts(trial.dm, batch.downsample) {
      row.push(',')
      row.add_int(shift)
    }

    row.push('\n')
    add(row)
  }
}

// The table of batches that a person reads.
import unicode
import ./memory
import ./planning { Batch, Plan }
import ./sensitivity
import ./survey { Dm }

pub fn text(plans: [Plan]) -> Text { plans.map(plan => band_text(plan)).join("\n") }

pub fn headline(plan: Plan) -> Text {
  trials = plan.trials.size.with_noun("trial", "trials")
  batches = plan.batches.size.with_noun("batch", "batches")
  low = plan.band.low_mhz.text().without_trailing_zeros()
  high = plan.band.high_mhz.text().without_trailing_zeros()
  "{plan.band.name}: {trials} in {batches}, over {low} to {high} MHz"
}

fn band_text(plan: Plan) -> Text {
  var rows: List<List<Text>> = [headings(plan)]
  for index, batch in plan.batches { rows.push(row(plan, index, batch)) }
  table_text = unicode.format_table(rows, List.filled(rows[0].size, unicode.Align.right))
  "{headline(plan)}\n{table_text}{unbalanced_lines(plan)}{crossing_line(plan)}{evenness_line(plan)}"
}

fn headings(plan: Plan) -> List<Text> {
  var cells: List<Text> = ["batch", "from DM", "to DM", "trials"]
  if plan.settings.goal.step_unit is none {
    cells.push("widest step")
  } else {
    cells.append(["first DM", "step"])
  }

  cells + ["downsample", "MiB", "worst loss"]
}

fn row(plan: Plan, index: Int, batch: Batch) -> List<Text> {
  var cells: List<Text> = [
    "{index + 1}",
    "{plan.bottom_of(batch)}",
    "{plan.top_of(batch)}",
    "{batch.count()}",
  ]
  if batch.step is some(step) {
    cells.append(["{plan.first_dm_of(batch)}", "{step}"])
  } else {
    cells.push(widest_step(plan, batch).map(step => "{step}") else "-")
  }

  cells + [
    "{batch.downsample}",
    "{memory.whole_mebibytes(batch.bytes)}",
    "{(100.0 * sensitivity.worst_loss(plan, batch)).to_fixed(1)}%",
  ]
}

fn unbalanced_lines(plan: Plan) -> Text {
  var lines = ""
  for run in plan.unbalanced_runs() {
    batches = "Batches {run.first + 1} to {run.end}"
    lines.add("{batches} aren't balanced, since equal shares wouldn't fit in memory.\n")
  }

  lines
}

// It's empty unless crossing the band takes enough of the observation to warn about.
fn crossing_line(plan: Plan) -> Text {
  crossing = sensitivity.crossing_at(plan, plan.settings.range.max_dm)
  if not crossing.is_over_a_tenth() { return "" }
  time = "{crossing.percent_of_time().to_fixed(1)}% of the observation"
  signal = "{crossing.percent_of_signal().to_fixed(1)}% of the signal"
  "At max_dm, crossing the band takes {time} and costs {signal}.\n"
}

// What even steps cost. It's empty without a step_unit.
fn evenness_line(plan: Plan) -> Text {
  count = plan.uneven_count else return ""
  "Without step_unit, this band would have {count.with_noun("trial", "trials")}.\n"
}

// The longest step up to one of the batch's trials. The plan's first trial has none.
fn widest_step(plan: Plan, batch: Batch) -> Dm? {
  var widest: Dm? = none
  for at in max(batch.start, 1)..batch.end {
    widest = max(widest else 0, plan.trials[at].dm - plan.trials[at - 1].dm)
  }

  widest
}

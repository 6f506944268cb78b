// Saves the plans as a new folder, which appears whole or not at all.
import file_trees { TreeWriter }
import system
import ./chart
import ./jobs
import ./planning { Plan }
import ./shifts { Shifter }
import ./summary

// The folder mustn't exist, so that an older plan's jobs can't be run with these. Even an empty one
// would have to be replaced, and would lose its group and its access list.
pub fn save(folder: Path, plans: [Plan]) {
  options = system.TreeOptions {
    max_total_bytes: Size.largest(),
    max_entries: Size.largest(),
    mode: 0o666,
  }

  file_trees.save_tree_with(folder, options, (edit tree) => {
    tree.add_file("summary.txt", add => add(summary.text(plans)))
    for plan in plans { add_band(edit tree, plan) }
  })
}

fn add_band(edit tree: TreeWriter, plan: Plan) {
  folder = plan.band.name
  tree.add_folder(folder)
  tree.add_file("{folder}/sensitivity.svg", add => add(chart.svg(plan)))
  if plan.settings.goal.step_unit is not none {
    tree.add_file("{folder}/steps.csv", add => add(jobs.steps_text(plan)))
  }

  shifter = Shifter(plan.settings.constants.dispersion, plan.band)
  for index, batch in plan.batches {
    tree.add_file("{folder}/{jobs.job_name(plan, index)}", add => add(jobs.job_text(plan, index)))
    tree.add_file("{folder}/{jobs.table_name(plan, index)}", add => {
      jobs.write_table(plan, shifter, batch, add)
    })
  }
}

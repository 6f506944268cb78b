// trialgrid SETTINGS [--out FOLDER]
import cli
import file_trees { TreeWriter }
import io
import sockets { Signals }
import system
import tasks
import ./output
import ./planning { Plan }
import ./summary
import ./survey

// Files are only written as one new tree, which appears whole or not at all and replaces nothing.
claim never uses files except [
  io.read,
  file_trees.save_tree_with,
  TreeWriter.add_file,
  TreeWriter.add_folder,
]

claim before file_trees.save_tree_with(_, options, _) {
  not options.replace_target and not options.allow_empty_target
}

// If any band is refused, nothing is written.
claim before file_trees.save_tree_with(_, _, _) { planning.plan_band never failed }

// Removing many files from a network disk is slow. A second Ctrl-C doesn't wait for this.
const cleanup_time = 1m

// Plans the trial dispersion measures for a pulsar search.
data Options {
  settings: cli.File,  // the survey's settings, as JSON
  out: cli.File?,      // write the plan's files to this new folder
}

Options is cli.Cli { settings as "SETTINGS", out as "-o --out FOLDER" }

// Each case holds the message for the user.
type Failure = cannot_plan(Text) | bad_settings(Text) | cannot_save(Text)

fn plan_survey(file: Path) -> List<Plan> {
  source = io.read(file) catch e { fail Failure.bad_settings("{e}") }
  parsed = survey.parse(source) catch e { fail Failure.bad_settings("{e}") }
  parsed.bands.map(band => planning.plan_band(parsed.settings(), band) catch refusal {
    fail Failure.cannot_plan("band {band.name}: {refusal.message()}")
  })
}

// A signal cancels the save, which then removes what it has written, before the program ends.
fn save_until_signal(folder: Path, plans: [Plan]) {
  (failure, received) = sockets.until_signal([:int, :term, :hup], cleanup_time, () => {
    output.save(folder, plans) catch e { return some(e) }
    none
  })

  if received is some(signal) {
    Signals.exit_with_signal(signal)
    tasks.quit(signal.exit_code())
  }

  if failure is some(e) {
    fail Failure.cannot_save("can't create the folder {folder}: {e}")
  }
}

fn run(options: Options) {
  plans = plan_survey(options.settings.path())
  if options.out is some(folder) { save_until_signal(folder.path(), plans) }
  Console.print(summary.text(plans).trim_end())
}

fn report(exit_code: u8, message: Str) -> u8 {
  io.report(exit_code, "trialgrid: {system.unquoted_line(message)}")
}

fn main() -> u8 {
  options = cli.read<Options>("trialgrid") catch e { return cli.report(e) }
  run(options) catch failure {
    return match failure {
      :cannot_plan(message) => report(1, message)
      :bad_settings(message) => report(2, message)
      :cannot_save(message) => report(3, message)
    }
  }

  0
}

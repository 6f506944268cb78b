// trialgrid SETTINGS
import cli
import io
import system
import ./survey

// Plans the trial dispersion measures for a pulsar search.
data Options {
  settings: cli.File,  // the survey's settings, as JSON
}

Options is cli.Cli { settings as "SETTINGS" }

// Each case holds the message for the user.
type Failure = bad_settings(Text)

fn run(options: Options) {
  source = io.read(options.settings.path()) catch e { fail Failure.bad_settings("{e}") }
  settings = survey.parse(source) catch e { fail Failure.bad_settings("{e}") }
  for band in settings.bands { Console.print(band.name) }
}

fn report(exit_code: u8, message: Str) -> u8 {
  io.report(exit_code, "trialgrid: {system.unquoted_line(message)}")
}

fn main() -> u8 {
  options = cli.read<Options>("trialgrid") catch e { return cli.report(e) }
  run(options) catch failure {
    return match failure {
      :bad_settings(message) => report(2, message)
    }
  }

  0
}

// What --out writes, and that its folder is whole or absent whatever happens.
import json
import server/scenarios {
  CommandResult, check_all_or_nothing, check_concurrent, main_host, read_file, run_command,
  set_disk_fault, start_command, wait, write_file,
}
import unix { SignalKind }
import ../main { refusal, with_survey }
import ../survey { Band }
import ./surveys { example, like_example, small, small_summary, with_values }

// The last job of small(), which has `to_dm` and any steps between its from_dm and downsample.
fn last_job(to_dm_and_steps: Str) -> Text {
  """
    \{
      "band": \{
        "name": "octave",
        "low_mhz": 1000.000000,
        "high_mhz": 2000.000000,
        "channels": 4,
        "sample_us": 100.000000,
        "observation_s": 100.000000
      },
      "dispersion_constant": 4000.000000,
      "batch": 3,
      "batch_count": 3,
      "from_dm": 0.900000,
      {to_dm_and_steps}
      "downsample": 2,
      "series_samples": 500000,
      "memory_bytes": 4000272,
      "shift_table": "batch-003.shifts.csv",
      "trial_dms": [
        1.000000,
        1.200000
      ]
    }

    """
}

test "each batch gets a job and a table of shifts" with scenarios {
  with_survey(small(), () => {
    expect run_command("survey.json --out plan") == CommandResult { stdout: small_summary }
    expect read_file("plan/summary.txt") == small_summary
    expect read_file("plan/octave/batch-003.job.json") == last_job(`"to_dm": 1.200000,`)
    expect read_file("plan/octave/batch-003.shifts.csv")
      == "dm,ch0,ch1,ch2,ch3\n1.000000,0,2,5,10\n1.200000,0,2,6,12\n"
    expect read_file("plan/octave/batch-004.job.json") is none
    expect read_file("plan/octave/steps.csv") is none
  })
}

test "with a unit, each job has its first DM, step and count" with scenarios {
  var settings = small()
  settings.range.max_dm = 1.15
  settings.goal.step_unit = 0.01
  with_survey(settings, () => {
    expect run_command("survey.json --out plan").exit_code == 0
    steps = """
      "to_dm": 1.150000,
        "first_dm": 1.000000,
        "step": 0.200000,
        "count": 2,
      """
    expect read_file("plan/octave/batch-003.job.json") == last_job(steps)

    // The last trial is above the range, and its shifts are for its own DM.
    expect read_file("plan/octave/batch-003.shifts.csv")
      == "dm,ch0,ch1,ch2,ch3\n1.000000,0,2,5,10\n1.200000,0,2,6,12\n"
  })
}

test "each band gets a chart" with scenarios {
  with_survey(small(), () => {
    expect run_command("survey.json --out plan").exit_code == 0
    expect read_file("plan/octave/sensitivity.svg") is some(svg) and svg.contains("7 trials")
  })
}

test "a folder that has anything in it is left alone" with scenarios {
  with_survey(small(), () => {
    write_file("plan/notes.txt", "mine")
    expect run_command("survey.json --out plan")
      == refusal(3, "can't create the folder plan: it already exists")
    expect read_file("plan/notes.txt") == "mine"
    expect read_file("plan/summary.txt") is none
  })
}

test "whatever fails, the folder is whole or absent" with scenarios {
  with_survey(small(), () => check_all_or_nothing("survey.json --out plan"))
}

// Every file and folder on the machine, including hidden ones.
fn disk_contents() -> (Map<Text, List<u8>>, Map<Text, Bool>) {
  main_host().edit_disk(disk => (disk.files, disk.folders))
}

test "null settings write the files that leaving them out does, and a rerun leaves those alone"
    with scenarios {
  var settings = like_example(200, [Band { ..example().bands[1], channels: 64 }], batch_mib: 4096)
  settings.goal.max_downsample = 6
  nullable = ["goal.step_unit", "constants.scattering", "memory.series_bytes_per_sample"]
  stdout = """
    uhf: 424 trials in 3 batches, over 720 to 920 MHz
    batch    from DM       to DM  trials  widest step  downsample   MiB  worst loss
        1   0.000000    4.497945      47     0.096730           1   657        2.0%
        2   4.497945   23.507545     148     0.218326           2  1034        4.5%
        3  23.507545  200.000000     229     1.851042           4   801        4.5%

    """
  with_survey(settings, () => {
    write_file("nulls.json", with_values(settings, nullable, "null"))
    expect run_command("survey.json --out plain") == CommandResult { stdout }
    expect run_command("nulls.json --out plan") == CommandResult { stdout }
    expect files_in("plan/").size == 8 and files_in("plan/") == files_in("plain/")

    before = disk_contents()
    expect run_command("nulls.json --out plan")
      == refusal(3, "can't create the folder plan: it already exists")
    expect disk_contents() == before
  })
}

fn files_in(folder: Str) -> Map<Text, List<u8>> {
  var files = Map<Text, List<u8>>()
  for path, contents in disk_contents().0 {
    if path.strip_prefix(folder) is some(name) { files[name] = contents }
  }

  files
}

test "whenever a run is asked to stop, it leaves a whole plan or nothing at all" with scenarios {
  with_survey(small(), () => {
    signal = each(SignalKind.int, SignalKind.term, SignalKind.hup)
    before = disk_contents()
    set_disk_fault(:slow(100ms), optional: true)
    stopped = start_command("survey.json --out plan")
    wait(50ms + 100ms * each(0..15))
    exit_code = stopped.exit_code() else signal.exit_code()
    stopped.signal(signal)
    expect stopped.wait_for_exit(1m) == exit_code
    left = disk_contents()

    // If it left nothing, a second run writes the plan. If it left the plan, that changes nothing.
    _ = run_command("survey.json --out plan")
    expect left == before or left == disk_contents()
  })
}

test "two runs never mix their plans in one folder" with scenarios {
  with_survey(small(), () => {
    var other = small()
    other.range.max_dm = 0.3
    write_file("other.json", json.encode(other))
    check_concurrent("survey.json --out plan", "other.json --out plan", busy: ["in progress"])
  })
}

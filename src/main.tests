// These tests run the real main on a simulated machine.
import server/scenarios {
  CommandResult, check_all_or_nothing, check_concurrent, main_host, read_file, run_command,
  set_disk_fault, start_command, wait, write_file,
}
import system { FakeDisk }
import unix { SignalKind }

const example: Str = embed "../examples/survey.json"

fn with_settings(settings: Str, scene: fn()) {
  scenarios.run(main, autostart: false, files: [("survey.json", settings)], scene)
}

fn refusal(exit_code: u8, message: Str) -> CommandResult {
  CommandResult { exit_code, stderr: "trialgrid: {message}\n" }
}

// One unit of DM sweeps across this band in 3 ms, so the trials are 0.2 apart.
const small: Str = """
  \{
    "range": \{ "min_dm": 0, "max_dm": 1.2 },
    "goal": \{ "pulse_width_us": 1000, "spacing_blur_us": 300, "sampling_loss_percent": 1 },
    "constants": \{ "dispersion": 4000 },
    "memory": \{ "batch_mib": 12 },
    "bands": [\{ "name": "octave", "low_mhz": 1000, "high_mhz": 2000, "channels": 4,
      "sample_us": 100, "observation_s": 100 }]
  }
  """

const small_summary: Str = """
  octave: 7 trials in 3 batches, over 1000 to 2000 MHz
  batch   from DM     to DM  trials  widest step  downsample  MiB  worst loss
      1  0.000000  0.500000       3     0.200000           1   12        2.1%
      2  0.500000  0.900000       2     0.200000           1    8        1.8%
      3  0.900000  1.200000       2     0.200000           2    4        2.4%

  """

test "the plan is summarized" with scenarios {
  with_settings(small, () => {
    expect run_command("survey.json") == CommandResult { stdout: small_summary }
  })
}

test "a band that can't be planned exits with 1" with scenarios {
  with_settings(small.replace(`"batch_mib": 12`, `"batch_mib": 3`), () => {
    expect run_command("survey.json")
      == refusal(1, "band octave: batch_mib must be at least 4 to hold a single trial")
  })
}

// A survey of one band from DM 0. `goal` is added to the goal, and `memory` is the whole section.
fn l_band(max_dm: Int, memory: Str, goal: Str = "") -> Text {
  """
    \{
      "range": \{ "min_dm": 0, "max_dm": {max_dm} },
      "goal": \{ "pulse_width_us": 500, "spacing_blur_us": 150, "sampling_loss_percent": 3{goal} },
      "constants": \{ "dispersion": 4148.808 },
      "memory": \{ {memory} },
      "bands": [\{ "name": "l-band", "low_mhz": 1182, "high_mhz": 1582, "channels": 1024,
        "sample_us": 64, "observation_s": 540 }]
    }
    """
}

test "8-bit data is planned as if it's summed into floats" with scenarios {
  with_settings(l_band(200, `"batch_mib": 4096, "bytes_per_sample": 1`), () => {
    stdout = """
      l-band: 876 trials in 4 batches, over 1182 to 1582 MHz
      batch     from DM       to DM  trials  widest step  downsample   MiB  worst loss
          1    0.000000   57.972915     254     0.228690           2  4091        4.1%
          2   57.972915  116.060175     254     0.228690           2  4091        4.0%
          3  116.060175  174.147435     254     0.228690           2  4092        3.8%
          4  174.147435  200.000000     114     0.228690           2  1838        3.5%

      """
    expect run_command("survey.json") == CommandResult { stdout }
  })
}

test "a search that sums into fewer bytes gets larger batches" with scenarios {
  memory = `"batch_mib": 4096, "bytes_per_sample": 1, "series_bytes_per_sample": 2`
  with_settings(l_band(200, memory), () => {
    stdout = """
      l-band: 876 trials in 2 batches, over 1182 to 1582 MHz
      batch     from DM       to DM  trials  widest step  downsample   MiB  worst loss
          1    0.000000  116.060175     508     0.228690           2  4093        4.1%
          2  116.060175  200.000000     368     0.228690           2  2967        3.8%

      """
    expect run_command("survey.json") == CommandResult { stdout }
  })
}

test "input that's wider than a float is summed at its own size" with scenarios {
  with_settings(l_band(100, `"batch_mib": 4096, "bytes_per_sample": 8`), () => {
    stdout = """
      l-band: 438 trials in 4 batches, over 1182 to 1582 MHz
      batch    from DM       to DM  trials  widest step  downsample   MiB  worst loss
          1   0.000000   28.929285     127     0.228690           2  4091        4.1%
          2  28.929285   57.972915     127     0.228690           2  4094        4.1%
          3  57.972915   87.016545     127     0.228690           2  4096        4.0%
          4  87.016545  100.000000      57     0.228690           2  1844        3.9%

      """
    expect run_command("survey.json") == CommandResult { stdout }
  })
}

test "a refusal for memory counts the series at its own size" with scenarios {
  with_settings(l_band(200, `"batch_mib": 16, "bytes_per_sample": 1`), () => {
    expect run_command("survey.json")
      == refusal(1, "band l-band: batch_mib must be at least 19 to hold a single trial")
  })
}

test "a size for the series that's out of range exits with 2" with scenarios {
  with_settings(
    l_band(200, `"batch_mib": 4096, "series_bytes_per_sample": ` + each("0", "17")),
    () => {
      expect run_command("survey.json")
        == refusal(2, `"memory.series_bytes_per_sample": must be 1 to 16`)
    },
  )
}

const drift_scan: Str = """
  \{
    "range": \{ "min_dm": 0, "max_dm": 3000 },
    "goal": \{ "pulse_width_us": 500, "spacing_blur_us": 500, "sampling_loss_percent": 3,
      "spacing_blur_percent": 100 },
    "constants": \{ "dispersion": 4148.808 },
    "memory": \{ "batch_mib": 16384 },
    "bands": [\{ "name": "drift", "low_mhz": 300, "high_mhz": 400, "channels": 4096,
      "sample_us": 81.92, "observation_s": 120 }]
  }
  """

const drift_summary: Str = """
  drift: 8,983 trials in 6 batches, over 300 to 400 MHz
  batch      from DM        to DM  trials  widest step  downsample   MiB  worst loss
      1     0.000000    44.202353     892     0.049582           1  5183       15.4%
      2    44.202353   230.793960    2838     0.112636           2  8462       15.2%
      3   230.793960   508.299664    1617     0.248072           4  2799       15.8%
      4   508.299664  1038.894950    1464     0.507024           8  1568       16.8%
      5  1038.894950  2088.401207    1430     1.019228          16  1046       17.1%
      6  2088.401207  3000.000000     742     1.464260          32   514       17.2%
  At max_dm, crossing the band takes 50.4% of the observation and costs 29.6% of the signal.

  """

test "the summary says what crossing the band costs a short observation" with scenarios {
  with_settings(drift_scan, () => {
    expect run_command("survey.json") == CommandResult { stdout: drift_summary }
  })
}

// At max_dm, a pulse takes exactly 3 s to cross each of these bands.
const three_crossings: Str = """
  \{
    "range": \{ "min_dm": 0, "max_dm": 10 },
    "goal": \{ "pulse_width_us": 500, "spacing_blur_us": 3000, "sampling_loss_percent": 0 },
    "constants": \{ "dispersion": 4000 },
    "memory": \{ "batch_mib": 4096 },
    "bands": [
      \{ "name": "tenth", "low_mhz": 100, "high_mhz": 200, "channels": 256, "sample_us": 500,
        "observation_s": 30 },
      \{ "name": "over", "low_mhz": 100, "high_mhz": 200, "channels": 256, "sample_us": 500,
        "observation_s": 29.999999 },
      \{ "name": "whole", "low_mhz": 100, "high_mhz": 200, "channels": 256, "sample_us": 500,
        "observation_s": 3 }
    ]
  }
  """

const three_crossings_summary: Str = """
  tenth: 501 trials in 1 batch, over 100 to 200 MHz
  batch   from DM      to DM  trials  widest step  downsample  MiB  worst loss
      1  0.000000  10.000000     501     0.020000           1  122       47.3%

  over: 501 trials in 1 batch, over 100 to 200 MHz
  batch   from DM      to DM  trials  widest step  downsample  MiB  worst loss
      1  0.000000  10.000000     501     0.020000           1  122       47.3%
  At max_dm, crossing the band takes 10.0% of the observation and costs 5.1% of the signal.

  whole: 501 trials in 1 batch, over 100 to 200 MHz
  batch   from DM      to DM  trials  widest step  downsample  MiB  worst loss
      1  0.000000  10.000000     501     0.020000           1   19       47.3%
  At max_dm, crossing the band takes 100.0% of the observation and costs 100.0% of the signal.

  """

test "crossing is mentioned from just over a tenth of the observation to all of it" with scenarios {
  with_settings(three_crossings, () => {
    expect run_command("survey.json --out plan")
      == CommandResult { stdout: three_crossings_summary }
    expect read_file("plan/summary.txt") == three_crossings_summary
  })
}

test "a band that needs exactly max_trials is planned" with scenarios {
  with_settings(l_band(10, `"batch_mib": 4096`, `, "max_trials": 45`), () => {
    stdout = """
      l-band: 45 trials in 1 batch, over 1182 to 1582 MHz
      batch   from DM      to DM  trials  widest step  downsample  MiB  worst loss
          1  0.000000  10.000000      45     0.228690           2  725        4.1%

      """
    expect run_command("survey.json") == CommandResult { stdout }
  })
}

test "a band that needs one more is refused for that, though it lacks memory too" with scenarios {
  with_settings(l_band(10, `"batch_mib": 1`, `, "max_trials": 44`), () => {
    expect run_command("survey.json")
      == refusal(1, "band l-band: max_trials is 44, but this range and allowance need more")
  })
}

test "a mistyped allowance is stopped at a million trials" with scenarios {
  with_settings(l_band(1000, `"batch_mib": 4096`).replace(": 150,", ": 0.004,"), () => {
    expect run_command("survey.json")
      == refusal(1, "band l-band: max_trials is 1000000, but this range and allowance need more")
  })
}

test "each band has the limit to itself" with scenarios {
  limited = three_crossings.replace(`"goal": {`, `"goal": { "max_trials": 501,`)
  with_settings(limited, () => {
    expect run_command("survey.json") == CommandResult { stdout: three_crossings_summary }
  })
}

test "a limit on trials that's out of range exits with 2" with scenarios {
  goal = `, "max_trials": ` + each("0", "1000000001")
  with_settings(l_band(10, `"batch_mib": 4096`, goal), () => {
    expect run_command("survey.json") == refusal(2, `"goal.max_trials": must be 1 to 1000000000`)
  })
}

test "an allowance that's too fine is refused for the real reason" with scenarios {
  // An error of 0.000001 blurs by 3 ns. Trials that far apart would only blur by half of that.
  with_settings(small.replace(`"spacing_blur_us": 300`, `"spacing_blur_us": 0.002`), () => {
    expect run_command("survey.json") == refusal(
      1,
      "band octave: spacing_blur_us must be at least the blur from missing a DM by 0.000001",
    )
  })
}

test "if a later band is refused, nothing is printed or written for the others" with scenarios {
  with_settings(example.replace(`"observation_s": 300`, `"observation_s": 3`), () => {
    expect run_command("survey.json --out plan") == refusal(
      1,
      "band uhf: at max_dm, a pulse takes longer than observation_s to cross the band",
    )
    expect read_file("plan/summary.txt") is none
  })
}

// If it did, memory would grow as the square of the number of bands.
test "a band's plan holds nothing of the other bands"
    with Fs, Disk, FileInfo, FileControl = FakeDisk.new() {
  io.save("one.json", example)
  io.save("other.json", example.replace("uhf", "vhf"))
  expect plan_survey("one.json")[0] == plan_survey("other.json")[0]
}

test "settings that are missing or wrong exit with 2" with scenarios {
  with_settings(example.replace("1024", "0"), () => {
    expect run_command("x") == refusal(2, `"x": no such file or folder`)
    expect run_command("survey.json") == refusal(2, `"bands[0].channels": must be 1 to 1000000000`)
  })
}

const last_job: Str = """
  \{
    "band": \{
      "name": "octave",
      "low_mhz": 1000.000000,
      "high_mhz": 2000.000000,
      "channels": 4,
      "sample_us": 100.000000,
      "observation_s": 100.000000
    },
    "dispersion_constant": 4000.000000,
    "batch": 3,
    "batch_count": 3,
    "from_dm": 0.900000,
    "to_dm": 1.200000,
    "downsample": 2,
    "series_samples": 500000,
    "memory_bytes": 4000272,
    "shift_table": "batch-003.shifts.csv",
    "trial_dms": [
      1.000000,
      1.200000
    ]
  }

  """

test "each batch gets a job and a table of shifts" with scenarios {
  with_settings(small, () => {
    expect run_command("survey.json --out plan") == CommandResult { stdout: small_summary }
    expect read_file("plan/summary.txt") == small_summary
    expect read_file("plan/octave/batch-003.job.json") == last_job
    expect read_file("plan/octave/batch-003.shifts.csv")
      == "dm,ch0,ch1,ch2,ch3\n1.000000,0,2,5,10\n1.200000,0,2,6,12\n"
    expect read_file("plan/octave/batch-004.job.json") is none
  })
}

test "each band gets a chart" with scenarios {
  with_settings(small, () => {
    expect run_command("survey.json --out plan").exit_code == 0
    expect read_file("plan/octave/sensitivity.svg") is some(svg) and svg.contains("7 trials")
  })
}

test "a folder that has anything in it is left alone" with scenarios {
  with_settings(small, () => {
    write_file("plan/notes.txt", "mine")
    expect run_command("survey.json --out plan")
      == refusal(3, "can't create the folder plan: it already exists")
    expect read_file("plan/notes.txt") == "mine"
    expect read_file("plan/summary.txt") is none
  })
}

test "whatever fails, the folder is whole or absent" with scenarios {
  with_settings(small, () => check_all_or_nothing("survey.json --out plan"))
}

// Every file and folder on the machine, including hidden ones.
fn disk_contents() -> (Map<Text, List<u8>>, Map<Text, Bool>) {
  main_host().edit_disk(disk => (disk.files, disk.folders))
}

test "whenever a run is asked to stop, it leaves a whole plan or nothing at all" with scenarios {
  with_settings(small, () => {
    signal = each(SignalKind.int, SignalKind.term, SignalKind.hup)
    before = disk_contents()
    set_disk_fault(:slow(100ms), optional: true)
    stopped = start_command("survey.json --out plan")
    wait(50ms + 100ms * each(0..15))
    exit_code = stopped.exit_code() else signal.exit_code()
    stopped.signal(signal)
    expect stopped.wait_for_exit(1m) == exit_code
    left = disk_contents()

    // If it left nothing, a second run writes the plan. If it left the plan, that changes nothing.
    _ = run_command("survey.json --out plan")
    expect left == before or left == disk_contents()
  })
}

test "two runs never mix their plans in one folder" with scenarios {
  with_settings(small, () => {
    write_file("other.json", small.replace("1.2", "0.3"))
    check_concurrent("survey.json --out plan", "other.json --out plan", busy: ["in progress"])
  })
}

// Runs the real main on a simulated machine. The tests that do so are in src/command, by subject.
import json
import system { FakeDisk }
import server/scenarios { CommandResult, run_command }
import ./command/surveys { example }
import ./survey { Survey }

pub fn with_settings(settings: Str, scene: fn()) {
  scenarios.run(main, autostart: false, files: [("survey.json", settings)], scene)
}

pub fn with_survey(settings: Survey, scene: fn()) { with_settings(json.encode(settings), scene) }

pub fn expect_summary(settings: Survey, stdout: Str) {
  with_survey(settings, () => {
    expect run_command("survey.json") == CommandResult { stdout }
  })
}

pub fn refusal(exit_code: u8, message: Str) -> CommandResult {
  CommandResult { exit_code, stderr: "trialgrid: {message}\n" }
}

// If it did, memory would grow as the square of the number of bands.
test "a band's plan holds nothing of the other bands"
    with Fs, Disk, FileInfo, FileControl = FakeDisk.new() {
  var other = example()
  other.bands[1].name = "vhf"
  io.save("one.json", json.encode(example()))
  io.save("other.json", json.encode(other))
  expect plan_survey("one.json")[0] == plan_survey("other.json")[0]
}

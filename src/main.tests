// These tests run the real main on a simulated machine.
import server/scenarios { CommandResult, run_command }

const example: Str = embed "../examples/survey.json"

fn with_settings(settings: Str, scene: fn()) {
  scenarios.run(main, autostart: false, files: [("survey.json", settings)], scene)
}

fn refusal(exit_code: u8, message: Str) -> CommandResult {
  CommandResult { exit_code, stderr: "trialgrid: {message}\n" }
}

test "the bands are listed" with scenarios {
  with_settings(example, () => expect run_command("survey.json").stdout == "l-band\nuhf\n")
}

test "settings that are missing or wrong exit with 2" with scenarios {
  with_settings(example.replace("1024", "0"), () => {
    expect run_command("x") == refusal(2, `"x": no such file or folder`)
    expect run_command("survey.json") == refusal(2, `"bands[0].channels": must be 1 to 1000000000`)
  })
}

import ./command/surveys { example, example_text, with_value }

// Returns the complaint about the example, or other `settings`, with this JSON value at `path`.
fn complaint(path: Str, value: Str, settings: Survey = example()) -> Text {
  _ = parse(with_value(settings, path, value)) catch e { return "{e}" }
  "accepted"
}

test "the example is read exactly" {
  survey = parse(example_text)
  expect survey.bands.map(band => "{band.name}") == ["l-band", "uhf"]
  expect survey.bands[1].sample_us == 81.92
  expect survey.constants.dispersion == 4148.808
}

test "a setting that's left out takes its default" {
  var tree = json.decode<json.Tree>(example_text)
  expect tree.remove_at(["goal", "spacing_blur_percent"]) is not none
  expect tree.remove_at(["constants", "scattering"]) is not none
  survey = parse(tree.json())
  expect survey.goal.spacing_blur_percent == 0
  expect survey.goal.max_downsample == 1_000_000_000
  expect survey.goal.max_trials == 1_000_000
  expect survey.goal.step_unit is none
  expect not survey.goal.balance_batches
  expect survey.constants.scattering is none
  expect survey.memory.bytes_per_sample == 4
  expect survey.memory.series_bytes_per_sample is none
}

test "a number that's out of range is refused by name" {
  expect complaint("constants.dispersion", "4.148808")
    == `"constants.dispersion": must be 1000 to 9000`
  expect complaint("bands.1.sample_us", "0") == `"bands[1].sample_us": must be 0.001 to 1000000000`
  expect complaint("bands.1.sample_us", "81.9200001").ends_with("at most 6 digits after the point")
  expect complaint("range.min_dm", "-1") == `"range.min_dm": must be 0 to 1000000`
  expect complaint("constants.scattering.c", `"NaN"`)
    == `"constants.scattering.c": must be -100.0 to 100.0`
}

test "settings that contradict each other are refused" {
  expect complaint("bands.0.high_mhz", "1182") == `"bands[0]": low_mhz must be below high_mhz`
  expect complaint("range.min_dm", "1001") == `"range": min_dm is above max_dm`
}

test "a unit is a DM from a millionth to 1,000" {
  expect complaint("goal.step_unit", each("0.000001", "1000", "null")) == "accepted"
  expect complaint("goal.step_unit", each("0", "-1", "1000.000001"))
    == `"goal.step_unit": must be 0.000001 to 1000`
  expect complaint("goal.step_unit", "0.0100001").ends_with("at most 6 digits after the point")
}

test "a unit lowers the highest max_dm to 999,000" {
  var even = example()
  even.goal.step_unit = 0.01
  expect complaint("range.max_dm", "999000", even) == "accepted"
  expect complaint("range.max_dm", "999000.000001", even)
    == "with step_unit, max_dm must be at most 999000"

  var highest = example()
  highest.range.max_dm = 1_000_000
  expect complaint("goal.step_unit", "null", highest) == "accepted"
}

test "balance_batches is true or false, and nothing else" {
  expect not example().goal.balance_batches
  expect complaint("goal.balance_batches", each("true", "false")) == "accepted"
  expect complaint("goal.balance_batches", each("null", "0", "1", `"true"`, "[true]"))
    .starts_with(`"goal.balance_batches": `)
}

test "a band's name has to make a folder of its own" {
  expect complaint("bands.1.name", `"../uhf"`)
    == `"bands[1].name": must be made of letters, digits, - and _`
  expect complaint("bands.1.name", `"L-BAND"`)
    == `"bands": needs one or more bands, named differently`
}

test "a misspelled setting is refused" {
  expect complaint("goal.spacing_blur_pct", "30").contains("isn't allowed here")
}

test "damaged settings are refused or read, and never crash" (position: u16, new_byte: u8?) {
  var source = copy example_text.bytes
  index = Int(position) % source.size
  if new_byte is some(byte) { source[index] = byte } else { source.truncate(index) }
  _ = parse(source) catch _ { return }
}

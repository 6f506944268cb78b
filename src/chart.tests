import ./command/surveys { drift_scan }
import ./helpers { high_octave, octave, octave_settings, plain_goal, whole_widths }
import ./survey { Band, Constants, Dm, Goal, Memory, Microseconds, Range, Scattering, Settings }

test "the panels show what's kept, and what each choice sacrifices" {
  widths = whole_widths()
  expect heights(signal_panel([Point { widths, after_crossing: 1.0 }], false))
    == "100.0 50.0 50.0 44.7 27.7"
  expect heights(signal_panel([Point { widths, after_crossing: 0.5 }], true))
    == "100.0 50.0 25.0 22.4 13.9 13.9"
  expect heights(sacrifice_panel([widths])) == "44.5 10.6"
  expect heights(blur_panel([Widths { ..widths, sampling: 4.0 }], 12.0, false))
    == "1.0 3.9 5.0 12.0"

  // Where coarsening is judged to take the width from 1 to √10, nothing else costs any more.
  wide = Widths { ..widths, judged_channel: 0.0 }
  expect heights(signal_panel([Point { widths: wide, after_crossing: 1.0 }], true))
    == "100.0 50.0 50.0 28.1 17.4 17.4"
  expect heights(sacrifice_panel([wide])) == "65.1 43.8"
  expect heights(blur_panel([Widths { ..wide, sampling: 4.0 }], 12.0, false)) == "1.0 3.9 5.0 12.0"
}

fn heights(panel: Panel) -> Text {
  panel.series.map(each => each.values[0].to_fixed(1)).join(" ")
}

test "scattering is drawn only if its constants are given" {
  settings = octave_settings(plain_goal(), 2, 12)
  expect not svg(planning.plan_band(settings, octave())).contains("scatter")

  scattering = Scattering { a: -6.46, b: 0.154, c: 1.07, frequency_index: 3.86 }
  scattered = Settings { ..settings, constants: Constants { dispersion: 4000, scattering } }
  expect svg(planning.plan_band(scattered, octave())).contains("kept, if scattered")
}

test "crossing the band leaves a drift scan 0.704 of its signal at DM 3000" {
  settings = drift_scan().settings()
  band = drift_scan().bands[0]
  at_top = Settings { ..settings, range: Range { min_dm: 3000, max_dm: 3000 } }
  expect last_factor(planning.plan_band(at_top, band)) == "0.704"

  // Over the whole range, the last pulsar that's plotted is a little lower, between 2990 and 3000.
  expect last_factor(planning.plan_band(settings, band)) == "0.705"
}

// What's kept at the chart's right edge, as a share of what would be if crossing took no time.
fn last_factor(plan: Plan) -> Text {
  point = sensitivity.profile(plan, slices)[slices - 1]
  (kept(signal_panel([point], false))[0] / (100.0 * point.widths.shares().spaced)).to_fixed(3)
}

fn kept(panel: Panel) -> List<F64> {
  series = panel.series.first_where(each => each.label == "kept") else panic("it has no such label")
  series.values
}

test "a pulse that takes the whole observation to cross keeps nothing, and is still drawn" {
  settings = Settings {
    ..octave_settings(plain_goal(), 3, 1),
    range: Range { min_dm: 3, max_dm: 3 },
  }

  plan = planning.plan_band(settings, Band { ..high_octave(), observation_s: 0.004 })
  expect kept(signal_panel(sensitivity.profile(plan, slices), false)).all(percent => percent == 0.0)
  expect not svg(plan).contains("NaN")
}

type ShortDm = Dm where it <= 3

test "no more is kept than a perfect telescope would get from the time that's left" (
  max_dm: ShortDm,
  pulse_width_us: Microseconds,
) {
  settings = octave_settings(Goal { ..plain_goal(), pulse_width_us }, max_dm, 1)
  plan = planning.plan_band(settings, Band { ..octave(), observation_s: 0.009 })
  points = sensitivity.profile(plan, 16)
  for index, percent in kept(signal_panel(points, false)) {
    // The sweep across the band is that across one channel, for each of the four.
    time_left = 1.0 - 4.0 * points[index].widths.channel / 9000.0
    expect (percent / 100.0).powi(2) <= time_left + 1e-12
  }
}

test "any narrow range can be drawn" (
  goal: Goal,
  constants: Constants,
  band: Band,
  max_dm: Dm,
  span: u8,
) {
  range = Range { min_dm: Dm.units(max(max_dm.units - span, 0)), max_dm }
  settings = Settings {
    range,
    // No span needs more trials, so none goes undrawn for that.
    goal: Goal { ..helpers.goal_for(goal, range), max_trials: 256 },
    constants,
    memory: Memory { batch_mib: 1_000_000_000_000 },
  }

  plan = planning.plan_band(settings, Band { ..band, name: "any" }) catch _ { return }
  drawn = svg(plan)
  expect not drawn.contains("NaN") and not drawn.contains("inf")
}

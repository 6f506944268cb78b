import ./helpers { octave, octave_settings, plain_goal }
import ./survey { Band, Constants, Dm, Goal, Memory, Range, Scattering, Settings }

test "the panels show what's kept, and what each choice sacrifices" {
  // The widths are 4, then 5 with coarsening, and 13 with spacing.
  widths = Widths {
    pulse: 1.0,
    sampling: 0.0,
    channel: F64(15).sqrt(),
    coarsening: 3.0,
    spacing: 12.0,
    scattering: 0.0,
  }

  expect heights(signal_panel([widths], false)) == "100.0 50.0 44.7 27.7"
  expect heights(sacrifice_panel([widths])) == "44.5 10.6"
  expect heights(blur_panel([Widths { ..widths, sampling: 4.0 }], 12.0, false))
    == "1.0 3.9 5.0 12.0"
}

fn heights(panel: Panel) -> Text {
  panel.series.map(each => each.values[0].to_fixed(1)).join(" ")
}

test "scattering is drawn only if its constants are given" {
  settings = octave_settings(plain_goal(), 2, 12)
  expect not svg(planning.plan_band(settings, octave())).contains("scatter")

  scattering = Scattering { a: -6.46, b: 0.154, c: 1.07, frequency_index: 3.86 }
  scattered = Settings { ..settings, constants: Constants { dispersion: 4000, scattering } }
  expect svg(planning.plan_band(scattered, octave())).contains("kept, if scattered")
}

test "any narrow range can be drawn" (
  goal: Goal,
  constants: Constants,
  band: Band,
  max_dm: Dm,
  span: u8,
) {
  settings = Settings {
    range: Range { min_dm: Dm.units(max(max_dm.units - span, 0)), max_dm },
    goal,
    constants,
    memory: Memory { batch_mib: 1_000_000_000_000 },
  }

  plan = planning.plan_band(settings, Band { ..band, name: "any" }) catch _ { return }
  drawn = svg(plan)
  expect not drawn.contains("NaN") and not drawn.contains("inf")
}

// The bands, goals and generated types that several modules' tests share.
import ./blur { Widths }
import ./survey { Band, Constants, Dm, Goal, Mebibytes, Memory, Range, Settings }

// Generated inputs that keep a search of octave() short.
pub type SmallDm = Dm where it <= 30
pub type Nanoseconds = Int where 3 <= it <= 60
pub type WholePercent = Int where 0 <= it <= 500

// With a dispersion constant of 4000, each unit of DM sweeps across this band in exactly 3 ms.
pub fn octave() -> Band {
  Band {
    name: "octave",
    low_mhz: 1000,
    high_mhz: 2000,
    channels: 4,
    sample_us: 100,
    observation_s: 100,
  }
}

// With the same constant, the sweep is 4/3 ms, which no decimal holds exactly.
pub fn high_octave() -> Band { Band { ..octave(), low_mhz: 1500, high_mhz: 3000 } }

pub fn plain_goal() -> Goal {
  Goal { pulse_width_us: 1000, spacing_blur_us: 300, sampling_loss_percent: 0 }
}

// For a search of octave() from DM 0.
pub fn octave_settings(goal: Goal, max_dm: Dm, batch_mib: Mebibytes) -> Settings {
  Settings {
    range: Range { min_dm: 0, max_dm },
    goal,
    constants: Constants { dispersion: 4000 },
    memory: Memory { batch_mib },
  }
}

// Leaves out the goal's unit if the range is too high for one, which the settings would refuse.
pub fn goal_for(goal: Goal, range: Range) -> Goal {
  Goal { ..goal, step_unit: if range.has_room_for_steps() { goal.step_unit } else { none } }
}

// A pulse of 1 µs that's 4 as it's recorded, 5 with coarsening, and 13 with spacing.
pub fn whole_widths() -> Widths {
  Widths {
    pulse: 1.0,
    sampling: 0.0,
    channel: F64(15).sqrt(),
    judged_channel: F64(15).sqrt(),
    coarsening: 3.0,
    spacing: 12.0,
  }
}

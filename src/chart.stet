// The sensitivity chart for one band.
import markup
import ./blur { Widths }
import ./planning { Plan }
import ./plot { Panel, Series, Span }
import ./sensitivity { Point }
import ./summary
import ./title

const slices = 320
const title_left = 80
const title_room = plot.page_width - title_left - 10
const panel_pitch = plot.panel_height + 66

// Each cause has the same color in every panel.
table Cause  | color: Str {
  kept       | "#a9d3ee"
  telescope  | "#d9d9d9"
  crossing   | "#2a9d8f"
  channel    | "#777777"
  sampling   | "#c2410c"
  spacing    | "#f0b429"
  scattering | "#7e3f98"
  pulse      | "#1f77b4"
}

fn Cause.series(self, label: Str, style: plot.Style, take values: List<F64>) -> Series {
  Series { label, color: @color, style, values }
}

fn signal_panel(points: [Point], has_scattering: Bool) -> Panel {
  recorded = points.map(point => 100.0 * point.widths.shares().recorded)
  shares = points.map(point => point.searchable_shares())
  var series: List<Series> = [
    Cause.telescope.series("lost in the telescope", :area, shares.map(_ => 100.0)),
    Cause.crossing.series("lost crossing the band", :area, recorded),
    Cause.sampling.series("lost to coarser sampling", :area, shares.map(s => 100.0 * s.recorded)),
    Cause.spacing.series("lost to trial spacing", :area, shares.map(s => 100.0 * s.coarsened)),
    Cause.kept.series("kept", :area, shares.map(s => 100.0 * s.spaced)),
  ]
  if has_scattering {
    scattered = shares.map(s => 100.0 * s.scattered)
    series.push(Cause.scattering.series("kept, if scattered", :dashed, scattered))
  }

  Panel {
    title: "Signal-to-noise, as a share of a perfect telescope's",
    axis: :percent(100.0),
    series,
  }
}

fn sacrifice_panel(profile: [Widths]) -> Panel {
  shares = profile.map(widths => widths.shares())
  both = shares.map(s => 100.0 * s.plan_loss())
  coarsening = shares.map(s => 100.0 * s.coarsening_loss())
  Panel {
    title: "What this plan sacrifices, of the signal that the telescope records",
    axis: plot.percent_axis(both.max() else panic("a profile has slices")),
    series: [
      Cause.spacing.series("trial spacing", :area, both),
      Cause.sampling.series("coarser sampling", :area, coarsening),
    ],
  }
}

fn blur_panel(profile: [Widths], fixed_allowance: F64, has_scattering: Bool) -> Panel {
  sampling = profile.map(w => w.sampling.hypot(w.coarsening))
  var series: List<Series> = [
    Cause.pulse.series("the pulse's own width", :line, profile.map(w => w.pulse)),
    Cause.channel.series("smearing in a channel", :line, profile.map(w => w.channel)),
    Cause.sampling.series("sampling", :line, sampling),
    Cause.spacing.series("trial spacing", :line, profile.map(w => w.spacing)),
  ]

  // Scattering spans too many decades to set the scale.
  widest = series.flat_map(each => each.values).max() else panic("a profile has slices")
  narrowest = min(min(profile[0].pulse, profile[0].sampling), fixed_allowance)
  high = widest.log10().floor().to_int_clamped() + 1
  low = narrowest.log10().ceil().to_int_clamped() - 1
  if has_scattering {
    series.push(Cause.scattering.series("scattering", :dashed, profile.map(w => w.scattering)))
  }

  Panel { title: "Where the blur comes from", axis: :logarithmic(low, high), series }
}

// A strip with a block for each batch, which is numbered if there's room.
fn batch_strip(plan: Plan, span: Span, top: Int) -> Html {
  var blocks = List<Html>()
  for index, batch in plan.batches {
    (from, to) = span.edges(F64(plan.bottom_of(batch)), F64(plan.top_of(batch)))
    if from == to { continue }  // It's too thin to see.
    color = if index % 2 == 0 { "#cfd8e3" } else { "#eef2f6" }
    blocks.push("<path d='M{from} {top}H{to}v20H{from}z' fill='{color}'/>")

    number = "{index + 1}"
    if to - from > 8.0 * F64(number.size) + 2.0 {
      middle = ((from + to) / 2.0).round_to(1)
      blocks.push("<text x='{middle}' y='{top + 14}' text-anchor='middle'>{number}</text>")
    }
  }

  "<text x='72' y='{top + 14}' text-anchor='end'>batch</text>{blocks}"
}

// Returns the title's lines, and the baseline of the last.
fn draw_title(headline: Str) -> (List<Html>, Int) {
  var drawn = List<Html>(), y = 10
  for line in title.wrap(headline, title_room) {
    y += title.line_height
    drawn.push("""
      <text x="{title_left}" y="{y}" font-size="{title.font_size}" font-weight="bold">{line}</text>
      """)
  }

  (drawn, y)
}

pub fn svg(plan: Plan) -> Text {
  points = sensitivity.profile(plan, slices)
  profile = points.map(point => point.widths)
  has_scattering = plan.settings.constants.scattering is not none
  span = Span { low: F64(plan.settings.range.min_dm), high: F64(plan.settings.range.max_dm) }
  panels = [
    signal_panel(points, has_scattering),
    sacrifice_panel(profile),
    blur_panel(profile, F64(plan.settings.goal.spacing_blur_us), has_scattering),
  ]

  // Everything below the title moves down to make room for it.
  (heading, baseline) = draw_title(summary.headline(plan))
  first_panel_top = baseline + 66
  var drawn = List<Html>()
  for i, panel in panels {
    drawn.push(panel.draw(span, first_panel_top + i * panel_pitch))
  }

  strip_top = first_panel_top + panels.size * panel_pitch - 34
  height = strip_top + 64
  pulse = plan.settings.goal.pulse_width_us.text().without_trailing_zeros()
  page: Html = """
    <svg xmlns="http://www.w3.org/2000/svg" viewBox="0 0 {plot.page_width} {height}" width="{plot.page_width}" font-family="sans-serif" font-size="12" fill="#222">
    <rect width="100%" height="100%" fill="#fff"/>
    {heading}
    <text x="{title_left}" y="{baseline + 21}" font-size="13" fill="#555">For a {pulse} µs pulse, from the pulsar near each DM that the plan serves worst</text>
    {drawn}
    {batch_strip(plan, span, strip_top)}
    <text x="400" y="{strip_top + 44}" font-size="13" text-anchor="middle">Dispersion measure (pc/cm³)</text>
    </svg>

    """
  page.text()
}

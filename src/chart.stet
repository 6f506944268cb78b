// The sensitivity chart for one band.
import markup
import ./blur { Widths }
import ./planning { Plan }
import ./plot { Panel, Series, Span }
import ./sensitivity { Point }
import ./summary
import ./title

const slices = 320  // A point for every two pixels of a panel's width.

// The page's layout in pixels, from the top down. Text is placed by its baseline.
const title_margin = 10  // Above the title, and to its right.
const title_room = plot.page_width - plot.left_margin - title_margin
const title_to_subtitle = 21
const above_panel = 66  // Room for its heading, and for the subtitle or ticks that come before it.
const panel_pitch = above_panel + plot.panel_height
const above_strip = 32  // Room for the last panel's ticks.
const strip_height = 20
const strip_to_number = 14
const strip_to_caption = 44
const below_caption = 20

// A batch is only numbered if its block is wider than its digits and this padding.
const digit_width = 8.0
const number_padding = 2.0

// Each cause has the same color in every panel.
table Cause  | color: Str {
  kept       | "#a9d3ee"
  telescope  | "#d9d9d9"
  crossing   | "#2a9d8f"
  channel    | "#777777"
  sampling   | "#c2410c"
  spacing    | "#f0b429"
  scattering | "#7e3f98"
  pulse      | "#1f77b4"
}

fn Cause.series(self, label: Str, style: plot.Style, take values: List<F64>) -> Series {
  Series { label, color: @color, style, values }
}

fn signal_panel(points: [Point], has_scattering: Bool) -> Panel {
  recorded = points.map(point => 100.0 * point.widths.shares().recorded)
  shares = points.map(point => point.searchable_shares())
  var series: List<Series> = [
    Cause.telescope.series("lost in the telescope", :area, shares.map(_ => 100.0)),
    Cause.crossing.series("lost crossing the band", :area, recorded),
    Cause.sampling.series("lost to coarser sampling", :area, shares.map(s => 100.0 * s.recorded)),
    Cause.spacing.series("lost to trial spacing", :area, shares.map(s => 100.0 * s.coarsened)),
    Cause.kept.series("kept", :area, shares.map(s => 100.0 * s.spaced)),
  ]
  if has_scattering {
    scattered = shares.map(s => 100.0 * s.scattered)
    series.push(Cause.scattering.series("kept, if scattered", :dashed, scattered))
  }

  Panel {
    title: "Signal-to-noise, as a share of a perfect telescope's",
    axis: :percent(100.0),
    series,
  }
}

fn sacrifice_panel(profile: [Widths]) -> Panel {
  shares = profile.map(widths => widths.shares())
  both = shares.map(s => 100.0 * s.plan_loss())
  coarsening = shares.map(s => 100.0 * s.coarsening_loss())
  Panel {
    title: "What this plan sacrifices, of the signal that the telescope records",
    axis: plot.percent_axis(both.max() else panic("a profile has slices")),
    series: [
      Cause.spacing.series("trial spacing", :area, both),
      Cause.sampling.series("coarser sampling", :area, coarsening),
    ],
  }
}

fn blur_panel(profile: [Widths], fixed_allowance: F64, has_scattering: Bool) -> Panel {
  sampling = profile.map(w => w.sampling.hypot(w.coarsening))
  var series: List<Series> = [
    Cause.pulse.series("the pulse's own width", :line, profile.map(w => w.pulse)),
    Cause.channel.series("smearing in a channel", :line, profile.map(w => w.channel)),
    Cause.sampling.series("sampling", :line, sampling),
    Cause.spacing.series("trial spacing", :line, profile.map(w => w.spacing)),
  ]

  // Scattering spans too many decades to set the scale.
  widest = series.flat_map(each => each.values).max() else panic("a profile has slices")
  narrowest = min(min(profile[0].pulse, profile[0].sampling), fixed_allowance)
  high = widest.log10().floor().to_int_clamped() + 1
  low = narrowest.log10().ceil().to_int_clamped() - 1
  if has_scattering {
    series.push(Cause.scattering.series("scattering", :dashed, profile.map(w => w.scattering)))
  }

  Panel { title: "Where the blur comes from", axis: :logarithmic(low, high), series }
}

// A strip with a block for each batch, which is numbered if there's room.
fn batch_strip(plan: Plan, span: Span, top: Int) -> Html {
  baseline = top + strip_to_number
  var blocks = List<Html>()
  for index, batch in plan.batches {
    (from, to) = span.edges(F64(plan.bottom_of(batch)), F64(plan.top_of(batch)))
    if from == to { continue }  // It's too thin to see.
    color = if index % 2 == 0 { "#cfd8e3" } else { "#eef2f6" }
    blocks.push("<path d='M{from} {top}H{to}v{strip_height}H{from}z' fill='{color}'/>")

    number = "{index + 1}"
    if to - from > digit_width * F64(number.size) + number_padding {
      middle = ((from + to) / 2.0).round_to(1)
      blocks.push("<text x='{middle}' y='{baseline}' text-anchor='middle'>{number}</text>")
    }
  }

  "<text x='{plot.labels_right}' y='{baseline}' text-anchor='end'>batch</text>{blocks}"
}

// Returns the title's lines, and the baseline of the last.
fn draw_title(headline: Str) -> (List<Html>, Int) {
  var drawn = List<Html>(), y = title_margin
  for line in title.wrap(headline, title_room) {
    y += title.line_height
    drawn.push("""
      <text x="{plot.left_margin}" y="{y}" font-size="{title.font_size}" font-weight="bold">{line}</text>
      """)
  }

  (drawn, y)
}

pub fn svg(plan: Plan) -> Text {
  points = sensitivity.profile(plan, slices)
  profile = points.map(point => point.widths)
  has_scattering = plan.settings.constants.scattering is not none
  span = Span { low: F64(plan.settings.range.min_dm), high: F64(plan.settings.range.max_dm) }
  panels = [
    signal_panel(points, has_scattering),
    sacrifice_panel(profile),
    blur_panel(profile, F64(plan.settings.goal.spacing_blur_us), has_scattering),
  ]

  // Everything below the title moves down to make room for it.
  (heading, baseline) = draw_title(summary.headline(plan))
  var drawn = List<Html>()
  for i, panel in panels {
    drawn.push(panel.draw(span, baseline + above_panel + i * panel_pitch))
  }

  strip_top = baseline + panels.size * panel_pitch + above_strip
  caption_baseline = strip_top + strip_to_caption
  height = caption_baseline + below_caption
  pulse = plan.settings.goal.pulse_width_us.text().without_trailing_zeros()
  page: Html = """
    <svg xmlns="http://www.w3.org/2000/svg" viewBox="0 0 {plot.page_width} {height}" width="{plot.page_width}" font-family="sans-serif" font-size="12" fill="#222">
    <rect width="100%" height="100%" fill="#fff"/>
    {heading}
    <text x="{plot.left_margin}" y="{baseline + title_to_subtitle}" font-size="13" fill="#555">For a {pulse} µs pulse, from the pulsar near each DM that the plan serves worst</text>
    {drawn}
    {batch_strip(plan, span, strip_top)}
    <text x="{plot.center}" y="{caption_baseline}" font-size="13" text-anchor="middle">Dispersion measure (pc/cm³)</text>
    </svg>

    """
  page.text()
}

// Draws stacked panels that share a horizontal axis, as SVG.
import markup

// In pixels. The axis's labels are in the left margin, and the legend is to the right of the panel.
pub const page_width = 960
pub const left_margin = 80
pub const panel_height = 190
const left = F64(left_margin)
const right = 720.0
pub const center = (left + right) / 2.0
pub const labels_right = left - 8.0  // Labels in the margin end just short of the panel.

// A logarithmic axis has its ends as powers of ten.
pub type Axis = percent(top: F64) | logarithmic(low: Int, high: Int)

pub type Style = area | line | dashed

// The values are evenly spaced from the left edge to the right. An area is filled down to the
// panel's floor, so list the tallest first.
pub data Series { label: Text, color: Text, style: Style, values: List<F64> }

pub data Panel { title: Text, axis: Axis, series: List<Series> }

// The ends of the horizontal axis.
pub data Span { low: F64, high: F64 }

// `position` runs from 0 to 1 along its axis.
data Tick { position: F64, label: Text }

// Where `from` and `to` fall on the page. If the span is a single value, that fills the width.
pub fn Span.edges(self, from: F64, to: F64) -> (F64, F64) {
  if @high == @low { return (left, right) }
  (across(@position(from)).round_to(1), across(@position(to)).round_to(1))
}

fn Span.position(self, value: F64) -> F64 { (value - @low) / (@high - @low) }

fn across(position: F64) -> F64 { left + (right - left) * position }

// Returns 1, 2 or 5 times a power of ten, which divides `length` into at most six parts.
fn round_step(length: F64) -> F64 {
  power = F64(10).pow((length / 6.0).log10().floor())
  power * ([1.0, 2.0, 5.0].first_where(step => length <= 6.0 * step * power) else 10.0)
}

fn Span.ticks(self, unit: Str) -> List<Tick> {
  if @high == @low {
    return [Tick { position: 0.5, label: "{@low.without_exponent()}{unit}" }]
  }

  step = round_step(@high - @low)
  places = max(-(step.log10() + 1e-9).floor().to_int_clamped(), 0)
  var ticks = List<Tick>(), value = (@low / step - 1e-3).ceil().abs() * step
  while value <= @high + step * 1e-3 {
    ticks.push(Tick { position: @position(value), label: "{value.to_fixed(places)}{unit}" })
    value += step
  }

  ticks
}

// Returns an axis that ends on a round number, and shows at least `most` percent.
pub fn percent_axis(most: F64) -> Axis {
  top = max(most, 0.01)
  :percent((top / round_step(top)).ceil() * round_step(top))
}

fn microseconds_label(power: Int) -> Text {
  (unit, unit_power) = if power >= 6 {
    ("s", 6)
  } else if power >= 3 {
    ("ms", 3)
  } else {
    ("µs", 0)
  }

  "{F64.from_decimal(1, power - unit_power)} {unit}"
}

fn Axis.ticks(self) -> List<Tick> {
  match self {
    :percent(top) => Span { low: 0.0, high: top }.ticks("%")
    :logarithmic(low, high) => List.filled_by(high - low + 1, i => {
      Tick { position: F64(i) / F64(high - low), label: microseconds_label(low + i) }
    })
  }
}

// A value that's off the scale is put just outside the panel, where it's clipped.
fn Axis.position(self, value: F64) -> F64 {
  position = match self {
    :percent(top) => value / top
    :logarithmic(low, high) => (value.log10() - F64(low)) / F64(high - low)
  }

  position.clamp(-0.05, 1.05)
}

fn height_of(position: F64) -> F64 { (F64(panel_height) * (1.0 - position)).round_to(1) }

fn Series.stroke(self, points: Str) -> Html {
  dashes = if @style is :dashed { "6 4" } else { "none" }
  """
    <polyline points="{points}" fill="none" stroke="{@color}" stroke-width="2" stroke-dasharray="{dashes}"/>
    """
}

fn Series.draw(self, axis: Axis) -> Html {
  var points = ""
  for i, value in @values {
    x = across(F64(i) / F64(@values.size - 1)).round_to(1)
    points.add("{x},{height_of(axis.position(value))} ")
  }

  if @style is not :area { return @stroke(points) }
  """
    <polygon points="{points}{right},{panel_height} {left},{panel_height}" fill="{@color}"/>
    """
}

fn Series.legend(self, row: Int) -> Html {
  y = 10 + 22 * row
  swatch: Html = if @style is :area {
    "<rect x='{right + 16.0}' y='{y - 7}' width='20' height='14' fill='{@color}'/>"
  } else {
    @stroke("{right + 16.0},{y} {right + 36.0},{y}")
  }

  "{swatch}<text x='{right + 44.0}' y='{y + 4}'>{@label}</text>"
}

// `top` is where the plotted area starts on the page, with the title above it.
pub fn Panel.draw(self, span: Span, top: Int) -> Html {
  var marks = List<Html>()
  for tick in @axis.ticks() {
    y = height_of(tick.position)
    marks.push("""
      <path d="M{left} {y}H{right}" stroke="#000" stroke-opacity="0.1"/>
      <text x="{labels_right}" y="{y + 4.0}" text-anchor="end">{tick.label}</text>
      """)
  }

  for tick in span.ticks("") {
    x = across(tick.position).round_to(1)
    marks.push("""
      <path d="M{x} {panel_height}v5" stroke="#666"/>
      <text x="{x}" y="{panel_height + 19}" text-anchor="middle">{tick.label}</text>
      """)
  }

  for row, series in @series { marks.push(series.legend(row)) }
  curves = @series.map(series => series.draw(@axis))
  """
    <g transform="translate(0 {top})">
    <text x="{left}" y="-10" font-size="14" font-weight="bold">{@title}</text>
    <svg width="{page_width}" height="{panel_height}">{curves}</svg>
    <rect x="{left}" width="{right - left}" height="{panel_height}" fill="none" stroke="#666"/>
    {marks}
    </g>

    """
}

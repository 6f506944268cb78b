fn labels(ticks: [Tick]) -> Text { ticks.map(tick => tick.label).join(", ") }

test "ticks fall on round numbers" {
  expect labels(Span { low: 0.0, high: 1000.0 }.ticks("")) == "0, 200, 400, 600, 800, 1000"
  expect labels(Span { low: 26.65, high: 26.9 }.ticks(""))
    == "26.65, 26.70, 26.75, 26.80, 26.85, 26.90"
  expect labels(Span { low: 26.7, high: 26.7 }.ticks("")) == "26.7"
  expect labels(percent_axis(4.4).ticks()) == "0%, 1%, 2%, 3%, 4%, 5%"
  expect labels(Axis.logarithmic(-1, 3).ticks()) == "0.1 µs, 1 µs, 10 µs, 100 µs, 1 ms"
}

test "values are drawn from left to right, and upward" {
  series = Series { label: "", color: "red", style: :line, values: [0.0, 5.0, 10.0] }
  expect series.draw(:percent(10.0)).text().contains(`"80,190 400,95 720,0 "`)
}

// The chart: bean temperature above, its rate of rise below, and a line at each milestone. The
// favorite is drawn behind the batch, lined up with it.
import extra/tui { Frame, Style }
import ./curve { Curve }
import ./favorite { Guide }
import ./plot { Area, Scale, dots_across }
import ./reading { Second, as_float }
import ./roast { Roast }

pub const temperature_style = Style { color: :yellow, bold: true }
pub const rate_style = Style { color: :cyan, bold: true }
pub const favorite_style = Style { color: :magenta }
const grid_style = Style { dim: true }

pub const least_columns = 20
pub const least_rows = 9

// The columns to the left of the plots, for their scales.
const margin = 5

// A chart begins with room for this many seconds, and grows a minute at a time.
const least_span = 600

// Draws nothing if the frame is too small to be read.
pub fn draw(edit frame: Frame, roast: Roast, length: Second, guide: Guide?) {
  if frame.columns < least_columns or frame.rows < least_rows { return }

  // There's a row of labels above each plot, and one for the times.
  columns = frame.columns - margin
  rate_rows = max((frame.rows - 3) * 2 / 5, 3)
  upper = Area { left: margin, top: 1, columns, rows: frame.rows - 3 - rate_rows }
  lower = Area { left: margin, top: upper.rows + 2, columns, rows: rate_rows }

  favorite_end = guide.map(lined_up => lined_up.alignment.batch_time(lined_up.favorite.length))
  span = max(least_span, (max(length, favorite_end else 0) + 30).round_up(60))
  times = List.filled_by(columns * dots_across, x => x * span / (columns * dots_across - 1))
  temperatures = times.map(second => temperature(roast.curve, second))
  rates = times.map(second => rate(roast.curve, second))
  favorite_temperatures = times.map(second => (try guide).temperature_at(try Second.of(second)))
  favorite_rates = times.map(second => (try guide).rate_at(try Second.of(second)))

  draw_times(edit frame, upper, span)
  draw_milestones(edit frame, upper, span, roast)
  frame.put(0, lower.top - 1, "°/min", rate_style)
  frame.put(0, 0, "Beans", temperature_style)

  heat = temperature_scale(temperatures + favorite_temperatures, upper.rows)
  draw_scale(edit frame, upper, heat)
  plot.draw_line(edit frame, upper, heat, favorite_temperatures, favorite_style)
  plot.draw_line(edit frame, upper, heat, temperatures, temperature_style)

  speed = rate_scale(rates + favorite_rates, lower.rows)
  draw_scale(edit frame, lower, speed)
  plot.draw_line(edit frame, lower, speed, favorite_rates, favorite_style)
  plot.draw_line(edit frame, lower, speed, rates, rate_style)
}

fn temperature(curve: Curve, second: Int) -> F64? { curve.temperature_at(try Second.of(second)) }

fn rate(curve: Curve, second: Int) -> F64? {
  if second > (try curve.readings.last()).second { none } else { curve.trend_at(second)?.rate }
}

fn temperature_scale(values: [F64?], rows: Size) -> Scale {
  known = values.filter_map(each => each)
  Scale.covering(min(known.min() else 100.0, 100.0), max(known.max() else 0.0, 210.0), rows, 2.5)
}

// The rates in the plunge before the low point would flatten the rest, so they're off the scale.
fn rate_scale(values: [F64?], rows: Size) -> Scale {
  Scale.covering(0.0, max(values.filter_map(each => each).max() else 0.0, 20.0), rows, 0.5)
}

// Returns the least of 1, 2, 5, 10, 20, 50 and so on that's no less than this.
fn round_step(least: F64) -> Int {
  var power = 1
  loop {
    for factor in [1, 2, 5] {
      if F64(factor * power) >= least { return factor * power }
    }

    power *= 10
  }
}

// Labels every other row.
fn draw_scale(edit frame: Frame, area: Area, scale: Scale) {
  for height in 0..area.rows {
    value = scale.bottom + scale.per_row * F64(height)
    label = if value % (2.0 * scale.per_row) == 0.0 { "{value.to_fixed(0)}┤" } else { "│" }
    frame.put(0, area.top + area.rows - 1 - height, label.pad_start(margin), grid_style)
  }
}

fn column_of(area: Area, span: Int, second: Int) -> Int {
  area.left + second * (area.columns * dots_across - 1) / span / dots_across
}

fn draw_times(edit frame: Frame, area: Area, span: Int) {
  // Each label gets at least six columns.
  minutes = round_step(F64(span) / 60.0 * 6.0 / F64(area.columns))
  var minute = 0
  while minute * 60 <= span {
    label = "{minute}:00"
    column = column_of(area, span, minute * 60)
    if column + label.size <= frame.columns { frame.put(column, frame.rows - 1, label, grid_style) }

    minute += minutes
  }
}

fn draw_milestones(edit frame: Frame, area: Area, span: Int, roast: Roast) {
  marks = roast.marks

  // A label that would run into the one before it moves along.
  var free = margin + 1
  for (when, label) in [
    (roast.low_point, "low"),
    (marks.yellowing, "yellow"),
    (marks.first_crack, "crack"),
    (marks.tipped, "out"),
  ] {
    column = column_of(area, span, when else continue)
    for row in 1..frame.rows - 1 { frame.put(column, row, "┊", grid_style) }
    start = max(column - label.size / 2, free)
    frame.put(start, 0, label, Style {})
    free = start + label.size + 1
  }
}

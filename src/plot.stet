// Draws lines in braille characters, each of which has two columns and four rows of dots.
import extra/tui { Frame, Style }

pub const dots_across = 2
pub const dots_down = 4

// `bottom` is the value at the middle of a plot's lowest row.
pub data Scale { bottom: F64, per_row: F64 }

// Returns the finest scale that covers this range, with a multiple of `unit` for each row.
pub fn Scale.covering(low: F64, high: F64, rows: Size, unit: F64) -> Scale {
  require rows >= 3, low < high

  var per_row = ((high - low) / F64(rows - 1) / unit).ceil() * unit
  loop {
    bottom = (low / per_row).floor() * per_row
    if bottom + per_row * F64(rows - 1) >= high { return Scale { bottom, per_row } }
    per_row += unit
  }
}

// The cells that a plot takes up in a frame.
pub data Area { left: Size, top: Size, columns: Size, rows: Size }

// Returns the row of dots for a value, counted from the top. One that's off the scale is just
// outside the area.
fn Scale.dot_row(self, value: F64, rows: Size) -> Int {
  dots = rows * dots_down
  above_bottom = (value - @bottom) / @per_row * F64(dots_down)
  (F64(dots - dots_down / 2) - above_bottom).floor().to_int_clamped(-1, dots)
}

const dot_bits: [[u8; 4]; 2] = [[0x01, 0x02, 0x04, 0x40], [0x08, 0x10, 0x20, 0x80]]
const blank_braille = 0x2800

// Draws a value for each column of dots, and leaves a gap where there's none. A cell has only one
// color, so a line replaces what was drawn in the cells that it crosses.
pub fn draw_line(edit frame: Frame, area: Area, scale: Scale, values: [F64?], style: Style) {
  require values.size == area.columns * dots_across

  var cells = Map<(Int, Int), u8>(), previous: Int? = none
  for x, value in values {
    current = value.map(known => scale.dot_row(known, area.rows))
    if current is some(y) {
      // A steep line is filled in, up to the dot before.
      start = previous else y
      from = start + (y - start).sign()
      for dot in max(min(from, y), 0)..min(max(from, y) + 1, area.rows * dots_down) {
        edit cell = cells.get_or_insert((x / dots_across, dot / dots_down), 0)
        cell |= dot_bits[x % dots_across][dot % dots_down]
      }
    }

    previous = current
  }

  for (column, row), bits in cells {
    char = Char.of(u32(blank_braille + Int(bits))) else panic("every pattern has a character")
    frame.put(area.left + column, area.top + row, "{char}", style)
  }
}

fn drawn(values: [F64?]) -> List<Text> {
  area = Area { left: 0, top: 0, columns: values.size / dots_across, rows: 1 }
  var frame = Frame.new((area.columns, 2))
  draw_line(edit frame, area, Scale { bottom: 1.5, per_row: 4.0 }, values, Style {})
  frame.text().trim_end().lines().map(line => Text(line))
}

test "a line climbs a dot at a time" { expect drawn([0.0, 1.0, 2.0, 3.0]) == ["⡠⠊"] }
test "a jump is joined up, and a gap isn't" { expect drawn([0.0, 3.0, none, 0.0]) == ["⡸⢀"] }
test "a line stays inside its area" { expect drawn([3.0, 1e9, 1e9, -1e9]) == ["⠁⢸"] }

test "a scale has round rows, and reaches both ends" {
  expect Scale.covering(102.0, 220.0, 11, 2.5) == Scale { bottom: 100.0, per_row: 12.5 }
  expect Scale.covering(-1.0, 20.0, 3, 0.5) == Scale { bottom: -20.0, per_row: 20.0 }
}

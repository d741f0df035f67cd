// The two countdowns. Each target always has its own, so neither time can hide the other.
import extra/term_ui as ui
import extra/tui { Style }
import ./finish { Due, Finish, Targets }
import ./reading { Second, as_float, degrees_text, time_text }

// Digits that can be read from beside the drum.
table glyph(char: Char) -> [Str; 3] {
  '0'  => ["┏━┓", "┃ ┃", "┗━┛"]
  '1'  => [" ┓ ", " ┃ ", " ┻ "]
  '2'  => ["╺━┓", "┏━┛", "┗━╸"]
  '3'  => ["╺━┓", " ━┫", "╺━┛"]
  '4'  => ["╻ ╻", "┗━┫", "  ╹"]
  '5'  => ["┏━╸", "┗━┓", "╺━┛"]
  '6'  => ["┏━╸", "┣━┓", "┗━┛"]
  '7'  => ["╺━┓", "  ┃", "  ╹"]
  '8'  => ["┏━┓", "┣━┫", "┗━┛"]
  '9'  => ["┏━┓", "┗━┫", "╺━┛"]
  ':'  => [" ", ":", " "]
  '+'  => ["   ", "╺╋╸", "   "]
  else => ["   ", "╺━╸", "   "]
}

// The finishing time goes in this column, after the large digits.
const detail_column = 20

// How many rows `show_small` takes, if it has them.
pub const small_rows = 3

// Draws a row for each target, worded to fit in this many columns.
pub fn show_small(finish: Finish, targets: Targets, now: Second, columns: Size, rows: Size) {
  // **Both finishing times are drawn,** each in a row that fits.
  claim any ui.label(row) returned _ { shows(row, finish.by_temperature, columns) }
  claim any ui.label(row) returned _ { shows(row, finish.by_final_phase, columns) }

  (heat, phase) = small_text(finish, targets, now, columns)
  ui.label(heat, style: style_of(finish.by_temperature, now))
  ui.label(phase, style: style_of(finish.by_final_phase, now))
  if rows >= small_rows { ui.label(difference(finish), style: Style { dim: true }) }
}

// The row ends with the finishing time, if there is one. It isn't cut off, as long as there are
// seven columns more than the time itself takes.
pub spec fn shows(row: Str, due: Due, columns: Int) -> Bool {
  if due is :exactly(second) | :about(second) {
    row.ends_with(time_text(second))
      and (row.char_count() <= columns or columns < time_text(second).size + 7)
  } else {
    true
  }
}

// A narrow screen loses the targets, and then the time left. The finishing times always stay.
fn small_text(finish: Finish, targets: Targets, now: Second, columns: Size) -> (Text, Text) {
  claim shows(result.0, finish.by_temperature, columns)
  claim shows(result.1, finish.by_final_phase, columns)

  (heat_title, phase_title) = titles(targets)
  for (first, second) in [(heat_title.pad_end(18), phase_title.pad_end(18)), ("Temp ", "Final")] {
    heat = counting_row(first, finish.by_temperature, now)
    phase = counting_row(second, finish.by_final_phase, now)
    if max(heat.char_count(), phase.char_count()) <= columns { return (heat, phase) }
  }

  ("Temp  {brief(finish.by_temperature)}", "Final {brief(finish.by_final_phase)}")
}

fn counting_row(title: Str, due: Due, now: Second) -> Text {
  "{title} {time_left(due, now).pad_start(6)}  {detail(due)}"
}

fn titles(targets: Targets) -> (Text, Text) {
  heat = targets.temperature.map(target => degrees_text(as_float(target))) else ""
  ("Temperature {heat}", "Final phase {targets.final_phase.map(target => "{target}") else ""}")
}

// A time that's hours away may leave no room beside the large digits.
pub fn fits_large(finish: Finish, now: Second, columns: Size) -> Bool {
  large_text(finish.by_temperature, now)[1].char_count() <= columns
    and large_text(finish.by_final_phase, now)[1].char_count() <= columns
}

pub fn show_large(finish: Finish, targets: Targets, now: Second) {
  // **Both finishing times are drawn,** each in a row that fits wherever `fits_large` says so.
  claim every columns: Size {
    if fits_large(finish, now, columns) {
      any ui.label(row) returned _ { shows(row, finish.by_temperature, columns) }
    }
  }

  claim every columns: Size {
    if fits_large(finish, now, columns) {
      any ui.label(row) returned _ { shows(row, finish.by_final_phase, columns) }
    }
  }

  (heat_title, phase_title) = titles(targets)
  one_large(heat_title, finish.by_temperature, now)
  one_large(phase_title, finish.by_final_phase, now)
  ui.label(difference(finish), style: Style { dim: true })
}

fn one_large(title: Str, due: Due, now: Second) {
  ui.label(title)
  for row in large_text(due, now) { ui.label(row, style: style_of(due, now)) }
}

fn large_text(due: Due, now: Second) -> [Text; 3] {
  claim if due.second() is some(second) { result[1].ends_with(time_text(second)) }

  left = time_left(due, now)
  [
    large_row(left, 0),
    "{large_row(left, 1).pad_end(detail_column - 1)} {detail(due)}",
    large_row(left, 2),
  ]
}

fn large_row(digits: Str, row: Size) -> Text { digits.chars.map(char => glyph(char)[row]).join("") }

// A firm time that has passed counts up. A forecast that has passed stays at zero.
fn time_left(due: Due, now: Second) -> Text {
  match due {
    :exactly(second) if second < now => "+{time_text(now - second)}"
    :exactly(second) | :about(second) => time_text(max(second - now, 0))
    :unknown(_) => "-:--"
  }
}

fn detail(due: Due) -> Text {
  match due {
    :exactly(second) => "at {time_text(second)}"
    :about(second) => "about {time_text(second)}"
    :unknown(reason) => reason.text
  }
}

fn brief(due: Due) -> Text {
  match due {
    :exactly(second) => time_text(second)
    :about(second) => "~{time_text(second)}"
    :unknown(reason) => reason.text
  }
}

fn style_of(due: Due, now: Second) -> Style {
  second = due.second() else return Style { dim: true }
  color: tui.Color = if due.has_come(now) {
    :red
  } else if second - now <= 30 {
    :yellow
  } else {
    :green
  }

  Style { color, bold: true }
}

fn difference(finish: Finish) -> Text {
  (some(heat), some(phase)) =
    (finish.by_temperature.second(), finish.by_final_phase.second()) else return ""
  if heat == phase { return "The two targets agree" }
  "{if heat < phase { "Temperature" } else { "Final phase" }} is {time_text((heat - phase).abs())} sooner"
}

// Returns what to tell the roaster, once a target has been met.
pub fn call(finish: Finish, targets: Targets, now: Second) -> Text? {
  // **The beans are called out when every target has been met,** and never on a forecast.
  spec heat_is_met = finish.by_temperature.firm_second() is some(second) and second <= now
  spec phase_is_met = finish.by_final_phase.firm_second() is some(second) and second <= now
  claim (result is not none) == (heat_is_met or phase_is_met)
  claim if result is some(text) {
    (text == "TIP THE BEANS OUT")
      == ((heat_is_met or targets.temperature is none)
        and (phase_is_met or targets.final_phase is none))
  }

  is_hot = finish.by_temperature.has_come(now)
  is_long = finish.by_final_phase.has_come(now)
  if not is_hot and not is_long { return none }
  if not is_hot and targets.temperature is not none { return "Final phase is complete" }
  if not is_long and targets.final_phase is not none { return "Target temperature reached" }
  "TIP THE BEANS OUT"
}

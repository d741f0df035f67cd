// The two countdowns. Each target always has its own, so neither time can hide the other.
import extra/term_ui as ui
import extra/tui { Frame, Style }
import ./finish { Due, Finish, Targets }
import ./reading { Second, as_float, degrees_text, time_text }

// Digits that can be read from beside the drum.
table glyph(char: Char) -> [Str; 3] {
  '0'  => ["┏━┓", "┃ ┃", "┗━┛"]
  '1'  => [" ┓ ", " ┃ ", " ┻ "]
  '2'  => ["╺━┓", "┏━┛", "┗━╸"]
  '3'  => ["╺━┓", " ━┫", "╺━┛"]
  '4'  => ["╻ ╻", "┗━┫", "  ╹"]
  '5'  => ["┏━╸", "┗━┓", "╺━┛"]
  '6'  => ["┏━╸", "┣━┓", "┗━┛"]
  '7'  => ["╺━┓", "  ┃", "  ╹"]
  '8'  => ["┏━┓", "┣━┫", "┗━┛"]
  '9'  => ["┏━┓", "┗━┫", "╺━┛"]
  ':'  => [" ", ":", " "]
  '+'  => ["   ", "╺╋╸", "   "]
  else => ["   ", "╺━╸", "   "]
}

// The finishing time goes in this column, after the large digits.
const detail_column = 20

// How many rows `show` takes without its large digits.
pub const small_rows = 3

pub fn show(finish: Finish, targets: Targets, now: Second, is_large: Bool) {
  heat = targets.temperature.map(target => degrees_text(as_float(target))) else ""
  one("Temperature {heat}", finish.by_temperature, now, is_large)
  one(
    "Final phase {targets.final_phase.map(target => "{target}") else ""}",
    finish.by_final_phase,
    now,
    is_large,
  )
  ui.label(difference(finish), style: Style { dim: true })
}

fn one(title: Str, due: Due, now: Second, is_large: Bool) {
  left = time_left(due, now)
  style = style_of(due, now)
  if not is_large {
    return ui.label("{title.pad_end(18)} {left.pad_start(6)}  {detail(due)}", style: style)
  }

  ui.label(title)
  ui.canvas(height: :fixed(3), (edit frame) => draw_large(edit frame, left, detail(due), style))
}

fn draw_large(edit frame: Frame, digits: Str, beside: Str, style: Style) {
  var column = 0
  for char in digits.chars {
    for row, line in glyph(char) { frame.put(column, row, line, style) }
    column += glyph(char)[0].char_count()
  }

  frame.put(max(column + 1, detail_column), 1, beside, style)
}

// A firm time that has passed counts up. A forecast that has passed stays at zero.
fn time_left(due: Due, now: Second) -> Text {
  match due {
    :exactly(second) if second < now => "+{time_text(now - second)}"
    :exactly(second) | :about(second) => time_text(max(second - now, 0))
    :unknown(_) => "-:--"
  }
}

fn detail(due: Due) -> Text {
  match due {
    :exactly(second) => "at {time_text(second)}"
    :about(second) => "about {time_text(second)}"
    :unknown(reason) => reason.text
  }
}

fn style_of(due: Due, now: Second) -> Style {
  second = due.second() else return Style { dim: true }
  color: tui.Color = if due.has_come(now) {
    :red
  } else if second - now <= 30 {
    :yellow
  } else {
    :green
  }

  Style { color, bold: true }
}

fn difference(finish: Finish) -> Text {
  (some(heat), some(phase)) =
    (finish.by_temperature.second(), finish.by_final_phase.second()) else return ""
  if heat == phase { return "The two targets agree" }
  "{if heat < phase { "Temperature" } else { "Final phase" }} is {time_text((heat - phase).abs())} sooner"
}

// Returns what to tell the roaster, once a target has been met.
pub fn call(finish: Finish, targets: Targets, now: Second) -> Text? {
  // **The beans are called out when every target has been met,** and never on a forecast.
  spec heat_is_met = finish.by_temperature.firm_second() is some(second) and second <= now
  spec phase_is_met = finish.by_final_phase.firm_second() is some(second) and second <= now
  claim (result is not none) == (heat_is_met or phase_is_met)
  claim if result is some(text) {
    (text == "TIP THE BEANS OUT")
      == ((heat_is_met or targets.temperature is none)
        and (phase_is_met or targets.final_phase is none))
  }

  is_hot = finish.by_temperature.has_come(now)
  is_long = finish.by_final_phase.has_come(now)
  if not is_hot and not is_long { return none }
  if not is_hot and targets.temperature is not none { return "Final phase is complete" }
  if not is_long and targets.final_phase is not none { return "Target temperature reached" }
  "TIP THE BEANS OUT"
}

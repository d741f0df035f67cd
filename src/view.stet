// What the screen shows, and what each key does.
import extra/term_ui as ui
import ./app { App }
import ./reading { as_float, degrees_text, time_text }

pub fn show(edit app: App) {
  if app.readings.last() is some(latest) {
    ui.label("{time_text(latest.second)}  {degrees_text(as_float(latest.temperature))}")
  } else {
    ui.label("Waiting for readings")
  }

  if app.log_problem is some(problem) { ui.label(problem) }
  ui.spacer()
  if ui.is_pressed(:char('q'), help: "quit") { ui.quit() }
  ui.key_help()
}

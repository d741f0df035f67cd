// What the screen shows, and what each key does.
import extra/term_ui as ui
import extra/tui { Run, Style }
import ./alerts { Alarm, Alerts }
import ./app { App }
import ./chart
import ./countdown
import ./coverage
import ./figures
import ./headline { Figures, Headline }
import ./reading { Temperature, as_float, degrees_text, time_text }

const notice_time = 4s
pub const panel_width = 33
const full_panel_rows = 19

const bold = Style { bold: true }
const problem_style = Style { color: :red, bold: true }

// This runs again after every key or timer, so it changes the state only inside a handler.
pub fn show(edit app: App) {
  handle_keys(edit app)

  // The timer is named after the notice, so a new notice gets its full time.
  if app.notice is some(notice) and ui.after(notice, notice_time) { app.notice = none }

  ui.with_size((_, rows) => whole_screen(app, rows))
}

// The two finishing times get the first two rows that there are. The rest go to the alerts, the
// headline, the status line and the help, in that order, and then to the body.
fn whole_screen(app: App, height: Size) {
  if height >= 4 { headline_row(Headline.of(app)) }
  if height >= 3 { alert_row(app) }
  ui.with_size((columns, rows) => body(app, columns, rows))
  if height >= 5 { status_line(app) }
  if height >= 6 { ui.column(height: :at_most(height - 5), () => ui.key_help()) }
}

fn handle_keys(edit app: App) {
  // A key with no help isn't listed. To fit b in a row of 80 columns, two others are shortened.
  (b_help, y_help, t_help) = if app.batch.is_all_day {
    ("beans in", "yellow", "out")
  } else {
    ("", "yellowing", "tip out")
  }

  if is_letter_pressed('b', 'B', b_help) { app.put_beans_in() }
  if is_letter_pressed('y', 'Y', y_help) { app.tap(:yellowing) }
  if is_letter_pressed('c', 'C', "crack") { app.tap(:first_crack) }
  if is_letter_pressed('t', 'T', t_help) { app.tap(:tipped) }
  if is_letter_pressed('u', 'U', "undo") { app.undo() }
  if ui.is_pressed(:left, help: "earlier") { app.nudge(-1) }
  if ui.is_pressed(:right, help: "later") { app.nudge(1) }
  if is_letter_pressed('q', 'Q', "quit") and app.ask_to_quit(:q) { ui.quit() }
  if ui.is_pressed(:char('c'), mods: :ctrl) and app.ask_to_quit(:ctrl_c) { ui.quit() }
}

// First crack shouldn't be missed because Caps Lock was on.
fn is_letter_pressed(lower: Char, upper: Char, help: Str) -> Bool {
  ui.is_pressed(:char(lower), help: help) or ui.is_pressed(:char(upper))
}

fn headline_row(headline: Headline) {
  match headline {
    :waiting_for_beans => ui.label("Waiting for b: press it when the beans go in", style: bold)
    :waiting_for_readings => ui.label("Waiting for readings", style: bold)
    :figures(shown) => ui.styled_text(
      [
        Run { text: "{time_text(shown.length)}  ", style: bold },
        Run { text: "{temperature_text(shown.temperature)}  ", style: chart.temperature_style },
        Run { text: "{rate_text(shown.rate)}  ", style: chart.rate_style },
        Run { text: "{shown.stage}  " },
        Run { text: favorite_text(shown), style: chart.favorite_style },
      ],
      wraps: false,
    )
  }
}

fn temperature_text(heat: Temperature?) -> Text {
  heat.map(known => degrees_text(as_float(known))) else "-"
}

fn rate_text(rate: F64?) -> Text {
  known = rate else return ""
  "{if known > 0.0 { "+" } else { "" }}{degrees_text(known)}/min"
}

fn favorite_text(shown: Figures) -> Text {
  heat = shown.favorite_temperature else return ""
  "Favorite here: {degrees_text(heat)}  {rate_text(shown.favorite_rate)}"
}

// This row is kept even when it's empty, so that the screen doesn't jump.
fn alert_row(app: App) {
  // **Between batches, there's no stall warning and no call to tip out.**
  claim if app.batch.start is none or app.batch.roast.marks.tipped is not none {
    stall_banner never called and countdown.call never called
  }

  // **Nor is there while the log's clock has jumped.**
  claim if app.batch.has_clock_jumped() {
    stall_banner never called and countdown.call never called
  }

  alerts = Alerts.of(app)
  var runs = List<Run>()
  if alerts.call is some(call) { runs += banner(call, :green) }
  if alerts.alarm is some(alarm) { runs += alarm_banner(alarm) }
  if app.batch.is_between_batches() { runs += loading_heat(app) }
  ui.row(height: :fixed(1), () => ui.styled_text(runs, wraps: false))
}

// For loading the drum at the heat that the favorite went in at.
fn loading_heat(app: App) -> List<Run> {
  probe = Run {
    text: "Probe {temperature_text(app.batch.probe())}  ",
    style: chart.temperature_style,
  }

  favorite = app.favorite else return [probe]
  first = temperature_text(favorite.roast.curve.readings.first()?.temperature)
  [probe, Run { text: "Favorite's start: {first}", style: chart.favorite_style }]
}

fn alarm_banner(alarm: Alarm) -> List<Run> {
  match alarm {
    :silence(seconds) => banner("No readings for {time_text(seconds)}", :red)
    :clock_jumped => banner("The log's clock has jumped", :red)
    :stall(seconds) => stall_banner(seconds)
  }
}

fn stall_banner(seconds: Size) -> List<Run> {
  if seconds == 0 {
    return banner("STALLED: the beans have stopped rising", :red)
  }

  banner("STALL COMING in about {time_text(seconds)}", :yellow)
}

fn banner(text: Str, color: tui.Color) -> List<Run> {
  [Run { text: " {text} ", style: Style { color, bold: true, reverse: true } }, Run { text: " " }]
}

// On a small screen the countdowns come first, then the table, and then the chart.
fn body(app: App, columns: Size, rows: Size) {
  // **Both finishing times are drawn,** whatever the size and whatever else is going on.
  claim any ui.label(row) returned _ { countdown.shows(row, app.finish().by_temperature, columns) }
  claim any ui.label(row) returned _ { countdown.shows(row, app.finish().by_final_phase, columns) }

  now = app.batch.length()
  finish = app.finish()
  is_large = rows >= full_panel_rows
    and columns >= panel_width
    and countdown.fits_large(finish, now, panel_width)
  if not is_large {
    countdown.show_small(finish, app.targets, now, columns, rows)
  }

  // Anything more would overflow, and the ellipsis that says so could cover a finishing time.
  if rows <= countdown.small_rows { return }

  rows_left = if is_large { rows } else { rows - countdown.small_rows }
  ui.row(height: :fill, gap: 1, () => {
    if columns > panel_width + chart.least_columns and rows_left >= chart.least_rows {
      ui.canvas((edit frame) => chart.draw(edit frame, app.batch.roast, now, app.guide()))
    }

    ui.column(width: :fixed(panel_width), () => {
      if is_large { countdown.show_large(finish, app.targets, now) }
      figure_table(app)
    })
  })
}

fn figure_table(app: App) {
  ui.label(figures.heading(app.favorite is not none), style: Style { dim: true })
  for row, (ours, theirs) in figures.rows(app.batch, app.favorite) {
    if row == figures.first_phase_row { ui.label("") }
    ui.styled_text(
      [Run { text: ours }, Run { text: theirs, style: chart.favorite_style }],
      wraps: false,
    )
  }
}

fn status_line(app: App) {
  if app.notice is some(notice) {
    ui.label(notice, style: bold)
  } else if (app.save_problem else app.log_problem) is some(problem) {
    ui.label(problem, style: problem_style)
  } else if app.saved_as is some(file) {
    ui.label("Saved as {file}", style: Style { color: :green })
  } else if coverage.is_too_sparse(app.batch.roast) {
    text = "Stall warnings need a reading at least every {coverage.longest_interval} seconds."
    ui.label(text, style: problem_style)
  } else {
    count = app.batch.logbook.lines.skipped
    text = if count > 0 {
      "Skipped {count.with_noun("line", "lines")} of the log with no reading."
    } else {
      ""
    }

    ui.label(text, style: Style { dim: true })
  }
}

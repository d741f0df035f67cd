// Runs the screen with no terminal. Each other file here has the tests of one rule.
import extra/term_ui as ui
import ../app { App }
import ../favorite { Favorite }
import ../finish { Targets }
import ../logger { log_at, play }
import ../reading { Reading }
import ../samples { day, finished, healthy, logged }
import ../view

pub const left = "\x1b[D"
pub const right = "\x1b[C"

pub table Key | bytes: Str {
  yellowing   | "y"
  first_crack | "c"
  tip_out     | "t"
  undo        | "u"
  earlier     | left
  later       | right
}

// Each step waits this many seconds, and then presses a key.
pub type Steps = List<(u8, Key)> where it.size <= 12

// The program's screen, with a logger that writes these readings as time passes.
pub type Bench { pub app: App, pub session: ui.Session, to_come: List<Reading> }

pub fn Bench.new(
  take readings: List<Reading> = logged(healthy),
  take favorite: Favorite? = none,
  targets: Targets = Targets {},
  is_all_day: Bool = false,
) -> Bench {
  Bench {
    app: App.new(favorite, targets, is_all_day),
    session: ui.Session.new((80, 24)),
    to_come: readings,
  }
}

pub fn with_favorite(
  take readings: List<Reading> = logged(healthy),
  targets: Targets = Targets {},
) -> Bench {
  Bench.new(readings, Favorite.of(finished(logged(healthy))), targets)
}

pub fn aiming_for_200(take readings: List<Reading>) -> Bench {
  Bench.new(readings, targets: Targets { temperature: 200 })
}

// The beans reach 208° at 9:54, and a final phase of 2:20 ends at 10:20.
pub fn with_targets_apart() -> Bench {
  var bench = with_favorite(targets: Targets { temperature: 208, final_phase: :length(140) })
  _ = bench.at(270, "y")
  _ = bench.at(480, "c")
  bench
}

pub fn all_day(take readings: List<Reading> = day(), take favorite: Favorite? = none) -> Bench {
  Bench.new(readings, favorite, Targets { temperature: 200, final_phase: :share(20) }, true)
}

pub fn Bench.screen(edit self) -> Text {
  @session.render((edit provider) => with ui.View = edit provider { view.show(edit @app) }).text()
}

// Lets the roast run to this second, and then presses the keys.
pub fn Bench.at(edit self, second: Int, keys: Str = "") -> Text {
  due = @to_come.count(each => each.second <= second)
  play(edit @app, @to_come[..due])
  @to_come.remove_range(0, due)
  @app.batch.tick(1s * second)
  @session.send_keys(keys)
  @screen()
}

// Logs a reading a second from the first second to the last, whatever times they have, and then
// presses the keys.
pub fn Bench.log_through(edit self, first: Int, last: Int, keys: Str = "") -> Text {
  for second in first..=last { log_at(edit @app, second, @to_come.remove(0)) }
  @session.send_keys(keys)
  @screen()
}

// Presses b, y, c and t for a batch that goes as `straight` does.
pub fn Bench.roast_from(edit self, start: Int) -> Text {
  for (second, key) in [(0, "b"), (300, "y"), (480, "c")] { _ = @at(start + second, key) }
  @at(start + 640, "t")
}

// Runs through these seconds, and expects no alert at any of them.
pub fn Bench.run_calmly(edit self, first: Int, last: Int) {
  for second in first..=last {
    lines = @at(second).lines()
    expect lines[1].is_blank() and not lines[0].contains("999")
  }
}

// Lets the roast run from the first second, until the screen shows this text or the last has
// passed.
pub fn Bench.first_shows(edit self, text: Str, first: Int, last: Int) -> Int? {
  for second in first..=last {
    if @at(second).contains(text) { return second }
  }

  none
}

// Returns the words that follow a title on its row.
pub fn after(screen: Str, title: Str) -> Text {
  line = screen.lines().first_where(each => each.contains(" {title} "))
    else panic("no {title} in\n{screen}")
  (line.cut_text("{title} ").1 else "").words().list().join(" ")
}

pub fn is_waiting(screen: Str) -> Bool {
  screen.starts_with("Waiting for b")
    and after(screen, "Low point").starts_with("-")
    and screen.count("needs beans") == 2
    and ["TIP", "STALL", "reached", "complete", " at ", "about"].all(
      word => not screen.contains(word)
    )
}

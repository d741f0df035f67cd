// A Session runs the view with no terminal.
import ./favorite { Favorite }
import ./log
import ./reading { Reading }
import ./samples { finished, healthy, logged }

const left = "\x1b[D"
const right = "\x1b[C"

// The program's screen, with a logger that writes these readings as time passes.
type Bench { app: App, session: ui.Session, to_come: List<Reading> }

fn Bench.new(
  take readings: List<Reading> = logged(healthy),
  take favorite: Favorite? = none,
) -> Bench {
  Bench { app: App.new(favorite), session: ui.Session.new((80, 24)), to_come: readings }
}

fn Bench.screen(edit self) -> Text {
  @session.render((edit provider) => with ui.View = edit provider { show(edit @app) }).text()
}

// Lets the roast run to this second, and then presses the keys.
fn Bench.at(edit self, second: Int, keys: Str = "") -> Text {
  due = @to_come.count(each => each.second <= second)
  for each in @to_come[..due] {
    @app.batch.tick(1s * each.second)
    @app.batch.add_lines(log.Lines { readings: [each] })
  }

  @to_come.remove_range(0, due)
  @app.batch.tick(1s * second)
  @session.send_keys(keys)
  @screen()
}

// Returns the words that follow a title on its row.
fn after(screen: Str, title: Str) -> Text {
  line = screen.lines().first_where(each => each.contains(" {title} "))
    else panic("no {title} in\n{screen}")
  (line.cut_text("{title} ").1 else "").words().list().join(" ")
}

test "the screen follows a roast, with its milestones and phases" {
  var bench = Bench.new()
  expect bench.screen().contains("Waiting for readings")
  expect bench.at(200).contains("3:20  132.9°  +17.9°/min  Drying")
  expect bench.at(270, "y").contains("Yellowing at 4:30.")
  expect bench.at(480, "C").contains("Final phase")
  _ = bench.at(600, "t")

  screen = bench.at(620)
  expect after(screen, "Low point") == "1:20 102°"
  expect after(screen, "Tipped out") == "10:00 209°"
  expect after(screen, "Drying") == "4:30 45%"
  expect after(screen, "Browning") == "3:30 35%"
  expect after(screen, "Final phase") == "2:00 20%"
  expect after(screen, "Whole roast") == "10:00"
}

fn with_favorite(take readings: List<Reading> = logged(healthy)) -> Bench {
  Bench.new(readings, Favorite.of(finished(logged(healthy))))
}

test "the favorite's figures are beside the batch's" {
  var bench = with_favorite()
  screen = bench.at(300, "y")
  expect screen.contains("Favorite here: 151.8°  +15.5°/min")
  expect after(screen, "Drying") == "5:00 100% 4:30 45%"
  expect after(screen, "First crack") == "- 8:00 194°"
}

test "a tap can be nudged or taken back, and tapping again doesn't move it" {
  var bench = Bench.new()
  expect bench.at(270, "y{left}{left}{left}{right}").contains("Yellowing at 4:28.")
  expect bench.at(280, "y").contains("already past")
  expect bench.app.batch.roast.marks.yellowing == 268
  expect bench.at(290, "u").contains("Yellowing is taken back.")
  expect bench.app.batch.roast.marks.yellowing is none
}

test "quitting takes a second press only in the middle of a roast" {
  var bench = Bench.new()
  keys = each("q", "yqq", "ytq")
  _ = bench.at(100, keys)
  expect bench.session.has_quit()
}

test "the question about quitting lapses" {
  var bench = Bench.new()
  expect bench.at(100, "yq").contains("Press q again")
  bench.session.advance(notice_time)
  expect not bench.screen().contains("Press q again")
  _ = bench.at(110, "q")
  expect not bench.session.has_quit()
}

test "a logger that has stopped is reported" {
  var bench = Bench.new(copy logged(healthy)[..201])
  expect bench.at(240).contains("No readings for 0:40")
}

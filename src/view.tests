// A Session runs the view with no terminal.
import ./favorite { Favorite }
import ./finish { Targets }
import ./lines { Lines }
import ./log
import ./logger { log_at, play }
import ./reading { Reading, parse_time }
import ./roast { Roast }
import ./samples {
  at_pace, at_time, day, fading_heat, finished, healthy, in_whole_degrees, log_by_time_of_day,
  logged, marked, misread, quick, reading_at, rising_at, sample_favorite, sample_log,
  saved_unfiltered, stalling, steady_heat, straight, straight_favorite,
}

const left = "\x1b[D"
const right = "\x1b[C"

// The program's screen, with a logger that writes these readings as time passes.
type Bench { app: App, session: ui.Session, to_come: List<Reading> }

fn Bench.new(
  take readings: List<Reading> = logged(healthy),
  take favorite: Favorite? = none,
  targets: Targets = Targets {},
  is_all_day: Bool = false,
) -> Bench {
  Bench {
    app: App.new(favorite, targets, is_all_day),
    session: ui.Session.new((80, 24)),
    to_come: readings,
  }
}

fn Bench.screen(edit self) -> Text {
  @session.render((edit provider) => with ui.View = edit provider { show(edit @app) }).text()
}

// Lets the roast run to this second, and then presses the keys.
fn Bench.at(edit self, second: Int, keys: Str = "") -> Text {
  due = @to_come.count(each => each.second <= second)
  play(edit @app, @to_come[..due])
  @to_come.remove_range(0, due)
  @app.batch.tick(1s * second)
  @session.send_keys(keys)
  @screen()
}

// Logs a reading a second from the first second to the last, whatever times they have, and then
// presses the keys.
fn Bench.log_through(edit self, first: Int, last: Int, keys: Str = "") -> Text {
  for second in first..=last { log_at(edit @app, second, @to_come.remove(0)) }
  @session.send_keys(keys)
  @screen()
}

// Returns the words that follow a title on its row.
fn after(screen: Str, title: Str) -> Text {
  line = screen.lines().first_where(each => each.contains(" {title} "))
    else panic("no {title} in\n{screen}")
  (line.cut_text("{title} ").1 else "").words().list().join(" ")
}

test "the screen follows a roast, with its milestones and phases" {
  var bench = Bench.new()
  expect bench.screen().contains("Waiting for readings")
  expect bench.at(200).contains("3:20  132.9°  +17.9°/min  Drying")
  expect bench.at(270, "y").contains("Yellowing at 4:30.")
  expect bench.at(480, "C").contains("Final phase")
  _ = bench.at(600, "t")

  screen = bench.at(620)
  expect after(screen, "Low point") == "1:20 102°"
  expect after(screen, "Tipped out") == "10:00 209°"
  expect after(screen, "Drying") == "4:30 45%"
  expect after(screen, "Browning") == "3:30 35%"
  expect screen.contains("Final phase  2:00  20%")
  expect after(screen, "Whole roast") == "10:00"
}

fn with_favorite(
  take readings: List<Reading> = logged(healthy),
  targets: Targets = Targets {},
) -> Bench {
  Bench.new(readings, Favorite.of(finished(logged(healthy))), targets)
}

test "the favorite's figures are beside the batch's" {
  var bench = with_favorite()
  screen = bench.at(300, "y")
  expect screen.contains("Favorite here: 151.8°  +15.5°/min")
  expect after(screen, "Drying") == "5:00 100% 4:30 45%"
  expect after(screen, "First crack") == "- 8:00 194°"
}

// The beans reach 208° at 9:54, and a final phase of 2:20 ends at 10:20.
fn with_targets_apart() -> Bench {
  var bench = with_favorite(targets: Targets { temperature: 208, final_phase: :length(140) })
  _ = bench.at(270, "y")
  _ = bench.at(480, "c")
  bench
}

test "when the targets call for different times, both are shown on a screen of any usable size" {
  var bench = with_targets_apart()
  _ = bench.at(540)
  bench.session.resize((each(40, 53, 54, 80, 200), each(7, 8, 12, 22, 23, 24, 60)))
  screen = bench.screen()
  expect screen.contains("about 9:54") and screen.contains("at 10:20")
}

// A time that's cut short isn't the same word. The sign for a forecast is left off.
fn words_of(screen: Str) -> List<Text> { screen.words().map(word => Text(word.trim_prefix("~"))) }

// Moments with no banner, one or two, and with neither time passed, one or both.
fn each_moment_with_two_times() -> Bench {
  var bench = with_targets_apart()
  (now, keys) = each((540, ""), (600, "q"), (630, ""), (630, "t"), (800, ""), (90_000, ""))
  _ = bench.at(now, keys)
  bench
}

test "both finishing times can be read on any screen from 12 by 2 up, at any moment" {
  var bench = each_moment_with_two_times()
  for columns in List.filled_by(50, i => 12 + i) + [80, 200] {
    for rows in 2..=30 {
      bench.session.resize((columns, rows))
      words = words_of(bench.screen())
      expect words.has("9:54") and words.has("10:20")
    }
  }
}

test "a short screen keeps its alerts longest, and then its headline and status line" {
  var bench = with_targets_apart()
  _ = bench.at(630, "q")
  rows = each(2..=6)
  bench.session.resize((80, rows))
  for needed, text in ["at 10:20", "TIP THE BEANS OUT", "10:30", "Press q again", "yellowing"] {
    expect bench.screen().contains(text) == (rows >= 2 + needed)
  }
}

test "a narrow screen gives up the targets, and then the time left" {
  var bench = with_targets_apart()
  _ = bench.at(540)
  (columns, heat, phase) = each(
    (37, "Temperature 208.0°   0:54  about 9:54", "Final phase 2:20     1:20  at 10:20"),
    (36, "Temp    0:54  about 9:54", "Final   1:20  at 10:20"),
    (23, "Temp  ~9:54", "Final 10:20"),
  )
  bench.session.resize((columns, 20))
  expect bench.screen().lines()[2..4] == [heat, phase]
}

test "a tall screen counts down in large digits" {
  var bench = with_targets_apart()
  bench.session.resize((40, 30))
  expect bench.screen().lines()[6..10]
    == ["Final phase 2:20", "╺━┓ ╺━┓┏━┓", "┏━┛:┏━┛┃ ┃          at 10:20", "┗━╸ ┗━╸┗━┛"]
}

test "large digits give way to a finishing time that wouldn't fit beside them" {
  var bench = Bench.new(targets: Targets { final_phase: :length(999_999) })
  expect bench.at(480, "c").contains("16666:39  at 16674:39")
}

test "the countdowns run down, and then up" {
  var bench = with_targets_apart()
  bench.session.resize((80, 20))
  expect bench.at(540).contains("Temperature 208.0°   0:54  about 9:54")
  expect bench.screen().contains("Temperature is 0:26 sooner")
  expect bench.at(600).contains("Temperature 208.0°  +0:06  at 9:54")
  expect bench.screen().contains("Final phase 2:20     0:20  at 10:20")
}

test "the call to tip out waits for both targets" {
  var bench = with_targets_apart()
  expect bench.at(595).lines()[1].is_blank()
  expect bench.at(619).lines()[1].trim() == "Target temperature reached"
  expect bench.at(620).lines()[1].trim() == "TIP THE BEANS OUT"
  expect bench.at(621, "t").lines()[1].is_blank()
}

test "one target is enough if it's the only one" {
  var bench = Bench.new(targets: Targets { final_phase: :share(20) })
  expect bench.at(400).contains("no target") and bench.screen().contains("needs crack")
  expect bench.at(480, "c").contains("at 10:00")
  expect bench.at(600).contains("TIP THE BEANS OUT")
}

test "a stall is announced before it comes, and until the beans are out" {
  var bench = with_favorite(logged(stalling))
  _ = bench.at(270, "y")
  _ = bench.at(480, "c")
  expect bench.at(510).contains("STALL COMING in about 0:")
  expect bench.at(570).contains("STALLED")
  expect not bench.at(580, "t").contains("STALL")
}

test "a log that's too slow for stall warnings says so" {
  var slow = Bench.new(logged(stalling, interval: 15))
  var enough = Bench.new(logged(stalling, interval: 10))
  expect slow.at(300).contains("Stall warnings need")
  expect not enough.at(300).contains("Stall warnings need") and enough.at(530).contains("STALL")
}

test "so does its temperature countdown, once the forecast would have begun" {
  var slow = aiming_for_200(straight().filter(each => each.second % 20 == 0))
  expect slow.at(140).contains("Stall warnings need") and slow.screen().contains("too early")
  expect slow.at(500).contains("log too slow") and not slow.screen().contains("too early")

  var fast = aiming_for_200(straight())
  expect fast.at(60).contains("too early")
}

test "a stall is announced with a reading every seven or nine seconds" {
  var bench = Bench.new(logged(stalling, interval: each(7, 9)))
  expect bench.at(600).contains("STALLED")
}

test "one wild reading, wherever it comes, changes nothing on the screen" (place: u8) {
  sound = logged(healthy, interval: 5)
  at = 3 + Int(place) % 115
  wild = reading_at(sound[at].second + 1, each(-400.0, 0.0, 75.0, 230.0, 999.0))
  var clean = with_favorite(sound)
  var noisy = with_favorite(sound[..at + 1] + [wild] + sound[at + 1..])

  // Just after it, the reading before it may be confirmed a little sooner.
  screen = noisy.at(wild.second)
  expect screen.lines()[1].is_blank()
  expect noisy.app.batch.roast.low_point is none or wild.second > 100

  for later in [4, 9, 30] {
    expect noisy.at(wild.second + later) == clean.at(wild.second + later)
  }
}

fn aiming_for_200(take readings: List<Reading>) -> Bench {
  Bench.new(readings, targets: Targets { temperature: 200 })
}

// Runs through these seconds, and expects no alert at any of them.
fn Bench.run_calmly(edit self, first: Int, last: Int) {
  for second in first..=last {
    lines = @at(second).lines()
    expect lines[1].is_blank() and not lines[0].contains("999")
  }
}

test "a probe that reads 999 for four seconds doesn't call the beans out" {
  var bench = aiming_for_200(misread(straight(), 401, 404, [999]))
  bench.run_calmly(0, 481)
  expect bench.screen().contains("170.0°  +12.0°/min") and bench.screen().contains("about 10:30")
  bench.run_calmly(482, 631)
  expect bench.at(632).contains("TIP THE BEANS OUT") and bench.screen().contains("at 10:30")

  _ = bench.at(640, "t")
  expect bench.app.batch.roast.curve.between(390, 410)
    == straight()[390..401] + straight()[405..411]
}

test "a dropout brings no stall warning, and the clock and the keys carry on through it" {
  dropout = each(List.filled(11, 0), List.filled(2, 0), List.filled_by(11, i => i % 2 * 999))
  var bench = aiming_for_200(misread(straight(), 401, 400 + dropout.size, dropout))
  bench.run_calmly(400, 405)
  expect bench.at(406, "y").contains("Yellowing at 6:46.")
  expect bench.screen().contains(if dropout.size == 11 { "6:46  153.8°" } else { "6:46  155.0°" })
  bench.run_calmly(407, 629)
}

test "a dropout in the first fall doesn't make the low point" {
  var bench = aiming_for_200(misread(straight(), 30, 33, [each(0, 999)]))
  for second in 0..=80 { expect after(bench.at(second), "Low point") == "-" }
  expect after(bench.at(100), "Low point") == "1:20 90°"
  bench.run_calmly(101, 631)
  expect bench.at(632).contains("TIP THE BEANS OUT") and bench.screen().contains("at 10:30")
}

test "a jump that lasts is believed, once it's too long for a dropout" {
  var readings = straight()
  for edit later in readings[401..] { later.temperature += 50 }
  var bench = aiming_for_200(readings)
  bench.run_calmly(400, 411)
  expect bench.at(414).contains("TIP THE BEANS OUT") and bench.screen().contains("at 6:41")
}

test "a favorite that was saved with a dropout in it doesn't set a target of 999°" {
  saved = saved_unfiltered(misread(straight(), 590, 593, [999]))
  var bench = Bench.new(straight(), Favorite.of(saved))
  expect bench.at(300).contains("Temperature 194.0°")
}

test "a small screen keeps its chart for as long as it can be read" {
  var bench = with_favorite()
  bench.session.resize((60, 18))
  expect bench.at(300).contains("Beans")
  bench.session.resize(each((53, 18), (80, 15)))
  expect not bench.screen().contains("Beans") and bench.screen().contains("\nLow point")
}

test "a screen of any size can be drawn" (columns: u8, rows: u8) {
  var bench = with_favorite(logged(healthy, interval: 10))
  bench.session.resize((Int(columns), Int(rows)))
  expect bench.at(each(0, 500), "yc") succeeds
}

test "a tap can be nudged or taken back, and tapping again doesn't move it" {
  var bench = Bench.new()
  expect bench.at(270, "y{left}{left}{left}{right}").contains("Yellowing at 4:28.")
  expect bench.at(280, "y").contains("already past")
  expect bench.app.batch.roast.marks.yellowing == 268
  expect bench.at(290, "u").contains("Yellowing is taken back.")
  expect bench.app.batch.roast.marks.yellowing is none
}

test "quitting takes a second press only in the middle of a roast" {
  var bench = Bench.new()
  keys = each("q", "yqq", "ytq")
  _ = bench.at(100, keys)
  expect bench.session.has_quit()
}

test "the question about quitting lapses" {
  var bench = Bench.new()
  expect bench.at(100, "yq").contains("Press q again")
  bench.session.resize((80, each(24, 2)))
  bench.session.advance(notice_time)
  expect not bench.screen().contains("Press q again")
  _ = bench.at(110, "q")
  expect not bench.session.has_quit()
}

test "a logger that has stopped is reported" {
  var bench = Bench.new(copy logged(healthy)[..201])
  expect bench.at(240).contains("No readings for 0:40")
}

test "one reading that's off the scale doesn't make a slow logger look stopped" {
  var bench = Bench.new(logged(healthy, interval: 20).filter(each => each.second != 200))
  _ = bench.at(200)
  bench.app.add_lines(log.parse("200,32767\n"))
  expect not bench.at(215).contains("No readings")
}

table Key     | bytes: Str {
  yellowing   | "y"
  first_crack | "c"
  tip_out     | "t"
  undo        | "u"
  earlier     | left
  later       | right
}

// Each step waits this many seconds, and then presses a key.
type Steps = List<(u8, Key)> where it.size <= 12

// Reads the seconds and the percentage from a cell of the table. A dash stands for none of either.
fn figures_in(cell: Str) -> (Int, Int) {
  match cell.words().list() {
    ["-"] => (0, 0)
    [time] => (parse_time(time) else panic("{cell} has no time"), 0)
    [time, percent] =>
      (figures_in(time).0, percent.trim_suffix("%").to_int() else panic("{cell} has no percentage"))
    else => panic("{cell} isn't a cell")
  }
}

test "whatever is tapped, the figures on the screen add up" (steps: Steps) {
  var bench = with_favorite(logged(healthy, interval: 10)), now = 20
  bench.session.resize((panel_width, 30))
  for (wait, key) in steps {
    now += Int(wait)
    lines = bench.at(now, key.bytes).lines().map(line => line.pad_end(panel_width))
    top = lines.find_where(line => line.starts_with("Drying")) else panic("there's no table")
    for (start, length) in [(11, bench.app.batch.length()), (22, 600)] {
      cells = lines[top..top + 4].map(line => figures_in(line[start..start + 11]))
      expect cells[..3].sum(cell => cell.0) == cells[3].0 and cells[3].0 == length
      expect cells[..3].sum(cell => cell.1) == if length > 0 { 100 } else { 0 }
    }
  }
}

test "whatever is tapped, and whatever the targets, both finishing times are on the screen" (
  steps: Steps,
  targets: Targets,
  spare_columns: u8,
  spare_rows: u8,
) {
  var bench = with_favorite(logged(each(healthy, stalling), interval: 10), targets), now = 20
  for (wait, key) in steps {
    now += Int(wait)
    _ = bench.at(now, key.bytes)
    finish = bench.app.finish()
    times = [finish.by_temperature, finish.by_final_phase].filter_map(due => due.second())
    least_columns = 7 + time_text(times.max() else 0).size
    bench.session.resize((least_columns + Int(spare_columns) % 80, 2 + Int(spare_rows) % 30))
    expect times.all(second => words_of(bench.screen()).has(time_text(second)))
  }
}

test "a roast that's timed with hours has the same screen as one that's timed in seconds" {
  var plain = aiming_for_200(straight())
  var with_hours = aiming_for_200(log.parse(log_by_time_of_day(straight())).readings)
  for (second, keys) in [(2, ""), (100, ""), (300, "y"), (480, "c"), (635, ""), (640, "t")] {
    expect with_hours.at(second, keys) == plain.at(second, keys)
  }
}

test "without --all-day, b only says that it needs it" {
  var plain = aiming_for_200(straight()), pressed = aiming_for_200(straight())
  (second, keys) = each((0, ""), (100, ""), (300, "y"), (640, "t"))
  expected = plain.at(second, keys).lines()
  lines = pressed.at(second, "{keys}b").lines()
  expect lines[..22] == expected[..22] and lines[22] == "b needs --all-day."
  expect not lines[23].contains("beans in")
}

fn all_day(take readings: List<Reading> = day(), take favorite: Favorite? = none) -> Bench {
  Bench.new(readings, favorite, Targets { temperature: 200, final_phase: :share(20) }, true)
}

fn is_waiting(screen: Str) -> Bool {
  screen.starts_with("Waiting for b")
    and after(screen, "Low point").starts_with("-")
    and screen.count("needs beans") == 2
    and ["TIP", "STALL", "reached", "complete", " at ", "about"].all(
      word => not screen.contains(word)
    )
}

test "with --all-day, the screen waits for b, and refuses the other marks" {
  var bench = all_day(favorite: each(none, Favorite.of(finished(straight()))))
  expect is_waiting(bench.screen())
  screen = bench.at(at_time(9, 1, 0), each("y", "c", "t"))
  expect is_waiting(screen) and screen.contains("Press b first")
  expect bench.app.batch.roast.marks.furthest() is none

  _ = bench.at(at_time(9, 1, 0), "q")
  expect bench.session.has_quit()
}

test "until b is pressed, nothing in the log brings a milestone, a warning or a finishing time" {
  var bench = all_day()
  for second in at_time(9, 0, 0)..at_time(9, 36, 0) { expect is_waiting(bench.at(second)) }
}

test "b is refused until the clock has started" {
  var bench = all_day()
  screen = bench.at(at_time(9, 0, 1), "b")
  expect is_waiting(screen) and screen.contains("aren't enough readings")
  expect not is_waiting(bench.at(at_time(9, 0, 2), each("b", "B")))
}

test "every figure counts from b" {
  var bench = all_day()
  _ = bench.at(at_time(9, 2, 0), "b")
  expect bench.at(at_time(9, 7, 0), "y").contains("Yellowing at 5:00.")
  screen = bench.at(at_time(9, 10, 0), "c")
  expect screen.starts_with("8:00  169.8°  +12.0°/min  Final phase")
  expect screen.contains("about 10:30") and screen.contains("at 10:00")
  expect after(screen, "Low point") == "1:20 90°" and after(screen, "Yellowing") == "5:00 134°"

  _ = bench.at(at_time(9, 12, 40), "t")
  later = bench.at(at_time(9, 15, 0))
  expect after(later, "First crack") == "8:00 170°" and after(later, "Whole roast") == "10:40"
  expect after(later, "Drying") == "5:00 47%" and after(later, "Browning") == "3:00 28%"
  expect later.contains("Final phase  2:40  25%")
  expect bench.app.batch.roast.curve.readings == straight()[..641]
}

test "readings from before b help to spot a dropout at the batch's start" {
  var bench = all_day(misread(day(), at_time(9, 1, 58), at_time(9, 2, 3), [999]))
  for second in -10..=631 {
    screen = bench.at(at_time(9, 2, second), match second {
      0 => "b"
      300 => "y"
      480 => "c"
      else => ""
    })

    expect ["999", "STALL", "TIP"].all(word => not screen.contains(word))
  }

  expect after(bench.at(at_time(9, 12, 40), "t"), "Low point") == "1:20 90°"
  expect bench.app.batch.roast.curve.readings[0] == reading_at(4, 204.0)
}

test "and a wild reading, even at 0:00" {
  var bench = all_day(misread(day(), at_time(9, 2, 0), at_time(9, 2, 0), [each(190, 230)]))
  _ = bench.at(at_time(9, 2, 0), "b")
  _ = bench.at(at_time(9, 2, 10))
  expect bench.app.batch.roast.curve.readings == straight()[1..10]
}

test "a screen of 80 by 24 lists every key, and keeps its large digits" {
  var bench = all_day()
  screen = bench.at(at_time(9, 2, 0), each("", "b"))
  expect screen.lines()[23]
    == "b beans in  y yellow  c crack  t out  u undo  left earlier  right later  q quit"
  expect screen.contains("╺━╸")
}

test "a log that starts again ends the batch, and the screen waits for b" {
  var bench = all_day()
  _ = bench.at(at_time(9, 2, 0), "b")
  _ = bench.at(at_time(9, 7, 0), each("y", "yt"))
  is_new_file = each(false, true)
  lines = Lines.new(if is_new_file { day(at_time(10, 0, 0)) } else { straight() })
  bench.app.add_lines(lines, is_new_file)
  expect is_waiting(bench.screen()) and bench.screen().contains("The log has started again")
}

test "a late b can be moved back, and every figure follows" {
  var late = all_day(), on_time = all_day()
  _ = on_time.at(at_time(9, 2, 0), "b")
  expect late.at(at_time(9, 2, 5), "b{left.repeat(5)}").contains("Beans in is moved earlier.")
  screen = late.at(at_time(9, 4, 0))
  expect screen.starts_with("2:00 ") and after(screen, "Low point") == "1:20 90°"
  expect screen.lines()[..22] == on_time.at(at_time(9, 4, 0)).lines()[..22]
}

test "during a roast b is refused, q asks first, and u takes the start back" {
  var bench = all_day()
  _ = bench.at(at_time(9, 2, 0), "b")
  screen = bench.at(at_time(9, 4, 0), "b")
  expect screen.starts_with("2:00 ") and screen.contains("The beans are already in.")
  expect bench.at(at_time(9, 4, 0), each("q", "\x03")).contains("again to quit")
  expect not bench.session.has_quit()

  waiting = bench.at(at_time(9, 4, 0), "u")
  expect is_waiting(waiting) and waiting.contains("Beans in is taken back.")
  expect is_waiting(bench.at(at_time(9, 4, 0), each("u", left, right)))
}

test "the start can't pass the clock, or go before the log's first trusted reading" {
  var bench = all_day()
  expect bench.at(at_time(9, 0, 10), "b{right}").contains("can't be any later")
  expect bench.at(at_time(9, 0, 12), right.repeat(5)).contains("can't be any later")
  expect bench.app.batch.start == at_time(9, 0, 12)

  // The log's very first reading is never trusted.
  expect bench.at(at_time(9, 0, 12), left.repeat(20)).contains("can't be any earlier")
  expect bench.app.batch.start == at_time(9, 0, 1)
}

test "the start stays where it is while there's a later mark" {
  var bench = all_day()
  _ = bench.at(at_time(9, 2, 0), "b")
  expect bench.at(at_time(9, 7, 0), "y{left}").contains("Yellowing at 4:59.")
  expect bench.at(at_time(9, 7, 0), "u").starts_with("5:00 ")
  expect bench.at(at_time(9, 7, 0), left).starts_with("5:01 ")
}

// Presses b, y, c and t for a batch that goes as `straight` does.
fn Bench.roast_from(edit self, start: Int) -> Text {
  for (second, key) in [(0, "b"), (300, "y"), (480, "c")] { _ = @at(start + second, key) }
  @at(start + 640, "t")
}

test "the next batch can't start before the last was tipped out, and no key reopens that one" {
  var bench = all_day()
  _ = bench.roast_from(at_time(9, 2, 0))
  expect bench.at(at_time(9, 12, 42), "b{left.repeat(5)}").contains("can't be any earlier")
  expect bench.at(at_time(9, 13, 0)).starts_with("0:20 ")
  expect is_waiting(bench.at(at_time(9, 13, 0), "uu{left}"))
  expect bench.app.closed.map(each => each.1.marks.tipped) == [some(640)]

  // The limit stays, though that start was taken back.
  _ = bench.at(at_time(9, 13, 0), "b{left.repeat(30)}")
  expect bench.app.batch.start == at_time(9, 12, 40) and bench.app.closed.size == 1
}

test "a log that starts again has no batch before" {
  var bench = all_day()
  _ = bench.roast_from(at_time(9, 2, 0))
  _ = bench.at(at_time(9, 13, 0), "b")
  bench.app.add_lines(Lines.new(straight()[..12]), each(false, true))
  _ = bench.at(at_time(9, 13, 0), "b{left}")
  expect bench.app.batch.start == 9
}

test "between batches the screen has the probe's temperature, and the favorite's first" {
  (favorite, beside) =
    each((none, ""), (some(Favorite.of(finished(straight()))), "  Favorite's start: 208.5°"))
  var bench = all_day(favorite: favorite)
  expect bench.screen().lines()[1] == "Probe -{beside}"
  expect bench.at(at_time(9, 1, 0)).lines()[1] == "Probe 210.0°{beside}"

  expect bench.roast_from(at_time(9, 2, 0)).lines()[1] == "Probe 201.8°{beside}"
  screen = bench.at(at_time(9, 15, 0))
  expect screen.starts_with("10:40  202.0°") and screen.lines()[1] == "Probe 210.0°{beside}"
  expect bench.at(at_time(9, 21, 0)).lines()[1] == "Probe 121.5°{beside}"
  expect bench.at(at_time(9, 21, 0), "b").lines()[1].is_blank()
}

test "that temperature is never a wild reading or a dropout" {
  (last, heat) = each((50, 230), (60, 999))
  var bench = all_day(misread(day(), at_time(9, 0, 50), at_time(9, 0, last), [heat]))
  for second in 40..80 {
    expect bench.at(at_time(9, 0, second)).lines()[1] == "Probe 210.0°"
  }
}

test "the clock shows from the moment of b, with the last good temperature" {
  var bench = all_day(misread(day(), at_time(9, 1, 58), at_time(9, 2, 3), [999]))
  expect bench.at(at_time(9, 2, 0), "b").starts_with("0:00  210.0°")
  expect bench.at(at_time(9, 2, 3)).starts_with("0:03  210.0°")
}

test "a logger that stops between batches is reported" {
  var bench = all_day(copy day()[..901])
  if each(false, true) { _ = bench.roast_from(at_time(9, 2, 0)) }
  expect not bench.at(at_time(9, 15, 29)).contains("No readings")
  expect bench.at(at_time(9, 15, 40)).lines()[1].trim() == "No readings for 0:40  Probe 210.0°"
}

test "after tipping out, the rest of the log changes nothing but the probe's temperature" {
  var bench = all_day()
  _ = bench.roast_from(at_time(9, 2, 0))
  expected = bench.at(at_time(9, 12, 41)).lines()
  for second in at_time(9, 12, 42)..at_time(9, 36, 0) {
    lines = bench.at(second).lines()
    expect lines[0] == expected[0] and lines[1].starts_with("Probe") and lines[2..] == expected[2..]
  }
}

// That's what two wild times in a log of Unix seconds can do.
test "roasts that seem over a century long can still be lined up" {
  far = 3_999_999_000
  long = straight()[..100] + day(far)[..900]
  var bench = all_day(long, Favorite.of(marked(long, far + 420, far + 600, far + 760)))
  _ = bench.at(2, "b")
  expect bench.at(far + 420, "y").contains("Favorite here")
}

// First crack is marked at 7:00, and yellowing is put in at 7:10.
fn with_yellowing_put_in() -> Bench {
  var bench = Bench.new(quick(), straight_favorite())
  _ = bench.at(420, "c")
  _ = bench.at(430, "y")
  bench
}

// Returns the batch's time in each of these rows of the table.
fn times_in(screen: Str, titles: [Str]) -> Text {
  rows = screen.lines()[10..22].join("\n")
  titles.map(title => Text(after(rows, title).cut(' ').0)).join(" ")
}

fn milestones_in(screen: Str) -> Text {
  times_in(screen, ["Low point", "Yellowing", "First crack", "Tipped out"])
}

fn phases_in(screen: Str) -> Text {
  times_in(screen, ["Drying", "Browning", "Final phase", "Whole roast"])
}

test "after first crack, y puts yellowing in at the favorite's temperature" {
  var bench = with_yellowing_put_in()
  screen = bench.screen()
  expect screen.lines()[22] == "Yellowing at 4:16, from the favorite's temperature."
  expect after(screen, "Yellowing") == "4:16 134° 5:00 134°"
  expect milestones_in(screen) == "1:20 4:16 7:00 -" and phases_in(screen) == "4:16 2:44 0:10 7:10"
}

test "the chart and the lining up are at once as if it had been tapped on time" {
  var late = with_yellowing_put_in(), on_time = Bench.new(quick(), straight_favorite())
  _ = on_time.at(256, "y")
  _ = on_time.at(420, "c")
  expect late.screen().lines()[..22] == on_time.at(430).lines()[..22]
  expect late.app.guide()?.alignment == on_time.app.guide()?.alignment
}

test "it's then the mark that's moved, and the first that's taken back" {
  var bench = with_yellowing_put_in()
  moved = bench.at(430, "{left.repeat(3)}{right}")
  expect moved.lines()[22] == "Yellowing at 4:14." and milestones_in(moved) == "1:20 4:14 7:00 -"

  undone = bench.at(430, "u")
  expect undone.contains("Yellowing is taken back.") and milestones_in(undone) == "1:20 - 7:00 -"
  expect phases_in(undone) == "7:00 - 0:10 7:10"
  expect milestones_in(bench.at(430, left)) == "1:20 - 6:59 -"
  expect milestones_in(bench.at(430, "u")) == "1:20 - - -"
}

test "marks are taken back from the newest to the oldest" {
  var bench = with_yellowing_put_in()
  expect milestones_in(bench.at(540, "t{left}")) == "1:20 4:16 7:00 8:59"
  expect milestones_in(bench.at(540, "u")) == "1:20 4:16 7:00 -"
  expect milestones_in(bench.at(540, left)) == "1:20 4:15 7:00 -"
  expect milestones_in(bench.at(540, "u")) == "1:20 - 7:00 -"
  expect milestones_in(bench.at(540, "u")) == "1:20 - - -"
}

test "yellowing stops at the mark after it, and y doesn't move it back" {
  var bench = Bench.new(quick(), straight_favorite())
  (key, expected) = each(("c", "1:20 4:20 4:20 -"), ("t", "1:20 4:20 - 4:20"))
  _ = bench.at(260, key)
  expect milestones_in(bench.at(270, "y{right.repeat(9)}")) == expected
  again = bench.at(270, "y")
  expect again.contains("already past") and milestones_in(again) == expected
}

test "yellowing can be put in when only tipping out is marked" {
  var bench = Bench.new(quick(), straight_favorite())
  screen = bench.at(540, "ty")
  expect phases_in(screen) == "4:16 4:44 - 9:00" and screen.lines()[0].contains("Finished")
}

test "if it can't be put in, y says why and changes nothing" {
  (favorite, crack, reason) = each(
    (none, 420, "without a favorite"),
    (some(straight_favorite(yellowing: none)), 420, "the favorite has no yellowing"),
    (some(straight_favorite(readings: straight()[310..])), 420, "has no temperature"),
    (some(straight_favorite(yellowing: 480)), 380, "only after first crack."),
    (some(Favorite.of(marked(straight(), 600, 620, 640))), 420, "hasn't reached"),
  )
  var bench = Bench.new(quick(), favorite)
  _ = bench.at(crack, "c")
  before = bench.at(430)
  batch = copy bench.app.batch
  screen = bench.at(430, "y")
  expect screen.lines()[22].contains(reason) and screen.lines()[..22] == before.lines()[..22]
  expect times_in(screen, ["Drying"]) == time_text(crack) and bench.app.batch == batch
}

test "a reading that isn't trusted yet doesn't count, though the beans are out" {
  var bench = Bench.new(quick(), straight_favorite())
  expect bench.at(257, "ty").contains("hasn't reached")
  expect milestones_in(bench.at(258, "y")) == "1:20 4:16 - 4:17"
}

test "before first crack, y takes the time on the clock, though there's a favorite" {
  var bench = Bench.new(quick(), straight_favorite())
  screen = bench.at(270, each("y", "cuy"))
  expect screen.lines()[22] == "Yellowing at 4:30." and milestones_in(screen) == "1:20 4:30 - -"
}

test "yellowing is put in for a probe that starts cold" {
  cold = List.filled_by(330, second => reading_at(second, 20.0 + 0.5 * F64(second)))
  var bench = Bench.new(cold, straight_favorite())
  expect milestones_in(bench.at(320, "cy")) == "- 3:48 5:20 -"
}

test "only y puts it in" {
  var bench = Bench.new(quick(), straight_favorite())
  _ = bench.at(420, "c")
  _ = bench.at(540, "t{left}{right}")
  expect milestones_in(bench.at(600)) == "1:20 - 7:00 9:00"
}

test "a steady batch gets no stall warning where the sample favorite sped up" {
  (rate, last) = each((15.0, 540), (6.0, 300))
  var bench = Bench.new(rising_at(rate), Favorite.of(sample_favorite()))
  bench.run_calmly(0, last)
}

test "nor does a batch that's about to be tipped out, where the favorite came out of a dip" {
  favorite = Favorite.of(marked(sample_log(), 294, 510, 700))
  var bench = Bench.new(sample_favorite().curve.readings, favorite)
  _ = bench.at(266, "y")
  _ = bench.at(476, "c")
  for second in 540..=600 { expect not bench.at(second).contains("STALL") }
}

test "a dropout or a wild reading brings no stall warning to a slow roast in whole degrees" {
  var bench = Bench.new(
    each(
      misread(in_whole_degrees(rising_at(3.0, interval: 2)), 168, 178, [0]),
      misread(in_whole_degrees(rising_at(2.4, interval: 4)), 276, 276, [999]),
    )
  )
  bench.run_calmly(0, 660)
}

test "nor to the sample batch in whole degrees" {
  var bench = Bench.new(misread(in_whole_degrees(sample_log(), 0.5), 660, 662, [999]))
  bench.run_calmly(660, 700)
}

// The beans rise 15° a minute until 6:40, and then by this many.
fn easing_to(rate: F64) -> List<Reading> {
  quick().map(each => if each.second <= 400 {
    each
  } else {
    reading_at(each.second, 170.0 + rate * F64(each.second - 400) / 60.0)
  })
}

test "beans that really stall are warned of through a dropout, or wild readings that keep coming" {
  var wild = easing_to(0.0)
  for second in 300..wild.size by 20 { wild[second].temperature = 999 }
  log = each(wild, misread(easing_to(0.0), 410, 420, [0]))
  var bench = Bench.new(log, each(none, Favorite.of(sample_favorite())))
  for second in 450..=510 { expect bench.at(second).contains("STALLED") }
}

test "the guesses across a leap of the logger's clock don't make a stall" {
  var log = quick()
  for edit later in log[400..] { later.second += 300 }
  var bench = Bench.new(log)
  bench.run_calmly(700, 780)
}

test "a stall is announced though every other reading of a slow logger is wild" {
  var log = easing_to(0.0).filter(each => each.second % 10 == 0)
  for at in 30..log.size by 2 { log[at].temperature = 999 }
  var bench = Bench.new(log)
  bench.run_calmly(0, 400)

  // There are too few for the headline to have a rate.
  for second in 490..=550 {
    expect bench.at(second).contains("STALL COMING in about 0:05")
  }
}

// Lets the roast run from the first second, until the screen shows this text or the last has
// passed.
fn Bench.first_shows(edit self, text: Str, first: Int, last: Int) -> Int? {
  for second in first..=last {
    if @at(second).contains(text) { return second }
  }

  none
}

test "a logger that doesn't keep to whole seconds gets its stall warnings" {
  (tenths, is_coarse) = each((12, false), (15, false), (15, true))
  var bench = Bench.new(at_pace(fading_heat, [tenths], is_coarse))
  expect bench.first_shows("STALL", 440, 580) is not none
  expect bench.first_shows("STALLED", 581, 625) is not none
}

// A steady roast, as it's read back from its file.
fn steady_favorite(tenths: Int, is_coarse: Bool = false) -> Favorite {
  roast = marked(at_pace(seconds => steady_heat(seconds), [tenths], is_coarse), 300, 600, 720)
  Favorite.of(Roast.from_json(roast.to_json()))
}

test "a favorite from such a logger doesn't hold them up" {
  (ours, theirs) = each((10, 15), (11, 11))
  var bench = Bench.new(at_pace(fading_heat, [ours]), steady_favorite(theirs))
  _ = bench.at(300, "y")
  expect bench.first_shows("STALL", 440, 580) is not none
}

test "its steady roast gets none" {
  is_coarse = each(false, true)
  readings = at_pace(seconds => steady_heat(seconds), [each(12, 15)], is_coarse)
  favorite = each(none, steady_favorite(15, is_coarse))
  var bench = Bench.new(readings, favorite)
  bench.run_calmly(0, 300)
  if favorite is not none { _ = bench.at(300, "y") }
  bench.run_calmly(301, 600)
}

test "its stall is announced though wild readings keep coming" {
  var readings = at_pace(fading_heat, [15], true)
  for second in 300..=720 by 30 { readings = misread(readings, second, second, [999]) }
  var bench = Bench.new(readings)
  expect bench.first_shows("STALL", 440, 690) is not none
}

test "neither a dropout nor a wild reading brings a warning to its slow roast" {
  sound = at_pace(seconds => steady_heat(seconds, 3.0), [15], true, 0.0)
  var bench = Bench.new(each(sound, misread(sound, 168, 178, [0]), misread(sound, 180, 180, [999])))
  bench.run_calmly(0, 300)
}

// Without its line for 3:00, this roast is warned of a stall.
test "nor does a wild or unreadable line whose gap could pass for the logger's pace" {
  (bad, tenths) = (each("180,999", "180,9999", "180,ERR", "9000,93"), each(10, 12))
  var bench = Bench.new([]), reader = log.Reader.new(false)
  for line in at_pace(seconds => steady_heat(seconds, 2.3), [tenths], true, 0.0) {
    if line.second > 260 { break }
    text = if line.second == 180 { Text(bad) } else { "{line.second},{line.temperature}" }
    bench.app.add_lines(reader.parse(text))
    expect not bench.at(line.second).contains("STALL")
  }
}

test "a fading roast that's read every second is first warned at 9:25" {
  var bench = Bench.new(at_pace(fading_heat, [10]))
  expect bench.first_shows("STALL", 0, 600) == 565
}

const jumped = "The log's clock has jumped"

// Adds these seconds to the times of the readings from `first` up to `end`.
fn mistimed(take readings: List<Reading>, first: Size, end: Size, seconds: Int) -> List<Reading> {
  for edit each in readings[first..end] { each.second += seconds }
  readings
}

const short_final = Targets { final_phase: :length(105) }

test "two wild times are reported, and the headline keeps up with the probe" {
  var bench = Bench.new(mistimed(quick(), 401, 403, 9000), targets: short_final)
  _ = bench.log_through(0, 360, "c")
  lines = bench.log_through(361, 501).lines()
  expect lines[0] == "156:41  195.0°    Final phase" and lines[1].trim() == jumped
}

test "so they are in an all-day log with times of day" {
  loading = List.filled_by(60, second => reading_at(second, 210.0))
  readings = mistimed(loading + mistimed(quick(), 0, 661, 60), 0, 721, at_time(9, 0, 0))
  text = log_by_time_of_day(mistimed(readings, 461, 463, 9000))
  var bench = Bench.new(log.parse(text, true).readings, targets: short_final, is_all_day: true)
  _ = bench.log_through(0, 60, "b")
  _ = bench.log_through(61, 420, "c")
  lines = bench.log_through(421, 561).lines()
  expect lines[0].ends_with("  195.0°    Final phase") and lines[1].trim() == jumped
}

test "one wild time isn't, and the call comes when it should" {
  var bench = Bench.new(mistimed(quick(), 401, 402, 9000), targets: short_final)
  _ = bench.log_through(0, 360, "c")
  for second in 361..=520 {
    alert = Text(bench.log_through(second, second).lines()[1].trim())
    expect alert == if second < 465 { "" } else { "TIP THE BEANS OUT" }
  }
}

test "a clock that's put back is reported until it has caught up" {
  var bench = aiming_for_200(mistimed(quick(), 480, 661, -90))
  lines = bench.log_through(0, 521).lines()
  expect lines[0] == "7:58  200.0°    Drying" and lines[1].trim() == jumped
  later = bench.log_through(522, 580)
  expect not later.contains(jumped) and later.contains("TIP THE BEANS OUT")
}

// Up to 100 lines have wrong times, which are never so early that the log seems to start again.
data Slip { first: u8, lines: LineCount, seconds: Leap }
type LineCount = Int where 1 <= it <= 100
type Leap = Int where -200 <= it <= 20_000

fn headline_heat(screen: Str) -> F64 {
  (screen.words().get(1) else "").trim_suffix("°").to_float() else panic("no heat in\n{screen}")
}

test "whatever the log's clock does, the screen keeps up and calls no beans out too soon" (
  slip: Slip,
) {
  first = 330 + Int(slip.first) % 60
  seconds = each(slip.seconds, -(slip.seconds.abs() % 200))
  readings = mistimed(quick(), first, first + slip.lines, seconds)
  var bench = Bench.new(readings, targets: Targets { final_phase: :length(900) })
  bench.session.resize((80, 4))
  _ = bench.log_through(0, first - 1, "c")

  // A clock that has caught up takes two more readings to move the curve.
  var stale_lines = 0
  for second in first..first + slip.lines + 20 {
    screen = bench.log_through(second, second)
    is_fresh = (headline_heat(screen) - (70.0 + 0.25 * F64(second))).abs() < 1.0
    stale_lines = if is_fresh { 0 } else { stale_lines + 1 }
    expect stale_lines <= 2 and not screen.contains("TIP")
    if screen.contains(jumped) {
      expect slip.lines > 1 and is_fresh and not screen.contains("/min")
      expect screen.lines()[1].trim() == jumped
    }
  }
}

test "a gap of over ten minutes is reported for the rest of the roast" {
  gap = each(600, 601)
  var bench = Bench.new(mistimed(quick(), 400, 661, gap - 1))
  expect bench.log_through(0, 401).contains(jumped) == (gap > 600)
  expect bench.log_through(402, 600).contains(jumped) == (gap > 600)

  finished = bench.log_through(601, 610, "t")
  expect not finished.contains(jumped) and finished.contains("+15.0°/min  Finished")
}

test "the alert takes the place of a stall warning and of a target that's met" {
  readings = mistimed(easing_to(0.0), 500, 661, -90)
  var bench = Bench.new(readings, Favorite.of(sample_favorite()), Targets { temperature: 160 })
  before = bench.log_through(0, 501)
  expect before.contains("Target temperature reached") and before.contains("STALLED")

  lines = bench.log_through(502, 502).lines()
  expect lines[1].trim() == jumped and not lines[0].contains("/min")
}

test "one wild temperature doesn't reach the headline meanwhile" {
  var bench = Bench.new(mistimed(misread(quick(), 500, 500, [each(0, 999)]), 480, 661, -90))
  _ = bench.log_through(0, 499)
  for second in 500..=503 {
    expect 194.0 < headline_heat(bench.log_through(second, second)) < 196.0
  }
}

test "the alarm for a stopped logger comes before it, and there's still no call to tip out" {
  var bench = Bench.new(mistimed(quick(), 401, 403, 9000)[..411], targets: short_final)
  _ = bench.log_through(0, 360, "c")
  _ = bench.log_through(361, 410)
  expect bench.at(450).lines()[1].trim() == "No readings for 0:40"
}

test "neither midnight nor a log that starts again is a jump" {
  is_all_day = each(false, true)
  first = each(at_time(23, 58, 0), at_time(14, 0, 0))
  text = log_by_time_of_day(mistimed(quick()[..120], 0, 120, first) + quick()[..20])
  var bench = Bench.new(log.parse(text, is_all_day).readings, is_all_day: is_all_day)
  _ = bench.log_through(0, 10, "b")
  for second in 11..140 {
    expect not bench.log_through(second, second).contains(jumped)
  }
}

test "beans that stop dead are said to have stalled once the headline agrees" {
  var bench = Bench.new(easing_to(0.0), each(none, Favorite.of(sample_favorite())))
  expect bench.at(415).contains("STALL COMING")
  expect bench.at(420).contains("STALL COMING in about 0:05") and bench.screen().contains("+4.")
  expect bench.at(430).contains("STALLED")
}

test "beans that ease to five degrees a minute are never said to have stopped" {
  var bench = Bench.new(easing_to(5.0))
  for second in 0..=660 { expect not bench.at(second).contains("STALLED") }
}

type Tenths = Int where -50 <= it <= 150

test "the screen never says that the beans have stopped while its headline has them rising" (
  rate: Tenths,
  pace: u8,
  is_coarse: Bool,
) {
  interval = 1 + Int(pace) % 10
  readings = easing_to(F64(rate) / 10.0).filter(each => each.second % interval == 0)
  var bench = Bench.new(if is_coarse { in_whole_degrees(readings) } else { readings })
  bench.session.resize((80, 4))
  for second in 400..480 by interval {
    screen = bench.at(second)
    expect not screen.contains("in about 0:00")
    if screen.contains("STALLED") {
      shown = (screen.words().get(2) else "").trim_suffix("°/min").to_float()
      expect shown is some(degrees) and degrees <= 1.0
    }
  }
}

test "tipping out between two readings has a temperature, and keeps it as the favorite" {
  var bench = Bench.new(rising_at(15.0, interval: 2))
  _ = bench.at(541, "t")
  expect after(bench.at(560), "Tipped out") == "9:01 205°"

  var next = Bench.new(quick(), Favorite.of(Roast.from_json(bench.app.batch.roast.to_json())))
  expect after(next.at(100), "Tipped out") == "- 9:01 205°"
}

type Interval = Int where 1 <= it <= 40

test "tipping out has the last reading's temperature, if that's at most 30 seconds earlier" (
  interval: Interval,
) {
  readings = rising_at(12.0, interval)
  last = readings[500 / interval]
  late = each(0, 1, 30, 31, interval - 1) % interval
  var bench = Bench.new(readings)
  _ = bench.at(last.second + late, "t")
  heat = if late <= 30 { " {last.temperature.to_int(:half_even)}°" } else { "" }
  expect after(bench.at(600), "Tipped out") == "{time_text(last.second + late)}{heat}"
}

test "while the clock has jumped, the headline has the favorite's temperature and neither rate" {
  favorite = Favorite.of(marked(quick()[..602], 300, 480, 600))
  var bench = Bench.new(mistimed(quick(), 480, 661, -90), favorite)
  lines = bench.log_through(0, 521).lines()
  expect lines[0] == "7:58  200.0°    Drying  Favorite here: 189.5°" and lines[1].trim() == jumped
}

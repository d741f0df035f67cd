// These tests run the real main on a simulated machine, so a whole roast takes a moment.
import tasks
import extra/tui
import server/scenarios {
  HostProcess, main_host, read_file, run_command, start_command, write_file,
}
import ./reading { Reading }
import ./roast { Roast }
import ./samples {
  at_time, day, finished, healthy, log_by_time_of_day, logged, marked, quick, rising_at, straight,
}

fn screen(program: HostProcess) -> Text {
  var pane = tui.Pane.new(80, 24, 0)
  _ = pane.push(program.terminal_output().bytes)
  pane.frame(0).text()
}

// Returns the screen once the program has had time to catch up.
fn settled_screen(program: HostProcess) -> Text {
  _ = tasks.sleep(700ms)
  screen(program)
}

fn status_line(program: HostProcess) -> Text { settled_screen(program).lines()[22] }

fn text_of(readings: [Reading]) -> Text {
  readings.map(each => "{each.second},{each.temperature}\n").join("")
}

fn log_text(seconds: Size) -> Text { text_of(logged(healthy)[..=seconds]) }

fn write_log(seconds: Size) { write_file("beans.csv", log_text(seconds)) }

fn add_to_log(lines: Str) {
  main_host().edit_disk(disk => disk.files.get_or_insert("beans.csv", []).extend(lines))
}

// A minute of readings, after which the log can go back to the start. Its temperature tells which
// batch it is.
fn flat_log(batch: Int) -> Text { List.filled_by(8, i => "{i * 10},{100 + batch}\n").join("") }

// Starts the program on a log that's five minutes long.
fn start_roast(options: Str = "") -> HostProcess {
  write_log(300)
  program = start_command("beans.csv {options}", has_terminal: true)
  expect settled_screen(program).contains("Drying")
  program
}

fn saved(path: Str) -> Roast {
  Roast.from_json(read_file(path) else panic("{path} is missing"))
}

// The program, beside a logger that has these lines to write.
type Roastery { program: HostProcess, lines: List<Text> }

fn Roastery.start(log: Str, options: Str = "") -> Roastery {
  write_file("beans.csv", "")
  program = start_command("beans.csv -t 200 -p 20% {options}", has_terminal: true)
  Roastery { program, lines: log.lines().map(line => "{line}\n") }
}

fn Roastery.all_day(log: Str = log_by_time_of_day(day()), options: Str = "") -> Roastery {
  Roastery.start(log, "--all-day {options}")
}

// Brings the log's clock to this many seconds after its first reading, and presses the keys. Lines
// that come together leave the clock at the last but one.
fn Roastery.at(self, second: Size, keys: Str = "") -> Text {
  log = @lines[..second + 2].join("")
  main_host().edit_disk(disk => disk.files["beans.csv"] = copy log.bytes)
  _ = tasks.sleep(400ms)
  @program.type_text(keys)
  settled_screen(@program)
}

fn Roastery.roast_from(self, start: Size, last_keys: Str = "t") {
  for (second, key) in [(0, "b"), (300, "y"), (480, "c")] { _ = @at(start + second, key) }
  _ = @at(start + 640, last_keys)
}

fn Roastery.quit(self, keys: Str = "q") -> Int? {
  @program.type_text(keys)
  @program.wait_for_exit(1s)
}

fn is_the_days_roast(roast: Roast) -> Bool {
  roast.marks == marked([], 300, 480, 640).marks and roast.curve.readings == straight()[..641]
}

// ---- The command line ----

test "targets are given on the command line" with scenarios {
  scenarios.run(main, autostart: false, () => {
    shown = screen(start_roast("--temperature 207.5 --final-phase 18.5%"))
    expect shown.contains("Temperature 207.5°") and shown.contains("Final phase 18.5%")
    expect run_command(each("beans.csv -p 100%", "beans.csv -t hot", "beans.csv -t 9999")).exit_code
      == 2
  })
}

test "the program says so if there's no terminal" with scenarios {
  scenarios.run(main, autostart: false, () => {
    result = run_command("beans.csv")
    expect result.exit_code == 1 and result.stderr.contains("can't use the terminal")
  })
}

test "a saved roast can be the favorite" with scenarios {
  scenarios.run(main, autostart: false, () => {
    write_file("best.json", finished(logged(healthy)).to_json())
    expect screen(start_roast("--favorite best.json")).contains("Favorite here")
  })
}

test "a favorite that can't be used is refused before the roast starts" with scenarios {
  scenarios.run(main, autostart: false, () => {
    write_file("list.txt", "milk")
    write_file("half.json", marked(logged(healthy), 270).to_json())
    (file, reason) = each(
      ("gone.json", "no such file"),
      ("list.txt", "must be JSON"),
      ("half.json", "never tipped out"),
    )
    result = run_command("beans.csv --favorite {file}")
    expect result.exit_code == 1 and result.stderr.contains("can't use that favorite")
    expect result.stderr.contains(reason)
  })
}

test "a favorite needs a reading from its last half minute" with scenarios {
  scenarios.run(main, autostart: false, () => {
    // The curve ends at 9:30, since the newest reading isn't trusted.
    write_file("best.json", marked(quick()[..572], 300, 480, 600).to_json())
    expect saved("best.json").curve.readings.last()?.second == 570
    expect screen(start_roast("--favorite best.json")).contains("Temperature 212.5°")

    write_file("late.json", marked(quick()[..572], 300, 480, 601).to_json())
    refused = run_command("beans.csv --favorite late.json")
    expect refused.exit_code == 1
    expect refused.stderr
      == "roast: can't use that favorite: it has no readings from its last half minute\n"
  })
}

test "roasts that are saved with and without --all-day serve as each other's favorites"
    with scenarios {
  scenarios.run(main, autostart: false, () => {
    today = Roastery.all_day()
    today.roast_from(120)
    expect today.quit() == 0

    tomorrow = Roastery.all_day(options: "--favorite roasts/batch-1.json")
    expect tomorrow.at(60).contains("Probe 210.0°  Favorite's start: 210.0°")
    expect tomorrow.quit() == 0

    plain = start_roast("--favorite roasts/batch-1.json")
    expect screen(plain).contains("Favorite here")
    plain.type_text("tq")
    expect plain.wait_for_exit(1s) == 0

    later = Roastery.all_day(options: "--favorite roasts/batch-2.json")
    _ = later.at(120, "b")
    expect later.at(300).contains("Favorite here")
  })
}

test "an old log can be replayed and saved" with scenarios {
  scenarios.run(main, autostart: false, () => {
    expect run_command("beans.csv --replay 10").stderr.contains("can't replay the log")

    write_log(700)
    program = start_command("beans.csv --replay 10", has_terminal: true)
    _ = tasks.sleep(30100ms)
    program.type_text("tq")
    expect program.wait_for_exit(1s) == 0
    expect saved("roasts/batch-1.json").marks.tipped is some(second) and 298 <= second <= 300
  })
}

test "a day's log can be replayed, and its batches marked" with scenarios {
  scenarios.run(main, autostart: false, () => {
    write_file("beans.csv", log_by_time_of_day(day()))
    program = start_command("beans.csv --all-day --replay 10", has_terminal: true)
    _ = tasks.sleep(1s)
    expect screen(program).contains("Probe 210.0°")

    _ = tasks.sleep(11100ms)
    program.type_text("b")
    _ = tasks.sleep(12s)
    expect screen(program).starts_with("2:00 ") and screen(program).contains("Low point    1:20")
  })
}

// ---- Following the log ----

// Each is how many bytes have been written, and for how many milliseconds the logger then pauses.
type Pauses = List<(u16, u16)> where it.size <= 4

// The log has a heading, two bad lines, and two more that aren't counted.
fn start_with_skipped_lines(options: Str = "") -> HostProcess {
  write_file("beans.csv", "time,temp\n{text_of(quick()[..=300])}")
  program = start_command("beans.csv {options}", has_terminal: true)
  expect status_line(program) == "Skipped 1 line of the log with no reading."
  add_to_log("301,ERR\n302,9999\n\n# gas\n{text_of(quick()[303..=310])}")
  expect status_line(program) == "Skipped 3 lines of the log with no reading."
  program
}

test "the program waits for the log, and then follows it" with scenarios {
  scenarios.run(main, autostart: false, () => {
    program = start_command("beans.csv", has_terminal: true)
    expect settled_screen(program).contains("no such file")

    write_file("beans.csv", "0,200\n1,197\n2,194\n")
    expect settled_screen(program).contains("197.0°")
    expect not screen(program).contains("no such file")

    program.type_text("q")
    expect program.wait_for_exit(1s) == 0
  })
}

test "the marks outlast a logger that takes a second to rewrite its file" with scenarios {
  scenarios.run(main, autostart: false, () => {
    program = start_roast()
    program.type_text("y")
    write_file("beans.csv", "")
    _ = tasks.sleep(1s)
    write_log(302)
    expect settled_screen(program).contains("Browning  ")
      and screen(program).contains("Yellowing    4:59")
  })
}

test "however a rewrite of up to four seconds goes, the marks stay" (pauses: Pauses)
    with scenarios {
  scenarios.run(main, autostart: false, () => {
    program = start_roast()
    program.type_text("y")
    for (written, pause) in pauses {
      part = Text(log_text(302).first_bytes(Int(written) % 4000))
      main_host().edit_disk(disk => disk.files["beans.csv"] = copy part.bytes)
      _ = tasks.sleep(1ms * (Int(pause) % 1000))
    }

    write_log(302)
    expect settled_screen(program).contains("Yellowing    4:59")
  })
}

test "skipped lines are counted on the screen, until the log starts again" with scenarios {
  scenarios.run(main, autostart: false, () => {
    program = start_with_skipped_lines()
    add_to_log(text_of(quick()[..=10]))
    expect status_line(program) == "The log has started again, so this is a new batch."
    _ = tasks.sleep(5s)
    expect status_line(program) == ""
  })
}

test "the count of skipped lines outlasts b" with scenarios {
  scenarios.run(main, autostart: false, () => {
    program = start_with_skipped_lines("--all-day")
    program.type_text("b")
    expect status_line(program) == "Beans in."
    _ = tasks.sleep(5s)
    expect status_line(program) == "Skipped 3 lines of the log with no reading."
  })
}

test "the status line puts a missing log before a saved roast, and that before a slow log"
    with scenarios {
  scenarios.run(main, autostart: false, () => {
    slow = rising_at(15.0, interval: 20).filter(each => each.second <= 320)
    write_file("beans.csv", "time,temp\n{text_of(slow)}")
    program = start_command("beans.csv", has_terminal: true)
    expect status_line(program) == "Stall warnings need a reading at least every 10 seconds."

    program.type_text("t")
    _ = tasks.sleep(5s)
    expect status_line(program) == "Saved as roasts/batch-1.json"

    main_host().edit_disk(disk => disk.files.retain((name, _) => name != "beans.csv"))
    expect status_line(program).starts_with("Can't read the log:")
  })
}

// ---- A finished roast is saved, or else printed ----

type Step = tip_out | nudge | undo | next_batch | wait | fill_disk | free_disk
type Steps = List<Step> where it.size <= 12

fn batch_and_end(roast: Roast) -> (Int, Int) {
  batch = roast.curve.readings[0].temperature.to_int(:half_even) - 100
  (batch, roast.marks.tipped else panic("it wasn't tipped out"))
}

// Returns the time in the screen's row for tipping out.
fn shown_end(program: HostProcess) -> Int? {
  row = try screen(program).lines()[..22].first_where(line => line.contains("Tipped out"))
  reading.parse_time(try (try row.cut_text("Tipped out").1).words().first())
}

test "each batch is saved when it's tipped out, and the next starts afresh" with scenarios {
  scenarios.run(main, autostart: false, () => {
    program = start_roast()
    program.type_text("yt")
    _ = tasks.sleep(4s)
    expect settled_screen(program).contains("Saved as roasts/batch-1.json")

    write_log(200)
    _ = tasks.sleep(follower.time_to_rewrite)
    expect settled_screen(program).contains("3:19  132.9°")
    expect screen(program).contains("this is a new batch")
    program.type_text("tq")
    expect program.wait_for_exit(1s) == 0
    expect saved("roasts/batch-1.json").marks.yellowing == 299
    expect saved("roasts/batch-2.json").marks.yellowing is none
  })
}

test "a roast is saved though the program is stopped right after the tap" with scenarios {
  scenarios.run(main, autostart: false, () => {
    program = start_roast("--save-in kenya")
    program.type_text("t")
    _ = tasks.sleep(10ms)
    program.signal(:term)
    _ = program.wait_for_exit(1s)
    expect saved("kenya/batch-1.json").marks.tipped == 299
  })
}

test "a roast that can't be saved is reported, and printed at the end" with scenarios {
  scenarios.run(main, autostart: false, () => {
    program = start_roast()
    main_host().edit_disk(disk => disk.free_bytes = 0)
    program.type_text("t")
    _ = tasks.sleep(4s)
    expect settled_screen(program).contains("Not saved")

    program.type_text("q")
    expect program.wait_for_exit(1s) == 1
    expect program.terminal_output().contains(`"marks":{"tipped":299}`)
  })
}

test "every finished batch is saved or printed, whatever comes next" (steps: Steps) with scenarios {
  scenarios.run(main, autostart: false, () => {
    var batch = 0, log = flat_log(0), ends = List<(Int, Int)>()
    write_file("beans.csv", log)
    program = start_command("beans.csv", has_terminal: true)
    _ = settled_screen(program)
    for step in [Step.tip_out] + steps {
      match step {
        :tip_out => program.type_text("t")
        :nudge => program.type_text("\x1b[D")
        :undo => program.type_text("u")
        :next_batch => {
          if shown_end(program) is some(end) { ends.push((batch, end)) }
          batch += 1
          log += flat_log(batch)
          main_host().edit_disk(disk => disk.files["beans.csv"] = copy log.bytes)
          _ = settled_screen(program)
        }
        :wait => _ = settled_screen(program)
        :fill_disk => main_host().edit_disk(disk => disk.free_bytes = 0)
        :free_disk => main_host().edit_disk(disk => disk.free_bytes = 1_000_000)
      }

      // A key waits for any save that's under way. This allows for that, but often not for the
      // next.
      _ = tasks.sleep(130ms)
    }

    if shown_end(program) is some(end) { ends.push((batch, end)) }
    program.type_text("q")
    code = program.wait_for_exit(1s)

    printed = program.terminal_output()
      .lines()
      .filter_map(line => line.find_bytes(`{"marks"`).map(at => Text(line[at..])))
    files = List
      .filled_by(batch + 1, i => read_file("roasts/batch-{i + 1}.json"))
      .filter_map(file => file)
    kept = (files + printed).map(text => batch_and_end(Roast.from_json(text)))
    expect ends.all(end => kept.has(end))
    expect code == if printed.is_empty() { 0 } else { 1 }
    expect printed.is_empty() or steps.has(:fill_disk)
  })
}

// ---- No single key quits and loses the marks ----

// A terminal may send a key as one byte, with Esc before it for Alt, or by its number and
// modifiers.
fn each_key() -> Text {
  match each(0..3) {
    0 => "{Char(u8(each(0..128)))}"
    1 => "\x1b{Char(u8(each(0..128)))}"
    else => "\x1b[{each(67, 81, 99, 113)};{each(1..=16) + each(0, 64)}u"
  }
}

test "no single key ends a roast that has marks to lose" with scenarios {
  scenarios.run(main, autostart: false, () => {
    write_file("beans.csv", flat_log(0))
    program = start_command("beans.csv", has_terminal: true)
    _ = settled_screen(program)
    program.type_text(each("y", "c", "yctu"))
    _ = tasks.sleep(100ms)
    program.type_text(each_key())
    expect program.wait_for_exit(1s) is none
  })
}

test "Ctrl-C isn't a success" with scenarios {
  scenarios.run(main, autostart: false, () => {
    program = start_command("beans.csv", has_terminal: true)
    _ = settled_screen(program)
    program.type_text("\x03")
    expect program.wait_for_exit(1s) == 130
  })
}

test "a slip of Ctrl-C asks first, and asks again once the question has lapsed" with scenarios {
  scenarios.run(main, autostart: false, () => {
    program = start_roast()
    program.type_text("y\x03")
    expect settled_screen(program).contains("Press Ctrl-C again to quit")
    _ = tasks.sleep(4s)
    expect not screen(program).contains("again to quit")

    program.type_text("\x03")
    expect settled_screen(program).contains("Press Ctrl-C again to quit")
    expect screen(program).contains("Yellowing    4:59")
    program.type_text("\x03")
    expect program.wait_for_exit(1s) == 130
  })
}

test "either key confirms quitting, and the last one sets the exit code" with scenarios {
  scenarios.run(main, autostart: false, () => {
    (keys, code) = each(("yq\x03", 130), ("y\x03q", 0), ("yqq", 0))
    program = start_roast()
    program.type_text(keys)
    expect program.wait_for_exit(1s) == code
  })
}

test "one Ctrl-C is enough after tipping out, and the roast is saved" with scenarios {
  scenarios.run(main, autostart: false, () => {
    program = start_roast()
    program.type_text("yt\x03")
    expect program.wait_for_exit(1s) == 130
    expect saved("roasts/batch-1.json").marks.yellowing == 299
  })
}

test "a signal from outside doesn't ask" with scenarios {
  scenarios.run(main, autostart: false, () => {
    program = start_roast()
    program.type_text("y")
    _ = settled_screen(program)
    program.signal(:int)
    expect program.wait_for_exit(1s) == 130
  })
}

test "the keys work with Caps Lock on" with scenarios {
  scenarios.run(main, autostart: false, () => {
    today = Roastery.start(text_of(quick()))
    for (second, key, answer) in [
      (300, "Y", "Yellowing at 5:00."),
      (480, "C", "First crack at 8:00."),
      (540, "T", "Tipped out at 9:00."),
      (540, "U", "Tipped out is taken back."),
      (540, "Q", "This roast isn't finished. Press q again to quit."),
    ] {
      expect today.at(second, key).lines()[22] == answer
    }

    expect today.quit("Q") == 0
  })
}

// ---- With --all-day, each batch is saved from its own b ----

test "batch after batch is saved from one log, each counted from its own b" with scenarios {
  scenarios.run(main, autostart: false, () => {
    today = Roastery.all_day()
    today.roast_from(120)
    first = read_file("roasts/batch-1.json")
    expect is_the_days_roast(saved("roasts/batch-1.json"))

    today.roast_from(1200)
    expect today.quit() == 0
    expect read_file("roasts/batch-1.json") == first and read_file("roasts/batch-2.json") == first
  })
}

test "if b is never pressed, nothing is saved" with scenarios {
  scenarios.run(main, autostart: false, () => {
    today = Roastery.all_day()
    for second in [60, 760, 2158] { expect today.at(second, "yct").starts_with("Waiting for b") }
    expect today.quit() == 0 and read_file("roasts/batch-1.json") is none
  })
}

test "a batch is saved as it stood at b, however soon that follows" with scenarios {
  scenarios.run(main, autostart: false, () => {
    today = Roastery.all_day()
    today.roast_from(120, each("tb", "t\x1b[D\x1b[Cb"))
    _ = today.at(780, "\x1b[Duu")
    expect today.quit() == 0 and is_the_days_roast(saved("roasts/batch-1.json"))
    expect read_file("roasts/batch-2.json") is none
  })
}

test "a correction just before b goes in the batch's own file" with scenarios {
  scenarios.run(main, autostart: false, () => {
    today = Roastery.all_day()
    today.roast_from(120)
    _ = today.at(780, "\x1b[Dbt")
    expect saved("roasts/batch-1.json").marks.tipped == 639
    expect saved("roasts/batch-2.json").marks.tipped == 0
  })
}

test "a saved batch isn't replaced by the next, though its marks were all taken back"
    with scenarios {
  scenarios.run(main, autostart: false, () => {
    today = Roastery.all_day()
    today.roast_from(120)
    expect today.at(780, "uuuu").starts_with("Waiting for b")
    today.roast_from(1200, "t\x1b[D")
    expect is_the_days_roast(saved("roasts/batch-1.json"))
    expect saved("roasts/batch-2.json").marks.tipped == 639
  })
}

test "a closed batch that couldn't be saved is tried again, or printed at the end" with scenarios {
  scenarios.run(main, autostart: false, () => {
    today = Roastery.all_day()
    main_host().edit_disk(disk => disk.free_bytes = 0)
    today.roast_from(120)
    _ = today.at(1200, "b")
    _ = tasks.sleep(4s)
    expect today.at(1210).contains("Not saved")

    if each(false, true) {
      main_host().edit_disk(disk => disk.free_bytes = 1_000_000)
      expect not today.at(1220).contains("Not saved")
      expect is_the_days_roast(saved("roasts/batch-1.json"))
    } else {
      expect today.quit("qq") == 1 and today.program.terminal_output().contains(`"tipped":640`)
    }
  })
}

test "the same roast is saved however the log's times are written" with scenarios {
  scenarios.run(main, autostart: false, () => {
    readings = day(each(0, 1_799_485_200, 4_000_000_000 - 800))
    today = Roastery.all_day(text_of(readings))
    today.roast_from(120)
    expect is_the_days_roast(saved("roasts/batch-1.json"))
  })
}

test "a batch carries on through midnight" with scenarios {
  scenarios.run(main, autostart: false, () => {
    today = Roastery.all_day(log_by_time_of_day(day(at_time(23, each(55, 58), 0))))
    today.roast_from(120)
    expect is_the_days_roast(saved("roasts/batch-1.json"))
  })
}

test "an all-day log that goes back to 0:00:00 in the afternoon has started again" with scenarios {
  scenarios.run(main, autostart: false, () => {
    today = Roastery.all_day(log_by_time_of_day(day(at_time(14, 0, 0))[..500] + day(0)))
    _ = today.at(120, "b")
    expect today.at(510).starts_with("Waiting for b")
    today.roast_from(620)
    expect is_the_days_roast(saved("roasts/batch-1.json"))
  })
}

// ---- A missed yellowing goes in the batch's own file ----

// Roasts a batch whose yellowing is missed, with c at 7:00 and t at 9:00. With --all-day, the log
// holds 210° for two minutes first. Returns the second in the log that's the batch's 0:00 too.
fn miss_yellowing(is_all_day: Bool) -> (Roastery, Size) {
  write_file("best.json", marked(straight(), 300, 480, 640).to_json())
  start = if is_all_day { 120 } else { 0 }
  batch = quick().map(each => Reading { ..each, second: start + each.second })
  options = if is_all_day { "--all-day -f best.json" } else { "-f best.json" }
  today = Roastery.start(log_by_time_of_day(day(0)[..start] + batch), options)
  if is_all_day { _ = today.at(start, "b") }
  _ = today.at(start + 420, "c")
  _ = today.at(start + 540, "t")
  (today, start)
}

test "a yellowing that's put in, moved or taken back goes in the finished batch's own file"
    with scenarios {
  scenarios.run(main, autostart: false, () => {
    (today, start) = miss_yellowing(each(false, true))
    before = read_file("roasts/batch-1.json")
    expect saved("roasts/batch-1.json").marks == marked([], none, 420, 540).marks

    expect today.at(start + 570, "y").contains("Yellowing at 4:16, from the favorite's")
    expect saved("roasts/batch-1.json").marks == marked([], 256, 420, 540).marks
    _ = today.at(start + 571, "\x1b[C")
    expect saved("roasts/batch-1.json").marks == marked([], 257, 420, 540).marks

    expect today.at(start + 572, "u").contains("Finished")
    expect today.quit() == 0
    expect read_file("roasts/batch-1.json") == before and read_file("roasts/batch-2.json") is none
  })
}

test "a yellowing that's put in is saved though q or b comes right after" with scenarios {
  scenarios.run(main, autostart: false, () => {
    (is_all_day, keys) = each((false, "yq"), (true, "yq"), (true, "ybuq"))
    (today, _) = miss_yellowing(is_all_day)
    expect today.quit(keys) == 0 and read_file("roasts/batch-2.json") is none
    expect saved("roasts/batch-1.json").marks == marked([], 256, 420, 540).marks
  })
}

test "once b has closed a batch, y doesn't put its yellowing in" with scenarios {
  scenarios.run(main, autostart: false, () => {
    (today, start) = miss_yellowing(true)
    expect today.at(start + 570, "buy").contains("Press b first")
    expect today.quit() == 0 and saved("roasts/batch-1.json").marks.yellowing is none
  })
}

import ./app { App }
import ./finish { Targets }
import ./log
import ./logger
import ./reading { Reading }
import ./samples { day, healthy, logged, reading_at, straight }

fn Batch.play(edit self, readings: [Reading]) {
  var app = App { batch: self, favorite: none, targets: Targets {} }
  logger.play(edit app, readings)
  self = app.batch
}

fn batch_at(second: Size) -> Batch {
  var batch = Batch.new()
  batch.tick(1s * second)
  batch.add_lines(Lines.new(logged(healthy)[..second + 1]))
  batch.play(logged(healthy)[second + 1..second + 3])
  batch
}

// ---- The marks and the phases ----

type Step = read(Reading) | wait(u8) | tap(Tap) | undo | nudge(i8)

test "a roast is followed from its first reading to tipping out" {
  readings = logged(healthy)
  var batch = Batch.new()
  expect batch.tap(:yellowing) fails Refusal.not_started

  batch.play(readings[..271])
  expect batch.roast.low_point is some(second) and 79 <= second <= 81
  batch.tap(:yellowing)
  expect batch.tap(:yellowing) fails Refusal.already_past

  batch.play(readings[271..481])
  batch.tap(:first_crack)
  batch.play(readings[481..601])
  batch.tap(:tipped)
  batch.play(readings[601..])
  expect batch.length() == 600 and batch.roast.curve.readings.last()?.second == 600
  expect batch.phases() == Phases { drying: 270, browning: 210, final: 120 }

  expect batch.undo() == :tipped
  expect batch.length() == 719 and batch.roast.curve.readings.last()?.second == 718
}

test "a mark can be nudged, but not into the future" {
  var batch = batch_at(268)
  batch.tap(:yellowing)
  batch.nudge(1)
  expect batch.roast.marks.yellowing == 270
  batch.nudge(-1)
  expect batch.roast.marks.yellowing == 269
}

test "marks are taken back last first" {
  var batch = batch_at(268)
  batch.tap(:yellowing)
  batch.tap(:tipped)
  expect batch.undo() == :tipped
  expect batch.undo() == :yellowing
  expect batch.undo() is none and batch.roast.marks == Marks.new()
}

test "a dip after a tap isn't the low point, unless the tap is taken back" {
  var batch = batch_at(40)
  batch.tap(:yellowing)
  batch.play(logged(healthy)[43..200])
  expect batch.roast.low_point is none
  _ = batch.undo()
  expect batch.roast.low_point is not none
}

test "whatever is logged or tapped, the phases add up" (steps: List<Step>) {
  var batch = Batch.new(), now = 0s
  for step in steps {
    match step {
      :read(each) => if each.second <= reading.max_all_day_second {
        batch.add_lines(Lines.new([each]))
      }
      :wait(seconds) => {
        now += 1s * Int(seconds)
        batch.tick(now)
      }
      :tap(tap) => batch.tap(tap) catch _ {}
      :undo => _ = batch.undo()
      :nudge(seconds) => batch.nudge(Int(seconds))
    }

    phases = batch.phases()
    expect phases.drying + phases.browning + phases.final == batch.length()
  }
}

// ---- One wild time doesn't move the clock ----

test "a tap just after a wild time is timed by the honest readings" {
  var batch = batch_at(268)
  batch.add_lines(Lines.new([reading_at(each(0, 99_999), 150.0)]))
  batch.tap(:yellowing)
  expect batch.roast.marks.yellowing == 270 and batch.number == 1
}

test "a wild time can't start the clock, and so time a tap, before there's a reading to outvote it" {
  var batch = Batch.new()
  batch.add_lines(Lines.new([reading_at(268, 150.0), reading_at(0, 150.0)]))
  expect batch.tap(:yellowing) fails Refusal.not_started
}

test "one wild time, anywhere in a log, keeps the batch, its marks and its clock" (
  place: u8,
  time: Second,
) {
  set_time_limit(120s)
  interval = each(1, 10)
  sound = logged(healthy, interval: interval).first_items(72)
  wild_at = Int(place) % sound.size
  wild = Reading { ..sound[wild_at], second: each(time, 0, 29, 60) }
  var batch = Batch.new(), marked: Second? = none
  for at, taken in sound {
    batch.tick(1s * taken.second)
    batch.add_lines(Lines.new([if at == wild_at { wild } else { taken }]))
    if at == 3 {
      batch.tap(:yellowing)
      marked = taken.second
    }

    expect batch.number == 1 and batch.roast.marks.yellowing == marked
    expect at < 3 or batch.length() == taken.second
  }
}

// ---- A silent logger is reported ----

test "taps are still timed when the logger has stopped, and the silence is reported" {
  var batch = batch_at(268)
  batch.tick(299s)
  expect batch.silence() is none
  batch.tick(300s)
  batch.tap(:yellowing)
  expect batch.silence() == 30 and batch.roast.marks.yellowing == 300
}

test "a logger that's on time is never reported silent for one bad line" {
  interval = each(1..30)
  bad = each(3..8)
  var batch = Batch.new()
  for i in 0..12 {
    second = i * interval
    batch.tick(1s * second)
    expect batch.silence() is none
    line = if i == bad {
      each(
        "{second},32767",
        "error",
        "{second - interval},150",
        "{second + interval},150",
        "9999,150",
      )
    } else {
      "{second},150"
    }

    batch.add_lines(log.parse(line))
  }
}

test "a logger that goes on writing bad lines is reported" {
  var batch = batch_at(268)
  is_stuck = each(false, true)
  for second in 271..=301 {
    batch.tick(1s * second)
    batch.add_lines(log.parse(if is_stuck { "270,150" } else { "{second},32767" }))
  }

  expect batch.silence() is not none
}

// ---- A log that starts again is the next batch ----

type Interval = Int where 1 <= it <= 30

test "a log that goes back to the start is the next batch" {
  var batch = batch_at(268)
  batch.tap(:yellowing)
  batch.add_lines(Lines.new(logged(healthy)[..10]))
  expect batch.number == 2 and batch.roast.marks.yellowing is none
  expect batch.last_mark() is none
  expect batch.roast.curve.readings == logged(healthy)[1..9]
}

test "a wild time at the start of the next batch doesn't hide it" {
  var batch = batch_at(268), next = copy logged(healthy)[..10]
  next[each(0..3)].second = 9999
  batch.add_lines(Lines.new(next))
  expect batch.number == 2 and batch.length() < 10
}

test "a slow logger's next batch is noticed, and so is one after a false start" {
  (interval, length) = each((30, 600), (1, 40))
  next = logged(healthy, interval: interval).first_items(5)
  var batch = Batch.new()
  batch.play(logged(healthy, interval: interval).filter(taken => taken.second <= length))
  batch.add_lines(Lines.new(next))
  expect batch.number == 2 and batch.logbook.lines.readings == next
}

test "the next batch is followed at any interval, whichever of its times is wild" (
  interval: Interval,
  time: Second,
) {
  sound = logged(healthy, interval: interval)
  var batch = Batch.new()
  batch.add_lines(Lines.new(sound.first_items(each(12, sound.size))))
  batch.tap(:tipped)

  var next = copy sound.first_items(12)
  next[each(0..5)].second = each(time, 0, 9999)
  batch.add_lines(Lines.new(next))
  expect batch.number == 2 and not batch.is_finished()
  expect batch.roast.curve.readings.last() == next[10]
}

// ---- Bad times spoil no later batch ----

test "wild times that froze the curve spoil no batch that starts after them" {
  var readings = day(1_799_485_200)
  first = each(30, 500, 1000, 1196)
  readings[first].second += each(10_000, 2_000_000_000)
  readings[first + each(1, 2)].second = readings[first].second + 1
  var batch = Batch.new(is_all_day: true)
  batch.add_lines(Lines.new(readings[..122]))
  batch.put_beans_in()
  batch.add_lines(Lines.new(readings[122..762]))
  batch.tap(:tipped)
  batch.add_lines(Lines.new(readings[762..1202]))
  expect batch.probe() == 210

  batch.put_beans_in()
  batch.add_lines(Lines.new(readings[1202..1842]))
  expect batch.length() == 640 and batch.roast.curve.readings == straight()[..641]
}

test "a logger's clock that's put back spoils no batch that starts after that" {
  var batch = Batch.new(is_all_day: true)
  batch.add_lines(Lines.new(day(9000)[..902]))
  batch.put_beans_in()
  batch.tap(:tipped)

  later = day(each(1000, 9300))
  batch.add_lines(Lines.new(later[..122]))
  batch.put_beans_in()
  batch.add_lines(Lines.new(later[122..762]))
  expect batch.length() == 640 and batch.roast.curve.readings == straight()[..641]
}

test "one wild time before b loses nothing of the log" (time: Second) {
  var readings = copy day()[..122]
  readings[each(110..122)].second = each(time, 0, 99_999)
  var batch = Batch.new(is_all_day: true)
  batch.add_lines(Lines.new(readings))
  before = copy batch.logbook.lines.readings
  batch.put_beans_in()
  expect batch.logbook.lines.readings == before
}

// ---- Lost lines ----

// Has a line for each word, which is a whole line or else just its time.
fn lines_of(words: Str) -> Lines {
  log.parse(
    words.words().map(word => if word.contains(",") { Text(word) } else { "{word},150" }).join("\n")
  )
}

test "the log shows where a line was lost, and where it had none" {
  (middle, seconds): (Str, List<Int>) = each(
    ("203 205 206", []),
    ("203 205,999 206", [205]),
    ("203,0 205,0 206,0", [203, 205, 206]),
    ("203 9000 205 206", [204]),
    ("203 205,ERR 206", [204, 205]),
    ("203,ERR 205,ERR 206", []),
    ("203 203,ERR 203.4 205 206", []),
  )
  var batch = Batch.new()
  batch.add_lines(lines_of("199 200 202 {middle} 208 209 211,999"))
  expect batch.logged().lost == Set.of(seconds)
}

test "lines that were lost from one batch don't count for the next" {
  var batch = Batch.new()
  batch.add_lines(lines_of("200 201 202,ERR 203 204,999 205 206 207 0 1 3 4 6 7"))
  expect batch.number == 2 and batch.logged().lost.is_empty()
}

test "in an all-day log, lost lines count from b, even if it forgets the log's start" {
  var batch = Batch.new(is_all_day: true)
  batch.add_lines(lines_of("{each("", "9000 9001")} 494 495,ERR 496 497,999 498 499 500 501"))
  batch.put_beans_in()
  batch.add_lines(lines_of("502 503,ERR 504 506 507,999 508 509"))
  expect batch.start == 500 and batch.logged().lost == Set.of([3, 7])
}

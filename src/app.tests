import ./coverage
import ./curve { Curve }
import ./log
import ./logger { log_at, play }
import ./reading { Degrees, Reading, Second, Temperature }
import ./samples { finished, healthy, logged, quick, reading_at, stalling, straight_favorite }
import ./stall

// ---- One wild reading triggers nothing ----

// The healthy roast has its low point at 1:20, passes 208° just before 9:54, and never stalls. It's
// tapped at 4:30 and 8:00.
fn follow_with_one_odd_reading(interval: Int, odd_second: Int, odd: Reading) {
  favorite = Favorite.of(finished(logged(healthy, interval: 10)))
  var app = App.new(favorite, Targets { temperature: 208 })
  for sound in logged(healthy, interval: interval) {
    now = sound.second
    if now > odd_second + 70 { return }

    log_at(edit app, now, if now == odd_second { odd } else { sound })
    if now == 270 { app.tap(:yellowing) }
    if now == 480 { app.tap(:first_crack) }
    if now < odd_second { continue }

    roast = app.batch.roast
    expect app.batch.number == 1 and (not app.batch.has_started() or app.batch.length() == now)
    expect roast.marks.yellowing == if now >= 270 { some(270) } else { none }
    expect roast.marks.first_crack == if now >= 480 { some(480) } else { none }
    expect roast.low_point is none or now > 90
    expect not app.batch.has_clock_jumped()
    expect not app.finish().by_temperature.has_come(now) or now >= 594
    expect stall.warning(app.batch.logged(), app.favorite) is none
      and not coverage.is_too_sparse(roast)
  }
}

test "one reading, whatever its time and temperature, triggers no milestone or warning" (
  place: u8,
  second: Second,
  temperature: Temperature,
) {
  interval = each(1, 5, 10)
  sound = logged(healthy, interval: interval)[Int(place) * (620 / interval) / 256]
  odd = each(
    Reading { second, temperature },
    Reading { ..sound, temperature },
    Reading { ..sound, second },
  )
  follow_with_one_odd_reading(interval, sound.second, odd)
}

test "an odd reading that gets through the filter triggers no milestone or warning" {
  interval = each(5, 10)
  sound = logged(healthy, interval: interval)[each(0..620 / interval)]
  for slip in [-20, -10, -9, -5, -1, 0, 1, 5, 9, 10, 11, 15, 19, 20, 21, 30] {
    for error in [-30, -3, -2, -1, 0, 1, 2, 3, 5, 30] {
      odd = Reading {
        second: max(sound.second + slip, 0),
        temperature: sound.temperature + Degrees(error),
      }

      follow_with_one_odd_reading(interval, sound.second, odd)
    }
  }
}

test "a reading that takes the next one's time doesn't make the log look too slow" {
  sound = logged(healthy, interval: 10)[7]
  follow_with_one_odd_reading(10, 70, Reading { second: 80, temperature: sound.temperature + 2 })
}

// ---- A dropout triggers nothing ----

// Each reading of a dropout is just over 30° too hot or too cold, and then this much more.
type Excess = Degrees where -460 <= it <= 460
type Excesses = List<Excess> where 1 <= it.size <= 11

// Returns a dropout that begins at this position, or as much of it as fits in ten seconds.
fn dropout_at(sound: [Reading], first: Size, excesses: [Excess]) -> List<Reading> {
  run = sound[first..first + excesses.size].filter(each => each.second <= sound[first].second + 10)
  (before, after) = (sound[first - 1].temperature, sound[first + run.size].temperature)
  List.filled_by(run.size, i => Reading {
    ..run[i],
    temperature: if excesses[i] > 0 {
      max(before, after) + 30 + excesses[i]
    } else {
      min(before, after) - 30.01 + excesses[i]
    },
  })
}

test "dropouts leave no trace at any moment, wherever they come and whatever they read" (
  place: u8,
  one: Excesses,
  spacing: u8,
  other: Excesses,
) {
  interval = each(1, 2, 5)
  sound = logged(healthy, interval: interval)
  start = 1 + Int(place) * (560 / interval) / 256
  first = dropout_at(sound, start, one)
  var second = dropout_at(sound, start + first.size + 1 + Int(spacing) % 12, other)

  // If the beans fell over 30° during the first, and the second read as they did before that, the
  // good readings in between would be a dropout by the rule.
  fall = sound[start - 1].temperature - sound[start + first.size].temperature
  for i, edit each in second {
    if fall > 30 and other[i] > 0 {
      each.temperature = sound[start - 1].temperature + 30 + other[i]
    }
  }

  bad = first + second
  good = sound.filter(each => not bad.any(out => out.second == each.second))

  var app = App.new(none, Targets { temperature: 208 })
  app.add_lines(Lines.new(sound[..start]))
  end = bad[bad.size - 1].second + 25
  for line in (good[start..] + bad).sorted_by(each => each.second) {
    now = line.second
    if now > end { break }

    log_at(edit app, now - sound[start - 1].second, line)
    roast = app.batch.roast
    expect roast.curve.readings.all(kept => kept == sound[kept.second / interval])
    expect not app.batch.has_started() or app.batch.length() == now
    expect roast.low_point is none or now > 90
    expect not app.finish().by_temperature.has_come(now) or now >= 594
    expect stall.warning(app.batch.logged(), none) is none
  }

  expect app.batch.roast.curve == Curve.of_log(good.filter(each => each.second <= end))
}

// ---- A batch is the same wherever in the day it falls ----

// All that the screen says of a batch at one moment.
data Snapshot { length: Second, roast: Roast, finish: Finish, stall: Size? }

type Event = read(Temperature) | wild(Reading) | beans_in | tap(Tap) | undo | nudge(i8)
type Morning = List<Event> where it.size <= 40
type Start = Int where 1000 <= it <= 3_999_999_000

// Logs a minute at the loading heat and then a roast, with the beans in at `start`.
fn App.roast_at(edit self, start: Int, readings: [Reading], y_at: Int = 270) -> List<Snapshot> {
  loading = List.filled_by(12, i => reading_at(5 * i, 220.0))
  var snapshots = List<Snapshot>()
  for line in loading + readings.map(each => Reading { ..each, second: each.second + 60 }) {
    play(edit self, [Reading { ..line, second: start - 60 + line.second }])
    match line.second - 60 {
      0 => @put_beans_in()
      480 => @tap(:first_crack)
      640 => @tap(:tipped)
      else => {}
    }

    if line.second - 60 == y_at { @tap(:yellowing) }
    if line.second < 60 { continue }
    expect not @batch.has_clock_jumped()
    roast = @batch.roast
    stall = stall.warning(@batch.logged(), @favorite)
    snapshots.push(Snapshot { length: @batch.length(), roast, finish: @finish(), stall })
  }

  snapshots
}

test "a batch is the same wherever in the day it falls, and whatever came before it" (
  morning: Morning,
  start: Start,
  seed: u64,
) {
  readings = logged(each(healthy, stalling), interval: 10, noise: 0.3, seed: seed)
  favorite = Favorite.of(finished(logged(healthy, interval: 10)))
  var alone = App.new(favorite, Targets {}, true), busy = App.new(favorite, Targets {}, true)
  busy.batch.tick(1s * (start - 900))
  for i, event in morning {
    match event {
      :read(temperature) => play(edit busy, [Reading { second: start - 900 + 10 * i, temperature }])
      :wild(line) => if line.second <= reading.max_all_day_second {
        busy.add_lines(Lines.new([line]))
      }
      :beans_in => busy.put_beans_in()
      :tap(tap) => busy.tap(tap)
      :undo => busy.undo()
      :nudge(seconds) => busy.nudge(Int(seconds))
    }
  }

  // Any roast that's under way has to end first.
  busy.tap(:tipped)
  y_at = each(270, 490, 650)
  expect busy.roast_at(start, readings, y_at) == alone.roast_at(60, readings, y_at)
  expect busy.batch.roast.marks.yellowing is not none
}

test "two wild times from before a batch aren't taken for its readings, once the clock reaches them" {
  readings = logged(healthy, interval: 10)
  var alone = App.new(none, Targets {}, true), busy = App.new(none, Targets {}, true)
  between = each("120,0\n", "120,30.01\n130,0\n")
  busy.add_lines(log.parse("100,0\n1000,0\n{between}1000,0\n"))
  expect busy.roast_at(1000, readings) == alone.roast_at(60, readings)
}

// ---- The marks stay where they're put ----

type Key = tap(Tap) | undo | left | right | wait
type Keys = List<Key> where it.size <= 30

// A plain model of the marks, oldest first, for a batch that goes as `quick` does. That's as hot as
// the favorite's yellowing from 4:16.
type Model { marks: List<(Tap, Int)> = [] }

fn Model.get(self, tap: Tap) -> Int? { @marks.first_where(mark => mark.0 == tap)?.1 }

fn Model.is_in_order(self) -> Bool { Tap.all.filter_map(tap => @get(tap)).is_sorted() }

fn Model.tap(edit self, tap: Tap, now: Int) {
  // The newest reading isn't trusted until the next one comes.
  last_trusted = min(@get(:tipped) else now, now - 1)
  if @marks.all(mark => Int(mark.0) < Int(tap)) {
    @marks.push((tap, now))
  } else if tap == :yellowing and @get(tap) is none and last_trusted >= 257 {
    @marks.push((tap, 256))
    if not @is_in_order() { _ = @marks.pop() }
  }
}

fn Model.nudge(edit self, seconds: Int, now: Int) {
  var moved = self
  (tap, second) = moved.marks.pop() else return
  moved.marks.push((tap, second + seconds))
  if moved.is_in_order() and second + seconds <= now { self = moved }
}

// The keys start near 4:16, so that the marks run into each other.
test "whatever is pressed, the marks are those of a plain model" (keys: Keys) {
  is_all_day = each(false, true)
  readings = quick()
  var app = App.new(straight_favorite(), Targets {}, is_all_day)
  var model = Model {}, now = each(255, 258)
  for line in readings[..=now] {
    play(edit app, [line])
    if line.second == 2 and is_all_day { app.put_beans_in() }
  }

  start = if is_all_day { 2 } else { 0 }
  for key in keys {
    // With no other mark, these would move the start.
    if is_all_day and model.marks.is_empty() and key is :undo | :left | :right { continue }

    match key {
      :tap(tap) => {
        app.tap(tap)
        model.tap(tap, now)
      }
      :undo => {
        app.undo()
        _ = model.marks.pop()
      }
      :left | :right => {
        seconds = if key == :left { -1 } else { 1 }
        app.nudge(seconds)
        model.nudge(seconds, now)
      }
      :wait => {
        now += 1
        play(edit app, [readings[now]])
      }
    }

    for tap in Tap.all {
      expect app.batch.roast.marks.get(tap).map(second => start + second) == model.get(tap)
    }
  }
}

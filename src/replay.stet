// Plays a finished log as though it were being written now. That's for practice, and for making a
// favorite out of an old log.
import ./lines { Lines }
import ./log
import ./logbook { Logbook }
import ./middle { middle_time }
import ./reading { Reading, Second }

pub type Speed = Int where 1 <= it <= 100

pub type Replay {
  lines: Lines,
  speed: Speed,
  played: Size = 0,
  // A log may hold several batches. This tells when the next begins, and its times count from then.
  logbook: Logbook,
  batch_start: Duration,
}

pub fn Replay.new(contents: [u8], speed: Speed, is_all_day: Bool = false) -> Replay {
  lines = log.parse(contents, is_all_day)
  batch_start = if is_all_day { -1s * first_second(lines.readings) } else { 0s }
  Replay { lines, speed, logbook: Logbook.new(), batch_start }
}

// A first reading that's more seconds than this before the next ones has a wild time.
const longest_lead = 60

// Returns the time of the first reading, unless the next two show that it's wild. Starting from
// that would play the whole log at once, or never reach it.
fn first_second(readings: [Reading]) -> Second {
  [first, next, ..] = readings else return readings.first()?.second else 0
  middle = if readings.size == 2 { max(first.second, next.second) } else { middle_time(readings) }
  if 0 <= middle - first.second <= longest_lead { first.second } else { middle }
}

// Returns the time in the roast, after the replay has run for this long.
pub fn Replay.roast_time(self, elapsed: Duration) -> Duration { elapsed * @speed }

// Returns the readings that have come due since the last call. Skipped lines aren't counted.
pub fn Replay.play(edit self, elapsed: Duration) -> Lines {
  now = @roast_time(elapsed)
  var due = Lines.new()
  while @is_next_due((now - @batch_start).seconds()) {
    next = @lines.readings[@played]
    due.push(next, @lines.follows_skip[@played])
    @played += 1
    if @logbook.add(next, now) { @batch_start = now - 1s * next.second }
  }

  due
}

// A wild time mustn't hold up the readings behind it.
fn Replay.is_next_due(self, second: Int) -> Bool {
  @lines.readings[@played..].first_items(2).any(each => each.second <= second)
}

test "readings come at their times, sped up, and a wild time holds nothing up" {
  var replay = Replay.new("0,200\n5,190\n9999,185\n10,180\n15,170", 5)
  expect replay.play(1s) == log.parse("0,200\n5,190")
  expect replay.play(1s) == Lines.new()
  expect replay.play(2s) == log.parse("9999,185\n10,180")
  expect replay.play(1m) == log.parse("15,170")
}

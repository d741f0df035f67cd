// The roast's own time. It's set by the log, and runs on between readings, so that a tap is timed
// to the second even if the logger is slow or has stopped.
import ./reading { Second }

// Each of the last three readings implies when the roast began, on the caller's clock.
pub type RoastClock { starts: List<Duration> = [] }

pub fn RoastClock.new() -> RoastClock { RoastClock {} }

pub fn RoastClock.hear(edit self, second: Second, now: Duration) {
  if @starts.size == 3 { @starts.remove(0) }
  @starts.push(now - 1s * second)
}

// This goes by the middle one of the three, so one wild time can't move it. With only two readings
// it goes by the later start, and with one it hasn't started.
pub fn RoastClock.second(self, now: Duration) -> Second? {
  start = try @starts.sorted().get(1)
  Second.of((now - start).seconds()) else panic("the clock has gone back, or run for decades")
}

test "the clock runs on between readings" {
  var clock = RoastClock.new()
  clock.hear(300, 10s)
  expect clock.second(10s) is none
  clock.hear(305, 15s)
  expect clock.second(15s) == 305 and clock.second(18900ms) == 308
}

test "one wild time doesn't move the clock" {
  var clock = RoastClock.new()
  wild = each(0..3)
  for i in 0..3 {
    clock.hear(if i == wild { each(0, 310, 99_999) } else { 300 + i }, 1s * i)
  }

  expect clock.second(2s) == 302
}

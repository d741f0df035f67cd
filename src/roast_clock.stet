// The roast's own time. It's set by the log, and runs on between readings, so that a tap is timed
// to the second even if the logger is slow or has stopped.
import ./middle { middle_of }
import ./reading { Second }

// A reading's time in the roast, and when it came on the caller's clock.
pub data Heard { second: Second, at: Duration }

// Returns the time in the roast, going by this reading alone.
pub fn Heard.second_at(self, now: Duration) -> Int { @second + (now - @at).seconds() }

pub type RoastClock { pub readonly recent: List<Heard> = [] }
  claim @recent.size <= 3

pub fn RoastClock.new() -> RoastClock { RoastClock {} }

pub fn RoastClock.hear(edit self, second: Second, now: Duration) {
  claim @recent == (old @recent).last_items(2) + [Heard { second, at: now }]

  if @recent.size == 3 { @recent.remove(0) }
  @recent.push(Heard { second, at: now })
}

// This goes by the middle one of the last three readings. It doesn't start with two, since there's
// no telling which of them is wild.
pub fn RoastClock.second(self, now: Duration) -> Second? {
  claim (result is not none) == (@recent.size == 3)

  // **One wild time can't move it.** It's between what any two of the three readings say.
  claim if result is some(second) {
    every one, first in @recent {
      every other, last in @recent {
        if one != other {
          min(first.second_at(now), last.second_at(now))
            <= second
            <= max(first.second_at(now), last.second_at(now))
        }
      }
    }
  }

  [first, middle, last] = @recent else return none
  second = middle_of(first.second_at(now), middle.second_at(now), last.second_at(now))
  Second.of(second) else panic("the clock has gone back, or run for decades")
}

test "the clock runs on between readings" {
  var clock = RoastClock.new()
  clock.hear(295, 5s)
  clock.hear(300, 10s)
  expect clock.second(10s) is none
  clock.hear(305, 15s)
  expect clock.second(15s) == 305 and clock.second(18900ms) == 308
}

test "one wild time doesn't move the clock" {
  var clock = RoastClock.new()
  wild = each(0..3)
  for i in 0..3 {
    clock.hear(if i == wild { each(0, 310, 99_999) } else { 300 + i }, 1s * i)
  }

  expect clock.second(2s) == 302
}

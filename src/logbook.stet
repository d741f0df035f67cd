// The lines since the log began, and the clock that their readings set.
import ./lines { Lines }
import ./middle { middle_time }
import ./reading { Reading, are_in_order }
import ./roast_clock { Heard, RoastClock }

// A log that starts again has two readings from this many seconds.
pub const restart_window = 120

pub type Logbook { pub readonly lines: Lines, pub readonly clock: RoastClock }
  // The clock goes by the last three readings, so each of them has one vote.
  claim @clock.recent.size == min(@lines.readings.size, 3)
  claim every i, heard in @clock.recent {
    heard.second == @lines.readings[@lines.readings.size - @clock.recent.size + i].second
  }

pub fn Logbook.new() -> Logbook { Logbook { lines: Lines.new(), clock: RoastClock.new() } }

// Adds lines that have just come. Returns how many times they start a new batch, whose lines
// replace those before.
pub fn Logbook.add_all(edit self, lines: Lines, now: Duration) -> Size {
  spec news = lines.readings

  // **One wild time never starts a batch.** That goes for the rest of the log too, however it's
  // split between calls.
  claim every to_come: List<Reading> {
    if runs_on_but_for_one(old @lines.readings + news + to_come) {
      result == 0 and runs_on_but_for_one(@lines.readings + to_come)
    }
  }

  // No reading of a sound log is lost.
  claim if are_in_order(old @lines.readings + news) {
    @lines.readings == old @lines.readings + news
  }

  // No reading is made up, or counted twice.
  claim every each: Reading {
    @lines.readings.count_of(each) <= (old @lines.readings + news).count_of(each)
  }

  var restarts = 0
  for at, each in lines.readings {
    invariant every to_come: List<Reading> {
      if runs_on_but_for_one(old @lines.readings + news + to_come) {
        restarts == 0 and runs_on_but_for_one(@lines.readings + news[at..] + to_come)
      }
    }

    invariant every one: Reading {
      @lines.readings.count_of(one) <= (old @lines.readings + news[..at]).count_of(one)
    }

    spec before = @lines.readings
    if @add(each, now, lines.follows_skip[at]) { restarts += 1 }
    prove every to_come: List<Reading> {
      if runs_on_but_for_one(before + news[at..] + to_come) {
        not goes_back(before, each)
          and runs_on_but_for_one(@lines.readings + news[at + 1..] + to_come)
      }
    } by {
      one_wild_time_is_harmless(before, each, news[at + 1..] + to_come)
    }
  }

  @lines.count_skipped(lines.skipped)
  restarts
}

// Returns whether this reading shows that a new batch has started.
pub fn Logbook.add(edit self, next: Reading, now: Duration, follows_skip: Bool = false) -> Bool {
  claim result == goes_back(old @lines.readings, next)
  claim @lines.readings
    == if result {
      (old @lines.readings).last_items(1) + [next]
    } else if (old @lines.readings).last()?.second == some(next.second) {
      old @lines.readings
    } else {
      old @lines.readings + [next]
    }

  // A fast logger is thinned to one reading a second.
  if @lines.readings.last()?.second == some(next.second) { return false }
  if @lines.readings.last() is some(first) and @starts_over(first, next) {
    self = Logbook.new()
    @hear(first, now)
    @hear(next, now)
    return true
  }

  @hear(next, now, follows_skip)
  false
}

// A logger may add the next batch to the same file. It takes two readings from the first two
// minutes of a roast, after two from over twice as far in, to show that.
fn Logbook.starts_over(self, first: Reading, second: Reading) -> Bool {
  reached = max(first.second, second.second)
  reached <= restart_window
    and @lines.readings.last_items(5).count(earlier => earlier.second > 2 * reached) >= 2
}

// A reading is too late if the log's clock has shown an earlier time since. Two of those can back
// each other, and keep all that follow out of the curve. Returns how many readings to pass over to
// leave only one.
pub fn Logbook.spoiled(self) -> Size {
  // The clock keeps its three.
  claim result <= max(@lines.readings.size - 3, 0)
  claim if are_in_order(@lines.readings) { result == 0 }

  if @lines.readings.size < 3 { return 0 }

  // The newest reading is left out, since the clock may not have caught up with it.
  last_three = @lines.readings.size - 3
  var earliest = middle_time(@lines.readings[last_three..]), has_one = false
  for at in reverse 0..@lines.readings.size - 1 {
    invariant if are_in_order(@lines.readings) {
      not has_one and earliest >= @lines.readings[min(at, last_three) + 1].second
    }

    // No two of the last three are later than their middle one.
    invariant if at >= last_three {
      earliest == middle_time(@lines.readings[last_three..])
        and (not has_one
          or any i in at..@lines.readings.size { @lines.readings[i].second > earliest })
    }

    if @lines.readings[at].second > earliest {
      if has_one { return at + 1 }
      has_one = true
    }

    if at < last_three { earliest = min(earliest, middle_time(@lines.readings[at..])) }
  }

  0
}

pub fn Logbook.forget_spoiled(edit self) { @lines.forget_first(@spoiled()) }

fn Logbook.hear(edit self, heard: Reading, now: Duration, follows_skip: Bool = false) {
  @lines.push(heard, follows_skip)
  @clock.hear(heard.second, now)
}

// The times never go back, if one of them is ignored.
pub spec fn runs_on_but_for_one(log: [Reading]) -> Bool {
  any wild in 0..=log.size { runs_on_without(log, wild) }
}

spec fn runs_on_without(log: [Reading], wild: Int) -> Bool {
  every later in 0..log.size {
    every earlier in 0..later {
      earlier == wild or later == wild or log[earlier].second <= log[later].second
    }
  }
}

spec fn goes_back(log: [Reading], next: Reading) -> Bool {
  last = log.last() else return false
  reached = max(last.second, next.second)
  reached <= 120 and last.second != next.second and any later in max(log.size - 5, 0)..log.size {
    log[later].second > 2 * reached
      and any earlier in max(log.size - 5, 0)..later { log[earlier].second > 2 * reached }
  }
}

proof fn one_wild_time_is_harmless(before: [Reading], next: Reading, after: [Reading]) {
  require runs_on_but_for_one(before + [next] + after)

  claim not goes_back(before, next)
  claim runs_on_but_for_one(before + after)
}

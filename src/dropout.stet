// Takes out the readings of a probe that has come loose for a moment.
//
// A dropout is a run of readings within ten seconds. Each is over 30 degrees hotter than both the
// last good reading before the run and the first one after it, or over 30 degrees colder than both.
import ./reading { Degrees, Reading, are_in_order }

const longest_dropout = 10
const margin: Degrees = 30

// A probe that kept flapping between two new levels would never settle which is the dropout. After
// this many more flaps, it's taken to be the one that's further from the last good reading.
const runs_ahead = 3

// The log's good readings, and the position from which the rest may yet prove to be a dropout.
pub data Sifted { good: List<Reading>, settled: Size }

pub fn sift(log: [Reading]) -> Sifted {
  // **A dropout is never used,** whether it's over or the log ends in the middle of it.
  claim if are_in_order(log) {
    every first in 1..log.size {
      every end in first + 1..=log.size {
        if follows_good(log, first, result.good) and drops_out(log, first, end) {
          leaves_out(result.good, log, first, end)
        }
      }
    }
  }

  // **A log with no dropout loses nothing,** and only the start of a jump is held back.
  claim if are_in_order(log) and has_no_dropout(log) {
    result.good == log[..result.settled]
      and (result.settled == log.size
        or is_young_jump(log, log[result.settled - 1], result.settled))
  }

  // No reading is made up or moved.
  claim result.good.size <= result.settled <= log.size and is_taken_from(result.good, log)
  claim if are_in_order(log) { are_in_order(result.good + log[result.settled..]) }

  var good = List<Reading>(), settled: Size = 0
  while next_good(log, settled, good) is some(at) {
    invariant good.size <= settled <= log.size and is_taken_from(good, log[..settled])
    invariant if settled == 0 { good.is_empty() } else { good.last() == some(log[settled - 1]) }
    invariant if are_in_order(log) and has_no_dropout(log) { good == log[..settled] }

    good.push(log[at])
    settled = at + 1
  }

  Sifted { good, settled }
}

spec fn is_dropout(log: [Reading], before: Reading, first: Int, end: Int) -> Bool {
  0 < first < end < log.size
    and log[end - 1].second - log[first].second <= 10
    and every at in first..end {
      (over(log[at], before) > 30 and over(log[at], log[end]) > 30)
        or (over(before, log[at]) > 30 and over(log[end], log[at]) > 30)
    }
}

spec fn has_no_dropout(log: [Reading]) -> Bool {
  every first in 1..log.size {
    every end in first + 1..log.size { not is_dropout(log, log[first - 1], first, end) }
  }
}

// A dropout that ends within 30 degrees of where it began, or the start of one at the log's end.
spec fn drops_out(log: [Reading], first: Int, end: Int) -> Bool {
  0 < first < end <= log.size
    and if end == log.size {
      log[end - 1].second - log[first].second <= 10 and stays_far(log, log[first - 1], first, end)
    } else {
      is_dropout(log, log[first - 1], first, end) and are_within(log[first - 1], log[end], 30)
    }
}

// The reading before this one is used, and isn't a sudden step that could be wild itself.
spec fn follows_good(log: [Reading], first: Int, good: [Reading]) -> Bool {
  0 < first < log.size
    and good.has(log[first - 1])
    and (first == 1
      or not good.has(log[first - 2])
      or are_within(log[first - 2], log[first - 1], 15))
}

spec fn leaves_out(good: [Reading], log: [Reading], first: Int, end: Int) -> Bool {
  0 <= first < end <= log.size and every kept in good {
    kept.second < log[first].second or kept.second > log[end - 1].second
  }
}

// Each of these readings is in the log, and any two of them are there in the same order.
spec fn is_taken_from(good: [Reading], log: [Reading]) -> Bool {
  every later in 0..good.size {
    any at in 0..log.size {
      log[at] == good[later] and every earlier in 0..later { log[..at].has(good[earlier]) }
    }
  }
}

// The log ends in a jump that's no more than ten seconds long, without its newest reading.
spec fn is_young_jump(log: [Reading], before: Reading, first: Int) -> Bool {
  0 < first < log.size
    and stays_far(log, before, first, log.size)
    and log[log.size - 2].second - log[first].second <= 10
}

spec fn stays_far(log: [Reading], before: Reading, first: Int, end: Int) -> Bool {
  0 <= first and end <= log.size and every at in first..end { not are_within(log[at], before, 30) }
}

spec fn are_within(one: Reading, other: Reading, degrees: Degrees) -> Bool {
  over(one, other) <= degrees and over(other, one) <= degrees
}

spec fn over(one: Reading, other: Reading) -> Degrees { one.temperature - other.temperature }

// Returns the position of the first good reading from here on, or none if that isn't settled yet.
fn next_good(log: [Reading], from: Size, good: [Reading]) -> Size? {
  next = try log.get(from)
  before = good.last() else return from
  if not is_far(next, before) or is_back_from_wild(log[..from], good, next) { return from }

  match judge(log, before, from, runs_ahead) {
    :good => from
    :unsettled => none
    :dropout(end) => end
  }
}

// A wild reading that's too small for a dropout is still among `good`, and the next may be far from
// it. It shows as a step that's larger than the one before it and the way back put together.
fn is_back_from_wild(logged: [Reading], good: [Reading], next: Reading) -> Bool {
  [.., earlier, usual, last] = good else return false

  // The beans themselves may take a large step across a dropout.
  if logged.last_items(2) != [usual, last] { return false }
  not is_far(next, usual) and apart(last, usual) > apart(usual, earlier) + apart(next, usual)
}

// A dropout holds the position of the first good reading after it.
type Verdict = good | unsettled | dropout(Size)

// Whether a run is a dropout depends on whether the reading after it is good, since a real jump
// that's followed by a dropout looks like one too. So that reading is judged in turn.
fn judge(log: [Reading], before: Reading, first: Size, depth: Size) -> Verdict {
  claim if result is :dropout(after) { first < after < log.size }

  // A dropout that comes back to where it began is always found, and whole.
  claim every end in first + 1..log.size {
    if are_in_order(log)
        and depth > 0
        and is_dropout(log, before, first, end)
        and are_within(before, log[end], 30) {
      result is :dropout(after) and after == end
    }
  }

  claim if first < log.size and are_within(before, log[first], 30) { result == :good }
  claim if run_ends(log, before, first) is some(found) {
    not found.is_empty() or result == :good
  } else {
    result == :unsettled
  }

  ends = run_ends(log, before, first) else return :unsettled
  for end in reverse ends {
    if depth == 0 {
      if apart(log[end], before) <= apart(log[first], before) { return :dropout(end) }
      continue
    }

    after = match judge(log, before, end, depth - 1) {
      :good => end
      :unsettled => return :unsettled
      :dropout(later) => later
    }

    if stands_out(log[first..end], before, log[after]) { return :dropout(after) }
  }

  :good
}

// Returns each position that follows a dropout from `first`, supposing that the reading there is
// good. Returns none if readings that are still to come could end one.
fn run_ends(log: [Reading], before: Reading, first: Size) -> List<Size>? {
  claim if result is some(ends) {
    every end in ends { first < end < log.size }
  }

  claim if first < log.size and are_within(before, log[first], 30) {
    result is some(ends) and ends.is_empty()
  }

  claim if are_in_order(log) and 0 < first < log.size {
    (result is none) == is_young_jump(log, before, first)
  }

  claim if are_in_order(log) and first > 0 and result is some(ends) {
    every end in ends { is_dropout(log, before, first, end) }
  }

  claim every end in first + 1..log.size {
    if are_in_order(log)
        and is_dropout(log, before, first, end)
        and are_within(before, log[end], 30) {
      result is some(ends) and ends.last() == some(end)
    }
  }

  var ends = List<Size>()
  for last in first..log.size {
    if not is_far(log[last], before) or is_too_long(log, first, last) { return ends }
    if log.get(last + 1) is some(after) and stands_out(log[first..last + 1], before, after) {
      ends.push(last + 1)
    }
  }

  none
}

// One wild time mustn't make a dropout look long, so this only goes by times that are in step.
fn is_too_long(log: [Reading], first: Size, last: Size) -> Bool {
  claim if are_in_order(log) and 0 < first <= last < log.size {
    result == (last < log.size - 1 and log[last].second - log[first].second > 10)
  }

  if not is_in_step(log, last) { return false }
  for at in first..last {
    if is_in_step(log, at) { return log[last].second - log[at].second > longest_dropout }
  }

  false
}

fn is_in_step(log: [Reading], at: Size) -> Bool {
  0 < at < log.size - 1 and log[at - 1].second < log[at].second < log[at + 1].second
}

fn stands_out(run: [Reading], before: Reading, after: Reading) -> Bool {
  run.all(
    each => each.temperature > max(before.temperature, after.temperature) + margin
      or each.temperature < min(before.temperature, after.temperature) - margin
  )
}

fn is_far(one: Reading, other: Reading) -> Bool { apart(one, other) > margin }

fn apart(one: Reading, other: Reading) -> Degrees { (one.temperature - other.temperature).abs() }

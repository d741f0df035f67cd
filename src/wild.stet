// Takes out wild readings, which the readings around them don't back up.
import ./reading { Degrees, Reading }

// How far a reading may stray outside its neighbors and still pass for the probe's usual noise.
pub const noise: Degrees = 1

// Keeps each reading that's backed by an earlier one and a later one. So the newest reading has to
// wait for the next, and the very first is never used.
pub fn backed(logged: [Reading]) -> List<Reading> {
  // **No wild readings.**
  claim has_nothing_wild(result, logged)
  claim every i in 1..result.size { result[i - 1].second < result[i].second }

  // A reading that's later than all before it, and on the way from the last to the next, is kept.
  claim every at in 1..logged.size - 1 {
    if is_on_course(logged, at) { result.has(logged[at]) }
  }

  var readings = List<Reading>()
  for at, candidate in logged {
    invariant if readings.last() is some(last) {
      any i in 0..at { logged[i] == last }
    }

    invariant every i in 1..min(at, logged.size - 1) {
      if is_on_course(logged, i) { readings.has(logged[i]) }
    }

    if readings.last() is some(last) and last.second >= candidate.second { continue }
    if is_backed(logged, at) { readings.push(candidate) }
  }

  readings
}

// Each reading that's kept is a logged reading that isn't wild.
pub spec fn has_nothing_wild(readings: [Reading], logged: [Reading]) -> Bool {
  every kept in readings {
    any at in 0..logged.size { logged[at] == kept and not is_wild(logged, at) }
  }
}

// The log has this time and temperature in a reading that isn't wild.
pub spec fn has_tame(logged: [Reading], second: Int, temperature: Degrees) -> Bool {
  any at in 0..logged.size {
    logged[at].second == second
      and logged[at].temperature == temperature
      and not is_wild(logged, at)
  }
}

// A reading is wild if it's over a degree hotter than all of the two readings on each side of it,
// or over a degree colder, or if its time is after or before all of theirs.
spec fn is_wild(logged: [Reading], at: Int) -> Bool {
  require 0 <= at < logged.size

  first = max(at - 2, 0)
  end = min(at + 3, logged.size)
  it = logged[at]
  (every i in first..end { i == at or it.temperature > logged[i].temperature + 1 })
    or (every i in first..end { i == at or it.temperature < logged[i].temperature - 1 })
    or (every i in first..end { i == at or it.second > logged[i].second })
    or (every i in first..end { i == at or it.second < logged[i].second })
}

spec fn is_on_course(logged: [Reading], at: Int) -> Bool {
  require 1 <= at < logged.size - 1

  (before, it, after) =
    (logged[at - 1].temperature, logged[at].temperature, logged[at + 1].temperature)
  (before - 1 <= it <= after + 1 or after - 1 <= it <= before + 1)
    and logged[at].second <= logged[at + 1].second
    and every i in 0..at { logged[i].second < logged[at].second }
}

// This looks two readings each way, so that a wild reading doesn't discredit its neighbors.
fn is_backed(logged: [Reading], at: Size) -> Bool {
  require at < logged.size

  earlier = logged[max(at - 2, 0)..at]
  later = logged[at + 1..min(at + 3, logged.size)]
  earlier.any(before => later.any(after => lies_between(logged[at], before, after)))
}

fn lies_between(middle: Reading, before: Reading, after: Reading) -> Bool {
  before.second <= middle.second <= after.second
    and middle.temperature >= min(before.temperature, after.temperature) - noise
    and middle.temperature <= max(before.temperature, after.temperature) + noise
}

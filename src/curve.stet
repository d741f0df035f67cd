// The readings that can be trusted, and how fast they rise. Milestones, warnings and countdowns are
// all worked out from a Curve, so a wild reading or a dropout that's kept out of it can't reach
// them.
import json { Json }
import ./dropout
import ./reading { Degrees, Reading, Second, Temperature, as_float }

// How far a reading may stray outside its neighbors and still pass for the probe's usual noise.
pub const noise: Degrees = 1

// The rate of rise is measured over this many seconds.
pub const rate_window = 30

pub type Curve { pub readonly readings: List<Reading> = [] }
  claim every i in 1..@readings.size { @readings[i - 1].second < @readings[i].second }

pub Curve is Json

// Dropouts go first, so that they can neither back a wild reading nor discredit a good one.
pub fn Curve.of_log(logged: [Reading]) -> Curve {
  claim every kept in result.readings { two_reach(logged, kept.second) }

  Curve.of_backed(dropout.sift(logged).good)
}

// Two of the readings are at least this late.
pub spec fn two_reach(logged: [Reading], second: Int) -> Bool {
  any later in 0..logged.size {
    any earlier in 0..later { min(logged[earlier].second, logged[later].second) >= second }
  }
}

// Keeps each reading that's backed by an earlier one and a later one. So the newest reading has to
// wait for the next, and the very first is never used.
fn Curve.of_backed(logged: [Reading]) -> Curve {
  // **No wild readings.**
  claim has_nothing_wild(result.readings, logged)

  // A reading that's later than all before it, and on the way from the last to the next, is kept.
  claim every at in 1..logged.size - 1 {
    if is_on_course(logged, at) { result.readings.has(logged[at]) }
  }

  var readings = List<Reading>()
  for at, candidate in logged {
    invariant if readings.last() is some(last) {
      any i in 0..at { logged[i] == last }
    }

    invariant every i in 1..min(at, logged.size - 1) {
      if is_on_course(logged, i) { readings.has(logged[i]) }
    }

    if readings.last() is some(last) and last.second >= candidate.second { continue }
    if is_backed(logged, at) { readings.push(candidate) }
  }

  Curve { readings }
}

// Each reading that's kept is a logged reading that isn't wild.
pub spec fn has_nothing_wild(readings: [Reading], logged: [Reading]) -> Bool {
  every kept in readings {
    any at in 0..logged.size { logged[at] == kept and not is_wild(logged, at) }
  }
}

// The log has this time and temperature in a reading that isn't wild.
pub spec fn has_tame(logged: [Reading], second: Int, temperature: Degrees) -> Bool {
  any at in 0..logged.size {
    logged[at].second == second
      and logged[at].temperature == temperature
      and not is_wild(logged, at)
  }
}

// A reading is wild if it's over a degree hotter than all of the two readings on each side of it,
// or over a degree colder, or if its time is after or before all of theirs.
spec fn is_wild(logged: [Reading], at: Int) -> Bool {
  require 0 <= at < logged.size

  first = max(at - 2, 0)
  end = min(at + 3, logged.size)
  it = logged[at]
  (every i in first..end { i == at or it.temperature > logged[i].temperature + 1 })
    or (every i in first..end { i == at or it.temperature < logged[i].temperature - 1 })
    or (every i in first..end { i == at or it.second > logged[i].second })
    or (every i in first..end { i == at or it.second < logged[i].second })
}

spec fn is_on_course(logged: [Reading], at: Int) -> Bool {
  require 1 <= at < logged.size - 1

  (before, it, after) =
    (logged[at - 1].temperature, logged[at].temperature, logged[at + 1].temperature)
  (before - 1 <= it <= after + 1 or after - 1 <= it <= before + 1)
    and logged[at].second <= logged[at + 1].second
    and every i in 0..at { logged[i].second < logged[at].second }
}

// This looks two readings each way, so that a wild reading doesn't discredit its neighbors.
fn is_backed(logged: [Reading], at: Size) -> Bool {
  require at < logged.size

  earlier = logged[max(at - 2, 0)..at]
  later = logged[at + 1..min(at + 3, logged.size)]
  earlier.any(before => later.any(after => lies_between(logged[at], before, after)))
}

fn lies_between(middle: Reading, before: Reading, after: Reading) -> Bool {
  before.second <= middle.second <= after.second
    and middle.temperature >= min(before.temperature, after.temperature) - noise
    and middle.temperature <= max(before.temperature, after.temperature) + noise
}

// For a saved curve. No more readings will come, so a jump at its end stays.
pub fn Curve.without_dropouts(self) -> Curve {
  sifted = dropout.sift(@readings)
  Curve { readings: sifted.good + @readings[sifted.settled..] }
}

// Drops the readings before this second, and counts the others' times from it.
pub fn Curve.start_at(edit self, start: Second) {
  claim every each in old @readings {
    if each.second >= start {
      @readings.has(Reading { ..each, second: each.second - start })
    }
  }

  claim every kept in @readings {
    any each in old @readings {
      each.second == start + kept.second and each.temperature == kept.temperature
    }
  }

  first = @readings.partition_point(each => each.second < start)
  @readings = @readings[first..].map(each => Reading { ..each, second: each.second - start })
}

// Drops the readings after this second.
pub fn Curve.end_at(edit self, second: Second) {
  @readings.truncate(@readings.partition_point(each => each.second <= second))
}

// Returns the seconds from each reading to the next.
pub fn Curve.gaps(self) -> List<Int> {
  List.filled_by(max(@readings.size - 1, 0), i => @readings[i + 1].second - @readings[i].second)
}

// Returns the readings from `first` to `last`, including both.
pub fn Curve.between(self, first: Int, last: Int) -> [Reading] {
  claim result == @readings.filter(each => first <= each.second <= last)

  during(@readings, first, last)
}

// The same, for any readings that are in order.
fn during(readings: [Reading], first: Int, last: Int) -> [Reading] {
  claim if are_in_order(readings) {
    result == readings.filter(each => first <= each.second <= last)
  }

  rest = readings[readings.partition_point(each => each.second < first)..]
  rest[..rest.partition_point(each => each.second <= last)]
}

pub spec fn are_in_order(readings: [Reading]) -> Bool {
  every later in 0..readings.size {
    every earlier in 0..later { readings[earlier].second < readings[later].second }
  }
}

// Returns none before the first reading and after the last.
pub fn Curve.temperature_at(self, second: Second) -> F64? {
  next = @readings.partition_point(each => each.second < second)
  after = try @readings.get(next)
  if after.second == second { return as_float(after.temperature) }

  before = try @readings.get(next - 1)
  share = F64(second - before.second) / F64(after.second - before.second)
  as_float(before.temperature) + share * as_float(after.temperature - before.temperature)
}

// Returns the least temperature that a reading can have and be as hot as the curve is at this
// second. As a float, the curve could come out a hair hotter than a reading that's equal to it.
pub fn Curve.least_as_hot_as_at(self, second: Second) -> Temperature? {
  claim (result is not none)
    == (@readings.any(each => each.second <= second)
      and @readings.any(each => each.second >= second))
  claim every each in @readings { each.second != second or result == some(each.temperature) }

  // Between two readings, it's on or above the line that joins them, and any less would be below.
  claim every i in 1..@readings.size {
    if @readings[i - 1].second < second < @readings[i].second {
      result is some(heat)
        and is_up_to_line(@readings[i - 1], @readings[i], second, heat.units)
        and not is_up_to_line(@readings[i - 1], @readings[i], second, heat.units - 1)
    }
  }

  next = @readings.partition_point(each => each.second < second)
  after = try @readings.get(next)
  if after.second == second { return after.temperature }

  before = try @readings.get(next - 1)
  rise = (after.temperature - before.temperature).units * (second - before.second)
  before.temperature + Degrees.units(rise.ceil_div(after.second - before.second))
}

spec fn is_up_to_line(from: Reading, to: Reading, second: Int, hundredths: Int) -> Bool {
  hundredths * (to.second - from.second)
    >= from.temperature.units * (to.second - second) + to.temperature.units * (second - from.second)
}

// Where a straight line through recent readings has got to. The rate is in degrees a minute.
pub data Trend {
  temperature: F64,
  rate: F64,
  // The standard error of the rate, from how the readings scatter about the line.
  doubt: F64,
  // How far the rate could be off either way, because some of the readings are guesses.
  leeway: F64,
}

// Stands for a missing reading, which may have been this many degrees hotter or colder.
pub data Guess { reading: Reading, leeway: F64 }

pub fn Trend.least_rate(self) -> F64 { @rate - @leeway }

pub fn Trend.most_rate(self) -> F64 { @rate + @leeway }

pub fn Curve.trend_at(self, second: Int) -> Trend? { trend(@readings, second) }

// The rate of rise that the headline shows.
pub fn Curve.latest_rate(self) -> F64? { @trend_at((try @readings.last()).second)?.rate }

// Returns none unless readings cover half of the window, since a shorter run is mostly noise.
pub fn trend(readings: [Reading], second: Int) -> Trend? {
  if covers(readings, second, rate_window / 2) { rough_trend(readings, second) } else { none }
}

// Whether the window that ends at this second has three or more readings, over this many seconds.
pub fn covers(readings: [Reading], second: Int, seconds: Int) -> Bool {
  window = during(readings, second - rate_window, second)
  window.size >= 3 and window[window.size - 1].second - window[0].second >= seconds
}

// Two readings that are far enough apart cover a window, if there's another between them.
pub proof fn three_cover(readings: [Reading], second: Int, seconds: Int, first: Int, last: Int) {
  require are_in_order(readings) and 0 <= first and first + 2 <= last < readings.size
  require second - rate_window <= readings[first].second and readings[last].second <= second
  require readings[last].second - readings[first].second >= seconds

  claim covers(readings, second, seconds)
}

// Fits a line by least squares to the window that ends at this second. It takes two readings.
// If some of them are guesses, the doubt is the most that the real ones could have given.
pub fn rough_trend(readings: [Reading], second: Int, guesses: [Guess] = []) -> Trend? {
  window = during(readings, second - rate_window, second)
  if window.size < 2 { return none }

  count = F64(window.size)
  mean_time = F64(window.sum(each => each.second - second)) / count
  mean_temperature = window.sum(each => as_float(each.temperature)) / count
  var spread = 0.0, covariance = 0.0
  for each in window {
    offset = F64(each.second - second) - mean_time
    spread += offset * offset
    covariance += offset * (as_float(each.temperature) - mean_temperature)
  }

  slope = covariance / spread
  temperature = mean_temperature - slope * mean_time
  scatter = window.sum(
    each => (as_float(each.temperature) - temperature - slope * F64(each.second - second)).powi(2)
  )

  var tilt = 0.0, unseen_scatter = 0.0
  for guess in guesses {
    age = second - guess.reading.second
    if not (0 <= age <= rate_window) { continue }
    tilt += (F64(-age) - mean_time).abs() * guess.leeway
    unseen_scatter += guess.leeway.powi(2)
  }

  error = scatter.sqrt() + unseen_scatter.sqrt()
  doubt = if window.size == 2 { 0.0 } else { error / ((count - 2.0) * spread).sqrt() * 60.0 }
  Trend { temperature, rate: slope * 60.0, doubt, leeway: tilt / spread * 60.0 }
}

// Returns the time of the first of two readings in a row that are hot enough.
pub fn first_reached(readings: [Reading], target: Temperature) -> Second? {
  claim is_first_reached(readings, target, result)

  for i in 1..readings.size {
    if readings[i - 1].temperature >= target and readings[i].temperature >= target {
      return readings[i - 1].second
    }
  }

  none
}

// `when` is the time of the first two readings in a row that are hot enough, or none if no two are.
pub spec fn is_first_reached(readings: [Reading], target: Temperature, when: Int?) -> Bool {
  if when is some(second) {
    any at in 0..readings.size {
      readings[at].second == second
        and is_hot_twice(readings, at, target)
        and every earlier in 0..at { not is_hot_twice(readings, earlier, target) }
    }
  } else {
    every at in 0..readings.size { not is_hot_twice(readings, at, target) }
  }
}

spec fn is_hot_twice(readings: [Reading], at: Int, target: Temperature) -> Bool {
  0 <= at < readings.size - 1
    and readings[at].temperature >= target
    and readings[at + 1].temperature >= target
}

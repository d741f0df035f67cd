// Stands in for the readings that a curve lacks. Leaving out a wild reading or a dropout isn't
// enough for a close call, since a line through the rest may tilt the wrong way. So each missing
// reading gets a range, and a forecast can go by the mildest that the ranges allow.
import ./brisk { is_brisk }
import ./curve { Curve }
import ./line_fit { rate_window, rough_trend }
import ./lost { LoggedRoast, lone_seconds }
import ./middle { middle_of }
import ./reading { Degrees, Reading, Second, as_float }
import ./wild { noise }

// Stands for a missing reading, which may have been this many degrees hotter or colder.
pub data Guess { reading: Reading, degrees_off: F64 }

// Part of a curve, with each guess among its readings.
pub data Filled { readings: List<Reading> = [], guesses: List<Guess> = [] }

pub fn fill(logged: LoggedRoast, first: Int, last: Int) -> Filled {
  // No real reading is lost.
  spec real = logged.roast.curve.readings.filter(each => first <= each.second <= last)
  claim every each in real { result.readings.has(each) }
  claim if result.guesses.is_empty() { result.readings == real }

  // **No reading is missing just because of the logger's pace.**
  claim if is_brisk(logged.roast.curve) and logged.lost.is_empty() { result.guesses.is_empty() }

  curve = logged.roast.curve
  known = curve.between(first, last)
  pace = Pace { interval: usual_interval(logged), is_uneven: is_uneven(logged), lost: logged.lost }
  spare = wobble(known)
  var guesses = List<Guess>()
  for second in max(first, 0)..=last {
    if guess_at(curve, second, pace, spare) is some(guess) { guesses.push(guess) }
  }

  Filled {
    readings: (known + guesses.map(each => each.reading)).sorted_by(each => each.second),
    guesses,
  }
}

// The guesses stay as they are.
pub fn Filled.without(self, omitted: Size) -> Filled {
  require omitted < @readings.size

  claim identical(result, Filled { ..self, readings: @readings.without(omitted) })

  Filled { ..self, readings: @readings[..omitted] + @readings[omitted + 1..] }
}

// The rates that the real readings could have given, in degrees a minute. The doubt is the largest
// standard error that they could have had.
pub data Rates { least: F64, most: F64, doubt: F64 }

pub fn Filled.rates_at(self, second: Int) -> Rates? {
  line = try rough_trend(@readings, second)
  var tilt = 0.0, unseen_scatter = 0.0
  for guess in @guesses {
    age = second - guess.reading.second
    if not (0 <= age <= rate_window) { continue }
    tilt += (F64(-age) - line.mean_time).abs() * guess.degrees_off
    unseen_scatter += guess.degrees_off.powi(2)
  }

  rate_off = tilt / line.spread * 60.0
  error = line.scatter.sqrt() + unseen_scatter.sqrt()
  doubt = if line.count == 2 {
    0.0
  } else {
    error / ((F64(line.count) - 2.0) * line.spread).sqrt() * 60.0
  }

  Rates { least: line.rate - rate_off, most: line.rate + rate_off, doubt }
}

// How many seconds apart the logger's readings are. Most of the gaps may have a reading missing,
// and a wild time can make a short one, so a quarter of them are this short. An uneven logger's may
// be on the verge of that, so its lost lines are counted too, or one of them could tip it.
pub fn usual_interval(logged: LoggedRoast) -> Int {
  curve = logged.roast.curve
  var gaps = curve.gaps()
  if is_uneven(logged) {
    seconds = (curve.readings.map(each => Int(each.second)) + logged.lost.keys()).sorted()
    gaps = List.filled_by(seconds.size - 1, i => seconds[i + 1] - seconds[i])
  }

  gaps.sort()
  gaps.get(gaps.size / 4) else 1
}

// Times are rounded to the second, so an uneven logger's lines are sometimes one second apart and
// sometimes two.
fn is_uneven(logged: LoggedRoast) -> Bool {
  curve = logged.roast.curve
  curve.gaps().has(1) and lone_seconds(curve).any(second => not logged.lost.has(second))
}

// Tells when a logger's readings were due.
data Pace { interval: Int, is_uneven: Bool, lost: read Set<Int> }

// The other two are the times of the curve's readings on each side.
fn Pace.was_due(self, second: Second, before: Second, after: Second) -> Bool {
  is_on_beat = (second - before) % @interval == 0 and after - second >= @interval
  if @lost.has(second) { return is_on_beat or @is_uneven }

  // A logger may go two seconds from one line to the next.
  is_on_beat
    and not [second - 1, second + 1].all(it => it == before or it == after or @lost.has(it))
}

// If a reading was due at this second and is missing, it lay between those on each side, give or
// take the spare degrees.
fn guess_at(curve: Curve, second: Second, pace: Pace, spare: F64) -> Guess? {
  next = curve.readings.partition_point(each => each.second < second)
  (before, after) = (try curve.readings.get(next - 1), try curve.readings.get(next))
  if not pace.was_due(second, before.second, after.second) { return none }

  rise = after.temperature - before.temperature
  middle = before.temperature + Degrees.units(rise.units / 2)
  Guess {
    reading: Reading { second, temperature: middle },
    degrees_off: as_float((after.temperature - middle).abs()) + spare,
  }
}

// The probe's noise, which is half of the furthest that a reading strays outside its two neighbors.
fn wobble(readings: [Reading]) -> F64 {
  var furthest: Degrees = 0
  for at in 1..readings.size - 1 {
    (before, it, after) =
      (readings[at - 1].temperature, readings[at].temperature, readings[at + 1].temperature)
    furthest = max(furthest, (it - middle_of(before, it, after)).abs())
  }

  as_float(furthest) / 2.0
}

// How many seconds off the low point may be, if readings are missing from the bottom of the curve.
pub fn low_point_seconds_off(logged: LoggedRoast) -> Size {
  claim if is_brisk(logged.roast.curve) and logged.lost.is_empty() { result == 0 }

  roast = logged.roast
  low = roast.low_point else return 0
  bottom = roast.curve.temperature_at(low) else panic("the low point is on the curve")
  furthest = fill(logged, low - 60, low + 60).guesses
      .filter(each => as_float(each.reading.temperature - noise) - each.degrees_off <= bottom)
      .map(each => (each.reading.second - low).abs())
      .max()
    else return 0

  // A slow log has no warnings to wait for, and as a favorite it has no rates.
  furthest + min(usual_interval(logged), rate_window)
}

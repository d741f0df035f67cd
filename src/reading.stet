// One reading of the bean probe, and how its time and temperature are written.

// A time on the log's clock, or in a roast, counted from when the beans went in. The limit leaves
// the clock 30 years to run on from the latest time that can be logged.
pub type Second = Int where 0 <= it <= 5_000_000_000

// A temperature or a difference of two, in whichever scale the log uses.
pub type Degrees = Decimal(2)

// Nothing outside this range is a temperature in any scale that a roaster might use.
pub type Temperature = Degrees where -500 <= it <= 5000

pub data Reading { second: Second, temperature: Temperature }

// The latest time that can be written. An all-day log may be in Unix seconds.
pub const max_written_second = 100_000_000
pub const max_all_day_second = 4_000_000_000

// Reads seconds, as in "95" or "94.7", or minutes and seconds, as in "1:35", to the nearest second.
pub fn parse_time(text: Str, limit: Second = max_written_second) -> Second? {
  (before, after) = text.cut(':')
  var seconds = try (after else before).to_float()
  if after is not none {
    if not (0.0 <= seconds < 60.0) { return none }
    seconds += 60.0 * F64(try before.parse_digits(10))
  }

  if seconds < 0.0 { return none }
  Second.of(try seconds.round().to_int(0, limit))
}

// A log may also have hours, as in "0:01:35" or "14:05:09".
pub fn parse_logged_time(text: Str, limit: Second = max_written_second) -> Second? {
  if not has_hours(text) { return parse_time(text, limit) }

  (hours, rest) = text.cut(':')
  minutes = try (try rest).cut(':').0.parse_digits(10)
  if minutes >= 60 { return none }

  seconds = 3600.0 * F64(try hours.parse_digits(10)) + F64(try parse_time(try rest))
  Second.of(try seconds.to_int(0, limit))
}

pub fn has_hours(time: Str) -> Bool { time.count(":") == 2 }

pub fn parse_temperature(text: Str) -> Temperature? {
  Temperature.of(try Degrees.from_float(try text.to_float(), :half_even))
}

// Writes a time or a length as minutes and seconds.
pub fn time_text(seconds: Int) -> Text {
  require seconds >= 0

  "{seconds / 60}:{(seconds % 60).zero_pad(2)}"
}

// Returns the readings from `first` to `last`, including both. They have to be in order.
pub fn during(readings: [Reading], first: Int, last: Int) -> [Reading] {
  claim if are_in_order(readings) {
    result == readings.filter(each => first <= each.second <= last)
  }

  rest = readings[readings.partition_point(each => each.second < first)..]
  rest[..rest.partition_point(each => each.second <= last)]
}

// Each reading is later than those before it.
pub spec fn are_in_order(readings: [Reading]) -> Bool {
  every later in 0..readings.size {
    every earlier in 0..later { readings[earlier].second < readings[later].second }
  }
}

pub fn as_float(degrees: Degrees) -> F64 { F64(degrees.units) / 100.0 }

pub fn degrees_text(degrees: F64) -> Text { "{degrees.to_fixed(1)}°" }

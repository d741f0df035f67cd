// How fast the beans are rising, from a straight line through the recent readings.
import ./reading { Reading, as_float, during }

// The rate of rise is measured over this many seconds.
pub const rate_window = 30

// Where the line has got to. The rate is in degrees a minute.
pub data Trend {
  temperature: F64,
  rate: F64,
  // These say how well the readings fix the line. Their mean time counts from the window's end.
  count: Size,
  mean_time: F64,
  // The sums of the squares of their distances from that time, and from the line.
  spread: F64,
  scatter: F64,
}

// Returns none unless readings cover half of the window, since a shorter run is mostly noise.
pub fn trend(readings: [Reading], second: Int) -> Trend? {
  if covers(readings, second, rate_window / 2) { rough_trend(readings, second) } else { none }
}

// Whether the window that ends at this second has three or more readings, over this many seconds.
pub fn covers(readings: [Reading], second: Int, seconds: Int) -> Bool {
  window = during(readings, second - rate_window, second)
  window.size >= 3 and window[window.size - 1].second - window[0].second >= seconds
}

// Fits a line by least squares to the window that ends at this second. It takes two readings.
pub fn rough_trend(readings: [Reading], second: Int) -> Trend? {
  window = during(readings, second - rate_window, second)
  if window.size < 2 { return none }

  count = F64(window.size)
  mean_time = F64(window.sum(each => each.second - second)) / count
  mean_temperature = window.sum(each => as_float(each.temperature)) / count
  var spread = 0.0, covariance = 0.0
  for each in window {
    offset = F64(each.second - second) - mean_time
    spread += offset * offset
    covariance += offset * (as_float(each.temperature) - mean_temperature)
  }

  slope = covariance / spread
  temperature = mean_temperature - slope * mean_time
  scatter = window.sum(
    each => (as_float(each.temperature) - temperature - slope * F64(each.second - second)).powi(2)
  )

  Trend { temperature, rate: slope * 60.0, count: window.size, mean_time, spread, scatter }
}

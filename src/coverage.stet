// Whether a log has enough readings for a stall forecast.
import ./line_fit { covers, rate_window }
import ./reading { Reading, Second }
import ./roast { Roast }

// A log whose gaps are no longer than this has enough readings for a forecast.
pub const longest_interval = 10

// Each window has to have a reading to spare, and more than one short burst of them.
pub fn are_enough(readings: [Reading], now: Second) -> Bool {
  covers(readings, now, longest_interval) and covers(readings, now - rate_window, longest_interval)
}

// It takes three long gaps, since one odd reading can leave two, by taking the next one's time.
// They have to be the last three, unless there are too few readings for a forecast.
pub fn is_too_sparse(roast: Roast) -> Bool {
  spec gaps = roast.curve.gaps()
  claim if result { gaps.count(gap => gap > 10) >= 3 }
  claim if gaps.size >= 3 and gaps.last_items(3).all(gap => gap > 10) { result }

  latest = roast.curve.readings.last() else return false
  all = roast.curve.gaps()
  counted = if are_enough(roast.curve.readings, latest.second) {
    all.last_items(3)
  } else {
    all[..]
  }

  counted.count(gap => gap > longest_interval) >= 3
}

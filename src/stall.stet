// Warns of a stall, in which the beans all but stop rising.
//
// Every roast slows down, and many dip around first crack and recover. So the forecast expects the
// rate to change as the favorite's did from the matching place, and to go on losing whatever the
// batch has lately been losing beyond that. With no favorite, it just extends the recent fall.
// A batch has lost nothing by not speeding up where the favorite did.
import ./curve { covers, rate_window, rough_trend }
import ./favorite { Guide }
import ./reading { Reading, Second }
import ./roast { Roast }

// In degrees a minute.
const stalled_rate = 1.0

// The forecast looks this many seconds ahead, in steps.
const horizon = 60
const step = 5

// The favorite's readings around the place that matches the present, and the time of its peak.
data Stretch { readings: List<Reading> = [], place: Int = 0, end: Second = 0 }

// How far the favorite's rate fell over the window before this place, if it did, and how it changed
// from here to each step ahead, starting with no change at 0.
data Usual { fall: F64, ahead: [F64; horizon / step + 1] }

const steady = Usual { fall: 0.0, ahead: [0.0; horizon / step + 1] }

// Returns about how many seconds away a stall is, or 0 if the beans have stalled.
pub fn warning(roast: Roast, guide: Guide?) -> Size? {
  spec latest = roast.climb().last()?.second else 0
  spec minute = roast.curve.readings.filter(each => latest - 60 <= each.second <= latest)
  spec expected = stretch_at(guide, latest)

  // **No one reading makes a warning,** or makes one more urgent. Whichever reading of the last
  // minute is left out, the forecast still sees the stall. The present second, and the matching
  // place in the favorite, stay as they are.
  claim if result is some(seconds) {
    roast.is_climbing_at(latest - 60) and every left_out in 0..minute.size {
      forecast(minute.without(left_out), latest, expected) is some(sooner) and sooner <= seconds
    }
  }

  // Nor does one reading of the favorite's.
  claim if result is some(seconds) {
    every left_out in 0..expected.readings.size {
      forecast(minute, latest, expected.without(left_out)) is some(sooner) and sooner <= seconds
    }
  }

  // After the climb's first minute, nothing else holds a warning back, if there are enough
  // readings.
  claim if roast.climb().first() is some(first)
      and latest - first.second >= 60
      and are_enough(minute, latest) {
    result == agreed_forecast(minute, latest, expected)
  }

  // The rate is near zero at the low point too, so both windows have to be after it.
  climb = roast.climb()
  now = (try climb.last()).second
  if now - climb[0].second < 2 * rate_window { return none }

  recent = roast.curve.between(now - 2 * rate_window, now)
  if not are_enough(recent, now) { return none }
  agreed_forecast(recent, now, stretch_at(guide, now))
}

// A log whose gaps are no longer than this has enough readings for a forecast.
pub const longest_interval = 10

// Each window has to have a reading to spare, and more than one short burst of them.
fn are_enough(readings: [Reading], now: Second) -> Bool {
  covers(readings, now, longest_interval) and covers(readings, now - rate_window, longest_interval)
}

// It takes three long gaps, since one odd reading can leave two, by taking the next one's time.
// They have to be the last three, unless there are too few readings for a forecast.
pub fn is_too_sparse(roast: Roast) -> Bool {
  spec gaps = roast.curve.gaps()
  claim if result { gaps.count(gap => gap > 10) >= 3 }
  claim if gaps.size >= 3 and gaps.last_items(3).all(gap => gap > 10) { result }

  latest = roast.curve.readings.last() else return false
  all = roast.curve.gaps()
  counted = if are_enough(roast.curve.readings, latest.second) {
    all.last_items(3)
  } else {
    all[..]
  }

  counted.count(gap => gap > longest_interval) >= 3
}

fn stretch_at(guide: Guide?, second: Second) -> Stretch {
  lined_up = guide else return Stretch {}
  place = lined_up.alignment.place(second)
  end = lined_up.favorite.peak.second
  first = min(place - rate_window, end) - rate_window
  Stretch { readings: lined_up.favorite.roast.curve.between(first, place + horizon), place, end }
}

fn Stretch.without(self, left_out: Size) -> Stretch {
  require left_out < @readings.size

  claim result == Stretch { ..self, readings: @readings.without(left_out) }

  Stretch { ..self, readings: @readings[..left_out] + @readings[left_out + 1..] }
}

// The rate is taken to stay as it was at the favorite's end.
fn Stretch.rate_after(self, seconds: Int) -> F64? {
  rough_trend(@readings, min(@place + seconds, @end))?.rate
}

fn Stretch.usual(self) -> Usual? {
  here = try @rate_after(0)
  var usual = Usual { ..steady, fall: max(try @rate_after(-rate_window) - here, 0.0) }
  for i, edit change in usual.ahead { change = try @rate_after(i * step) - here }
  usual
}

// The curves have no wild readings, but one that's only a little off could still tip a close call.
// So the forecast is made again without each reading in turn, and the mildest answer stands.
fn agreed_forecast(readings: [Reading], now: Second, stretch: Stretch) -> Size? {
  // **No one reading makes a warning,** or makes one more urgent.
  claim if result is some(seconds) {
    every left_out in 0..readings.size {
      forecast_without(readings, left_out, now, stretch) is some(sooner) and sooner <= seconds
    }
  }

  claim if result is some(seconds) {
    every left_out in 0..stretch.readings.size {
      forecast(readings, now, stretch.without(left_out)) is some(sooner) and sooner <= seconds
    }
  }

  // Nothing else holds a warning back.
  claim result is not none
    or forecast(readings, now, stretch) is none
    or (any left_out in 0..readings.size {
      forecast_without(readings, left_out, now, stretch) is none
    })
    or any left_out in 0..stretch.readings.size {
      forecast(readings, now, stretch.without(left_out)) is none
    }

  var mildest = try forecast(readings, now, stretch)
  for left_out in 0..readings.size {
    mildest = max(mildest, try forecast_without(readings, left_out, now, stretch))
  }

  for left_out in 0..stretch.readings.size {
    mildest = max(mildest, try forecast(readings, now, stretch.without(left_out)))
  }

  mildest
}

fn forecast_without(readings: [Reading], left_out: Size, now: Second, stretch: Stretch) -> Size? {
  require left_out < readings.size

  claim result == forecast(readings.without(left_out), now, stretch)

  forecast(readings[..left_out] + readings[left_out + 1..], now, stretch)
}

fn forecast(readings: [Reading], now: Second, stretch: Stretch) -> Size? {
  usual = stretch.usual() else steady
  recent = try rough_trend(readings, now)
  before = try rough_trend(readings, now - rate_window)

  // A noisy probe gets the benefit of the doubt.
  loss = before.rate - recent.rate - usual.fall - (recent.doubt + before.doubt)
  loss_each_second = max(loss, 0.0) / F64(rate_window)
  for i, change in usual.ahead {
    // A measured rate belongs to the middle of its window, so the loss runs from there.
    lost = loss_each_second * F64(i * step + rate_window / 2)
    if recent.rate + change - lost <= stalled_rate { return i * step }
  }

  none
}

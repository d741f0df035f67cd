// Warns of a stall, in which the beans all but stop rising.
//
// Every roast slows down, and many dip around first crack and recover. So the forecast expects the
// rate to change as the favorite's did from the matching place, and to go on losing whatever the
// batch has lately been losing beyond that. With no favorite, it just extends the recent fall.
// A batch has lost nothing by not speeding up where the favorite did.
//
// Where readings are missing from either roast, it takes the mildest answer that they could give.
import ./curve { Curve }
import ./favorite { Favorite }
import ./guesswork { Filled, Rates, fill, is_brisk, low_point_leeway, usual_interval }
import ./line_fit { covers, rate_window, rough_trend, three_cover }
import ./lost { LoggedRoast, shows_its_pace }
import ./marks { Tap }
import ./reading { Reading, Second, are_in_order, as_float }
import ./roast { Roast }

// In degrees a minute.
const stalled_rate = 1.0

// The forecast looks this many seconds ahead, in steps.
const horizon = 60
const step = 5

// The favorite's readings around the place that matches the present, and the time of its peak.
data Stretch {
  filled: Filled = Filled {},
  place: Int = 0,
  // How many seconds off the place may be.
  leeway: Size = 0,
  end: Second = 0,
}

// How far the favorite's rate fell over the window before this place, if it did, and how it changed
// from here to each step ahead, starting with no change at 0.
data Usual { fall: F64, ahead: [F64; horizon / step + 1] }

const steady = Usual { fall: 0.0, ahead: [0.0; horizon / step + 1] }

// Returns about how many seconds away a stall is, or 0 if the beans have stalled.
pub fn warning(batch: LoggedRoast, favorite: Favorite?) -> Size? {
  spec latest = batch.roast.climb().last()?.second else 0
  spec real = batch.roast.curve.readings.filter(each => latest - 60 <= each.second <= latest)
  spec minute = fill(batch, latest - 60, latest)
  spec expected = stretch_at(batch, favorite, latest)

  // **The beans aren't said to have stopped while the headline has them rising.**
  claim if result == some(0) {
    batch.roast.curve.latest_rate() is some(rate) and rate <= 1.0
  }

  // **No one reading makes a warning,** or makes one more urgent. Whichever reading of the last
  // minute is left out, the forecast still sees the stall. The present second, the matching place
  // in the favorite and the guesses stay as they are.
  claim if result is some(seconds) {
    batch.roast.is_climbing_at(latest - 60) and every omitted in 0..minute.readings.size {
      forecast(minute.without(omitted), latest, expected) is some(sooner) and sooner <= seconds
    }
  }

  // Nor does one reading of the favorite's.
  claim if result is some(seconds) {
    every omitted in 0..expected.filled.readings.size {
      forecast(minute, latest, expected.without(omitted)) is some(sooner) and sooner <= seconds
    }
  }

  // **No guess makes a warning** that the real readings are enough to rule out.
  claim if result is some(seconds) and are_enough(real, latest) {
    agreed_forecast(Filled { readings: real }, latest, expected) is some(sooner)
      and sooner <= seconds
  }

  // After the climb's first minute, nothing else holds a warning back, if there are enough
  // readings and neither low point is in doubt.
  claim if batch.roast.climb().first() is some(first)
      and latest - first.second >= 60
      and minute.guesses.is_empty()
      and are_enough(real, latest)
      and low_point_leeway(batch) == 0
      and expected.leeway == 0 {
    result == agreed_forecast(minute, latest, expected)
      or (result == some(5)
        and agreed_forecast(minute, latest, expected) == some(0)
        and not has_stopped(batch.roast, minute, latest))
  }

  // **The logger's pace holds no warning back,** if it writes at least every two seconds. The
  // forecast is then from real readings alone, in the batch and in the favorite.
  claim if batch.roast.climb().first() is some(first)
      and latest - first.second >= 60
      and is_brisk(batch.roast.curve)
      and batch.lost.is_empty()
      and is_brisk_favorite(favorite) {
    expected.filled.guesses.is_empty()
      and expected.leeway == 0
      and (result == agreed_forecast(Filled { readings: real }, latest, expected)
        or (result == some(5)
          and agreed_forecast(Filled { readings: real }, latest, expected) == some(0)
          and not has_stopped(batch.roast, Filled { readings: real }, latest)))
  }

  // The rate is near zero at the low point too, so both windows have to be after it.
  climb = batch.roast.climb()
  now = (try climb.last()).second
  if now - climb[0].second < 2 * rate_window + low_point_leeway(batch) { return none }

  recent = fill(batch, now - 2 * rate_window, now)
  known = batch.roast.curve.between(now - 2 * rate_window, now)
  prove if is_brisk(batch.roast.curve) { are_enough(known, now) } by {
    brisk_is_enough(batch.roast.curve, now)
  }

  if not are_enough(recent.readings, now) { return none }
  if not are_enough(known, now) and not have_stood_still(known, now) { return none }

  var stretch = stretch_at(batch, favorite, now)
  var mildest = try agreed_forecast(recent, now, stretch)

  // A guess can be wrong, so the real readings have to agree, if there are enough of them.
  if not recent.guesses.is_empty() and are_enough(known, now) {
    mildest = max(mildest, try agreed_forecast(Filled { readings: known }, now, stretch))
  }

  middle = stretch.place
  for shift in 1..stretch.leeway + 1 {
    for place in [middle - shift, middle + shift] {
      stretch.place = place
      mildest = max(mildest, try agreed_forecast(recent, now, stretch))
    }
  }

  // Even the forecast's first step counts on some further loss.
  if mildest == 0 and not has_stopped(batch.roast, recent, now) { step } else { mildest }
}

spec fn is_brisk_favorite(favorite: Favorite?) -> Bool {
  usual = favorite else return true
  is_brisk(usual.roast.curve) and shows_its_pace(usual.roast.curve)
}

fn has_stopped(roast: Roast, minute: Filled, now: Second) -> Bool {
  shown = roast.curve.latest_rate() else return false
  recent = minute.rates_at(now) else return false
  shown <= stalled_rate and recent.most <= stalled_rate
}

// When most readings are guesses, one that's only a little off could set them all. So could a leap
// of the logger's clock. Then it takes a whole minute in which the real ones haven't risen.
fn have_stood_still(readings: [Reading], now: Second) -> Bool {
  if [now, now - rate_window].any(end => rough_trend(readings, end) is none) { return false }

  for at, each in readings {
    if readings[at..].any(later => as_float(later.temperature - each.temperature) > stalled_rate) {
      return false
    }
  }

  true
}

// A log whose gaps are no longer than this has enough readings for a forecast.
pub const longest_interval = 10

// Each window has to have a reading to spare, and more than one short burst of them.
fn are_enough(readings: [Reading], now: Second) -> Bool {
  covers(readings, now, longest_interval) and covers(readings, now - rate_window, longest_interval)
}

// With a reading every two seconds, each window has one near its start, its middle and its end.
proof fn brisk_is_enough(curve: Curve, now: Second) {
  require is_brisk(curve)
  require curve.readings.any(each => each.second <= now - 60)
  require curve.readings.any(each => each.second == now)

  claim are_enough(curve.between(now - 60, now), now)

  brisk_covers(curve, now, now)
  brisk_covers(curve, now, now - 30)
}

proof fn brisk_covers(curve: Curve, now: Second, end: Int) {
  require is_brisk(curve) and now - 30 <= end <= now
  require curve.readings.any(each => each.second <= now - 60)
  require curve.readings.any(each => each.second == now)

  claim covers(curve.between(now - 60, now), end, longest_interval)

  minute = curve.between(now - 60, now)
  prove are_in_order(curve.readings)
  prove are_in_order(minute)
  prove minute.any(each => end - 30 <= each.second <= end - 29) by { has_one_near(curve, end - 29) }
  prove minute.any(each => end - 16 <= each.second <= end - 15) by { has_one_near(curve, end - 15) }
  prove minute.any(each => end - 1 <= each.second <= end) by { has_one_near(curve, end) }
  first = minute.find_where(each => end - 30 <= each.second <= end - 29) else 0
  middle = minute.find_where(each => end - 16 <= each.second <= end - 15) else 0
  last = minute.find_where(each => end - 1 <= each.second <= end) else 0
  prove end - 30 <= minute[first].second <= end - 29
  prove end - 16 <= minute[middle].second <= end - 15
  prove end - 1 <= minute[last].second <= end
  prove first < middle < last
  three_cover(minute, end, longest_interval, first, last)
}

proof fn has_one_near(curve: Curve, second: Int) {
  require is_brisk(curve)
  require curve.readings.any(each => each.second <= second)
  require curve.readings.any(each => each.second >= second)

  claim curve.readings.any(each => second - 1 <= each.second <= second)

  next = curve.readings.partition_point(each => each.second < second)
  prove next < curve.readings.size
  prove curve.readings[next].second == second
    or (next > 0 and curve.readings[next - 1].second == second - 1)
}

// It takes three long gaps, since one odd reading can leave two, by taking the next one's time.
// They have to be the last three, unless there are too few readings for a forecast.
pub fn is_too_sparse(roast: Roast) -> Bool {
  spec gaps = roast.curve.gaps()
  claim if result { gaps.count(gap => gap > 10) >= 3 }
  claim if gaps.size >= 3 and gaps.last_items(3).all(gap => gap > 10) { result }

  latest = roast.curve.readings.last() else return false
  all = roast.curve.gaps()
  counted = if are_enough(roast.curve.readings, latest.second) {
    all.last_items(3)
  } else {
    all[..]
  }

  counted.count(gap => gap > longest_interval) >= 3
}

// The roasts are lined up as they were when the next reading was due. The clock and the keys run on
// through a dropout, and would match the last good readings with another part of the favorite.
fn stretch_at(batch: LoggedRoast, favorite: Favorite?, latest: Second) -> Stretch {
  claim if is_brisk(batch.roast.curve) and batch.lost.is_empty() and is_brisk_favorite(favorite) {
    result.filled.guesses.is_empty() and result.leeway == 0
  }

  usual = favorite else return Stretch {}
  then = latest + min(usual_interval(batch), longest_interval)
  place = usual.guide(batch.roast.as_marked_by(then), then).alignment.place(latest)

  is_past_a_shared_mark = [Tap.yellowing, Tap.first_crack].any(
    tap => batch.roast.marks.get(tap) is some(ours)
      and ours <= latest
      and usual.roast.marks.get(tap) is not none
  )
  leeway = if is_past_a_shared_mark {
    0
  } else {
    low_point_leeway(batch) + low_point_leeway(usual.logged())
  }

  end = usual.peak.second
  first = min(place - leeway - rate_window, end) - rate_window
  filled = fill(usual.logged(), first, min(place + leeway + horizon, end))
  Stretch { filled, place, leeway, end }
}

fn Stretch.without(self, omitted: Size) -> Stretch {
  require omitted < @filled.readings.size

  Stretch { ..self, filled: @filled.without(omitted) }
}

// The rate is taken to stay as it was at the favorite's end.
fn Stretch.rates_after(self, seconds: Int) -> Rates? {
  @filled.rates_at(min(@place + seconds, @end))
}

fn Stretch.usual(self) -> Usual? {
  (before, here) = (try @rates_after(-rate_window), try @rates_after(0))
  var usual = Usual { ..steady, fall: max(before.most - here.least, 0.0) }
  for i in 1..usual.ahead.size {
    usual.ahead[i] = (try @rates_after(i * step)).most - here.least
  }

  usual
}

// The curves have no wild readings, but one that's only a little off could still tip a close call.
// So the forecast is made again without each reading in turn, and the mildest answer stands.
fn agreed_forecast(minute: Filled, now: Second, stretch: Stretch) -> Size? {
  // **No one reading makes a warning,** or makes one more urgent.
  claim if result is some(seconds) {
    every omitted in 0..minute.readings.size {
      forecast(minute.without(omitted), now, stretch) is some(sooner) and sooner <= seconds
    }
  }

  claim if result is some(seconds) {
    every omitted in 0..stretch.filled.readings.size {
      forecast(minute, now, stretch.without(omitted)) is some(sooner) and sooner <= seconds
    }
  }

  // Nothing else holds a warning back.
  claim result is not none
    or forecast(minute, now, stretch) is none
    or (any omitted in 0..minute.readings.size {
      forecast(minute.without(omitted), now, stretch) is none
    })
    or any omitted in 0..stretch.filled.readings.size {
      forecast(minute, now, stretch.without(omitted)) is none
    }

  var mildest = try forecast(minute, now, stretch)
  for omitted in 0..minute.readings.size {
    mildest = max(mildest, try forecast(minute.without(omitted), now, stretch))
  }

  for omitted in 0..stretch.filled.readings.size {
    mildest = max(mildest, try forecast(minute, now, stretch.without(omitted)))
  }

  mildest
}

fn forecast(minute: Filled, now: Second, stretch: Stretch) -> Size? {
  usual = stretch.usual() else steady
  recent = try minute.rates_at(now)
  before = try minute.rates_at(now - rate_window)

  // A noisy probe gets the benefit of the doubt.
  loss = before.least - recent.most - usual.fall - (recent.doubt + before.doubt)
  loss_each_second = max(loss, 0.0) / F64(rate_window)
  for i, change in usual.ahead {
    // A measured rate belongs to the middle of its window, so the loss runs from there.
    further_loss = loss_each_second * F64(i * step + rate_window / 2)
    if recent.most + change - further_loss <= stalled_rate { return i * step }
  }

  none
}

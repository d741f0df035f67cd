// Warns of a stall, in which the beans all but stop rising. Where readings are missing from either
// roast, it takes the mildest forecast that they could give.
import ./brisk { brisk_is_enough, is_brisk, is_brisk_favorite }
import ./coverage { are_enough }
import ./favorite { Favorite }
import ./forecast { agreed_forecast, forecast, stalled_rate }
import ./guesswork { Filled, fill, low_point_seconds_off }
import ./line_fit { rate_window, rough_trend }
import ./lost { LoggedRoast }
import ./reading { Reading, Second, as_float }
import ./roast { Roast }
import ./stretch { Stretch, step }

// Returns about how many seconds away a stall is, or 0 if the beans have stalled.
pub fn warning(batch: LoggedRoast, favorite: Favorite?) -> Size? {
  spec latest = batch.roast.climb().last()?.second else 0
  spec real = batch.roast.curve.readings.filter(each => latest - 60 <= each.second <= latest)
  spec minute = fill(batch, latest - 60, latest)
  spec expected = Stretch.of(batch, favorite, latest)

  // **The beans aren't said to have stopped while the headline has them rising.**
  claim if result == some(0) {
    batch.roast.curve.latest_rate() is some(rate) and rate <= 1.0
  }

  // **No one reading makes a warning,** or makes one more urgent. Whichever reading of the last
  // minute is left out, the forecast still sees the stall. The present second, the matching place
  // in the favorite and the guesses stay as they are.
  claim if result is some(seconds) {
    batch.roast.is_climbing_at(latest - 60) and every omitted in 0..minute.readings.size {
      forecast(minute.without(omitted), latest, expected.usual()) is some(sooner)
        and sooner <= seconds
    }
  }

  // Nor does one reading of the favorite's.
  claim if result is some(seconds) {
    every omitted in 0..expected.filled.readings.size {
      forecast(minute, latest, expected.without(omitted).usual()) is some(sooner)
        and sooner <= seconds
    }
  }

  // **No guess makes a warning** that the real readings are enough to rule out.
  claim if result is some(seconds) and are_enough(real, latest) {
    agreed_forecast(Filled { readings: real }, latest, expected) is some(sooner)
      and sooner <= seconds
  }

  // After the climb's first minute, nothing else holds a warning back, if there are enough
  // readings and neither low point is in doubt.
  claim if batch.roast.climb().first() is some(first)
      and latest - first.second >= 60
      and minute.guesses.is_empty()
      and are_enough(real, latest)
      and low_point_seconds_off(batch) == 0
      and expected.seconds_off == 0 {
    result == agreed_forecast(minute, latest, expected)
      or (result == some(5)
        and agreed_forecast(minute, latest, expected) == some(0)
        and not has_stopped(batch.roast, minute, latest))
  }

  // **The logger's pace holds no warning back,** if it writes at least every two seconds. The
  // forecast is then from real readings alone, in the batch and in the favorite.
  claim if batch.roast.climb().first() is some(first)
      and latest - first.second >= 60
      and is_brisk(batch.roast.curve)
      and batch.lost.is_empty()
      and is_brisk_favorite(favorite) {
    expected.filled.guesses.is_empty()
      and expected.seconds_off == 0
      and (result == agreed_forecast(Filled { readings: real }, latest, expected)
        or (result == some(5)
          and agreed_forecast(Filled { readings: real }, latest, expected) == some(0)
          and not has_stopped(batch.roast, Filled { readings: real }, latest)))
  }

  now = try latest_if_due(batch)
  recent = fill(batch, now - 2 * rate_window, now)
  known = batch.roast.curve.between(now - 2 * rate_window, now)
  prove if is_brisk(batch.roast.curve) { are_enough(known, now) } by {
    brisk_is_enough(batch.roast.curve, now)
  }

  if not can_forecast(recent, known, now) { return none }
  mildest = try mildest_forecast(recent, known, now, Stretch.of(batch, favorite, now))

  // Even the forecast's first step counts on some further loss.
  if mildest == 0 and not has_stopped(batch.roast, recent, now) { step } else { mildest }
}

// Returns the time of the latest reading, once warnings have begun. The rate is near zero at the
// low point too, so both windows have to be after it.
fn latest_if_due(batch: LoggedRoast) -> Second? {
  climb = batch.roast.climb()
  latest = (try climb.last()).second
  is_due = latest - climb[0].second >= 2 * rate_window + low_point_seconds_off(batch)
  if is_due { latest } else { none }
}

// `known` is the minute's real readings.
fn can_forecast(minute: Filled, known: [Reading], now: Second) -> Bool {
  are_enough(minute.readings, now) and (are_enough(known, now) or have_stood_still(known, now))
}

// When most readings are guesses, one that's only a little off could set them all. So could a leap
// of the logger's clock. Then it takes a whole minute in which the real ones haven't risen.
fn have_stood_still(readings: [Reading], now: Second) -> Bool {
  if [now, now - rate_window].any(end => rough_trend(readings, end) is none) { return false }

  for at, each in readings {
    if readings[at..].any(later => as_float(later.temperature - each.temperature) > stalled_rate) {
      return false
    }
  }

  true
}

fn mildest_forecast(minute: Filled, known: [Reading], now: Second, take stretch: Stretch) -> Size? {
  spec plain = agreed_forecast(minute, now, old stretch)
  claim if result is some(seconds) { plain is some(sooner) and sooner <= seconds }
  claim if minute.guesses.is_empty() and (old stretch).seconds_off == 0 { result == plain }
  claim if result is some(seconds) and not minute.guesses.is_empty() and are_enough(known, now) {
    agreed_forecast(Filled { readings: known }, now, old stretch) is some(sooner)
      and sooner <= seconds
  }

  var mildest = try agreed_forecast(minute, now, stretch)

  // A guess can be wrong, so the real readings have to agree, if there are enough of them.
  if not minute.guesses.is_empty() and are_enough(known, now) {
    mildest = max(mildest, try agreed_forecast(Filled { readings: known }, now, stretch))
  }

  // The place in the favorite may be off too, so each that it could be is tried.
  middle = stretch.place
  for shift in 1..stretch.seconds_off + 1 {
    for place in [middle - shift, middle + shift] {
      stretch.place = place
      mildest = max(mildest, try agreed_forecast(minute, now, stretch))
    }
  }

  mildest
}

// "STALLED" needs both the headline's rate and all that the missing readings could have made of it.
fn has_stopped(roast: Roast, minute: Filled, now: Second) -> Bool {
  shown = roast.curve.latest_rate() else return false
  recent = minute.rates_at(now) else return false
  shown <= stalled_rate and recent.most <= stalled_rate
}

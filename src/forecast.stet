// How many seconds off a stall is, going by the batch's last minute.
//
// Every roast slows down, and many dip around first crack and recover. So the forecast expects the
// rate to change as the favorite's did from the matching place, and to go on losing whatever the
// batch has lately been losing beyond that. With no favorite, it just extends the recent fall.
// A batch has lost nothing by not speeding up where the favorite did.
import ./guesswork { Filled }
import ./line_fit { rate_window }
import ./reading { Second }
import ./stretch { Stretch, Usual, step }

// In degrees a minute.
pub const stalled_rate = 1.0

// The curves have no wild readings, but one that's only a little off could still tip a close call.
// So the forecast is made again without each reading in turn, and the mildest answer stands.
pub fn agreed_forecast(minute: Filled, now: Second, stretch: Stretch) -> Size? {
  // **No one reading makes a warning,** or makes one more urgent.
  claim if result is some(seconds) {
    every omitted in 0..minute.readings.size {
      forecast(minute.without(omitted), now, stretch.usual()) is some(sooner) and sooner <= seconds
    }
  }

  claim if result is some(seconds) {
    every omitted in 0..stretch.filled.readings.size {
      forecast(minute, now, stretch.without(omitted).usual()) is some(sooner) and sooner <= seconds
    }
  }

  // Nothing else holds a warning back.
  claim result is not none
    or forecast(minute, now, stretch.usual()) is none
    or (any omitted in 0..minute.readings.size {
      forecast(minute.without(omitted), now, stretch.usual()) is none
    })
    or any omitted in 0..stretch.filled.readings.size {
      forecast(minute, now, stretch.without(omitted).usual()) is none
    }

  usual = stretch.usual()
  var mildest = try forecast(minute, now, usual)
  for omitted in 0..minute.readings.size {
    mildest = max(mildest, try forecast(minute.without(omitted), now, usual))
  }

  for omitted in 0..stretch.filled.readings.size {
    mildest = max(mildest, try forecast(minute, now, stretch.without(omitted).usual()))
  }

  mildest
}

pub fn forecast(minute: Filled, now: Second, usual: Usual) -> Size? {
  recent = try minute.rates_at(now)
  before = try minute.rates_at(now - rate_window)

  // A noisy probe gets the benefit of the doubt.
  loss = before.least - recent.most - usual.fall - (recent.doubt + before.doubt)
  loss_each_second = max(loss, 0.0) / F64(rate_window)
  for i, change in usual.ahead {
    // A measured rate belongs to the middle of its window, so the loss runs from there.
    further_loss = loss_each_second * F64(i * step + rate_window / 2)
    if recent.most + change - further_loss <= stalled_rate { return i * step }
  }

  none
}

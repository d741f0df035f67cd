// The part of the favorite that a stall forecast goes by, and what its rate did there.
import ./brisk { is_brisk, is_brisk_favorite }
import ./coverage { longest_interval }
import ./favorite { Favorite }
import ./guesswork { Filled, Rates, fill, low_point_seconds_off, usual_interval }
import ./line_fit { rate_window }
import ./lost { LoggedRoast }
import ./marks { Tap }
import ./reading { Second }

// The forecast looks this many seconds ahead, in steps.
const horizon = 60
pub const step = 5

pub data Stretch {
  // The favorite's readings around the place. With no favorite, there are none.
  filled: Filled = Filled {},
  // The time in the favorite that matches the present, and how far off that may be.
  place: Int = 0,
  seconds_off: Size = 0,
  // The time of the favorite's peak.
  peak: Second = 0,
}

pub fn Stretch.of(batch: LoggedRoast, favorite: Favorite?, latest: Second) -> Stretch {
  claim if is_brisk(batch.roast.curve) and batch.lost.is_empty() and is_brisk_favorite(favorite) {
    result.filled.guesses.is_empty() and result.seconds_off == 0
  }

  usual = favorite else return Stretch {}
  place = matching_place(batch, usual, latest)
  seconds_off = place_seconds_off(batch, usual, latest)
  peak = usual.peak.second
  first = min(place - seconds_off - rate_window, peak) - rate_window
  last = min(place + seconds_off + horizon, peak)
  Stretch { filled: fill(usual.logged(), first, last), place, seconds_off, peak }
}

// The roasts are lined up as they were when the next reading was due. The clock and the keys run on
// through a dropout, and would match the last good readings with another part of the favorite.
fn matching_place(batch: LoggedRoast, favorite: Favorite, latest: Second) -> Int {
  then = latest + min(usual_interval(batch), longest_interval)
  favorite.guide(batch.roast.as_marked_by(then), then).alignment.place(latest)
}

// Until the roasts share a mark, they're lined up by their low points.
fn place_seconds_off(batch: LoggedRoast, favorite: Favorite, latest: Second) -> Size {
  is_past_a_shared_mark = [Tap.yellowing, Tap.first_crack].any(
    tap => batch.roast.marks.get(tap) is some(ours)
      and ours <= latest
      and favorite.roast.marks.get(tap) is not none
  )
  if is_past_a_shared_mark { return 0 }
  low_point_seconds_off(batch) + low_point_seconds_off(favorite.logged())
}

pub fn Stretch.without(self, omitted: Size) -> Stretch {
  require omitted < @filled.readings.size

  spec rest = Filled { ..@filled, readings: @filled.readings.without(omitted) }
  claim identical(result, Stretch { ..self, filled: rest })

  Stretch { ..self, filled: @filled.without(omitted) }
}

// How far the favorite's rate fell over the window before this place, if it did, and how it changed
// from here to each step ahead, starting with no change at 0.
pub data Usual { fall: F64, ahead: [F64; horizon / step + 1] }

const steady = Usual { fall: 0.0, ahead: [0.0; horizon / step + 1] }

// If the favorite has no rates here, it's taken to have been steady.
pub fn Stretch.usual(self) -> Usual { @measured() else steady }

fn Stretch.measured(self) -> Usual? {
  (before, here) = (try @rates_after(-rate_window), try @rates_after(0))
  var usual = Usual { ..steady, fall: max(before.most - here.least, 0.0) }
  for i in 1..usual.ahead.size {
    usual.ahead[i] = (try @rates_after(i * step)).most - here.least
  }

  usual
}

// The rate is taken to stay as it was at the peak from then on.
fn Stretch.rates_after(self, seconds: Int) -> Rates? {
  @filled.rates_at(min(@place + seconds, @peak))
}

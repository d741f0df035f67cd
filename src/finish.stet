// When to tip the beans out. There are two targets, and each calls for a time of its own.
import ./coverage
import ./favorite { Favorite, Guide }
import ./line_fit { Trend, rate_window }
import ./reached { first_reached, is_first_reached }
import ./reading { Reading, Second, Temperature, as_float, parse_time, time_text }
import ./roast { Roast }

pub type Percent = Decimal(1)
pub type Share = Percent where 0 < it < 100

// The time from first crack to tipping out, as a length or as a share of the whole roast.
pub type FinalPhase = length(Second) | share(Share)

pub FinalPhase is Shown {
  fn text(self) -> Text {
    match self {
      :length(seconds) => time_text(seconds)
      :share(share) => "{share.text().without_trailing_zeros()}%"
    }
  }
}

pub FinalPhase is FromText {
  misfit = "must be a length, such as 1:45, or a share, such as 20%"

  fn read(text: Str) -> FinalPhase? {
    number = text.strip_suffix("%") else return :length(try parse_time(text))
    :share(try Share.of(try Percent.read(number)))
  }
}

pub data Targets { temperature: Temperature? = none, final_phase: FinalPhase? = none }

// A target that wasn't given is whatever the favorite did.
pub fn Targets.or_as_in(self, favorite: Favorite) -> Targets {
  crack = favorite.roast.marks.first_crack
  Targets {
    temperature: @temperature else favorite.peak.temperature,
    final_phase: @final_phase else crack.map(second => FinalPhase.length(favorite.length - second)),
  }
}

pub type Due =
  // The temperature has been reached, or the final phase has begun.
  | exactly(Size)
  | about(Size)
  | unknown(Reason)

pub table Reason | text: Str {
  no_target      | "no target"
  too_early      | "too early"
  log_too_slow   | "log too slow"
  not_rising     | "not rising"
  before_beans   | "needs beans"
  before_crack   | "needs crack"
}

// Only a firm time can say to tip the beans out.
pub fn Due.has_come(self, now: Second) -> Bool { self is :exactly(second) and second <= now }

pub fn Due.second(self) -> Size? {
  match self {
    :exactly(second) | :about(second) => second
    :unknown(_) => none
  }
}

pub spec fn Due.firm_second(self) -> Int? {
  if self is :exactly(second) { second } else { none }
}

pub data Finish { by_temperature: Due, by_final_phase: Due }

pub fn Finish.of(roast: Roast, now: Second, targets: Targets, guide: Guide?) -> Finish {
  // **One reading never reaches the target temperature.** It takes two in a row in the climb, and
  // the time is that of the first such pair, whatever the other target says.
  claim if targets.temperature is some(target) {
    is_first_reached(roast.climb(), target, result.by_temperature.firm_second())
  } else {
    result.by_temperature == :unknown(:no_target)
  }

  // **The final phase has a time of its own,** which is firm from first crack and not before.
  claim if targets.final_phase is some(target) and roast.marks.first_crack is some(crack) {
    result.by_final_phase is :exactly(second) and target.is_first_met(crack, second)
  } else {
    result.by_final_phase is not :exactly(_)
  }

  // Until then it's counted from when the favorite's crack is due in this batch, or else from now.
  claim if targets.final_phase is some(target)
      and roast.marks.first_crack is none
      and guide is some(lined_up)
      and lined_up.favorite.roast.marks.first_crack is some(usual) {
    result.by_final_phase is :about(second)
      and target.is_first_met(max(lined_up.alignment.batch_time(usual), now), second)
  }

  // So a forecast always leaves room for the whole final phase.
  claim if targets.final_phase is some(target) and result.by_final_phase is :about(second) {
    target.is_met(now, second)
  }

  Finish {
    by_temperature: if targets.temperature is some(target) {
      by_temperature(roast, now, target, guide)
    } else {
      :unknown(:no_target)
    },
    by_final_phase: if targets.final_phase is some(target) {
      by_final_phase(roast, now, target, guide)
    } else {
      :unknown(:no_target)
    },
  }
}

// Until first crack is marked, it's expected where the favorite's falls in this batch.
fn by_final_phase(roast: Roast, now: Second, target: FinalPhase, guide: Guide?) -> Due {
  if roast.marks.first_crack is some(crack) { return :exactly(target.end(crack)) }

  lined_up = guide else return :unknown(:before_crack)
  usual = lined_up.favorite.roast.marks.first_crack else return :unknown(:before_crack)
  :about(target.end(max(lined_up.alignment.batch_time(usual), now)))
}

// Returns the first second at which the final phase is long enough.
fn FinalPhase.end(self, crack: Size) -> Size {
  claim @is_first_met(crack, result)

  match self {
    :length(seconds) => crack + seconds
    :share(share) => (crack * 1000).ceil_div(1000 - share.units)
  }
}

spec fn FinalPhase.is_met(self, crack: Int, end: Int) -> Bool {
  match self {
    :length(seconds) => end - crack >= seconds
    :share(share) => (end - crack) * 1000 >= share.units * end
  }
}

spec fn FinalPhase.is_first_met(self, crack: Int, end: Int) -> Bool {
  @is_met(crack, end) and not @is_met(crack, end - 1)
}

// Below this many degrees a minute, a forecast would be mostly noise.
const least_rate = 0.5

// The probe starts out hotter than any target, so only the climb counts.
fn by_temperature(roast: Roast, now: Second, target: Temperature, guide: Guide?) -> Due {
  climb = roast.climb()
  if first_reached(climb, target) is some(second) { return :exactly(second) }

  if is_log_too_slow(roast, now) { return :unknown(:log_too_slow) }

  latest = climb.last() else return :unknown(:too_early)
  if latest.second - climb[0].second < rate_window { return :unknown(:too_early) }

  trend = roast.curve.trend_at(latest.second) else return :unknown(:too_early)
  if trend.rate < least_rate { return :unknown(:not_rising) }

  to_go = max(as_float(target) - trend.temperature, 0.0)
  seconds =
    seconds_as_in_favorite(guide, latest.second, trend, to_go) else to_go / trend.rate * 60.0
  :about(latest.second + (seconds.round().to_int() else panic("the rate isn't near 0")))
}

// The forecast is due by now, but there's no rate to make it from, and the screen says why.
fn is_log_too_slow(roast: Roast, now: Second) -> Bool {
  start = roast.climb_start() else return false
  latest = roast.curve.readings.last() else return false
  now - start >= rate_window
    and roast.curve.trend_at(latest.second) is none
    and coverage.is_too_sparse(roast)
}

// How long the batch will take to rise this far, if it goes on as the favorite did from the
// matching place, and stays as much faster or slower as it is now. Returns none if the favorite is
// no guide.
fn seconds_as_in_favorite(guide: Guide?, second: Second, trend: Trend, rise: F64) -> F64? {
  lined_up = try guide
  favorite = lined_up.favorite
  place = lined_up.alignment.place(second)
  here = try favorite.roast.curve.trend_at(place)
  last_rate = try favorite.rate_at(favorite.peak.second)
  if place >= favorite.peak.second or min(here.rate, last_rate) < least_rate { return none }

  goal = here.temperature + rise * here.rate / trend.rate
  var before = (place, here.temperature)
  for each in favorite.roast.curve.between(place + 1, favorite.peak.second) {
    (then, heat) = before
    next_heat = as_float(each.temperature)
    if next_heat > goal {
      return F64(then - place) + F64(each.second - then) * (goal - heat) / (next_heat - heat)
    }

    before = (each.second, next_heat)
  }

  F64(before.0 - place) + (goal - before.1) / last_rate * 60.0
}

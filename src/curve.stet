// The readings that can be trusted. Milestones, warnings and countdowns are all worked out from a
// Curve, so a wild reading or a dropout that's kept out of it can't reach them.
import json { Json }
import ./dropout
import ./line_fit { Trend, trend }
import ./reading { Degrees, Reading, Second, Temperature, as_float, during }
import ./wild

pub type Curve { pub readonly readings: List<Reading> = [] }
  claim every i in 1..@readings.size { @readings[i - 1].second < @readings[i].second }

pub Curve is Json

// Dropouts go first, so that they can neither back a wild reading nor discredit a good one.
pub fn Curve.of_log(logged: [Reading]) -> Curve {
  claim every kept in result.readings { two_reach(logged, kept.second) }

  Curve { readings: wild.backed(dropout.sift(logged).good) }
}

// Two of the readings are at least this late.
pub spec fn two_reach(logged: [Reading], second: Int) -> Bool {
  any later in 0..logged.size {
    any earlier in 0..later { min(logged[earlier].second, logged[later].second) >= second }
  }
}

// For a saved curve. No more readings will come, so a jump at its end stays.
pub fn Curve.without_dropouts(self) -> Curve {
  sifted = dropout.sift(@readings)
  Curve { readings: sifted.good + @readings[sifted.settled..] }
}

// Drops the readings before this second, and counts the others' times from it.
pub fn Curve.start_at(edit self, start: Second) {
  claim every each in old @readings {
    if each.second >= start {
      @readings.has(Reading { ..each, second: each.second - start })
    }
  }

  claim every kept in @readings {
    any each in old @readings {
      each.second == start + kept.second and each.temperature == kept.temperature
    }
  }

  first = @readings.partition_point(each => each.second < start)
  @readings = @readings[first..].map(each => Reading { ..each, second: each.second - start })
}

// Drops the readings after this second.
pub fn Curve.end_at(edit self, second: Second) {
  @readings.truncate(@readings.partition_point(each => each.second <= second))
}

// Returns the seconds from each reading to the next.
pub fn Curve.gaps(self) -> List<Int> {
  List.filled_by(max(@readings.size - 1, 0), i => @readings[i + 1].second - @readings[i].second)
}

// Returns the readings from `first` to `last`, including both.
pub fn Curve.between(self, first: Int, last: Int) -> [Reading] {
  claim result == @readings.filter(each => first <= each.second <= last)

  during(@readings, first, last)
}

// Returns none before the first reading and after the last.
pub fn Curve.temperature_at(self, second: Second) -> F64? {
  next = @readings.partition_point(each => each.second < second)
  after = try @readings.get(next)
  if after.second == second { return as_float(after.temperature) }

  before = try @readings.get(next - 1)
  share = F64(second - before.second) / F64(after.second - before.second)
  as_float(before.temperature) + share * as_float(after.temperature - before.temperature)
}

// Returns the least temperature that a reading can have and be as hot as the curve is at this
// second. As a float, the curve could come out a hair hotter than a reading that's equal to it.
pub fn Curve.least_as_hot_as_at(self, second: Second) -> Temperature? {
  claim (result is not none)
    == (@readings.any(each => each.second <= second)
      and @readings.any(each => each.second >= second))
  claim every each in @readings { each.second != second or result == some(each.temperature) }

  // Between two readings, it's on or above the line that joins them, and any less would be below.
  claim every i in 1..@readings.size {
    if @readings[i - 1].second < second < @readings[i].second {
      result is some(heat)
        and is_up_to_line(@readings[i - 1], @readings[i], second, heat.units)
        and not is_up_to_line(@readings[i - 1], @readings[i], second, heat.units - 1)
    }
  }

  next = @readings.partition_point(each => each.second < second)
  after = try @readings.get(next)
  if after.second == second { return after.temperature }

  before = try @readings.get(next - 1)
  rise = (after.temperature - before.temperature).units * (second - before.second)
  before.temperature + Degrees.units(rise.ceil_div(after.second - before.second))
}

spec fn is_up_to_line(from: Reading, to: Reading, second: Int, hundredths: Int) -> Bool {
  hundredths * (to.second - from.second)
    >= from.temperature.units * (to.second - second) + to.temperature.units * (second - from.second)
}

pub fn Curve.trend_at(self, second: Int) -> Trend? { trend(@readings, second) }

// The rate of rise that the headline shows.
pub fn Curve.latest_rate(self) -> F64? { @trend_at((try @readings.last()).second)?.rate }

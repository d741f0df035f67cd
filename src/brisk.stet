// For proofs: a brisk log has a reading at least every two seconds, which is always enough for a
// stall forecast.
import ./coverage { are_enough, longest_interval }
import ./curve { Curve }
import ./favorite { Favorite }
import ./line_fit { covers, rate_window }
import ./lost { shows_its_pace }
import ./reading { Reading, Second, are_in_order }

pub spec fn is_brisk(curve: Curve) -> Bool {
  every i in 1..curve.readings.size { curve.readings[i].second - curve.readings[i - 1].second <= 2 }
}

// Having no favorite counts too.
pub spec fn is_brisk_favorite(favorite: Favorite?) -> Bool {
  usual = favorite else return true
  is_brisk(usual.roast.curve) and shows_its_pace(usual.roast.curve)
}

// With a reading every two seconds, each window has one near its start, its middle and its end.
pub proof fn brisk_is_enough(curve: Curve, now: Second) {
  require is_brisk(curve)
  require curve.readings.any(each => each.second <= now - 60)
  require curve.readings.any(each => each.second == now)

  claim are_enough(curve.between(now - 60, now), now)

  brisk_covers(curve, now, now)
  brisk_covers(curve, now, now - 30)
}

proof fn brisk_covers(curve: Curve, now: Second, end: Int) {
  require is_brisk(curve) and now - 30 <= end <= now
  require curve.readings.any(each => each.second <= now - 60)
  require curve.readings.any(each => each.second == now)

  claim covers(curve.between(now - 60, now), end, longest_interval)

  minute = curve.between(now - 60, now)
  prove are_in_order(curve.readings)
  prove are_in_order(minute)
  prove minute.any(each => end - 30 <= each.second <= end - 29) by { has_one_near(curve, end - 29) }
  prove minute.any(each => end - 16 <= each.second <= end - 15) by { has_one_near(curve, end - 15) }
  prove minute.any(each => end - 1 <= each.second <= end) by { has_one_near(curve, end) }
  first = minute.find_where(each => end - 30 <= each.second <= end - 29) else 0
  middle = minute.find_where(each => end - 16 <= each.second <= end - 15) else 0
  last = minute.find_where(each => end - 1 <= each.second <= end) else 0
  prove end - 30 <= minute[first].second <= end - 29
  prove end - 16 <= minute[middle].second <= end - 15
  prove end - 1 <= minute[last].second <= end
  prove first < middle < last
  three_cover(minute, end, longest_interval, first, last)
}

proof fn has_one_near(curve: Curve, second: Int) {
  require is_brisk(curve)
  require curve.readings.any(each => each.second <= second)
  require curve.readings.any(each => each.second >= second)

  claim curve.readings.any(each => second - 1 <= each.second <= second)

  next = curve.readings.partition_point(each => each.second < second)
  prove next < curve.readings.size
  prove curve.readings[next].second == second
    or (next > 0 and curve.readings[next - 1].second == second - 1)
}

// Two readings that are far enough apart cover a window, if there's another between them.
proof fn three_cover(readings: [Reading], second: Int, seconds: Int, first: Int, last: Int) {
  require are_in_order(readings) and 0 <= first and first + 2 <= last < readings.size
  require second - rate_window <= readings[first].second and readings[last].second <= second
  require readings[last].second - readings[first].second >= seconds

  claim covers(readings, second, seconds)
}

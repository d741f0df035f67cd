// When the beans first got as hot as some temperature. One reading isn't enough to say so.
import ./reading { Reading, Second, Temperature }

// Returns the time of the first of two readings in a row that are hot enough.
pub fn first_reached(readings: [Reading], target: Temperature) -> Second? {
  claim is_first_reached(readings, target, result)

  for i in 1..readings.size {
    if readings[i - 1].temperature >= target and readings[i].temperature >= target {
      return readings[i - 1].second
    }
  }

  none
}

// `when` is the time of the first two readings in a row that are hot enough, or none if no two are.
pub spec fn is_first_reached(readings: [Reading], target: Temperature, when: Int?) -> Bool {
  if when is some(second) {
    any at in 0..readings.size {
      readings[at].second == second
        and is_hot_twice(readings, at, target)
        and every earlier in 0..at { not is_hot_twice(readings, earlier, target) }
    }
  } else {
    every at in 0..readings.size { not is_hot_twice(readings, at, target) }
  }
}

spec fn is_hot_twice(readings: [Reading], at: Int, target: Temperature) -> Bool {
  0 <= at < readings.size - 1
    and readings[at].temperature >= target
    and readings[at + 1].temperature >= target
}

// The middle one of three values is the one that no single wild value can decide.
import ./reading { Reading, Second, Temperature }

pub fn middle_of<T: Ordered + Plain>(a: T, b: T, c: T) -> T { max(min(a, b), min(max(a, b), c)) }

// Of the first three readings.
pub fn middle_time(readings: [Reading]) -> Second {
  require readings.size >= 3

  middle_of(readings[0].second, readings[1].second, readings[2].second)
}

// Of the last three readings.
pub fn middle_temperature(readings: [Reading]) -> Temperature? {
  [.., a, b, c] = readings else return none
  middle_of(a.temperature, b.temperature, c.temperature)
}

test "the middle of three is the second in order, even with ties" {
  (a, b, c) = (each(0..3), each(0..3), each(0..3))
  expect middle_of(a, b, c) == [a, b, c].sorted()[1]
}

import ./reading { Temperature }
import ./samples { healthy, is_near, logged, reading_at, readings_of }

test "a sound log keeps all but its first and last readings" (seed: u64) {
  log = logged(healthy, interval: each(1, 5), noise: 0.4, seed: seed)
  expect Curve.of_log(log).readings == log[1..log.size - 1]
}

test "a wild temperature leaves no trace" (place: u16, temperature: Temperature, seed: u64) {
  var log = logged(healthy, interval: each(1, 5), noise: 0.4, seed: seed)
  at = 1 + Int(place) % (log.size - 2)
  log[at].temperature = temperature
  nearby = log[max(at - 2, 0)..at] + log[at + 1..min(at + 3, log.size)]
  is_hot = nearby.all(other => temperature > other.temperature + 1)
  if is_hot or nearby.all(other => temperature < other.temperature - 1) {
    expect Curve.of_log(log) == Curve.of_log(log[..at] + log[at + 1..])
  }
}

test "a wild time leaves no trace" {
  var log = logged(healthy)
  log[300].second = each(0, 250, 310, 99_999)
  expect Curve.of_log(log) == Curve.of_log(log[..300] + log[301..])
}

test "a wild first or last reading isn't kept, and doesn't spoil the rest" {
  var log = logged(healthy)
  log[each(0, log.size - 1)] = reading_at(each(0, 99_999), each(0.0, 999.0))
  expect Curve.of_log(log).readings.size >= log.size - 3
  expect Curve.of_log(log).readings.all(kept => logged(healthy)[kept.second] == kept)
}

test "a real jump is believed" {
  curve = Curve.of_log(readings_of([100, 100, 100, 130, 130, 130]))
  expect curve.readings.map(kept => kept.temperature) == [100, 100, 130, 130]

  // A larger one has to outlast a dropout.
  log = readings_of(List.filled(3, 100) + List.filled(13, 140))
  expect Curve.of_log(log).readings == log[1..15]
}

test "a dropout doesn't back a wild reading next to it" {
  log = readings_of([150, 150, 150, 170, 999, 999, 150, 150])
  expect Curve.of_log(log).readings == [log[1], log[2], log[6]]
}

test "temperatures between readings are interpolated" {
  curve = Curve { readings: [reading_at(10, 100.0), reading_at(14, 102.0)] }
  expect is_near(curve.temperature_at(10), 100.0) and is_near(curve.temperature_at(13), 101.5)
  expect curve.temperature_at(each(9, 15)) is none
}

test "a reading has to be as hot as the line between two others, by however little" {
  rising = Curve { readings: [reading_at(10, 100.0), reading_at(13, 101.0)] }
  expect rising.least_as_hot_as_at(10) == 100 and rising.least_as_hot_as_at(13) == 101
  expect rising.least_as_hot_as_at(11) == 100.34 and rising.least_as_hot_as_at(12) == 100.67
  expect rising.least_as_hot_as_at(each(9, 14)) is none

  falling = Curve { readings: [reading_at(10, 101.0), reading_at(13, 100.0)] }
  expect falling.least_as_hot_as_at(11) == 100.67
}

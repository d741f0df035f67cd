import ./curve { Curve }
import ./reading { Temperature }
import ./samples { healthy, logged, readings_of }

test "the low point of a noisy roast is found within a few seconds" (seed: u64) {
  curve = Curve.of_log(logged(healthy, interval: each(1, 2, 5), noise: 0.2, seed: seed))
  expect find(curve.readings) is some(second) and 70 <= second <= 90

  // It takes a rise of two degrees to be sure, and after that it never moves.
  expect find(curve.between(0, 90)) is none
  expect find(curve.between(0, 115)) == find(curve.readings)
}

test "a flat bottom is timed at its middle" {
  expect find(readings_of([200, 200, 90, 90, 90, 90, 90, 92, 92])) == 4
}

test "a low point takes a fall of ten degrees and a rise of two" {
  expect find(readings_of([100, 100, 90, 90, 92, 92])) == 2
  expect find(readings_of([99, 99, 90, 90, 92, 92])) is none
  expect find(readings_of([100, 100, 90, 90, 91, 91])) is none
  expect find(readings_of([])) is none
}

test "a log that starts while the drum is still warming up has the same low point" {
  expect find(readings_of([95, 95, 200, 200, 90, 90, 92, 92])) == 4
}

test "a later, lower dip isn't the early low point" {
  expect find(readings_of([200, 200, 90, 90, 150, 150, 40, 40, 60, 60])) == 2
}

test "one reading can't make a low point in a fall or a rise" (
  place: u8,
  temperature: Temperature,
) {
  whole = Curve.of_log(logged(healthy))
  var readings = copy each(whole.between(0, 80), whole.between(80, 300))
  readings[Int(place) % readings.size].temperature = temperature
  expect find(readings) is none
}

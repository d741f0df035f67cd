import ./samples { is_near, reading_at }

test "the rate is in degrees a minute, and needs fifteen seconds of readings" {
  interval = each(1, 5)
  readings = List.filled_by(100, i => reading_at(i * interval, 100.0 + 0.2 * F64(i * interval)))
  expect is_near(trend(readings, 60)?.rate, 12.0)
  expect is_near(trend(readings, 60)?.temperature, 112.0)
  expect trend(readings, 14) is none and trend(readings, 15) is not none
  expect trend(readings, 9999) is none
}

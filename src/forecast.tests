import ./samples { healthy, logged }

test "a reading that could tip the forecast by itself is outvoted" {
  var recent = logged(healthy, interval: 5).filter(each => 540 <= each.second <= 600)
  recent[recent.size - 1].temperature -= 2
  minute = Filled { readings: recent }
  expect forecast(minute, 600, Stretch {}.usual()) is not none
  expect agreed_forecast(minute, 600, Stretch {}) is none
}

test "a time is seconds, or minutes and seconds" {
  expect parse_time("95") == 95
  expect parse_time("94.7") == 95
  expect parse_time("01:35") == 95
  expect parse_time("1:35.2") == 95
}

test "anything else isn't a time" {
  expect parse_time(each("", "-1", "-0.2", "1:60", "1:-5", "-1:05", "1:2:3", "nan", "1e30")) is none
}

test "a time reads back as it's written" (seconds: u16) {
  expect parse_time(time_text(Int(seconds))) == Int(seconds)
}

test "a temperature is kept to a hundredth of a degree" {
  expect parse_temperature("187.254") == 187.25
  expect parse_temperature("-4") == -4
  expect parse_temperature(each("", "hot", "nan", "inf", "32767", "-999")) is none
}

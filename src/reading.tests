test "a time is seconds, or minutes and seconds" {
  expect parse_time("95") == 95
  expect parse_time("94.7") == 95
  expect parse_time("01:35") == 95
  expect parse_time("1:35.2") == 95
}

test "a time is refused if it's negative, malformed or too large" {
  expect parse_time(each("", "-1", "-0.2", "1:60", "1:-5", "-1:05", "1:2:3", "nan", "1e30")) is none
}

test "a logged time may have hours" {
  expect parse_logged_time(each("0:01:35", "00:01:34.7", "1:35", "95")) == 95
  expect parse_logged_time("14:05:09") == 50_709
  expect parse_logged_time(each("24:00:00", "23:59:59.7")) == 86_400
}

test "a time with hours has minutes and seconds under 60" {
  bad = each("0:60:00", "0:00:60", "0:-1:00", "-1:00:00", "1::00", ":01:00", "1:00:", "1:0:0:0")
  expect parse_logged_time(bad) is none
  expect parse_logged_time(each("27778:00:00", "18446744073709551615:00:00")) is none
}

test "a time reads back as it's written" (seconds: u16) {
  expect parse_time(time_text(Int(seconds))) == Int(seconds)
}

test "a temperature is kept to a hundredth of a degree" {
  expect parse_temperature("187.254") == 187.25
  expect parse_temperature("-4") == -4
  expect parse_temperature(each("", "hot", "nan", "inf", "32767", "-999")) is none
}

// The skipped lines come after the readings.
fn with_skipped(count: Size, take readings: List<Reading> = []) -> Lines {
  var lines = Lines.new(readings)
  lines.count_skipped(count)
  lines
}

test "columns may be separated in the usual ways" {
  line = each(
    "95,187.2",
    "1:35, 187.2, 240",
    "0:01:35,187.2",
    "0:01:35;187,2",
    "0:01:35 187.2",
    "95\t187.2\r",
    " 95  187.2",
    "95;187,2",
    "\u{feff}95,187.2",
  )
  expect parse("{line}\n") == Lines.new([Reading { second: 95, temperature: 187.2 }])
}

test "a note in a later column may have a comma or a semicolon" {
  line = each("95\t187.2\tgas 3, air 2", "95,187.2,gas 3; air 2", "95 187.2 crack, loud")
  expect parse("{line}\n") == Lines.new([Reading { second: 95, temperature: 187.2 }])
}

table Piece | text: Str {
  comma     | ","
  semicolon | ";"
  tab       | "\t"
  space     | " "
  digit     | "7"
  word      | "gas"
}

test "whatever is in the later columns, the first two are the reading" (later: List<Piece>) {
  rest = later.map(piece => piece.text).join("")
  gap = each(",", ";", "\t", " ")
  expect parse("95{gap}187{gap}{rest}\n").readings == [Reading { second: 95, temperature: 187 }]

  // Spaces can't leave a column empty.
  if gap != " " {
    expect parse(each("95{gap}{gap}{rest}\n", "{gap}187{gap}{rest}\n")) == with_skipped(1)
  }
}

test "blank lines and comments are passed over, and other lines are counted" {
  expect parse("# Kenya\n\ntime,beans\n5,,240\n6\n") == with_skipped(3)
}

test "half a line waits for the rest" {
  expect whole_lines("94,187.0\n95,18") == "94,187.0\n".bytes
  expect whole_lines("95,18").is_empty()
}

test "any bytes can be read" (bytes: List<u8>) {
  lines = parse(bytes)
  expect lines.readings.size + lines.skipped <= bytes.count(byte => byte == '\n') + 1
}

test "a date isn't read" {
  line = each("2027-01-09 14:05:09,187.2", "2027-01-09T14:05:09,187.2", "9/1/27,14:05:09,187.2")
  expect parse("{line}\n") == with_skipped(1)
}

test "only an all-day log may be in Unix seconds" {
  line = each("1799485200,210", "1799485199.6;210", "1799485200\t210")
  expect parse(line) == with_skipped(1)
  expect parse(line, true).readings == [Reading { second: 1_799_485_200, temperature: 210 }]
  expect parse("4000000000,210\n4000000001,210\n", true)
    == with_skipped(1, [Reading { second: 4_000_000_000, temperature: 210 }])
}

test "only an all-day log's times of day run on through midnight" {
  night = "23:59:58,210\n23:59:59,210\n0:00:00,210\n0:00:01,210\n"
  expect parse(night, true).readings.map(each => each.second) == [86_398, 86_399, 86_400, 86_401]
  expect parse(night).readings.map(each => each.second) == [86_398, 86_399, 0, 1]
  expect parse("86399,210\n0,210\n0:01,210\n", true).readings.map(each => each.second)
    == [86_399, 0, 1]
}

test "the reading after an unreadable line is noted, though it comes in the next piece" {
  var reader = Reader.new(false)
  expect reader.parse("1,200\n2,ERR\n3,9999\n4,197\n# gas\n5,196\n6,\n").follows_skip
    == [false, true, false]
  expect reader.parse("7,194\n8,193\n").follows_skip == [true, false]
}

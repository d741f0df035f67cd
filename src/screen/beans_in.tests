// With --all-day, a batch starts at b, which is a mark like the others.
import ../lines { Lines }
import ../samples { at_time, day, misread, reading_at, straight }
import ./bench { after, aiming_for_200, all_day, is_waiting, left, right }

test "without --all-day, b only says that it needs it" {
  var plain = aiming_for_200(straight()), pressed = aiming_for_200(straight())
  (second, keys) = each((0, ""), (100, ""), (300, "y"), (640, "t"))
  expected = plain.at(second, keys).lines()
  lines = pressed.at(second, "{keys}b").lines()
  expect lines[..22] == expected[..22] and lines[22] == "b needs --all-day."
  expect not lines[23].contains("beans in")
}

test "b is refused until the clock has started" {
  var bench = all_day()
  screen = bench.at(at_time(9, 0, 1), "b")
  expect is_waiting(screen) and screen.contains("aren't enough readings")
  expect not is_waiting(bench.at(at_time(9, 0, 2), each("b", "B")))
}

test "every figure counts from b" {
  var bench = all_day()
  _ = bench.at(at_time(9, 2, 0), "b")
  expect bench.at(at_time(9, 7, 0), "y").contains("Yellowing at 5:00.")
  screen = bench.at(at_time(9, 10, 0), "c")
  expect screen.starts_with("8:00  169.8°  +12.0°/min  Final phase")
  expect screen.contains("about 10:30") and screen.contains("at 10:00")
  expect after(screen, "Low point") == "1:20 90°" and after(screen, "Yellowing") == "5:00 134°"

  _ = bench.at(at_time(9, 12, 40), "t")
  later = bench.at(at_time(9, 15, 0))
  expect after(later, "First crack") == "8:00 170°" and after(later, "Whole roast") == "10:40"
  expect after(later, "Drying") == "5:00 47%" and after(later, "Browning") == "3:00 28%"
  expect later.contains("Final phase  2:40  25%")
  expect bench.app.batch.roast.curve.readings == straight()[..641]
}

test "the clock shows from the moment of b, with the last good temperature" {
  var bench = all_day(misread(day(), at_time(9, 1, 58), at_time(9, 2, 3), [999]))
  expect bench.at(at_time(9, 2, 0), "b").starts_with("0:00  210.0°")
  expect bench.at(at_time(9, 2, 3)).starts_with("0:03  210.0°")
}

test "readings from before b help to spot a dropout at the batch's start" {
  var bench = all_day(misread(day(), at_time(9, 1, 58), at_time(9, 2, 3), [999]))
  for second in -10..=631 {
    screen = bench.at(at_time(9, 2, second), match second {
      0 => "b"
      300 => "y"
      480 => "c"
      else => ""
    })

    expect ["999", "STALL", "TIP"].all(word => not screen.contains(word))
  }

  expect after(bench.at(at_time(9, 12, 40), "t"), "Low point") == "1:20 90°"
  expect bench.app.batch.roast.curve.readings[0] == reading_at(4, 204.0)
}

test "readings from before b help to spot a wild reading, even at 0:00" {
  var bench = all_day(misread(day(), at_time(9, 2, 0), at_time(9, 2, 0), [each(190, 230)]))
  _ = bench.at(at_time(9, 2, 0), "b")
  _ = bench.at(at_time(9, 2, 10))
  expect bench.app.batch.roast.curve.readings == straight()[1..10]
}

test "during a roast b is refused, q asks first, and u takes the start back" {
  var bench = all_day()
  _ = bench.at(at_time(9, 2, 0), "b")
  screen = bench.at(at_time(9, 4, 0), "b")
  expect screen.starts_with("2:00 ") and screen.contains("The beans are already in.")
  expect bench.at(at_time(9, 4, 0), each("q", "\x03")).contains("again to quit")
  expect not bench.session.has_quit()

  waiting = bench.at(at_time(9, 4, 0), "u")
  expect is_waiting(waiting) and waiting.contains("Beans in is taken back.")
  expect is_waiting(bench.at(at_time(9, 4, 0), each("u", left, right)))
}

test "a late b can be moved back, and every figure follows" {
  var late = all_day(), on_time = all_day()
  _ = on_time.at(at_time(9, 2, 0), "b")
  expect late.at(at_time(9, 2, 5), "b{left.repeat(5)}").contains("Beans in is moved earlier.")
  screen = late.at(at_time(9, 4, 0))
  expect screen.starts_with("2:00 ") and after(screen, "Low point") == "1:20 90°"
  expect screen.lines()[..22] == on_time.at(at_time(9, 4, 0)).lines()[..22]
}

test "the start can't pass the clock, or go before the log's first trusted reading" {
  var bench = all_day()
  expect bench.at(at_time(9, 0, 10), "b{right}").contains("can't be any later")
  expect bench.at(at_time(9, 0, 12), right.repeat(5)).contains("can't be any later")
  expect bench.app.batch.start == at_time(9, 0, 12)

  // The log's very first reading is never trusted.
  expect bench.at(at_time(9, 0, 12), left.repeat(20)).contains("can't be any earlier")
  expect bench.app.batch.start == at_time(9, 0, 1)
}

test "the start stays where it is while there's a later mark" {
  var bench = all_day()
  _ = bench.at(at_time(9, 2, 0), "b")
  expect bench.at(at_time(9, 7, 0), "y{left}").contains("Yellowing at 4:59.")
  expect bench.at(at_time(9, 7, 0), "u").starts_with("5:00 ")
  expect bench.at(at_time(9, 7, 0), left).starts_with("5:01 ")
}

test "the next batch can't start before the last was tipped out, and no key reopens that one" {
  var bench = all_day()
  _ = bench.roast_from(at_time(9, 2, 0))
  expect bench.at(at_time(9, 12, 42), "b{left.repeat(5)}").contains("can't be any earlier")
  expect bench.at(at_time(9, 13, 0)).starts_with("0:20 ")
  expect is_waiting(bench.at(at_time(9, 13, 0), "uu{left}"))
  expect bench.app.closed.map(each => each.1.marks.tipped) == [some(640)]

  // The limit stays, though that start was taken back.
  _ = bench.at(at_time(9, 13, 0), "b{left.repeat(30)}")
  expect bench.app.batch.start == at_time(9, 12, 40) and bench.app.closed.size == 1
}

test "after the log starts again, b can be moved to before the last tipping out" {
  var bench = all_day()
  _ = bench.roast_from(at_time(9, 2, 0))
  _ = bench.at(at_time(9, 13, 0), "b")
  bench.app.add_lines(Lines.new(straight()[..12]), each(false, true))
  _ = bench.at(at_time(9, 13, 0), "b{left}")
  expect bench.app.batch.start == 9
}

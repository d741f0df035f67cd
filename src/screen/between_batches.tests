// With --all-day, nothing is triggered between batches, and the probe's temperature is shown.
import ../favorite { Favorite }
import ../lines { Lines }
import ../samples { at_time, day, finished, misread, straight }
import ./bench { all_day, is_waiting }

test "with --all-day, the screen waits for b, and refuses the other marks" {
  var bench = all_day(favorite: each(none, Favorite.of(finished(straight()))))
  expect is_waiting(bench.screen())
  screen = bench.at(at_time(9, 1, 0), each("y", "c", "t"))
  expect is_waiting(screen) and screen.contains("Press b first")
  expect bench.app.batch.roast.marks.furthest() is none

  _ = bench.at(at_time(9, 1, 0), "q")
  expect bench.session.has_quit()
}

test "until b is pressed, nothing in the log brings a milestone, a warning or a finishing time" {
  var bench = all_day()
  for second in at_time(9, 0, 0)..at_time(9, 36, 0) { expect is_waiting(bench.at(second)) }
}

test "a log that starts again ends the batch, and the screen waits for b" {
  var bench = all_day()
  _ = bench.at(at_time(9, 2, 0), "b")
  _ = bench.at(at_time(9, 7, 0), each("y", "yt"))
  is_new_file = each(false, true)
  lines = Lines.new(if is_new_file { day(at_time(10, 0, 0)) } else { straight() })
  bench.app.add_lines(lines, is_new_file)
  expect is_waiting(bench.screen()) and bench.screen().contains("The log has started again")
}

test "after tipping out, the rest of the log changes nothing but the probe's temperature" {
  var bench = all_day()
  _ = bench.roast_from(at_time(9, 2, 0))
  expected = bench.at(at_time(9, 12, 41)).lines()
  for second in at_time(9, 12, 42)..at_time(9, 36, 0) {
    lines = bench.at(second).lines()
    expect lines[0] == expected[0] and lines[1].starts_with("Probe") and lines[2..] == expected[2..]
  }
}

test "between batches the screen has the probe's temperature, and the favorite's first" {
  (favorite, beside) =
    each((none, ""), (some(Favorite.of(finished(straight()))), "  Favorite's start: 208.5°"))
  var bench = all_day(favorite: favorite)
  expect bench.screen().lines()[1] == "Probe -{beside}"
  expect bench.at(at_time(9, 1, 0)).lines()[1] == "Probe 210.0°{beside}"

  expect bench.roast_from(at_time(9, 2, 0)).lines()[1] == "Probe 201.8°{beside}"
  screen = bench.at(at_time(9, 15, 0))
  expect screen.starts_with("10:40  202.0°") and screen.lines()[1] == "Probe 210.0°{beside}"
  expect bench.at(at_time(9, 21, 0)).lines()[1] == "Probe 121.5°{beside}"
  expect bench.at(at_time(9, 21, 0), "b").lines()[1].is_blank()
}

test "the probe's temperature between batches is never a wild reading or a dropout" {
  (last, heat) = each((50, 230), (60, 999))
  var bench = all_day(misread(day(), at_time(9, 0, 50), at_time(9, 0, last), [heat]))
  for second in 40..80 {
    expect bench.at(at_time(9, 0, second)).lines()[1] == "Probe 210.0°"
  }
}

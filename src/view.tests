// The screen's layout and its keys. The tests of the rules that it shows are in screen/.
import ./samples { at_time, healthy, logged }
import ./screen/bench { Bench, all_day, left, right, with_favorite, with_targets_apart }

test "a short screen keeps its alerts longest, and then its headline and status line" {
  var bench = with_targets_apart()
  _ = bench.at(630, "q")
  rows = each(2..=6)
  bench.session.resize((80, rows))
  for needed, text in ["at 10:20", "TIP THE BEANS OUT", "10:30", "Press q again", "yellowing"] {
    expect bench.screen().contains(text) == (rows >= 2 + needed)
  }
}

test "a small screen keeps its chart for as long as it can be read" {
  var bench = with_favorite()
  bench.session.resize((60, 18))
  expect bench.at(300).contains("Beans")
  bench.session.resize(each((53, 18), (80, 15)))
  expect not bench.screen().contains("Beans") and bench.screen().contains("\nLow point")
}

test "a screen of 80 by 24 lists every key, and keeps its large digits" {
  var bench = all_day()
  screen = bench.at(at_time(9, 2, 0), each("", "b"))
  expect screen.lines()[23]
    == "b beans in  y yellow  c crack  t out  u undo  left earlier  right later  q quit"
  expect screen.contains("╺━╸")
}

test "a screen of any size can be drawn" (columns: u8, rows: u8) {
  var bench = with_favorite(logged(healthy, interval: 10))
  bench.session.resize((Int(columns), Int(rows)))
  expect bench.at(each(0, 500), "yc") succeeds
}

test "a tap can be nudged or taken back, and tapping again doesn't move it" {
  var bench = Bench.new()
  expect bench.at(270, "y{left}{left}{left}{right}").contains("Yellowing at 4:28.")
  expect bench.at(280, "y").contains("already past")
  expect bench.app.batch.roast.marks.yellowing == 268
  expect bench.at(290, "u").contains("Yellowing is taken back.")
  expect bench.app.batch.roast.marks.yellowing is none
}

test "quitting takes a second press only in the middle of a roast" {
  var bench = Bench.new()
  keys = each("q", "yqq", "ytq")
  _ = bench.at(100, keys)
  expect bench.session.has_quit()
}

test "the question about quitting lapses" {
  var bench = Bench.new()
  expect bench.at(100, "yq").contains("Press q again")
  bench.session.resize((80, each(24, 2)))
  bench.session.advance(notice_time)
  expect not bench.screen().contains("Press q again")
  _ = bench.at(110, "q")
  expect not bench.session.has_quit()
}

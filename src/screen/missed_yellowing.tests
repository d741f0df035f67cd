// y puts in a yellowing that was missed, and disturbs no other mark.
import ../favorite { Favorite }
import ../reading { time_text }
import ../samples { marked, quick, reading_at, straight, straight_favorite }
import ./bench { Bench, after, left, right }

// First crack is marked at 7:00, and yellowing is put in at 7:10.
fn with_yellowing_put_in() -> Bench {
  var bench = Bench.new(quick(), straight_favorite())
  _ = bench.at(420, "c")
  _ = bench.at(430, "y")
  bench
}

// Returns the batch's time in each of these rows of the table.
fn times_in(screen: Str, titles: [Str]) -> Text {
  rows = screen.lines()[10..22].join("\n")
  titles.map(title => Text(after(rows, title).cut(' ').0)).join(" ")
}

fn milestones_in(screen: Str) -> Text {
  times_in(screen, ["Low point", "Yellowing", "First crack", "Tipped out"])
}

fn phases_in(screen: Str) -> Text {
  times_in(screen, ["Drying", "Browning", "Final phase", "Whole roast"])
}

test "after first crack, y puts yellowing in at the favorite's temperature" {
  var bench = with_yellowing_put_in()
  screen = bench.screen()
  expect screen.lines()[22] == "Yellowing at 4:16, from the favorite's temperature."
  expect after(screen, "Yellowing") == "4:16 134° 5:00 134°"
  expect milestones_in(screen) == "1:20 4:16 7:00 -" and phases_in(screen) == "4:16 2:44 0:10 7:10"
}

test "with yellowing put in, the chart and the lining up are as if it had been tapped on time" {
  var late = with_yellowing_put_in(), on_time = Bench.new(quick(), straight_favorite())
  _ = on_time.at(256, "y")
  _ = on_time.at(420, "c")
  expect late.screen().lines()[..22] == on_time.at(430).lines()[..22]
  expect late.app.guide()?.alignment == on_time.app.guide()?.alignment
}

test "a yellowing that's put in is the mark that's moved, and the first that's taken back" {
  var bench = with_yellowing_put_in()
  moved = bench.at(430, "{left.repeat(3)}{right}")
  expect moved.lines()[22] == "Yellowing at 4:14." and milestones_in(moved) == "1:20 4:14 7:00 -"

  undone = bench.at(430, "u")
  expect undone.contains("Yellowing is taken back.") and milestones_in(undone) == "1:20 - 7:00 -"
  expect phases_in(undone) == "7:00 - 0:10 7:10"
  expect milestones_in(bench.at(430, left)) == "1:20 - 6:59 -"
  expect milestones_in(bench.at(430, "u")) == "1:20 - - -"
}

test "marks are taken back from the newest to the oldest" {
  var bench = with_yellowing_put_in()
  expect milestones_in(bench.at(540, "t{left}")) == "1:20 4:16 7:00 8:59"
  expect milestones_in(bench.at(540, "u")) == "1:20 4:16 7:00 -"
  expect milestones_in(bench.at(540, left)) == "1:20 4:15 7:00 -"
  expect milestones_in(bench.at(540, "u")) == "1:20 - 7:00 -"
  expect milestones_in(bench.at(540, "u")) == "1:20 - - -"
}

test "yellowing stops at the mark after it, and y doesn't move it back" {
  var bench = Bench.new(quick(), straight_favorite())
  (key, expected) = each(("c", "1:20 4:20 4:20 -"), ("t", "1:20 4:20 - 4:20"))
  _ = bench.at(260, key)
  expect milestones_in(bench.at(270, "y{right.repeat(9)}")) == expected
  again = bench.at(270, "y")
  expect again.contains("already past") and milestones_in(again) == expected
}

test "yellowing can be put in when only tipping out is marked" {
  var bench = Bench.new(quick(), straight_favorite())
  screen = bench.at(540, "ty")
  expect phases_in(screen) == "4:16 4:44 - 9:00" and screen.lines()[0].contains("Finished")
}

test "if yellowing can't be put in, y says why and changes nothing" {
  (favorite, crack, reason) = each(
    (none, 420, "without a favorite"),
    (some(straight_favorite(yellowing: none)), 420, "the favorite has no yellowing"),
    (some(straight_favorite(readings: straight()[310..])), 420, "has no temperature"),
    (some(straight_favorite(yellowing: 480)), 380, "only after first crack."),
    (some(Favorite.of(marked(straight(), 600, 620, 640))), 420, "hasn't reached"),
  )
  var bench = Bench.new(quick(), favorite)
  _ = bench.at(crack, "c")
  before = bench.at(430)
  batch = copy bench.app.batch
  screen = bench.at(430, "y")
  expect screen.lines()[22].contains(reason) and screen.lines()[..22] == before.lines()[..22]
  expect times_in(screen, ["Drying"]) == time_text(crack) and bench.app.batch == batch
}

test "a reading that isn't trusted yet makes no yellowing, though the beans are out" {
  var bench = Bench.new(quick(), straight_favorite())
  expect bench.at(257, "ty").contains("hasn't reached")
  expect milestones_in(bench.at(258, "y")) == "1:20 4:16 - 4:17"
}

test "before first crack, y takes the time on the clock, though there's a favorite" {
  var bench = Bench.new(quick(), straight_favorite())
  screen = bench.at(270, each("y", "cuy"))
  expect screen.lines()[22] == "Yellowing at 4:30." and milestones_in(screen) == "1:20 4:30 - -"
}

test "yellowing is put in for a probe that starts cold" {
  cold = List.filled_by(330, second => reading_at(second, 20.0 + 0.5 * F64(second)))
  var bench = Bench.new(cold, straight_favorite())
  expect milestones_in(bench.at(320, "cy")) == "- 3:48 5:20 -"
}

test "only y puts yellowing in" {
  var bench = Bench.new(quick(), straight_favorite())
  _ = bench.at(420, "c")
  _ = bench.at(540, "t{left}{right}")
  expect milestones_in(bench.at(600)) == "1:20 - 7:00 9:00"
}

// The headline and the table: the phases add up, and the favorite's figures are beside them.
import ../favorite { Favorite }
import ../log
import ../reading { parse_time, time_text }
import ../roast { Roast }
import ../samples { day, healthy, log_by_time_of_day, logged, marked, quick, rising_at, straight }
import ../view { panel_width }
import ./bench { Bench, Steps, after, aiming_for_200, all_day, with_favorite }

// Reads the seconds and the percentage from a cell of the table. A dash stands for none of either.
fn figures_in(cell: Str) -> (Int, Int) {
  match cell.words().list() {
    ["-"] => (0, 0)
    [time] => (parse_time(time) else panic("{cell} has no time"), 0)
    [time, percent] =>
      (figures_in(time).0, percent.trim_suffix("%").to_int() else panic("{cell} has no percentage"))
    else => panic("{cell} isn't a cell")
  }
}

type Interval = Int where 1 <= it <= 40

test "the screen follows a roast, with its milestones and phases" {
  var bench = Bench.new()
  expect bench.screen().contains("Waiting for readings")
  expect bench.at(200).contains("3:20  132.9°  +17.9°/min  Drying")
  expect bench.at(270, "y").contains("Yellowing at 4:30.")
  expect bench.at(480, "C").contains("Final phase")
  _ = bench.at(600, "t")

  screen = bench.at(620)
  expect after(screen, "Low point") == "1:20 102°"
  expect after(screen, "Tipped out") == "10:00 209°"
  expect after(screen, "Drying") == "4:30 45%"
  expect after(screen, "Browning") == "3:30 35%"
  expect screen.contains("Final phase  2:00  20%")
  expect after(screen, "Whole roast") == "10:00"
}

test "the favorite's figures are beside the batch's" {
  var bench = with_favorite()
  screen = bench.at(300, "y")
  expect screen.contains("Favorite here: 151.8°  +15.5°/min")
  expect after(screen, "Drying") == "5:00 100% 4:30 45%"
  expect after(screen, "First crack") == "- 8:00 194°"
}

test "whatever is tapped, the figures on the screen add up" (steps: Steps) {
  var bench = with_favorite(logged(healthy, interval: 10)), now = 20
  bench.session.resize((panel_width, 30))
  for (wait, key) in steps {
    now += Int(wait)
    lines = bench.at(now, key.bytes).lines().map(line => line.pad_end(panel_width))
    top = lines.find_where(line => line.starts_with("Drying")) else panic("there's no table")
    for (start, length) in [(11, bench.app.batch.length()), (22, 600)] {
      cells = lines[top..top + 4].map(line => figures_in(line[start..start + 11]))
      expect cells[..3].sum(cell => cell.0) == cells[3].0 and cells[3].0 == length
      expect cells[..3].sum(cell => cell.1) == if length > 0 { 100 } else { 0 }
    }
  }
}

test "a roast that's timed with hours has the same screen as one that's timed in seconds" {
  var plain = aiming_for_200(straight())
  var with_hours = aiming_for_200(log.parse(log_by_time_of_day(straight())).readings)
  for (second, keys) in [(2, ""), (100, ""), (300, "y"), (480, "c"), (635, ""), (640, "t")] {
    expect with_hours.at(second, keys) == plain.at(second, keys)
  }
}

test "tipping out between two readings has a temperature, and keeps it as the favorite" {
  var bench = Bench.new(rising_at(15.0, interval: 2))
  _ = bench.at(541, "t")
  expect after(bench.at(560), "Tipped out") == "9:01 205°"

  var next = Bench.new(quick(), Favorite.of(Roast.from_json(bench.app.batch.roast.to_json())))
  expect after(next.at(100), "Tipped out") == "- 9:01 205°"
}

test "tipping out has the last reading's temperature, if that's at most 30 seconds earlier" (
  interval: Interval,
) {
  readings = rising_at(12.0, interval)
  last = readings[500 / interval]
  late = each(0, 1, 30, 31, interval - 1) % interval
  var bench = Bench.new(readings)
  _ = bench.at(last.second + late, "t")
  heat = if late <= 30 { " {last.temperature.to_int(:half_even)}°" } else { "" }
  expect after(bench.at(600), "Tipped out") == "{time_text(last.second + late)}{heat}"
}

// That's what two wild times in a log of Unix seconds can do.
test "roasts that seem over a century long can still be lined up" {
  far = 3_999_999_000
  long = straight()[..100] + day(far)[..900]
  var bench = all_day(long, Favorite.of(marked(long, far + 420, far + 600, far + 760)))
  _ = bench.at(2, "b")
  expect bench.at(far + 420, "y").contains("Favorite here")
}

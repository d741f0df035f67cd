// Both finishing times are shown, and the beans are called out when every target is met.
import ../finish { Targets }
import ../reading { time_text }
import ../samples { healthy, logged, stalling, straight }
import ./bench { Bench, Steps, aiming_for_200, with_favorite, with_targets_apart }

// A time that's cut short isn't the same word. The sign for a forecast is left off.
fn words_of(screen: Str) -> List<Text> { screen.words().map(word => Text(word.trim_prefix("~"))) }

// Moments with no banner, one or two, and with neither time passed, one or both.
fn each_moment_with_two_times() -> Bench {
  var bench = with_targets_apart()
  (now, keys) = each((540, ""), (600, "q"), (630, ""), (630, "t"), (800, ""), (90_000, ""))
  _ = bench.at(now, keys)
  bench
}

test "when the targets call for different times, both are shown on a screen of any usable size" {
  var bench = with_targets_apart()
  _ = bench.at(540)
  bench.session.resize((each(40, 53, 54, 80, 200), each(7, 8, 12, 22, 23, 24, 60)))
  screen = bench.screen()
  expect screen.contains("about 9:54") and screen.contains("at 10:20")
}

test "both finishing times can be read on any screen from 12 by 2 up, at any moment" {
  var bench = each_moment_with_two_times()
  for columns in List.filled_by(50, i => 12 + i) + [80, 200] {
    for rows in 2..=30 {
      bench.session.resize((columns, rows))
      words = words_of(bench.screen())
      expect words.has("9:54") and words.has("10:20")
    }
  }
}

test "whatever is tapped, and whatever the targets, both finishing times are on the screen" (
  steps: Steps,
  targets: Targets,
  spare_columns: u8,
  spare_rows: u8,
) {
  var bench = with_favorite(logged(each(healthy, stalling), interval: 10), targets), now = 20
  for (wait, key) in steps {
    now += Int(wait)
    _ = bench.at(now, key.bytes)
    finish = bench.app.finish()
    times = [finish.by_temperature, finish.by_final_phase].filter_map(due => due.second())
    least_columns = 7 + time_text(times.max() else 0).size
    bench.session.resize((least_columns + Int(spare_columns) % 80, 2 + Int(spare_rows) % 30))
    expect times.all(second => words_of(bench.screen()).has(time_text(second)))
  }
}

test "a narrow screen gives up the targets, and then the time left" {
  var bench = with_targets_apart()
  _ = bench.at(540)
  (columns, heat, phase) = each(
    (37, "Temperature 208.0°   0:54  about 9:54", "Final phase 2:20     1:20  at 10:20"),
    (36, "Temp    0:54  about 9:54", "Final   1:20  at 10:20"),
    (23, "Temp  ~9:54", "Final 10:20"),
  )
  bench.session.resize((columns, 20))
  expect bench.screen().lines()[2..4] == [heat, phase]
}

test "a tall screen counts down in large digits" {
  var bench = with_targets_apart()
  bench.session.resize((40, 30))
  expect bench.screen().lines()[6..10]
    == ["Final phase 2:20", "╺━┓ ╺━┓┏━┓", "┏━┛:┏━┛┃ ┃          at 10:20", "┗━╸ ┗━╸┗━┛"]
}

test "large digits give way to a finishing time that wouldn't fit beside them" {
  var bench = Bench.new(targets: Targets { final_phase: :length(999_999) })
  expect bench.at(480, "c").contains("16666:39  at 16674:39")
}

test "the countdowns run down, and then up" {
  var bench = with_targets_apart()
  bench.session.resize((80, 20))
  expect bench.at(540).contains("Temperature 208.0°   0:54  about 9:54")
  expect bench.screen().contains("Temperature is 0:26 sooner")
  expect bench.at(600).contains("Temperature 208.0°  +0:06  at 9:54")
  expect bench.screen().contains("Final phase 2:20     0:20  at 10:20")
}

test "a log that's too slow for a temperature forecast says so, once that would have begun" {
  var slow = aiming_for_200(straight().filter(each => each.second % 20 == 0))
  expect slow.at(140).contains("Stall warnings need") and slow.screen().contains("too early")
  expect slow.at(500).contains("log too slow") and not slow.screen().contains("too early")

  var fast = aiming_for_200(straight())
  expect fast.at(60).contains("too early")
}

test "the call to tip out waits for both targets" {
  var bench = with_targets_apart()
  expect bench.at(595).lines()[1].is_blank()
  expect bench.at(619).lines()[1].trim() == "Target temperature reached"
  expect bench.at(620).lines()[1].trim() == "TIP THE BEANS OUT"
  expect bench.at(621, "t").lines()[1].is_blank()
}

test "one target is enough if it's the only one" {
  var bench = Bench.new(targets: Targets { final_phase: :share(20) })
  expect bench.at(400).contains("no target") and bench.screen().contains("needs crack")
  expect bench.at(480, "c").contains("at 10:00")
  expect bench.at(600).contains("TIP THE BEANS OUT")
}

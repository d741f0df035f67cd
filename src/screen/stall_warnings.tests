// A stall is announced, and the beans aren't said to have stopped while they rise.
import ../favorite { Favorite }
import ../samples {
  at_pace, easing_to, fading_heat, in_whole_degrees, logged, marked, rising_at, sample_favorite,
  sample_log, stalling,
}
import ./bench { Bench, with_favorite }

type Tenths = Int where -50 <= it <= 150

test "a stall is announced before it comes, and until the beans are out" {
  var bench = with_favorite(logged(stalling))
  _ = bench.at(270, "y")
  _ = bench.at(480, "c")
  expect bench.at(510).contains("STALL COMING in about 0:")
  expect bench.at(570).contains("STALLED")
  expect not bench.at(580, "t").contains("STALL")
}

test "a fading roast that's read every second is first warned at 9:25" {
  var bench = Bench.new(at_pace(fading_heat, [10]))
  expect bench.first_shows("STALL", 0, 600) == 565
}

test "a stall is announced with a reading every seven or nine seconds" {
  var bench = Bench.new(logged(stalling, interval: each(7, 9)))
  expect bench.at(600).contains("STALLED")
}

test "a log that's too slow for stall warnings says so" {
  var slow = Bench.new(logged(stalling, interval: 15))
  var enough = Bench.new(logged(stalling, interval: 10))
  expect slow.at(300).contains("Stall warnings need")
  expect not enough.at(300).contains("Stall warnings need") and enough.at(530).contains("STALL")
}

test "a steady batch gets no stall warning where the sample favorite sped up" {
  (rate, last) = each((15.0, 540), (6.0, 300))
  var bench = Bench.new(rising_at(rate), Favorite.of(sample_favorite()))
  bench.run_calmly(0, last)
}

test "a batch near its end gets no stall warning where the favorite came out of a dip" {
  favorite = Favorite.of(marked(sample_log(), 294, 510, 700))
  var bench = Bench.new(sample_favorite().curve.readings, favorite)
  _ = bench.at(266, "y")
  _ = bench.at(476, "c")
  for second in 540..=600 { expect not bench.at(second).contains("STALL") }
}

test "beans that stop dead are said to have stalled once the headline agrees" {
  var bench = Bench.new(easing_to(0.0), each(none, Favorite.of(sample_favorite())))
  expect bench.at(415).contains("STALL COMING")
  expect bench.at(420).contains("STALL COMING in about 0:05") and bench.screen().contains("+4.")
  expect bench.at(430).contains("STALLED")
}

test "beans that ease to five degrees a minute are never said to have stopped" {
  var bench = Bench.new(easing_to(5.0))
  for second in 0..=660 { expect not bench.at(second).contains("STALLED") }
}

test "the screen never says that the beans have stopped while its headline has them rising" (
  rate: Tenths,
  pace: u8,
  is_coarse: Bool,
) {
  interval = 1 + Int(pace) % 10
  readings = easing_to(F64(rate) / 10.0).filter(each => each.second % interval == 0)
  var bench = Bench.new(if is_coarse { in_whole_degrees(readings) } else { readings })
  bench.session.resize((80, 4))
  for second in 400..480 by interval {
    screen = bench.at(second)
    expect not screen.contains("in about 0:00")
    if screen.contains("STALLED") {
      shown = (screen.words().get(2) else "").trim_suffix("°/min").to_float()
      expect shown is some(degrees) and degrees <= 1.0
    }
  }
}

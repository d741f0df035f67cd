// Neither a wild reading nor a dropout triggers anything, or hides a real stall.
import ../favorite { Favorite }
import ../samples {
  easing_to, healthy, in_whole_degrees, logged, misread, reading_at, rising_at, sample_favorite,
  sample_log, saved_unfiltered, straight,
}
import ./bench { Bench, after, aiming_for_200, with_favorite }

test "one wild reading, wherever it comes, changes nothing on the screen" (place: u8) {
  sound = logged(healthy, interval: 5)
  at = 3 + Int(place) % 115
  wild = reading_at(sound[at].second + 1, each(-400.0, 0.0, 75.0, 230.0, 999.0))
  var clean = with_favorite(sound)
  var noisy = with_favorite(sound[..at + 1] + [wild] + sound[at + 1..])

  // Just after it, the reading before it may be confirmed a little sooner.
  screen = noisy.at(wild.second)
  expect screen.lines()[1].is_blank()
  expect noisy.app.batch.roast.low_point is none or wild.second > 100

  for later in [4, 9, 30] {
    expect noisy.at(wild.second + later) == clean.at(wild.second + later)
  }
}

test "a probe that reads 999 for four seconds doesn't call the beans out" {
  var bench = aiming_for_200(misread(straight(), 401, 404, [999]))
  bench.run_calmly(0, 481)
  expect bench.screen().contains("170.0°  +12.0°/min") and bench.screen().contains("about 10:30")
  bench.run_calmly(482, 631)
  expect bench.at(632).contains("TIP THE BEANS OUT") and bench.screen().contains("at 10:30")

  _ = bench.at(640, "t")
  expect bench.app.batch.roast.curve.between(390, 410)
    == straight()[390..401] + straight()[405..411]
}

test "a dropout brings no stall warning, and the clock and the keys carry on through it" {
  dropout = each(List.filled(11, 0), List.filled(2, 0), List.filled_by(11, i => i % 2 * 999))
  var bench = aiming_for_200(misread(straight(), 401, 400 + dropout.size, dropout))
  bench.run_calmly(400, 405)
  expect bench.at(406, "y").contains("Yellowing at 6:46.")
  expect bench.screen().contains(if dropout.size == 11 { "6:46  153.8°" } else { "6:46  155.0°" })
  bench.run_calmly(407, 629)
}

test "a dropout in the first fall doesn't make the low point" {
  var bench = aiming_for_200(misread(straight(), 30, 33, [each(0, 999)]))
  for second in 0..=80 { expect after(bench.at(second), "Low point") == "-" }
  expect after(bench.at(100), "Low point") == "1:20 90°"
  bench.run_calmly(101, 631)
  expect bench.at(632).contains("TIP THE BEANS OUT") and bench.screen().contains("at 10:30")
}

test "a jump that lasts is believed, once it's too long for a dropout" {
  var readings = straight()
  for edit later in readings[401..] { later.temperature += 50 }
  var bench = aiming_for_200(readings)
  bench.run_calmly(400, 411)
  expect bench.at(414).contains("TIP THE BEANS OUT") and bench.screen().contains("at 6:41")
}

test "a favorite that was saved with a dropout in it doesn't set a target of 999°" {
  saved = saved_unfiltered(misread(straight(), 590, 593, [999]))
  var bench = Bench.new(straight(), Favorite.of(saved))
  expect bench.at(300).contains("Temperature 194.0°")
}

test "a dropout or a wild reading brings no stall warning to a slow roast in whole degrees" {
  var bench = Bench.new(
    each(
      misread(in_whole_degrees(rising_at(3.0, interval: 2)), 168, 178, [0]),
      misread(in_whole_degrees(rising_at(2.4, interval: 4)), 276, 276, [999]),
    )
  )
  bench.run_calmly(0, 660)
}

test "two wild readings bring no stall warning to the sample batch in whole degrees" {
  var bench = Bench.new(misread(in_whole_degrees(sample_log(), 0.5), 660, 662, [999]))
  bench.run_calmly(660, 700)
}

test "beans that really stall are warned of through a dropout, or wild readings that keep coming" {
  var wild = easing_to(0.0)
  for second in 300..wild.size by 20 { wild[second].temperature = 999 }
  log = each(wild, misread(easing_to(0.0), 410, 420, [0]))
  var bench = Bench.new(log, each(none, Favorite.of(sample_favorite())))
  for second in 450..=510 { expect bench.at(second).contains("STALLED") }
}

test "a stall is announced though every other reading of a slow logger is wild" {
  var log = easing_to(0.0).filter(each => each.second % 10 == 0)
  for at in 30..log.size by 2 { log[at].temperature = 999 }
  var bench = Bench.new(log)
  bench.run_calmly(0, 400)

  // There are too few for the headline to have a rate.
  for second in 490..=550 {
    expect bench.at(second).contains("STALL COMING in about 0:05")
  }
}

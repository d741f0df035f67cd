// A jump of the log's clock is reported, and there's no advice meanwhile.
import ../favorite { Favorite }
import ../finish { Targets }
import ../log
import ../samples {
  at_time, easing_to, log_by_time_of_day, marked, misread, mistimed, quick, reading_at,
  sample_favorite,
}
import ./bench { Bench, aiming_for_200 }

const jumped = "The log's clock has jumped"

const short_final = Targets { final_phase: :length(105) }

// Up to 100 lines have wrong times, which are never so early that the log seems to start again.
data Slip { first: u8, lines: LineCount, seconds: Leap }
type LineCount = Int where 1 <= it <= 100
type Leap = Int where -200 <= it <= 20_000

fn headline_heat(screen: Str) -> F64 {
  (screen.words().get(1) else "").trim_suffix("°").to_float() else panic("no heat in\n{screen}")
}

test "two wild times are reported, and the headline keeps up with the probe" {
  var bench = Bench.new(mistimed(quick(), 401, 403, 9000), targets: short_final)
  _ = bench.log_through(0, 360, "c")
  lines = bench.log_through(361, 501).lines()
  expect lines[0] == "156:41  195.0°    Final phase" and lines[1].trim() == jumped
}

test "two wild times are reported in an all-day log with times of day" {
  loading = List.filled_by(60, second => reading_at(second, 210.0))
  readings = mistimed(loading + mistimed(quick(), 0, 661, 60), 0, 721, at_time(9, 0, 0))
  text = log_by_time_of_day(mistimed(readings, 461, 463, 9000))
  var bench = Bench.new(log.parse(text, true).readings, targets: short_final, is_all_day: true)
  _ = bench.log_through(0, 60, "b")
  _ = bench.log_through(61, 420, "c")
  lines = bench.log_through(421, 561).lines()
  expect lines[0].ends_with("  195.0°    Final phase") and lines[1].trim() == jumped
}

test "a clock that's put back is reported until it has caught up" {
  var bench = aiming_for_200(mistimed(quick(), 480, 661, -90))
  lines = bench.log_through(0, 521).lines()
  expect lines[0] == "7:58  200.0°    Drying" and lines[1].trim() == jumped
  later = bench.log_through(522, 580)
  expect not later.contains(jumped) and later.contains("TIP THE BEANS OUT")
}

test "a gap of over ten minutes is reported for the rest of the roast" {
  gap = each(600, 601)
  var bench = Bench.new(mistimed(quick(), 400, 661, gap - 1))
  expect bench.log_through(0, 401).contains(jumped) == (gap > 600)
  expect bench.log_through(402, 600).contains(jumped) == (gap > 600)

  finished = bench.log_through(601, 610, "t")
  expect not finished.contains(jumped) and finished.contains("+15.0°/min  Finished")
}

test "one wild time isn't reported as a jump, and the call comes when it should" {
  var bench = Bench.new(mistimed(quick(), 401, 402, 9000), targets: short_final)
  _ = bench.log_through(0, 360, "c")
  for second in 361..=520 {
    alert = Text(bench.log_through(second, second).lines()[1].trim())
    expect alert == if second < 465 { "" } else { "TIP THE BEANS OUT" }
  }
}

test "neither midnight nor a log that starts again is a jump" {
  is_all_day = each(false, true)
  first = each(at_time(23, 58, 0), at_time(14, 0, 0))
  text = log_by_time_of_day(mistimed(quick()[..120], 0, 120, first) + quick()[..20])
  var bench = Bench.new(log.parse(text, is_all_day).readings, is_all_day: is_all_day)
  _ = bench.log_through(0, 10, "b")
  for second in 11..140 {
    expect not bench.log_through(second, second).contains(jumped)
  }
}

test "the alert for a jump takes the place of a stall warning and of a target that's met" {
  readings = mistimed(easing_to(0.0), 500, 661, -90)
  var bench = Bench.new(readings, Favorite.of(sample_favorite()), Targets { temperature: 160 })
  before = bench.log_through(0, 501)
  expect before.contains("Target temperature reached") and before.contains("STALLED")

  lines = bench.log_through(502, 502).lines()
  expect lines[1].trim() == jumped and not lines[0].contains("/min")
}

test "the alarm for a stopped logger comes before a jump's, and there's still no call to tip out" {
  var bench = Bench.new(mistimed(quick(), 401, 403, 9000)[..411], targets: short_final)
  _ = bench.log_through(0, 360, "c")
  _ = bench.log_through(361, 410)
  expect bench.at(450).lines()[1].trim() == "No readings for 0:40"
}

test "while the clock has jumped, the headline has the favorite's temperature and neither rate" {
  favorite = Favorite.of(marked(quick()[..602], 300, 480, 600))
  var bench = Bench.new(mistimed(quick(), 480, 661, -90), favorite)
  lines = bench.log_through(0, 521).lines()
  expect lines[0] == "7:58  200.0°    Drying  Favorite here: 189.5°" and lines[1].trim() == jumped
}

test "one wild temperature doesn't reach the headline while the clock has jumped" {
  var bench = Bench.new(mistimed(misread(quick(), 500, 500, [each(0, 999)]), 480, 661, -90))
  _ = bench.log_through(0, 499)
  for second in 500..=503 {
    expect 194.0 < headline_heat(bench.log_through(second, second)) < 196.0
  }
}

test "whatever the log's clock does, the screen keeps up and calls no beans out too soon" (
  slip: Slip,
) {
  first = 330 + Int(slip.first) % 60
  seconds = each(slip.seconds, -(slip.seconds.abs() % 200))
  readings = mistimed(quick(), first, first + slip.lines, seconds)
  var bench = Bench.new(readings, targets: Targets { final_phase: :length(900) })
  bench.session.resize((80, 4))
  _ = bench.log_through(0, first - 1, "c")

  // A clock that has caught up takes two more readings to move the curve.
  var stale_lines = 0
  for second in first..first + slip.lines + 20 {
    screen = bench.log_through(second, second)
    is_fresh = (headline_heat(screen) - (70.0 + 0.25 * F64(second))).abs() < 1.0
    stale_lines = if is_fresh { 0 } else { stale_lines + 1 }
    expect stale_lines <= 2 and not screen.contains("TIP")
    if screen.contains(jumped) {
      expect slip.lines > 1 and is_fresh and not screen.contains("/min")
      expect screen.lines()[1].trim() == jumped
    }
  }
}

test "the guesses across a leap of the logger's clock don't make a stall" {
  var log = quick()
  for edit later in log[400..] { later.second += 300 }
  var bench = Bench.new(log)
  bench.run_calmly(700, 780)
}

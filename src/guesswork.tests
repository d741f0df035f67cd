import ./samples { in_whole_degrees, marked, misread, quick, reading_at, rising_at }

fn log_at(seconds: [Int]) -> List<Reading> { seconds.map(second => quick()[second]) }

fn filled_in(log: [Reading], first: Int, last: Int, lost: [Int] = []) -> Filled {
  roast = marked(log)
  fill(LoggedRoast { roast, lost: Set.of(lost) }, first, last)
}

test "a missing reading lay between those on each side" {
  log = misread(rising_at(15.0, interval: 2), 202, 204, [999])
  guesses =
    [202, 204].map(second => Guess { reading: reading_at(second, 120.75), degrees_off: 0.75 })
  filled = filled_in(log, 200, 207)
  expect filled.guesses == guesses
  expect filled.readings.map(each => each.second) == [200, 202, 204, 206]
  expect filled_in(log, 203, 207).guesses == guesses[1..]
}

test "a noisy probe's missing reading may have been a little further out" {
  var log = misread(rising_at(0.0), 202, 202, [999])
  log[210].temperature += 0.5
  expect filled_in(log, 190, 220, lost: [202]).guesses.map(each => each.degrees_off) == [0.25]
}

test "nothing is missing from a log whose gaps are only a little uneven" {
  log = log_at([100, 104, 109, 115, 119, 125, 130, 134, 140])
  expect filled_in(log, 0, 600) == Filled { readings: Curve.of_log(log).readings }
}

fn guessed_seconds(seconds: [Int], lost: [Int]) -> List<Int> {
  filled_in(log_at(seconds), 0, 600, lost).guesses.map(each => each.reading.second)
}

test "a gap of two seconds lacks a reading only if the log had a line there" {
  seconds = [100, 101, 102, 103, 105, 106, 107, 109, 110, 111]
  expect guessed_seconds(seconds, []).is_empty() and guessed_seconds(seconds, [108]) == [108]
}

test "an uneven logger's guess is at the second of its line, if it wrote one" {
  mostly_ones = [100, 101, 102, 104, 105, 108, 109, 111, 112]
  expect guessed_seconds(mostly_ones, [107]) == [107]
    and guessed_seconds(mostly_ones, []) == [106, 107]
  expect guessed_seconds([100, 102, 104, 105, 107, 109, 112, 114, 116], [110]) == [110]
}

test "an even logger has no reading missing at a stray line between two others" {
  expect guessed_seconds([100, 102, 104, 106, 108, 110], [105]).is_empty()
}

test "the usual interval is found though most gaps lack a reading, or one is short" {
  mostly_lacking = marked(log_at([100, 102, 104, 106, 110, 114, 118, 122, 126]))
  expect usual_interval(LoggedRoast { roast: mostly_lacking }) == 2
  one_short = marked(log_at([100, 105, 110, 111, 120, 125, 130, 135]))
  expect usual_interval(LoggedRoast { roast: one_short }) == 5
}

type Steps = List<Bool> where it.size == 40

test "the missing readings' own rate and doubt are within the limits that the guesses give" (
  steps: Steps,
  place: u8,
  count: u8,
) {
  sound = List.filled_by(40, i => reading_at(2 * i, 100.0 + F64(steps[..i].count(is_up => is_up))))
  first = 2 * (15 + Int(place) % 16)
  filled = filled_in(misread(sound, first, first + Int(count) % 11, [0]), 30, 60)
  real = Filled { readings: sound }.rates_at(60) else panic("no trend")
  guessed = filled.rates_at(60) else panic("no trend")
  expect guessed.least - 1e-9 <= real.least and real.most <= guessed.most + 1e-9
  expect real.doubt <= guessed.doubt + 1e-9
}

test "the low point is in doubt only if readings are missing from the bottom" {
  sound = in_whole_degrees(rising_at(3.0))
  (whole, early, spoiled) =
    (marked(sound), marked(misread(sound, 40, 50, [0])), marked(misread(sound, 92, 102, [0])))
  expect low_point_seconds_off(LoggedRoast { roast: whole }) == 0
  expect low_point_seconds_off(LoggedRoast { roast: early }) == 0

  expect whole.low_point == 89 and spoiled.low_point == 85
  expect low_point_seconds_off(LoggedRoast { roast: spoiled }) == 18
}

import ./samples { at_time }

fn placed(times: [Int]) -> List<Int> {
  var calendar = Calendar.new()
  times.map(time => Int(calendar.place(time % one_day, true)))
}

// Four times, a second apart.
fn run_from(first: Int) -> List<Int> { List.filled_by(4, i => first + i) }

test "the times run on through midnight, however soon it comes, and night after night" {
  interval = each(1, 30, 1800)
  first = one_day - each(1..5) * interval
  times = List.filled_by(200, i => first + i * interval)
  expect placed(times) == times
}

test "a logger may stop for a while, or until the next morning" {
  (last, next) = each(
    (at_time(23, 10, 0), at_time(24, 0, 0)),
    (at_time(20, 0, 0), at_time(24, 30, 0)),
    (at_time(9, 0, 0), at_time(22, 0, 0)),
    (at_time(17, 0, 0), at_time(24 + 9, 0, 0)),
    (at_time(9, 40, 0), at_time(24 + 9, 10, 0)),
  )
  times = run_from(last) + run_from(next)
  expect placed(times) == times
}

test "a clock that's put back a little stays on its day, even across midnight" {
  last = each(at_time(9, 0, 0), at_time(23, 59, 58))
  times = run_from(last) + run_from(last - each(1, 5, 590))
  expect placed(times) == times
}

test "a logger that starts again from 0:00:00 isn't taken to have passed midnight" {
  times = run_from(each(40, 700, at_time(12, 0, 0), at_time(22, 50, 0))) + run_from(0)
  expect placed(times) == times
}

type TimeOfDay = Int where 0 <= it < 86_400

test "one wild time, wherever it comes, leaves the others in step" (
  first: TimeOfDay,
  wild: TimeOfDay,
) {
  interval = each(1, 10)
  start = each(first, 0, one_day - interval * each(3..8))
  at = each(0..8)
  var times = List.filled_by(10, i => start + i * interval)
  times[at] =
    each(wild, 0, one_day - 1, (times[at] + one_day - longest_slip - each(-2..=2)) % one_day)
  found = placed(times)
  shift = found[9] - times[9]
  out_of_step = List.filled_by(10, i => i).filter(i => i != at and found[i] != times[i] + shift)

  // The third time may follow either of the first two, and then there's no telling which is wild.
  apart = min((times[at] - start).floor_mod(one_day), (start - times[at]).floor_mod(one_day))
  expect out_of_step.is_empty() or (at < 2 and apart <= 2 * interval and out_of_step == [1 - at])
}

test "a wild first line doesn't hide a midnight that comes at the third" {
  expect placed([0, one_day - 10, 0, 10])[1..] == [one_day - 10, one_day, one_day + 10]
  expect placed([1, one_day - 1, 0, 1])[1..] == [one_day - 1, one_day, one_day + 1]
}

test "if the third line fits either of the first two, the rest are still in step with it" {
  expect placed([0, one_day - 5, 5, 15, 25]) == [0, one_day - 5, 5, 15, 25]
}

test "a wild time that a fast logger repeats still counts once" {
  first = at_time(23, 59, 58)
  times = run_from(first) + List.filled(5, each(0, at_time(15, 0, 0))) + run_from(first + 900)
  expect placed(times).last_items(4) == run_from(first + 900)
}

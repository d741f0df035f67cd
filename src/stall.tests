import ./coverage { is_too_sparse }
import ./lines { Lines }
import ./logbook { Logbook }
import ./lost { lost_from }
import ./reading { Temperature }
import ./samples {
  Shape, at_pace, fading_heat, finished, healthy, in_whole_degrees, logged, marked, misread,
  rising_at, sample_favorite, stalling, steady_heat,
}

// The rate dips after first crack, and then recovers.
const dipping: Shape = healthy[..7] + [(490, 8.7), (520, 3.5), (560, 6.0), (720, 4.0)]

fn as_logged(roast: Roast, log: [Reading]) -> LoggedRoast {
  var logbook = Logbook.new()
  _ = logbook.add_all(Lines.new(log), 0s)
  LoggedRoast { roast, lost: lost_from(logbook.lines, roast.curve.readings, 0) }
}

// The lines that have come by this second, including any with a wild time.
fn until(now: Second, log: [Reading]) -> [Reading] {
  log[..(log.find_last_where(each => each.second <= now) else -1) + 1]
}

fn warning_at(now: Second, log: [Reading], favorite: Favorite?) -> Size? {
  so_far = until(now, log)
  batch = marked(so_far, if now >= 270 { 270 } else { none }, if now >= 480 { 480 } else { none })
  warning(as_logged(batch, so_far), favorite)
}

fn first_warning(log: [Reading], favorite: Favorite?) -> Second? {
  for now in 0..=620 by 5 {
    if warning_at(now, log, favorite) is not none { return now }
  }

  none
}

fn favorite_like(shape: Shape, noise: F64 = 0.0, seed: u64 = 0) -> Favorite? {
  Favorite.of(finished(logged(shape, noise: noise, seed: seed)))
}

type Interval = Int where 1 <= it <= 10

// The gaps of a logger that writes at least every two seconds, in tenths of a second.
type Tenths = Int where 7 <= it <= 20
type Pace = List<Tenths> where 1 <= it.size <= 8

// A fast logger's readings are thinned to one a second.
fn thinned(take log: List<Reading>) -> List<Reading> {
  log.dedup_by(each => each.second)
  log
}

// ---- A stall is warned of ----

type Gap = Int where 1 <= it <= 40
type Gaps = List<Gap> where 1 <= it.size <= 8

type Period = Int where 3 <= it <= 30

// Logs a roast with these gaps between its readings, over and over.
fn logged_with_gaps(shape: Shape, gaps: [Int]) -> List<Reading> {
  all = logged(shape)
  var log = List<Reading>(), second = 0
  while second < all.size {
    log.push(all[second])
    second += gaps[log.size % gaps.size]
  }

  log
}

test "a stall is seen coming, and sooner with more readings" {
  seed = u64(each(0..20))
  (interval, least_notice) = each((1, 25), (2, 15), (5, 1))
  log = logged(stalling, interval: interval, noise: 0.2, seed: seed)
  favorite = each(none, favorite_like(healthy, 0.2, seed + 1000))

  // The heat fails at 7:30, and the true rate is down to a degree a minute at 8:54.
  expect first_warning(log, favorite) is some(second) and 450 <= second <= 534 - least_notice
  expect warning_at(580, log, favorite) is not none
}

test "a warning says how far off the stall is, and then that it's here" {
  expect warning_at(510, logged(stalling), none) is some(seconds) and 20 <= seconds <= 30
  expect warning_at(570, logged(stalling), none) == 0
}

test "beans that have stopped rising get a warning, if no gap is over ten seconds" (gaps: Gaps) {
  log = logged_with_gaps(stalling, gaps.map(gap => 1 + (gap - 1) % 10))
  for now in 600..720 by 7 { expect warning_at(now, log, none) == 0 }
}

test "with any gaps, beans that have stopped get a warning or the log is said to be too slow" (
  gaps: Gaps,
) {
  log = logged_with_gaps(stalling, gaps)
  for now in 600..720 by 7 {
    roast = marked(log.filter(each => each.second <= now), 270, 480)
    if warning(LoggedRoast { roast }, none) is not none or is_too_sparse(roast) { continue }

    // It may only be delayed by a gap in the last half minute, across which the beans still rose.
    latest = roast.curve.readings[roast.curve.readings.size - 1].second
    expect fill(LoggedRoast { roast }, latest - 30, latest).guesses
      .any(each => each.degrees_off > 0.0)
  }
}

test "beans that have stalled or are cooling are warned, though wild readings keep coming" (
  interval: Interval,
  period: Period,
) {
  shape = each(stalling, stalling[..7] + [(543, -8.0), (720, -8.0)])
  var log = logged(shape, interval: interval)
  if each(false, true) { log = in_whole_degrees(log) }
  for at in period..log.size by period { log[at].temperature = 999 }

  favorite = each(none, Favorite.of(sample_favorite()))
  expect log.any(each => 600 <= each.second <= 630 and warning_at(each.second, log, favorite) == 0)
}

// ---- A healthy roast gets no warning, and a dip is judged by the favorite ----

type Rate = Int where 2 <= it <= 30

// Noise can always conspire, so these two are about typical probes, and use fixed seeds.
test "a healthy roast gets no warning, with a probe's usual noise" {
  seed = u64(each(0..20))
  log = logged(healthy, interval: each(1, 2, 5), noise: 0.2, seed: seed)
  expect first_warning(log, each(none, favorite_like(healthy, 0.2, seed + 1000))) is none
}

test "a dip is no cause for alarm if the favorite recovered from the same one" {
  expect first_warning(logged(dipping), favorite_like(healthy)) is not none
  expect first_warning(logged(dipping), favorite_like(dipping)) is none
}

test "a batch that's too slow to get through the favorite's dip is warned before it" {
  slow: Shape = healthy[..6] + [(400, 5.0), (720, 5.0)]
  expect warning_at(480, logged(slow), none) is none
  expect warning_at(480, logged(slow), favorite_like(dipping)) is not none
}

// The favorite's rate is drawn every 100 seconds, so it speeds up and slows down anywhere.
test "a steady batch is never warned if it's fast enough to get through the favorite's worst dip" (
  rates: [Rate; 6],
) {
  shape = healthy[..4] + List.filled_by(rates.size, i => (120 + 100 * i, F64(rates[i])))
  var worst_dip = 0
  for i, rate in rates {
    for later in rates[i..] { worst_dip = max(worst_dip, rate - later) }
  }

  log = rising_at(F64(worst_dip + 2), interval: 5)
  expect first_warning(log, favorite_like(shape)) is none
}

// ---- No one reading makes a warning ----

// First crack isn't tapped, so the favorite waits just before its dip until the beans are too hot.
fn is_warned_with_crack_missed(now: Second, log: [Reading], favorite: Favorite) -> Bool {
  batch = marked(log.filter(each => each.second <= now), yellowing: 270)
  warning(as_logged(batch, log), favorite) is not none
}

test "one reading that's off by any amount gives no warning" (age: u8, error: Temperature) {
  var log = logged(healthy, interval: each(1, 5, 7, 9, 10)).filter(each => each.second <= 600)
  edit odd = log[log.size - 1 - Int(age) % 12]
  odd.temperature = each(error, odd.temperature - 0.9, odd.temperature - 2, odd.temperature + 2)
  expect warning_at(600, log, each(none, favorite_like(healthy))) is none
}

test "a wild reading in the favorite doesn't hide the dip that it recovered from" {
  var log = logged(dipping, interval: 10)
  expect first_warning(logged(dipping), Favorite.of(finished(log))) is none
  log[50].temperature = 999
  expect first_warning(logged(dipping), Favorite.of(finished(log))) is none
}

test "a reading that's two degrees off in the favorite doesn't alarm a healthy batch" {
  var log = logged(healthy, interval: 5)
  log[110].temperature += 2
  expect first_warning(logged(healthy), Favorite.of(finished(log))) is none
}

test "no one reading of the favorite alarms a batch that's just like it" (
  place: u8,
  wild: Temperature,
) {
  shape = each(healthy, dipping)
  var log = logged(shape, interval: each(2, 5, 7, 10)).filter(each => each.second <= 620)
  edit odd = log[Int(place) * log.size / 256]
  usual = odd.temperature
  odd.temperature = each(wild, usual - 3, usual - 2, usual - 1, usual + 1, usual + 2, usual + 3)
  expect first_warning(logged(shape, interval: 5), Favorite.of(finished(log))) is none
}

test "one low reading doesn't send the favorite back to its dip, and so bring back a warning" {
  favorite = Favorite.of(finished(logged(dipping), tipped: 700))
  var log = logged(healthy, interval: 2)
  expect not is_warned_with_crack_missed(618, log, favorite)
  log[308].temperature -= 1
  expect not is_warned_with_crack_missed(618, log, favorite)
}

// ---- The gap that a fault leaves brings on no warning ----

type Onset = Int where 60 <= it <= 400
type Span = Int where 0 <= it <= 10

// One wild reading or time, a dropout, or lines that the logger never wrote.
data Fault { onset: Onset, span: Span, kind: Kind }
type Kind = cold | hot | missing | mistimed

fn Fault.spoil(self, log: [Reading]) -> List<Reading> {
  first = log.first_where(each => each.second >= @onset)?.second else panic("the log is too short")
  match @kind {
    :cold => misread(log, first, first + @span, [0])
    :hot => misread(log, first, first + @span, [999])
    :missing => log.filter(each => not (first <= each.second <= first + @span))
    :mistimed =>
      log.map(each => if each.second == first { Reading { ..each, second: 9000 } } else { each })
  }
}

// It rises by 1.2° to 6.3° a minute, in whole degrees, so a warning is often a close call.
fn slow_roast(speed: u8, interval: Int) -> List<Reading> {
  in_whole_degrees(rising_at(1.2 + F64(speed) / 50.0, interval), F64(speed % 7) / 7.0)
}

fn is_no_sooner(warned: Size?, usual: Size?) -> Bool {
  if warned is some(seconds) { usual is some(sooner) and sooner <= seconds } else { true }
}

// While readings are held back, the screen is still at its last good one.
fn expect_none_brought_on(sound: [Reading], fault: Fault, favorite: Favorite?) {
  spoiled = fault.spoil(sound)
  for line in spoiled.filter(each => fault.onset <= each.second <= max(fault.onset + 90, 280)) {
    warned = warning_at(line.second, spoiled, favorite)
    if warned is none { continue }

    trusted = marked(until(line.second, spoiled)).curve.readings
    next = sound.first_where(each => each.second > trusted[trusted.size - 1].second)
    expect next is some(then) and is_no_sooner(warned, warning_at(then.second, sound, favorite))
  }
}

test "readings that are left out never bring on a warning, or make one more urgent" (
  speed: u8,
  interval: Interval,
  fault: Fault,
) {
  // This leaves a sound log, with a reading at least every two seconds.
  if interval == 1 and fault.span == 0 and fault.kind is :missing { return }

  favorite = each(none, Favorite.of(sample_favorite()))
  expect_none_brought_on(slow_roast(speed, interval), fault, favorite)
}

test "readings that were left out of the favorite bring on no warning" (
  speed: u8,
  interval: Interval,
  fault: Fault,
) {
  usual = in_whole_degrees(logged(healthy, interval: interval))
  (sound, spoiled) = (Favorite.of(finished(usual)), Favorite.of(finished(fault.spoil(usual))))
  log = rising_at(2.0 + F64(speed) / 50.0, interval: 5)
  for now in max(fault.onset - 60, 140)..=max(fault.onset + 70, 270) by 10 {
    expect is_no_sooner(warning_at(now, log, spoiled), warning_at(now, log, sound))
  }
}

test "neither a wild reading nor a dropout brings on a warning, whatever the pace" (
  speed: u8,
  pace: Pace,
  fault: Fault,
) {
  if fault.kind is :missing | :mistimed { return }
  rate = 1.2 + F64(speed) / 50.0
  sound = thinned(at_pace(seconds => steady_heat(seconds, rate), pace, true, 0.0))
  expect_none_brought_on(sound, fault, each(none, Favorite.of(sample_favorite())))
}

// A quarter of these gaps are one second.
test "a wild reading brings on no warning by tipping the usual interval" {
  sound = at_pace(seconds => steady_heat(seconds, 1.3), [19, 16], true, 0.0)
  fault = Fault { onset: 258, span: 0, kind: :hot }
  expect_none_brought_on(sound, fault, Favorite.of(sample_favorite()))
}

// ---- The logger's pace holds no warning back ----

// The warning has to be the forecast from the real readings, with no allowance for any others.
fn expect_no_delay(ours: [Int], theirs: [Int], is_coarse: Bool) {
  log = thinned(at_pace(fading_heat, ours, is_coarse))
  usual = finished(thinned(at_pace(seconds => steady_heat(seconds), theirs, is_coarse)), 720)
  favorite = each(none, Favorite.of(usual))
  for now in 550..620 by 6 {
    // The newest reading isn't trusted until the next one comes.
    trusted = log[..log.count(each => each.second <= now) - 1]
    latest = trusted[trusted.size - 1].second
    minute = Filled { readings: trusted.filter(each => each.second >= latest - 60) }

    // The roasts have their marks at the same times, so they're at the same place.
    around = usual.curve.between(latest - 60, latest + 60)
    stretch = if favorite is some(saved) {
      Stretch { filled: Filled { readings: around }, place: latest, peak: saved.peak.second }
    } else {
      Stretch {}
    }

    (warned, due) = (warning_at(now, log, favorite), agreed_forecast(minute, latest, stretch))
    expect warned == due or (due == 0 and warned == 5)
  }

  // A close call comes and goes, so each line is tried until the beans stop.
  expect log.any(
    each => 550 <= each.second < 620 and warning_at(each.second, log, favorite) is not none
  )
}

test "a sound log's warning isn't delayed or softened, whatever either roast's pace" (
  ours: Pace,
  theirs: Pace,
  is_coarse: Bool,
) {
  expect_no_delay(ours, theirs, is_coarse)
}

test "a warning isn't delayed when both roasts are in whole degrees, and the first ones are brief" {
  expect_no_delay([18, 18, 18, 15], [19], true)
}

test "a warning isn't delayed for a logger that only seldom skips a second" {
  expect_no_delay(List.filled(each(7, 55), 10) + [each(11, 20)], [10], each(false, true))
}

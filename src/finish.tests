import ./samples { Shape, finished, healthy, logged, marked, reading_at }

// The healthy roast passes 208° just before 9:54.
const hot = Targets { temperature: 208 }

fn finish_of(batch: Roast, now: Second, targets: Targets, has_favorite: Bool = true) -> Finish {
  favorite = Favorite.of(finished(logged(healthy)))
  Finish.of(batch, now, targets, if has_favorite { favorite.guide(batch, now) } else { none })
}

fn healthy_at(now: Second) -> Roast {
  marked(
    logged(healthy)[..now + 1],
    if now >= 270 { 270 } else { none },
    if now >= 480 { 480 } else { none },
  )
}

fn is_about(due: Due, expected: Int, margin: Int) -> Bool {
  due is :about(second) and (second - expected).abs() <= margin
}

test "a final phase is a length or a share" {
  expect FinalPhase.read("1:45") == :length(105)
  expect FinalPhase.read("22.5%") == :share(22.5)
  expect FinalPhase.read(each("0%", "100%", "%", "soon")) is none
}

test "targets that aren't given come from the favorite" {
  favorite = Favorite.of(finished(logged(healthy)))
  expect Targets {}.or_as_in(favorite) == Targets { temperature: 208.58, final_phase: :length(120) }
  given = Targets { temperature: 205, final_phase: :share(20) }
  expect given.or_as_in(favorite) == given
}

test "the final phase is timed from first crack" {
  targets = Targets { final_phase: each(FinalPhase.length(120), :share(20)) }
  expect finish_of(healthy_at(500), 500, targets).by_final_phase == :exactly(600)
}

test "before first crack, the favorite says when to expect it" {
  targets = Targets { final_phase: :length(120) }
  late = marked(logged(healthy)[..301], yellowing: 300)
  expect finish_of(late, 300, targets).by_final_phase == :about(630)
  expect finish_of(late, 300, targets, has_favorite: false).by_final_phase
    == :unknown(:before_crack)

  overdue = marked(logged(healthy)[..501], yellowing: 270)
  expect finish_of(overdue, 500, targets).by_final_phase == :about(620)
}

test "a batch that's like the favorite is forecast to finish like it" {
  now = each(150, 300, 450, 550, 590)
  expect is_about(finish_of(healthy_at(now), now, hot).by_temperature, 594, margin: 2)
}

test "a slower batch is forecast to finish later" {
  slower: Shape =
    healthy.map(((second, rate)) => (second, if second >= 480 { rate * 0.85 } else { rate }))
  readings = logged(slower)
  truth = (readings[100..].first_where(each => each.temperature >= 204)
    else panic("it gets there")).second
  batch = marked(readings[..501], 270, 480)
  expect is_about(
    finish_of(batch, 500, Targets { temperature: 204 }).by_temperature,
    truth,
    margin: 3,
  )
}

test "a target beyond the favorite's end carries on at its last rate" {
  // 3° more at 5.9° a minute
  expect is_about(
    finish_of(healthy_at(500), 500, Targets { temperature: 211.58 }).by_temperature,
    630,
    margin: 2,
  )
}

test "with no favorite, the forecast is a straight line" {
  // From 205.6° at 9:29, at 6.8° a minute
  expect is_about(
    finish_of(healthy_at(570), 570, hot, has_favorite: false).by_temperature,
    590,
    margin: 2,
  )
}

test "the hot drum at the start isn't the target being reached" {
  now = each(0, 3, 60, 105)
  expect finish_of(healthy_at(now), now, hot).by_temperature == :unknown(:too_early)
}

test "the target is reached once two readings say so" {
  expect finish_of(healthy_at(595), 595, hot).by_temperature is :about(_)
  expect finish_of(healthy_at(596), 596, hot).by_temperature == :exactly(594)
}

test "there's no forecast for beans that aren't rising" {
  flat = logged(healthy)[..500] + List.filled_by(40, i => reading_at(500 + i, 197.0))
  expect finish_of(marked(flat, 270, 480), 539, hot).by_temperature == :unknown(:not_rising)
}

type Interval = Int where 1 <= it <= 60

test "at any interval, a forecast that's due is given or the log is called too slow" (
  interval: Interval,
) {
  // A log that starts at the bottom has no low point, so its climb begins at the first mark.
  log = logged(healthy, interval: interval)[each(0, 80 / interval)..]
  for now in 20..590 by 3 {
    roast = marked(log.filter(each => each.second <= now), if now >= 400 { 400 } else { none })
    due = Finish.of(roast, now, hot, none).by_temperature
    said = if due is :unknown(reason) { reason.text } else { "a time" }
    since = (roast.low_point else roast.marks.yellowing).map(start => now - start) else 0
    if since < 30 {
      expect said == "too early"
    } else if interval > 15 and coverage.is_too_sparse(roast) {
      expect said == "log too slow"
    } else if interval <= 15 {
      // The newest reading has to wait for the next, and the climb may begin between two.
      expect said == "a time" or (said == "too early" and since < 30 + 4 * interval)
    }
  }
}

test "any roast can be forecast from any favorite" (batch: Roast, saved: Roast, targets: Targets) {
  favorite = Favorite.of(saved) catch _ { Favorite.of(finished(logged(healthy, interval: 10))) }
  roast = each(batch, marked(logged(healthy, interval: 10)[..40]))
  expect Finish.of(roast, 400, targets, favorite.guide(roast, 400)) succeeds
}

// A line of the log is lost if it was written but isn't in the curve: it was skipped, wild or part
// of a dropout. That's what tells a missing reading from a logger that only keeps an uneven pace.
import ./curve { Curve }
import ./lines { Lines }
import ./reading { Reading, Second, are_in_order }
import ./roast { Roast }

// A roast, and the seconds of it at which a line was lost.
pub data LoggedRoast { roast: read Roast, lost: Set<Int> = Set() }

// Returns the seconds between the kept readings at which a line was lost. Both count from `start`.
pub fn lost_from(lines: Lines, kept: [Reading], start: Second) -> Set<Int> {
  // **A log whose lines were all kept has lost nothing,** however uneven their times are.
  claim every first: Int {
    if is_unbroken_run(lines, first, kept, start) { result.is_empty() }
  }

  // This goes through the lines and the kept readings side by side. `previous` is the time of the
  // last line whose time was believed, and `has_untimed` says whether any other has come since.
  var lost = Set<Int>(), matched: Size = 0, previous: Int? = none, has_untimed = false
  for at, line in lines.readings {
    invariant every first: Int {
      if is_unbroken_run(lines, first, kept, start) {
        lost.is_empty()
          and matched == min(max(at - first, 0), kept.size)
          and (previous is none) == (matched == 0)
          and (matched == 0 or not has_untimed)
      }
    }

    next_kept = kept.get(matched) else break
    second = line.second - start
    if lines.follows_skip[at] { has_untimed = true }

    if second == next_kept.second and line.temperature == next_kept.temperature {
      matched += 1
    } else if previous is some(before) and before < second < next_kept.second {
      lost.add(second)
    } else {
      has_untimed = true
      continue
    }

    if has_untimed and previous is some(before) { add_untimed(edit lost, before, second) }
    previous = second
    has_untimed = false
  }

  lost
}

// A gap of more seconds than this shows by itself that a line is missing.
const longest_unclear_gap = 3

// A line that was skipped, or has a wild time, may have been at any second between its neighbors.
fn add_untimed(edit lost: Set<Int>, before: Int, after: Int) {
  if after - before > longest_unclear_gap { return }
  for second in before + 1..after { lost.add(second) }
}

// The log is sound and readable, and the kept readings are all that it has from this position on,
// until the last of them.
spec fn is_unbroken_run(lines: Lines, first: Int, kept: [Reading], start: Int) -> Bool {
  are_in_order(lines.readings)
    and not lines.follows_skip.has(true)
    and 0 <= first <= lines.readings.size - kept.size
    and every i in 0..kept.size {
      lines.readings[first + i].second == start + kept[i].second
        and lines.readings[first + i].temperature == kept[i].temperature
    }
}

// A saved roast with more gaps of two seconds than this is taken to be from an uneven logger.
const most_lone_losses = 5

// A saved roast has only its curve, which can't show whether a gap of two seconds is the logger's
// pace or a lost reading. Returns the seconds that are taken to be lost.
pub fn presumed_lost(curve: Curve) -> Set<Int> {
  claim result.is_empty() == shows_its_pace(curve)

  seconds = lone_seconds(curve)
  if seconds.size <= most_lone_losses { Set.of(seconds) } else { Set() }
}

// It has no gaps of two seconds, or too many to be taken for lost readings.
pub spec fn shows_its_pace(curve: Curve) -> Bool {
  twos = curve.gaps().count(gap => gap == 2)
  twos == 0 or twos > 5
}

// Returns the middle of each gap of two seconds.
pub fn lone_seconds(curve: Curve) -> List<Int> {
  claim result.size == curve.gaps().count(gap => gap == 2)

  var seconds = List<Int>()
  for at, gap in curve.gaps() {
    if gap == 2 { seconds.push(curve.readings[at].second + 1) }
  }

  seconds
}

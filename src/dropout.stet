// Takes out the readings of a probe that has come loose for a moment.
//
// A dropout is a run of readings within ten seconds. Each is over 30 degrees hotter than both the
// last good reading before the run and the first one after it, or over 30 degrees colder than both.
import ./reading { Degrees, Reading }

const longest_dropout = 10
const margin: Degrees = 30

// A probe that kept flapping between two new levels would never settle which is the dropout. After
// this many more flaps, it's taken to be the one that's further from the last good reading.
const runs_ahead = 3

// The log's good readings, and the position from which the rest may yet prove to be a dropout.
pub data Sifted { good: List<Reading>, settled: Size }

pub fn sift(log: [Reading]) -> Sifted {
  var good = List<Reading>(), settled: Size = 0
  while next_good(log, settled, good) is some(at) {
    good.push(log[at])
    settled = at + 1
  }

  Sifted { good, settled }
}

// Returns the position of the first good reading from here on, or none if that isn't settled yet.
fn next_good(log: [Reading], from: Size, good: [Reading]) -> Size? {
  next = try log.get(from)
  before = good.last() else return from
  if not is_far(next, before) or is_back_from_wild(log[..from], good, next) { return from }

  match judge(log, before, from, runs_ahead) {
    :good => from
    :unsettled => none
    :dropout(end) => end
  }
}

// A wild reading that's too small for a dropout is still among `good`, and the next may be far from
// it. It shows as a step that's larger than the one before it and the way back put together.
fn is_back_from_wild(logged: [Reading], good: [Reading], next: Reading) -> Bool {
  [.., earlier, usual, last] = good else return false

  // The beans themselves may take a large step across a dropout.
  if logged.last_items(2) != [usual, last] { return false }
  not is_far(next, usual) and apart(last, usual) > apart(usual, earlier) + apart(next, usual)
}

// A dropout holds the position of the first good reading after it.
type Verdict = good | unsettled | dropout(Size)

// Whether a run is a dropout depends on whether the reading after it is good, since a real jump
// that's followed by a dropout looks like one too. So that reading is judged in turn.
fn judge(log: [Reading], before: Reading, first: Size, depth: Size) -> Verdict {
  ends = run_ends(log, before, first) else return :unsettled
  for end in reverse ends {
    if depth == 0 {
      if apart(log[end], before) <= apart(log[first], before) { return :dropout(end) }
      continue
    }

    after = match judge(log, before, end, depth - 1) {
      :good => end
      :unsettled => return :unsettled
      :dropout(later) => later
    }

    if stands_out(log[first..end], before, log[after]) { return :dropout(after) }
  }

  :good
}

// Returns each position that follows a dropout from `first`, supposing that the reading there is
// good. Returns none if readings that are still to come could end one.
fn run_ends(log: [Reading], before: Reading, first: Size) -> List<Size>? {
  var ends = List<Size>()
  for last in first..log.size {
    if not is_far(log[last], before) or is_too_long(log, first, last) { return ends }
    if log.get(last + 1) is some(after) and stands_out(log[first..last + 1], before, after) {
      ends.push(last + 1)
    }
  }

  none
}

// One wild time mustn't make a dropout look long, so this only goes by times that are in step.
fn is_too_long(log: [Reading], first: Size, last: Size) -> Bool {
  if not is_in_step(log, last) { return false }
  for at in first..last {
    if is_in_step(log, at) { return log[last].second - log[at].second > longest_dropout }
  }

  false
}

fn is_in_step(log: [Reading], at: Size) -> Bool {
  0 < at < log.size - 1 and log[at - 1].second < log[at].second < log[at + 1].second
}

fn stands_out(run: [Reading], before: Reading, after: Reading) -> Bool {
  run.all(
    each => each.temperature > max(before.temperature, after.temperature) + margin
      or each.temperature < min(before.temperature, after.temperature) - margin
  )
}

fn is_far(one: Reading, other: Reading) -> Bool { apart(one, other) > margin }

fn apart(one: Reading, other: Reading) -> Degrees { (one.temperature - other.temperature).abs() }

// Lines a batch up with the favorite. Each milestone that they share is pinned to its twin, and the
// favorite is stretched or squeezed in between. After the last pin it runs at its own pace.
import ./marks { Tap }
import ./middle { middle_temperature }
import ./reading { Second, as_float }
import ./roast { Roast }

// A milestone that hasn't been marked by the time the beans are this much hotter than the
// favorite's were has been missed.
const missed_by_degrees = 15.0

// The time of one event in each roast.
data Pin { batch: Second, favorite: Second }

pub type Alignment { pins: List<Pin> }
  claim @pins.size >= 1 and @pins[0] == Pin { batch: 0, favorite: 0 }
  claim every i in 0..@pins.size {
    every j in i..@pins.size {
      @pins[i].batch <= @pins[j].batch and @pins[i].favorite <= @pins[j].favorite
    }
  }

// Tipping out isn't pinned, so that a final phase that was too long or too short looks it.
fn Alignment.by_milestones(batch: Roast, favorite: Roast) -> Alignment {
  var pins: List<Pin> = [Pin { batch: 0, favorite: 0 }]
  pin(edit pins, batch.low_point, favorite.low_point)
  pin(edit pins, batch.marks.yellowing, favorite.marks.yellowing)
  pin(edit pins, batch.marks.first_crack, favorite.marks.first_crack)
  Alignment { pins }
}

fn pin(edit pins: List<Pin>, batch: Second?, favorite: Second?) {
  if batch is some(ours) and favorite is some(theirs) {
    pins.push(Pin { batch: ours, favorite: theirs })
  }
}

// If the batch is late for its next milestone, the favorite waits for it there.
pub fn Alignment.of(batch: Roast, favorite: Roast, now: Second) -> Alignment {
  // **Milestones line up,** unless two of the batch's fall in the same second.
  claim if are_apart(batch) {
    lines_up(result, batch.low_point, favorite.low_point)
      and lines_up(result, batch.marks.yellowing, favorite.marks.yellowing)
      and lines_up(result, batch.marks.first_crack, favorite.marks.first_crack)
  }

  // They line up the other way too, unless two of the favorite's fall in the same second.
  claim if are_apart(favorite) {
    leads_back(result, batch.low_point, favorite.low_point)
      and leads_back(result, batch.marks.yellowing, favorite.marks.yellowing)
      and leads_back(result, batch.marks.first_crack, favorite.marks.first_crack)
  }

  // **First crack is expected at the favorite's pace,** from the last milestone that they share.
  // It's only put off if a milestone is overdue, and then that one is taken to come now.
  claim if batch.marks.first_crack is none and favorite.marks.first_crack is some(crack) {
    expected = result.batch_time(crack)
    on_time = crack + lateness(batch, favorite)
    expected == on_time
      or (expected > on_time and any tap in [Tap.yellowing, Tap.first_crack] {
        batch.marks.get(tap) is none
          and favorite.marks.get(tap) is some(due)
          and expected == now + crack - due
      })
  }

  var alignment = Alignment.by_milestones(batch, favorite)
  last = alignment.pins[alignment.pins.size - 1]
  if awaited(batch, favorite) is some(due) and 0 <= due - last.favorite < now - last.batch {
    alignment.pins.push(Pin { batch: now, favorite: due })
  }

  alignment
}

spec fn are_apart(roast: Roast) -> Bool {
  differ(roast.low_point, roast.marks.yellowing)
    and differ(roast.low_point, roast.marks.first_crack)
    and differ(roast.marks.yellowing, roast.marks.first_crack)
}

spec fn differ(one: Second?, other: Second?) -> Bool { one is none or one != other }

spec fn lines_up(alignment: Alignment, batch: Second?, favorite: Second?) -> Bool {
  if batch is some(ours) and favorite is some(theirs) {
    alignment.place(ours) == theirs
  } else {
    true
  }
}

spec fn leads_back(alignment: Alignment, batch: Second?, favorite: Second?) -> Bool {
  if batch is some(ours) and favorite is some(theirs) {
    alignment.batch_time(theirs) == ours
  } else {
    true
  }
}

// How many seconds behind the favorite the batch was, at their last milestone before first crack.
spec fn lateness(batch: Roast, favorite: Roast) -> Int {
  if batch.marks.yellowing is some(ours) and favorite.marks.yellowing is some(theirs) {
    return ours - theirs
  }

  if batch.low_point is some(ours) and favorite.low_point is some(theirs) {
    ours - theirs
  } else {
    0
  }
}

// Returns the favorite's time for the next milestone that the batch can still be expected to reach.
fn awaited(batch: Roast, favorite: Roast) -> Second? {
  heat = as_float(try middle_temperature(batch.curve.readings))
  for tap in [Tap.yellowing, Tap.first_crack] {
    due = favorite.marks.get(tap) else continue
    is_missed =
      favorite.curve.temperature_at(due) is some(usual) and heat > usual + missed_by_degrees
    if not batch.marks.is_past(tap) and not is_missed { return due }
  }

  none
}

// Returns the time in the favorite that matches this time in the batch.
pub fn Alignment.place(self, second: Second) -> Int {
  claim result >= 0

  at = @pins.find_last_where(each => each.batch <= second) else panic("the first pin is at 0")
  before = @pins[at]
  after = @pins.get(at + 1) else return before.favorite + (second - before.batch)

  // The product of two times may not fit in an Int.
  stretched = i128(second - before.batch) * (after.favorite - before.favorite)
  before.favorite + Int(stretched / (after.batch - before.batch))
}

pub proof fn never_runs_backward(alignment: Alignment, earlier: Second, later: Second) {
  require earlier <= later

  claim alignment.place(earlier) <= alignment.place(later)
  claim alignment.batch_time(earlier) <= alignment.batch_time(later)
}

// Returns the time in the batch that matches this time in the favorite.
pub fn Alignment.batch_time(self, second: Second) -> Int {
  // It's on the same side of each pin in both roasts.
  claim every each in @pins {
    if each.favorite <= second { each.batch <= result } else { result <= each.batch }
  }

  // It keeps the favorite's pace from the last pin, and matches each earlier pin exactly.
  claim every at, each in @pins {
    if @pins.get(at + 1) is some(next) {
      if second == each.favorite and second < next.favorite { result == each.batch }
    } else {
      if second >= each.favorite { result - each.batch == second - each.favorite }
    }
  }

  Alignment { pins: @pins.map(each => Pin { batch: each.favorite, favorite: each.batch }) }.place(
    second
  )
}

// The milestones that the roaster marks with a key, and the phases between them.
import json { Json }
import ./reading { Second }

// These are in the order that they happen.
pub table Tap | title: Str {
  yellowing   | "Yellowing"
  first_crack | "First crack"
  tipped      | "Tipped out"
}

pub type Marks {
  pub readonly yellowing: Second? = none,
  pub readonly first_crack: Second? = none,
  pub readonly tipped: Second? = none,
}
  // **In order.** Any of them may have been missed.
  claim in_order(@yellowing, @first_crack)
    and in_order(@first_crack, @tipped)
    and in_order(@yellowing, @tipped)

pub Marks is Json

pub fn in_order(earlier: Second?, later: Second?) -> Bool {
  if earlier is some(first) and later is some(second) { first <= second } else { true }
}

pub fn Marks.new() -> Marks { Marks {} }

pub fn Marks.get(self, tap: Tap) -> Second? {
  match tap {
    :yellowing => @yellowing
    :first_crack => @first_crack
    :tipped => @tipped
  }
}

// Returns the milestone that the roast has got to.
pub fn Marks.furthest(self) -> Tap? {
  if @tipped is not none { return :tipped }
  if @first_crack is not none { return :first_crack }
  if @yellowing is not none { :yellowing } else { none }
}

// Returns whether this milestone or a later one is marked.
pub fn Marks.is_past(self, tap: Tap) -> Bool { @furthest() is some(last) and Int(last) >= Int(tap) }

pub fn Marks.is_yellowing_missed(self) -> Bool { @yellowing is none and @is_past(:first_crack) }

pub fn Marks.earliest(self) -> Second? { @yellowing else @first_crack else @tipped }

// Returns the time of the furthest mark, or 0 if there's none.
pub fn Marks.latest(self) -> Second {
  claim result == max(@yellowing else 0, max(@first_crack else 0, @tipped else 0))

  @tipped else @first_crack else @yellowing else 0
}

// Returns false, and changes nothing, if this milestone or a later one is already marked.
pub fn Marks.mark(edit self, tap: Tap, second: Second) -> Bool {
  require second >= @latest()

  claim result == every other in Tap.all { Int(other) < Int(tap) or (old self).get(other) is none }
  claim every other: Tap {
    @get(other) == if result and other == tap { some(second) } else { (old self).get(other) }
  }

  if @is_past(tap) { return false }
  @place(tap, second)
}

// No earlier milestone is marked after this second, and no later one before it.
pub spec fn Marks.has_room(self, tap: Tap, second: Int) -> Bool {
  every other in Tap.all {
    if @get(other) is some(marked) {
      (Int(other) >= Int(tap) or marked <= second) and (Int(other) <= Int(tap) or second <= marked)
    }
  }
}

// Puts a mark at this second, or moves it there. Returns false if it would pass another.
pub fn Marks.place(edit self, tap: Tap, second: Second) -> Bool {
  // **Only that mark changes,** and it always does if there's room.
  claim result == (old self).has_room(tap, second)
  claim every other: Tap {
    @get(other) == if result and other == tap { some(second) } else { (old self).get(other) }
  }

  match tap {
    :yellowing if in_order(second, @first_crack else @tipped) => @yellowing = second
    :first_crack if in_order(@yellowing, second) and in_order(second, @tipped) =>
      @first_crack = second
    :tipped if in_order(@first_crack else @yellowing, second) => @tipped = second
    else => return false
  }

  true
}

pub fn Marks.clear(edit self, tap: Tap) {
  claim every other: Tap {
    @get(other) == if other == tap { none } else { (old self).get(other) }
  }

  match tap {
    :yellowing => @yellowing = none
    :first_crack => @first_crack = none
    :tipped => @tipped = none
  }
}

// The length of each phase in seconds, or its share in percent. The final phase, which roasters
// also call development, runs from first crack to tipping out.
pub data Phases { drying: Size, browning: Size, final: Size }

// Splits a roast that has lasted `total` seconds. If a milestone was missed, the phase before it
// runs on to the next one.
pub fn Marks.phases(self, total: Second) -> Phases {
  proved require total >= @latest()

  // **The phases add up.**
  claim result.drying + result.browning + result.final == total
  claim if @yellowing is some(second) { result.drying == second } else { result.browning == 0 }
  claim result.final == if @first_crack is some(second) { total - second } else { 0 }

  browning_end = @first_crack else total
  drying_end = @yellowing else browning_end
  Phases { drying: drying_end, browning: browning_end - drying_end, final: total - browning_end }
}

// Shares out `whole`, such as 100 percent or the width of a bar. The boundaries are rounded, and
// not the lengths, so that nothing is gained or lost.
pub fn Phases.shares_of(self, whole: u16) -> Phases {
  claim result.drying + result.browning + result.final
    == if @drying + @browning + @final == 0 { 0 } else { Int(whole) }

  // A phase with no length has no share.
  claim (@drying > 0 or result.drying == 0)
    and (@browning > 0 or result.browning == 0)
    and (@final > 0 or result.final == 0)

  total = @drying + @browning + @final
  if total == 0 { return self }

  drying_end = (@drying * whole + total / 2) / total
  browning_end = ((@drying + @browning) * whole + total / 2) / total
  Phases { drying: drying_end, browning: browning_end - drying_end, final: whole - browning_end }
}

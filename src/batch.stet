// The batch that's in the drum: its log so far, its clock and the roaster's taps. The caller says
// what time it is, on any clock that doesn't go back.
import ./curve { Curve }
import ./dropout
import ./favorite { Favorite }
import ./lines { Lines }
import ./logbook { Logbook, runs_on_but_for_one }
import ./lost { LoggedRoast, lost_from }
import ./low_point
import ./marks { Marks, Phases, Tap, in_order }
import ./missed
import ./reading { Reading, Second, Temperature, are_in_order }
import ./roast { Roast }
import ./wild

// A longer gap in the curve, in seconds, is taken for a leap of the log's clock.
const longest_pause = 600

pub type Batch {
  // Counts the batches since the program started.
  pub readonly number: Int,
  // Whether the logger runs on from batch to batch, so that the roaster says when each starts.
  pub readonly is_all_day: Bool,
  // The second on the log's clock that's the roast's 0:00, or none until the beans are in.
  pub readonly start: Second?,
  // When the batch before was tipped out, on the log's clock, or 0 if this is the log's first.
  pub readonly previous_end: Size = 0,
  pub readonly roast: Roast,
  // The roast's marks in the order that they were made, which isn't saved with it.
  pub readonly made: List<Tap> = [],
  pub readonly logbook: Logbook,
  now: Duration = 0s,
  // When the first line came that added nothing, since the last one that did.
  unused_line_at: Duration? = none,
}
  // The roast is always what the filter makes of the whole logbook.
  claim @roast == roast_of(@logbook, @start, @roast.marks)
  claim every kept in @roast.curve.readings {
    @start is some(start) and curve.two_reach(@logbook.lines.readings, start + kept.second)
  }

  // Each mark is listed once, so taking them back leaves none behind.
  claim every tap in Tap.all {
    @made.count_of(tap) == if @roast.marks.get(tap) is none { 0 } else { 1 }
  }

  // Only an all-day log has a start to mark, and that comes before any other mark.
  claim @is_all_day or @start == some(0)
  claim @start is not none or @roast.marks == Marks.new()

pub fn Batch.new(number: Int = 1, is_all_day: Bool = false) -> Batch {
  Batch.first_in(Logbook.new(), number, is_all_day, 0s)
}

// The first batch of a log that has just begun.
fn Batch.first_in(take logbook: Logbook, number: Int, is_all_day: Bool, now: Duration) -> Batch {
  start = first_start(is_all_day)
  Batch { number, is_all_day, start, roast: roast_of(logbook, start, Marks.new()), logbook, now }
}

fn first_start(is_all_day: Bool) -> Second? {
  if is_all_day { none } else { 0 }
}

pub fn Batch.start_next(edit self) {
  self = Batch.first_in(Logbook.new(), @number + 1, @is_all_day, @now)
}

pub fn Batch.tick(edit self, now: Duration) { @now = now }

pub fn Batch.add_lines(edit self, lines: Lines) {
  // **One wild time never starts a batch,** and nothing else in the log touches the marks.
  claim if runs_on_but_for_one(old @logbook.lines.readings + lines.readings) {
    @number == old @number
  }

  claim @roast.marks == if @number == old @number { old @roast.marks } else { Marks.new() }
  claim @number != old @number or @made == old @made

  claim @start == if @number == old @number { old @start } else { first_start(@is_all_day) }

  spec whole = old @logbook.lines.readings + lines.readings
  claim if are_in_order(whole) { @logbook.lines.readings == whole }

  last_heard = @logbook.clock.recent.last()
  restarts = @logbook.add_all(lines, @now)
  if restarts > 0 {
    self = Batch.first_in(@logbook, @number + restarts, @is_all_day, @now)
  } else {
    @roast = roast_of(@logbook, @start, @roast.marks)
  }

  if @logbook.clock.recent.last() != last_heard {
    @unused_line_at = none
  } else if not lines.is_empty() {
    @unused_line_at = @unused_line_at else @now
  }
}

// The filter sees the readings from before the start too, so that it can judge the first ones.
fn roast_of(logbook: Logbook, start: Second?, marks: Marks) -> Roast {
  claim result.marks == marks

  // **No dropout or wild reading gets into the roast,** and no one reading makes its low point.
  claim every kept in result.curve.readings {
    start is some(zero)
      and wild.has_tame(
        dropout.sift(logbook.lines.readings).good,
        zero + kept.second,
        kept.temperature,
      )
  }

  claim if result.low_point is not none { low_point.dips_without_any_one(result.curve.readings) }

  // **No reading from between batches is in the roast,** so none can make a milestone.
  claim every kept in result.curve.readings { in_order(kept.second, marks.tipped) }
  claim if start is none {
    result.curve.readings.is_empty() and result.low_point is none
  }

  // All that the filter keeps is in the roast, from when the beans go in until they're out.
  claim every kept in Curve.of_log(logbook.lines.readings).readings {
    if start is some(zero) and zero <= kept.second and in_order(kept.second - zero, marks.tipped) {
      result.curve.readings.has(Reading { ..kept, second: kept.second - zero })
    }
  }

  zero = start else return Roast.new(Curve.of_log([]), marks)
  var trusted = Curve.of_log(logbook.lines.readings)
  trusted.start_at(zero)
  Roast.new(trusted, marks)
}

pub fn Batch.has_started(self) -> Bool { @logbook.clock.second(@now) is not none }

pub fn Batch.is_waiting(self) -> Bool { @start is none }

// The mark that was made most recently, apart from the start.
pub fn Batch.last_mark(self) -> Tap? { @made.last() }

// Whether the roaster has marked the start, and nothing since.
pub fn Batch.is_start_last(self) -> Bool {
  @is_all_day and not @is_waiting() and @last_mark() is none
}

pub fn Batch.is_finished(self) -> Bool { @roast.marks.tipped is not none }

// Whether the beans are in the drum.
pub fn Batch.is_roasting(self) -> Bool { not @is_waiting() and not @is_finished() }

pub fn Batch.is_between_batches(self) -> Bool { @is_all_day and not @is_roasting() }

// Only a finished roast is saved. The start counts as a mark.
pub fn Batch.has_marks_to_lose(self) -> Bool {
  @is_roasting() and (@is_start_last() or @last_mark() is not none)
}

// The time on the roast's clock, which keeps running after the beans are out, in case that tap is
// taken back. It's never before something that's known to have happened.
fn Batch.clock_second(self) -> Second {
  start = @start else return 0
  known = max(@roast.marks.latest(), @roast.curve.readings.last()?.second else 0)
  max((@logbook.clock.second(@now) else 0) - start, known)
}

// How long the roast has lasted, or lasted in all if it's finished.
pub fn Batch.length(self) -> Second {
  claim if @roast.marks.tipped is some(end) { result == end }

  // **One wild time can't hold the roast back.** Two of the last three readings say that it's no
  // later than this.
  spec zero = @start else 0
  claim if @start is not none
      and @roast.marks.tipped is none
      and @logbook.lines.readings.size >= 3 {
    @logbook.clock.recent.count(heard => heard.second_at(@now) <= zero + result) >= 2
  }

  // **Nor can it put the roast ahead.** Unless a mark says that it's this late, two readings do.
  claim result == @roast.marks.latest()
    or @logbook.clock.recent.count(heard => heard.second_at(@now) >= zero + result) >= 2
    or any one, first in @logbook.lines.readings {
      any other, last in @logbook.lines.readings {
        one != other and min(first.second, last.second) >= zero + result
      }
    }

  @roast.marks.tipped else @clock_second()
}

pub fn Batch.phases(self) -> Phases {
  claim result.drying + result.browning + result.final == @length()

  @roast.marks.phases(@length())
}

// The latest temperature that can be trusted, whether or not it's part of the roast.
pub fn Batch.probe(self) -> Temperature? {
  Curve.of_log(@logbook.lines.readings[@logbook.spoiled()..]).readings.last()?.temperature
}

pub fn Batch.logged(self) -> LoggedRoast {
  start = @start else return LoggedRoast { roast: @roast }
  LoggedRoast { roast: @roast, lost: lost_from(@logbook.lines, @roast.curve.readings, start) }
}

// Whether the roast that's under way has times that can't be believed. The log can't always show
// which are right, so nothing is mended.
pub fn Batch.has_clock_jumped(self) -> Bool {
  spec is_roasting = @start is not none and @roast.marks.tipped is none
  spec readings = @roast.curve.readings
  spec has_long_gap = any i in 1..readings.size {
    readings[i].second - readings[i - 1].second > 600
  }

  claim if result { is_roasting and not readings.is_empty() }
  claim if is_roasting and has_long_gap { result }

  // **One wild time never looks like a clock that went back.**
  claim if runs_on_but_for_one(@logbook.lines.readings) and not has_long_gap { not result }

  if not @is_roasting() { return false }

  (some(start), some(end)) = (@start, @roast.curve.readings.last()) else return false
  @logbook.lines.readings.last_items(3).all(each => each.second < start + end.second)
    or @roast.curve.gaps().any(gap => gap > longest_pause)
}

// Returns how many seconds ago the last reading came, if that's long enough to worry about.
pub fn Batch.silence(self) -> Int? {
  heard_at = (try @logbook.clock.recent.last()).at

  // One bad line still shows that the logger is running.
  is_silent = @now - (@unused_line_at else heard_at) >= 30s
  if @has_started() and (@is_roasting() or @is_between_batches()) and is_silent {
    (@now - heard_at).seconds()
  } else {
    none
  }
}

pub table Refusal | message: Str {
  not_started     | "There aren't enough readings yet."
  already_past    | "The roast is already past that. Press u to take a mark back."
  not_in          | "Press b first, when the beans go in."
  already_in      | "The beans are already in."
  not_all_day     | "b needs --all-day."
}

// Starts a batch at the time on the log's clock. It always gets a new number, since one whose marks
// were all taken back may have been saved under this one.
pub fn Batch.put_beans_in(edit self) {
  // **b works only between batches,** once the clock has started. Otherwise it moves nothing.
  spec was_roasting = old @start is not none and old @roast.marks.tipped is none
  claim succeeds == (old @is_all_day and not was_roasting and old @logbook.lines.readings.size >= 3)
  claim if fails { identical(self, old self) }

  // **The log's clock is the new batch's 0:00,** and no mark carries over.
  claim if succeeds {
    @start == (old @logbook.clock).second(old @now)
      and @roast.marks == Marks.new()
      and @number > old @number
  }

  // No reading of a sound log is forgotten.
  claim if are_in_order(old @logbook.lines.readings) {
    @logbook.lines.readings == old @logbook.lines.readings
  }

  claim if succeeds and old @start is some(start) and old @roast.marks.tipped is some(end) {
    @previous_end == start + end
  } else {
    @previous_end == old @previous_end
  }

  if not @is_all_day { fail Refusal.not_all_day }
  if not @is_between_batches() { fail Refusal.already_in }
  second = @logbook.clock.second(@now) else fail Refusal.not_started

  if @start is some(start) and @roast.marks.tipped is some(end) { @previous_end = start + end }
  @logbook.forget_spoiled()
  @number += 1
  @start = second
  @made.clear()
  @roast = roast_of(@logbook, @start, Marks.new())
}

pub fn Batch.tap(edit self, tap: Tap) {
  // **A tap marks its own milestone, at the time on the clock,** and never moves a mark.
  claim succeeds
    == ((old self).has_started() and old @start is not none and not (old @roast.marks).is_past(tap))
  claim every other: Tap {
    @roast.marks.get(other)
      == if succeeds and other == tap {
        some((old self).length())
      } else {
        (old @roast.marks).get(other)
      }
  }

  claim @made == if succeeds { old @made + [tap] } else { old @made }
  claim @start == old @start

  if not @has_started() { fail Refusal.not_started }
  if @is_waiting() { fail Refusal.not_in }

  var marks = copy @roast.marks
  if not marks.mark(tap, @clock_second()) { fail Refusal.already_past }
  @made.push(tap)
  @roast = roast_of(@logbook, @start, marks)
}

// Marks a yellowing that was missed, at the favorite's temperature. It's then the last mark.
pub fn Batch.put_in_yellowing(edit self, favorite: Favorite?) {
  proved require @roast.marks.is_yellowing_missed()

  // **Yellowing goes in at the guess, if there is one.** Otherwise nothing changes.
  claim if succeeds {
    @roast.marks.yellowing is some(second)
      and missed.is_guess(old @roast, favorite, second)
      and @made == old @made + [Tap.yellowing]
  } else {
    identical(self, old self)
      and every each in @roast.curve.readings { not missed.is_guess(@roast, favorite, each.second) }
  }

  // **It disturbs nothing that was known.**
  claim @roast.marks.first_crack == old @roast.marks.first_crack
    and @roast.marks.tipped == old @roast.marks.tipped
    and @start == old @start
    and @number == old @number
  claim @roast.low_point == old @roast.low_point

  second = missed.yellowing(@roast, favorite)
  var marks = copy @roast.marks
  _ = marks.place(:yellowing, second)  // A guess is never after a later mark.
  @made.push(:yellowing)
  @roast = roast_of(@logbook, @start, marks)
}

// Returns none if the last mark is the start, or there's none.
pub fn Batch.undo(edit self) -> Tap? {
  // **The newest mark is taken back,** and no other. The rest keep their order.
  claim if result is some(tap) { old @made == @made + [tap] } else { (old @made).is_empty() }
  claim every tap: Tap {
    @roast.marks.get(tap) == if result == some(tap) { none } else { (old @roast.marks).get(tap) }
  }

  claim @start
    == if old @is_all_day and old @roast.marks == Marks.new() { none } else { old @start }

  if @is_start_last() { @start = none }

  var marks = copy @roast.marks
  undone = @made.pop()
  if undone is some(tap) { marks.clear(tap) }
  @roast = roast_of(@logbook, @start, marks)
  undone
}

// Moves the last mark by this many seconds, but not into the future.
pub fn Batch.nudge(edit self, seconds: Int) {
  // **A nudge moves only the newest mark,** unless it would pass another or the clock.
  spec before = old @roast.marks
  claim every tap: Tap {
    if (old @made).last() == some(tap)
        and before.get(tap) is some(marked)
        and before.has_room(tap, marked + seconds)
        and 0 <= marked + seconds <= (old self).clock_second() {
      @roast.marks.get(tap) is some(moved) and moved == marked + seconds
    } else {
      @roast.marks.get(tap) == before.get(tap)
    }
  }

  claim @made == old @made

  // **The start moves only while it's the last mark.** It doesn't pass the clock, or go before the
  // first trusted reading or the end of the batch before. Within those limits, it always moves.
  claim if old @is_all_day
      and before == Marks.new()
      and old @start is some(start)
      and seconds <= (old self).length()
      and (seconds >= 0
        or (start + seconds >= old @previous_end
          and any kept in Curve.of_log(old @logbook.lines.readings).readings {
            kept.second <= start + seconds
          })) {
    @start is some(moved) and moved == start + seconds
  } else {
    @start == old @start
  }

  var marks = copy @roast.marks
  if @is_start_last() and @start is some(start) {
    if @can_move_start(start, seconds) { @start = start + seconds }
  } else if @last_mark() is some(tap) and marks.get(tap) is some(marked) {
    if 0 <= marked + seconds <= @clock_second() { _ = marks.place(tap, marked + seconds) }
  }

  @roast = roast_of(@logbook, @start, marks)
}

fn Batch.can_move_start(self, start: Second, seconds: Int) -> Bool {
  if seconds >= 0 { return seconds <= @clock_second() }

  first = Curve.of_log(@logbook.lines.readings).readings.first() else return false
  start + seconds >= max(first.second, @previous_end)
}

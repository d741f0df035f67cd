// The batch that's in the drum: its log so far, its clock and the roaster's taps. The caller says
// what time it is, on any clock that doesn't go back.
import ./curve { Curve }
import ./log
import ./marks { Marks, Phases, Tap }
import ./reading { Reading, Second }
import ./roast { Roast }
import ./roast_clock { RoastClock }

pub type Batch {
  // Counts the batches since the program started.
  pub readonly number: Int,
  pub readonly roast: Roast,
  pub readonly unreadable_lines: Size = 0,
  logged: List<Reading> = [],
  clock: RoastClock,
  now: Duration = 0s,
  last_heard: Duration = 0s,
}

pub fn Batch.new(number: Int = 1) -> Batch {
  Batch { number, roast: Roast.empty(), clock: RoastClock.new() }
}

pub fn Batch.start_next(edit self) { self = Batch { ..Batch.new(@number + 1), now: @now } }

pub fn Batch.tick(edit self, now: Duration) { @now = now }

pub fn Batch.add_lines(edit self, lines: log.Lines) {
  for each in lines.readings {
    // A fast logger is thinned to one reading a second.
    if @logged.last()?.second == some(each.second) { continue }
    if @logged.last() is some(first) and @starts_over(first, each) {
      @start_next()
      @hear(first)
    }

    @hear(each)
  }

  @unreadable_lines += lines.unreadable
  @refresh(@roast.marks)
}

// A logger may add the next batch to the same file. It takes two readings from the start of a
// roast, after two from well into one, to show that.
fn Batch.starts_over(self, first: Reading, second: Reading) -> Bool {
  first.second < 30
    and second.second < 30
    and @logged.last_items(5).count(earlier => earlier.second >= 60) >= 2
}

fn Batch.hear(edit self, heard: Reading) {
  @logged.push(heard)
  @clock.hear(heard.second, @now)
  @last_heard = @now
}

fn Batch.refresh(edit self, marks: Marks) { @roast = Roast.new(Curve.of_log(@logged), marks) }

pub fn Batch.has_started(self) -> Bool { @clock.second(@now) is not none }

pub fn Batch.is_finished(self) -> Bool { @roast.marks.tipped is not none }

// The time on the roast's clock, which keeps running after the beans are out, in case that tap is
// taken back. It's never before something that's known to have happened.
fn Batch.clock_second(self) -> Second {
  known = max(@roast.marks.latest(), @roast.curve.readings.last()?.second else 0)
  max(@clock.second(@now) else 0, known)
}

// How long the roast has lasted, or lasted in all if it's finished.
pub fn Batch.length(self) -> Second { @roast.marks.tipped else @clock_second() }

pub fn Batch.phases(self) -> Phases {
  claim result.drying + result.browning + result.final == @length()

  @roast.marks.phases(@length())
}

// Returns how many seconds ago the last reading came, if that's long enough to worry about.
pub fn Batch.silence(self) -> Int? {
  seconds = (@now - @last_heard).seconds()
  if @has_started() and not @is_finished() and seconds >= 30 { seconds } else { none }
}

pub table Refusal | message: Str {
  not_started     | "There aren't enough readings yet."
  already_past    | "The roast is already past that. Press u to take a mark back."
}

pub fn Batch.tap(edit self, tap: Tap) {
  // **A tap marks its own milestone, at the time on the clock,** and never moves a mark.
  claim succeeds == ((old self).has_started() and not (old @roast.marks).is_past(tap))
  claim every other: Tap {
    @roast.marks.get(other)
      == if succeeds and other == tap {
        some((old self).length())
      } else {
        (old @roast.marks).get(other)
      }
  }

  if not @has_started() { fail Refusal.not_started }

  var marks = copy @roast.marks
  if not marks.mark(tap, @clock_second()) { fail Refusal.already_past }
  @refresh(marks)
}

pub fn Batch.undo(edit self) -> Tap? {
  // The last mark is taken back, and no other.
  claim every tap: Tap {
    (result == some(tap)) == (old @roast.marks).is_last(tap)
      and @roast.marks.get(tap)
        == if result == some(tap) { none } else { (old @roast.marks).get(tap) }
  }

  var marks = copy @roast.marks
  undone = marks.undo()
  @refresh(marks)
  undone
}

// Moves the last mark by this many seconds, but not into the future.
pub fn Batch.nudge(edit self, seconds: Int) {
  // **A nudge moves only the last mark,** unless it would pass the one before it or the clock.
  spec before = old @roast.marks
  claim every tap: Tap {
    if before.is_last(tap)
        and before.has_room(tap, before.latest() + seconds)
        and 0 <= before.latest() + seconds <= (old self).clock_second() {
      @roast.marks.get(tap) is some(moved) and moved == before.latest() + seconds
    } else {
      @roast.marks.get(tap) == before.get(tap)
    }
  }

  var marks = copy @roast.marks
  second = marks.latest() + seconds
  if 0 <= second <= @clock_second() { marks.move_last(second) }
  @refresh(marks)
}

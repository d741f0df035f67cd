// The state of the interface, and what the roaster can do to it. There are no ports here.
import ./batch { Batch }
import ./favorite { Favorite, Guide }
import ./finish { Finish, Targets }
import ./lines { Lines }
import ./logbook { runs_on_but_for_one }
import ./marks { Marks, Tap }
import ./missed
import ./reading { time_text, are_in_order }
import ./roast { Roast }

pub data App {
  batch: Batch,
  favorite: Favorite?,
  targets: Targets,
  // The batches that b has closed, with their numbers, until they're handed over for saving.
  closed: List<(Int, Roast)> = [],
  // The answer to the last key, which is shown for a few seconds.
  notice: Text? = none,
  // Why the log can't be read at the moment.
  log_problem: Text? = none,
  // Why a finished roast hasn't been saved.
  save_problem: Text? = none,
  // The file that this batch is saved in.
  saved_as: Text? = none,
  // The key that ended the program.
  quit_by: QuitKey? = none,
}

pub fn App.new(take favorite: Favorite?, given: Targets, is_all_day: Bool = false) -> App {
  targets = if favorite is some(saved) { given.or_as_in(saved) } else { given }
  App { batch: Batch.new(is_all_day: is_all_day), favorite, targets }
}

pub fn App.guide(self) -> Guide? {
  if @favorite is some(favorite) { favorite.guide(@batch.roast, @batch.length()) } else { none }
}

pub fn App.finish(self) -> Finish {
  // There are no finishing times until the beans are in.
  claim if @batch.start is none {
    result.by_temperature is :unknown(_) and result.by_final_phase is :unknown(_)
  }

  if @batch.is_waiting() {
    return Finish {
      by_temperature: :unknown(:before_beans),
      by_final_phase: :unknown(:before_beans),
    }
  }

  Finish.of(@batch.roast, @batch.length(), @targets, @guide())
}

// The next batch clears the screen, so that's explained.
pub fn App.add_lines(edit self, lines: Lines, has_restarted: Bool = false) {
  // Unless the file itself has been started again, one wild time leaves the batch and its marks.
  claim if not has_restarted
      and runs_on_but_for_one(old @batch.logbook.lines.readings + lines.readings) {
    @batch.number == old @batch.number
      and @batch.roast.marks == old @batch.roast.marks
      and @batch.start == old @batch.start
  }

  spec whole = old @batch.logbook.lines.readings + lines.readings
  claim if not has_restarted and are_in_order(whole) { @batch.logbook.lines.readings == whole }

  number = @batch.number
  if has_restarted { @batch.start_next() }
  @batch.add_lines(lines)
  if @batch.number != number {
    @notice = if @batch.is_all_day {
      "The log has started again. Press b when the beans go in."
    } else {
      "The log has started again, so this is a new batch."
    }
  }
}

pub fn App.put_beans_in(edit self) {
  // **b never loses a finished roast.** It's either still the batch, or kept as it stood.
  claim if old @batch.roast.marks.tipped is not none and @batch.number != old @batch.number {
    @closed == old @closed + [(old @batch.number, old @batch.roast)]
  } else {
    @closed == old @closed
  }

  claim if @batch.number == old @batch.number { identical(@batch, old @batch) }

  finished: (Int, Roast)? = if @batch.is_finished() { (@batch.number, @batch.roast) } else { none }
  @batch.put_beans_in() catch refusal {
    @notice = refusal.message
    return
  }

  if finished is some(before) { @closed.push(before) }
  @notice = "Beans in."
}

pub fn App.tap(edit self, tap: Tap) {
  // **A key marks no milestone but its own, and moves none.** So only y puts yellowing in.
  spec before = old @batch.roast.marks
  claim every other: Tap {
    if other != tap or before.get(other) is not none {
      @batch.roast.marks.get(other) == before.get(other)
    }
  }

  // Yellowing is guessed once a later milestone is marked. Until then, it's timed by the clock.
  claim if before.yellowing is none and @batch.roast.marks.yellowing is some(second) {
    if before == Marks.new() {
      second == (old @batch).length()
    } else {
      missed.is_guess(old @batch.roast, old @favorite, second)
    }
  }

  claim if tap == :yellowing and before != Marks.new() and @batch.roast.marks.yellowing is none {
    identical(@batch, old @batch) and every each in @batch.roast.curve.readings {
      not missed.is_guess(@batch.roast, @favorite, each.second)
    }
  }

  if tap == :yellowing and @batch.roast.marks.is_yellowing_missed() { return @put_in_yellowing() }

  @batch.tap(tap) catch refusal {
    @notice = refusal.message
    return
  }

  @notice = @last_mark_text().map(text => "{text}.")
}

fn App.put_in_yellowing(edit self) {
  proved require @batch.roast.marks.is_yellowing_missed()

  @batch.put_in_yellowing(@favorite) catch reason {
    @notice = reason.message
    return
  }

  @notice = @last_mark_text().map(text => "{text}, from the favorite's temperature.")
}

fn App.last_mark_text(self) -> Text? {
  tap = try @batch.last_mark()
  "{tap.title} at {time_text(try @batch.roast.marks.get(tap))}"
}

pub fn App.undo(edit self) {
  was_start_last = @batch.is_start_last()
  @notice = if @batch.undo() is some(tap) { "{tap.title} is taken back." } else { none }
  if was_start_last { @notice = "Beans in is taken back." }
}

pub fn App.nudge(edit self, seconds: Int) {
  start = @batch.start
  @batch.nudge(seconds)
  if @batch.is_start_last() {
    way = if seconds < 0 { "earlier" } else { "later" }
    @notice = if @batch.start == start {
      "Beans in can't be any {way}."
    } else {
      "Beans in is moved {way}."
    }

    return
  }

  @notice = @last_mark_text().map(text => "{text}.")
}

pub table QuitKey | question: Str {
  q               | "This roast isn't finished. Press q again to quit."
  ctrl_c          | "This roast isn't finished. Press Ctrl-C again to quit."
}

// Returns true if the program should end. Quitting would lose the marks of a roast that's under
// way, so that takes a second press, of either key, while the question is showing.
pub fn App.ask_to_quit(edit self, key: QuitKey) -> Bool {
  // **One press never quits with marks to lose,** and asking leaves them as they are.
  spec marks = old @batch.roast.marks
  claim result
    == ((marks == Marks.new() and (not old @batch.is_all_day or old @batch.start is none))
      or marks.tipped is not none
      or (old @notice is some(shown) and any asked: QuitKey { shown == asked.question }))
  claim @batch.roast.marks == marks and @batch.start == old @batch.start

  is_asking = @notice is some(notice) and QuitKey.all.any(each => notice == each.question)
  if @batch.has_marks_to_lose() and not is_asking {
    @notice = key.question
    return false
  }

  @quit_by = key
  true
}

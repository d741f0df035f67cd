// Works out which day each time of day belongs to, so that an all-day log runs on through midnight.
import ./logbook { restart_window }
import ./middle { middle_of }
import ./reading { Second, max_all_day_second }

const one_day = 86_400

// A time may go back this far, as when the logger's clock is put right, and stay on the same day.
const longest_slip = 600

// A time just after 0:00:00 that's further ahead than this is a logger that has started again.
const longest_break_to_midnight = 3600

// The log's last three times, counted from the start of its first day.
pub type Calendar { recent: List<Second> = [] }
  claim @recent.size <= 3

pub fn Calendar.new() -> Calendar { Calendar {} }

// Returns the log's next time, counted from the start of its first day.
pub fn Calendar.place(edit self, written: Second, is_time_of_day: Bool) -> Second {
  // **One wild time never changes the day.** It's enough that two of the last three were in the
  // hour before this one.
  claim every actual in 0..=4_000_000_000 {
    if is_time_of_day
        and written == actual % 86_400
        and (old @recent).size == 3
        and (old @recent).count(each => actual - 3600 <= each <= actual) >= 2 {
      result == actual
    }
  }

  claim is_time_of_day or result == written
  claim @recent
    == if (old @recent).last() == some(result) {
      old @recent
    } else {
      (old @recent).last_items(2) + [result]
    }

  second = if is_time_of_day and @present(written) is some(now) {
    on_day(written, now)
  } else {
    written
  }

  // As in the logbook, the lines of one second count as one reading.
  if @recent.last() == some(second) { return second }
  if @recent.size == 3 { @recent.remove(0) }
  @recent.push(second)
  second
}

// This is the middle one of the last three times. Until there are three, it's the one that the
// next time follows most closely.
fn Calendar.present(self, next: Second) -> Second? {
  [a, b, c] = @recent else return @recent.min_by(each => {
    gap = on_day(next, each) - each
    (gap <= 0, gap.abs())
  })

  middle_of(a, b, c)
}

// Puts a time of day on the earliest day on which it could follow `now`.
fn on_day(written: Second, now: Second) -> Second {
  days = max((now - longest_slip - written).ceil_div(one_day), 0)
  second = written + days * one_day
  may_be_restart = written <= restart_window and second - now > longest_break_to_midnight
  if may_be_restart or second > max_all_day_second { written } else { second }
}

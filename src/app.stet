// The state of the interface. There are no ports here, so the caller brings the readings.
import ./log
import ./reading { Reading }

pub data App {
  readings: List<Reading> = [],
  unreadable_lines: Size = 0,
  // Why the log can't be read at the moment.
  log_problem: Text? = none,
}

pub fn App.add_lines(edit self, lines: log.Lines) {
  @readings.extend(lines.readings)
  @unreadable_lines += lines.unreadable
}

// Stands in for the logger, in tests that don't run main.
import ./app { App }
import ./lines { Lines }
import ./reading { Reading }

// The reading comes at this second, whatever time is written on it.
pub fn log_at(edit app: App, second: Int, reading: Reading) {
  app.batch.tick(1s * second)
  app.add_lines(Lines.new([reading]))
}

// Each reading comes at the time that it was taken.
pub fn play(edit app: App, readings: [Reading]) {
  for each in readings { log_at(edit app, each.second, each) }
}

// The text of a bean temperature log, which has a time and a temperature on each line.
import ./reading { Reading, parse_temperature, parse_time }

pub data Lines { readings: List<Reading> = [], unreadable: Size = 0 }

// Leaves off a last line that has no line break yet. The logger may be halfway through it, and
// "95,18" isn't "95,187.2".
pub fn whole_lines(bytes: [u8]) -> [u8] {
  last_break = bytes.find_last('\n') else return bytes[..0]
  bytes[..last_break + 1]
}

pub fn parse(bytes: [u8]) -> Lines {
  var lines = Lines {}
  for line in bytes.utf8_lossy().trim_prefix("\u{feff}").lines() {
    if line.is_blank() or line.starts_with("#") { continue }
    if parse_line(line) is some(found) { lines.readings.push(found) } else { lines.unreadable += 1 }
  }

  lines
}

// A log with semicolons may have decimal commas.
fn parse_line(line: Str) -> Reading? {
  if line.has(';') {
    return parse_columns(line.replace(",", ".").split(';').list())
  }

  if line.has(',') { return parse_columns(line.split(',').list()) }
  if line.has('\t') { return parse_columns(line.split('\t').list()) }
  parse_columns(line.words().list())
}

// An empty column still counts, so a missing bean temperature isn't taken from the next probe.
fn parse_columns(columns: [Str]) -> Reading? {
  [time, temperature, ..] = columns else return none
  Reading {
    second: try parse_time(time.trim()),
    temperature: try parse_temperature(temperature.trim()),
  }
}

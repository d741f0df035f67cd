// The text of a bean temperature log, which has a time and a temperature on each line.
import ./reading { Reading, Second, parse_temperature, parse_logged_time }

pub data Lines { readings: List<Reading> = [], unreadable: Size = 0 }

// Leaves off a last line that has no line break yet. The logger may be halfway through it, and
// "95,18" isn't "95,187.2".
pub fn whole_lines(bytes: [u8]) -> [u8] {
  last_break = bytes.find_last('\n') else return bytes[..0]
  bytes[..last_break + 1]
}

pub fn parse(bytes: [u8], is_all_day: Bool = false) -> Lines {
  limit = if is_all_day { reading.max_all_day_second } else { reading.max_written_second }
  var lines = Lines {}
  for line in bytes.utf8_lossy().trim_prefix("\u{feff}").lines() {
    if line.is_blank() or line.starts_with("#") { continue }
    if parse_line(line, limit) is some(found) {
      lines.readings.push(found)
    } else {
      lines.unreadable += 1
    }
  }

  lines
}

// The separator is whichever ends the time, since a later column may hold any of the others.
fn parse_line(line: Str, limit: Second) -> Reading? {
  for separator in ["\t", ";", ","] {
    if not line.contains(separator) { continue }

    // A log with semicolons may have decimal commas.
    text = if separator == ";" { line.replace(",", ".") } else { Text(line) }
    columns = text.split_text(separator).list()
    time = columns[0].trim()
    if time.is_empty() or parse_logged_time(time, limit) is not none {
      return parse_columns(columns, limit)
    }
  }

  parse_columns(line.words().list(), limit)
}

// An empty column still counts, so a missing bean temperature isn't taken from the next probe.
fn parse_columns(columns: [Str], limit: Second) -> Reading? {
  [time, temperature, ..] = columns else return none
  Reading {
    second: try parse_logged_time(time.trim(), limit),
    temperature: try parse_temperature(temperature.trim()),
  }
}

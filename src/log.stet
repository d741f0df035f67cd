// The text of a bean temperature log, which has a time and a temperature on each line.
import ./calendar { Calendar }
import ./lines { Lines }
import ./reading { Reading, Second, Temperature, parse_temperature, parse_logged_time }

// Leaves off a last line that has no line break yet. The logger may be halfway through it, and
// "95,18" isn't "95,187.2".
pub fn whole_lines(bytes: [u8]) -> [u8] {
  last_break = bytes.find_last('\n') else return bytes[..0]
  bytes[..last_break + 1]
}

// Reads one log, a piece at a time.
pub type Reader { is_all_day: Bool, calendar: Calendar, has_just_skipped: Bool = false }

pub fn Reader.new(is_all_day: Bool) -> Reader { Reader { is_all_day, calendar: Calendar.new() } }

pub fn Reader.start_again(edit self) { self = Reader.new(@is_all_day) }

// Reads a whole log.
pub fn parse(bytes: [u8], is_all_day: Bool = false) -> Lines {
  var reader = Reader.new(is_all_day)
  reader.parse(bytes)
}

pub fn Reader.parse(edit self, bytes: [u8]) -> Lines {
  limit = if @is_all_day { reading.max_all_day_second } else { reading.max_written_second }
  var lines = Lines.new()
  for line in bytes.utf8_lossy().trim_prefix("\u{feff}").lines() {
    if line.is_blank() or line.starts_with("#") { continue }
    found = parse_line(line, limit) else {
      lines.count_skipped(1)
      @has_just_skipped = true
      continue
    }

    second = if @is_all_day { @calendar.place(found.time, found.has_hours) } else { found.time }
    lines.push(Reading { second, temperature: found.temperature }, @has_just_skipped)
    @has_just_skipped = false
  }

  lines
}

// A reading as it's written. A time with hours may be a time of day.
data Line { time: Second, has_hours: Bool, temperature: Temperature }

// The separator is whichever ends the time, since a later column may hold any of the others.
fn parse_line(line: Str, limit: Second) -> Line? {
  for separator in ["\t", ";", ","] {
    if not line.contains(separator) { continue }

    // A log with semicolons may have decimal commas.
    text = if separator == ";" { line.replace(",", ".") } else { Text(line) }
    columns = text.split_text(separator).list()
    time = columns[0].trim()
    if time.is_empty() or parse_logged_time(time, limit) is not none {
      return parse_columns(columns, limit)
    }
  }

  parse_columns(line.words().list(), limit)
}

// An empty column still counts, so a missing bean temperature isn't taken from the next probe.
fn parse_columns(columns: [Str], limit: Second) -> Line? {
  [time, temperature, ..] = columns else return none
  Line {
    time: try parse_logged_time(time.trim(), limit),
    has_hours: reading.has_hours(time),
    temperature: try parse_temperature(temperature.trim()),
  }
}

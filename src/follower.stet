// Follows a log file while another program writes it.
import io
import ./lines { Lines }
import ./log

// How long a logger may take to rewrite its file.
pub const time_to_rewrite = 5s

// The whole file is read again at each look. That costs little for a roast, and it works whether
// the logger appends to the file, rewrites it or replaces it.
pub type Follower {
  reader: log.Reader,
  seen: Frozen<List<u8>>,
  // When the file was first found not to begin with what has been seen.
  doubted_since: Duration? = none,
}

pub type News =
  | nothing
  | more(Lines)
  // The log has been started again, and these are its first lines.
  | restarted(Lines)

pub fn Follower.new(is_all_day: Bool = false) -> Follower {
  Follower { reader: log.Reader.new(is_all_day), seen: Frozen.of(List<u8>()) }
}

pub fn Follower.look(edit self, path: Path, now: Duration) -> News {
  // Reading a pipe or a device would freeze the screen.
  if io.stat(path) is some(stat) and stat.kind is not :file { fail io.error(path, :not_file) }
  @compare(log.whole_lines(io.read(path)), now)
}

fn Follower.compare(edit self, contents: [u8], now: Duration) -> News {
  continues = contents.starts_with(@seen)
  if not continues and not @has_restarted(contents, now) {
    @doubted_since = @doubted_since else now
    return :nothing
  }

  @doubted_since = none
  if continues and contents.size == @seen.size { return :nothing }

  news: News = if continues {
    :more(@reader.parse(contents[@seen.size..]))
  } else {
    @reader.start_again()
    :restarted(@reader.parse(contents))
  }

  @seen = Frozen.of(copy contents)
  news
}

// A logger that rewrites its file may be caught halfway, so a restart has to be seen twice. If the
// file is only shorter, the logger also gets time to finish.
fn Follower.has_restarted(self, contents: [u8], now: Duration) -> Bool {
  since = @doubted_since else return false
  not @seen.starts_with(contents) or now - since >= time_to_rewrite
}

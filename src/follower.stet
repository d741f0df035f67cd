// Follows a log file while another program writes it.
import io
import ./log

// The whole file is read again at each look. That costs little for a roast, and it works whether
// the logger appends to the file, rewrites it or replaces it.
pub type Follower { seen: Frozen<List<u8>>, has_doubts: Bool = false }

pub type News =
  | nothing
  | more(log.Lines)
  // The log has been started again, and these are its first lines.
  | restarted(log.Lines)

pub fn Follower.new() -> Follower { Follower { seen: Frozen.of(List<u8>()) } }

pub fn Follower.look(edit self, path: Path) -> News {
  // Reading a pipe or a device would freeze the screen.
  if io.stat(path) is some(stat) and stat.kind is not :file { fail io.error(path, :not_file) }
  @compare(log.whole_lines(io.read(path)))
}

fn Follower.compare(edit self, contents: [u8]) -> News {
  continues = contents.starts_with(@seen)

  // A logger that rewrites its file may be caught halfway, so a restart has to be seen twice.
  @has_doubts = not continues and not @has_doubts
  if @has_doubts or (continues and contents.size == @seen.size) { return :nothing }

  news: News = if continues {
    :more(log.parse(contents[@seen.size..]))
  } else {
    :restarted(log.parse(contents))
  }

  @seen = Frozen.of(copy contents)
  news
}

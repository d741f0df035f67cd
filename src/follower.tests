import system { FakeDisk }

with Fs, Disk, FileInfo, FileControl = FakeDisk.new()

fn Follower.look_at(edit self, contents: Str, now: Duration = 0s) -> News {
  Fs.files["log"] = copy contents.bytes
  @look("log", now)
}

test "each line is reported once, when it's whole" {
  var follower = Follower.new()
  expect follower.look_at("0,200\n1,19") == :more(log.parse("0,200\n"))
  expect follower.look_at("0,200\n1,19") == :nothing
  expect follower.look_at("0,200\n1,197\n") == :more(log.parse("1,197\n"))
}

test "a log that's caught while it's being rewritten hasn't restarted" {
  var follower = Follower.new()
  _ = follower.look_at("0,200\n")
  expect follower.look_at("") == :nothing
  expect follower.look_at("0,200\n1,197\n") == :more(log.parse("1,197\n"))
  expect follower.look_at("") == :nothing
}

test "a log that stays shorter or different has restarted" {
  var follower = Follower.new()
  _ = follower.look_at("0,200\n1,197\n")
  (next, later) = each(("", 5s), ("0,200\n", 5s), ("0,205\n1,201\n2,198\n", 0s))
  expect follower.look_at(next) == :nothing
  expect follower.look_at(next, later) == :restarted(log.parse(next))
  expect follower.look_at(next, later) == :nothing
}

test "a log has to be a file" {
  var follower = Follower.new()
  expect follower.look("log", 0s) fails io.Error { reason: :missing, .. }
  io.make_folders("log")
  expect follower.look("log", 0s) fails io.Error { reason: :not_file, .. }
}

test "midnight may come between two looks, and a new log has a first day of its own" {
  var follower = Follower.new(true)
  _ = follower.look_at("23:59:59,200\n")
  expect follower.look_at("23:59:59,200\n0:00:00,197\n") == :more(log.parse("86400,197\n"))
  _ = follower.look_at("0:00:00,205\n")
  expect follower.look_at("0:00:00,205\n") == :restarted(log.parse("0,205\n"))
}

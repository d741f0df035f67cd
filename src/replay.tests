import ./batch { Batch }

test "a log's second batch doesn't come all at once" {
  lines = "0,200\n10,170\n20,150\n30,135\n40,120\n50,110\n"
  var replay = Replay.new("{lines}{lines}", 1)
  expect replay.play(51s).readings.last() is some(last) and last.second <= 10
}

type Minutes = Int where 2 <= it <= 12
type Lengths = List<Minutes> where 1 <= it.size <= 3

test "every batch of a log is played at its own pace, to near its end" (lengths: Lengths) {
  interval = each(1, 5, 10)
  lines = lengths.flat_map(
    minutes => List.filled_by(minutes * 60 / interval + 1, i => "{i * interval},150\n")
  )
  var replay = Replay.new(lines.join(""), 1)
  var batch = Batch.new()
  var reached = List.filled(lengths.size, 0)
  for second in 0..=60 * lengths.sum() {
    batch.tick(1s * second)
    batch.add_lines(replay.play(1s * second))
    edit so_far = reached[batch.number - 1]
    expect batch.length() <= so_far + 2 * interval + 1
    so_far = batch.length()
  }

  for i, minutes in lengths { expect reached[i] >= minutes * 60 - interval - 1 }
}

test "an all-day replay begins at the first reading, however late that is" {
  log_text = each(
    "500,210\n510,209\n520,208\n530,207\n",
    "23:59:50,210\n0:00:00,209\n0:00:10,208\n0:00:20,207\n",
    "3999999970,210\n3999999980,209\n3999999990,208\n4000000000,207\n",
  )
  var replay = Replay.new(log_text, 10, true)
  for (elapsed, count) in [(0s, 1), (900ms, 0), (1s, 1), (3s, 2)] {
    expect replay.play(elapsed).readings.size == count
  }
}

test "a wild time at a replay's start neither holds it up nor plays it all at once" {
  var times = List.filled_by(100, i => 1_799_485_200 + i)
  times[each(0..3)] = each(0, 1_799_485_000, 1_799_486_000, 4_000_000_000)
  var replay = Replay.new(times.map(time => "{time},210\n").join(""), 1, true)
  expect 11 <= replay.play(10s).readings.size <= 13
}

test "without --all-day, a replay still counts from 0:00" {
  var replay = Replay.new("500,210\n510,209\n", 1)
  expect replay.play(499s).readings.is_empty() and replay.play(500s).readings.size == 1
}

test "an all-day log may be empty" {
  var replay = Replay.new("", 1, true)
  expect replay.play(1m) == Lines.new()
}

test "a replay tells which readings came after an unreadable line" {
  var replay = Replay.new("0,200\n1,ERR\n2,198\n3,197\n4,ERR\n5,195\n", 1)
  expect replay.play(2s).follows_skip == [false, true]
  expect replay.play(5s).follows_skip == [false, true]
}

test "an all-day replay of one or two readings begins at the first, unless that's a minute early" {
  (log_text, count) = each(
    ("500,210\n", 1),
    ("500,210\n560,209\n", 1),
    ("500,210\n561,209\n", 2),
    ("500,210\n400,209\n", 2),
  )
  var replay = Replay.new(log_text, 1, true)
  expect replay.play(0s).readings.size == count
}

test "a replay doesn't count the lines that it skips" {
  var replay = Replay.new("time,temp\n0,200\n1,ERR\n2,198\n", 1)
  expect replay.play(1m).skipped == 0
}
